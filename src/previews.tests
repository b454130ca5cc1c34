fn of_part(text: Str) -> Text { of("{text}\n", is_whole_message: false).trim().utf8_lossy() }

test of_part {
  "a b c d e f g"                         => "a b c d e f g"
  "a b c d e f g h"                       => "a b c … f g h"
  "a b c d for EUR 1 500 or so x y z"     => "a b c … EUR 1 500 or … x y z"
  "a b c by the 3rd of March or so x y z" => "a b c … the 3rd of March or … x y z"
  "a b c d e (Friday) v w x y z"          => "a b c … e (Friday) v … x y z"
}

test "a whole message's figures are shown only if it's short" {
  text = "I will pay $40 {"x".repeat(178)} x y z\n"
  expect text.size == 200 and of(text, is_whole_message: true) == text.bytes
  expect of("I{text}", is_whole_message: true) == "II will pay … x y z\n".bytes
}
