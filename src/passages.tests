import ./testing/helpers { store_of }

fn passages_of(quote: Str) -> List<Text> {
  store = store_of(["a b c d e f g\n", "p q r\ns t u\n"])
  split(store, quote).map(passage => "{quote[passage.span.start..passage.span.end].trim()}")
}

test "a change of depth ends a passage" {
  expect passages_of("p q r\ta b c\ts t u\n") == ["p q r", "a b c", "s t u"]
  expect passages_of("X\tp q r\tY\tZ\ts t u\tX\n") == ["X", "p q r", "Y\tZ", "s t u", "X"]
}

test "careless rewrapping doesn't end a passage, even at a changed word" {
  quote = each("a b c\td\te f g", "a b c\tX\te f g")
  expect passages_of(quote + "\n") == [quote]
}

test "whole messages at one depth are separate passages" {
  expect passages_of("p q r\ns t u\na b c d e f g\n") == ["p q r\ns t u", "a b c d e f g"]
  expect passages_of("s t u\nFrom: Ann\na b c\n") == ["s t u", "From: Ann", "a b c"]
}

test "a splice of two messages is one passage" {
  quote = each("s t u\ne f g", "p q r\na b c")
  expect passages_of(quote + "\n") == [quote]
}

expect passages_of("") == []

test "a reply in mid-sentence is its own passage, even if it echoes the same message" {
  expect passages_of("d e f\ta b c\n") == ["d e f", "a b c"]
}
