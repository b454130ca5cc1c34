fn named(field: Str) -> (Text, Bool) {
  sender = of(mime.Headers.parse("From: {field}\n\n"))
  (sender.name, sender.note is not none)
}

test named {
  "ann@example.com"         => ("ann@example.com", false)
  "Ann Lee"                 => ("Ann Lee", false)
  `"O'Neil, J." <j+shop@x>` => ("O'Neil J. <j+shop@x>", false)
  "हिन्दी 山田 <y@x>"        => ("हिन्दी 山田 <y@x>", false)
  "Bob <a#nn@x>"            => ("Bob <a?nn@x>", true)
  "bob@x (Ann)"             => ("bob@x", true)
  "Ann <a@x>, Bob <b@x>"    => ("Ann <a@x>", true)
  "Ann <a@x>\nFrom: Bob"    => ("Ann <a@x>", true)
  "Ann <a@x"                => ("(no sender)", true)
  ""                        => ("(no sender)", false)
}
