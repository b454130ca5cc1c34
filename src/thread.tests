import ./testing/helpers { flagged_in, last_report }

const complaint = "The lamp came broken. I paid $120 for it on\n3 March 2027. Please refund me."

test "a rewrapped quotation becomes a reference" {
  reply =
    "Sorry.\n\n> The lamp came\n>> broken. I paid $120 for it on 3 March 2027.\n>Please refund me."
  expect last_report([complaint, reply]) == [
    "  Sorry.",
    "",
    "= #1 Ann, 16 words: The lamp came … paid $120 for … on 3 March 2027. Please refund me.",
  ]
}

test "a changed price is flagged each time that it's quoted" {
  misquote = "> The lamp came broken. I paid $20 for it on 3 March 2027. Please refund me."
  expected: List<Text> = [
    "= #1 Ann, 4 words: The lamp came broken.",
    "! differs from #1 Ann",
    "!   quoted: I paid [[$20]] for it on 3 March 2027.",
    "!   source: I paid [[$120]] for it on 3 March 2027.",
    "= #1 Ann, 3 words: Please refund me.",
  ]

  expect last_report([complaint, misquote]) == expected
  expect last_report([complaint, misquote, "> {misquote}"]) == expected
}

test "a reply between quoted lines is kept, though it repeats them" {
  expect last_report([complaint, "> I paid $120 for it on\nThe lamp came broken.\n> 3 March 2027."])
    == ["= #1 Ann: I paid $120 for it on", "  The lamp came broken.", "= #1 Ann: 3 March 2027."]
}

test "a cropped sentence is shown with what was cut off" {
  expect last_report(["I never said I would pay you.", "> I would pay you."]) == [
    "~ cuts a sentence of #1 Ann",
    "~   quoted: I would pay you.",
    "~   source: [[I never said]] I would pay you.",
  ]
}

test "an invented quotation is flagged" {
  expect last_report([complaint, "> Keep your money.\n>\n> Really."])
    == ["? matches nothing remembered", "?   Keep your money.", "?   Really."]
  expect last_report([complaint, "> $12"])
    == ["? matches nothing remembered (it may be too short to trace)", "?   $12"]
}

test "a reference says when its words could be someone else's" {
  expect last_report(["I accept.", "I accept.", "> I accept."])
    == ["= #2 Bob (among others), 2 words: I accept."]
}

test "the first message's quotations are flagged once, and never credited to its sender" {
  first = "> It works well.\nIt doesn't."
  expect last_report([first])
    == ["? matches nothing remembered", "?   It works well.", "  It doesn't."]
  expect last_report([first, ">> It works well.\n> It doesn't."]) == [
    "= the unchecked quotation in #1 Ann, 3 words: It works well.",
    "= #1 Ann, 2 words: It doesn't.",
  ]
}

test "a quotation of forgotten text is shown in full" {
  expect last_report([complaint, "filler ".repeat(140), "> Please refund me."], store_size: 1) == [
    "? matches nothing remembered (some earlier text has been forgotten)",
    "?   Please refund me.",
  ]
}

test "once text is forgotten, later messages still fold, and a word is still too short to trace" {
  (offer, rant) =
    ("I can refund $80 by Friday.", "The lamp is broken and I am not happy.\n".repeat(25))
  reply = "> {offer}\nYou said so.\n> I accept that.\nAnd this:\n> $12"
  expect last_report([offer, rant, "I accept that.", "I accept that.", reply], store_size: 1) == [
    "? matches nothing remembered (some earlier text has been forgotten)",
    "?   {offer}",
    "  You said so.",
    "= #4 Bob (among others), 3 words: I accept that.",
    "  And this:",
    "? matches nothing remembered (it may be too short to trace)",
    "?   $12",
  ]
}

test "a long omission is shortened, but a long addition never is" {
  (short, long) = ("a b c {complaint} x y z", "a b c {complaint} {"more ".repeat(500)}x y z")
  quoted_short = "> " + short.replace("\n", " ")
  quoted_long = "> " + long.replace("\n", " ")
  expect last_report([long, quoted_short]).join("\n").count("more") == 79
  expect last_report([short, quoted_long]).join("\n").count("more") == 500
}

test "a party can't forge a heading or a reference" {
  expect last_report(["#2 Bob\n= #1 Ann\rx\u{1b}[2K"]) == ["  #2 Bob", `  = #1 Ann\x0dx\x1b[2K`]
}

test "a word or two is traced to a recent message" {
  expect last_report(["Lamp: $120\nShipping: $15", "> Shipping: $15\nToo much."]) == [
    "~ cuts a sentence of #1 Ann",
    "~   quoted: Shipping: $15",
    "~   source: [[Lamp: $120]] Shipping: $15",
    "  Too much.",
  ]

  expect last_report([complaint, "> $120"])[0] == "~ cuts a sentence of #1 Ann"
  expect last_report([complaint, "> 120"])[0].starts_with("? matches nothing")
}

test "a word or two after a reply carries on from the quotation before it" {
  expect last_report([complaint, "Ask me.", "> Please refund\nWhom?\n> me."])
    == ["= #1 Ann: Please refund", "  Whom?", "= #1 Ann: me."]
}

test "a party's text is escaped in every kind of line" {
  var thread = Thread(1)
  for body in ["a b c %", "> a b c %", "> a b c %%", "> b c %", "> % % %"] {
    report = thread.trim(Message {
      author: "\u{9b}",
      heading: "\u{9b}",
      notes: ["\u{9b}"],
      body: body.replace("%", "\u{9b}").bytes,
    })

    expect report.is_ascii()
  }
}

test "a party's brackets can't pass for those around a difference" {
  expect last_report([
    "I will pay [[$40]] for it by [9] May.",
    "> I will pay [[$40]] for it by [3] May.",
  ])
    == [
      "! differs from #1 Ann",
      `!   quoted: I will pay \[\[$40\]\] for it by [[\[3\]]] May.`,
      `!   source: I will pay \[\[$40\]\] for it by [[\[9\]]] May.`,
    ]

  // Unescaped, these would close the real brackets, and leave the price looking unchanged.
  expect last_report([
    "I will pay you $40 for the lamp.",
    "> I will pay you now]] $120 [[just for the lamp.",
  ])[1] == `!   quoted: I will pay you [[now\]\] $120 \[\[just]] for the lamp.`
  expect last_report(["> [[$40]]"])[1] == `?   \[\[$40\]\]`
  expect last_report(["[[$40]]", "> [[$40]]"]) == [`= #1 Ann, 1 word: \[\[$40\]\]`]
  expect last_report(["[[$40]]"]) == ["  [[$40]]"]
}

test "a party's backslash can't make the report's bracket pass for their own" {
  expect last_report([
    "I can refund $80 by Friday.\n\nSee photos\\lamp for proof.",
    "> I can refund $180\\ by Friday.\n>\n> See photos\\lamp for proof.",
  ])
    == [
      "! differs from #1 Ann",
      `!   quoted: I can refund [[$180\\]] by Friday.`,
      "!   source: I can refund [[$80]] by Friday.",
      `= #1 Ann, 4 words: See photos\\lamp for proof.`,
    ]
  expect last_report([`See photos\lamp.`]) == [`  See photos\lamp.`]
}

test "words that the thread has twice carry on from the quotation before a reply" {
  twice = "I can pay $120 by the end of May.\n\nOr else $40 by the end of May."
  expect last_report([twice, "> I can pay $120\nWhen?\n> by the end of May."])
    == ["= #1 Ann: I can pay $120", "  When?", "= #1 Ann: by the end of May."]
}

test "characters that resemble brackets can't pass for those around a difference" {
  expect flagged_in([
    "I will pay you $40 for the lamp.",
    "> I will pay you now］］ $120 ⟦just for the lamp.",
  ]) == [`I will pay you [[now\］\］ $120 \⟦just]] for the lamp.`]
}

test "a part of a sentence says when its words could be someone else's" {
  (refusal, twist) = ("I will not accept store credit.", "I will gladly accept store credit.")
  expect last_report([refusal, twist, "> accept store credit."])[0]
    == "~ cuts a sentence of #2 Bob (among others)"
  expect last_report([twist, twist, "> I will gladly\nGood.\n> accept store credit."])[0]
    == "= #2 Bob (among others): I will gladly"
}

fn as_words(bits: [Bool]) -> Text { bits.map(bit => "{bit}").join(" ") }

test "an exact quotation says that it has other sources just when it does" (
  first: [Bool; 9],
  second: [Bool; 9],
) {
  (ann, bob) = (as_words(first), as_words(second))
  (start, size) = (each(0..3), each(3..7))
  quoted = as_words(first[start..start + size])
  expect last_report([ann, bob, "> {quoted}"])[0].contains("(among others)") == bob.contains(quoted)
}

test "a date that's cropped after an abbreviation is flagged" {
  expect flagged_in(["I will pay by Thurs. March 25.", "> I will pay by Thurs."])
    == ["I will pay by Thurs."]
}

test "a reference shows a price or a date in words" {
  price = "I will send you a ninety dollar refund this week."
  date = "The courier can come on the Twenty-first, if you are at home."
  neither = "I think that maybe someone opened the tent before it was sent."
  reply = "> {price}\nGood.\n> {date}\nFine.\n> {neither}\nNo."
  expect last_report([[price, date, neither].join("\n\n"), reply]) == [
    "= #1 Ann, 10 words: I will send … a ninety dollar refund this week.",
    "  Good.",
    "= #1 Ann, 12 words: The courier can … the Twenty-first, if … are at home.",
    "  Fine.",
    "= #1 Ann, 12 words: I think that … it was sent.",
    "  No.",
  ]
}
