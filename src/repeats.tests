// Tries flags that are passed on. Ann and Bob take turns.
import random
import ./testing/helpers { last_report, numbered_reports, on_copy, passed_on, quoted, reply }
import ./testing/mixed_threads { Entry, mixed_body, mixed_reply }
import ./testing/paragraphs { Paragraph, new_paragraph, sample_figures }
import ./testing/reader { Flag, flags_in, read_report }

const misspelled = "I did not recieve the parcel."
const corrected = "> I did not receive the parcel."

const full_flag: List<Text> = [
  "! differs from #1 Ann",
  "!   quoted: I did not [[receive]] the parcel.",
  "!   source: I did not [[recieve]] the parcel.",
]

const short_flag = "! differs from #1 Ann, as in #2, 6 words: [[receive]] for [[recieve]]"

test "a repeat takes one line, and names the message where it first appeared" {
  second = "It was delivered.\n\n{corrected}"
  third = "Not to my house.\n\n{quoted(second)}"
  fourth = "I will ask the courier.\n\n{quoted(third)}".replace("not rec", "not\n>>> rec")
  expect on_copy([misspelled, second]) == full_flag
  expect on_copy([misspelled, second, third])
    == ["= #2 Bob, 3 words: It was delivered.", short_flag]
  expect on_copy([misspelled, second, third, fourth])
    == ["= #3 Ann, 4 words: Not to my house.", "= #2 Bob, 3 words: It was delivered.", short_flag]
}

test "a repeat in a copy is shortened, with all of its parts in order" {
  first = "The lamp doesn't work and I can't find the receipt."
  second = reply("Please look again.", "Ann", "Monday", first.replace("'", "’"))
  expect on_copy([first, second, reply("I have looked.", "Bob", "Tuesday", second)]) == [
    "= #2 Bob, 11 words: Please look again. … Sent: Monday Subject: Lamp",
    "! differs from #1 Ann, as in #2, 10 words: [[doesn’t]] [[can’t]] for [[doesn't]] [[can't]]",
  ]
}

test "a side with no parts says nothing" {
  first = [
    "I said that I will not accept store credit.",
    "The box was wet. The label was torn.",
    "The shade of the lamp was cracked when it came.",
  ].join("\n\n")
  second =
    "Good.\n\n" + quoted(first.replace("not ", "").replace("cracked", "only slightly cracked"))
  expect on_copy([first, second, "That is not what I wrote.\n\n{quoted(second)}"]) == [
    "= #2 Bob, 1 word: Good.",
    "! differs from #1 Ann, as in #2, 8 words: nothing for [[not]]",
    "= #1 Ann, 8 words: The box was … label was torn.",
    "! differs from #1 Ann, as in #2, 12 words: [[only slightly]] for nothing",
  ]
}

test "a quotation that's changed further gets a full flag of its own" {
  first = "I think that the shade is badly cracked at the back."
  second = "I see.\n\n" + quoted(first.replace("badly", "slightly"))
  third = "Look again.\n\n" + quoted(second.replace("slightly", "barely"))
  expect on_copy([first, second, third])[1..] == [
    "! differs from #1 Ann",
    "!   quoted: I think that the shade is [[barely]] cracked at the back.",
    "!   source: I think that the shade is [[badly]] cracked at the back.",
  ]

  expect on_copy([first, second, third, "I did.\n\n{quoted(third)}"])[2..]
    == ["! differs from #1 Ann, as in #3, 11 words: [[barely]] for [[badly]]"]
}

test "two flags in one message don't make each other repeats" {
  first = "The listing called the lamp [as new] in its title."
  misquote = quoted(first.replace("as new", "used"))
  second = "{misquote}\nSo you knew.\n\nI repeat:\n{misquote}"
  flag: List<Text> = [
    "! differs from #1 Ann",
    `!   quoted: The listing called the lamp [[\[used\]]] in its title.`,
    `!   source: The listing called the lamp [[\[as new\]]] in its title.`,
  ]

  expect last_report([first, second]) == flag + ["  So you knew.", "", "  I repeat:"] + flag
  expect on_copy([first, second, "I did not know.", "You wrote:\n{misquote}"])
    == [`! differs from #1 Ann, as in #2, 9 words: [[\[used\]]] for [[\[as new\]]]`]
}

test "a cut sentence and an unknown quotation are never shortened" {
  first = "I will not accept store credit for the lamp."
  second = "You said:\n> accept store credit for the lamp.\n\n"
    + "And on the phone:\n> My cat knocked it off the table."
  expect on_copy([first, second, "I said neither.\n\n{quoted(second)}"]) == [
    "= #2 Bob, 2 words: You said:",
    "~ cuts a sentence of #1 Ann",
    "~   quoted: accept store credit for the lamp.",
    "~   source: [[I will not]] accept store credit for the lamp.",
    "= #2 Bob, 4 words: And on the phone:",
    "? matches nothing remembered",
    "?   My cat knocked it off the table.",
  ]
}

test "the same two lines against another source aren't a repeat" {
  expect last_report([misspelled, corrected, misspelled, corrected])
    == ["! differs from #3 Ann", full_flag[1], full_flag[2]]
}

test "the same change in another sentence isn't a repeat" {
  first = "{misspelled} You will recieve my reply soon."
  expect last_report([first, corrected, "> You will receive my reply soon."])[0] == full_flag[0]
}

test "a word on its own line before a copied sentence is added, and so leaves no flag to repeat" {
  copied = reply("See below.", "Ann", "Monday", "really\n{misspelled}")
  expect on_copy([misspelled, copied])[..2] == ["* added to the copy", "*   really"]
  expect on_copy([misspelled, copied, passed_on(copied)]).all(line => line.starts_with("="))
}

test "a note stays below a shortened flag" {
  offers = "If you return it:\n\nI will send you a full refund this week.\n\n"
    + "If you keep it:\n\nI will send you a small refund this week."
  forged = "> If you keep it:\nI will.\n> I will send you a full refund this week."
  expect last_report([offers, forged, quoted(forged)]) == [
    "! differs from #1 Ann, as in #2, 4 words: [[keep]] for [[return]]",
    "!   note: the quoted words do appear elsewhere, in #1 Ann",
    "= #2 Bob, 2 words: I will.",
    "! differs from #1 Ann, as in #2, 9 words: [[full]] for [[small]]",
    "!   note: the quoted words do appear elsewhere, in #1 Ann",
  ]
}

test "a changed price or date stays in full, however it's passed on" {
  (real, forged) = each(
    ("$120", "$20"),
    ("€1 500", "€1 900"),
    ("3 March 2027", "3 May 2027"),
    ("ninety dollars", "nine dollars"),
    ("120 dollars", "120 euros"),
    ("USD 50", "EUR 50"),
    ("next Friday", "Friday"),
  )
  form = "We had agreed on % when we last spoke."
  (first, second) = (form.replace("%", real), quoted(form.replace("%", forged)))
  flag = last_report([first, second])
  expect flag.size == 3 and on_copy([first, second, passed_on(second)]) == flag
}

test "a day in capitals, a day with no name and another script's digits are dates and prices" {
  promise = "I will send the money back on FRIDAY and the spare shade in mid-march if that suits "
    + "you both."
  first = [
    promise,
    "The courier will come tomorrow without fail.",
    "He charges ٨٠ dirhams for the trip.",
  ].join("\n\n")
  expect last_report([first, quoted(promise)])
    == ["= #1 Ann, 19 words: I will send … on FRIDAY and … in mid-march if … suits you both."]

  forged =
    "> The courier will come today without fail.\n\nAnd:\n\n> He charges ١٨٠ dirhams for the trip."
  expect last_report([first, quoted(promise), forged, forged]) == [
    "! differs from #1 Ann",
    "!   quoted: The courier will come [[today]] without fail.",
    "!   source: The courier will come [[tomorrow]] without fail.",
    "",
    "  And:",
    "",
    "! differs from #1 Ann",
    "!   quoted: He charges [[١٨٠]] dirhams for the trip.",
    "!   source: He charges [[٨٠]] dirhams for the trip.",
  ]
}

test "a price that's unchanged doesn't keep its sentence in full" {
  first = "I paid $120 and did not recieve the parcel."
  second = quoted(first.replace("recieve", "receive"))
  expect on_copy([first, second, passed_on(second)]) == [short_flag.replace("6", "9")]
}

test "a repeat's long parts and its count are written as they are elsewhere" {
  (short, long) = (
    "{misspelled} So send it again as soon as you are able to.",
    "{misspelled} {"more ".repeat(1000)}So send it again as soon as you are able to.",
  )
  added = "[[{"more ".repeat(999)}more]]"
  expect last_report([short, quoted(long), quoted(long)])
    == ["! differs from #1 Ann, as in #2, 1,017 words: {added} for nothing"]
  omitted = "[[{"more ".repeat(40)}… {"more ".repeat(38)}more]]"
  expect last_report([long, quoted(short), quoted(short)])
    == ["! differs from #1 Ann, as in #2, 17 words: nothing for {omitted}"]
}

test "the same quoted line isn't a repeat if a long source line differs" {
  first = "I did not recieve the parcel {"from you or ".repeat(60)}anyone."
  half = "> I did not receive the parcel from you or"
  both_halves = "{half}\nWhy?\n> {"from you or ".repeat(59)}anyone."
  flag = last_report([first, half])
  expect last_report([first, both_halves])[..2] == flag[..2]
  expect last_report([first, both_halves, half]) == flag
}

test "a forgotten flag is printed in full again, and then that message is named" {
  others = List.filled_by(2000, i => corrected.replace("receive", spelled(i))).join("\nNo.\n")
  expect last_report([misspelled, corrected, others, corrected]) == full_flag
  expect last_report([misspelled, corrected, others, corrected, corrected])
    == [short_flag.replace("#2", "#4")]
}

// A word for each number, which isn't a figure.
fn spelled(number: Int) -> Text {
  "{number}".bytes.map(digit => digit - '0' + 'a').utf8_lossy()
}

// Respells or drops a quoted word, or puts one in mid-sentence, where it can't be an added line.
fn retouch(edit rng: random.Rng, edit message: [Entry]) {
  edit entry = message[rng.below(message.size)]
  if entry.is_header or entry.paragraph.depth == 0 or entry.paragraph.words.size < 2 { return }
  edit words = entry.paragraph.words
  at = rng.below(words.size)
  match rng.below(3) {
    0 => words[at].add("’s")
    1 => _ = words.remove(at)
    else => if words[at][0] is 'a'..='z' { words.insert(at, "really") }
  }
}

test "in a thread with no figures, a flag is shortened just if an earlier message had it" (
  seed: u64,
) {
  var rng = random.new(seed), bodies = List<Text>(), messages = List<List<Paragraph>>()
  var entries = List.filled_by(3, _ => Entry { paragraph: new_paragraph(edit rng) })
  for _ in 0..7 {
    for edit entry in entries {
      edit words = entry.paragraph.words
      words =
        words.filter(word => not sample_figures.has(word)).map(word => word.replace("today", "now"))
    }

    bodies.push(mixed_body(edit rng, entries))
    messages.push(entries.map(entry => entry.paragraph))
    entries = mixed_reply(edit rng, entries, adds_lines: false)
    retouch(edit rng, edit entries)
  }

  reports = numbered_reports(bodies)
  var seen = List<Flag>()
  for i, report in reports {
    _ = read_report(reports[..i + 1], messages[..i + 1])
    in_full = flags_in(report)
    expect not in_full.any(flag => seen.has(flag))
    seen.append(in_full)
  }
}
