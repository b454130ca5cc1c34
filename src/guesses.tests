// Tries changed quotations that several messages could be the source of.
import random
import ./testing/helpers { added_in, last_report, on_copy, quoted, reply }

const signature = "Kind regards,\nAnn Smith"

const haggling: List<Text> = [
  "It cost $80 new.\n\n{signature}",
  "I can refund $80 by Friday.",
  "Please send more.\n\n{signature}",
  "I can refund $200 by Monday.",
]

// The report on these words, as a quotation or as a copy.
fn after_haggling(text: Str) -> List<Text> {
  last: Text = each(quoted(text), reply("Agreed.", "Bob", "Monday", text))
  on_copy((haggling + [last]).map(body => body[..]))
}

test "a changed price isn't set beside a later offer in like words" {
  expect after_haggling("I can refund $180 by Friday.") == [
    "! differs from #2 Bob",
    "!   quoted: I can refund [[$180]] by Friday.",
    "!   source: I can refund [[$80]] by Friday.",
  ]
}

test "a changed price isn't set beside a later message with the same signature" {
  expect after_haggling("It cost $180 new.\n\n{signature}") == [
    "! differs from #1 Ann",
    "!   quoted: It cost [[$180]] new.",
    "!   source: It cost [[$80]] new.",
    "= #1 Ann, 4 words: Kind regards, Ann Smith",
  ]
}

test "a changed price isn't set beside a later reply with the same signature and the same copy" {
  ending = "\n\n{signature}\nLamps Ltd, 4 High Street, London. This mail is confidential."
  question = "What did the lamp cost?"
  [first, second] = ["It cost $80 new.", "Please send more."].map(
    text => reply(text + ending, "Ann", "Monday", question)
  ) else panic("there are two")
  forged = each(first, "It cost $80 new.{ending}").replace("$80", "$180")
  last: Text = each(quoted(forged), reply("Agreed.", "Bob", "Tuesday", forged))
  expect on_copy([question, first, second, last])[..3] == [
    "! differs from #2 Bob",
    "!   quoted: It cost [[$180]] new.",
    "!   source: It cost [[$80]] new.",
  ]
}

test "an answer below such a price is still an added line" {
  (forged, flag) = each(
    ("I can refund $180 by Friday.\nI doubt it.", "!   source: I can refund [[$80]] by Friday."),
    ("It cost $180 new.\nI doubt it.\n\n{signature}", "?   It cost $180 new."),
  )

  bodies = haggling + [reply("Agreed.", "Bob", "Monday", forged)]
  report = on_copy(bodies.map(body => body[..]))
  expect report.has(flag) and added_in(report) == ["I doubt it."]
}

// The fewest words that have to be replaced, put in or left out to turn one text into another.
fn fewest_changes(a: [Text], b: [Text]) -> Int {
  var steps = List.filled_by(a.size + 1, i => List.filled_by(b.size + 1, j => i + j))
  for i in 0..a.size {
    for j in 0..b.size {
      replaced = steps[i][j] + Int(a[i] != b[j])
      steps[i + 1][j + 1] = min(replaced, 1 + min(steps[i][j + 1], steps[i + 1][j]))
    }
  }

  steps[a.size][b.size]
}

const terms: List<List<Text>> = [
  ["I can refund", "We will send you"],
  ["$80", "$90", "$200", "at most $80"],
  ["by", "before"],
  ["Friday", "Monday", "next Friday"],
  ["for the lamp", "for the lamp and its shade"],
  ["today.", "then."],
]

fn offer(edit rng: random.Rng) -> Text {
  terms.map(choices => choices[rng.below(choices.size)]).join(" ")
}

fn words_of(text: Str) -> List<Text> { text.words().map(word => "{word}") }

test "of many like offers, a changed one is set beside one that's the fewest words from it" (
  seed: u64,
) {
  var rng = random.new(seed)
  ending = "\n\n{signature}\nLamps Ltd, London"
  offers = List.filled_by(2 + rng.below(20), _ => offer(edit rng) + ending)
  changed = words_of(offer(edit rng)).map(word => if word[0] == '$' { "$180" } else { word })
  quotation = changed.join(" ") + ending
  last = if rng.below(2) == 0 { quoted(quotation) } else { reply("No.", "Bob", "then", quotation) }

  report = on_copy((offers + [last]).map(body => body[..]))
  flag = report.first_where(line => line.starts_with("! differs")) else panic("it has no flag")
  named = words_of(flag)[3].trim_prefix("#").to_int() else panic("a flag names a message")
  distances = offers.map(text => fewest_changes(words_of(text), words_of(quotation)))
  expect distances[named - 1] == distances.min()
}

test "a tie goes to the longest run of words, and then to the newest" {
  (first, second) = ("We will refund $80 for the lamp today.", "We will refund $180 for the lamp.")
  changed = quoted("We will refund $180 for the lamp then.")
  expect last_report(["We will refund $180 for the lamp today.", first, changed])[0]
    == "! differs from #1 Ann"
  expect last_report([first, first.replace("$80", "$90"), changed])[0] == "! differs from #2 Bob"
  expect last_report([second, first, changed])[0] == "! differs from #1 Ann"
}

test "words that a quotation left out of a sentence count too" {
  longer = "I can refund $180 for the lamp and its postage by Friday."
  expect last_report(["I can refund $80 by Friday.", longer, "> I can refund $180 by Friday."])[0]
    == "! differs from #1 Ann"
}

test "a trimmed quotation isn't set beside a message that only has its signature" {
  letter =
    "The lamp is very dim.\n\n{"So is the room that it stands in. ".repeat(9)}\n\n{signature}"
  trimmed = quoted("The lamp is very dim.\n\n{signature}")
  expect last_report([letter, haggling[2], trimmed])[0] == "! differs from #1 Ann"
}

test "the sentences that a quotation left out are shown, though they count as three words" {
  omitted = "The shade lets almost no light through. My neighbor says that the wiring looks unsafe."
  letter = "The lamp is very dim.\n\n{omitted}\n\n{signature}"
  later = "Please send more bulbs.\n\n{signature}"
  trimmed = quoted("The lamp is very dim.\n\n{signature}")
  expect last_report([letter, "I am sorry to hear that.", later, trimmed]) == [
    "! differs from #1 Ann",
    "!   quoted: The lamp is very dim. Kind regards, Ann Smith",
    "!   source: The lamp is very dim. [[{omitted}]] Kind regards, Ann Smith",
  ]
}
