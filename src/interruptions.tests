// Tries sentences that are quoted in two halves, with a reply between them.
import random
import ./testing/helpers { flagged_in, last_numbered_report, last_report }
import ./testing/paragraphs { novel_words, pick }

const promise = "I will refund $80"
const condition = "if you return the lamp."
const terms: Text = "{promise} {condition} I am away next week."

test "a cropped sentence is flagged, though its other half is quoted further on" {
  reply = "> {promise}\nGreat, send it.\n> I am away next week.\nEnjoy.\n> {condition}"
  expect last_report([terms, reply]) == [
    "~ cuts a sentence of #1 Ann",
    "~   quoted: I will refund $80",
    "~   source: I will refund $80 [[if you return the lamp.]]",
    "  Great, send it.",
    "= #1 Ann, 5 words: I am away next week.",
    "  Enjoy.",
    "~ cuts a sentence of #1 Ann",
    "~   quoted: if you return the lamp.",
    "~   source: [[I will refund $80]] if you return the lamp.",
  ]
}

fn flagged_around(reply: Str) -> List<Text> {
  flagged_in([terms, "> {promise}\n{reply}\n> {condition}"])
}

test "a reply that interrupts a sentence has at most 10 lines and 80 words" {
  both: List<Text> = [promise, condition]
  expect flagged_around("\nDamaged:\nshade\nbase\ncord\nplug\nbulb\nswitch\nbox\n") == []
  expect flagged_around("\nChecked:\nglass\nstem\nwire\nfuse\nsocket\ndimmer\nfoam\ntape\n") == both
  expect flagged_around("no ".repeat(80)) == []
  expect flagged_around("yes ".repeat(81)) == both
}

test "a reply can't interrupt a number" {
  reply = "> It cost €1\nThen I owe you a euro.\n> 500 in total with postage."
  expect last_report(["It cost €1 500 in total with postage.", reply]) == [
    "~ cuts a sentence of #1 Ann",
    "~   quoted: It cost €1",
    "~   source: It cost €1 [[500 in total with postage.]]",
    "  Then I owe you a euro.",
    "~ cuts a sentence of #1 Ann",
    "~   quoted: 500 in total with postage.",
    "~   source: [[It cost €1]] 500 in total with postage.",
  ]
}

test "a half that's too short to be found alone is still flagged as a cut" {
  long = "{"Filler! ".repeat(600)}{terms}"
  reply = "> {promise} if you return\n{"No.\n".repeat(11)}> the lamp."
  expect flagged_in([long, reply]) == ["{promise} if you return", "the lamp."]
}

const aside = "I am away next week."

// What a party puts between two parts of a sentence, and whether that leaves them close together.
// Its size is often at a limit or just past it.
fn gap(edit rng: random.Rng) -> (Text, Bool) {
  (line_count, word_count) = ([1, 3, 10, 11][rng.below(4)], [0, 5, 80, 81][rng.below(4)])
  var lines = List.filled_by(line_count, _ => Text())
  for _ in 0..word_count {
    lines[rng.below(line_count)].add(pick(edit rng, ["no ", " no\t"]))
  }

  quotation = pick(edit rng, [">", ">", ">", ">>", "> {aside}", ">> {aside}", "> Never said."])
  if rng.below(2) == 0 { lines.insert(1 + rng.below(line_count), quotation) }
  quotes_words = lines.any(line => line.ends_with("."))
  if quotes_words { lines.push("") }
  (lines.join("\n") + "\n", line_count <= 10 and word_count <= 80 and not quotes_words)
}

test "each part of a sentence is flagged for just those sides of it that aren't quoted close by" (
  seed: u64,
) {
  var rng = random.new(seed), words = novel_words(edit rng, 12)
  has_digit = words.map(_ => rng.below(2) == 0)
  for i, edit word in words {
    if has_digit[i] { word.insert(rng.below(word.size + 1), "7") }
  }

  var body = "", expected = List<Text>(), start = 0, follows_closely = true
  while start < words.size {
    end = min(start + 1 + rng.below(6), words.size)
    part = words[start..end].join(" ")
    (between, is_close) = gap(edit rng)
    body.add("> {part}\n{between}")
    goes_on = end == words.size or (is_close and not (has_digit[end - 1] and has_digit[end]))
    before = if follows_closely { "" } else { "[[{words[..start].join(" ")}]] " }
    after = if goes_on { "" } else { " [[{words[end..].join(" ")}]]" }
    margin = if follows_closely and goes_on { "= #1 P1:" } else { "~   source:" }
    expected.push("{margin} {before}{part}{after}")
    (start, follows_closely) = (end, goes_on)
  }

  report = last_numbered_report(["{words.join(" ")}\n\n{aside}", body])
  expect report.filter(line => line.starts_with("= #1 P1:") or line.contains(" source:"))
    == expected
}

test "halves that aren't close are reported as each is alone, changed or not" (seed: u64) {
  var rng = random.new(seed), words = novel_words(edit rng, 10)
  (sentence, cut) = (words.join(" "), 1 + rng.below(9))

  // A later message may have the second half too.
  other = if rng.below(2) == 0 { aside } else { "{aside} And {words[cut..].join(" ")}" }
  if rng.below(2) == 0 { words[rng.below(words.size)] = "$5" }
  (first, second) = ("> {words[..cut].join(" ")}\n", "> {words[cut..].join(" ")}\n")
  between = pick(edit rng, ["No.\n".repeat(11), "no ".repeat(80) + "no\n", "No.\n> {aside}\nNo.\n"])
  expect last_numbered_report([sentence, other, first + between + second])
    == last_numbered_report([sentence, other, first + between])
      + last_numbered_report([sentence, other, second])
}
