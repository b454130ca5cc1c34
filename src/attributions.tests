// Tries the "On … wrote:" lines that Apple Mail puts inside the `>` marks. Ann and Bob take turns.
import random
import ./testing/helpers {
  added_in, flagged_in, last_numbered_report, last_report, on_copy, quoted, reply,
}
import ./testing/mixed_threads { Entry, mixed_body, mixed_thread, pass_on_forged }
import ./testing/paragraphs { Paragraph }
import ./testing/reader { words_of }

const cracked = "The lamp arrived with a cracked shade. How much can you refund?"
const to_ann = "On Jan 4, 2027, at 9:12 AM, Ann wrote:"
const to_bob = "On Jan 5, 2027, at 8:00 AM, Bob wrote:"

fn apple(text: Str, line: Str, earlier: Str) -> Text { "{text}\n\n{quoted("{line}\n\n{earlier}")}" }

fn unknown(line: Str) -> List<Text> { ["? matches nothing remembered", "?   {line}"] }

const folded: List<Text> = ["= #1 Ann, 12 words: The lamp arrived … can you refund?"]

test "the line gets `?` by itself each time, and the words below it are checked as usual" {
  second = apple("I can refund $80.", to_ann, cracked)
  expect on_copy([cracked, second]) == unknown(to_ann) + folded

  third = apple("Agreed.", to_bob, second.replace("$80", "$180"))
  flag: List<Text> = [
    "! differs from #2 Bob",
    "!   quoted: I can refund [[$180.]]",
    "!   source: I can refund [[$80.]]",
  ]

  expect on_copy([cracked, second, third]) == unknown(to_bob) + flag + unknown(to_ann) + folded
  fourth = apple("This is what I offered.", to_bob, "I can refund $80.")
  expect on_copy([cracked, second, third, fourth])
    == unknown(to_bob) + ["= #2 Bob, 4 words: I can refund $80."]
}

test "the line hides no change at the start of the words below it" {
  terms = "$80 is all that I can pay. I will not accept store credit. Let me know soon."
  below = each(
    terms.replace("$80", "$180"),
    terms.replace("$80 ", ""),
    "accept store credit.",
    "Let me know soon.",
    "$180",
    "Never said by anyone.",
  )

  expect on_copy([terms, apple("No.", to_ann, below)])
    == unknown(to_ann) + last_report([terms, quoted(below)])
}

test "a line that's an exact quotation folds, by itself or with the words below it" {
  typed = "{to_ann}\n\nI can refund $80."
  expect last_report([cracked, typed, quoted(typed)])
    == ["= #2 Bob, 13 words: On Jan 4, 2027, at 9:12 AM, … can refund $80."]
  expect on_copy([cracked, typed, apple("Well?", to_ann, cracked)])
    == ["= #2 Bob, 9 words: On Jan 4, 2027, at 9:12 AM, Ann wrote:"] + folded
}

test "a line that replaces a source's words is set beside them" {
  (real, forged, flag) = each(
    (to_ann, to_ann.replace("4,", "9,"), "On Jan [[9,]] 2027, at 9:12 AM, Ann wrote:"),
    ("On Monday, Ann wrote:", "On Friday, Ann wrote:", "On [[Friday,]] Ann wrote:"),
    (
      "On Friday I will pay $80.",
      "On Friday I will pay $180, I wrote:",
      "On Friday I will pay [[$180, I wrote:]]",
    ),
  )

  second = "{real}\n\nI can refund the postage."
  expect flagged_in([cracked, second, quoted(second.replace(real, forged))]) == [flag]
}

test "a typed line above a quotation is flagged if it's changed, wherever its reply is" {
  typed = "{to_ann}\n{quoted(cracked)}"
  second: Text = each(typed, "{typed}\n\nI can refund $80.", "I can refund $80.\n\n{typed}")
  expect flagged_in([cracked, second, quoted(second)]) == []
  expect flagged_in([cracked, second, quoted(second.replace("Jan 4", "Jan 9"))])
    == ["On Jan [[9,]] 2027, at 9:12 AM, Ann wrote:"]
}

test "a line above a deeper one isn't set beside another message's that's like it" {
  (first, later) = ("{cracked}\n\n{to_ann.replace("Ann", "Cy")}", to_ann.replace("9:12", "9:40"))
  second = "{quoted("{to_ann}\n\n{cracked}")}\n\nI can refund $80."
  expect on_copy([first, second, apple("Agreed.", later, second)])[..4]
    == unknown(later) + unknown(to_ann)
}

test "a line that's alone at its depth hides nothing that's left out or brought in around it" {
  (offer, condition, ending) =
    ("I will pay $80.", "That is only if you return it first.", "Let me know soon.")
  (terms, other) =
    ("{offer} {condition} {ending}", "I doubt it. That is if I can find it again by the weekend.")
  above = "> {offer}\n>> {to_ann}\n"
  expect flagged_in([terms, other, "{above}> {condition}"]) == []
  forged = each(ending, "That is if I can find it again by the weekend.")
  expect last_report([terms, other, "{above}> {forged}"])[0].starts_with("! differs")
}

test "the line doesn't part the halves of a sentence, unless it's too long to see past" {
  second = "> The lamp arrived with\nWhen?\n> %\n>\n> a cracked shade."
  expect flagged_in([cracked, second.replace("%", to_ann)]) == []
  expect flagged_in([cracked, second.replace("%", "On {"and on ".repeat(40)}wrote:")]).size == 2
}

test "a line gets `?` between two halves, and `!` once it's a change to one that was typed" {
  second = "> The lamp arrived with\nWhen?\n> {to_ann}\n>\n> a cracked shade."
  expect last_report([cracked, second]) == [
    "= #1 Ann: The lamp arrived with",
    "  When?",
    "? matches nothing remembered",
    "?   {to_ann}",
    "= #1 Ann: a cracked shade.",
  ]

  third = "{to_ann}\n> {cracked}\n\nI can refund $80."
  expect last_report([cracked, second, third, quoted(third.replace("Jan 4", "Jan 9"))]) == [
    "! differs from #3 Ann",
    "!   quoted: On Jan [[9,]] 2027, at 9:12 AM, Ann wrote:",
    "!   source: On Jan [[4,]] 2027, at 9:12 AM, Ann wrote:",
    folded[0],
    "= #3 Ann, 4 words: I can refund $80.",
  ]
}

test "the line doesn't get a footer flagged, however far down it is" {
  footer = "This mail was scanned for viruses."
  second = apple("I can refund $80.", to_ann, cracked)
  third = reply("Too little.", "Bob", "Tuesday", second)
  fourth = reply("Sorry.", "Ann", "Friday", "{third}\n\n{footer}")
  expect added_in(on_copy([cracked, second, third, fourth])) == [footer]
}

test "other wording, and a paragraph that opens nothing, are checked as any words are" {
  line = each("Am 4. Jan. schrieb Ann:", "Once Ann wrote:", "On Monday Ann rewrote:", "On it:")
  expect flagged_in([cracked, apple("No.", line, cracked)])[0].starts_with("[[{line}]] The lamp")
  expect flagged_in([cracked, quoted(cracked.replace(" How", "\n\n{to_ann}\n\nHow"))]).size == 1
}

const attribution = "On Jan 4, 2027, at 9:12 AM, Cy wrote:"

// Puts an "On … wrote:" paragraph above each quotation and deeper level. A copy has just those that
// its source had.
fn with_attributions(message: [Entry]) -> List<Entry> {
  var entries = List<Entry>(), last_marks = 0
  for entry in message {
    if entry.marks > last_marks {
      paragraph = Paragraph { depth: 1, words: words_of(attribution), has_blank_after: true }
      entries.push(Entry { paragraph, marks: entry.marks })
    }

    entries.push(entry)
    if not entry.is_added { last_marks = entry.marks }
  }

  entries
}

fn without_references(report: [Text]) -> List<Text> {
  report.filter(line => not line.starts_with("= "))
}

fn check_attributions(seed: u64) {
  var rng = random.new(seed)
  var messages = mixed_thread(edit rng)
  if rng.below(2) == 0 { _ = pass_on_forged(edit rng, edit messages) }

  // Someone has typed such a line too.
  var plain: List<Text> = [attribution.replace("Cy", "Ann")], attributed = copy plain, count = 0
  for message in messages {
    var same_rng = copy rng
    entries = with_attributions(message)
    plain.push(mixed_body(edit rng, message))
    attributed.push(mixed_body(edit same_rng, entries))
    count = entries.size - message.size
  }

  var rest = List<Text>()
  for line in last_numbered_report(attributed) {
    if line == "?   {attribution}" {
      expect rest.pop() == "? matches nothing remembered"
      count -= 1
    } else {
      rest.push(line)
    }
  }

  expect count == 0
  expect without_references(rest) == without_references(last_numbered_report(plain))
}

test "an \"On … wrote:\" line gets `?` by itself, and changes no other flag and no added line" (
  seed: u64,
) {
  check_attributions(seed)
}

test "\"On … wrote:\" lines once changed the flags on a short answer beside them" {
  check_attributions(739)
}
