// Tries lists that are quoted, copied and answered. In the examples, Ann and Bob take turns.
import random
import ./testing/helpers {
  added_in, answering, flagged_in, last_numbered_report, last_report, on_copy, on_copy_of,
  passed_on, reflowed, reply,
}
import ./testing/mixed_threads {
  Entry, expect_honest, fates_in, mixed_body, mixed_reply, pass_on_forged,
}
import ./testing/paragraphs { Paragraph, novel_words, pick, sample_figures, wrapped }
import ./testing/reader { Fate }

const questions = """
  Hi Bob,

  1. Did you insure it?
  2. When did you post it?
  3. Will you refund $120?

  Thanks,
  Ann
  """

const answered: Text = reply(
  "My answers are below.",
  "Ann",
  "Monday",
  """
    Hi Bob,

    1. Did you insure it?
    Yes, for $50.
    2. When did you post it?
    It went on 3 March.
    3. Will you refund $120?
    No, I will not.

    Thanks,
    Ann
    """,
)

test "answers between numbered questions are printed as added" {
  expect on_copy([questions, answered]) == [
    "= #1 Ann, 7 words: Hi Bob, 1. Did you insure it?",
    "* added to the copy",
    "*   Yes, for $50.",
    "= #1 Ann, 6 words: 2. When did you post it?",
    "* added to the copy",
    "*   It went on 3 March.",
    "= #1 Ann, 5 words: 3. Will you refund $120?",
    "* added to the copy",
    "*   No, I will not.",
    "= #1 Ann, 2 words: Thanks, Ann",
  ]
}

test "an answer that's passed on is its sender's, and a change to it is flagged" {
  (price, on_answer): (Str, List<Text>) = each(
    ("$50", ["= #2 Bob, 3 words: Yes, for $50."]),
    (
      "$150",
      ["! differs from #2 Bob", "!   quoted: Yes, for [[$150.]]", "!   source: Yes, for [[$50.]]"],
    ),
  )

  above: List<Text> = [
    "= #2 Bob, 12 words: My answers are … Sent: Monday Subject: Lamp",
    "= #1 Ann, 7 words: Hi Bob, 1. Did you insure it?",
  ]

  below: List<Text> = [
    "= #1 Ann, 6 words: 2. When did you post it?",
    "= #2 Bob, 5 words: It went on 3 March.",
    "= #1 Ann, 5 words: 3. Will you refund $120?",
    "= #2 Bob, 4 words: No, I will not.",
    "= #1 Ann, 2 words: Thanks, Ann",
  ]

  expect on_copy([questions, answered, passed_on(answered.replace("$50", price))])
    == above + on_answer + below
}

const costs = """
  My costs are these:
  - the lamp $120
  - return postage $15
  - new bulbs $6
  - repair quote from the shop $40
  """

test "a changed item is flagged alone, and an answer to another is added" {
  expect on_copy_of(costs, costs.replace("$120", "$120\nAgreed.").replace("$40", "$10")) == [
    "= #1 Ann, 8 words: My costs are … the lamp $120",
    "* added to the copy",
    "*   Agreed.",
    "= #1 Ann, 8 words: - return postage $15 - new bulbs $6",
    "! differs from #1 Ann",
    "!   quoted: - repair quote from the shop [[$10]]",
    "!   source: - repair quote from the shop [[$40]]",
  ]
}

const indented = """
  Please answer these:
    1) Will you refund the price if I send
       the lamp back by Friday?
    2) Who pays for the postage?
    3) Where should it go?
  """

test "a whole item is folded, and part of one is flagged" {
  expect last_report([indented, "> 2) Who pays for\n> the postage?\nYou do."])
    == ["= #1 Ann, 6 words: 2) Who pays for the postage?", "  You do."]
  expect last_report([indented, "> 1) Will you refund the price\nYes."]) == [
    "~ cuts a sentence of #1 Ann",
    "~   quoted: 1) Will you refund the price",
    "~   source: 1) Will you refund the price [[if I send the lamp back by Friday?]]",
    "  Yes.",
  ]
}

test "a marker may have any blank space around it" {
  source = "What was wrong:\n•\tthe shade was cracked\n•\tthe box was wet\n\n"
    + "What I want:\n  *   a refund of $120\n  *   a prepaid label"
  item = each("• the box was wet", "* a refund of $120")
  expect last_report([source, "> {item}"]) == ["= #1 Ann, 5 words: {item}"]
}

test "a line in the middle of an item is flagged" {
  expect on_copy_of(indented, indented.replace("send\n", "send\n$20 and\n")) == [
    "= #1 Ann, 3 words: Please answer these:",
    "! differs from #1 Ann",
    "!   quoted: 1) Will you refund the price if I send [[$20 and]] the lamp back by Friday?",
    "!   source: 1) Will you refund the price if I send the lamp back by Friday?",
    "= #1 Ann, 11 words: 2) Who pays … postage? 3) Where should it go?",
  ]
}

test "a marker that nothing matches cuts no sentence" {
  source =
    "I can refund $120\n- $20 for the postage.\n\nIt will be paid by January\n15. That is final."
  (start, rest) = each(
    ("I can refund $120", "- $20 for the postage."),
    ("It will be paid by January", "15. That is final."),
  )

  expect last_report([source, "> {start}"])
    == ["~ cuts a sentence of #1 Ann", "~   quoted: {start}", "~   source: {start} [[{rest}]]"]
}

test "a quotation's own lines make no list" {
  source = "I can refund $120 - $20 for postage - $5 for fees."
  expect last_report([source, "> I can refund $120\n> - $20 for postage\n> - $9 for fees."])[1]
    == "!   quoted: I can refund $120 - $20 for postage - [[$9]] for fees."
}

test "the first item starts a sentence, though a quotation runs it into what's above" {
  list = "- the lamp $120\n- return postage $15"
  expect last_report(["My costs are these:\n\n{list}", "> My costs are these: - the lamp $20"])[0]
    == "= #1 Ann, 4 words: My costs are these:"
}

test "markers don't match across a quotation or a change of depth" {
  source = each(
    "I can refund $120\n- $20 for the postage.\n> Why?\n- Ann Lee",
    "> I can refund $120\n> - $20 for the postage.\n>\n>> - Ann Lee",
  )

  expect last_report([source, "> I can refund $120"])[0].starts_with("~")
}

test "added lines may be a list too" {
  second = reply(
    "See below.",
    "Ann",
    "Monday",
    "What will you pay?\n- half of the lamp\n- all of the postage",
  )
  expect last_report(["What will you pay?", second, "> - half of the lamp"])
    == ["= #2 Bob, 5 words: - half of the lamp"]
}

test "a word or two beyond a changed item aren't shown as changed" {
  list = "Costs:\n1. $120 for the lamp\n2. return postage $15\n3. bulbs"
  (real, forged, flagged) = each(
    ("$120", "$20", "Costs: 1. [[$20]] for the lamp"),
    ("$15", "$5", "2. return postage [[$5]] 3. bulbs"),
    ("1.", "7.", "Costs: [[7.]] $120 for the lamp"),
  )

  expect flagged_in([list, reflowed(list.replace(real, forged), each(1, 5, 99))]) == [flagged]
}

test "words that are put in front of an answer are a change to it, as they are after a full stop" {
  second = reply("See below.", "Ann", "Monday", costs.replace("$120", "$120\nI will pay that."))
  forged = second.replace("I will", "Perhaps I will")
  expect flagged_in([costs, second, passed_on(forged)]) == ["[[Perhaps]] I will pay that."]
}

test "an answer to a short item is added, though words were put at the end of the item above" {
  list = "- the lamp and its shade $120\n- bulbs\n- return postage $15"
  copied = list.replace("$120", "$120 each").replace("bulbs", "bulbs\nAgreed.")
  expect added_in(on_copy_of(list, copied)) == ["Agreed."]
}

test "an item isn't taken for a changed copy of one that was skipped, just for its marker" {
  list = each(costs, "Costs:\n1. the lamp $120\n2. return postage $15\n3. new bulbs $6\n4. glue $2")
  lines = list.lines()
  (first, second) = each((0, 2), (0, 3), (1, 3), (1, 4), (2, 4))
  expect flagged_in([list, answering([lines[first], lines[second]])]) == []
}

test "an item's figure is flagged though it's changed into another item's" {
  (real, other, flagged) = each(
    ("- refund $40", "- refund $120", "- refund [[$120]]"),
    ("- $40", "- $120", "- [[$120]]"),
    ("- Friday", "- Monday", "- [[Monday]]"),
    ("- March 3", "- May 4", "- [[May 4]]"),
  )

  source = "If you return it:\n{other}\n- a label\n\nIf you keep it:\n{real}\n- a voucher"
  expect flagged_in([source, answering(["If you keep it:", other])]) == [flagged]
}

test "items too short for a fingerprint are folded, though a copy puts blank lines between them" {
  list = "These parts are broken:\n- shade\n- base\n- cord"
  expect on_copy_of(list, list.replace("shade", "shade\nNo.").replace("\n", "\n\n")) == [
    "= #1 Ann, 6 words: These parts are broken: - shade",
    "* added to the copy",
    "*   No.",
    "= #1 Ann, 4 words: - base - cord",
  ]
}

test "an item that's quoted without its list's lead-in folds with no flag" {
  expect last_report(["I will not accept:\n- store credit\n- a repair", "> - store credit"])
    == ["= #1 Ann, 3 words: - store credit"]
}

test "an item that's changed into another list's is flagged if it's a day's name, but not \"today\"" {
  days = "By courier:\n- Monday\n- signed for\n\nBy post:\n- Friday\n- not insured"
  by_post = "> By post:\nThat will do.\n> - Monday"
  expect last_report([days, by_post]) == [
    "= #1 Ann, 2 words: By post:",
    "  That will do.",
    "! differs from #1 Ann",
    "!   quoted: - [[Monday]]",
    "!   source: - [[Friday]]",
    "!   note: the quoted words do appear elsewhere, in #1 Ann",
  ]

  payments = "In cash:\n- today\n- no receipt\n\nBy card:\n- tomorrow\n- with a fee"
  expect last_report([days, by_post, payments, "> By card:\nThat suits me.\n> - today"])
    == ["= #3 Ann, 2 words: By card:", "  That suits me.", "= #3 Ann, 2 words: - today"]
}

// The body of a message that has a list, and a thread in which that's answered and passed on.
fn list_thread(edit rng: random.Rng) -> (Text, List<List<Entry>>) {
  (style, first) = (pick(edit rng, ["-", "*", "•", "%.", "%)"]), rng.below(12))
  var lines = List<List<Text>>()
  if rng.below(2) == 0 { lines.push(novel_words(edit rng, 3)) }
  for number in first..first + 2 + rng.below(4) {
    size = 1 + rng.below(6)
    var words = novel_words(edit rng, size)
    words.insert(rng.below(size + 1), pick(edit rng, sample_figures))
    lines.push([style.replace("%", "{number}")] + words)
  }

  var body = ""
  for words in lines {
    for line in words.chunks(2 + rng.below(8)) { body.add("{line.join(" ")}\n") }
  }

  var messages: List<List<Entry>> = [
    lines.map(words => Entry { paragraph: Paragraph { depth: 0, words, has_blank_after: false } }),
  ]

  for i in 0..1 + rng.below(3) {
    messages.push(mixed_reply(edit rng, messages[i], adds_lines: true))
  }

  (body, messages)
}

fn list_fates(edit rng: random.Rng, list: Text, messages: [List<Entry>]) -> (Text, List<Fate>) {
  fates_in([list] + messages[1..].map(message => mixed_body(edit rng, message)), messages)
}

test "answers to a list are their sender's and raise no flag, however it's rewrapped" (seed: u64) {
  var rng = random.new(seed)
  (list, messages) = list_thread(edit rng)
  (report, found) = list_fates(edit rng, list, messages)
  expect_honest(report, found, messages)
}

test "a changed figure in a list or an answer is flagged, however often it's passed on" (
  seed: u64,
) {
  var rng = random.new(seed)
  var (list, messages) = list_thread(edit rng)
  changed = pass_on_forged(edit rng, edit messages)
  expect list_fates(edit rng, list, messages).1[changed] == :flagged
}

const openings: List<Text> =
  "- * • 1. 2. 3. 1) 2) 09. 10. 99. 100. 1 2 a. b. + -- -5 .".words().map(word => "{word}")

// All the pairs of those that match, with the earlier first.
const matching_openings: List<Text> = ["- -", "* *", "• •", "1. 2.", "2. 3.", "1) 2)", "09. 10."]

fn are_matching(lines: [List<Text>], i: Int, j: Int) -> Bool {
  i < j
    and lines[i].size > 1
    and lines[j].size > 1
    and lines[i..j].all(words => not words.is_empty())
    and matching_openings.has("{lines[i][0]} {lines[j][0]}")
}

test "a quotation may stop at a line's end just if a list item or a blank line is next" (
  seed: u64,
  is_secondhand: Bool,
) {
  var rng = random.new(seed), lines: List<List<Text>> = [novel_words(edit rng, 3)]
  for _ in 0..16 {
    if rng.below(8) == 0 { lines.push([]) }
    size = rng.below(4)
    lines.push([pick(edit rng, openings)] + novel_words(edit rng, size))
  }

  (prefix, space) =
    (if is_secondhand { ">" } else { "" }, pick(edit rng, [" ", "\t", "\u{c}", "  "]))
  source = lines.map(words => prefix + space.repeat(rng.below(2)) + words.join(space)).join("\n")
  for next in 1..lines.size {
    if lines[next - 1].is_empty() { continue }
    is_edge = lines[next].is_empty()
      or List
        .filled_by(lines.size, i => i)
        .any(i => are_matching(lines, min(i, next), max(i, next)))
    quoted = Paragraph {
      depth: 1,
      words: lines[..next].flat_map(words => words),
      has_blank_after: false,
    }

    report = last_numbered_report([source, wrapped(edit rng, [quoted])])
    expect report[report.size - 1][0] == if is_edge { '=' } else { '~' }
  }
}
