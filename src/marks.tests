// Tries copies that have lost some or all of their inner `>` marks. Ann and Bob take turns.
import random
import ./testing/helpers { added_in, last_numbered_report, last_report, on_copy, quoted, reply }
import ./testing/mixed_threads {
  Entry, change_figure, expect_honest, fates_in, mixed_body, mixed_reply, mixed_thread,
}
import ./testing/paragraphs { novel_words, pick }
import ./testing/reader { bracketed_parts, words_of }

const cracked = "The lamp arrived with a cracked shade. How much can you refund?"
const offer = "I can refund $80 by 15 January."
const folded: Text = "= #1 Ann, 12 words: The lamp arrived … can you refund?"

fn copy_of(text: Str) -> Text { reply("Agreed.", "Bob", "Monday", text) }

test "a changed price is flagged in a copy that has lost its marks, and when that's quoted" {
  forged = offer.replace("$80", "$180")
  (second, third) = ("{offer}\n\n> {cracked}", copy_of("{forged}\n\n{cracked}"))
  flag: List<Text> = [
    "! differs from #2 Bob",
    "!   quoted: I can refund [[$180]] by 15 January.",
    "!   source: I can refund [[$80]] by 15 January.",
  ]

  expect on_copy([cracked, second, third]) == flag + [folded]
  expect last_report([cracked, second, third, quoted(forged)]) == flag
}

test "just the answers in such a copy are added lines" {
  third = copy_of("{offer}\nPlease pay it to my card.\n\n{cracked}")
  expect on_copy([cracked, "{offer}\n\n> {cracked}", third]) == [
    "= #2 Bob, 7 words: {offer}",
    "* added to the copy",
    "*   Please pay it to my card.",
    folded,
  ]
}

test "a changed price is flagged on the wrapped rest of a `>` line, and when that's quoted" {
  first = "I have the receipt. Would you take $80 to keep it?"
  second = "> {first}\n\nPlease reply before 8 December, or I will escalate."
  third = copy_of(second.replace(" Would you take $80", "\nWould you take $180"))
  flag: List<Text> = [
    "! differs from #1 Ann",
    "!   quoted: Would you take [[$180]] to keep it?",
    "!   source: Would you take [[$80]] to keep it?",
  ]

  expect on_copy([first, second, third])
    == ["= #1 Ann, 4 words: I have the receipt."]
      + flag
      + ["= #2 Bob, 9 words: Please reply before 8 December, or I will escalate."]
  expect last_report([first, second, third, "> Would you take $180 to keep it?"]) == flag
}

test "an honest reply isn't flagged because the `>` line above it was wrapped" {
  first = "The lamp arrived with a cracked shade and a dented base."
  second = "On Monday, Ann wrote:\n> {first}\n\nI can refund $80."
  expect on_copy([first, second, copy_of(second.replace(" and", "\nand"))])
    == on_copy([first, second, copy_of(second)])
}

// Whether a report has these words under a flag.
fn flags(report: [Text], text: Str) -> Bool {
  report.any(line => line.first_bytes(1) is "!" | "?" and line.contains(text))
}

test "a price is flagged though it's too short to trace, wherever it stands" {
  (own, short) =
    each(("%", cracked), ("No.", "%"), ("Total: %", "Why?"), ("Why?", "It cost % new."))
  second = each("{own}\n\n> {short}", "> {short}\n{own}", "{own}\n> {short}\nBye.")
  lost = second.replace("> ", "").replace("%", "$180")
  report = on_copy([short.replace("%", "$80"), second.replace("%", "$80"), copy_of(lost)])
  expect flags(report, "$180") and added_in(report) == []
}

test "a misquotation and an unknown quotation are still flagged once their marks are lost" {
  apple = "On Jan 4, 2027, at 9:12 AM, Ann wrote:"
  second = "{offer}\n\n" + quoted("{apple}\n\n{cracked.replace("cracked", "fine")}\n\nNever said.")
  answered = second.replace("January.", "January.\nToo late.")
  report = on_copy([cracked, second, copy_of(answered.replace("> ", ""))])
  expect report == on_copy([cracked, second, copy_of(answered)])
  expect added_in(report) == ["Too late."]
  expect flags(report, apple) and flags(report, "[[fine]]") and flags(report, "Never said.")
}

test "an answer is added beside a changed price, whatever became of the marks" {
  first = "Hello Bob. The lamp cost me $120. Please take it back."
  second = "> {first}\n\nI will think about it."
  kept = "> Hello Bob. The lamp cost me $20.\nSo you say.\n> Please take it back.\n\nI will think about it."
  copied = each(kept, kept.replace("> ", ""), kept.replace(" me ", " me\n"))
  report = on_copy([first, second, copy_of(copied)])
  expect added_in(report) == ["So you say."] and flags(report, "[[$20.]]")
}

test "a line in the place of quoted words is flagged, unless the marks show that those were trimmed" {
  second = "{offer}\n\n> {cracked}"
  kept = second.replace(" How much can you refund?", "\n\nKeep the lamp.")
  expect added_in(on_copy([cracked, second, copy_of(kept)])) == ["Keep the lamp."]
  in_doubt = each(kept.replace("> ", ""), kept.replace("\n\nKeep", "\nKeep"))
  expect flags(on_copy([cracked, second, copy_of(in_doubt)]), "Keep the lamp.")
}

test "a line that's in doubt is shown as words that were put into the quotation above it" {
  second = "{offer}\n\n> {cracked}"
  lost = copy_of("{offer}\n\nThe lamp arrived with a cracked shade.\n\nPlease pay it to my card.")
  expect on_copy([cracked, second, lost]) == [
    "= #2 Bob, 7 words: {offer}",
    "! differs from #1 Ann",
    "!   quoted: The lamp arrived with a cracked shade. [[Please pay it to my card.]]",
    "!   source: The lamp arrived with a cracked shade.",
  ]

  kept = copy_of("{offer}\n\n> The lamp arrived with a cracked shade.\n\nA cheque would do.")
  expect on_copy([cracked, second, lost, kept]) == [
    "= #2 Bob, 7 words: {offer}",
    "= #1 Ann, 7 words: The lamp arrived with a cracked shade.",
    "* added to the copy",
    "*   A cheque would do.",
  ]
}

test "a copy of an older message isn't taken for a copy of a later one that quoted it" {
  footer = "This mail was scanned for viruses, and none were found."
  second = each(
    "{offer} Please send photos of the lamp and of the box.\n\n> {cracked}\n\n{footer}",
    "> {cracked}",
  )
  copied = "Sorry.\n{cracked.replace(" How", "\nI doubt it.\nHow")}\n\n{footer}"
  expect added_in(on_copy([cracked, second, copy_of(copied)])) == ["Sorry.", "I doubt it.", footer]
}

test "a header that has lost its marks doesn't end the first copy" {
  second = reply(offer, "Ann", "Monday", cracked)
  third = "{quoted(second)}\n\nI want $120 for it and no less."
  answered = third.replace(" How", "\nIt did not.\n> How").replace("$120", each("$120", "$20"))
  report = on_copy([cracked, second, third, copy_of(answered.replace("> ", ""))])
  expect report == on_copy([cracked, second, third, copy_of(answered)])
  expect added_in(report) == ["It did not."]
}

test "a changed price is flagged though its message's transcript is forgotten, or never fitted" {
  (second, filler) = ("{offer}\n\n> {cracked}", "> " + "filler ".repeat(10_000))
  earlier: List<Str> = each([second, filler, filler], ["{second}\n{filler}\n{filler}"])
  forged =
    each("{offer}\n\n{cracked}".replace("$80", "$180"), second.replace(" How much", "\n$180"))
  report = on_copy([cracked] + earlier + [copy_of(forged)])
  expect flags(report, "$180") and added_in(report) == []
}

test "answers to a message that had no marks are added, however many transcripts are forgotten" {
  filler = "> " + "filler ".repeat(10_000)
  copied = copy_of(cracked.replace(" How", "\nIt did not.\nHow"))
  expect added_in(on_copy([cracked, filler, filler, filler, copied])) == ["It did not."]
}

type Damage = kept | lost | wrapped

// Takes the marks from a copy's lines, or wraps those lines and leaves the rest with none.
fn damaged(edit rng: random.Rng, body: Str, damage: Damage) -> Text {
  var changed = "", is_in_copy = false
  for line in body.lines() {
    if line.starts_with("Subject:") { is_in_copy = true }
    text = line.trim_start_chars(ascii_set("> "))
    words = words_of(text)
    if not is_in_copy or damage == :kept or text == line {
      changed.add("{line}\n")
    } else if damage == :lost {
      changed.add("{text}\n")
    } else {
      cut = min(1 + rng.below(8), words.size)
      changed.add("{line[..line.size - text.size]}{words[..cut].join(" ")}\n")
      if cut < words.size { changed.add("{words[cut..].join(" ")}\n") }
    }
  }

  changed
}

// A thread whose last message is a copy. Each answer has words of its own, or nothing could tell it
// from a quoted line beside it that says the same.
fn thread_with_copy(edit rng: random.Rng) -> List<List<Entry>> {
  var messages = copy mixed_thread(edit rng)[..1]
  while messages.size < 3 + rng.below(4) or messages[messages.size - 1][1].paragraph.depth > 0 {
    var reply = mixed_reply(edit rng, messages[messages.size - 1], adds_lines: true)
    for edit entry in reply {
      if not entry.is_added { continue }
      size = 1 + rng.below(8)
      entry.paragraph.words = novel_words(edit rng, size) + [pick(edit rng, ["so.", "$500."])]
      entry.paragraph.words[0].insert(0, "Z")
    }

    messages.push(reply)
  }

  messages
}

fn check_honest_marks(seed: u64) {
  var rng = random.new(seed)
  messages = thread_with_copy(edit rng)
  bodies = messages.map(message => mixed_body(edit rng, message))
  (expected, found) = fates_in(bodies, messages)
  expect_honest(expected, found, messages)
  for _ in 0..3 {
    var changed = copy bodies
    for edit body in changed { body = damaged(edit rng, body, Damage.all[rng.below(3)]) }
    expect fates_in(changed, messages).0 == expected
  }
}

test "an honest copy gets the same report, whatever became of its marks or of earlier copies'" (
  seed: u64,
) {
  check_honest_marks(seed)
}

test "answers below a header that was rewrapped and lost its marks once hid the copy's source" {
  check_honest_marks(each(4658, 7800, 10971))
}

fn check_forged_marks(seed: u64) {
  var rng = random.new(seed)
  var messages = thread_with_copy(edit rng)
  edit last = messages[messages.size - 1]
  has_answers = rng.below(2) == 0
  if not has_answers { last.retain(entry => not entry.is_added) }
  (index, at) = change_figure(edit rng, edit last)
  if has_answers { last[index].paragraph.words[at] = "$777" }
  changed = last[..index].sum(entry => entry.paragraph.words.size) + at

  var bodies = messages.map(message => mixed_body(edit rng, message))
  kept = copy bodies
  for damage in Damage.all {
    bodies[bodies.size - 1] = damaged(edit rng, kept[kept.size - 1], damage)

    // An answer near the change may be in doubt, and then it's flagged too.
    if has_answers {
      [line] = last_numbered_report(bodies).filter(line => line.contains("$777"))
        else panic("the figure is printed once")
      expect line.starts_with("?")
        or (line.starts_with("!") and bracketed_parts(line).contains("$777"))
    } else {
      (report, found) = fates_in(bodies, messages)
      expect found[changed] == :flagged and report == fates_in(kept, messages).0
    }
  }
}

test "a changed figure in a copy is flagged in the same way, whatever became of its marks" (
  seed: u64,
) {
  check_forged_marks(seed)
}
