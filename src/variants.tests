// Tries copies in which a changed price could pass for an added line.
import random
import ./testing/helpers { added_in, last_numbered_report, on_copy, on_copy_of, quoted, reply }
import ./testing/paragraphs { novel_words, pick }

test "a changed price isn't an added line because its sentence was moved" {
  (wet, answer) = ("The box was wet on two sides.", "Please answer before the week is out.")
  source = "The lamp cost me $120.\n\n{wet}\n\n{answer}"
  expect on_copy_of(source, "{wet}\n\nThe lamp cost me $20.\n\n{answer}") == [
    "! differs from #1 Ann",
    "!   quoted: {wet} [[The lamp cost me $20.]] {answer}",
    "!   source: {wet} {answer}",
  ]
}

test "a price isn't an added line because it's changed into another of the same copy" {
  report =
    on_copy_of("Postage was $141.\n\nPostage was $671.", "Postage was $671.\n\nPostage was $671.")
  expect added_in(report) == [] and report.any(line => line.contains("[[Postage was $671.]]"))
}

test "a changed price isn't an added line because it was moved out of a quotation that lost its marks" {
  first = "The lamp cost me $120.\n\nThe box was wet on two sides."
  own = "I am sorry to hear all that."
  forged = "The lamp cost me $20.\n\n{own}\n\nThe box was wet on two sides."
  report = on_copy([first, "{own}\n\n{quoted(first)}", reply("Look.", "Bob", "Monday", forged)])
  expect added_in(report) == [] and report.has("!   quoted: The lamp cost me [[$20.]]")
}

test "a changed price isn't an added line because the rest of its message is all that a later one says" {
  forged = reply("Look.", "Ann", "Monday", "It cost $180 new.\n\nThanks.")
  report = on_copy(["It cost $80 new.\n\nThanks.", "I see.", "Thanks.", forged])
  expect added_in(report) == [] and report.has("?   It cost $180 new.")  // No three words are left.
}

test "a repriced copy isn't given the marks of a later message that quoted its source" {
  first = "Postage was $180.\n\nWhy?"
  forged = reply("Look.", "Ann", "Monday", first.replace("$180", "$20"))
  expect on_copy([first, "> Postage was $180.\n\n> Why?\n\nWhy?", forged])
    == ["? matches nothing remembered", "?   Postage was $20.", "?   Why?"]
}

fn check_moved_figure(seed: u64) {
  var rng = random.new(seed)
  forms = List.filled_by(2, _ => "The {novel_words(edit rng, 3).join(" ")} costs % now.")
  var prices = List.filled_by(3 + rng.below(3), i => "${10 + i}")
  var lines = prices.map(price => pick(edit rng, forms).replace("%", price))
  first = lines.join("\n\n")
  source = if rng.below(2) == 0 { first } else { "No, not at all.\n\n> " + lines.join("\n>\n> ") }

  // The price may become another of the copy's, and its sentence may go anywhere.
  index = rng.below(lines.size)
  real = prices.remove(index)
  forged = lines.remove(index).replace(real, pick(edit rng, prices + ["$99"]))
  lines.insert(rng.below(lines.size + 1), forged)
  if source != first { lines.insert(0, "No, not at all.") }
  copied = "From: them\nSent: earlier\nSubject: lamp\n\n{lines.join("\n\n")}"

  report =
    last_numbered_report(if source == first { [first, copied] } else { [first, source, copied] })
  expect not report.any(line => line.starts_with("*"))
  expect report.any(line => line.first_bytes(1) is "!" | "?")
}

test "a sentence whose price is changed is never an added line, wherever it's put in a copy" (
  seed: u64,
) {
  check_moved_figure(seed)
}

test "a price that was once taken for an added line isn't" { check_moved_figure(722) }
