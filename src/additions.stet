// Decides which lines of a copy its sender added. They're printed and remembered as typed lines.
import ./attributions
import ./headers
import ./layouts { Layout }
import ./marks
import ./outlines { Expected, Outlines }
import ./readings { Reading }
import ./scanner { CopiedLine }
import ./store { Store }
import ./transcripts { Transcripts }
import ./words { Span }

pub fn layout_of(store: Store, outlines: Outlines, transcripts: Transcripts, body: [u8]) -> Layout {
  claim result.headers == headers.find(body)

  plain = Layout(headers.find(body))
  if plain.headers.is_empty() { return plain }

  // The copy is read as it stands, and then again if that shows that it has lost its marks.
  var reading = Reading(store, outlines, body, plain)
  fitting = copy reading.finding.fitting
  if marks.find_loss(store, transcripts, reading) is some(loss) {
    reading =
      Reading(store, outlines, body, Layout(reading.layout.headers, loss.marks), loss.message)
  }

  // Where the marks can't be given back, what seems inserted may be a quotation that lost them.
  is_in_doubt = not reading.inserted.is_empty()
    and reading.finding.source() is some(source)
    and marks.are_forgotten(store, transcripts, fitting, source)
  if is_in_doubt { reading.layout } else { with_added_lines(store, outlines, body, reading) }
}

// The inserted lines are added ones, and so is a footer below a faithful copy.
fn with_added_lines(store: Store, outlines: Outlines, body: [u8], take reading: Reading) -> Layout {
  claim result.headers == old reading.layout.headers

  end = end_of_faithful_copy(store, outlines, reading, body.size)
  var layout = take reading.layout
  layout.is_faithful = end is not none
  for lines in reading.inserted { layout.add(body, lines) }
  if end is some(start) { layout.add(body, Span { start, end: body.size }) }
  layout
}

// The offset in the body at which a copy ends, if every message in it is whole and unchanged, and
// nothing but a footer follows.
fn end_of_faithful_copy(
  store: Store,
  outlines: Outlines,
  reading: Reading,
  body_size: Int,
) -> Int? {
  :lined_up(original) = reading.finding.choice else return none
  if not original.fit.is_whole { return none }

  // Below a source that has no copy of its own, a footer is one of the inserted lines.
  if original.head_size is none {
    return if reading.layout.deeper.is_empty() { body_size } else { none }
  }

  outline =
    outlines.get(store.source(original.source).message) else panic("it gave the head's size")
  if not outline.is_intact { return none }
  footer = try lines_after(outlines.expected(store, outline), reading)
  start = footer.first()?.in_body.start else body_size
  has_header = reading.layout.deeper.any(header => header.end > start)
  if has_header or footer.any(line => line.has_mark()) { none } else { start }
}

// The lines that are left once the copy has had all that's expected of it, word for word.
fn lines_after(expected: Expected, reading: Reading) -> [CopiedLine]? {
  from reading

  if expected.parts.size < expected.segment_count { return none }
  scan = reading.scan
  var rest = expected.text[..], count = 0, skipped_end = 0
  while not rest.is_empty() {
    line = try scan.copied.get(count)
    count += 1
    if reading.is_inserted(line) or line.words.end <= skipped_end { continue }

    // An outline has no "On … wrote:" line that nobody typed.
    if attributions.unexpected_at(scan.quoted.text(), line.words.start, rest) is some(span)
        and expected.starts_part(expected.text.size - rest.size) {
      skipped_end = span.end
      continue
    }

    text = scan.words_of(line)
    if not words.are_same(text, rest.first_items(text.size)) { return none }
    rest = rest[text.size..]
  }

  scan.copied[count..]
}
