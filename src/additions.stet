// Decides which lines of a copy its sender added. They're printed and remembered as typed lines.
import ./attributions
import ./headers
import ./insertions { Lines }
import ./layouts { Layout }
import ./marks
import ./originals { Original }
import ./outlines { Expected, Outlines }
import ./runs { Run }
import ./scanner { CopiedLine, Scan }
import ./sentences
import ./store { SourceId, Store }
import ./transcripts { Transcripts }
import ./words { Span }

pub fn layout_of(store: Store, outlines: Outlines, transcripts: Transcripts, body: [u8]) -> Layout {
  claim result.headers == headers.find(body)

  var layout = Layout(headers.find(body))
  if layout.headers.is_empty() { return layout }
  var scan = scanner.scan(body, layout)
  var found = add_in_first_copy(edit layout, store, outlines, body, scan)
  fitting: List<SourceId> = found?.fitting else []
  if marks.find_loss(store, transcripts, scan, layout, found) is some(loss) {
    layout = Layout(layout.headers, loss.marks)
    scan = scanner.scan(body, layout)
    found = add_in_first_copy(edit layout, store, outlines, body, scan, loss.message)
  }

  original = found else return layout
  if not layout.added.is_empty()
      and marks.are_forgotten(store, transcripts, fitting, original.source) {
    layout.added.clear()
    return layout
  }

  if not original.fit.is_whole { return layout }
  if original.head_size is none {
    layout.is_faithful = layout.deeper.is_empty()
    return layout
  }

  outline =
    outlines.get(store.source(original.source).message) else panic("it gave the head's size")
  if outline.is_intact {
    add_at_end(edit layout, outlines.expected(store, outline), body, scan)
  }

  layout
}

// Returns the first copy's source, if that's known.
fn add_in_first_copy(
  edit layout: Layout,
  store: Store,
  outlines: Outlines,
  body: [u8],
  scan: Scan,
  copied_message: Int? = none,
) -> Original? {
  // The next header is read with the first copy, since it's the end of the same message's text.
  next_header = layout.deeper.first() else Span { start: body.size, end: body.size }
  count = scan.copied.partition_point(line => line.in_body.start < next_header.end)
  own = unquoted_lines(store, scan.quoted.text(), scan.copied[..count])
  var text = Lines {}
  for line in own {
    text.add(scan.quoted.text()[line.words.start..line.words.end])
  }

  original = try originals.find(store, outlines, text, copied_message)
  for insertion in original.fit.insertions {
    if original.is_below_header(insertion) { break }
    inserted = own[text.index_at(insertion.span.start)..text.index_at(insertion.span.end)]
    for group in inserted.chunks_by(line => line.quotations_above) {
      lines = group.filter(line => line.in_body.start < next_header.start)
      if lines.is_empty() or lines[0].interrupts_quotation { continue }
      layout.add(body, Span { ..lines[0].in_body, end: lines[lines.size - 1].in_body.end })
    }
  }

  original
}

// Adds the lines that are left once the copy has had all that's expected of it, word for word.
fn add_at_end(edit layout: Layout, expected: Expected, body: [u8], scan: Scan) {
  if expected.parts.size < expected.segment_count { return }
  var rest = expected.text[..], count = 0, skipped_end = 0
  while not rest.is_empty() {
    line = scan.copied.get(count) else return
    count += 1
    if layout.added.has(line.in_body.start) or line.words.end <= skipped_end { continue }

    // An outline has no "On … wrote:" line that nobody typed.
    if expected.starts_part(expected.text.size - rest.size)
        and attributions.starting_at(scan.quoted.text(), line.words.start) is some(span)
        and words.shared_start(scan.quoted.text()[span.start..span.end], rest) < span.size() {
      skipped_end = span.end
      continue
    }

    text = scan.words_of(line)
    if not words.are_same(text, rest.first_items(text.size)) { return }
    rest = rest[text.size..]
  }

  left = scan.copied[count..]
  if left.first() is some(first) {
    has_header = layout.deeper.any(header => header.end > first.in_body.start)
    if has_header or left.any(line => line.has_mark()) { return }
    layout.add(body, Span { ..first.in_body, end: body.size })
  }

  layout.is_faithful = true
}

// A line of the first copy that isn't part of a `>` quotation.
data OwnLine { in_body: Span, words: Span, quotations_above: Size, interrupts_quotation: Bool }

// Copying may wrap a long `>` line, and leave the rest of it with no `>`.
fn unquoted_lines(store: Store, quoted: [u8], lines: [CopiedLine]) -> List<OwnLine> {
  start = lines.first()?.words.start else return []
  found: List<Run> = if lines.any(line => line.has_mark()) {
    runs.find(store, quoted[start..lines[lines.size - 1].words.end])
  } else {
    []
  }

  var own = List<OwnLine>(), quotations_above = 0, follows_quotation = false
  for i, line in lines {
    at = line.words.start - start
    run = if follows_quotation { runs.across(found, at) } else { none }
    is_wrapped_rest = run is some(above)
      and lines[i - 1].in_body.end == line.in_body.start
      and carries_on(store, above, Span { start: at, end: line.words.end - start })
    follows_quotation = line.has_mark() or is_wrapped_rest
    if follows_quotation {
      quotations_above += 1
      continue
    }

    interrupts_quotation = run is some(above)
      and not sentences.is_edge(store.source(above.source).text, above.in_source(at))
    own.push(OwnLine {
      in_body: line.in_body,
      words: line.words,
      quotations_above,
      interrupts_quotation,
    })
  }

  own
}

// Whether a run goes on through a line in the same paragraph. A few words of a new sentence may be
// chance, so it has to have the rest of that too.
fn carries_on(store: Store, run: Run, line: Span) -> Bool {
  (text, at) = (store.source(run.source).text, run.in_source(line.start))
  run.end >= line.end
    and not runs.is_paragraph_edge(store, run, line.start)
    and (not sentences.is_edge(text, at) or sentences.edge_after(text, at + 1) <= run.source_end())
}
