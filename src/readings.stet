// Reads a message's first copy, to find its source and the lines that were put into it.
import ./insertions { Lines }
import ./layouts { Layout }
import ./originals { Finding, Original }
import ./outlines { Outlines }
import ./runs { Run }
import ./scanner { CopiedLine, Scan }
import ./sentences
import ./store { Store }
import ./words { Span }

// What a copy seems to be, if its lines have the marks that a layout gives them.
pub data Reading {
  layout: Layout,  // It has no added lines yet, so `scan` has all of the copy as quoted.
  scan: Scan,
  finding: Finding,
  // Whole lines of the body that stand between the source's sentences, in order.
  inserted: List<Span>,
}

// `message` is the one that's copied, if that's known already.
pub fn Reading.new(
  store: Store,
  outlines: Outlines,
  body: [u8],
  take layout: Layout,
  message: Int? = none,
) -> Reading {
  claim result.layout.headers == old layout.headers

  scan = scanner.scan(body, layout)
  own = unquoted_lines(store, scan.quoted.text(), first_copy(layout, scan))
  var text = Lines {}
  for line in own {
    text.add(scan.quoted.text()[line.words.start..line.words.end])
  }

  finding = originals.find(store, outlines, text, message)
  end = layout.deeper.first()?.start else body.size
  inserted: List<Span> = if finding.choice is :lined_up(original) {
    inserted_lines(original, text, own, end)
  } else {
    []
  }

  Reading { layout, scan, finding, inserted }
}

pub fn Reading.is_inserted(self, line: CopiedLine) -> Bool {
  at = line.in_body.start
  @inserted.get(@inserted.partition_point(span => span.end <= at)) is some(span)
    and span.start <= at
}

// The next header is read with the first copy, since it's the end of the same message's text.
pub fn first_copy(layout: Layout, scan: Scan) -> [CopiedLine] {
  from scan

  header = layout.deeper.first() else return scan.copied
  scan.copied[..scan.copied.partition_point(line => line.in_body.start < header.end)]
}

// The spans of the body, above the offset `end`, that have the insertions into `text`. That has the
// words of `own`.
fn inserted_lines(original: Original, text: Lines, own: [OwnLine], end: Int) -> List<Span> {
  var found = List<Span>()
  for insertion in original.fit.insertions {
    if original.is_below_header(insertion) { break }
    inserted = own[text.index_at(insertion.span.start)..text.index_at(insertion.span.end)]
    for group in inserted.chunks_by(line => line.quotations_above) {
      lines = group.filter(line => line.in_body.start < end)
      if lines.is_empty() or lines[0].interrupts_quotation { continue }
      found.push(Span { ..lines[0].in_body, end: lines[lines.size - 1].in_body.end })
    }
  }

  found
}

// A line of the first copy that isn't part of a `>` quotation.
data OwnLine { in_body: Span, words: Span, quotations_above: Size, interrupts_quotation: Bool }

// Copying may wrap a long `>` line, and leave the rest of it with no `>`.
fn unquoted_lines(store: Store, quoted: [u8], lines: [CopiedLine]) -> List<OwnLine> {
  start = lines.first()?.words.start else return []
  found: List<Run> = if lines.any(line => line.has_mark()) {
    runs.find(store, quoted[start..lines[lines.size - 1].words.end])
  } else {
    []
  }

  var own = List<OwnLine>(), quotations_above = 0, follows_quotation = false
  for i, line in lines {
    at = line.words.start - start
    run = if follows_quotation { runs.across(found, at) } else { none }
    is_wrapped_rest = run is some(above)
      and lines[i - 1].in_body.end == line.in_body.start
      and carries_on(store, above, Span { start: at, end: line.words.end - start })
    follows_quotation = line.has_mark() or is_wrapped_rest
    if follows_quotation {
      quotations_above += 1
      continue
    }

    interrupts_quotation = run is some(above)
      and not sentences.is_edge(store.source(above.source).text, above.in_source(at))
    own.push(OwnLine {
      in_body: line.in_body,
      words: line.words,
      quotations_above,
      interrupts_quotation,
    })
  }

  own
}

// Whether a run goes on through a line in the same paragraph. A few words of a new sentence may be
// chance, so it has to have the rest of that too.
fn carries_on(store: Store, run: Run, line: Span) -> Bool {
  (text, at) = (store.source(run.source).text, run.in_source(line.start))
  run.end >= line.end
    and not runs.is_paragraph_edge(store, run, line.start)
    and (not sentences.is_edge(text, at) or sentences.edge_after(text, at + 1) <= run.source_end())
}
