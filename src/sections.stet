// Cuts a message's quoted words wherever one speaker's may end. That's at the end of a block or of
// a depth, and also where only an outline shows it.
import ./alignments { Alignment, Match }
import ./attributions { Attribution }
import ./markers
import ./runs { Run }
import ./scanner { Scan }
import ./sentences
import ./store { Store }
import ./words { Span }

// The quoted words from one such edge to the next.
pub data Section {
  span: Span,
  matches: [Match],
  depth: Int?,       // How deeply it's quoted, if an outline confirms that.
  is_cut: Bool,      // It has an end that only an outline shows.
  has_change: Bool,  // A few of its words were changed into ones that match somewhere else.
}

// The positions at which one speaker's words may end.
data Edges {
  visible: List<Int>,           // A block or a depth ends at each of these.
  skipped_ends: Map<Int, Int>,  // Where each span that wasn't lined up ends, by its start.
  cuts: Set<Int> = Set(),       // Only an outline shows these.
  confirmed: Set<Int> = Set(),  // Where each match starts that meets an edge as its outline does.
}

pub fn split(
  store: Store,
  scan: Scan,
  alignment: Alignment,
  lines: [Attribution],
) -> List<Section> {
  from alignment

  edges = Edges(store, scan, alignment.matches, lines)
  var positions = (edges.visible + edges.cuts.keys()).sorted()
  positions.dedup()

  block_starts = Set.of(scan.quoted_blocks().map(block => block.start))
  var found = List<Section>()
  for i in 1..positions.size {
    span = Span { start: positions[i - 1], end: positions[i] }
    matches = alignment.matches_in(span)
    confirmed = matches.find_where(matched => edges.confirmed.has(matched.run.start))

    // After a typed reply, a quotation may honestly skip to a similar sentence.
    unbroken = Span { ..span, start: span.start + Int(block_starts.has(span.start)) }
    found.push(Section {
      span,
      matches,
      depth: confirmed.map(index => matches[index].part.depth + 1),
      is_cut: edges.cuts.has(span.start) or edges.cuts.has(span.end),
      has_change: alignment.has_change_in(unbroken),
    })
  }

  found
}

fn Edges.new(store: Store, scan: Scan, matches: [Match], lines: [Attribution]) -> Edges {
  var edges = Edges {
    visible: visible_edges(scan, matches, lines),
    skipped_ends: Map.of(attributions.untyped_spans(lines), span => (span.start, span.end)),
  }

  for i in 0..=matches.size {
    edges.add_gap(store, scan.quoted.text(), matches.get(i - 1), matches.get(i))
  }

  edges
}

// In order. A change of depth in the middle of a match is only careless rewrapping.
fn visible_edges(scan: Scan, matches: [Match], lines: [Attribution]) -> List<Int> {
  var edges = lines.flat_map(line => [line.span.start, line.span.end])
  for block in scan.blocks {
    if block is :quoted(span) { edges.extend([span.start, span.end]) }
  }

  for level in scan.levels {
    next = matches.get(matches.partition_point(matched => matched.run.end <= level.start))
    if not (next is some(matched) and matched.run.start < level.start) { edges.push(level.start) }
  }

  edges.sorted()
}

fn Edges.is_visible_in(self, span: Span) -> Bool {
  @visible.get(@visible.partition_point(at => at < span.start)) is some(at) and at <= span.end
}

// Returns false if there's a visible edge there already.
fn Edges.cut(edit self, at: Int) -> ignorable Bool {
  if @is_visible_in(Span { start: at, end: at }) { return false }
  @cuts.add(at)
  true
}

// Looks between two neighboring matches. At each end of the quoted words, one of them is missing.
fn Edges.add_gap(edit self, store: Store, quote: [u8], before: Match?, after: Match?) {
  var gap = Span { start: before?.run.end else 0, end: after?.run.start else quote.size }
  while @skipped_ends.get(gap.start) is some(end) { gap.start = end }
  if (before, after) is (some(first), some(second)) and follows(first, second, gap) {
    @confirmed.extend([first.run.start, second.run.start])
    @separate(store, quote, first, second, gap)
    return
  }

  if gap.size() == 0 { return }
  if before is some(last) and last.is_sure() and last.ends_part() and not last.is_last_part {
    if @cut(gap.start) { @confirmed.add(last.run.start) }
  }

  if after is some(next) and next.is_sure() and next.starts_part() and next.part.index > 0 {
    if @cut(gap.end) { @confirmed.add(next.run.start) }
  }
}

// Words that were put between two speakers count as a change to one of them, unless they only
// introduce the second, whose marks have been lost.
fn Edges.separate(edit self, store: Store, quote: [u8], first: Match, second: Match, gap: Span) {
  if second.part.depth > first.part.depth and attributions.has_wording(quote[gap.start..gap.end]) {
    @cut(gap.start)
    @cut(gap.end)
  } else if not @is_visible_in(gap) {
    @cut(if starts_sentence_after(store, quote, first.run) { gap.start } else { gap.end })
  }
}

// A list item needs no full stop to end it.
fn starts_sentence_after(store: Store, quote: [u8], run: Run) -> Bool {
  ends_item = markers.is_item(store.source(run.source).text, run.source_end())
  sentences.is_edge(quote, run.end)
    or (ends_item and sentences.starts_with_capital(quote[run.end..]))
}

// Whether one speaker ends and another starts as they do in an outline. Whole parts may be left out
// between two that touch, unless that leaves a source with a piece missing.
fn follows(first: Match, second: Match, gap: Span) -> Bool {
  steps = second.part.index - first.part.index
  is_in_order = first.outline == second.outline and first.ends_part() and second.starts_part()
  if gap.size() > 0 {
    return is_in_order and steps == 1 and first.is_sure() and second.is_sure()
  }

  is_in_order
    and not (first.is_doubtful or second.is_doubtful)
    and (steps == 1 or (steps > 1 and first.run.source != second.run.source))
}
