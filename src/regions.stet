// Cuts a quotation where an outline shows that the speaker changes, though the depth doesn't. Each
// side of such a cut is only checked against the words that belong there. So whatever was changed
// beside it is flagged, even if it was changed into something that the thread has elsewhere.
import ./alignments { Alignment, Match }
import ./attributions { Attribution }
import ./markers
import ./outlines { Outlines }
import ./passages { Passage }
import ./runs { Run }
import ./scanner { Level, Scan }
import ./sentences
import ./store { Store }
import ./words { Span }

// Quoted words inside one block, which are to be compared with just these runs. If `is_guess`,
// another message may turn out to be nearer.
pub data Region { span: Span, runs: List<Run>, is_guess: Bool }

// Both are by positions in `Scan.quoted`, and in order. If there are any levels, they replace the
// scan's.
pub data Trace { regions: List<Region> = [], levels: List<Level> = [] }

pub fn Trace.depth_at(self, scan: Scan, position: Int) -> Int {
  scanner.depth_at(if @levels.is_empty() { scan.levels } else { @levels }, position)
}

// The positions at which one speaker's words may end.
data Edges {
  visible: List<Int>,           // A block or a depth ends at each of these.
  skipped_ends: Map<Int, Int>,  // Where each span that wasn't lined up ends, by its start.
  cuts: Set<Int> = Set(),       // Only an outline shows these.
  confirmed: Set<Int> = Set(),  // Where each match starts that meets an edge as its outline does.
}

pub fn trace(store: Store, outlines: Outlines, scan: Scan) -> Trace {
  lines = attributions.find(store, scan)
  var found = by_outlines(store, outlines, scan, lines)
  if not lines.is_empty() { set_apart(edit found.regions, lines) }
  found
}

// Gives each "On … wrote:" line a region, whatever an outline says.
fn set_apart(edit regions: List<Region>, lines: [Attribution]) {
  line_spans = lines.map(line => line.span)
  regions.retain(region => not overlaps(line_spans, region.span))
  outlined = regions.map(region => region.span)
  var end = 0
  for line in lines {
    if line.span.start < end { continue }  // It's inside the last one's splice.
    region = region_around(line, outlined)
    end = region.span.end
    regions.push(region)
  }

  regions.sort_by(region => region.span.start)
}

// An outline may show that what looks like a splice is only a change of speaker.
fn region_around(line: Attribution, outlined: [Span]) -> Region {
  if line.splice is some(splice) and not overlaps(outlined, splice.span) {
    return Region { span: splice.span, runs: splice.runs, is_guess: true }
  }

  Region { span: line.span, runs: line.runs(), is_guess: true }
}

fn overlaps(spans: [Span], span: Span) -> Bool {
  spans.get(spans.partition_point(other => other.end <= span.start)) is some(next)
    and next.start < span.end
}

fn by_outlines(store: Store, outlines: Outlines, scan: Scan, lines: [Attribution]) -> Trace {
  if outlines.latest == 0 { return Trace {} }
  quote = scan.quoted.text()
  skipped = attributions.untyped_spans(lines)
  Alignment { matches, changes } = alignments.find(store, outlines, quote, skipped)
  if matches.is_empty() { return Trace {} }

  var edges = Edges {
    visible: visible_edges(scan, matches, lines),
    skipped_ends: Map.of(skipped, span => (span.start, span.end)),
  }

  for i in 0..=matches.size {
    edges.add_gap(store, quote, matches.get(i - 1), matches.get(i))
  }

  var positions = (edges.visible + edges.cuts.keys()).sorted()
  positions.dedup()

  block_starts =
    Set.of(scan.blocks.filter_map(block => if block is :quoted(span) { span.start } else { none }))
  var found = Trace {}
  for i in 1..positions.size {
    span = Span { start: positions[i - 1], end: positions[i] }
    first = matches.partition_point(matched => matched.run.end <= span.start)
    inside = matches[first..matches.partition_point(matched => matched.run.start < span.end)]
    confirmed = inside.find_where(matched => edges.confirmed.has(matched.run.start))
    if confirmed is some(index) {
      found.levels.push(Level { start: span.start, depth: inside[index].part.depth + 1 })
    }

    shared = runs_in(span, inside)
    is_exact = shared is [only] and only.size() == span.size()

    // After a typed reply, a quotation may honestly skip to a similar sentence.
    change = changes.get(
      changes.partition_point(at => at < span.start + Int(block_starts.has(span.start)))
    )
    is_resumed = change is some(at) and at < span.end

    // Two replies to one message have the same words from their signatures on.
    is_guess =
      not is_resumed and inside.all(matched => matched.part.index == 0) and not inside.is_empty()
    if (is_exact and confirmed is not none)
        or is_resumed
        or edges.cuts.has(span.start)
        or edges.cuts.has(span.end) {
      found.regions.push(Region { span, runs: shared, is_guess })
    } else if own_runs_in_copy(scan, span, inside) is some(own) {
      found.regions.push(Region { span, runs: own, is_guess })
    }
  }

  if not found.levels.is_empty() { found.levels = found.levels_over(scan) }
  found
}

// A depth that an outline gave lasts to the end of its region, and then until the marks change,
// even beyond a typed reply.
fn Trace.levels_over(self, scan: Scan) -> List<Level> {
  var marked = copy scan.levels
  marked.dedup_by(level => level.depth)
  for edit level in marked {
    next = @regions.partition_point(region => region.span.end <= level.start)
    if @regions.get(next) is some(region) and region.span.start < level.start {
      level.start = region.span.end
    }
  }

  (marked + @levels).sorted_by(level => level.start)
}

// In order. A change of depth in the middle of a match is only careless rewrapping.
fn visible_edges(scan: Scan, matches: [Match], lines: [Attribution]) -> List<Int> {
  var edges = lines.flat_map(line => [line.span.start, line.span.end])
  for block in scan.blocks {
    if block is :quoted(span) { edges.extend([span.start, span.end]) }
  }

  for level in scan.levels {
    next = matches.get(matches.partition_point(matched => matched.run.end <= level.start))
    if not (next is some(matched) and matched.run.start < level.start) { edges.push(level.start) }
  }

  edges.sorted()
}

fn Edges.is_visible_in(self, span: Span) -> Bool {
  @visible.get(@visible.partition_point(at => at < span.start)) is some(at) and at <= span.end
}

// Returns false if there's a visible edge there already.
fn Edges.cut(edit self, at: Int) -> ignorable Bool {
  if @is_visible_in(Span { start: at, end: at }) { return false }
  @cuts.add(at)
  true
}

// Looks between two neighboring matches. At each end of the quoted words, one of them is missing.
fn Edges.add_gap(edit self, store: Store, quote: [u8], before: Match?, after: Match?) {
  var gap = Span { start: before?.run.end else 0, end: after?.run.start else quote.size }
  while @skipped_ends.get(gap.start) is some(end) { gap.start = end }
  if (before, after) is (some(first), some(second)) and follows(first, second, gap) {
    @confirmed.extend([first.run.start, second.run.start])

    // Words that were put between two speakers count as a change to one of them, unless they only
    // introduce the second, whose marks have been lost.
    if second.part.depth > first.part.depth
        and attributions.is_attribution(quote[gap.start..gap.end]) {
      @cut(gap.start)
      @cut(gap.end)
    } else if not @is_visible_in(gap) {
      @cut(if starts_sentence_after(store, quote, first.run) { gap.start } else { gap.end })
    }

    return
  }

  if gap.size() == 0 { return }
  if before is some(last) and is_sure(last) and last.ends_part() and not last.is_last_part {
    if @cut(gap.start) { @confirmed.add(last.run.start) }
  }

  if after is some(next) and is_sure(next) and next.starts_part() and next.part.index > 0 {
    if @cut(gap.end) { @confirmed.add(next.run.start) }
  }
}

// A list item needs no full stop to end it.
fn starts_sentence_after(store: Store, quote: [u8], run: Run) -> Bool {
  ends_item = markers.is_item(store.source(run.source).text, run.source_end())
  sentences.is_edge(quote, run.end)
    or (ends_item and sentences.starts_with_capital(quote[run.end..]))
}

fn is_sure(matched: Match) -> Bool { not matched.is_doubtful and not matched.is_guess }

// Whether one speaker ends and another starts as they do in an outline. Whole parts may be left out
// between two that touch, unless that leaves a source with a piece missing.
fn follows(first: Match, second: Match, gap: Span) -> Bool {
  steps = second.part.index - first.part.index
  is_in_order = first.outline == second.outline and first.ends_part() and second.starts_part()
  if gap.size() > 0 {
    return is_in_order and steps == 1 and is_sure(first) and is_sure(second)
  }

  is_in_order
    and not (first.is_doubtful or second.is_doubtful)
    and (steps == 1 or (steps > 1 and first.run.source != second.run.source))
}

// What the matches have of a span. Where an added line was left out, its neighbors are one run.
fn runs_in(span: Span, matches: [Match]) -> List<Run> {
  var found = List<Run>()
  for matched in matches {
    run = matched.run.with_bounds(
      max(matched.run.start, span.start),
      min(matched.run.end, span.end),
    )
    if edit found.last() is some(last)
        and (last.source, last.end, last.source_end())
          == (run.source, run.start, run.source_start) {
      last.end = run.end
    } else {
      found.push(run)
    }
  }

  found
}

// The runs of a span of a copy, if it has most of the part that belongs at its depth. Then any
// other words in it were put there, even if they make it match another message better.
fn own_runs_in_copy(scan: Scan, span: Span, matches: [Match]) -> List<Run>? {
  first = scan.copied.partition_point(line => line.words.end <= span.start)
  lines = scan.copied[first..scan.copied.partition_point(line => line.words.start < span.end)]
  if lines.is_empty() or lines.any(line => line.has_mark()) { return none }
  depth = scanner.depth_at(scan.levels, span.start)
  own = matches.filter(matched => is_sure(matched) and matched.part.depth + 1 == depth)
  shared = runs_in(span, own)
  if 2 * shared.sum(run => run.size()) > (try own.first()).part.span.size() { shared } else { none }
}

// A region as a passage of its own words, with each run compared with the store again.
pub fn confirm(store: Store, quote: [u8], region: Region) -> Passage {
  require not quote.is_empty() and words.is_position(quote, quote.size)
  claim result.span == Span { start: 0, end: quote.size } and result.is_sound(store, quote)

  var shared = List<Run>()
  for traced in region.runs {
    run = traced.shifted(-region.span.start)
    original = store.source(run.source).text[run.source_start..]
    size = words.shared_start(quote[run.start..run.end], original)
    if size == 0 or size != run.size() {
      panic("an outline points to the words that it stands for")
    }

    is_ambiguous = size == quote.size
      and runs.find(store, quote) is [found]
      and found.size() == size
      and (found.is_ambiguous or found.source != run.source)
    shared.push(Run { ..run, is_ambiguous })
  }

  Passage { span: Span { start: 0, end: quote.size }, runs: shared }
}
