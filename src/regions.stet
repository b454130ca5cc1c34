// Decides which parts of a quotation are checked only against the words that belong there, going by
// the outlines. So whatever was changed beside a change of speaker is flagged, even if it was
// changed into something that the thread has elsewhere.
import ./alignments { Match }
import ./attributions { Attribution }
import ./outlines { Outlines }
import ./passages { Passage }
import ./runs { Run }
import ./scanner { Level, Scan }
import ./sections { Section }
import ./store { Store }
import ./words { Span }

// Quoted words inside one block, which are to be compared with just these runs. If `is_guess`,
// another message may turn out to be nearer.
pub data Region { span: Span, runs: List<Run>, is_guess: Bool }

// Both are by positions in `Scan.quoted`, and in order. If there are any levels, they replace the
// scan's.
pub data Trace { regions: List<Region> = [], levels: List<Level> = [] }

pub fn Trace.depth_at(self, scan: Scan, position: Int) -> Int {
  scanner.depth_at(if @levels.is_empty() { scan.levels } else { @levels }, position)
}

pub fn trace(store: Store, outlines: Outlines, scan: Scan) -> Trace {
  lines = attributions.find(store, scan)
  var found = by_outlines(store, outlines, scan, lines)
  if not lines.is_empty() { set_apart(edit found.regions, lines) }
  found
}

// Gives each "On … wrote:" line a region, whatever an outline says.
fn set_apart(edit regions: List<Region>, lines: [Attribution]) {
  line_spans = lines.map(line => line.span)
  regions.retain(region => not overlaps(line_spans, region.span))
  outlined = regions.map(region => region.span)
  var end = 0
  for line in lines {
    if line.span.start < end { continue }  // It's inside the last one's splice.
    region = region_around(line, outlined)
    end = region.span.end
    regions.push(region)
  }

  regions.sort_by(region => region.span.start)
}

// An outline may show that what looks like a splice is only a change of speaker.
fn region_around(line: Attribution, outlined: [Span]) -> Region {
  if line.splice is some(splice) and not overlaps(outlined, splice.span) {
    return Region { span: splice.span, runs: splice.runs, is_guess: true }
  }

  Region { span: line.span, runs: line.runs(), is_guess: true }
}

fn overlaps(spans: [Span], span: Span) -> Bool {
  spans.get(spans.partition_point(other => other.end <= span.start)) is some(next)
    and next.start < span.end
}

fn by_outlines(store: Store, outlines: Outlines, scan: Scan, lines: [Attribution]) -> Trace {
  if outlines.latest is none { return Trace {} }
  skipped = attributions.untyped_spans(lines)
  alignment = alignments.find(store, outlines, scan.quoted.text(), skipped)
  if alignment.matches.is_empty() { return Trace {} }

  found = sections.split(store, scan, alignment, lines)
  regions = found.filter_map(section => region_of(section, scan))
  levels = levels_of(found, regions, scan)
  Trace { regions, levels }
}

// Returns none if the section is to be checked as any quotation is.
fn region_of(section: Section, scan: Scan) -> Region? {
  span = section.span
  shared = runs_in(span, section.matches)
  is_confirmed = section.depth is not none and shared is [only] and only.size() == span.size()
  own = if is_confirmed or section.is_cut or section.has_change {
    shared
  } else {
    try own_runs_in_copy(scan, span, section.matches)
  }

  Region { span, runs: own, is_guess: may_be_another_reply(section) }
}

// Two replies to one message have the same words from their signatures on.
fn may_be_another_reply(section: Section) -> Bool {
  not section.has_change
    and not section.matches.is_empty()
    and section.matches.all(matched => matched.part.index == 0)
}

// A depth that an outline gave lasts to the end of its region, and then until the marks change,
// even beyond a typed reply.
fn levels_of(found: [Section], regions: [Region], scan: Scan) -> List<Level> {
  outlined = found.filter_map(section => section.depth.map(depth => Level {
    start: section.span.start,
    depth,
  }))

  if outlined.is_empty() { return [] }

  var marked = copy scan.levels
  marked.dedup_by(level => level.depth)
  for edit level in marked {
    next = regions.partition_point(region => region.span.end <= level.start)
    if regions.get(next) is some(region) and region.span.start < level.start {
      level.start = region.span.end
    }
  }

  (marked + outlined).sorted_by(level => level.start)
}

// What the matches have of a span. Where an added line was left out, its neighbors are one run.
fn runs_in(span: Span, matches: [Match]) -> List<Run> {
  var found = List<Run>()
  for matched in matches {
    run = matched.run.with_bounds(
      max(matched.run.start, span.start),
      min(matched.run.end, span.end),
    )
    if edit found.last() is some(last)
        and (last.source, last.end, last.source_end())
          == (run.source, run.start, run.source_start) {
      last.end = run.end
    } else {
      found.push(run)
    }
  }

  found
}

// The runs of a span of a copy, if it has most of the part that belongs at its depth. Then any
// other words in it were put there, even if they make it match another message better.
fn own_runs_in_copy(scan: Scan, span: Span, matches: [Match]) -> List<Run>? {
  first = scan.copied.partition_point(line => line.words.end <= span.start)
  lines = scan.copied[first..scan.copied.partition_point(line => line.words.start < span.end)]
  if lines.is_empty() or lines.any(line => line.has_mark()) { return none }
  depth = scanner.depth_at(scan.levels, span.start)
  own = matches.filter(matched => matched.is_sure() and matched.part.depth + 1 == depth)
  shared = runs_in(span, own)
  if 2 * shared.sum(run => run.size()) > (try own.first()).part.span.size() { shared } else { none }
}

// A region as a passage of its own words, with each run compared with the store again.
pub fn confirm(store: Store, quote: [u8], region: Region) -> Passage {
  require not quote.is_empty() and words.is_position(quote, quote.size)
  claim result.span == Span { start: 0, end: quote.size } and result.is_sound(store, quote)

  var shared = List<Run>()
  for traced in region.runs {
    run = traced.shifted(-region.span.start)
    original = store.source(run.source).text[run.source_start..]
    size = words.shared_start(quote[run.start..run.end], original)
    if size == 0 or size != run.size() {
      panic("an outline points to the words that it stands for")
    }

    is_ambiguous = size == quote.size
      and runs.find(store, quote) is [found]
      and found.size() == size
      and (found.is_ambiguous or found.source != run.source)
    shared.push(Run { ..run, is_ambiguous })
  }

  Passage { span: Span { start: 0, end: quote.size }, runs: shared }
}
