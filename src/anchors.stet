// Lines a passage up with the one message that it quotes. The runs that do so are its anchors.
// Words that come from anywhere else are differences, even though they match something: that's how
// a price that was copied in from another message gets shown.
import ./markers
import ./passages { Passage }
import ./runs { Run, convincing_size }
import ./sentences
import ./store { SourceId, Store }
import ./words { Span }

// A quotation doesn't show where its items start, so this many of the nearest markers are tried.
const tried_markers = 4

// A fold may only start and end within `foldable`, both ends included.
pub data Anchor { run: Run, foldable: Span? }

// The anchors are genuine runs of one source, inside the passage, in its order and apart.
pub spec fn are_sound(
  store: Store,
  quote: [u8],
  passage: Span,
  source: SourceId,
  anchors: [Anchor],
) -> Bool {
  (every anchor in anchors {
    anchor.run.source == source and anchor.is_sound(store, quote, passage)
  })
    and every j in 0..anchors.size {
      every i in 0..j { anchors[i].run.end <= anchors[j].run.start }
    }
}

pub spec fn Anchor.is_sound(self, store: Store, quote: [u8], passage: Span) -> Bool {
  @run.is_genuine(store, quote)
    and passage.start <= @run.start < @run.end <= passage.end
    and if @foldable is some(limits) {
      (limits.start > @run.start or limits.start == @run.start == passage.start)
        and limits.end <= @run.end
    }
}

// The anchors share a source, and are in order and apart, both there and in the quotation.
pub fn find(store: Store, quote: [u8], passage: Passage) -> List<Anchor> {
  proved require passage.is_sound(store, quote)
  claim result.size == 0 or are_sound(store, quote, passage.span, result[0].run.source, result)

  longest = passage.runs.max_by(run => run.size()) else return []
  var anchors = List<Anchor>()
  for i, run in passage.runs {
    invariant are_sound(store, quote, passage.span, longest.source, anchors)

    if run.source == longest.source { add_in_order(edit anchors, run, undisturbed(passage, i)) }
  }

  source = store.source(longest.source).text
  if run_before(quote, passage.span, source, anchors[0].run) is some(run) {
    anchors.insert(0, Anchor { run, foldable: none })
  }

  if run_after(quote, passage.span, source, anchors[anchors.size - 1].run) is some(run) {
    anchors.push(Anchor { run, foldable: none })
  }

  anchors
}

// Almost any text shares a few everyday words with something in the store.
pub fn may_be_chance(found: [Anchor], passage_size: Int) -> Bool {
  found.all(anchor => anchor.run.size() < convincing_size)
    and 3 * found.sum(anchor => anchor.run.size()) < passage_size
}

// Wherever a run starts or ends inside a passage, something was changed. This is the part of run i
// that touches no such place and no other run, so the words on both sides of a change stay in view.
fn undisturbed(passage: Passage, i: Size) -> Span {
  run = passage.runs[i]
  start = max(run.start, passage.runs.get(i - 1)?.end else run.start)
  end = min(run.end, passage.runs.get(i + 1)?.start else run.end)
  Span {
    start: if start == passage.span.start { start } else { start + 1 },
    end: if end == passage.span.end { end } else { end - 1 },
  }
}

// Of two runs that are in the wrong order, the longer is kept.
fn add_in_order(edit anchors: List<Anchor>, run: Run, foldable: Span) {
  // Some of the last anchors may go, and the run or the end of it may follow those that are left.
  claim 0 < anchors.size <= old anchors.size + 1
  claim every i in 0..anchors.size {
    (i < old anchors.size and anchors[i] == (old anchors)[i])
      or (i == anchors.size - 1
        and anchors[i].is_end_of(run, foldable)
        and (i == 0 or anchors[i - 1].run.end <= anchors[i].run.start))
  }

  while anchors.last() is some(last) {
    overlap = max(0, max(last.run.end - run.start, last.run.source_end() - run.source_start))
    if last.run.source_start < run.source_start and overlap < run.size() {
      start = run.start + overlap
      anchors.push(Anchor {
        run: run.with_bounds(start, run.end),
        foldable: Span { ..foldable, start: max(foldable.start, start + 1) },
      })

      return
    }

    if last.run.size() >= run.size() { return }
    anchors.pop()
  }

  anchors.push(Anchor { run, foldable })
}

spec fn Anchor.is_end_of(self, run: Run, foldable: Span) -> Bool {
  (@run == run and @foldable == foldable)
    or (@run.source == run.source
      and run.start <= @run.start < run.end
      and @run.end == run.end
      and @run.source_start - @run.start == run.source_start - run.start
      and @foldable is some(limits)
      and limits.start > @run.start
      and limits.end == foldable.end)
}

// The words before the first change may be too few for a fingerprint, or may have been traced to
// another message. This looks for them at the start of the changed sentence.
fn run_before(quote: [u8], passage: Span, source: [u8], first: Run) -> Run? {
  claim if result is some(run) {
    run.source == first.source
      and run.matches(quote, source)
      and passage.start <= run.start < run.end <= first.start
  }

  if first.start == passage.start or first.source_start == 0 { return none }
  at = max(sentences.edge_before(quote, first.start - 1), passage.start)
  source_start = sentences.edge_before(source, first.source_start - 1)
  var places = List<Int>()
  if markers.is_item(source, source_start) {
    places = markers.possible_items(quote, Span { start: at, end: first.start }).reversed()
  }

  longest_grown(
    seeds(places, at, first.source, source_start),
    quote,
    Span { ..passage, end: first.start },
    source,
    Span { start: 0, end: first.source_start },
  )
}

// The same for the words after the last change.
fn run_after(quote: [u8], passage: Span, source: [u8], last: Run) -> Run? {
  claim if result is some(run) {
    run.source == last.source
      and run.matches(quote, source)
      and last.end <= run.start < run.end <= passage.end
  }

  if last.end == passage.end or last.source_end() == source.size { return none }
  at = min(sentences.edge_after(quote, last.end + 1), passage.end)
  source_start = sentences.edge_after(source, last.source_end() + 1)
  var places = List<Int>()
  if markers.is_item(source, source_start) {
    places = markers.possible_items(quote, Span { start: last.end, end: at })
  }

  longest_grown(
    seeds(places, at, last.source, source_start),
    quote,
    Span { ..passage, start: last.end },
    source,
    Span { start: last.source_end(), end: source.size },
  )
}

// An empty run for each place in the quotation that may stand for an edge in the source.
fn seeds(items: [Int], edge: Int, source: SourceId, source_start: Int) -> List<Run> {
  (items.first_items(tried_markers) + [edge]).map(at => Run {
    start: at,
    end: at,
    source,
    source_start,
  })
}

fn longest_grown(tried: [Run], quote: [u8], in_quote: Span, source: [u8], in_source: Span) -> Run? {
  tried
    .filter_map(seed => grown(seed, quote, in_quote, source, in_source))
    .max_by(run => run.size())
}

// Grows a run both ways from its start, within a part of each text.
pub fn grown(seed: Run, quote: [u8], in_quote: Span, source: [u8], in_source: Span) -> Run? {
  claim if result is some(run) {
    run.source == seed.source
      and run.matches(quote, source)
      and in_quote.start <= run.start < run.end <= in_quote.end
  }

  before = quote[in_quote.start..seed.start]
  back = words.shared_end(before, source[in_source.start..seed.source_start], before.size)
  forward =
    words.shared_start(quote[seed.start..in_quote.end], source[seed.source_start..in_source.end])
  if back + forward == 0 { return none }
  seed.with_bounds(seed.start - back, seed.start + forward)
}
