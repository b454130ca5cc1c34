// Decides which message a first copy is of. Added lines may repeat any other message, so its words
// alone can suggest several.
import ./guesses
import ./insertions { Fit, Insertion, Lines }
import ./outlines { Outlines }
import ./passages { Passage }
import ./runs { Run }
import ./sentences
import ./store { SourceId, Store }
import ./variants
import ./words { Span }

// This many of the sources that share the most with a copy are tried, and so are this many of the
// latest, since a short one may share no fingerprint with it.
const tried_sources = 8

// A source, and how the copy lines up with it.
pub data Original {
  source: SourceId,
  // If the source has a copy of its own, only this much of it belongs in this one.
  head_size: Int?,
  fit: Fit,
}

// The source's header may have been rewrapped out of shape, but what's below it is still deeper.
pub fn Original.is_below_header(self, insertion: Insertion) -> Bool {
  @head_size is some(size) and insertion.in_source >= size
}

pub type Choice =
  | lined_up(Original)
  | repriced(SourceId)  // The copy differs from it only in figures, so it has no inserted lines.
  | unknown

// `fitting` has all the sources that the copy has more of than chance explains.
pub data Finding { choice: Choice = :unknown, fitting: List<SourceId> = [] }

pub fn Finding.source(self) -> SourceId? {
  match @choice {
    :lined_up(original) => original.source
    :repriced(source) => source
    :unknown => none
  }
}

// The source that has the most of the copy's words, unless those are only repeated in a copy of
// another. If the message is known already, no other is tried.
pub fn find(store: Store, outlines: Outlines, lines: Lines, message: Int?) -> Finding {
  found = runs.find(store, lines.text)
  first_guess = going_by(found, store, outlines, lines, message)
  if found.is_empty()
      or (first_guess.choice is :lined_up(original) and original.fit.accounts_for(lines)) {
    return first_guess
  }

  // A changed copy's runs may have gone to a later message that has like words or its signature.
  all = Passage { span: Span { start: 0, end: lines.text.size }, runs: found }
  hidden = guesses.rivals(store, lines.text, all).flat_map(rival => rival.runs)
  rivals = Set.of(hidden.map(run => run.source))
  if rivals.size <= 1 { return first_guess }
  going_by(
    hidden + found.filter(run => not rivals.has(run.source)),
    store,
    outlines,
    lines,
    message,
  )
}

fn going_by(
  found: [Run],
  store: Store,
  outlines: Outlines,
  lines: Lines,
  message: Int?,
) -> Finding {
  proved require every run in found { run.is_genuine(store, lines.text) and run.start < run.end }

  sources: List<SourceId> = if message is some(number) {
    source = store.find(number, is_secondhand: false) else return Finding {}
    [source]
  } else {
    likely_sources(store, found)
  }

  var tried = List<Original>()
  for source in sources {
    head_size = outlines.head_size(store, source)
    size = head_size else store.source(source).text.size
    shared = found.filter(run => run.source == source and run.source_start < size)
    fit = insertions.fit(store, lines, source, size, shared) else continue
    tried.push(Original { source, head_size, fit })
  }

  best = likeliest(tried, found, store, lines) else return Finding {}
  fitting = tried.map(original => original.source)
  if not best.fit.insertions.is_empty()
      and repriced(sources, store, outlines, lines) is some(source) {
    return Finding { choice: :repriced(source), fitting }
  }

  Finding { choice: :lined_up(best), fitting }
}

fn likeliest(tried: [Original], found: [Run], store: Store, lines: Lines) -> Original? {
  // Lines are only found to be inserted beside a source's own words, so those break a tie.
  largest = try tried.max_by(
    original => (original.fit.shared_size, original.fit.insertions.size, original.source)
  )
  its_runs = found.filter(run => run.source == largest.source)
  for other in reverse tried {
    if other.source != largest.source
        and other.outranks(largest, lines)
        and other.repeats(largest, its_runs, store, lines) {
      return other
    }
  }

  largest
}

// A source that differs from the copy only in its figures. The copy may be all of a shorter message
// too, with the changed lines for added ones.
fn repriced(sources: [SourceId], store: Store, outlines: Outlines, lines: Lines) -> SourceId? {
  for source in reverse sources {
    text = store.source(source).text
    size = outlines.head_size(store, source) else text.size
    if variants.is_variant(lines.text, text[..size]) { return source }
  }

  none
}

// Oldest first. A copy that has lost its marks may have more of each message that its source
// quoted, but it usually starts with the source's own words.
fn likely_sources(store: Store, found: [Run]) -> List<SourceId> {
  var shared_size = Map<SourceId, Int>()
  for run in found { shared_size.get_or_insert(run.source, 0) += run.size() }
  var likely = shared_size.keys().sorted_by(source => -shared_size[source])
  likely.truncate(tried_sources)
  if found.first() is some(first) { likely.push_unique(first.source) }
  for source in max(store.source_count() - tried_sources, 0)..store.source_count() {
    likely.push_unique(source)
  }

  likely.sorted()
}

// Whether a source is the likelier one by where it stands, though a rival has more of the words.
fn Original.outranks(self, rival: Original, lines: Lines) -> Bool {
  if not @fit.is_whole { return false }
  has_next_header = @head_size is not none
  if has_next_header != (rival.fit.is_whole and rival.head_size is not none) {
    return has_next_header
  }

  starts_copy = not @fit.insertions.any(insertion => insertion.span.start == 0)
  ends_copy = not @fit.insertions.any(insertion => insertion.span.end == lines.text.size)
  (starts_copy and ends_copy)
    or (@source > rival.source and (starts_copy or not rival.fit.is_whole))
}

// Whether a rival only has more of the words because inserted lines repeat it. If those might be a
// changed copy of it, they have to be flagged as one.
fn Original.repeats(self, rival: Original, its_runs: [Run], store: Store, lines: Lines) -> Bool {
  text = store.source(rival.source).text
  var other_size = 0
  for run in its_runs {
    index = @fit.insertions.partition_point(insertion => insertion.span.end < run.end)
    is_repeated = @fit.insertions.get(index) is some(around)
      and around.span.start <= run.start
      and (rival.fit.is_whole
        or @is_below_header(around)
        or [run.start, run.end].all(
          at => lines.is_start(at) and sentences.is_edge(text, run.in_source(at))
        ))
    if not is_repeated { other_size += run.size() }
  }

  not its_runs.is_empty() and other_size < @fit.shared_size
}
