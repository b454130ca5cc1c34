// Guesses which message a changed passage quotes: the one from which it differs in the fewest
// words. The longest run may only be a signature, or the opening that several offers share.
import ./anchors
import ./fingerprints { Window, window_words }
import ./passages { Passage }
import ./runs { Run }
import ./sentences
import ./store { SourceId, Store }
import ./words { Span }

// People trim what they quote, so whole sentences that are left out count as this many words at
// most. Otherwise any message with the same signature could be nearer than the one that was
// trimmed.
const trimmed_words = 3

// Two stretches are compared word by word only if neither has more words than this.
const max_compared_words = 32

const max_counted_size = 4096

// Gives a changed passage the runs of the nearest message, unless its own runs are as near.
pub fn nearest(store: Store, quote: [u8], take passage: Passage) -> Passage {
  proved require passage.is_sound(store, quote)
  claim result.span == old passage.span and result.is_sound(store, quote)

  if passage.runs.is_empty() or is_unchanged(passage) { return passage }
  fewest = distance(store, quote, passage)
  if fewest == 1 { return passage }

  // A tie goes to the passage's own source, and then to the longest run and the newest source.
  own_source = longest_run(passage).source
  var best: Passage? = none, least = (fewest else Int.max_value(), false, Int.min_value(), 0)
  for rival in rivals(store, quote, passage) {
    invariant if best is some(so_far) {
      so_far.span == passage.span and so_far.is_sound(store, quote)
    }

    // An outline may have shown that the words were changed into another message's.
    if is_unchanged(rival) { continue }
    count = distance(store, quote, rival) else continue
    longest = longest_run(rival)
    rank = (count, longest.source != own_source, -longest.size(), -longest.source)
    if rank < least { (least, best) = (rank, rival) }
  }

  best else passage
}

fn longest_run(passage: Passage) -> Run {
  passage.runs.max_by(run => run.size()) else panic("the passage has a run")
}

fn is_unchanged(passage: Passage) -> Bool {
  passage.runs.any(run => run.size() == passage.span.size())
}

// The passage with just the runs of each source that has three of its words in a row.
pub fn rivals(store: Store, quote: [u8], passage: Passage) -> List<Passage> {
  proved require passage.is_sound(store, quote)
  claim every rival in result { rival.span == passage.span and rival.is_sound(store, quote) }

  // Any window that the store has is inside one of the passage's runs.
  var by_source = Map<SourceId, List<Run>>(), searched = 0
  for run in passage.runs {
    for window in fingerprints.windows(
      quote,
      words.start_of_word(quote, max(run.start, searched)),
    ) {
      if window.span.end > run.end { break }
      add_runs(edit by_source, store, quote[..passage.span.end], window)
      searched = window.span.start
    }
  }

  var found = List<Passage>()
  for _, shared in by_source {
    rival = Passage { span: passage.span, runs: grown(store, quote, passage.span, shared) }
    if rival.runs.any(run => words.count(quote[run.start..run.end]) >= window_words) {
      found.push(rival)
    }
  }

  found
}

// Gives each source the longest run that begins with the window, unless its last run has that.
fn add_runs(edit by_source: Map<SourceId, List<Run>>, store: Store, quote: [u8], window: Window) {
  start = window.span.start
  store.each_candidate(window.fingerprint, quote[start], (source, source_start) => {
    edit found = by_source.get_or_insert(source, [])
    if found.last() is some(last) and last.start < start and last.end >= window.span.end { return }
    end = start + words.shared_start(quote[start..], store.source(source).text[source_start..])
    if end < window.span.end or end <= (found.last()?.end else 0) { return }
    if found.last()?.start == start { found.pop() }
    found.push(Run { start, end, source, source_start })
  })
}

// Grows each run both ways, but not beyond the start of the one before it.
fn grown(store: Store, quote: [u8], passage: Span, shared: [Run]) -> List<Run> {
  claim every run in result {
    passage.start <= run.start < run.end <= passage.end and run.is_genuine(store, quote)
  }

  var found = List<Run>(), in_quote = passage
  for seed in shared {
    invariant passage.start <= in_quote.start and in_quote.end == passage.end

    source = store.source(seed.source).text
    in_source = Span { start: 0, end: source.size }
    if anchors.grown(seed, quote, in_quote, source, in_source) is some(run) { found.push(run) }
    in_quote.start = max(in_quote.start, seed.start)
  }

  found
}

// How many words a passage differs in from its source's sentences, or none if it may only match
// them by chance.
fn distance(store: Store, quote: [u8], passage: Passage) -> Int? {
  proved require passage.is_sound(store, quote)

  found = anchors.find(store, quote, passage)
  if anchors.may_be_chance(found, passage.span.size()) { return none }
  source = store.source(found[0].run.source).text
  var total = 0, at = passage.span.start
  var in_source = sentences.edge_before(source, found[0].run.source_start)
  for anchor in found {
    replaced = Span { start: in_source, end: anchor.run.source_start }
    total += words_apart(quote[at..anchor.run.start], source, replaced)
    (at, in_source) = (anchor.run.end, anchor.run.source_end())
  }

  rest = Span { start: in_source, end: sentences.edge_after(source, in_source) }
  total + words_apart(quote[at..passage.span.end], source, rest)
}

// The same for the quoted words that stand in place of a span of the source.
fn words_apart(quoted: [u8], source: [u8], replaced: Span) -> Int {
  original = source[replaced.start..replaced.end]
  (quoted_count, original_count) = (words.count(quoted), counted(original))
  var at_most = max(quoted_count, original_count)
  if at_most <= 1 { return at_most }
  first = sentences.edge_after(source, replaced.start)
  last = sentences.edge_before(source, replaced.end)
  if first < last {
    in_part = counted(source[replaced.start..first]) + counted(source[last..replaced.end])
    at_most = max(quoted_count, min(original_count, in_part + trimmed_words))
  }

  is_long = max(quoted_count, original_count) > max_compared_words
  if is_long or original.size > max_counted_size or min(quoted_count, original_count) == 0 {
    return at_most
  }

  min(at_most, edit_distance(quoted.words().list(), original.words().list()))
}

// Many passages may leave out the same huge stretch, so only the start of one is read.
fn counted(omitted: [u8]) -> Int { words.count(omitted.first_items(max_counted_size)) }

// The fewest words that have to be replaced, put in or left out.
fn edit_distance(a: [[u8]], b: [[u8]]) -> Int {
  var row = List.filled_by(b.size + 1, j => j)
  for word in a {
    var diagonal = row[0]
    row[0] += 1
    for j, other in b {
      least = min(diagonal + Int(word != other), 1 + min(row[j], row[j + 1]))
      diagonal = replace(edit row[j + 1], least)
    }
  }

  row[b.size]
}
