// Traces the passages that their own words can't place, which are common when someone answers a
// list line by line. A fragment of one or two words is too short to have a fingerprint, and longer
// words may be in the thread twice.
import ./fingerprints
import ./markers
import ./passages { Passage }
import ./runs { Run }
import ./sentences
import ./store { Store }
import ./words { Span }

// The search reads only the start of the latest sources, so that many fragments can't make it slow.
const searched_sources = 8
const searched_size = 4096

// Gives such a passage its run, if it has one, and leaves any other as it is. `earlier` has the
// last run of each passage before it in the message, and `is_close` says whether it's close enough
// to the last of those to be its other half.
pub fn traced(
  store: Store,
  quote: [u8],
  take passage: Passage,
  earlier: [Run],
  is_close: Bool,
) -> Passage {
  proved require passage.is_sound(store, quote)
  claim result.span == old passage.span and result.is_sound(store, quote)

  span = passage.span
  is_fragment =
    passage.runs.is_empty() and words.count(quote[span.start..span.end]) < fingerprints.window_words
  is_from_mid_message =
    passage.runs is [only] and only.size() == span.size() and only.source_start > 0
  recent = earlier.last_items(searched_sources)
  if not (is_fragment or is_from_mid_message) {
    if passage.runs.is_empty() and short_items(store, quote, span, recent) is some(run) {
      return Passage { span, runs: [run] }
    }

    return passage
  }

  if continuation(store, quote, span, resumable(store, recent, is_close)) is some(run) {
    is_ambiguous = run.is_ambiguous or passage.runs.any(found => found.is_ambiguous)
    return Passage { span, runs: [Run { ..run, is_ambiguous }] }
  }

  // A half that isn't close only places a fragment that would otherwise match nothing.
  if is_fragment
      and (search(store, quote, span) else continuation(store, quote, span, recent)) is some(run) {
    return Passage { span, runs: [run] }
  }

  passage
}

spec fn fills(run: Run, span: Span) -> Bool { run.start == span.start and run.end == span.end }

// Items of two words have no fingerprint either, if a quotation puts blank lines between them.
fn short_items(store: Store, quote: [u8], span: Span, earlier: [Run]) -> Run? {
  if not markers.has_marker(quote[span.start..span.end]) { return none }
  run = try (continuation(store, quote, span, earlier) else search(store, quote, span))
  if markers.is_item(store.source(run.source).text, run.source_start) { run } else { none }
}

// A run that stopped in mid-sentence can only be resumed close by.
fn resumable(store: Store, earlier: [Run], is_close_to_last: Bool) -> List<Run> {
  var found = List<Run>()
  for i, run in earlier {
    is_close = is_close_to_last and i == earlier.size - 1
    if is_close or sentences.is_edge(store.source(run.source).text, run.source_end()) {
      found.push(run)
    }
  }

  found
}

// A passage most likely carries on from where an earlier one stopped.
fn continuation(store: Store, quote: [u8], span: Span, earlier: [Run]) -> Run? {
  claim if result is some(run) { fills(run, span) and run.is_genuine(store, quote) }

  for run in reverse earlier {
    rest = store.source(run.source).text[run.source_end()..]
    if words.shared_start(quote[span.start..span.end], rest) == span.size() {
      return Run { ..run, start: span.start, end: span.end, source_start: run.source_end() }
    }
  }

  none
}

fn search(store: Store, quote: [u8], span: Span) -> Run? {
  claim if result is some(run) { fills(run, span) and run.is_genuine(store, quote) }

  fragment = quote[span.start..span.end]
  var found: Run? = none
  for source in reverse max(store.source_count() - searched_sources, 0)..store.source_count() {
    invariant if found is some(run) { fills(run, span) and run.is_genuine(store, quote) }

    text = store.source(source).text.first_items(searched_size)
    source_start = position_in(text, fragment) else continue
    if found is some(newer) { return Run { ..newer, is_ambiguous: true } }
    found = Run { start: span.start, end: span.end, source, source_start }
  }

  found
}

// The space that's put before each text makes the match begin at the start of a word.
fn position_in(text: [u8], fragment: [u8]) -> Int? {
  claim if result is some(at) { words.matches(fragment, 0, fragment.size, text, at) }

  spaced(text).find_bytes(spaced(fragment))
}

simd fn spaced(text: [u8]) -> List<u8> {
  claim result.size == text.size + 1
  claim every i in 0..text.size { result[i + 1] == max(text[i], words.space) }

  var bytes = concat([" ", text])
  for edit byte in bytes { byte = max(byte, words.space) }
  bytes
}
