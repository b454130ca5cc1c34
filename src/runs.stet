// Finds the runs of words that a quotation shares with remembered text. A fingerprint finds the
// start of a run, and comparing the bytes themselves finds the rest, so most words are never
// hashed.
import ./fingerprints { Window }
import ./store { SourceId, Store }
import ./words

// Two texts that share this many bytes of words are taken not to do so by accident.
pub const convincing_size = 40

// A tie between sources goes to one that any of this many runs just before came from.
const recent_runs = 4

// Each byte of a quotation pays for this many bytes of growing runs backward over earlier runs.
// Otherwise a message that says one word over and over would take quadratic time.
const overlap_budget_per_byte = 8

// `quote[start..end]` has the same words as the source does from `source_start`.
pub data Run {
  start: Int,
  end: Int,
  source: SourceId,
  source_start: Int,
  is_ambiguous: Bool = false,  // Another source has all of these words too.
}

pub fn Run.size(self) -> Int { @end - @start }

// The position in the source that matches a position in the quotation.
pub fn Run.in_source(self, position: Int) -> Int { @source_start + position - @start }

pub fn Run.source_end(self) -> Int { @in_source(@end) }

pub fn Run.with_bounds(self, start: Int, end: Int) -> Run {
  Run { ..self, start, end, source_start: @in_source(start) }
}

// The same words, where the quotation has `size` more bytes before them. That may be negative.
pub fn Run.shifted(self, size: Int) -> Run {
  Run { ..self, start: @start + size, end: @end + size }
}

// Whether the run says what's so, of a quotation and of its source's text.
pub spec fn Run.matches(self, quote: [u8], text: [u8]) -> Bool {
  words.matches(quote, @start, @end, text, @source_start)
}

pub spec fn Run.is_genuine(self, store: Store, quote: [u8]) -> Bool {
  @source < store.source_count() and @matches(quote, store.entry(@source).text)
}

pub spec fn Run.has_whole_words(self, quote: [u8]) -> Bool {
  @start < @end and words.is_between_words(quote, @start) and words.is_between_words(quote, @end)
}

// Whether there are some runs, and all of them are genuine and from one source.
pub spec fn are_from(store: Store, quote: [u8], source: SourceId, runs: [Run]) -> Bool {
  runs.size > 0 and every run in runs { run.source == source and run.is_genuine(store, quote) }
}

// The runs are genuine and stop by `end`. They may overlap, but start and end in order.
pub spec fn are_sound(store: Store, quote: [u8], runs: [Run], end: Int) -> Bool {
  (every run in runs {
    run.is_genuine(store, quote) and run.has_whole_words(quote) and run.end <= end
  })
    and every j in 0..runs.size {
      every i in 0..j {
        runs[i].start <= runs[j].start and runs[i].end <= runs[j].end
      }
    }
}

pub fn find(store: Store, quote: [u8]) -> List<Run> {
  require words.is_position(quote, quote.size)
  claim are_sound(store, quote, result, quote.size)

  var found = List<Run>(), covered = 0, overlap_budget = overlap_budget_per_byte * quote.size
  var windows = fingerprints.windows(quote, 0)
  while covered < quote.size and windows.next() is some(window) {
    invariant are_sound(store, quote, found, covered) and windows.text == quote

    longest = longest_run(store, quote, window, found.last_items(recent_runs)) else continue
    best = without_spill(store, quote, longest)
    if best.end <= covered { continue }
    before = store.source(best.source).text[..best.source_start]
    growth =
      words.shared_end(quote[..best.start], before, max(best.start - covered, 0) + overlap_budget)
    var run = best.with_bounds(best.start - growth, best.end)
    if growth > 0 { run.is_ambiguous = false }
    overlap_budget -= (covered - run.start).clamp(0, overlap_budget)
    add(store, quote, edit found, run)
    covered = run.end

    // The next window is the first one that has the word which ended this run.
    windows =
      fingerprints.windows(quote, words.step_back(quote, covered, fingerprints.window_words - 1))
  }

  found
}

// The first of the runs, as `find` returns them, that has the word before a position.
pub fn across(found: [Run], position: Int) -> Run? {
  run = try found.get(found.partition_point(each_run => each_run.end < position))
  if run.start < position { run } else { none }
}

// The longest run that begins with the window. A tie goes to a recent source, or else the newest.
fn longest_run(store: Store, quote: [u8], window: Window, recent: [Run]) -> Run? {
  proved require window.span.start < window.span.end
  proved require words.is_between_words(quote, window.span.start)
  claim if result is some(run) { run.is_genuine(store, quote) and run.has_whole_words(quote) }

  start = window.span.start
  var best: Run? = none
  store.each_candidate(window.fingerprint, quote[start], (source, source_start) => {
    invariant if best is some(so_far) {
      so_far.is_genuine(store, quote) and so_far.has_whole_words(quote)
    }

    end = start + words.shared_start(quote[start..], store.source(source).text[source_start..])
    if end < window.span.end { return }
    run = Run { start, end, source, source_start }
    best = if best is some(newer) { better_run(newer, run, recent) } else { run }
  })

  best
}

// A run that stops partway through the next speaker's words may have matched them by chance. This
// leaves them to be looked up again, if there are enough of them for that.
fn without_spill(store: Store, quote: [u8], run: Run) -> Run {
  proved require run.is_genuine(store, quote) and run.has_whole_words(quote)
  claim result.is_genuine(store, quote) and result.has_whole_words(quote)

  if run.end == quote.size or quote[run.end - 1] == words.depth_change { return run }
  offset = quote[run.start..run.end].find_last(words.depth_change) else return run
  seam = run.start + offset + 1
  is_spill = is_paragraph_edge(store, run, seam)
    and words.count(quote[seam..run.end]) >= fingerprints.window_words
  if is_spill { run.with_bounds(run.start, seam) } else { run }
}

fn better_run(newer: Run, older: Run, recent: [Run]) -> Run {
  if newer.end != older.end {
    return if newer.end > older.end { newer } else { older }
  }

  winner = if closeness(older, recent) > closeness(newer, recent) { older } else { newer }
  Run { ..winner, is_ambiguous: newer.is_ambiguous or newer.source != older.source }
}

// Whether a run carries on just where a recent one stopped, and whether it shares a source with
// one.
fn closeness(run: Run, recent: [Run]) -> (Bool, Bool) {
  (
    recent.any(
      earlier => earlier.source == run.source and earlier.source_end() == run.source_start
    ),
    recent.any(earlier => earlier.source == run.source),
  )
}

// Adds a run in place of any that it covers.
fn add(store: Store, quote: [u8], edit found: List<Run>, run: Run) {
  proved require run.is_genuine(store, quote) and run.has_whole_words(quote)
  proved require are_sound(store, quote, found, run.end - 1)
  claim are_sound(store, quote, found, run.end)

  while found.last() is some(last) and last.start >= run.start {
    invariant are_sound(store, quote, found, run.end - 1)

    found.pop()
  }

  seam = if found.last() is some(last) { change_of_speaker(store, quote, last, run) } else { none }
  if seam is some(at) {
    while found.size > 1 and found[found.size - 2].end >= at {
      invariant found.last() is some(last) and last.start < at <= last.end

      found.pop()
    }

    found[found.size - 1].end = at
  }

  found.push(run.with_bounds(seam else run.start, run.end))
}

// Runs ignore depth, since careless rewrapping changes it in mid-sentence. So one may spill into
// the next speaker's words by chance. This finds the true seam where two runs overlap.
fn change_of_speaker(store: Store, quote: [u8], first: Run, second: Run) -> Int? {
  claim if result is some(at) {
    second.start <= at <= first.end and words.is_between_words(quote, at)
  }

  for at in second.start..=first.end {
    if quote[at - 1] == words.depth_change
        and (is_paragraph_edge(store, first, at) or is_paragraph_edge(store, second, at)) {
      return at
    }
  }

  none
}

pub fn is_paragraph_edge(store: Store, run: Run, position: Int) -> Bool {
  at = run.in_source(position)
  at == 0 or store.source(run.source).text[at - 1] == words.paragraph_break
}
