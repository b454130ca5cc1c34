// Lines a message's quoted words up with the outlines of the messages that it passes on. This goes
// by words alone, since rewrapping may run added lines and headers into the text around them.
import ./near_matches
import ./outlines { Expected, Outlines, Part }
import ./runs { Run }
import ./store { Store }
import ./words { Span }

// This bounds the time that one message takes.
const max_quoted_outlines = 4

// Quoted words that are in one part of an outline. The run is by positions in that part's source.
pub data Match {
  run: Run,
  part: Part,
  outline: Int,
  is_last_part: Bool,
  is_doubtful: Bool,  // A single source accounts for these words better.
  is_guess: Bool,     // Nothing else shows that the outline's message is quoted.
}

pub fn Match.is_sure(self) -> Bool { not @is_doubtful and not @is_guess }

pub fn Match.starts_part(self) -> Bool { @run.source_start == @part.span.start }

pub fn Match.ends_part(self) -> Bool { @run.source_end() == @part.span.end }

// Whether a run only went on into this part by chance, going by a later run of the expected text.
// That has the same quoted words, or starts the same part again.
fn Match.is_spill(self, outline: Int, later: Run) -> Bool {
  @run.start >= later.start
    or (@outline == outline
      and @part.start == later.source_start
      and @starts_part()
      and not @ends_part()
      and @run.size() < later.size())
}

data Candidate { message: Int, is_guess: Bool }

// The matches are in order and apart. At each of `changes`, a word or a few were changed in place,
// into words that match somewhere else.
pub data Alignment { matches: List<Match> = [], changes: List<Int> = [] }

pub fn Alignment.matches_in(self, span: Span) -> [Match] {
  first = @matches.partition_point(matched => matched.run.end <= span.start)
  @matches[first..@matches.partition_point(matched => matched.run.start < span.end)]
}

pub fn Alignment.has_change_in(self, span: Span) -> Bool {
  @changes.get(@changes.partition_point(at => at < span.start)) is some(at) and at < span.end
}

// Lines the quoted words up as if some spans of them, in order, weren't there.
pub fn find(store: Store, outlines: Outlines, quote: [u8], skipped: [Span]) -> Alignment {
  if skipped.is_empty() { return of_all(store, outlines, quote) }
  var rest = List<u8>(), kept = List<Kept>(), start = 0
  for span in skipped + [Span { start: quote.size, end: quote.size }] {
    kept.push(Kept { end: rest.size + span.start - start, shift: start - rest.size })
    rest.extend(quote[start..span.start])
    start = span.end
  }

  found = of_all(store, outlines, rest)
  var matches = List<Match>()
  for matched in found.matches {
    var run = matched.run
    while run.size() > 0 {
      here = kept_at(kept, run.start)
      end = min(run.end, here.end)
      matches.push(Match { ..matched, run: run.with_bounds(run.start, end).shifted(here.shift) })
      run = run.with_bounds(end, run.end)
    }
  }

  Alignment { matches, changes: found.changes.map(at => at + kept_at(kept, at).shift) }
}

// The words between two skipped spans: where they end without those, and how much further on they
// really are.
data Kept { end: Int, shift: Int }

fn kept_at(kept: [Kept], position: Int) -> Kept {
  kept[kept.partition_point(stretch => stretch.end <= position)]
}

fn of_all(store: Store, outlines: Outlines, quote: [u8]) -> Alignment {
  plain = runs.find(store, quote)
  chosen = candidates(outlines, plain.map(run => store.source(run.source).message))
  if chosen.is_empty() { return Alignment {} }
  expected = chosen.map(
    candidate => outlines.expected(
      store,
      outlines.get(candidate.message) else panic("it was chosen"),
    )
  )

  index = Store.of(expected.map(copy_of => copy_of.text[..]))
  var aligned = Alignment {}, last_sure: Run? = none

  // The outline says where each speaker ends, so no run is to be cut back to a change of depth.
  for found in runs.find(index, quote.replace([words.depth_change], [words.paragraph_break])) {
    var run = found, is_resumed = false
    if last_sure is some(before) {
      if found.end <= before.end { continue }
      if resumption(quote, index.source(before.source).text, before, found) is some(resumed) {
        aligned.changes.push(before.end)
        (run, is_resumed) = (resumed, true)
      }
    }

    outline = index.source(run.source).message
    is_guess = chosen[outline].is_guess
    is_doubtful = not is_resumed
      and runs.across(plain, run.end) is some(rival)
      and rival.start <= run.start
      and (is_guess or rival.size() > run.size())
    last_sure = if is_guess or is_doubtful { none } else { run }

    edit matches = aligned.matches
    while matches.last() is some(last) and last.is_spill(outline, run) { matches.pop() }
    start = max(run.start, matches.last()?.run.end else 0)
    for (part, in_part) in split(expected[outline], run.with_bounds(start, run.end)) {
      is_last_part = part.index == expected[outline].segment_count - 1
      matches.push(Match { run: in_part, part, outline, is_last_part, is_doubtful, is_guess })
    }
  }

  aligned
}

// A price may have been changed into one that the expected text has somewhere else, so that the
// next run leaves no gap. This looks for one that resumes after a small change, and gets as far.
fn resumption(quote: [u8], text: [u8], before: Run, next: Run) -> Run? {
  if next.start > before.end { return none }
  var best: Run? = none
  for (quoted_count, original_count) in near_matches.change_sizes {
    start = words.step_forward(quote, before.end, quoted_count)
    source_start = words.step_forward(text, before.source_end(), original_count)

    // The next run is itself where the text resumes.
    if next.source == before.source and next.in_source(start) == source_start { return none }
    end = start + words.shared_start(quote[start..], text[source_start..])
    if end >= next.end and end > (best?.end else 0) and (end > start or next.start < before.end) {
      best = Run { start, end, source: before.source, source_start }
    }
  }

  best
}

// The outlines to try, likeliest last. `quoted` has the message that each run is from. One outline
// usually covers all the older messages, and the first run is usually from the newest.
fn candidates(outlines: Outlines, quoted: [Int]) -> List<Candidate> {
  var chosen = List<Candidate>(), covered = Set<Int>()
  for message in quoted.first_items(1) + quoted.sorted().reversed() {
    if chosen.size == max_quoted_outlines { break }
    if covered.has(message) { continue }
    outline = outlines.get(message) else continue
    chosen.push(Candidate { message, is_guess: false })
    for segment in outline.segments {
      if segment is :known(known) { covered.add(known.message) }
    }
  }

  // An added line that's short or repeats other text gives no run of its own.
  if outlines.latest is some(message)
      and not covered.has(message)
      and outlines.get(message) is some(latest) {
    sources = Set.of(quoted)
    if latest.segments.any(segment => segment is :known(known) and sources.has(known.message)) {
      chosen.push(Candidate { message, is_guess: true })
    }
  }

  chosen.sorted_by(candidate => (not candidate.is_guess, candidate.message))
}

// Cuts a run of the expected text into a run of each part's source.
fn split(expected: Expected, run: Run) -> List<(Part, Run)> {
  var found = List<(Part, Run)>(), start = run.start
  var i = expected.parts.partition_point(part => part.start <= run.source_start) - 1
  while start < run.end {
    part = expected.parts[i]
    source_start = part.span.start + run.in_source(start) - part.start
    end = min(run.end, start + part.span.end - source_start)
    found.push((part, Run { start, end, source: part.source, source_start }))
    (start, i) = (end, i + 1)
  }

  found
}
