// Lines a message's quoted words up with the outlines of the messages that it passes on. This goes
// by words alone, since rewrapping may run added lines and headers into the text around them.
import ./outlines { Expected, Outlines, Part }
import ./runs { Run }
import ./store { Store }

// This bounds the time that one message takes.
const max_quoted_outlines = 4

// Quoted words that are in one part of an outline. The run is by positions in that part's source.
pub data Match {
  run: Run,
  part: Part,
  outline: Int,
  is_last_part: Bool,
  is_doubtful: Bool,  // A single source accounts for these words better.
  is_guess: Bool,     // Nothing else shows that the outline's message is quoted.
}

pub fn Match.starts_part(self) -> Bool { @run.source_start == @part.span.start }

pub fn Match.ends_part(self) -> Bool { @run.source_end() == @part.span.end }

// Whether a run only went on into this part by chance, going by a later run of the expected text.
// That has the same quoted words, or starts the same part again.
fn Match.is_spill(self, outline: Int, later: Run) -> Bool {
  @run.start >= later.start
    or (@outline == outline
      and @part.start == later.source_start
      and @starts_part()
      and not @ends_part()
      and @run.size() < later.size())
}

data Candidate { message: Int, is_guess: Bool }

// The matches are in order and apart.
pub fn find(store: Store, known: Outlines, quote: [u8]) -> List<Match> {
  plain = runs.find(store, quote)
  chosen = candidates(known, plain.map(run => store.source(run.source).message))
  if chosen.is_empty() { return [] }
  expected = chosen.map(
    candidate => known.expected(store, known.get(candidate.message) else panic("it was chosen"))
  )

  index = Store.of(expected.map(copy_of => copy_of.text[..]))
  var matches = List<Match>()
  for run in runs.find(index, quote) {
    outline = index.source(run.source).message
    is_guess = chosen[outline].is_guess
    is_doubtful = runs.across(plain, run.end) is some(rival)
      and rival.start <= run.start
      and (is_guess or rival.size() > run.size())

    while matches.last() is some(last) and last.is_spill(outline, run) { matches.pop() }
    start = max(run.start, matches.last()?.run.end else 0)
    for (part, in_part) in split(expected[outline], run.with_bounds(start, run.end)) {
      is_last_part = part.index == expected[outline].segment_count - 1
      matches.push(Match { run: in_part, part, outline, is_last_part, is_doubtful, is_guess })
    }
  }

  matches
}

// The outlines to try, likeliest last. `quoted` has the message that each run is from. One outline
// usually covers all the older messages, and the first run is usually from the newest.
fn candidates(known: Outlines, quoted: [Int]) -> List<Candidate> {
  var chosen = List<Candidate>(), covered = Set<Int>()
  for message in quoted.first_items(1) + quoted.sorted().reversed() {
    if chosen.size == max_quoted_outlines { break }
    if covered.has(message) { continue }
    outline = known.get(message) else continue
    chosen.push(Candidate { message, is_guess: false })
    for segment in outline.segments { covered.add(segment.message) }
  }

  // An added line that's short or repeats other text gives no run of its own.
  if not covered.has(known.latest) and known.get(known.latest) is some(latest) {
    sources = Set.of(quoted)
    if latest.segments.any(segment => sources.has(segment.message)) {
      chosen.push(Candidate { message: known.latest, is_guess: true })
    }
  }

  chosen.sorted_by(candidate => (not candidate.is_guess, candidate.message))
}

// Cuts a run of the expected text into a run of each part's source.
fn split(expected: Expected, run: Run) -> List<(Part, Run)> {
  var found = List<(Part, Run)>(), start = run.start
  var i = expected.parts.partition_point(part => part.start <= run.source_start) - 1
  while start < run.end {
    part = expected.parts[i]
    source_start = part.span.start + run.in_source(start) - part.start
    end = min(run.end, start + part.span.end - source_start)
    found.push((part, Run { start, end, source: part.source, source_start }))
    (start, i) = (end, i + 1)
  }

  found
}
