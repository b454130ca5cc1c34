// Cuts a quotation into passages. A passage is what a reader would take for one person's words, so
// all of it ought to come from one message, in that message's order.
import ./runs { Run }
import ./sentences
import ./store { Store }
import ./words { Span }

pub data Passage { span: Span, runs: List<Run> }

// Whether the passage is whole words, and its runs are genuine and inside it.
pub spec fn Passage.is_sound(self, store: Store, quote: [u8]) -> Bool {
  0 <= @span.start < @span.end <= quote.size
    and words.is_between_words(quote, @span.start)
    and words.is_between_words(quote, @span.end)
    and every run in @runs {
      @span.start <= run.start < run.end <= @span.end and run.is_genuine(store, quote)
    }
}

// Where the first `count` passages end.
pub spec fn end_of(passages: [Passage], count: Int) -> Int {
  if 0 < count <= passages.size { passages[count - 1].span.end } else { 0 }
}

pub fn split(store: Store, quote: [u8]) -> List<Passage> {
  require words.is_position(quote, quote.size)

  // The passages cover the quotation from end to end, and each run is inside one of them.
  claim every i, passage in result { passage.span.start == end_of(result, i) }
  claim end_of(result, result.size) == quote.size
  claim result.sum(passage => passage.span.end - passage.span.start) == quote.size
  claim result.sum(passage => passage.runs.size) == runs.find(store, quote).size
  claim every passage in result { passage.is_sound(store, quote) }

  found = runs.find(store, quote)
  var passages = List<Passage>(), start = 0, first_run = 0
  for i in 0..found.size + 1 {
    invariant is_split_up_to(store, quote, passages, start, first_run)
    invariant 0 <= first_run <= min(i, found.size)
    invariant every k in first_run..found.size { start <= found[k].start }
    invariant if i == 0 { start == 0 } else { first_run < i }

    ends = seams(store, quote, found.get(i - 1), found.get(i))
    for done, end in ends {
      invariant is_split_up_to(store, quote, passages, start, first_run)
      invariant 0 <= first_run <= i
      invariant every k in first_run..found.size { start <= found[k].start }
      invariant every k in done..ends.size { start <= ends[k] }

      if end == start { continue }
      passages.push(Passage { span: Span { start, end }, runs: found[first_run..i] })
      (start, first_run) = (end, i)
    }
  }

  if start < quote.size {
    passages.push(Passage { span: Span { start, end: quote.size }, runs: found[first_run..] })
  }

  passages
}

spec fn is_split_up_to(
  store: Store,
  quote: [u8],
  passages: [Passage],
  end: Int,
  run_count: Int,
) -> Bool {
  end_of(passages, passages.size) == end
    and passages.sum(passage => passage.span.end - passage.span.start) == end
    and passages.sum(passage => passage.runs.size) == run_count
    and every i, passage in passages {
      passage.span.start == end_of(passages, i) and passage.is_sound(store, quote)
    }
}

// The positions between two neighboring runs at which a passage ends, in order. At each end of the
// quotation, one of the runs is missing.
fn seams(store: Store, quote: [u8], before: Run?, after: Run?) -> List<Int> {
  proved require if before is some(run) { run.has_whole_words(quote) }
  proved require if after is some(run) { run.has_whole_words(quote) }
  claim every end in result {
    (before?.end else 0) <= end <= (after?.start else quote.size)
  }

  claim every end in result { words.is_between_words(quote, end) }
  claim result.size <= 2 and if result.size == 2 { result[0] <= result[1] }

  gap = Span { start: before?.end else 0, end: after?.start else quote.size }
  if gap.start > gap.end { return [] }
  changes = outer_depth_changes(quote, gap)
  (some(first), some(second)) = (before, after) else return changes
  if changes.is_empty() { return message_edges(store, first, second) }
  if resumes_sentence(store, first, second) { [] } else { changes }
}

// If the second run takes up a sentence that the first left unfinished, a change of depth between
// them is only careless rewrapping.
fn resumes_sentence(store: Store, first: Run, second: Run) -> Bool {
  if first.source != second.source { return false }
  stop = first.source_end()
  sentence_end = sentences.edge_after(store.source(first.source).text, stop)
  stop < sentence_end and stop <= second.source_start <= sentence_end
}

// The first and the last position in the gap at which the depth changes.
fn outer_depth_changes(quote: [u8], gap: Span) -> List<Int> {
  from = max(gap.start - 1, 0)
  bytes = quote[from..gap.end]
  (some(first), some(last)) =
    (bytes.find(words.depth_change), bytes.find_last(words.depth_change)) else return []
  [from + first + 1, from + last + 1]
}

// Some sites quote all the earlier messages at one depth. But where two runs touch, it takes the
// end of one message and the start of another to tell that from a splice.
fn message_edges(store: Store, first: Run, second: Run) -> List<Int> {
  var edges = List<Int>()
  if first.source_end() == store.source(first.source).text.size { edges.push(first.end) }
  if second.source_start == 0 { edges.push(second.start) }
  if first.end == second.start and edges.size < 2 { [] } else { edges }
}
