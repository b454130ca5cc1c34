// Lines quoted words up with one place in a source, if they're nearly the same as what's there. It
// needs no fingerprint, so it works for a sentence as short as "Total: $50".
import ./figures
import ./markers
import ./runs { Run }
import ./sentences
import ./store { SourceId, Store }
import ./words { Span }

// One change may replace this many words, as in "Friday 3 March 2027".
const max_change_words = 4

// How many words of the quotation and of the source a change may take up, likeliest first.
pub const change_sizes: List<(Int, Int)> = all_change_sizes()

fn all_change_sizes() -> List<(Int, Int)> {
  var sizes = List<(Int, Int)>()
  for larger in 1..=max_change_words {
    sizes.push((larger, larger))
    for smaller in reverse 0..larger { sizes.extend([(larger, smaller), (smaller, larger)]) }
  }

  sizes
}

// Words of the quotation, and those that the source has in their place.
pub data Change { quoted: [u8], original: [u8] }

// There's a run before and after each change. The first and the last may be empty.
pub data NearMatch { shared: List<Run>, changes: List<Change> }

pub spec fn NearMatch.is_genuine(self, store: Store, quoted: [u8]) -> Bool {
  @shared.size > 0 and runs.are_from(store, quoted, @shared[0].source, @shared)
}

// The match has to begin at the start of `within`, and to end inside it. Unless it has no changes,
// it ends a sentence there just if `ends_sentence`.
pub fn find(
  store: Store,
  quoted: [u8],
  ends_sentence: Bool,
  source: SourceId,
  within: Span,
) -> NearMatch? {
  claim if result is some(near) { near.is_genuine(store, quoted) }

  text = store.source(source).text
  var found = NearMatch { shared: [], changes: [] }
  var start = 0, source_start = within.start, spare_words = words.count(quoted).ceil_div(3)
  loop {
    invariant every run in found.shared { run.source == source and run.is_genuine(store, quoted) }

    end = start + words.shared_start(quoted[start..], text[source_start..within.end])
    run = Run { start, end, source, source_start }
    found.shared.push(run)
    if end == quoted.size {
      ends_alike = sentences.is_edge(text, run.source_end()) == ends_sentence
      return if ends_alike or found.changes.is_empty() { found } else { none }
    }

    change = try next_change(quoted[end..], ends_sentence, text, Span {
      ..within,
      start: run.source_end(),
    })

    spare_words -= max(count_without_digits(change.quoted), count_without_digits(change.original))
    if spare_words < 0 or is_unrelated(change, quoted) { return none }
    if is_other_item(change, quoted, text, within.start) { return none }
    found.changes.push(change)
    (start, source_start) = (end + change.quoted.size, run.source_end() + change.original.size)
  }
}

// The smallest change after which the two texts agree on a word, or both end.
fn next_change(quoted: [u8], ends_sentence: Bool, text: [u8], within: Span) -> Change? {
  original = text[within.start..within.end]
  (quoted_ends, original_ends) = (word_ends(quoted), word_ends(original))
  for (quoted_count, original_count) in change_sizes {
    (end, original_end) = (quoted_ends[quoted_count], original_ends[original_count])
    is_over = if end == quoted.size {
      sentences.is_edge(text, within.start + original_end) == ends_sentence
    } else {
      words.shared_start(quoted[end..], original[original_end..]) > 0
    }

    if is_over {
      return Change { quoted: quoted[..end], original: original[..original_end] }
    }
  }

  none
}

// The positions after no words, one word and so on.
fn word_ends(text: [u8]) -> [Int; max_change_words + 1] {
  var ends = [0; max_change_words + 1]
  for i in 0..max_change_words { ends[i + 1] = words.step_forward(text, ends[i], 1) }
  ends
}

// Texts that share no word are alike only if both begin with a number, as "3 March" and "4 May" do.
fn is_unrelated(change: Change, quoted: [u8]) -> Bool {
  change.quoted.size == quoted.size
    and not (starts_with_number(change.quoted) and starts_with_number(change.original))
}

// Any two items have similar markers. Those that share no other word are alike only if both go on
// with a figure, as "- Monday" and "- 4 May" do.
fn is_other_item(change: Change, quoted: [u8], text: [u8], start: Int) -> Bool {
  if not (markers.is_item(text, start) and markers.has_marker(quoted)) { return false }
  change.quoted.size >= quoted.size - words.step_forward(quoted, 0, 1)
    and not (has_figure_after_marker(quoted) and has_figure_after_marker(text[start..]))
}

fn has_figure_after_marker(item: [u8]) -> Bool {
  figures.is_likely_figure(item[words.step_forward(item, 0, 1)..words.step_forward(item, 0, 2)])
}

fn starts_with_number(text: [u8]) -> Bool {
  words.has_digit(text[..words.step_forward(text, 0, 1)])
}

fn count_without_digits(text: [u8]) -> Int {
  var count = 0
  for word in text.words() { count += Int(not words.has_digit(word)) }
  count
}
