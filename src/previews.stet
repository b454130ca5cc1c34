// Chooses the words that a reference shows. A price that was changed into another of the thread's
// makes an exact quotation, which may look just like an honest one. So prices and dates are shown.
import ./figures { is_figure }
import ./words { Span }

// A preview has this many words from each end of its passage.
const end_words = 3

// A whole message of over this many bytes is only previewed by its ends. Its number says just what
// was quoted, and otherwise every reply would repeat all the figures of the thread.
const max_short_message_size = 200

// Of a long stretch of a source that a quotation left out, about this much is shown at each end.
const omission_preview_size = 200

// Shortens word text, with "…" for each stretch that's left out.
pub fn of(text: [u8], is_whole_message: Bool) -> List<u8> {
  claim if not is_whole_message or text.size <= 200 { digits_of(result) == digits_of(text) }

  head_end = words.step_forward(text, 0, end_words)
  tail_start = words.step_back(text, text.size, end_words)
  if words.step_forward(text, head_end, 1) >= tail_start { return copy text }
  if is_whole_message and text.size > max_short_message_size {
    return concat([text[..head_end], "… ", text[tail_start..]])
  }

  var preview = List<u8>(), start = 0, was_shown = true
  var end = words.step_forward(text, 0, 1)
  var follows_figure = false, is_at_figure = is_figure(text[..end])
  while start < text.size {
    invariant 0 <= start <= end <= text.size and digits_of(preview) == digits_of(text[..start])
    invariant is_at_figure or digits_of(text[start..end]).size == 0

    next_end = words.step_forward(text, end, 1)
    precedes_figure = is_figure(text[end..next_end])
    is_shown =
      start < head_end or start >= tail_start or follows_figure or is_at_figure or precedes_figure
    if is_shown { preview.extend(text[start..end]) } else if was_shown { preview.extend("… ") }
    (start, end, was_shown) = (end, next_end, is_shown)
    (follows_figure, is_at_figure) = (is_at_figure, precedes_figure)
  }

  preview
}

// The middle of a long stretch that a quotation left out, which a `source:` line doesn't show.
pub fn hidden_part(omitted: [u8]) -> Span? {
  if omitted.size <= 3 * omission_preview_size { return none }
  Span {
    start: words.start_of_word(omitted, omission_preview_size),
    end: words.step_forward(omitted, omitted.size - omission_preview_size, 1),
  }
}

spec fn digits_of(text: [u8]) -> [u8] { text.filter(byte => '0' <= byte <= '9') }
