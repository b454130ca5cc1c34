// Chooses the words that a reference shows. A price that was changed into another of the thread's
// makes an exact quotation, which may look just like an honest one. So prices and dates are shown.
import ./words

// A preview has this many words from each end of its passage.
const end_words = 3

// A whole message of over this many bytes is only previewed by its ends. Its number says just what
// was quoted, and otherwise every reply would repeat all the figures of the thread.
const max_short_message_size = 200

const calendar_names: List<Text> =
  "Mon Tue Wed Thu Fri Sat Sun Jan Feb Mar Apr May Jun Jul Aug Sep Oct Nov Dec".words()
    .map(name => "{name}")

// Shortens word text, with "…" for each stretch that's left out.
pub fn of(text: [u8], is_whole_message: Bool) -> List<u8> {
  claim if not is_whole_message or text.size <= 200 { digits_of(result) == digits_of(text) }

  head_end = words.step_forward(text, 0, end_words)
  tail_start = words.step_back(text, text.size, end_words)
  if words.step_forward(text, head_end, 1) >= tail_start { return copy text }
  if is_whole_message and text.size > max_short_message_size {
    return concat([text[..head_end], "… ", text[tail_start..]])
  }

  var preview = List<u8>(), start = 0, was_shown = true
  while start < text.size {
    invariant 0 <= start <= text.size and digits_of(preview) == digits_of(text[..start])

    end = words.step_forward(text, start, 1)
    is_shown = start < head_end
      or start >= tail_start
      or is_figure(text[words.step_back(text, start, 1)..start])
      or is_figure(text[start..end])
      or is_figure(text[end..words.step_forward(text, end, 1)])
    if is_shown { preview.extend(text[start..end]) } else if was_shown { preview.extend("… ") }
    (start, was_shown) = (end, is_shown)
  }

  preview
}

spec fn digits_of(text: [u8]) -> [u8] { text.filter(byte => '0' <= byte <= '9') }

// It's no loss to take "Mary" for a month.
fn is_figure(word: [u8]) -> Bool {
  name = word.strip_prefix("(") else word
  word.any(byte => byte.is_digit())
    or (name.first() is some('A'..='Z') and calendar_names.any(start => name.starts_with(start)))
}
