// Chooses the words that a reference shows. A price that was changed into another of the thread's
// makes an exact quotation, which may look just like an honest one. So prices and dates are shown.
import unicode
import ./wording
import ./words { Span }

// A preview has this many words from each end of its passage.
const end_words = 3

// A whole message of over this many bytes is only previewed by its ends. Its number says just what
// was quoted, and otherwise every reply would repeat all the figures of the thread.
const max_short_message_size = 200

// Of a long stretch of a source that a quotation left out, about this much is shown at each end.
const omission_preview_size = 200

const calendar_names: List<Text> =
  "Mon Tue Wed Thu Fri Sat Sun Jan Feb Mar Apr May Jun Jul Aug Sep Oct Nov Dec".words()
    .map(name => "{name}")

const number_names: Set<List<u8>> = Set.of(
  """
    zero one two three four five six seven eight nine ten eleven twelve thirteen fourteen fifteen
    sixteen seventeen eighteen nineteen twenty thirty forty fifty sixty seventy eighty ninety
    hundred thousand million half
    first second third fourth fifth sixth seventh eighth ninth tenth eleventh twelfth thirteenth
    fourteenth fifteenth sixteenth seventeenth eighteenth nineteenth twentieth thirtieth
    """.words()
    .map(name => copy name.bytes)
)

const date_names: List<List<u8>> = """
  monday tuesday wednesday thursday friday saturday sunday january february march april may june
  july august september october november december today tomorrow yesterday
  """.words()
  .map(name => copy name.bytes)

const figure_names: Set<List<u8>> =
  Set.of(number_names.keys() + date_names + calendar_names.map(name => name.bytes.lower_ascii()))

const letters = ascii_set_where(c => c.is_letter())

// Shortens word text, with "…" for each stretch that's left out.
pub fn of(text: [u8], is_whole_message: Bool) -> List<u8> {
  claim if not is_whole_message or text.size <= 200 { digits_of(result) == digits_of(text) }

  head_end = words.step_forward(text, 0, end_words)
  tail_start = words.step_back(text, text.size, end_words)
  if words.step_forward(text, head_end, 1) >= tail_start { return copy text }
  if is_whole_message and text.size > max_short_message_size {
    return concat([text[..head_end], "… ", text[tail_start..]])
  }

  var preview = List<u8>(), start = 0, was_shown = true
  var end = words.step_forward(text, 0, 1)
  var follows_figure = false, is_at_figure = is_figure(text[..end])
  while start < text.size {
    invariant 0 <= start <= end <= text.size and digits_of(preview) == digits_of(text[..start])
    invariant is_at_figure or digits_of(text[start..end]).size == 0

    next_end = words.step_forward(text, end, 1)
    precedes_figure = is_figure(text[end..next_end])
    is_shown =
      start < head_end or start >= tail_start or follows_figure or is_at_figure or precedes_figure
    if is_shown { preview.extend(text[start..end]) } else if was_shown { preview.extend("… ") }
    (start, end, was_shown) = (end, next_end, is_shown)
    (follows_figure, is_at_figure) = (is_at_figure, precedes_figure)
  }

  preview
}

// The middle of a long stretch that a quotation left out, which a `source:` line doesn't show.
pub fn hidden_part(omitted: [u8]) -> Span? {
  if omitted.size <= 3 * omission_preview_size { return none }
  Span {
    start: words.start_of_word(omitted, omission_preview_size),
    end: words.step_forward(omitted, omitted.size - omission_preview_size, 1),
  }
}

spec fn digits_of(text: [u8]) -> [u8] { text.filter(byte => '0' <= byte <= '9') }

// Whether a word may be a price or a date. It's no loss to show "Mary" or "may" as a month.
pub fn is_figure(word: [u8]) -> Bool {
  has_decimal_digit(word) or starts_like_calendar_name(word) or has_name(word, figure_names)
}

pub fn has_figure(text: [u8]) -> Bool {
  claim result or wording.has_no_digit(text)

  var start = 0
  while start < text.size {
    end = words.step_forward(text, start, 1)
    if is_figure(text[start..end]) { return true }
    start = end
  }

  false
}

// A narrower test, for where a wrong guess would raise a flag.
pub fn is_likely_figure(word: [u8]) -> Bool {
  words.has_digit(word) or starts_like_calendar_name(word) or has_name(word, number_names)
}

fn has_decimal_digit(word: [u8]) -> Bool {
  if words.has_digit(word) { return true }
  for at, byte in word {
    if byte >= 0x80 and word.decode_char(at) is some((char, _)) and unicode.is_digit(char) {
      return true
    }
  }

  false
}

fn starts_like_calendar_name(word: [u8]) -> Bool {
  name = word.strip_prefix("(") else word
  name.first() is some('A'..='Z') and calendar_names.any(start => name.starts_with(start))
}

// It has to be a whole run of letters, as in "Twenty-five," and not in "someone".
fn has_name(word: [u8], names: Set<List<u8>>) -> Bool {
  var start = 0
  while start < word.size {
    end = word.skip(start, letters)
    run = word[start..end]
    has_capital = run.any(letter => letter < 'a')
    if (if has_capital { names.has(run.lower_ascii()) } else { names.has(run) }) { return true }
    start = end + 1
  }

  false
}
