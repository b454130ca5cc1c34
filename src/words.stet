// Word text is the form in which text is stored and compared. It has no quote prefixes and no line
// wrapping, and each word is followed by exactly one separator byte. So two passages have the same
// words just when they have the same bytes, taking all separators as equal.
//
// A position in word text is the offset of a word's first byte, or the size of the text.
import masks

pub const space: u8 = ' '
pub const paragraph_break: u8 = '\n'
pub const depth_change: u8 = '\t'  // The next word has a different number of `>` before it.
pub const marker_end: u8 = 0x0c    // A space after a list item's marker. Only a source has these.

pub const paragraph_ends = ascii_set_where(c => c == paragraph_break or c == depth_change)

// The bytes from `start` up to, but not including, `end`.
pub data Span { start: Int, end: Int }

pub fn Span.size(self) -> Int { @end - @start }

pub spec fn Span.is_inside(self, bytes: [u8]) -> Bool { 0 <= @start <= @end <= bytes.size }

pub spec fn Span.part_of(self, bytes: [u8]) -> [u8] {
  if @is_inside(bytes) { bytes[@start..@end] } else { [] }
}

pub fn is_separator(byte: u8) -> Bool { byte <= ' ' }

spec fn agree(a: u8, b: u8) -> Bool { a == b or (a <= ' ' and b <= ' ') }

// Whether a span of `a` is inside it, and has the words that `b` has from `b_start`.
pub spec fn matches(a: [u8], start: Int, end: Int, b: [u8], b_start: Int) -> Bool {
  0 <= start <= end <= a.size
    and 0 <= b_start <= b.size - (end - start)
    and every i in start..end { agree(a[i], b[b_start + i - start]) }
}

inline fn differ(a: u8, b: u8) -> Bool { max(a, space) != max(b, space) }

// Whether two word texts have the same words. This has the last say on every fold.
pub simd fn are_same(a: [u8], b: [u8]) -> Bool {
  claim result == (a.size == b.size and every i in 0..a.size { agree(a[i], b[i]) })

  if a.size != b.size { return false }
  var any_differ: u8 = 0
  for i in 0..a.size {
    any_differ = max(any_differ, if differ(a[i], b[i]) { 1 } else { 0 })
  }

  any_differ == 0
}

// The size in bytes of the whole words that both texts begin with.
pub simd fn shared_start(a: [u8], b: [u8]) -> Int {
  claim matches(a, 0, result, b, 0) and is_between_words(a, result)

  limit = min(a.size, b.size)
  var size: Size = 0
  while size + 32 <= limit and masks.bitmask_x32(k => differ(a[size + k], b[size + k])) == 0 {
    size += 32
  }

  while size < limit and not differ(a[size], b[size]) { size += 1 }
  start_of_word(a, size)
}

// The size in bytes of the whole words that both texts end with, up to `max_size`.
pub fn shared_end(a: [u8], b: [u8], max_size: Size) -> Int {
  claim result <= max_size and matches(a, a.size - result, a.size, b, b.size - result)
  claim result == 0 or is_between_words(a, a.size - result)

  limit = min(max_size, min(a.size, b.size))
  var size = 0
  while size < limit and not differ(a[a.size - 1 - size], b[b.size - 1 - size]) { size += 1 }
  while size > 0 and not (is_position(a, a.size - size) and is_position(b, b.size - size)) {
    size -= 1
  }

  size
}

pub fn is_position(text: [u8], at: Int) -> Bool { at == 0 or is_separator(text[at - 1]) }

// Whether `at` is an offset in the text at which no word is cut in two.
pub spec fn is_between_words(text: [u8], at: Int) -> Bool {
  at == 0 or (0 < at <= text.size and text[at - 1] <= ' ')
}

// The last position that isn't after the offset `at`.
pub fn start_of_word(text: [u8], at: Int) -> Int {
  var start = at
  while not is_position(text, start) { start -= 1 }
  start
}

// The position that's `count` words before `at`, or 0 if there aren't that many.
pub fn step_back(text: [u8], at: Int, count: Int) -> Int {
  var start = at
  for _ in 0..count {
    if start > 0 { start = start_of_word(text, start - 1) }
  }

  start
}

// The position after `count` more words have ended, or the end of the text if there aren't that
// many.
pub fn step_forward(text: [u8], at: Int, count: Int) -> Int {
  var end = at, ended = 0
  while end < text.size and ended < count {
    ended += Int(is_separator(text[end]))
    end += 1
  }

  end
}

pub simd fn count(text: [u8]) -> Int { text.count(byte => is_separator(byte)) }

// The size that any text would have as word text.
pub fn size_as_word_text(text: [u8]) -> Int {
  var size = 0
  for i, byte in text {
    if not is_separator(byte) { size += 1 + Int(is_position(text, i)) }
  }

  size
}

pub fn has_digit(word: [u8]) -> Bool { word.any(byte => byte.is_digit()) }
