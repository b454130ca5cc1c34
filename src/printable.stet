// Makes a party's bytes safe to print within one line. What's unsafe is escaped and not replaced,
// so that two different bytes never look alike.
import unicode

const plain = ascii_set_where(c => c is ' '..='~' | '\t')
const plain_in_words = ascii_set_where(c => c is ' '..='~' and c is not '[' | ']' | '\\')

// What's printed for some bytes, each of which is kept or else escaped.
pub spec fn escaped(bytes: [u8], in_words: Bool) -> [u8] {
  opaque

  decreases bytes.size

  first = bytes.first() else return []
  if is_plain(first, in_words) { return [first] + escaped(bytes[1..], in_words) }
  if in_words and first <= ' ' { return [' '] + escaped(bytes[1..], in_words) }
  if in_words and first is '[' | ']' | '\\' { return ['\\', first] + escaped(bytes[1..], in_words) }
  if safe_char_size(bytes[..min(bytes.size, 4)]) is some(size) {
    needs_backslash = in_words and resembles_bracket(bytes[..min(bytes.size, 4)])
    return (if needs_backslash { ['\\'] } else { [] })
      + bytes[..size]
      + escaped(bytes[size..], in_words)
  }

  digits = "0123456789abcdef"
  ['\\', 'x', digits[first / 16], digits[first % 16]] + escaped(bytes[1..], in_words)
}

spec fn is_plain(byte: u8, in_words: Bool) -> Bool {
  if in_words {
    byte is ' '..='~' and byte is not '[' | ']' | '\\'
  } else {
    byte is ' '..='~' | '\t'
  }
}

proof fn plain_bytes_are_kept(bytes: [u8], start: Int, end: Int, in_words: Bool) {
  require 0 <= start <= end <= bytes.size, every i in start..end { is_plain(bytes[i], in_words) }
  claim escaped(bytes[start..], in_words) == bytes[start..end] + escaped(bytes[end..], in_words)
  decreases end - start

  if start < end { plain_bytes_are_kept(bytes, start + 1, end, in_words) }
}

pub fn add(edit out: List<u8>, bytes: [u8]) {
  claim out == old out + escaped(bytes, in_words: false)

  // Nothing that's added can start a new line or an escape sequence.
  claim out.size >= old out.size
  claim every i in old out.size..out.size { is_harmless(out[i]) }

  var at: Size = 0
  while at < bytes.size {
    invariant every i in old out.size..out.size { is_harmless(out[i]) }
    invariant out + escaped(bytes[at..], in_words: false)
      == old out + escaped(bytes, in_words: false)

    end = bytes.skip(at, plain)
    proof plain_bytes_are_kept(bytes, at, end, false)
    out.extend(bytes[at..end])
    at = if end < bytes.size {
      end + add_unusual(edit out, bytes[end..], in_words: false)
    } else {
      end
    }
  }
}

// The same for word text, with a space for each separator. Each square bracket gets a backslash, so
// that it can't pass for the report's `[[` or `]]`, even with something invisible between two. So
// does each backslash, so that it can't make one of those pass for the party's bracket.
pub fn add_words(edit out: List<u8>, text: [u8]) {
  claim out == old out + escaped(text, in_words: true)
  claim out.size >= old out.size
  claim every i in old out.size..out.size { is_harmless(out[i]) }
  claim has_escaped_brackets(out, old out.size)

  var at: Size = 0
  while at < text.size {
    invariant every i in old out.size..out.size { is_harmless(out[i]) }
    invariant has_escaped_brackets(out, old out.size)
    invariant out + escaped(text[at..], in_words: true) == old out + escaped(text, in_words: true)

    end = text.skip(at, plain_in_words)
    proof plain_bytes_are_kept(text, at, end, true)
    out.extend(text[at..end])
    at = if end < text.size { end + add_unusual_in_words(edit out, text[end..]) } else { end }
  }
}

// Whether each square bracket from `start` on comes just after a backslash.
spec fn has_escaped_brackets(out: [u8], start: Size) -> Bool {
  every i in start..out.size {
    if out[i] is '[' | ']' { i > start and out[i - 1] == '\\' }
  }
}

spec fn is_harmless(byte: u8) -> Bool { byte == '\t' or (byte >= ' ' and byte != 0x7f) }

// Adds the first character, or else an escape for the first byte, and returns how many bytes it
// took.
fn add_unusual(edit out: List<u8>, bytes: [u8], in_words: Bool) -> Size {
  require not bytes.is_empty()

  if safe_char_size(bytes.first_items(4)) is some(size) {
    if in_words and resembles_bracket(bytes.first_items(4)) { out.push('\\') }
    out.extend(bytes[..size])
    return size
  }

  out.extend(['\\', 'x', hex_digit(bytes[0] / 16), hex_digit(bytes[0] % 16)])
  1
}

fn add_unusual_in_words(edit out: List<u8>, text: [u8]) -> Size {
  require not text.is_empty()

  match text[0] {
    '[' | ']' | '\\' => out.extend(['\\', text[0]])
    0..=' ' => out.push(' ')
    else => return add_unusual(edit out, text, in_words: true)
  }

  1
}

// The size of the character that the bytes begin with, if it's valid and safe to print.
fn safe_char_size(bytes: [u8]) -> Size? {
  (char, size) = try bytes.decode_char(0)
  if char.is_unsafe_to_print() { none } else { size }
}

// Whether the bytes begin with an opening or closing mark, other than an everyday quotation mark or
// parenthesis.
fn resembles_bracket(bytes: [u8]) -> Bool {
  (char, _) = bytes.decode_char(0) else return false
  unicode.category(char) is :open_punctuation | :close_punctuation
    and char is not '\u{201a}' | '\u{201e}' | '〈'..='』' | '（' | '）'
}

fn hex_digit(value: u8) -> u8 {
  if value < 10 { '0' + value } else { 'a' + value - 10 }
}
