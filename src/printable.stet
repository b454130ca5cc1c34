// Makes a party's bytes safe to print within one line. What's unsafe is escaped and not replaced,
// so that two different bytes never look alike.

const plain = ascii_set_where(c => c is ' '..='~' | '\t')
const plain_in_words = ascii_set_where(c => c is ' '..='~' and c != '[' and c != ']')

pub fn add(edit out: List<u8>, bytes: [u8]) {
  // Nothing that's added can start a new line or an escape sequence.
  claim out.size >= old out.size
  claim every i in old out.size..out.size { is_harmless(out[i]) }

  var at: Size = 0
  while at < bytes.size {
    invariant every i in old out.size..out.size { is_harmless(out[i]) }

    end = bytes.skip(at, plain)
    out.extend(bytes[at..end])
    at = if end < bytes.size { end + add_unusual(edit out, bytes[end..]) } else { end }
  }
}

// The same for word text, with a space for each separator. Each square bracket gets a backslash, so
// that it can't pass for the report's `[[` or `]]`, even with something invisible between two.
pub fn add_words(edit out: List<u8>, text: [u8]) {
  claim out.size >= old out.size
  claim every i in old out.size..out.size { is_harmless(out[i]) }
  claim has_escaped_brackets(out, old out.size)

  var at: Size = 0
  while at < text.size {
    invariant every i in old out.size..out.size { is_harmless(out[i]) }
    invariant has_escaped_brackets(out, old out.size)

    end = text.skip(at, plain_in_words)
    out.extend(text[at..end])
    at = if end < text.size { end + add_unusual_in_words(edit out, text[end..]) } else { end }
  }
}

// Whether each square bracket from `start` on comes just after a backslash.
spec fn has_escaped_brackets(out: [u8], start: Size) -> Bool {
  every i in start..out.size {
    if out[i] is '[' | ']' { i > start and out[i - 1] == '\\' }
  }
}

spec fn is_harmless(byte: u8) -> Bool { byte == '\t' or (byte >= ' ' and byte != 0x7f) }

// Adds the first character, or else an escape for the first byte, and returns how many bytes it
// took.
fn add_unusual(edit out: List<u8>, bytes: [u8]) -> Size {
  require not bytes.is_empty()

  if bytes.decode_char(0) is some((char, size)) and not char.is_unsafe_to_print() {
    out.extend(bytes[..size])
    return size
  }

  out.extend(['\\', 'x', hex_digit(bytes[0] / 16), hex_digit(bytes[0] % 16)])
  1
}

fn add_unusual_in_words(edit out: List<u8>, text: [u8]) -> Size {
  require not text.is_empty()

  match text[0] {
    '[' | ']' => out.extend(['\\', text[0]])
    0..=' ' => out.push(' ')
    else => return add_unusual(edit out, text)
  }

  1
}

fn hex_digit(value: u8) -> u8 {
  if value < 10 { '0' + value } else { 'a' + value - 10 }
}
