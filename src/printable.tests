import unicode

fn printed(bytes: [u8]) -> Text? {
  var out = List<u8>()
  add(edit out, bytes)
  out.into_text()
}

expect printed("€50\tfür ¥") == "€50\tfür ¥"
expect printed("a\u{1b}[2K\r\nb") == `a\x1b[2K\x0d\x0ab`
expect printed("\u{202e}05") == `\xe2\x80\xae05`
expect printed([0xa3, '5', 0xe2, 0x82]) == `\xa35\xe2\x82`

test "any bytes become text that's safe to print" (bytes: List<u8>, chars: Text) {
  text = printed(concat([bytes, chars])) else panic("the output isn't UTF-8")
  expect text.chars.all(char => char == '\t' or not char.is_unsafe_to_print())
}

const everyday_punctuation = "()\{}\u{201a}\u{201e}〈〉《》「」『』（）"

fn opens_or_closes(char: Char) -> Bool {
  unicode.category(char) is :open_punctuation | :close_punctuation
}

test "word text is printed like any other, but for its separators, brackets and backslashes" (
  bytes: List<u8>,
  chars: Text,
) {
  text = concat([bytes, "[\u{200b}[", chars, "]]"])
  var out = List<u8>()
  add_words(edit out, text)
  plain_text = printed(text.map(byte => max(byte, ' ')).replace(`\`, `\\`))
    else panic("the output isn't UTF-8")
  var expected = ""
  for char in plain_text.chars {
    if opens_or_closes(char) and not everyday_punctuation.contains("{char}") { expected.push('\\') }
    expected.push_char(char)
  }

  expect out == expected.bytes
}

test "of all that opens or closes in Unicode, word text keeps just everyday punctuation as it is" {
  var kept = ""
  for code in 0..0x10000 {
    char = Char.of(u32(code)) else continue
    if not opens_or_closes(char) { continue }
    var out = List<u8>()
    add_words(edit out, "{char}")
    if out == "{char}".bytes { kept.push_char(char) } else { expect out == "\\{char}".bytes }
  }

  expect kept == everyday_punctuation
}

// Reads printed words from left to right, as far as the first bracket that isn't escaped.
fn read_back(line: [u8]) -> (List<u8>, [u8]) {
  var bytes = List<u8>(), at = 0
  while at < line.size and line[at] is not '[' | ']' {
    (byte, size) = match line[at..] {
      ['\\', 'x', ..] => (u8(line[at + 2..at + 4].parse_digits(16) else panic("a bad escape")), 4)
      ['\\', escaped_byte, ..] => (escaped_byte, 2)
      else => (line[at], 1)
    }

    bytes.push(byte)
    at += size
  }

  (bytes, line[at..])
}

test "a reader gets back just the words that were printed, and then the report's own brackets" (
  parts: List<(u8, Char)>,
) {
  imitation = each("", `\`, `\\`, `\x9b`, `\]`, "]", "⟧")
  text = parts.flat_map(((byte, char)) => concat([[max(byte, ' ')], "{char}", imitation]))
  var out = List<u8>()
  add_words(edit out, text)
  out.extend("]]")
  expect read_back(out) == (text.map(byte => max(byte, ' ')), "]]".bytes)
}
