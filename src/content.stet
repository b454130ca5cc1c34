// What a message says, defined plainly for claims. None of this is compiled.
//
// Claims follow a message's content from the body to the report. It has each byte of the typed
// lines and of the quoted words, in the message's order, with one space after each quoted word.
import ./layouts { Layout }

pub spec type Unit = typed(u8) | quoted(u8)

// A line keeps its line end.
pub spec data Line { bytes: List<u8>, is_copied: Bool }

pub spec fn of_body(body: [u8], layout: Layout) -> [Unit] { of_lines(lines_from(body, layout, 0)) }

pub spec fn of_lines(lines: [Line]) -> [Unit] { lines.flat_map(line => of_line(line)) }

pub spec fn of_line(line: Line) -> [Unit] {
  if is_quoted(line) { as_quoted(words_of(line.bytes)) } else { as_typed(line.bytes) }
}

pub spec fn as_typed(lines: [u8]) -> [Unit] { lines.map(byte => Unit.typed(byte)) }

pub spec fn as_quoted(text: [u8]) -> [Unit] { text.map(byte => Unit.quoted(max(byte, ' '))) }

// The words of the quoted lines, or of the typed ones.
pub spec fn words_in(lines: [Line], quoted: Bool) -> [u8] {
  lines.flat_map(line => if is_quoted(line) == quoted { words_of(line.bytes) } else { [] })
}

// Word text with a space for every kind of separator.
pub spec fn spaced(text: [u8]) -> [u8] { text.map(byte => max(byte, ' ')) }

pub spec fn lines_from(body: [u8], layout: Layout, start: Int) -> [Line] {
  decreases body.size - start

  if not (0 <= start < body.size) { return [] }
  end = start + first_line_size(body[start..])
  [Line { bytes: body[start..end], is_copied: is_copied(layout, start) }]
    + lines_from(body, layout, end)
}

pub spec fn is_copied(layout: Layout, line_start: Int) -> Bool {
  layout.headers.first() is some(header)
    and header.end <= line_start
    and not layout.added.has(line_start)
}

pub spec fn first_line_size(body: [u8]) -> Int {
  if body.find_where(byte => byte == '\n') is some(at) { at + 1 } else { body.size }
}

pub spec fn is_quoted(line: Line) -> Bool { line.is_copied or has_mark(line.bytes) }

pub spec fn has_mark(line: [u8]) -> Bool { line[..prefix_size(line)].has('>') }

pub spec fn prefix_size(line: [u8]) -> Int {
  line.find_where(byte => byte != '>' and byte > ' ') else line.size
}

// The words after a line's prefix, each followed by one space.
pub spec fn words_of(line: [u8]) -> [u8] { squeezed(line[prefix_size(line)..] + [' ']) }

// Keeps each byte of a word, makes the byte just after a word a space, and drops the rest.
pub spec fn squeezed(bytes: [u8]) -> [u8] {
  claim ends_in_word(result) == ends_in_word(bytes)
  claim every byte in result { byte >= ' ' }

  last = bytes.last() else return []
  before = bytes[..bytes.size - 1]
  squeezed(before) + if last > ' ' { [last] } else if ends_in_word(before) { [' '] } else { [] }
}

pub spec fn ends_in_word(bytes: [u8]) -> Bool { bytes.size > 0 and bytes[bytes.size - 1] > ' ' }
