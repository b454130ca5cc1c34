// Splits a message's body into what its sender typed and what they quoted, and turns both into word
// text.
import masks
import ./words { Span }

const vector_size = 32

pub type Block =
  | typed(Span)   // Whole lines of the body.
  | quoted(Span)  // A part of `Scan.quoted`.

pub data Scan { blocks: List<Block>, typed: WordWriter, quoted: WordWriter }

// Claims follow a message's content from stage to stage, as a list of these. It has each byte of
// the typed lines and of the quoted word text, in the message's order, with a space for each
// separator.
pub spec type Unit = typed(u8) | quoted(u8)

pub spec fn as_typed(lines: [u8]) -> [Unit] { lines.map(byte => Unit.typed(byte)) }

pub spec fn as_quoted(text: [u8]) -> [Unit] {
  text.map(byte => Unit.quoted(max(byte, words.space)))
}

pub spec fn content_of(blocks: [Block], body: [u8], quoted: [u8]) -> [Unit] {
  blocks.flat_map(block => block.content(body, quoted))
}

pub spec fn Block.content(self, body: [u8], quoted: [u8]) -> [Unit] {
  match self {
    :typed(span) => as_typed(span.part_of(body))
    :quoted(span) => as_quoted(span.part_of(quoted))
  }
}

// Word text that's being built. The buffer has room for a whole vector after the last word.
pub type WordWriter { buffer: List<u8>, size: Size = 0 }
  claim @size <= @buffer.size

// The text is at most one separator longer than the body that it comes from.
fn WordWriter.new(body_size: Size) -> WordWriter {
  WordWriter { buffer: List.filled(body_size + 1 + vector_size, u8(0)) }
}

pub fn WordWriter.text(self) -> [u8] { @buffer[..@size] }

inline fn WordWriter.is_in_word(self) -> Bool {
  @size > 0 and not words.is_separator(@buffer[@size - 1])
}

inline fn WordWriter.push(edit self, byte: u8) {
  @buffer[@size] = byte
  @size += 1
}

// Replaces the separator after the last word.
inline fn WordWriter.mark(edit self, separator: u8) {
  if @size > 0 { @buffer[@size - 1] = separator }
}

// Adds the words from `start` to the end of that line, and returns where the next line begins.
inline fn WordWriter.add_line(edit self, body: [u8], start: Size) -> Size {
  var at = start
  loop {
    // Words with single spaces between them are word text already, so they're copied in bulk.
    while at + vector_size <= body.size {
      chunk = body[at..at + vector_size]
      blanks = masks.bitmask_x32(k => chunk[k] <= ' ')
      controls = masks.bitmask_x32(k => chunk[k] < ' ')
      after_blanks = (blanks <<% 1) | u32(Int(not @is_in_word()))
      regular_size = (controls | (blanks & after_blanks)).trailing_zeros()
      @buffer[@size..@size + vector_size].copy_from(chunk)
      @size += regular_size
      at += regular_size
      if regular_size < vector_size { break }
    }

    if at == body.size { break }
    byte = body[at]
    at += 1
    if byte == '\n' { break }
    if not words.is_separator(byte) { @push(byte) } else if @is_in_word() { @push(words.space) }
  }

  if @is_in_word() { @push(words.space) }
  at
}

// Returns how many `>` a line begins with, and where its first word or its end is.
inline fn read_prefix(body: [u8], line_start: Size) -> (Int, Size) {
  var depth = 0, at = line_start
  while at < body.size {
    byte = body[at]
    if byte == '\n' or (byte != '>' and not words.is_separator(byte)) { break }
    depth += Int(byte == '>')
    at += 1
  }

  (depth, at)
}

// Adds a line to the last block if that's of the same kind, or else as a new block.
inline fn add_to_blocks(edit blocks: List<Block>, line: Block) {
  if edit blocks.last() is some(last) {
    if line is :typed(added) and edit last is :typed(span) {
      span.end = added.end
      return
    }

    if line is :quoted(added) and edit last is :quoted(span) {
      span.end = added.end
      return
    }
  }

  blocks.push(line)
}

pub simd fn scan(body: [u8]) -> Scan {
  var blocks = List<Block>(), typed = WordWriter(body.size), quoted = WordWriter(body.size)
  var at: Size = 0, last_word_depth = 0
  while at < body.size {
    (line_start, quoted_start) = (at, quoted.size)
    (depth, first_word) = read_prefix(body, at)
    is_blank = first_word == body.size or body[first_word] == '\n'
    if is_blank or depth > 0 { typed.mark(words.paragraph_break) }
    if is_blank or depth == 0 { quoted.mark(words.paragraph_break) }
    if not is_blank {
      if depth != last_word_depth and min(depth, last_word_depth) > 0 {
        quoted.mark(words.depth_change)
      }

      last_word_depth = depth
    }

    if depth == 0 {
      at = typed.add_line(body, first_word)
      add_to_blocks(edit blocks, :typed(Span { start: line_start, end: at }))
    } else {
      at = quoted.add_line(body, first_word)
      add_to_blocks(edit blocks, :quoted(Span { start: quoted_start, end: quoted.size }))
    }
  }

  typed.mark(words.paragraph_break)
  quoted.mark(words.paragraph_break)
  Scan { blocks, typed, quoted }
}
