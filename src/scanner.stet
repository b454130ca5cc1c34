// Splits a message's body into what its sender typed and what they quoted, and turns both into word
// text.
import masks
import ./content { Unit, as_quoted, as_typed, ends_in_word, spaced, squeezed }
import ./words { Span }

const vector_size = 32

pub type Block =
  | typed(Span)   // Whole lines of the body.
  | quoted(Span)  // A part of `Scan.quoted`.

pub data Scan { blocks: List<Block>, typed: WordWriter, quoted: WordWriter }

pub spec fn content_of(blocks: [Block], body: [u8], quoted: [u8]) -> [Unit] {
  blocks.flat_map(block => block.content(body, quoted))
}

pub spec fn Block.content(self, body: [u8], quoted: [u8]) -> [Unit] {
  match self {
    :typed(span) => as_typed(span.part_of(body))
    :quoted(span) => as_quoted(span.part_of(quoted))
  }
}

// Word text that's being built. The buffer has room for a whole vector after the last word.
pub type WordWriter { buffer: List<u8>, size: Size = 0 }
  claim @size <= @buffer.size

// The text is at most one separator longer than the body that it comes from.
fn WordWriter.new(body_size: Size) -> WordWriter {
  WordWriter { buffer: List.filled(body_size + 1 + vector_size, u8(0)) }
}

pub fn WordWriter.text(self) -> [u8] { @buffer[..@size] }

inline fn WordWriter.is_in_word(self) -> Bool {
  @size > 0 and not words.is_separator(@buffer[@size - 1])
}

inline fn WordWriter.push(edit self, byte: u8) {
  @buffer[@size] = byte
  @size += 1
}

// Replaces the separator after the last word.
inline fn WordWriter.mark(edit self, separator: u8) {
  proved require separator <= ' ' and not ends_in_word(@text())
  claim @size == old @size and not ends_in_word(@text())
  claim spaced(@text()) == spaced((old self).text())

  if @size > 0 { @buffer[@size - 1] = separator }
}

// Whether the line that has `start` ends just before `end`.
spec fn is_line_end(body: [u8], start: Int, end: Int) -> Bool {
  0 <= start <= end <= body.size
    and (end == body.size or (end > start and body[end - 1] == '\n'))
    and every i in start..end - 1 { body[i] != '\n' }
}

// Whether a byte is part of a word, or the one space after a word.
spec fn is_regular(body: [u8], start: Int, at: Int) -> Bool {
  0 <= start <= at < body.size
    and (body[at] > ' ' or (body[at] == ' ' and at > start and body[at - 1] > ' '))
}

proof fn regular_bytes_are_kept(body: [u8], start: Int, at: Int, end: Int) {
  require 0 <= start <= at <= end <= body.size
  require every i in at..end { is_regular(body, start, i) }
  claim squeezed(body[start..end]) == squeezed(body[start..at]) + body[at..end]
  decreases end - at

  if at < end {
    regular_bytes_are_kept(body, start, at, end - 1)
    prove is_regular(body, start, end - 1)
  }
}

// Adds the words from `start` to the end of that line, and returns where the next line begins.
inline fn WordWriter.add_line(edit self, body: [u8], start: Size) -> Size {
  proved require start <= body.size and not ends_in_word(@text())
  claim is_line_end(body, start, result)
  claim @text() == (old self).text() + squeezed(body[start..result] + [' '])
  claim not ends_in_word(@text())

  spec before = @text()
  var at = start
  loop {
    invariant start <= at <= body.size and every i in start..at { body[i] != '\n' }
    invariant @text() == before + squeezed(body[start..at])

    // Words with single spaces between them are word text already, so they're copied in bulk.
    while at + vector_size <= body.size {
      invariant start <= at <= body.size and every i in start..at { body[i] != '\n' }
      invariant @text() == before + squeezed(body[start..at])

      chunk = body[at..at + vector_size]
      blanks = masks.bitmask_x32(k => chunk[k] <= ' ')
      controls = masks.bitmask_x32(k => chunk[k] < ' ')
      after_blanks = (blanks <<% 1) | u32(Int(not @is_in_word()))
      regular_size = (controls | (blanks & after_blanks)).trailing_zeros()
      prove @is_in_word() == ends_in_word(body[start..at])
      prove every k in 0..32 {
        if k < regular_size {
          chunk[k] > ' '
            or (chunk[k] == ' ' and if k == 0 { @is_in_word() } else { chunk[k - 1] > ' ' })
        }
      }

      prove every i in at..at + regular_size { is_regular(body, start, i) } by {
        prove chunk[i - at] == body[i]
      }

      proof regular_bytes_are_kept(body, start, at, at + regular_size)
      spec so_far = @text()
      @buffer[@size..@size + vector_size].copy_from(chunk)
      @size += regular_size
      prove @text() == so_far + body[at..at + regular_size]
      at += regular_size
      if regular_size < vector_size { break }
    }

    if at == body.size { break }
    byte = body[at]
    at += 1
    if byte == '\n' { break }
    if not words.is_separator(byte) { @push(byte) } else if @is_in_word() { @push(words.space) }
  }

  if @is_in_word() { @push(words.space) }
  at
}

spec fn is_prefix_end(body: [u8], start: Int, end: Int) -> Bool {
  0 <= start <= end <= body.size
    and (end == body.size or body[end] == '\n' or (body[end] != '>' and body[end] > ' '))
    and every i in start..end { body[i] != '\n' and (body[i] == '>' or body[i] <= ' ') }
}

// Returns how many `>` a line begins with, and where its first word or its end is.
inline fn read_prefix(body: [u8], line_start: Size) -> (Int, Size) {
  proved require line_start <= body.size
  claim is_prefix_end(body, line_start, result.1)
  claim result.0 >= 0 and (result.0 > 0) == body[line_start..result.1].has('>')

  var depth = 0, at = line_start
  while at < body.size {
    byte = body[at]
    if byte == '\n' or (byte != '>' and not words.is_separator(byte)) { break }
    depth += Int(byte == '>')
    at += 1
  }

  (depth, at)
}

// Adds a line to the last block if that's of the same kind, or else as a new block.
inline fn add_to_blocks(edit blocks: List<Block>, line: Block) {
  if edit blocks.last() is some(last) {
    if line is :typed(added) and edit last is :typed(span) {
      span.end = added.end
      return
    }

    if line is :quoted(added) and edit last is :quoted(span) {
      span.end = added.end
      return
    }
  }

  blocks.push(line)
}

pub simd fn scan(body: [u8]) -> Scan {
  var blocks = List<Block>(), typed = WordWriter(body.size), quoted = WordWriter(body.size)
  var at: Size = 0, last_word_depth = 0
  while at < body.size {
    (line_start, quoted_start) = (at, quoted.size)
    (depth, first_word) = read_prefix(body, at)
    is_blank = first_word == body.size or body[first_word] == '\n'
    if is_blank or depth > 0 { typed.mark(words.paragraph_break) }
    if is_blank or depth == 0 { quoted.mark(words.paragraph_break) }
    if not is_blank {
      if depth != last_word_depth and min(depth, last_word_depth) > 0 {
        quoted.mark(words.depth_change)
      }

      last_word_depth = depth
    }

    if depth == 0 {
      at = typed.add_line(body, first_word)
      add_to_blocks(edit blocks, :typed(Span { start: line_start, end: at }))
    } else {
      at = quoted.add_line(body, first_word)
      add_to_blocks(edit blocks, :quoted(Span { start: quoted_start, end: quoted.size }))
    }
  }

  typed.mark(words.paragraph_break)
  quoted.mark(words.paragraph_break)
  Scan { blocks, typed, quoted }
}
