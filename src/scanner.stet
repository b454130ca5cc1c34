// Splits a message's body into what its sender typed and what they quoted, and turns both into word
// text.
part proofs/scanner

import masks
import ./content { Unit, as_quoted, as_typed, ends_in_word, lines_from, spaced, squeezed }
import ./layouts { Layout }
import ./markers
import ./words { Span }

const vector_size = 32

pub type Block =
  | typed(Span)   // Whole lines of the body.
  | quoted(Span)  // A part of `Scan.quoted`.

// From the position `start` of `Scan.quoted` on, the words had `depth` marks of `>` before them, or
// count as if they had.
pub data Level { start: Size, depth: Int }

// A line of a copy that isn't blank, by its place in the body and in `Scan.quoted`.
pub data CopiedLine { in_body: Span, words: Span, marks: Int }

pub fn CopiedLine.has_mark(self) -> Bool { @marks > 0 }

pub data Scan {
  blocks: List<Block>,
  typed: WordWriter,
  quoted: WordWriter,
  levels: List<Level> = [],
  openings: List<Size> = [],  // The first word of each quotation, and of each deeper level.
  copied: List<CopiedLine> = [],
  // The position of each line that has a marker, in `typed` and in `quoted`.
  typed_markers: List<Size> = [],
  quoted_markers: List<Size> = [],
  copy_start: Size,  // The offset in the body at which its first header ends, if it has one.
}

pub fn depth_at(levels: [Level], position: Int) -> Int {
  levels[levels.partition_point(level => level.start <= position) - 1].depth
}

pub fn Scan.words_of(self, line: CopiedLine) -> [u8] {
  @quoted.text()[line.words.start..line.words.end]
}

pub fn Scan.quoted_blocks(self) -> List<Span> {
  @blocks.filter_map(block => if block is :quoted(span) { span } else { none })
}

pub fn Scan.levels_above_copy(self) -> [Level] {
  copy_start = @copied.first()?.words.start else @quoted.size
  @levels[..@levels.partition_point(level => level.start < copy_start)]
}

pub spec fn content_of(blocks: [Block], body: [u8], quoted: [u8]) -> [Unit] {
  blocks.flat_map(block => block.content(body, quoted))
}

pub spec fn Block.content(self, body: [u8], quoted: [u8]) -> [Unit] {
  match self {
    :typed(span) => as_typed(span.part_of(body))
    :quoted(span) => as_quoted(span.part_of(quoted))
  }
}

// Word text that's being built. The buffer has room for a whole vector after the last word.
pub type WordWriter { buffer: List<u8>, size: Size = 0 }
  claim @size <= @buffer.size

// The text is at most one separator longer than the body that it comes from.
fn WordWriter.new(body_size: Size) -> WordWriter {
  WordWriter { buffer: List.filled(body_size + 1 + vector_size, u8(0)) }
}

pub fn WordWriter.text(self) -> [u8] { @buffer[..@size] }

pub spec fn WordWriter.words(self) -> [u8] { spaced(@text()) }

inline fn WordWriter.is_in_word(self) -> Bool {
  @size > 0 and not words.is_separator(@buffer[@size - 1])
}

inline fn WordWriter.push(edit self, byte: u8) {
  @buffer[@size] = byte
  @size += 1
}

// Replaces the separator after the last word.
inline fn WordWriter.set_separator(edit self, separator: u8) {
  proved require separator <= ' ' and not ends_in_word(@text())
  claim @size == old @size and not ends_in_word(@text())
  claim @words() == (old self).words()

  if @size > 0 { @buffer[@size - 1] = separator }
}

// Adds the words from `start` to the end of that line, and returns where the next line begins.
inline fn WordWriter.add_line(edit self, body: [u8], start: Size) -> Size {
  proved require start <= body.size and not ends_in_word(@text())
  claim is_line_end(body, start, result)
  claim @text() == (old self).text() + squeezed(body[start..result] + [' '])
  claim not ends_in_word(@text())

  spec before = @text()
  var at = start
  loop {
    invariant start <= at <= body.size and every i in start..at { body[i] != '\n' }
    invariant @text() == before + squeezed(body[start..at])

    // Words with single spaces between them are word text already, so they're copied in bulk.
    while at + vector_size <= body.size {
      invariant start <= at <= body.size and every i in start..at { body[i] != '\n' }
      invariant @text() == before + squeezed(body[start..at])

      chunk = body[at..at + vector_size]
      blanks = masks.bitmask_x32(k => chunk[k] <= ' ')
      controls = masks.bitmask_x32(k => chunk[k] < ' ')
      after_blanks = (blanks <<% 1) | u32(Int(not @is_in_word()))
      regular_size = (controls | (blanks & after_blanks)).trailing_zeros()
      prove @is_in_word() == ends_in_word(body[start..at])
      prove every k in 0..32 {
        if k < regular_size {
          chunk[k] > ' '
            or (chunk[k] == ' ' and if k == 0 { @is_in_word() } else { chunk[k - 1] > ' ' })
        }
      }

      prove every i in at..at + regular_size { is_regular(body, start, i) } by {
        prove chunk[i - at] == body[i]
      }

      proof regular_bytes_are_kept(body, start, at, at + regular_size)
      spec so_far = @text()
      @buffer[@size..@size + vector_size].copy_from(chunk)
      @size += regular_size
      prove @text() == so_far + body[at..at + regular_size]
      at += regular_size
      if regular_size < vector_size { break }
    }

    if at == body.size { break }
    byte = body[at]
    at += 1
    if byte == '\n' { break }
    if not words.is_separator(byte) { @push(byte) } else if @is_in_word() { @push(words.space) }
  }

  if @is_in_word() { @push(words.space) }
  at
}

// Returns how many `>` a line begins with, and where its first word or its end is.
inline fn read_prefix(body: [u8], line_start: Size) -> (Int, Size) {
  proved require line_start <= body.size
  claim is_prefix_end(body, line_start, result.1)
  claim result.0 >= 0 and (result.0 > 0) == body[line_start..result.1].has('>')

  var depth = 0, at = line_start
  while at < body.size {
    byte = body[at]
    if byte == '\n' or (byte != '>' and not words.is_separator(byte)) { break }
    depth += Int(byte == '>')
    at += 1
  }

  (depth, at)
}

// Adds a line to the last block if that's of the same kind, or else as a new block.
inline fn add_to_blocks(edit blocks: List<Block>, line: Block) {
  proved require if blocks.last() is some(last) and last.is_like(line) {
    last.span().end == line.span().start
  }

  claim is_added(old blocks, line, blocks)

  if edit blocks.last() is some(last) {
    if line is :typed(added) and edit last is :typed(span) {
      span.end = added.end
      return
    }

    if line is :quoted(added) and edit last is :quoted(span) {
      span.end = added.end
      return
    }
  }

  blocks.push(line)
}

// Records the end of a paragraph or a change of depth, if the next line makes one.
inline fn Scan.break_before_line(edit self, depth: Int, is_blank: Bool, last_word_depth: Int) {
  proved require @is_between_words()
  claim @is_between_words() and @blocks == old @blocks
  claim @typed.words() == (old @typed).words() and @quoted.words() == (old @quoted).words()

  if is_blank or depth > 0 { @typed.set_separator(words.paragraph_break) }
  if is_blank or depth == 0 {
    @quoted.set_separator(words.paragraph_break)
  } else if depth != last_word_depth and last_word_depth > 0 {
    @quoted.set_separator(words.depth_change)
  }

  if not is_blank and depth > 0 and depth != last_word_depth {
    @levels.push(Level { start: @quoted.size, depth })
  }
}

pub simd fn scan(body: [u8], layout: Layout = Layout {}) -> Scan {
  // The blocks have each typed line and each quoted word, once and in order.
  claim content_of(result.blocks, body, result.quoted.words()) == content.of_body(body, layout)

  // No quoted word is taken for the sender's own, or the other way around.
  claim result.typed.words() == content.words_in(lines_from(body, layout, 0), quoted: false)
  claim result.quoted.words() == content.words_in(lines_from(body, layout, 0), quoted: true)

  var found = Scan {
    blocks: [],
    typed: WordWriter(body.size),
    quoted: WordWriter(body.size),
    copy_start: layout.headers.first()?.end else body.size,
  }

  var at: Size = 0, last_word_depth = 0, least_depth = 0
  spec var done: List<content.Line> = []
  while at < body.size {
    invariant at <= body.size and done + lines_from(body, layout, at) == lines_from(body, layout, 0)
    invariant found.is_between_words()
    invariant found.typed.words() == content.words_in(done, quoted: false)
    invariant found.quoted.words() == content.words_in(done, quoted: true)
    invariant every block in found.blocks { block.is_inside(body, found.quoted.words()) }
    invariant ends_at(found.blocks, at, found.quoted.size)
    invariant content_of(found.blocks, body, found.quoted.words()) == content.of_lines(done)

    (line_start, typed_start, quoted_start) = (at, found.typed.size, found.quoted.size)
    (marks, first_word) = read_prefix(body, at)
    depth = marks + layout.depth_at(at)
    is_blank = first_word == body.size or body[first_word] == '\n'
    found.break_before_line(depth, is_blank, last_word_depth)
    if not is_blank { last_word_depth = depth }
    if not is_blank and depth > least_depth { found.openings.push(quoted_start) }
    least_depth = if is_blank { min(least_depth, depth) } else { depth }

    spec before = found
    block: Block = if depth == 0 {
      at = found.typed.add_line(body, first_word)
      if markers.has_marker(found.typed.text()[typed_start..]) {
        found.typed_markers.push(typed_start)
      }

      :typed(Span { start: line_start, end: at })
    } else {
      at = found.quoted.add_line(body, first_word)
      if markers.has_marker(found.quoted.text()[quoted_start..]) {
        found.quoted_markers.push(quoted_start)
      }

      :quoted(Span { start: quoted_start, end: found.quoted.size })
    }

    add_to_blocks(edit found.blocks, block)
    if depth > marks and not is_blank {
      found.copied.push(CopiedLine {
        in_body: Span { start: line_start, end: at },
        words: Span { start: quoted_start, end: found.quoted.size },
        marks: marks + layout.marks_lost_at(line_start),
      })
    }

    spec line = content.Line {
      bytes: body[line_start..at],
      is_copied: content.is_copied(layout, line_start),
    }

    proof line_is_read(body, layout, line_start, first_word, at)
    prove found.typed.words()
      == before.typed.words() + if depth == 0 { content.words_of(line.bytes) } else { [] }
    prove found.quoted.words()
      == before.quoted.words() + if depth > 0 { content.words_of(line.bytes) } else { [] }
    prove block.content(body, found.quoted.words()) == content.of_line(line)
    proof more_words_change_no_block(
      before.blocks,
      body,
      before.quoted.words(),
      found.quoted.words(),
    )
    proof block_is_added(before.blocks, block, found.blocks, body, found.quoted.words())
    spec done += [line]
  }

  found.break_before_line(0, is_blank: true, last_word_depth: 0)
  found
}
