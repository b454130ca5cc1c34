// Terms and lemmas that only the scanner's own proofs use.
part of scanner

spec fn is_prefix_end(body: [u8], start: Int, end: Int) -> Bool {
  0 <= start <= end <= body.size
    and (end == body.size or body[end] == '\n' or (body[end] != '>' and body[end] > ' '))
    and every i in start..end { body[i] != '\n' and (body[i] == '>' or body[i] <= ' ') }
}

// Whether the line that has `start` ends just before `end`.
spec fn is_line_end(body: [u8], start: Int, end: Int) -> Bool {
  0 <= start <= end <= body.size
    and (end == body.size or (end > start and body[end - 1] == '\n'))
    and every i in start..end - 1 { body[i] != '\n' }
}

// The code and the plain definition agree on where a line ends, on its kind and on its words.
proof fn line_is_read(body: [u8], layout: Layout, start: Int, first_word: Int, end: Int) {
  require start < body.size,
    is_prefix_end(body, start, first_word),
    is_line_end(body, first_word, end)
  claim lines_from(body, layout, start)
    == [content.Line { bytes: body[start..end], is_copied: content.is_copied(layout, start) }]
      + lines_from(body, layout, end)
  claim content.has_mark(body[start..end]) == body[start..first_word].has('>')
  claim content.words_of(body[start..end]) == spaced(squeezed(body[first_word..end] + [' ']))
}

// Whether a byte is part of a word, or the one space after a word.
spec fn is_regular(body: [u8], start: Int, at: Int) -> Bool {
  0 <= start <= at < body.size
    and (body[at] > ' ' or (body[at] == ' ' and at > start and body[at - 1] > ' '))
}

proof fn regular_bytes_are_kept(body: [u8], start: Int, at: Int, end: Int) {
  require 0 <= start <= at <= end <= body.size
  require every i in at..end { is_regular(body, start, i) }
  claim squeezed(body[start..end]) == squeezed(body[start..at]) + body[at..end]
  decreases end - at

  if at < end { regular_bytes_are_kept(body, start, at, end - 1) }
}

spec fn Scan.is_between_words(self) -> Bool {
  not ends_in_word(@typed.text()) and not ends_in_word(@quoted.text())
}

spec fn Block.span(self) -> Span {
  match self {
    :typed(span) | :quoted(span) => span
  }
}

spec fn Block.is_like(self, other: Block) -> Bool { (self is :typed(_)) == (other is :typed(_)) }

spec fn Block.is_inside(self, body: [u8], quoted: [u8]) -> Bool {
  @span().is_inside(if self is :typed(_) { body } else { quoted })
}

spec fn ends_at(blocks: [Block], in_body: Int, in_quoted: Int) -> Bool {
  if blocks.last() is some(last) {
    last.span().end == if last is :typed(_) { in_body } else { in_quoted }
  }
}

spec fn is_added(before: [Block], line: Block, after: [Block]) -> Bool {
  if not (before.last() is some(last) and last.is_like(line)) { return after == before + [line] }
  at = before.size - 1
  after.size == before.size
    and after[..at] == before[..at]
    and after[at].is_like(line)
    and after[at].span().start == before[at].span().start
    and before[at].span().end == line.span().start
    and after[at].span().end == line.span().end
}

proof fn more_words_change_no_block(blocks: [Block], body: [u8], quoted: [u8], longer: [u8]) {
  require quoted.is_prefix_of(longer), every block in blocks { block.is_inside(body, quoted) }
  claim content_of(blocks, body, longer) == content_of(blocks, body, quoted)
}

proof fn block_is_added(before: [Block], line: Block, after: [Block], body: [u8], quoted: [u8]) {
  require is_added(before, line, after)
  require line.is_inside(body, quoted), every block in before { block.is_inside(body, quoted) }
  claim content_of(after, body, quoted)
    == content_of(before, body, quoted) + line.content(body, quoted)
  claim every block in after { block.is_inside(body, quoted) }

  if after.size == before.size {
    last = after.size - 1
    prove after[last].content(body, quoted)
      == before[last].content(body, quoted) + line.content(body, quoted)
  }
}
