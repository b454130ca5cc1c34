fn outline_of(message: Int, size: Size) -> Outline {
  segment = Segment.known(Known { message, span: Span { start: 0, end: 1 }, depth: 0 })
  Outline { message, segments: List.filled(size, segment), is_intact: true }
}

test "the latest outlines are kept, as far as they fit" (sizes: List<u8>) {
  var outlines = Outlines(4)
  for i, size in sizes { outlines.remember(outline_of(i + 1, Int(size) + 1)) }
  var room = 4 * 32
  for i, size in reverse sizes {
    if size < 128 { room -= Int(size) + 1 }
    expect (outlines.get(i + 1) is not none) == (size < 128 and room >= 0)
  }
}
