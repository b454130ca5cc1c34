// Says which lines of a message's body are quoted though they have no `>`.
import ./words { Span }

// All that's below the first header is a copy, but for the lines that were added to it.
pub data Layout {
  headers: List<Span> = [],
  // The later headers, but for those that have only lost their marks.
  deeper: List<Span> = [],
  // How many `>` a copied line has lost, by its offset.
  lost_marks: Map<Int, Size> = Map(),
  added: Set<Int> = Set(),    // The offset at which each added line starts.
  is_faithful: Bool = false,  // Each message that's copied has all of its own words, unchanged.
}

pub fn Layout.new(take headers: List<Span>, take lost_marks: Map<Int, Size> = Map()) -> Layout {
  claim result.headers == headers

  deeper = headers[min(1, headers.size)..].filter(header => not lost_marks.has(header.start))
  Layout { headers, deeper, lost_marks }
}

pub inline fn Layout.marks_lost_at(self, line_start: Size) -> Size {
  if @lost_marks.is_empty() { 0 } else { @lost_marks.get(line_start) else 0 }
}

// Records whole lines of the body as added.
pub fn Layout.add(edit self, body: [u8], lines: Span) {
  var start = lines.start
  for line in body[lines.start..lines.end].split_inclusive('\n') {
    @added.add(start)
    start += line.size
  }
}

// How many more `>` than it has the line that starts at this offset counts as having.
pub inline fn Layout.depth_at(self, line_start: Size) -> Size {
  first = @headers.first() else return 0
  if line_start < first.end or @added.has(line_start) { return 0 }
  1 + @deeper.partition_point(header => header.end <= line_start) + @marks_lost_at(line_start)
}
