// Says which lines of a message's body are quoted though they have no `>`.
import ./words { Span }

// All that's below the first header is a copy.
pub data Layout { headers: List<Span> = [] }

// How many more `>` than it has the line that starts at this offset counts as having.
pub inline fn Layout.depth_at(self, line_start: Size) -> Size {
  first = @headers.first() else return 0
  if line_start < first.end { return 0 }
  1 + @headers[1..].partition_point(header => header.end <= line_start)
}
