// Lines a copy up with its source, to find the whole lines that were put between its sentences.
import ./sentences
import ./words { Span }

// Each byte of a copy pays for comparing this many bytes that turn out to be inserted. Otherwise
// lines that all begin as the next sentence does would take quadratic time.
const wasted_bytes_per_byte = 8

// Word text, and the position at which each of its lines starts. The last of those is its size.
pub data Lines { text: List<u8> = [], starts: List<Int> = [0] }

pub fn Lines.add(edit self, line: [u8]) {
  @text.extend(line)
  @starts.push(@text.size)
}

// The index of the last line that starts at or before a position.
pub fn Lines.index_at(self, position: Int) -> Int {
  @starts.partition_point(start => start <= position) - 1
}

pub fn Lines.is_start(self, position: Int) -> Bool { @starts[@index_at(position)] == position }

// Whole lines of a copy, and the position in the source at which they were put.
pub data Insertion { span: Span, in_source: Int }

// A position in a copy, and the one in its source that it stands for.
data Point { at: Int, in_source: Int }

// Returns none unless the copy is all of its source, unchanged but for what's inserted.
pub fn in_whole(lines: Lines, source: [u8]) -> List<Insertion>? {
  end = Point { at: lines.text.size, in_source: source.size }
  between(lines, source, Point { at: 0, in_source: 0 }, end)
}

// The same for the part of each that's between two points.
fn between(lines: Lines, source: [u8], start: Point, end: Point) -> List<Insertion>? {
  if start.at > end.at or start.in_source > end.in_source { return none }
  var found = List<Insertion>(), point = start
  var budget = wasted_bytes_per_byte * (end.at - start.at)
  while budget >= 0 {
    size = words.shared_start(lines.text[point.at..end.at], source[point.in_source..end.in_source])
    reach = Point { at: point.at + size, in_source: point.in_source + size }
    if reach == end { return found }

    // An inserted line may begin as the next sentence does, so this backs up to where one can be.
    index = try last_opening(lines, source, point.at, reach)
    line = Span { start: lines.starts[index], end: try lines.starts.get(index + 1) }
    if line.end > end.at { return none }
    budget -= reach.at - line.start
    point = Point { at: line.end, in_source: reach.in_source - (reach.at - line.start) }
    if edit found.last() is some(last) and last.span.end == line.start {
      last.span.end = line.end
    } else {
      found.push(Insertion { span: line, in_source: point.in_source })
    }
  }

  none
}

// The last line that starts at an edge of the source's sentences, in a match from `start` to `end`.
fn last_opening(lines: Lines, source: [u8], start: Int, end: Point) -> Int? {
  for index in reverse 0..lines.index_at(end.at) + 1 {
    at = lines.starts[index]
    if at < start { break }
    if sentences.is_edge(source, end.in_source - (end.at - at)) { return index }
  }

  none
}
