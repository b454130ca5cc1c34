// Finds the items of lists. Only a source's own lines show where they are, so they're recorded in
// its word text before that's remembered.
import ./content { spaced }
import ./words { Span, paragraph_ends }

const max_size = "99.".size
const dot_lead_byte: u8 = "•"[0]

type Marker = dash | star | dot | number(value: Int, punctuation: u8)

// The marker that a later line needs in order to match this one.
fn Marker.next(self) -> Marker {
  if self is :number(value, punctuation) { :number(value + 1, punctuation) } else { self }
}

// The size of the first word of some word text, unless that plainly isn't a marker. This is asked
// of every line, so one byte rules out most.
inline fn candidate_size(text: [u8]) -> Size? {
  if text.first() is not some('-' | '*' | '0'..='9' | markers.dot_lead_byte) { return none }
  text.first_items(max_size + 1).find_where(byte => words.is_separator(byte))
}

// The first word of some word text, if it's spelled as a marker is.
inline fn read_marker(text: [u8]) -> Marker? {
  size = try candidate_size(text)
  word = text[..size]
  if word == "•".bytes { return :dot }
  match word {
    ['-'] => :dash
    ['*'] => :star
    [.., '.' | ')'] => :number(Int(try word[..size - 1].parse_digits(10)), word[size - 1])
    else => none
  }
}

// Whether a line of word text has a marker and then more words.
pub inline fn has_marker(line: [u8]) -> Bool {
  read_marker(line) is not none and words.step_forward(line, 0, 1) < line.size
}

// `starts` has the position of each line that has a marker, in order.
pub fn with_items(text: [u8], starts: [Size]) -> List<u8> {
  // No word is changed, so markers are still words.
  claim spaced(result) == spaced(text)

  var recorded = copy text
  for start in matched(text, starts) {
    size = candidate_size(recorded[start..]) else panic("the line has a marker")
    recorded[start + size] = words.marker_end
  }

  recorded
}

// Those of the lines whose marker matches another in its paragraph. Some are there twice.
fn matched(text: [u8], starts: [Size]) -> List<Size> {
  var found = List<Size>()

  // Each marker that would match an earlier one, and the lines that still wait for it.
  var awaited = Map<Marker, List<Size>>()
  for i, start in starts {
    if i > 0 and text[starts[i - 1]..start].find_in(paragraph_ends) is not none { awaited = Map() }
    marker = read_marker(text[start..]) else panic("the line has a marker")
    if edit awaited.get(marker) is some(waiting) {
      found.append(replace(edit waiting, []))
      found.push(start)
    }

    awaited.get_or_insert(marker.next(), []).push(start)
  }

  found
}

// The positions in a span of a quotation, both ends included, at which an item may start.
pub fn possible_items(quote: [u8], span: Span) -> List<Int> {
  var found = List<Int>()
  for at in span.start..=span.end {
    if words.is_position(quote, at) and read_marker(quote[at..]) is not none { found.push(at) }
  }

  found
}

// Whether a list item starts at a position of a source's text.
pub inline fn is_item(text: [u8], at: Int) -> Bool {
  candidate_size(text[at..]) is some(size) and text[at + size] == words.marker_end
}
