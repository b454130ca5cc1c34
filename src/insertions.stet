// Lines a copy up with its source, to find the whole lines that were put between its sentences.
import ./anchors
import ./markers
import ./passages { Passage }
import ./runs { Run }
import ./sentences
import ./store { SourceId, Store }
import ./variants
import ./words { Span }

// Each byte of a copy pays for comparing this many bytes that turn out to be inserted. Otherwise
// lines that all begin as the next sentence does would take quadratic time.
const wasted_bytes_per_byte = 8

// This much of each end of a changed sentence is looked for.
const max_probe_size = 100

// Word text, and the position at which each of its lines starts. The last of those is its size.
pub data Lines { text: List<u8> = [], starts: List<Int> = [0] }

pub fn Lines.add(edit self, line: [u8]) {
  @text.extend(line)
  @starts.push(@text.size)
}

pub fn Lines.first(self, count: Size) -> Lines {
  Lines { text: @text[..@starts[count]], starts: @starts[..count + 1] }
}

// The index of the last line that starts at or before a position.
pub fn Lines.index_at(self, position: Int) -> Int {
  @starts.partition_point(start => start <= position) - 1
}

pub fn Lines.is_start(self, position: Int) -> Bool { @starts[@index_at(position)] == position }

// Whole lines of a copy, and the position in the source at which they were put.
pub data Insertion { span: Span, in_source: Int }

// A position in a copy, and the one in its source that it stands for.
data Point { at: Int, in_source: Int }

// If `is_whole`, the copy is all of its source, unchanged but for the insertions.
pub data Fit { insertions: List<Insertion>, shared_size: Int, is_whole: Bool }

// Whether all of a copy is its source's words or insertions, though it may be cut short.
pub fn Fit.accounts_for(self, lines: Lines) -> Bool {
  @shared_size + @insertions.sum(insertion => insertion.span.size()) >= lines.text.size
}

// Lines a copy up with the first `size` bytes of a source, from which it has the runs `shared`.
// Returns none if those may be chance.
pub fn fit(store: Store, lines: Lines, id: SourceId, size: Int, shared: [Run]) -> Fit? {
  proved require every run in shared { run.is_genuine(store, lines.text) and run.start < run.end }
  require words.is_position(lines.text, lines.text.size)

  source = store.source(id).text
  if in_whole(lines, source, size) is some(insertions) {
    return Fit { insertions, shared_size: size, is_whole: true }
  }

  if shared.is_empty() { return none }
  all = Span { start: 0, end: lines.text.size }
  anchored = anchors.find(store, lines.text, Passage { span: all, runs: shared })
  has_sentence = anchored.any(anchor => has_whole_sentence(source, anchor.run))
  if anchors.may_be_chance(anchored, size) and not has_sentence { return none }

  // An anchor that can't be folded is only a word or two, which `beside_change` judges for itself.
  firm = anchored.filter(anchor => anchor.foldable is not none).map(anchor => anchor.run)
  var insertions = in_changed(lines, source, id, firm)

  // The rest of the copy would be reported as having no known source.
  if anchors.may_be_chance(anchored, all.end - insertions.sum(insertion => insertion.span.size())) {
    insertions.clear()
  }

  drop_repriced(edit insertions, lines, source[..size])
  Fit { insertions, shared_size: anchored.sum(anchor => anchor.run.size()), is_whole: false }
}

// An insertion may be one of the source's sentences at another price.
fn drop_repriced(edit insertions: List<Insertion>, lines: Lines, source: [u8]) {
  spans = insertions.map(insertion => insertion.span)
  changed = Set.of(variants.replacements(lines.text, source, spans).map(span => span.start))
  insertions.retain(insertion => not changed.has(insertion.span.start))
}

// The insertions, if the copy is otherwise just the first `size` bytes of the source.
pub fn in_whole(lines: Lines, source: [u8], size: Int) -> List<Insertion>? {
  end = Point { at: lines.text.size, in_source: size }
  between(lines, source, Point { at: 0, in_source: 0 }, end)
}

fn has_whole_sentence(source: [u8], run: Run) -> Bool {
  start = sentences.edge_after(source, run.source_start)
  start < run.source_end() and sentences.edge_after(source, start + 1) <= run.source_end()
}

// For a copy that was changed or cut short, this looks between each two of its anchors.
fn in_changed(lines: Lines, source: [u8], id: SourceId, anchored: [Run]) -> List<Insertion> {
  start = Run { start: 0, end: 0, source: id, source_start: 0 }
  end = Run { start: lines.text.size, end: lines.text.size, source: id, source_start: source.size }
  var found = List<Insertion>(), before = start
  for after in anchored + [end] {
    for insertion in across_gap(lines, source, before, after) {
      // Two gaps share the anchor that's between them, so both may yield the same lines.
      if found.last() is some(last) and last.span.end > insertion.span.start { continue }
      found.push(insertion)
    }

    before = after
  }

  found
}

// The insertions between two anchors. Each has words of the source on both sides, or one of its
// ends, so that none of them is missing there.
fn across_gap(lines: Lines, source: [u8], before: Run, after: Run) -> List<Insertion> {
  gap = Span { start: before.end, end: after.start }
  first_break = lines.first_break(gap, expects_item: markers.is_item(source, before.source_end()))

  // An anchor may run on into an inserted line by chance, so its far end is tried first.
  starts = [start_of(before), Point { ..end_of(before), at: first_break }]
  ends = [end_of(after), Point { ..start_of(after), at: lines.last_break(gap) }]
  for start in starts {
    for end in ends {
      if between(lines, source, start, end) is some(found) { return inside(found, before, after) }
    }
  }

  beside_change(lines, source, before, after)
}

// Beyond an anchor's far end, nothing shows whether the source's words are there.
fn inside(found: [Insertion], before: Run, after: Run) -> List<Insertion> {
  found.filter(
    insertion => (before.size() == 0 or before.start < insertion.span.start)
      and (after.size() == 0 or insertion.span.end < after.end)
  )
}

// The insertions just above and below changed sentences, whose outer words may be too few for an
// anchor. A single word is often there by chance, so it only counts if more of the sentence does.
fn beside_change(lines: Lines, source: [u8], before: Run, after: Run) -> List<Insertion> {
  changed = Span {
    start: sentences.edge_before(source, before.source_end()),
    end: sentences.edge_after(source, after.source_start),
  }

  text = source[changed.start..changed.end]

  // The anchors may have the sentences' true ends, which no other line is to be taken for.
  first = max(before.start, before.end - (before.source_end() - changed.start))
  last = min(after.end, after.start + (changed.end - after.source_start))
  var head = Span { start: 0, end: 0 }, tail = head
  for at in lines.starts[lines.index_at(first)..lines.index_at(last) + 1] {
    if at < after.start {
      size = words.shared_start(lines.text[at..after.start], text.first_items(max_probe_size))
      if size > head.size() { head = Span { start: at, end: at + size } }
    }

    if at > before.end {
      size = words.shared_end(lines.text[before.end..at], text, max_probe_size)
      if size > 0 and size >= tail.size() { tail = Span { start: at - size, end: at } }
    }
  }

  has_both = head.size() > 0 and tail.size() > 0
  if has_both and head.end > tail.start { return [] }
  is_anchored = (changed.start < before.source_end(), after.source_start < changed.end)
  var found = List<Insertion>()
  if head.size() > 0
      and (has_both or is_anchored.1 or words.count(lines.text[head.start..head.end]) > 1) {
    end = Point { at: head.end, in_source: changed.start + head.size() }
    found.append(between(lines, source, start_of(before), end) else [])
  }

  if tail.size() > 0
      and (has_both or is_anchored.0 or words.count(lines.text[tail.start..tail.end]) > 1) {
    start = Point { at: tail.start, in_source: changed.end - tail.size() }
    found.append(between(lines, source, start, end_of(after)) else [])
  }

  inside(found, before, after)
}

fn start_of(run: Run) -> Point { Point { at: run.start, in_source: run.source_start } }

fn end_of(run: Run) -> Point { Point { at: run.end, in_source: run.source_end() } }

// Words that were put within a line may be wrapped onto the next, so the whole lines of a gap are
// taken to start only where a sentence does.
fn Lines.first_break(self, gap: Span, expects_item: Bool) -> Int {
  if @is_start(gap.start) {
    gap.start
  } else {
    @breaks_in(gap, expects_item).first() else gap.start
  }
}

fn Lines.last_break(self, gap: Span) -> Int {
  if @is_start(gap.end) { gap.end } else { @breaks_in(gap).last() else gap.end }
}

fn Lines.breaks_in(self, gap: Span, expects_item: Bool = false) -> List<Int> {
  @starts[@index_at(gap.start)..@index_at(gap.end) + 1].filter(
    at => at >= gap.start
      and (sentences.is_edge(@text, at) or (expects_item and markers.has_marker(@text[at..])))
  )
}

// Returns none unless the copy has all of the source's words between two points, unchanged but for
// what's inserted.
fn between(lines: Lines, source: [u8], start: Point, end: Point) -> List<Insertion>? {
  if start.at > end.at or start.in_source > end.in_source { return none }
  var found = List<Insertion>(), point = start
  var budget = wasted_bytes_per_byte * (end.at - start.at)
  while budget >= 0 {
    size = words.shared_start(lines.text[point.at..end.at], source[point.in_source..end.in_source])
    reach = Point { at: point.at + size, in_source: point.in_source + size }
    if reach == end { return found }

    // An inserted line may begin as the next sentence does, so this backs up to where one can be.
    index = try last_opening(lines, source, point.at, reach)
    line = Span { start: lines.starts[index], end: try lines.starts.get(index + 1) }
    if line.end > end.at { return none }
    budget -= reach.at - line.start
    point = Point { at: line.end, in_source: reach.in_source - (reach.at - line.start) }
    if edit found.last() is some(last) and last.span.end == line.start {
      last.span.end = line.end
    } else {
      found.push(Insertion { span: line, in_source: point.in_source })
    }
  }

  none
}

// The last line that starts at an edge of the source's sentences, in a match from `start` to `end`.
fn last_opening(lines: Lines, source: [u8], start: Int, end: Point) -> Int? {
  for index in reverse 0..lines.index_at(end.at) + 1 {
    at = lines.starts[index]
    if at < start { break }
    if sentences.is_edge(source, end.in_source - (end.at - at)) { return index }
  }

  none
}
