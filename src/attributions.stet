// Finds the "On … wrote:" paragraphs that Apple Mail puts inside the `>` marks. Nobody typed those,
// so they say nothing about the words below them. Each is checked apart from those words, and
// becomes a `Piece.attribution` if it has no source.
import ./anchors { Anchor }
import ./passages { Passage }
import ./runs { Run }
import ./scanner { Scan }
import ./store { Store }
import ./words { Span, paragraph_ends }

const last_word = "wrote:"

// This much of the words below a paragraph is enough to find their source.
const traced_size = 1000

// Whether word text is one paragraph with that wording.
pub fn has_wording(text: [u8]) -> Bool {
  claim if result {
    text.starts_with("On ") and text[..text.size - 1].ends_with(" wrote:")
  }

  text.starts_with("On ")
    and text[..text.size - 1].ends_with(" wrote:")
    and text[..text.size - 1].find_in(paragraph_ends) is none
}

// The paragraph that starts at a position of the quoted words, if it has that wording.
fn starting_at(quoted: [u8], start: Int) -> Span? {
  if not quoted[start..].starts_with("On ") { return none }
  end = start + 1 + try quoted[start..].find_in(paragraph_ends)
  if has_wording(quoted[start..end]) { Span { start, end } } else { none }
}

// The same, unless the words that are expected there begin with that very paragraph.
pub fn unexpected_at(quoted: [u8], start: Int, expected: [u8]) -> Span? {
  line = try starting_at(quoted, start)
  if words.shared_start(quoted[line.start..line.end], expected) < line.size() { line } else { none }
}

// Where a paragraph with that wording seems to come from.
pub type Origin =
  | mail_program       // Nobody typed it, so the words around it are read as if it weren't there.
  | source(List<Run>)  // It quotes a source's words or replaces them, and is set beside those.

// How such a paragraph is checked. If it's one with the words around it, it's like any other words.
type Treatment = by_itself(Origin) | with_words_around

// A paragraph that's checked by itself. If it stands just where a passage was spliced, `splice` is
// all of that.
pub data Attribution { span: Span, origin: Origin, splice: Passage? }

fn Attribution.end(self) -> Int { @splice?.span.end else @span.end }

pub fn Attribution.runs(self) -> List<Run> {
  match @origin {
    :mail_program => []
    :source(shared) => shared
  }
}

pub fn untyped_spans(lines: [Attribution]) -> List<Span> {
  lines.filter_map(line => if line.origin is :mail_program { line.span } else { none })
}

// They're in order.
pub fn find(store: Store, scan: Scan) -> List<Attribution> {
  quoted = scan.quoted.text()
  if scan.openings.all(start => starting_at(quoted, start) is none) { return [] }
  var starts_by_depth = Map<Int, List<Int>>()
  for level in scan.levels {
    starts_by_depth.get_or_insert(level.depth, []).push(level.start)
  }

  blocks = scan.quoted_blocks()
  var found = List<Attribution>()
  for opening in scan.openings {
    var start = opening

    // Once a paragraph is set apart, the next one opens the quotation.
    while start >= (found.last()?.span.end else 0) and starting_at(quoted, start) is some(line) {
      next = next_at_depth(scan, starts_by_depth, line)
      below = stretch_from(quoted, next, min(next + traced_size, block_at(blocks, next).end))
      :by_itself(origin) = treatment_of(store, quoted, line, below) else break
      var around = block_at(blocks, start)
      around.start = max(around.start, found.last().map(last => last.end()) else 0)
      splice = splice_around(store, scan, line, around)
      found.push(Attribution { span: line, origin, splice })
      if origin is :source(_) { break }
      start = line.end
    }
  }

  found
}

// Where the next words at a paragraph's depth start, or else the quoted words end.
fn next_at_depth(scan: Scan, starts_by_depth: Map<Int, List<Int>>, line: Span) -> Int {
  depth = scanner.depth_at(scan.levels, line.start)
  if scanner.depth_at(scan.levels, line.end) == depth { return line.end }
  starts = starts_by_depth[depth][..]
  starts.get(starts.partition_point(at => at < line.end)) else scan.quoted.text().size
}

fn block_at(blocks: [Span], position: Int) -> Span {
  blocks[blocks.partition_point(block => block.start <= position) - 1]
}

// The whole words from `start` up to `limit`, or to the next change of depth.
fn stretch_from(quoted: [u8], start: Int, limit: Int) -> Span {
  size = quoted[start..limit].find(words.depth_change)
  Span {
    start,
    end: if size is some(at) { start + at + 1 } else { words.start_of_word(quoted, limit) },
  }
}

// `below` is the next words at the paragraph's depth, which show what a source has in its place.
fn treatment_of(store: Store, quoted: [u8], line: Span, below: Span) -> Treatment {
  own = runs_in(store, quoted, line)
  is_exact = own.any(run => run.size() == line.size())
  is_alone = below.size() == 0 or below.start != line.end
  if is_exact and (is_alone or carries_on(store, quoted, own[0])) { return :with_words_around }
  if below.size() == 0 { return set_beside(own) }

  text = concat([quoted[line.start..line.end], quoted[below.start..below.end]])
  (joint, found) = (line.size(), runs.find(store, text))
  later = found.filter(run => run.end > joint)
  next = (later.last_where(run => run.start <= joint) else later.first())
    else return if is_exact { :with_words_around } else { :by_itself(:mail_program) }

  // What the source has in the place of the paragraph, and of any changed words just below it.
  changed_size = max(next.start - joint, 0)
  resumption = next.in_source(joint + changed_size)
  replaced = store.source(next.source).text[..resumption]
  has_last_word = replaced.last_items(last_word.size + 1 + 2 * changed_size).contains(last_word)
  is_firm = not anchors.may_be_chance([Anchor { run: next, foldable: none }], next.end)
  if has_last_word and not is_alone and (is_exact or is_firm) { return :with_words_around }

  is_like_source = found.any(
    run => run.source == next.source
      and run.start < joint
      and resumption - joint - changed_size < run.source_end() <= resumption
  )
  if is_exact or has_last_word or is_like_source {
    set_beside(own)
  } else {
    :by_itself(:mail_program)
  }
}

// A paragraph that shares no run with any source has nothing to be set beside.
fn set_beside(take shared: List<Run>) -> Treatment {
  :by_itself(if shared.is_empty() { :mail_program } else { :source(shared) })
}

// Whether the word before a run is its source's too.
fn carries_on(store: Store, quoted: [u8], run: Run) -> Bool {
  before = store.source(run.source).text[..run.source_start]
  words.shared_end(quoted[..run.start], before, traced_size) > 0
}

fn runs_in(store: Store, quoted: [u8], span: Span) -> List<Run> {
  runs.find(store, quoted[span.start..span.end]).map(run => run.shifted(span.start))
}

// A paragraph that's alone at its depth mustn't cut a passage in two just where words were left out
// or brought in. This returns such a passage whole, so that the paragraph is one of its
// differences.
fn splice_around(store: Store, scan: Scan, line: Span, block: Span) -> Passage? {
  if line.start <= block.start or line.end == block.end { return none }
  depths = [line.start - 1, line.start, line.end].map(at => scanner.depth_at(scan.levels, at))
  if depths[0] != depths[2] or depths[0] == depths[1] { return none }

  quoted = scan.quoted.text()
  change = quoted[block.start..line.start - 1].find_last(words.depth_change)
  start = block.start + (change.map(at => at + 1) else 0)
  below = stretch_from(quoted, line.end, block.end)
  text = concat([quoted[start..line.start - 1], "\n", quoted[below.start..below.end]])
  joint = line.start - start
  passage =
    try passages.split(store, text).first_where(part => part.span.start < joint < part.span.end)
  if passage.runs.count(run => run.start <= joint <= run.end) < 2 { return none }
  span = Span { start: start + passage.span.start, end: start + passage.span.end + line.size() }
  Passage { span, runs: runs_in(store, quoted, span) }
}
