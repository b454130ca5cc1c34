// Lines a copy up with a transcript, to find how many `>` marks each of its lines stands for.
import ./anchors
import ./figures
import ./insertions { Insertion, Lines }
import ./passages { Passage }
import ./runs { Run }
import ./scanner { CopiedLine }
import ./sentences
import ./store { Store }
import ./transcripts { Transcript }
import ./variants
import ./words { Span }

// Changed words are looked for in this much of the first few stretches that they may stand for.
const tried_stretches = 8
const tried_size = 4096

// How a line compares with the words that the transcript has in its place, and how many halves of
// it those account for.
pub table Likeness | halves: Int {
  same             | 2
  alike            | 1
  unlike           | 0
}

// What a line of the copy stands for, and how many marks that gives it.
pub type Place =
  | same(marks: Int)
  | alike(marks: Int)
  | in_doubt(marks: Int)  // It's unlike the words in its place, but may be a change to them.
  | answer                // Nothing here keeps it from being an added line.

pub fn Place.likeness(self) -> Likeness {
  match self {
    :same(_) => :same
    :alike(_) => :alike
    :in_doubt(_) | :answer => :unlike
  }
}

pub fn Place.marks(self) -> Int {
  match self {
    :same(marks) | :alike(marks) | :in_doubt(marks) => marks
    :answer => 0
  }
}

// Puts an answer in doubt. One mark is enough, since a line that has any is never an added one.
pub fn Place.doubt(edit self) {
  if self is :answer { self = :in_doubt(1) }
}

// Gives each line its place. `lines` has the words of `copied`.
pub fn find(transcript: Transcript, lines: Lines, copied: [CopiedLine]) -> List<Place> {
  text = transcript.text[..]
  var places = List.filled(copied.size, Place.answer)
  if insertions.in_whole(lines, text, text.size) is some(inserted) {
    var start = 0
    for i in lines_outside(lines, inserted) {
      span = Span { start, end: start + copied[i].words.size() }
      (places[i], start) = (exact_place(transcript, span), span.end)
    }

    return places
  }

  // With the plain answers out of the way, the short lines between them join into longer runs.
  index = Store.of([text])
  fit = insertions.fit(index, lines, 0, text.size, runs.find(index, lines.text))
  left = lines_outside(lines, fit?.insertions else [])
  var rest = Lines {}
  for i in left { rest.add(lines.text[lines.starts[i]..lines.starts[i + 1]]) }
  if rest.text.is_empty() { return places }
  all = Passage { span: Span { start: 0, end: rest.text.size }, runs: runs.find(index, rest.text) }
  firm = anchors.find(index, rest.text, all).filter(anchor => anchor.foldable is not none)
  changed = Changed {
    transcript,
    lines: rest,
    copied: left.map(i => copied[i]),
    anchored: firm.map(anchor => anchor.run),
  }

  for i, place in changed.places() { places[left[i]] = place }
  doubt_repriced(edit places, lines, text)
  places
}

// An answer may be one of the transcript's sentences at another price.
fn doubt_repriced(edit places: [Place], lines: Lines, text: [u8]) {
  for span in variants.replacements(lines.text, text, answers(lines, places)) {
    for i in lines.index_at(span.start)..lines.index_at(span.end) { places[i].doubt() }
  }
}

// The lines that are taken for answers, with those that touch joined.
fn answers(lines: Lines, places: [Place]) -> List<Span> {
  var found = List<Span>(), first = 0
  for chunk in places.chunks_by(place => place is :answer) {
    end = first + chunk.size
    if chunk[0] is :answer {
      found.push(Span { start: lines.starts[first], end: lines.starts[end] })
    }

    first = end
  }

  found
}

// The index of each line that's in none of the insertions.
fn lines_outside(lines: Lines, inserted: [Insertion]) -> List<Int> {
  var found = List<Int>(), next = 0
  for i in 0..lines.starts.size - 1 {
    while inserted.get(next) is some(done) and done.span.end <= lines.starts[i] { next += 1 }
    if not (inserted.get(next) is some(around) and around.span.start <= lines.starts[i]) {
      found.push(i)
    }
  }

  found
}

// Rewrapping may run two speakers' words into one line, which then goes by its middle.
fn exact_place(transcript: Transcript, span: Span) -> Place {
  :same(transcript.marks_at(span.start + span.size() / 2))
}

// A copy that was changed or cut short, and the runs that line it up with the transcript.
data Changed {
  transcript: read Transcript,
  lines: Lines,
  copied: List<CopiedLine>,
  anchored: List<Run>,
}

// Whole lines, by their indexes, from one edge of a sentence to the next that's at a line's end.
// `original` is what the transcript has in their place.
data Group { lines: Span, original: Span, place: Place, has_mark: Bool }

fn Group.may_be_answer(self) -> Bool { @place.likeness() == :unlike and not @has_mark }

fn Changed.places(self) -> List<Place> {
  groups = @groups()
  var places = List<Place>(), first = 0
  for chunk in groups.chunks_by(group => group.may_be_answer()) {
    (above, below) = (groups.get(first - 1), groups.get(first + chunk.size))
    are_answers = chunk[0].may_be_answer() and @are_answers(chunk, above, below)
    first += chunk.size
    for group in chunk {
      for line in group.lines.start..group.lines.end {
        exact = @exactly(@words_of(Span { start: line, end: line + 1 }))
        places.push(
          if are_answers {
            :answer
          } else if exact is some(span) {
            exact_place(@transcript, span)
          } else {
            group.place
          }
        )
      }
    }
  }

  places
}

fn Changed.words_of(self, lines: Span) -> Span {
  Span { start: @lines.starts[lines.start], end: @lines.starts[lines.end] }
}

// The first anchor that ends at or after a position.
fn Changed.anchor_from(self, position: Int) -> Run? {
  @anchored.get(@anchored.partition_point(run => run.end < position))
}

// The transcript's words that are the same as these, if one anchor has them all.
fn Changed.exactly(self, span: Span) -> Span? {
  run = try @anchor_from(span.end)
  if run.start <= span.start { @original(span) } else { none }
}

// All of the transcript that some words may stand for.
fn Changed.original(self, span: Span) -> Span {
  before = @anchored.get(@anchored.partition_point(run => run.start <= span.start) - 1)
  Span {
    start: before.map(run => run.in_source(min(span.start, run.end))) else 0,
    end: @anchor_from(span.end).map(run => run.in_source(max(span.end, run.start)))
      else @transcript.text.size,
  }
}

// Only the transcript shows where a list item ends, or a line that has no full stop.
fn Changed.is_edge(self, position: Int) -> Bool {
  sentences.is_edge(@lines.text, position)
    or (@anchor_from(position) is some(run)
      and run.start <= position
      and sentences.is_edge(@transcript.text, run.in_source(position)))
}

fn Changed.groups(self) -> List<Group> {
  var groups = List<Group>(), start = 0, wanted = Wanted {}
  for end in 1..=@copied.size {
    if end < @copied.size and not @copied[end].has_mark() and not @is_edge(@lines.starts[end]) {
      continue
    }

    lines = Span { start, end }
    (span, original) = (@words_of(lines), @original(@words_of(lines)))
    place = if @exactly(span) is not none {
      exact_place(@transcript, original)
    } else {
      // Many groups may be in one gap.
      if groups.last()?.original != original { wanted = Wanted.of(@transcript, original) }
      wanted.place_of(@lines.text[span.start..span.end])
    }

    groups.push(Group { lines, original, place, has_mark: @copied[start].has_mark() })
    start = end
  }

  groups
}

// Whether some lines that are unlike the transcript were surely added, and weren't changed from it.
fn Changed.are_answers(self, chunk: [Group], above: Group?, below: Group?) -> Bool {
  (first, last, text) = (chunk[0], chunk[chunk.size - 1], @transcript.text[..])
  missing = Span { start: first.original.start, end: last.original.end }
  if missing.size() == 0 { return sentences.is_edge(text, missing.start) }

  // A neighbor may be what the missing words were changed into.
  keeps_marks = (above?.has_mark else false) or (below?.has_mark else false)
  if (above?.original.end else 0) > missing.start
      or (below?.original.start else text.size) < missing.end {
    return keeps_marks or sentences.edge_after(text, missing.start + 1) >= missing.end
  }

  // Or a quotation that still has its marks may have been trimmed.
  may_be_wrapped_rest = (above?.has_mark else false)
    and @copied[first.lines.start - 1].in_body.end == @copied[first.lines.start].in_body.start
  span = @words_of(Span { ..first.lines, end: last.lines.end })
  keeps_marks
    and not may_be_wrapped_rest
    and not (figures.has_figure(@lines.text[span.start..span.end])
      and figures.has_figure(text[missing.start..missing.end]))
}

// The words that are missing from a gap, by their stretch, and the most marks that any of them has.
data Wanted { stretches: List<(Vocabulary, Int)> = [], most_marks: Int = 0 }

data Vocabulary { known: Set<List<u8>>, has_figure: Bool }

fn Wanted.of(transcript: Transcript, missing: Span) -> Wanted {
  if missing.size() == 0 {
    return Wanted { most_marks: transcript.marks_at(max(missing.start - 1, 0)) }
  }

  stretches = transcript.stretches(missing)
  Wanted {
    stretches: stretches.first_items(tried_stretches).map(stretch => {
      text = transcript.text[stretch.span.start..stretch.span.end].first_items(tried_size)
      known = Set.of(text.words().map(word => copy word))
      (Vocabulary { known, has_figure: figures.has_figure(text) }, stretch.marks)
    }),
    most_marks: stretches.map(stretch => stretch.marks).max() else panic("the span has words"),
  }
}

// Words are like a stretch if it has about two thirds of them. Any figure is like any other, and
// brings a word along, such as its currency. Other words are in doubt if any marks are missing
// there.
fn Wanted.place_of(self, text: [u8]) -> Place {
  best = @stretches.map(((vocabulary, marks)) => (vocabulary.score(text), marks)).max()
  if best is some((score, marks)) and 3 * score + 1 >= 2 * words.count(text) {
    return :alike(marks)
  }

  if @most_marks > 0 { :in_doubt(@most_marks) } else { :answer }
}

fn Vocabulary.score(self, text: [u8]) -> Int {
  var count = 0, has_figure = false
  for word in text.words() {
    is_figure = @has_figure and figures.is_figure(word)
    if is_figure or @known.has(word) { count += 1 }
    if is_figure { has_figure = true }
  }

  count + Int(has_figure)
}
