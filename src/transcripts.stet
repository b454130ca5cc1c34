// Remembers all the words of the latest messages that had `>` marks, and where those were. A copy
// that has lost them is lined up with one. That only gives it back its marks, so a misquotation
// still never becomes a source.
import ./pieces { Cursor, Piece }
import ./scanner { Scan }
import ./store { Kibibytes, Source }
import ./words { Span }

// About what a transcript and each of its counts take, besides the words.
const entry_size = 64
const count_size = 16

// A small store may still hold the own words of messages that quote far more.
const min_capacity = 128 * 1024

// From the position `start` on, the words have this many `>` before them, which may be none. Unlike
// a depth, that doesn't count a copy's headers.
pub data MarkCount { start: Size, marks: Int }

// A message's word text, typed and quoted.
pub data Transcript { message: Int, text: List<u8> = [], counts: List<MarkCount> = [] }

// The transcript of just a source's own words, which have no marks.
pub fn of_source(source: Source) -> Transcript {
  Transcript {
    message: source.message,
    text: source.text,
    counts: [MarkCount { start: 0, marks: 0 }],
  }
}

fn Transcript.size(self) -> Int { entry_size + @text.size + count_size * @counts.size }

pub fn Transcript.marks_at(self, position: Int) -> Int { marks_in(@counts, position) }

fn marks_in(counts: [MarkCount], position: Int) -> Int {
  counts[counts.partition_point(count => count.start <= position) - 1].marks
}

// Words that all have the same number of marks.
pub data Stretch { span: Span, marks: Int }

// The stretches that a span of the text is made of.
pub fn Transcript.stretches(self, span: Span) -> List<Stretch> {
  var found = List<Stretch>(), start = span.start
  var next = @counts.partition_point(count => count.start <= start)
  while start < span.end {
    end = min(@counts.get(next)?.start else span.end, span.end)
    found.push(Stretch { span: Span { start, end }, marks: @counts[next - 1].marks })
    (start, next) = (end, next + 1)
  }

  found
}

fn Transcript.set_marks_from(edit self, start: Int, marks: Int) {
  if @counts.last()?.marks != marks { @counts.push(MarkCount { start, marks }) }
}

pub type Transcripts {
  latest: Deque<Transcript> = Deque(),
  size: Int = 0,
  pub readonly capacity: Size,
}
  // However long the thread, the transcripts are bounded in number and in size.
  claim @latest.map(transcript => transcript.size()).sum() <= @size <= @capacity

pub fn Transcripts.new(store_size: Kibibytes) -> Transcripts {
  Transcripts { capacity: max(2 * 1024 * store_size, min_capacity) }
}

pub fn Transcripts.get(self, message: Int) -> read Transcript? {
  var low = 0, high = @latest.size
  while low < high {
    middle = (low + high) / 2
    if @latest[middle].message == message { return @latest[middle] }
    if @latest[middle].message < message { low = middle + 1 } else { high = middle }
  }

  none
}

// The messages that have the newest `count` of them.
pub fn Transcripts.newest(self, count: Size) -> List<Int> {
  List.filled_by(min(count, @latest.size), i => @latest[@latest.size - 1 - i].message)
}

// The oldest are forgotten to make room. One that's too large by itself displaces nothing.
pub fn Transcripts.remember(edit self, take transcript: Transcript) {
  claim @capacity == old @capacity

  size = transcript.size()
  if size > @capacity { return }
  while @size + size > @capacity {
    forgotten = @latest.pop_front() else panic("only transcripts take up room")
    @size -= forgotten.size()
  }

  @size += size
  @latest.push_back(transcript)
}

// The transcript of a message that has any marks, from the pieces that were printed for it.
// `own_text` is its typed words. Only a source shows where all of its sentences end, so a fold's
// words are taken from there.
pub fn of(message: Int, scan: Scan, own_text: [u8], shown: [Piece]) -> Transcript? {
  counts = counts_in_quoted(scan)
  if counts.all(count => count.marks == 0) { return none }
  var transcript = Transcript { message }, cursor = Cursor {}, next = 0
  transcript.text.reserve(own_text.size + scan.quoted.text().size)
  for piece in shown {
    span = cursor.advance(piece)
    if piece is :typed(_) {
      if span.size() > 0 { transcript.set_marks_from(transcript.text.size, 0) }
      transcript.text.extend(own_text[span.start..span.end])
      continue
    }

    transcript.set_marks_from(cursor.typed + span.start, marks_in(counts, span.start))
    if piece is :folded(fold) {
      transcript.text.extend(fold.original[..fold.original.size - 1])
      transcript.text.push(words.paragraph_break)
    } else {
      transcript.text.extend(piece.text())
    }

    while counts.get(next) is some(count) and count.start < span.end {
      transcript.set_marks_from(cursor.typed + count.start, count.marks)
      next += 1
    }
  }

  transcript
}

// These are by positions in `Scan.quoted`.
fn counts_in_quoted(scan: Scan) -> List<MarkCount> {
  // Above a copy, depth comes only from marks.
  var counts =
    scan.levels_above_copy().map(level => MarkCount { start: level.start, marks: level.depth })
  for line in scan.copied {
    if counts.last()?.marks != line.marks {
      counts.push(MarkCount { start: line.words.start, marks: line.marks })
    }
  }

  counts
}
