// Remembers all the words of the latest messages that had `>` marks, and where those were. A copy
// that has lost them is lined up with one. That only gives it back its marks, so a misquotation
// still never becomes a source.
import ./pieces { Piece }
import ./scanner { Level, Scan }
import ./store { Kibibytes }
import ./words { Span }

// About what a transcript and each of its levels take, besides the words.
const entry_size = 64
const level_size = 16

// A small store may still hold the own words of messages that quote far more.
const min_capacity = 128 * 1024

// A message's word text, typed and quoted. Here a level's depth is its number of `>`, which may
// be 0.
pub data Transcript { message: Int, text: List<u8> = [], levels: List<Level> = [] }

fn Transcript.size(self) -> Int { entry_size + @text.size + level_size * @levels.size }

pub fn Transcript.marks_at(self, position: Int) -> Int { scanner.depth_at(@levels, position) }

// Words that all have the same number of marks.
pub data Stretch { span: Span, marks: Int }

// The stretches that a span of the text is made of.
pub fn Transcript.stretches(self, span: Span) -> List<Stretch> {
  var found = List<Stretch>(), start = span.start
  var next = @levels.partition_point(level => level.start <= start)
  while start < span.end {
    end = min(@levels.get(next)?.start else span.end, span.end)
    found.push(Stretch { span: Span { start, end }, marks: @levels[next - 1].depth })
    (start, next) = (end, next + 1)
  }

  found
}

// The words from `start` on have this many marks.
fn Transcript.mark(edit self, start: Int, marks: Int) {
  if @levels.last()?.depth != marks { @levels.push(Level { start, depth: marks }) }
}

pub type Transcripts {
  latest: Deque<Transcript> = Deque(),
  size: Int = 0,
  pub readonly capacity: Size,
}
  // However long the thread, the transcripts are bounded in number and in size.
  claim @latest.map(transcript => transcript.size()).sum() <= @size <= @capacity

pub fn Transcripts.new(store_size: Kibibytes) -> Transcripts {
  Transcripts { capacity: max(2 * 1024 * store_size, min_capacity) }
}

pub fn Transcripts.get(self, message: Int) -> read Transcript? {
  var low = 0, high = @latest.size
  while low < high {
    middle = (low + high) / 2
    if @latest[middle].message == message { return @latest[middle] }
    if @latest[middle].message < message { low = middle + 1 } else { high = middle }
  }

  none
}

// The messages that have the newest `count` of them.
pub fn Transcripts.newest(self, count: Size) -> List<Int> {
  List.filled_by(min(count, @latest.size), i => @latest[@latest.size - 1 - i].message)
}

// The oldest are forgotten to make room. One that's too large by itself displaces nothing.
pub fn Transcripts.remember(edit self, take transcript: Transcript) {
  claim @capacity == old @capacity

  size = transcript.size()
  if size > @capacity { return }
  while @size + size > @capacity {
    forgotten = @latest.pop_front() else panic("only transcripts take up room")
    @size -= forgotten.size()
  }

  @size += size
  @latest.push_back(transcript)
}

// The transcript of a message that has any marks, from the pieces that were printed for it.
// `own_text` is its typed words. Only a source shows where all of its sentences end, so a fold's
// words are taken from there.
pub fn of(message: Int, scan: Scan, own_text: [u8], shown: [Piece]) -> Transcript? {
  levels = scan.mark_levels()
  if levels.all(level => level.depth == 0) { return none }
  var transcript = Transcript { message }, typed_size = 0, quoted_size = 0, next = 0
  transcript.text.reserve(own_text.size + scan.quoted.text().size)
  for piece in shown {
    if piece is :typed(typed) {
      size = words.size_as_word_text(typed.lines)
      if size > 0 { transcript.mark(transcript.text.size, 0) }
      transcript.text.extend(own_text[typed_size..typed_size + size])
      typed_size += size
      continue
    }

    transcript.mark(typed_size + quoted_size, scanner.depth_at(levels, quoted_size))
    if piece is :folded(fold) {
      transcript.text.extend(fold.original[..fold.original.size - 1])
      transcript.text.push(words.paragraph_break)
    } else {
      transcript.text.extend(piece.text())
    }

    quoted_size += piece.text().size
    while levels.get(next) is some(level) and level.start < quoted_size {
      transcript.mark(typed_size + level.start, level.depth)
      next += 1
    }
  }

  transcript
}
