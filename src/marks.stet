// Gives a copy back the `>` marks that it has lost, from the transcript of the message that it's
// of. Without them, one message would pass for the source, and the others' words for added lines.
import ./fingerprints
import ./insertions { Lines }
import ./placements { Likeness, Place }
import ./readings { Reading }
import ./runs { convincing_size }
import ./scanner { Scan }
import ./store { SourceId, Store }
import ./transcripts { Transcript, Transcripts }
import ./words { Span }

// A short message may share no fingerprint with a changed copy of it, so this many of the newest
// are tried too, unless they're many times the copy's size.
const tried_newest = 8
const max_size_ratio = 8
const small_size = 4096

// The message that a copy is of, and the marks that each line has lost, by its offset in the body.
pub data Loss { message: Int, marks: Map<Int, Size> }

// `reading` is what the copy seems to be as it stands. Returns none if that's right.
pub fn find_loss(store: Store, transcripts: Transcripts, reading: Reading) -> Loss? {
  scan = reading.scan
  seeming_message = own_message(store, reading)
  if seeming_message is some(message) and has_all_marks(scan, transcripts, message) { return none }
  if is_plain_copy(reading) { return none }

  placed = try likeliest_transcript(store, transcripts, reading)
  marks = placed.lost_marks(scan)
  if marks.is_empty() and placed.transcript.message == seeming_message { return none }
  Loss { message: placed.transcript.message, marks }
}

// Whether a copy may be of a message whose marks are forgotten, going by the sources that it fits.
// Then any line may have lost some. One that's older than `source` can't have quoted that.
pub fn are_forgotten(
  store: Store,
  transcripts: Transcripts,
  fitting: [SourceId],
  source: SourceId,
) -> Bool {
  fitting.any(id => {
    other = store.source(id)
    id >= source and other.has_marks and transcripts.get(other.message) is none
  })
}

// The message whose own words a copy seems to be of.
fn own_message(store: Store, reading: Reading) -> Int? {
  source = store.source(try reading.finding.source())
  if source.is_secondhand { none } else { source.message }
}

fn has_all_marks(scan: Scan, transcripts: Transcripts, message: Int) -> Bool {
  transcripts.get(message) is some(transcript) and Marked.of(scan, transcript).is_whole()
}

// Whether a copy is nothing but one message's own words, so that it has no line to give marks to.
fn is_plain_copy(reading: Reading) -> Bool {
  reading.finding.choice is :lined_up(original)
    and reading.layout.deeper.is_empty()
    and original.fit.shared_size == reading.scan.copied.sum(line => line.words.size())
}

// A transcript, and the place there of each line of a copy.
data Placed { transcript: read Transcript, places: List<Place> }

// The one that accounts for the most of the copy.
fn likeliest_transcript(store: Store, transcripts: Transcripts, reading: Reading) -> Placed? {
  from transcripts

  candidates = likely_messages(store, transcripts, reading)
  if candidates.is_empty() { return none }

  seeming_message = own_message(store, reading)
  scan = reading.scan
  lines = lines_of(scan)
  in_source = likeness_to_source(store, reading, lines)
  var best: Placed? = none, most = 0, may_be_changed = Set<Int>()
  for message in candidates {
    transcript = transcripts.get(message) else panic("it was chosen")
    if transcript.text.size < most { continue }
    places = placements.find(transcript, lines, scan.copied)
    if message != seeming_message and not is_copied(transcript, scan, places, in_source) {
      continue
    }

    for i, place in places {
      if place is :alike(_) { may_be_changed.add(i) }
    }

    size = accounted_size(scan, places)
    is_whole = size == transcript.text.size and places.all(place => place is not :alike(_))

    // Of two that account for as much, the newer probably only passes the older on.
    if size >= most { (best, most) = (Placed { transcript, places }, size) }

    // An older message can't have all of this one's words.
    if is_whole { break }
  }

  // A line that only a rival can place is in doubt.
  var chosen = try best
  for i in may_be_changed { chosen.places[i].doubt() }
  chosen
}

// The marks that each line is to get back, by its offset in the body.
fn Placed.lost_marks(self, scan: Scan) -> Map<Int, Size> {
  unbroken = Marked.of(scan, @transcript).unbroken()
  var found = Map<Int, Size>(), marked_size = 0
  for i, line in scan.copied {
    marks = @places[i].marks()
    if line.has_mark() {
      marked_size += line.words.size()
    } else if marks > 0 and not unbroken.has(marked_size) {
      found[line.in_body.start] = marks
    }
  }

  found
}

// Newest first. Each has a transcript.
fn likely_messages(store: Store, transcripts: Transcripts, reading: Reading) -> List<Int> {
  scan = reading.scan
  if scan.copied.is_empty() { return [] }
  max_size = small_size + max_size_ratio * scan.quoted.text().size
  var found = transcripts.newest(tried_newest).filter(
    message => transcripts.get(message) is some(transcript) and transcript.text.size <= max_size
  )

  for source in reading.finding.fitting {
    message = store.source(source).message
    if transcripts.get(message) is not none { found.push_unique(message) }
  }

  found.sorted().reversed()
}

// The copy's words, set out in the same way whichever of its lines have marks.
fn lines_of(scan: Scan) -> Lines {
  var lines = Lines {}
  for i, line in scan.copied {
    lines.add(scan.words_of(line))
    is_wrapped = scan.copied.get(i + 1)?.in_body.start == line.in_body.end
    lines.text[lines.text.size - 1] = if is_wrapped { words.space } else { words.paragraph_break }
  }

  lines
}

// How much of the copy has a place.
fn accounted_size(scan: Scan, places: [Place]) -> Int {
  var size = 0
  for i, line in scan.copied { size += line.words.size() * places[i].likeness().halves / 2 }
  size
}

// How each line of the first copy compares with the message that it seems to be a copy of.
fn likeness_to_source(store: Store, reading: Reading, lines: Lines) -> List<Likeness> {
  first_copy = readings.first_copy(reading.layout, reading.scan)
  var found = List.filled(first_copy.size, Likeness.unlike)
  source = reading.finding.source() else return found
  if reading.finding.choice is :lined_up(seeming)
      and seeming.fit.is_whole
      and not seeming.fit.insertions.any(added => seeming.is_below_header(added)) {
    found = first_copy.map(line => if reading.is_inserted(line) { :unlike } else { :same })
  } else {
    plain = transcripts.of_source(store.source(source))
    found = placements.find(plain, lines.first(first_copy.size), first_copy)
      .map(place => place.likeness())
  }

  for i, line in first_copy {
    if line.has_mark() { found[i] = :unlike }
  }

  found
}

// Whether the copy is of a transcript's message, and not just of the one that it seems to be of.
// The transcript has to have most of that one's lines, and to account for enough of the others.
fn is_copied(transcript: Transcript, scan: Scan, places: [Place], in_source: [Likeness]) -> Bool {
  var source_size = 0, shared_size = 0, further_size = 0, footer_size = 0
  last_marked = places.find_last_where(place => place.marks() > 0) else places.size
  is_header_quoted = (places.get(in_source.size - 1)?.marks() else 0) > 0
  for i, place in places {
    size = scan.copied[i].words.size()
    if in_source.get(i) is some(:same) { source_size += size }
    if in_source.get(i) is some(:same | :alike) and place.likeness() != :unlike {
      shared_size += size
    }

    // What's below the next header only counts if that has lost its marks too.
    is_further = if in_source.get(i) is some(likeness) {
      place.likeness().halves > likeness.halves
    } else {
      is_header_quoted and place.marks() == 0 and place.likeness() != :unlike
    }

    if is_further { further_size += size }
    if is_further and i > last_marked and place.likeness() == :same { footer_size += size }
  }

  // The same footer may be added to any copy, so that isn't convincing by itself.
  own_size = transcript.stretches(Span { start: 0, end: transcript.text.size })
    .sum(stretch => if stretch.marks == 0 { stretch.span.size() } else { 0 })
  2 * shared_size >= source_size
    and (2 * further_size > own_size or further_size - footer_size >= convincing_size)
}

// Just the words that have marks, in a copy and in a transcript. `joints` has each position in
// `copied` at which the copy has a line with none.
data Marked { copied: List<u8> = [], joints: List<Int> = [], wanted: List<u8> = [] }

fn Marked.of(scan: Scan, transcript: Transcript) -> Marked {
  var marked = Marked {}
  for line in scan.copied {
    if line.has_mark() {
      marked.copied.extend(scan.words_of(line))
    } else if marked.joints.last() != marked.copied.size {
      marked.joints.push(marked.copied.size)
    }
  }

  for stretch in transcript.stretches(Span { start: 0, end: transcript.text.size }) {
    if stretch.marks > 0 {
      marked.wanted.extend(transcript.text[stretch.span.start..stretch.span.end])
    }
  }

  marked
}

fn Marked.is_whole(self) -> Bool { words.are_same(@copied, @wanted) }

// The joints at which the marked words carry straight on. No line there has lost its marks, however
// like a quoted one it is.
fn Marked.unbroken(self) -> Set<Int> {
  if @copied.is_empty() { return Set() }
  shared = runs.find(Store.of([@wanted[..]]), @copied)

  // A run may cross a joint by a word or two by chance, if any words are missing.
  margin = if words.count(@copied) == words.count(@wanted) { 1 } else { fingerprints.window_words }
  Set.of(@joints.filter(at => {
    first = shared.partition_point(run => run.end < at)
    [run] = shared[first..shared.partition_point(run => run.start <= at)] else return false
    (run.size() >= convincing_size or run.size() == @wanted.size)
      and (run.start < words.step_back(@copied, at, margin - 1)
        or (run.start, run.source_start) == (0, 0))
      and (words.step_forward(@copied, at, margin - 1) < run.end
        or (run.end, run.source_end()) == (@copied.size, @wanted.size))
  }))
}
