// Trims a thread one message at a time. All that's kept between messages is the store, the
// outlines that point into it, and the latest transcripts and flags.
import ./additions
import ./content
import ./flags { Flags }
import ./folding
import ./headers
import ./layouts { Layout }
import ./markers
import ./outlines { Outlines }
import ./pieces
import ./printable { escaped }
import ./regions
import ./report
import ./scanner
import ./store { Entry, Kibibytes, Source, Store }
import ./transcripts { Transcripts }
import ./wording
import ./words

pub data Message {
  author: Text,  // The name that references use.
  heading: Text,
  notes: List<Text> = [],  // What the reader should know that isn't in the body.
  body: List<u8>,
}

pub type Thread {
  store: Store,
  outlines: Outlines,
  transcripts: Transcripts,
  flags: Flags,
  message_count: Size = 0,
  history: ProofOnly<List<Message>> = proof_only([]),
  layouts: ProofOnly<List<Layout>> = proof_only([]),
}
  claim @history.size == @message_count and @layouts.size == @message_count
  claim @flags.reports.size == @message_count

  // However much has been forgotten, each source has the number, the sender and the words of one
  // message. Only the first message's quotations are ever a source.
  claim every id in 0..@store.source_count() { is_from(@history, @layouts, @store.entry(id)) }

spec fn is_from(history: [Message], layouts: [Layout], entry: Entry) -> Bool {
  message = history.get(entry.message - 1) else return false
  layout = layouts.get(entry.message - 1) else return false
  lines = content.lines_from(message.body.trim_end(), layout, 0)
  entry.author == message.author.bytes
    and content.spaced(entry.text) == content.words_in(lines, quoted: entry.is_secondhand)
    and (entry.message == 1 or not entry.is_secondhand)
}

pub fn Thread.new(store_size: Kibibytes) -> Thread {
  Thread {
    store: Store(store_size),
    outlines: Outlines(store_size),
    transcripts: Transcripts(store_size),
    flags: Flags(store_size),
  }
}

// Returns what to print for the thread's next message.
pub fn Thread.trim(edit self, message: Message) -> List<u8> {
  claim @history == old @history + [message]
  claim @store.capacity() == (old @store).capacity()
  claim @transcripts.capacity == old @transcripts.capacity
  claim @flags.reports == old @flags.reports + [result]
    and @flags.batch_size == old @flags.batch_size

  // The pieces have all that the message says, and are right about what the store has.
  spec said = message.body.trim_end()
  spec laid_out = additions.layout_of(old @store, old @outlines, old @transcripts, said)
  spec scanned = scanner.scan(said, laid_out)
  spec shown =
    folding.pieces_of(old @store, said, scanned, regions.trace(old @store, old @outlines, scanned))
  claim pieces.content_of(shown) == content.of_body(said, laid_out)
  claim @layouts == old @layouts + [laid_out] and laid_out.headers == headers.find(said)
  claim every piece in shown { piece.is_sound(old @store) }

  // They're printed in order between the heading and the notes.
  spec above = heading_line(old @message_count + 1, message.heading)
  spec below = note_lines(message.notes)
  claim result.starts_with(above)
    and result.ends_with(below)
    and above.size + below.size <= result.size
    and wording.shows_all(
      result[above.size..result.size - below.size],
      old @store,
      old @flags.reports,
      shown,
    )

  @message_count += 1
  @history = proof_only(@history + [message])
  var out = List<u8>()
  if @message_count > 1 { out.push('\n') }
  report.add_line(edit out, "#{@message_count} ", message.heading)

  body = message.body.trim_end()
  layout = additions.layout_of(@store, @outlines, @transcripts, body)
  @layouts = proof_only(@layouts + [layout])
  scan = scanner.scan(body, layout)
  traced = regions.trace(@store, @outlines, scan)
  found = folding.pieces_of(@store, body, scan, traced)
  new_flags = report.add_pieces(edit out, @store, @flags, found)
  add_notes(edit out, message.notes)
  @flags.remember(@message_count, out, new_flags)

  if not layout.headers.is_empty() or not traced.levels.is_empty() {
    @outlines.remember(outlines.of(@message_count, @store, layout, scan, traced, found))
  }

  own_text = markers.with_items(scan.typed.text(), scan.typed_markers)
  if transcripts.of(@message_count, scan, own_text, found) is some(transcript) {
    @transcripts.remember(transcript)
  }

  // Quoted words aren't remembered as a source, or a misquotation would pass as soon as it was
  // quoted again. The first message's are, since they can't be a changed copy of anything in the
  // thread.
  has_marks = not scan.levels_above_copy().is_empty()
  typed = Source { message: @message_count, author: message.author, has_marks, text: own_text }
  if @message_count == 1 {
    quoted = markers.with_items(scan.quoted.text(), scan.quoted_markers)
    text = quoted.replace([words.depth_change], [words.space])
    @store.remember(Source { ..typed, is_secondhand: true, text })
  }

  @store.remember(typed)
  out
}

fn add_notes(edit out: List<u8>, notes: [Text]) {
  claim out == old out + note_lines(notes)

  for note in notes { report.add_line(edit out, "+ ", note) }
}

spec fn heading_line(number: Int, heading: Str) -> [u8] {
  start = if number > 1 { "\n#" } else { "#" }
  start.bytes + signed_decimal(number) + " " + escaped(heading, in_words: false) + "\n"
}

spec fn note_lines(notes: [Text]) -> [u8] {
  notes.flat_map(note => "+ ".bytes + escaped(note, in_words: false) + "\n")
}
