// Trims a thread one message at a time. All that's kept between messages is the store.
import ./pieces
import ./report
import ./scanner
import ./store { Kibibytes, Source, Store }
import ./words

pub data Message {
  author: Text,  // The name that references use.
  heading: Text,
  notes: List<Text> = [],  // What the reader should know that isn't in the body.
  body: List<u8>,
}

pub type Thread { store: Store, message_count: Size = 0 }

pub fn Thread.new(store_size: Kibibytes) -> Thread { Thread { store: Store(store_size) } }

// Returns what to print for the thread's next message.
pub fn Thread.trim(edit self, message: Message) -> List<u8> {
  @message_count += 1
  var out = List<u8>()
  if @message_count > 1 { out.push('\n') }
  report.add_line(edit out, "#{@message_count} ", message.heading)

  body = message.body.trim_end()
  scan = scanner.scan(body)
  report.add_pieces(edit out, @store, pieces.of_message(@store, body, scan))
  for note in message.notes { report.add_line(edit out, "+ ", note) }

  // Quoted words aren't remembered, or a misquotation would pass as soon as it was quoted again.
  // The first message's are, since they can't be a changed copy of anything in the thread.
  typed = Source { message: @message_count, author: message.author, text: scan.typed.text() }
  if @message_count == 1 {
    text = scan.quoted.text().replace([words.depth_change], [words.space])
    @store.remember(Source { ..typed, is_secondhand: true, text })
  }

  @store.remember(typed)
  out
}
