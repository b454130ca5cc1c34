import ./store { Kibibytes, Source, Store }
import ./thread { Message, Thread }

// A store that remembers these word texts, as messages 1, 2 and so on.
pub fn store_of(texts: [Str]) -> Store {
  var remembered = Store(16)
  for i, text in texts {
    remembered.remember(Source { message: i + 1, author: "", text })
  }

  remembered
}

// What's printed for the last of these messages, below its heading. Ann and Bob take turns.
pub fn last_report(bodies: [Str], store_size: Kibibytes = 16) -> List<Text> {
  var thread = Thread(store_size), printed = List<u8>()
  for i, body in bodies {
    author = if i % 2 == 0 { "Ann" } else { "Bob" }
    printed = thread.trim(Message { author, heading: author, body: body.bytes })
  }

  printed.lines()[if bodies.size == 1 { 1 } else { 2 }..].map(line => line.utf8_lossy())
}

pub fn flagged_in(bodies: [Str]) -> List<Text> {
  last_report(bodies).filter_map(line => line.cut_text("   quoted: ").1.map(text => "{text}"))
}
