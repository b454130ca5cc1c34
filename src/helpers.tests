import ./store { Kibibytes, Source, Store }
import ./thread { Message, Thread }

// A store that remembers these word texts, as messages 1, 2 and so on.
pub fn store_of(texts: [Str]) -> Store {
  var remembered = Store(16)
  for i, text in texts {
    remembered.remember(Source { message: i + 1, author: "", text })
  }

  remembered
}

// What's printed for the last of these messages, below its heading. Ann and Bob take turns.
pub fn last_report(bodies: [Str], store_size: Kibibytes = 16) -> List<Text> {
  var thread = Thread(store_size), printed = List<u8>()
  for i, body in bodies {
    author = if i % 2 == 0 { "Ann" } else { "Bob" }
    printed = thread.trim(Message { author, heading: author, body: body.bytes })
  }

  printed.lines()[if bodies.size == 1 { 1 } else { 2 }..].map(line => line.utf8_lossy())
}

pub fn flagged_in(bodies: [Str]) -> List<Text> {
  last_report(bodies).filter_map(line => line.cut_text("   quoted: ").1.map(text => "{text}"))
}

pub fn header(name: Str, day: Str) -> Text {
  "-----Original Message-----\nFrom: {name}\nSent: {day}\nSubject: Lamp"
}

pub fn reply(text: Str, name: Str, day: Str, copied: Str) -> Text {
  "{text}\n\n{header(name, day)}\n\n{copied}"
}

pub fn quoted(body: Str) -> Text { "> " + body.replace("\n", "\n> ") }

// Quotes a message with `>`, at so many words to a line, and with nothing else to set lines apart.
pub fn reflowed(body: Str, width: Int) -> Text {
  body.words().list().chunks(width).map(line => "> {line.join(" ")}").join("\n")
}

// Ann passes Bob's message on, in one of several ways.
pub fn passed_on(body: Str) -> Text {
  each(
    reply("Thank you.", "Bob", "Tuesday", body),
    quoted(body),
    reflowed(body, 5),
    reflowed(body, 99),
  )
}

// The last report from its first quotation on, which leaves out the sender's text and header.
pub fn on_copy(bodies: [Str]) -> List<Text> {
  lines = last_report(bodies)
  lines[lines.find_where(line => not (line.is_empty() or line.starts_with(" "))) else lines.size..]
}

// The report on Bob's copy of Ann's only message.
pub fn on_copy_of(source: Str, copied: Str) -> List<Text> {
  on_copy([source, reply("See below.", "Ann", "Monday", copied)])
}

pub fn added_in(report: [Text]) -> List<Text> {
  report.filter_map(line => line.strip_prefix("*   ").map(text => "{text}"))
}
