// What most tests need: ways to write a reply, and to get the report on a thread.
import ../store { Kibibytes, Source, Store }
import ../thread { Message, Thread }

// A store that remembers these word texts, as messages 1, 2 and so on.
pub fn store_of(texts: [Str]) -> Store {
  var remembered = Store(16)
  for i, text in texts {
    remembered.remember(Source { message: i + 1, author: "", text })
  }

  remembered
}

pub fn message_from(author: Str, body: Str) -> Message {
  Message { author, heading: author, body: body.bytes }
}

// What's printed for each message of a thread.
pub fn reports_on(messages: [Message], store_size: Kibibytes = 16) -> List<Text> {
  var thread = Thread(store_size)
  messages.map(message => thread.trim(message).utf8_lossy())
}

// The lines of the last report that are below its heading.
pub fn last_lines(reports: [Text]) -> List<Text> {
  reports[reports.size - 1].trim_prefix("\n").lines()[1..].map(line => "{line}")
}

// What's printed for the last of these messages, below its heading. Ann and Bob take turns.
pub fn last_report(bodies: [Str], store_size: Kibibytes = 16) -> List<Text> {
  messages = List.filled_by(bodies.size, i => message_from(["Ann", "Bob"][i % 2], bodies[i]))
  last_lines(reports_on(messages, store_size))
}

pub fn flagged_in(bodies: [Str]) -> List<Text> {
  last_report(bodies).filter_map(line => line.cut_text("   quoted: ").1.map(text => "{text}"))
}

pub fn header(name: Str, day: Str) -> Text {
  "-----Original Message-----\nFrom: {name}\nSent: {day}\nSubject: Lamp"
}

pub fn reply(text: Str, name: Str, day: Str, copied: Str) -> Text {
  "{text}\n\n{header(name, day)}\n\n{copied}"
}

pub fn quoted(body: Str) -> Text { "> " + body.replace("\n", "\n> ") }

// Quotes a message with `>`, at so many words to a line, and with nothing else to set lines apart.
pub fn reflowed(body: Str, width: Int) -> Text {
  body.words().list().chunks(width).map(line => "> {line.join(" ")}").join("\n")
}

// Quotes each of the lines, with a reply typed between each two.
pub fn answering(lines: [Str]) -> Text { lines.map(line => "> {line}").join("\nAgreed.\n") }

// Ann passes Bob's message on, in one of several ways.
pub fn passed_on(body: Str) -> Text {
  each(
    reply("Thank you.", "Bob", "Tuesday", body),
    quoted(body),
    reflowed(body, 5),
    reflowed(body, 99),
  )
}

// The last report from its first quotation on, which leaves out the sender's text and header.
pub fn on_copy(bodies: [Str]) -> List<Text> {
  lines = last_report(bodies)
  lines[lines.find_where(line => not (line.is_empty() or line.starts_with(" "))) else lines.size..]
}

// The report on Bob's copy of Ann's only message.
pub fn on_copy_of(source: Str, copied: Str) -> List<Text> {
  on_copy([source, reply("See below.", "Ann", "Monday", copied)])
}

pub fn added_in(report: [Text]) -> List<Text> {
  report.filter_map(line => line.strip_prefix("*   ").map(text => "{text}"))
}

// Each message has its own sender, so that a reference can't name the right one by chance.
pub fn sender(number: Int) -> Text { "P{number}" }

// What's printed for each of these messages, which are from P1, P2 and so on.
pub fn numbered_reports(bodies: [Text], store_size: Kibibytes = 16) -> List<Text> {
  reports_on(List.filled_by(bodies.size, i => message_from(sender(i + 1), bodies[i])), store_size)
}

// The same for just the last, below its heading.
pub fn last_numbered_report(bodies: [Text]) -> List<Text> { last_lines(numbered_reports(bodies)) }
