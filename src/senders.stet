// Names an e-mail's sender. The sender writes the From field and every reference repeats the name,
// so a name is kept short, and has none of the report's punctuation.
import unicode
import extra/mime

const max_display_size = 64
const max_address_size = 254  // The longest that SMTP allows.

// There's a note with the From fields in full if the name leaves some of them out.
pub data Sender { name: Text, note: Text? }

pub fn of(headers: mime.Headers) -> Sender {
  fields = headers.get_all("from")
  name = name_in(fields) else "(no sender)"
  given = fields.map(field => mime.decode_header_text(field)).join(", ")
  is_whole = given.is_empty() or without_syntax(given) == without_syntax(name)
  Sender { name, note: if is_whole { none } else { "the sender is given as: {given}" } }
}

fn name_in(fields: [List<u8>]) -> Text? {
  mailboxes = mime.parse_mailboxes_lossy(try fields.first())
  mailbox = try mailboxes.first()
  words = keeping(mailbox.name, ".-'’&_", or_else: ' ')
  display = shortened(words.words().list().join(" "), max_display_size)

  // If a character were dropped, what's left might be someone else's address.
  address = shortened(keeping(mailbox.address, ".-'&_+@ ", or_else: '?'), max_address_size)
  if not display.is_empty() { return "{display} <{address}>" }
  if address.is_empty() { none } else { address }
}

// Replaces all but letters, their accents, digits and the given punctuation.
fn keeping(text: Str, punctuation: Str, or_else: Char) -> Text {
  var kept = ""
  for char in text.chars {
    is_kept = unicode.is_letter(char)
      or unicode.category(char) is :nonspacing_mark | :spacing_mark | :decimal_number
      or punctuation.chars.any(allowed => allowed == char)
    kept.push_char(if is_kept { char } else { or_else })
  }

  kept
}

fn shortened(text: Str, max_size: Size) -> Text {
  if text.size <= max_size { text } else { "{text.first_bytes(max_size)}…" }
}

fn without_syntax(text: Str) -> List<u8> {
  text.bytes.filter(byte => byte > ' ' and byte is not '"' | ',' | '<' | '>')
}
