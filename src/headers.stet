// Finds the headers that Outlook puts above the messages that it copies. Only their shape counts,
// since a party can make one say anything.
import ./words { Span }

const indentation = ascii_set_where(c => words.is_separator(c) and c != '\n')

// Each header is whole lines, from the one with `From:` through the next blank one.
pub fn find(body: [u8]) -> List<Span> {
  var found = List<Span>(), at = 0
  while body[at..].find_bytes("From:") is some(offset) {
    above = body[..at + offset].trim_end_chars(indentation)
    at += offset + 1
    if not (above.is_empty() or above.ends_with("\n")) { continue }

    // If these lines aren't a header, no later `From:` among them can start one.
    at = paragraph_end(body, above.size)
    if has_fields(body[above.size..at]) { found.push(Span { start: above.size, end: at }) }
  }

  found
}

// Where the next blank line ends, or else the body does.
fn paragraph_end(body: [u8], start: Size) -> Size {
  var end = start
  for line in body[start..].split('\n') {
    end = min(end + line.size + 1, body.size)
    if line.all(byte => words.is_separator(byte)) { break }
  }

  end
}

fn has_fields(lines: [u8]) -> Bool {
  (has_field(lines, "Sent:") or has_field(lines, "Date:")) and has_field(lines, "Subject:")
}

fn has_field(lines: [u8], name: Str) -> Bool {
  lines.split('\n').any(line => line.trim_start_chars(indentation).starts_with(name))
}
