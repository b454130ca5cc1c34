// Reads format=flowed text (RFC 3676), which says which of its lines are quoted, and which line
// ends are only wrapping. It marks a quotation that the sender pasted in as typed, so that has to
// be told by its shape.

data Line {
  depth: Size,
  pasted_depth: Size,  // How many `>` a pasted quotation has. They're still in `text`.
  text: List<u8>,
  is_wrapped: Bool,  // The text carries on in the next line.
}

const blank = ascii_set_where(c => c <= ' ')
const signature_line = "-- "

// Rewrites lines that end in LF as plain text. If `deletes_spaces`, the space at the end of a
// wrapped line was added in wrapping it, and may be inside a word.
pub fn as_plain(text: [u8], deletes_spaces: Bool) -> List<u8> {
  var lines = List<Line>()
  for bytes in text.split('\n') {
    line = read_line(bytes, deletes_spaces)
    if edit lines.last() is some(last) and last.is_wrapped and last.depth == line.depth {
      // A quotation that's wrapped after its indentation carries on nothing that was typed.
      if line.pasted_depth > 0 and last.is_blank() {
        last = line
        continue
      }

      if last.rest_in(line, deletes_spaces) is some(rest) {
        if deletes_spaces { last.text.pop() }
        last.text.extend(rest)
        last.is_wrapped = line.is_wrapped
        continue
      }
    }

    lines.push(line)
  }

  lines.map(line => line.as_plain()).join("\n")
}

fn read_line(bytes: [u8], deletes_spaces: Bool) -> Line {
  depth = bytes.skip(0, ">")
  text = bytes[depth..].strip_prefix(" ") else bytes[depth..]
  is_wrapped = text.ends_with(" ") and text != signature_line.bytes
  as_written = text[..text.size - Int(is_wrapped and deletes_spaces)]
  Line {
    depth,
    pasted_depth: if depth == 0 { pasted_depth(as_written, ends_line: not is_wrapped) } else { 0 },
    text,
    is_wrapped,
  }
}

// The marks of a pasted quotation have a space or the line's end after them, unlike that of ">$50".
fn pasted_depth(text: [u8], ends_line: Bool) -> Size {
  unindented = text.trim_start_chars(blank)
  marks = unindented.skip(0, ">")
  is_pasted = if unindented.get(marks) is some(next) { next == ' ' } else { ends_line }
  if is_pasted { marks } else { 0 }
}

// What to join to a wrapped line from the next one, unless that's to stay a line of its own.
fn Line.rest_in(self, next: Line, deletes_spaces: Bool) -> [u8]? {
  from next

  if @pasted_depth == 0 {
    if deletes_spaces or next.has_typed_mark() { return next.text }
  } else if not next.has_typed_mark() {
    if not next.text.is_empty() and next.text != signature_line.bytes { return next.text }
  } else if deletes_spaces and next.pasted_depth == @pasted_depth {
    return next.text.trim_start_chars(blank).cut(' ').1
  }

  none
}

// This is asked as a line grows, so it looks at as little of the text as it can.
fn Line.is_blank(self) -> Bool {
  @pasted_depth == 0 and @text.trim_end_chars(blank).is_empty()
}

// Whether it begins with a `>` that the mail program didn't add.
fn Line.has_typed_mark(self) -> Bool {
  @depth == 0 and @text.trim_start_chars(blank).starts_with(">")
}

// The scanner doesn't look for a `>` beyond a no-break space. A line may have been wrapped among
// its marks, so this goes by all of its text.
fn Line.as_plain(self) -> List<u8> {
  only_looks_quoted = @has_typed_mark() and pasted_depth(@text, ends_line: true) == 0
  prefix = if only_looks_quoted { "\u{a0}" } else { ">".repeat(@depth) }
  concat([prefix, @text])
}
