// Reads format=flowed text (RFC 3676), which says which of its lines are quoted, and which line
// ends are only wrapping.

// `is_wrapped` means that the text carries on in the next line.
data Line { depth: Size, text: List<u8>, is_wrapped: Bool }

const blank = ascii_set_where(c => c <= ' ')

// Rewrites lines that end in LF as plain text. If `deletes_spaces`, the space at the end of a
// wrapped line was added in wrapping it, and may be inside a word.
pub fn as_plain(text: [u8], deletes_spaces: Bool) -> List<u8> {
  var lines = List<Line>()
  for bytes in text.split('\n') {
    line = read_line(bytes)
    is_joined = deletes_spaces or line.only_looks_quoted()
    if is_joined
        and edit lines.last() is some(last)
        and last.is_wrapped
        and last.depth == line.depth {
      if deletes_spaces { last.text.pop() }
      last.text.extend(line.text)
      last.is_wrapped = line.is_wrapped
    } else {
      lines.push(line)
    }
  }

  lines.map(line => line.as_plain()).join("\n")
}

fn read_line(bytes: [u8]) -> Line {
  depth = bytes.skip(0, ">")
  text = bytes[depth..].strip_prefix(" ") else bytes[depth..]
  Line { depth, text, is_wrapped: text.ends_with(" ") and text != "-- ".bytes }
}

fn Line.only_looks_quoted(self) -> Bool {
  @depth == 0 and @text.trim_start_chars(blank).starts_with(">")
}

// The scanner doesn't look for a `>` beyond a no-break space.
fn Line.as_plain(self) -> List<u8> {
  prefix = if @only_looks_quoted() { "\u{a0}" } else { ">".repeat(@depth) }
  concat([prefix, @text])
}
