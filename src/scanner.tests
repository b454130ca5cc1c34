test "prefixes and wrapping are dropped, and paragraphs and depths are recorded" {
  body = "No.\r\n> I  paid\r\n>$50\n>\n> on Monday\n> > Did you?\n\nYes,\n I did"
  scanned = scan(body)
  expect scanned.typed.text() == "No.\nYes, I did\n".bytes
  expect scanned.quoted.text() == "I paid $50\non Monday\tDid you?\n".bytes
  expect scanned.blocks == [
    :typed(Span { start: 0, end: 5 }),
    :quoted(Span { start: 0, end: 30 }),
    :typed(Span { start: body.size - 12, end: body.size }),
  ]
}

table Fragment | text: Str {
  prefix       | ">"
  quoted_line  | "\n> "
  line         | "\n"
  crlf         | "\r\n"
  space        | " "
  tab          | "\t"
  word         | "€5"
  phrase       | "these words fill most of a vector"
}

test "the scanner matches a plain version" (fragments: List<Fragment>) {
  body = fragments.map(fragment => fragment.text).join("")
  var typed_lines = List<u8>(), typed_words = List<u8>(), quoted_words = List<u8>()
  for line in body.bytes.split_inclusive('\n') {
    if line.trim().starts_with(">") {
      for word in line.trim_start_chars(ascii_set("> \t")).words() {
        quoted_words.append(concat([word, " "]))
      }
    } else {
      typed_lines.extend(line)
      for word in line.words() { typed_words.append(concat([word, " "])) }
    }
  }

  scanned = scan(body)
  var in_typed_blocks = List<u8>(), in_quoted_blocks = List<u8>()
  for block in scanned.blocks {
    match block {
      :typed(span) => in_typed_blocks.extend(body.bytes[span.start..span.end])
      :quoted(span) => in_quoted_blocks.extend(scanned.quoted.text()[span.start..span.end])
    }
  }

  expect in_typed_blocks == typed_lines
  expect in_quoted_blocks.map(byte => max(byte, ' ')) == quoted_words
  expect scanned.typed.text().map(byte => max(byte, ' ')) == typed_words
}
