fn headers_in(body: Str) -> List<Text> {
  find(body).map(header => "{body[header.start..header.end]}")
}

test "a header runs from its From line through the next blank line" {
  header =
    each("From: Ann\nSent: Monday\nSubject: Lamp\n\n", "  From:\n  Subject:\nTo: Bob\n  Date:\n \n")
  expect headers_in("Hi\n-----Original Message-----\n{header}\nHello\n{header}") == [header, header]
}

test "a header needs all three fields, in just that spelling and with no `>`" {
  expect headers_in(
    each(
      "From: Leeds\nDate: 28 December\n\nSubject: Lamp\n\n",
      "From: Ann\nSubject: Lamp\n\n",
      "Sent: Monday\nFrom: Ann\nSubject: Lamp\n\n",
      "FROM: Ann\nSent: Monday\nSubject: Lamp\n\n",
      "From: Ann\nsent: Monday\nSubject: Lamp\n\n",
      "From: Ann Sent: Monday Subject: Lamp\n\n",
      "So From: Ann\nSent: Monday\nSubject: Lamp\n\n",
      "> From: Ann\n> Sent: Monday\n> Subject: Lamp\n>\n",
    )
  ) == []
}

table Line | text: Str {
  sender   | "From: Ann\n"
  indented | " \tFrom: From:\n"
  quoted   | "> From: Ann\n"
  sent     | "Sent: Monday\n"
  date     | " Date: Monday\n"
  subject  | "Subject: Lamp\n"
  blank    | "\n"
  spaces   | "  \n"
}

test "the search matches a plain version" (lines: List<Line>) {
  var expected = List<Text>(), open = List<Line>()
  for i, line in lines {
    if not open.is_empty() or line is :sender | :indented { open.push(line) }
    if line is :blank | :spaces or i == lines.size - 1 {
      if (open.has(:sent) or open.has(:date)) and open.has(:subject) {
        expected.push(open.map(field => field.text).join(""))
      }

      open.clear()
    }
  }

  expect headers_in(lines.map(line => line.text).join("")) == expected
}
