// Reads a report as a mediator would, and checks it against the paragraphs that were sent. It goes
// by the printed text alone, and shares no code with the program, so that one slip can't change
// both.
import ./helpers { sender }
import ./paragraphs { Paragraph, is_price_or_date, typed_in }

// What a report says about one word of the message.
pub type Fate = kept | folded | repeated | flagged

// The fate of each word of the last message. On the way, this checks that the report accounts for
// every word in order, that just the typed words are kept as typed, and that each reference and
// each source names a message whose sender typed those very words. A shortened flag is looked up in
// the report that it names, and read from there.
pub fn read_report(reports: [Text], messages: [List<Paragraph>]) -> List<Fate> {
  (earlier, last) = (messages[..messages.size - 1], messages[messages.size - 1])
  words = last.flat_map(paragraph => paragraph.words)
  lines = reports[reports.size - 1].lines()
  var found = List<Fate>()
  for i, line in lines {
    if line.starts_with("! ") and line.contains(", as in #") {
      flag = flag_behind(line, reports[..earlier.size], words[found.size..])
      check_comparison(earlier[index_of(flag.name)], flag.quoted_line, flag.source_line)
      found.grow_by(flag.words().size, :flagged)
      continue
    }

    if (line.strip_prefix("! differs from ") else line.strip_prefix("~ cuts a sentence of "))
        is some(name) {
      check_comparison(earlier[index_of(name)], lines[i + 1], lines[i + 2])
    }

    (fate, covered) = read_line(line, words[found.size..]) else continue
    expect words[found.size..].first_items(covered.size) == covered
    if line.strip_prefix("= ") is some(name) { expect wrote(earlier[index_of(name)], covered) }
    if fate == :folded and line[2..].cut(':') is (name, some(preview)) {
      expect words_of(preview) == expected_preview(earlier[index_of(name)], covered)
    }

    found.grow_by(covered.size, fate)
  }

  expect found.map(fate => fate == :kept)
    == last.flat_map(paragraph => paragraph.words.map(_ => paragraph.depth == 0))
  found
}

// The words of the message that a line of the report stands for, if any.
fn read_line(line: Str, upcoming: [Text]) -> (Fate, List<Text>)? {
  if line.starts_with("  ") or line.starts_with("*   ") { return (:kept, words_of(line[1..])) }
  for margin in ["!   quoted:", "~   quoted:", "?   "] {
    if line.strip_prefix(margin) is some(text) { return (:flagged, words_of(text)) }
  }

  (label, some(text)) = (try line.strip_prefix("= ")).cut(':') else panic("a reference has no text")
  count = label.cut(',').1 else return (:repeated, words_of(text))
  (:folded, upcoming[..try words_of(count)[0].to_int()])
}

// The index of the message that's named at the start of a text such as "#2 P2, 7 words".
fn index_of(name: Str) -> Int {
  [tag, author, ..] = name.words().list() else panic("a name is missing")
  number = tag.trim_prefix("#").to_int() else panic("a name has no number")
  expect author.trim_end_chars(ascii_set(",:")) == sender(number)
  number - 1
}

fn wrote(message: [Paragraph], words: [Text]) -> Bool {
  typed = typed_in(message).flat_map(paragraph => paragraph.words)
  " {typed.join(" ")} ".contains(" {words.join(" ")} ")
}

// The source line has the message's own words, and all that differs from them is in brackets.
fn check_comparison(message: [Paragraph], quoted_line: Str, source_line: Str) {
  quoted = quoted_line[1..].strip_prefix("   quoted:") else panic("a flag has no quoted line")
  source = source_line[1..].strip_prefix("   source:") else panic("a flag has no source line")
  expect source.split_text("…").all(part => wrote(message, words_of(part)))
  expect unbracketed_words(quoted) == unbracketed_words(source)
}

// A reference shows three words at each end, and each figure with a word on each side, unless it's
// to all of a long message.
fn expected_preview(message: [Paragraph], covered: [Text]) -> List<Text> {
  is_whole = covered.size == typed_in(message).sum(paragraph => paragraph.words.size)
  has_figures = not is_whole or covered.join(" ").size < 200
  var preview = List<Text>()
  for i, word in covered {
    is_near_figure = covered[max(i - 1, 0)..min(i + 2, covered.size)].any(
      near => is_price_or_date(near) or near[0].is_digit()
    )
    is_at_end = covered.size <= 7 or i < 3 or i >= covered.size - 3
    if is_at_end or (has_figures and is_near_figure) {
      preview.push(word)
    } else if preview[preview.size - 1] != "…" {
      preview.push("…")
    }
  }

  preview
}

// A `!` flag that's printed in full.
pub data Flag { name: Text, quoted_line: Text, source_line: Text }

pub fn flags_in(report: Str) -> List<Flag> {
  lines = report.lines()
  var found = List<Flag>()
  for i, line in lines {
    if not line.starts_with("!   quoted:") { continue }
    name = lines[i - 1].trim_prefix("! differs from ")
    found.push(Flag { name, quoted_line: line, source_line: lines[i + 1] })
  }

  found
}

fn Flag.words(self) -> List<Text> { words_of(@quoted_line.trim_prefix("!   quoted:")) }

fn Flag.shortened(self, first: Int) -> Text {
  "! differs from {@name}, as in #{first}, {@words().size.with_noun("word", "words")}: "
    + "{bracketed_parts(@quoted_line)} for {bracketed_parts(@source_line)}"
}

// The first earlier flag that a shortened one stands for. It has to have the words that are next in
// the message, and no changed figure.
fn flag_behind(line: Str, earlier: [Text], upcoming: [Text]) -> Flag {
  expect not words_of(line.cut(':').1 else "").any(word => is_price_or_date(word))
  for i, report in earlier {
    for flag in flags_in(report) {
      if flag.shortened(i + 1) == line and upcoming.first_items(flag.words().size) == flag.words() {
        expect not earlier[..i].any(other => flags_in(other).has(flag))
        return flag
      }
    }
  }

  panic("the message that's named has no such flag")
}

pub fn words_of(text: Str) -> List<Text> {
  text.replace("[[", "").replace("]]", "").words().map(word => "{word}")
}

fn unbracketed_words(text: Str) -> List<Text> {
  text.split_text("]]").flat_map(part => words_of(part.cut_text("[[").0))
}

pub fn bracketed_parts(line: Str) -> Text {
  parts = line.split_text("[[").list()[1..].map(part => "[[{part.cut_text("]]").0}]]")
  if parts.is_empty() { "nothing" } else { parts.join(" ") }
}
