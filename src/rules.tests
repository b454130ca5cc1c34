// Tries the rules of NOTES.md that belong to no one feature, on generated threads. Each feature's
// own generated tests are below its examples.
import random
import ./testing/helpers { numbered_reports }
import ./testing/paragraphs { Paragraph, new_paragraph, pick, sample_figures, typed_in, wrapped }
import ./testing/quoted_threads { fates, honest_thread, reply_to }
import ./testing/reader { read_report }
import ./thread { Message, Thread }

test "an honest thread is recognized through any rewrapping" (seed: u64) {
  var rng = random.new(seed)
  messages = honest_thread(edit rng)
  expect fates(edit rng, messages).all(fate => fate is :kept | :folded)
}

test "a changed price or date is shown and flagged, even when it's quoted again" (
  seed: u64,
  is_quoted_again: Bool,
) {
  var rng = random.new(seed)
  var messages = honest_thread(edit rng)
  var forged = messages[4].filter(paragraph => paragraph.depth > 0)
  edit words = forged[rng.below(forged.size)].words
  places = List.filled_by(words.size, i => i).filter(i => sample_figures.has(words[i]))
  at = places[rng.below(places.size)]
  words[at] = pick(edit rng, sample_figures.filter(figure => figure != words[at]))
  changed = copy words
  messages[4] = forged
  if is_quoted_again { messages.push(reply_to(edit rng, messages[4])) }

  last = messages[messages.size - 1]
  index = last.find_where(paragraph => paragraph.words == changed) else panic("it wasn't quoted")
  expect fates(edit rng, messages)[last[..index].sum(paragraph => paragraph.words.size) + at]
    == :flagged
}

test "a patchwork of quotations loses no word and gets no false reference" (seed: u64) {
  var rng = random.new(seed)
  messages = honest_thread(edit rng)
  words = messages[4].flat_map(paragraph => paragraph.words)
  patchwork = List.filled_by(8, _ => Paragraph {
    depth: rng.below(3),
    words: words[rng.below(words.size)..].first_items(1 + rng.below(30)),
    has_blank_after: rng.below(3) == 0,
  })

  _ = fates(edit rng, messages + [patchwork])
}

// Quotes what a message's sender typed. Half the time, one word of each paragraph is replaced.
fn loosely_quoted(edit rng: random.Rng, message: [Paragraph]) -> List<Paragraph> {
  var quoted = typed_in(message)
  for edit paragraph in quoted {
    paragraph.depth = 1
    if rng.below(2) == 0 {
      paragraph.words[rng.below(paragraph.words.size)] = pick(edit rng, sample_figures)
    }
  }

  quoted
}

test "references and sources name the right message after the store has filled many times" (
  seed: u64,
) {
  var rng = random.new(seed), bodies = List<Text>(), messages = List<List<Paragraph>>()
  for count in 0..40 {
    var message = List.filled_by(1 + rng.below(2), _ => new_paragraph(edit rng))
    if count % 2 == 1 {
      message.append(typed_in(messages[count - 1]).map(typed => Paragraph { ..typed, depth: 1 }))
    } else {
      // The store holds about five messages, so these reach past the oldest that it has.
      for older in messages.last_items(9) { message.append(loosely_quoted(edit rng, older)) }
    }

    bodies.push(wrapped(edit rng, message))
    messages.push(message)
  }

  reports = numbered_reports(bodies, store_size: 1)
  for count in 0..reports.size {
    found = read_report(reports[..count + 1], messages[..count + 1])
    quotes_latest = count % 2 == 1
    if quotes_latest { expect found.all(fate => fate is :kept | :folded) }
  }

  printed = reports.join("")
  expect printed.contains("has been forgotten") and printed.contains("!   source:")
}

// What a party might write to pass for a part of the report. Only they write "666".
const imitations: List<Text> = [
  "[[",
  "]]",
  "[",
  "]",
  `\`,
  "\u{200b}",
  "\r",
  "\u{1b}[1G",
  "\u{85}",
  "\u{2028}",
  "\u{202e}",
  "\n#666 ",
  "\n= #666 ",
  "\n! differs from #666 ",
  "\n+ #666 ",
  " ",
  " ",
  " ",
  " a ",
  " b ",
]

fn imitation(edit rng: random.Rng, size: Size) -> List<Text> {
  List.filled_by(size, _ => pick(edit rng, imitations))
}

// Whether each `[[` starts a word, and is closed at the end of one before the next.
fn has_paired_brackets(line: Str) -> Bool {
  var is_open = false
  for word in line.words() {
    rest = word.trim_prefix("[[")
    if rest.size < word.size {
      if is_open { return false }
      is_open = true
    }

    if rest.ends_with("]]") {
      if not is_open { return false }
      is_open = false
    }

    inner = rest.trim_suffix("]]").replace(`\[`, "").replace(`\]`, "")
    if inner.has('[') or inner.has(']') { return false }
  }

  not is_open
}

test "no imitation of the report starts a line, makes brackets or reaches the terminal" (
  seed: u64,
) {
  var rng = random.new(seed), thread = Thread(16)
  var text = imitation(edit rng, 400)
  for number in 1..=4 {
    name = "P" + imitation(edit rng, 4).join("")
    quoted = ">" + text.join("").replace("\n", "\n>")
    body = if number == 1 { "{text.join("")}\n{quoted}" } else { quoted }
    printed = thread.trim(Message { author: name, heading: name, notes: [name], body: body.bytes })
    lines = (printed.utf8() else panic("the report isn't UTF-8")).split('\n').list()
    expect lines.count(line => line.starts_with("#")) == 1
      and lines.count(line => line.starts_with("+")) == 1
    for line in lines {
      expect line.chars.all(char => not char.is_unsafe_to_print())
      expect not line.starts_with("= #666") and not line.starts_with("! differs from #666")
      is_compared =
        line.first_bytes(11).ends_with(" quoted:") or line.first_bytes(11).ends_with(" source:")
      if is_compared { expect has_paired_brackets(line) }
      if line.starts_with("?   ") or line.starts_with("~   quoted:") {
        expect not line.contains("[[") and not line.contains("]]")
      }
    }

    // The next message quotes this text with a part replaced, which may be long enough to shorten.
    start = rng.below(text.size)
    text = text[..start] + imitation(edit rng, 5) + text[start + rng.below(text.size - start)..]
  }
}

test "no jumble of words, prefixes and stray bytes causes a panic" (seed: u64, stray: u8) {
  var rng = random.new(seed), thread = Thread(1)
  for _ in 0..12 {
    var body = List<u8>()
    for _ in 0..rng.below(200) {
      body.extend(pick(edit rng, ["a ", "a ", "a ", "B! ", "B! ", "\n", "\n>", "\n>", "\n>>"]))
      if rng.below(50) == 0 { body.push(stray) }
    }

    expect thread.trim(Message { author: "A", heading: "A", body }).utf8() is not none
  }
}

test "no jumble of words, prefixes and headers causes a panic, however it's passed on" (seed: u64) {
  pass_on_jumble(seed, ["a ", "a ", "b c d ", "B! ", "B! ", "\n", "\n", "\n\n"])
}

test "no jumble of lists causes a panic, however it's passed on" (seed: u64) {
  pass_on_jumble(seed, [
    "a ", "b c d ", "B! ", "- ", "\n- ", "\n- ", "\n1. ", "\n2. ", "\n", "\n\n",
  ])
}

test "no jumble of \"On … wrote:\" lines, prices and lost marks causes a panic" (seed: u64) {
  typed: List<Text> = [
    "a ", "b c d ", "B! ", "$5 ", "\n", "\n\n", "\n>On ", "\n>>On b c ", "wrote:\n>\n", "wrote:\n",
  ]
  pass_on_jumble(seed, typed, loses_marks: true)
}

fn pass_on_jumble(seed: u64, typed: List<Text>, loses_marks: Bool = false) {
  var rng = random.new(seed), thread = Thread(1 + rng.below(3)), parts = List<Text>()
  header = "\nFrom:\nDate:\nSubject:\n\n"
  jumble: List<Text> = typed + ["\n>", "\nC!\n", header]
  for _ in 0..12 {
    for _ in 0..rng.below(4) {
      parts.insert(rng.below(parts.size + 1), pick(edit rng, jumble))
    }

    if rng.below(4) == 0 and parts.size > 0 { _ = parts.remove(rng.below(parts.size)) }
    if rng.below(3) == 0 {
      parts = ["\n>"] + parts.map(part => part.replace("\n", "\n>"))
    } else {
      if loses_marks {
        odds = 1 + rng.below(3)
        for edit part in parts {
          if rng.below(odds) == 0 { part = part.replace(">", "") }
        }
      }

      parts.insert(0, header)
    }

    for _ in 0..rng.below(12) { parts.insert(0, pick(edit rng, typed)) }
    expect thread.trim(Message { author: "A", heading: "A", body: parts.join("").bytes }).utf8()
      is not none
  }
}
