// Tries the rules of NOTES.md on generated threads, by reading the report as a mediator would.
import random
import ./testing/paragraphs {
  Paragraph, new_paragraph, novel_words, pick, sample_figures, typed_in, wrapped,
}
import ./testing/quoted_threads { fates, honest_thread, like_offers, reply_to }
import ./testing/reader { last_numbered_report, numbered_reports, read_report, words_of }
import ./thread { Message, Thread }

test "an honest thread is recognized through any rewrapping" (seed: u64) {
  var rng = random.new(seed)
  messages = honest_thread(edit rng)
  expect fates(edit rng, messages).all(fate => fate is :kept | :folded)
}

test "a changed price or date is shown and flagged, even when it's quoted again" (
  seed: u64,
  is_quoted_again: Bool,
) {
  var rng = random.new(seed)
  var messages = honest_thread(edit rng)
  var forged = messages[4].filter(paragraph => paragraph.depth > 0)
  edit words = forged[rng.below(forged.size)].words
  places = List.filled_by(words.size, i => i).filter(i => sample_figures.has(words[i]))
  at = places[rng.below(places.size)]
  words[at] = pick(edit rng, sample_figures.filter(figure => figure != words[at]))
  changed = copy words
  messages[4] = forged
  if is_quoted_again { messages.push(reply_to(edit rng, messages[4])) }

  last = messages[messages.size - 1]
  index = last.find_where(paragraph => paragraph.words == changed) else panic("it wasn't quoted")
  expect fates(edit rng, messages)[last[..index].sum(paragraph => paragraph.words.size) + at]
    == :flagged
}

// Quotes the paragraphs, with a reply typed after each.
fn answer_each(edit rng: random.Rng, paragraphs: [Paragraph]) -> List<Paragraph> {
  paragraphs.flat_map(paragraph => [Paragraph { ..paragraph, depth: 1 }, new_paragraph(edit rng)])
}

test "a figure that's changed into another offer's is flagged, whatever is typed around it" (
  seed: u64,
) {
  var rng = random.new(seed), prices = copy sample_figures
  rng.shuffle(edit prices)
  offer = new_paragraph(edit rng)
  var messages: List<List<Paragraph>> = [
    like_offers(edit rng, offer, prices[..3]),
    like_offers(edit rng, offer, prices[3..]),
  ]
  first = rng.below(3)
  quoted = copy messages[rng.below(2)][2 * first..2 * (first + 1 + rng.below(3 - first))]
  messages.push(answer_each(edit rng, quoted))
  expect fates(edit rng, messages).all(fate => fate is :kept | :folded)

  // An offer may have several sentences, and all of them get the other offer's figure.
  at = offer.words.find_where(word => sample_figures.has(word)) else panic("an offer has a figure")
  places =
    List.filled_by(messages[2].size, i => i).filter(i => is_same_offer(messages[2][i], offer))
  edit words = messages[2][places[rng.below(places.size)]].words
  price = pick(edit rng, sample_figures.filter(figure => figure != words[at]))
  real = copy words
  words = real.map(word => if sample_figures.has(word) { price } else { word })
  index_among_quoted =
    quoted.find_where(paragraph => paragraph.words == real) else panic("it wasn't quoted")

  for depth in 1..=3 {
    last = copy messages[messages.size - 1]
    index =
      List.filled_by(last.size, i => i).filter(i => last[i].depth == depth)[index_among_quoted]
    found = fates(edit rng, messages)
    start = last[..index].sum(paragraph => paragraph.words.size)
    for i, word in real {
      if sample_figures.has(word) { expect found[start + i] == :flagged }
    }

    messages.push(reply_to(edit rng, last))
  }
}

fn is_same_offer(a: Paragraph, b: Paragraph) -> Bool {
  a.words.filter(word => not sample_figures.has(word))
    == b.words.filter(word => not sample_figures.has(word))
}

// One of three stock sentences, and a paragraph that's like no other.
fn bid(edit rng: random.Rng) -> List<Paragraph> {
  stock = words_of("I will send you {pick(edit rng, sample_figures[..3])} as a refund this week.")
  novel = novel_words(edit rng, 4)
  var pair = [stock, novel].map(words => Paragraph { depth: 0, words, has_blank_after: true })
  rng.shuffle(edit pair)
  pair
}

fn check_haggling(seed: u64) {
  var rng = random.new(seed)
  var messages: List<List<Paragraph>> = [bid(edit rng) + bid(edit rng)]
  for i in 0..3 {
    var reply = List<Paragraph>()
    for paragraph in messages[i] {
      reply.push(Paragraph { ..paragraph, depth: paragraph.depth + 1 })
      if rng.below(3) == 0 { reply.append(bid(edit rng)) }
    }

    messages.push(reply)
  }

  last = copy messages[3]
  places =
    List.filled_by(last.size, i => i).filter(i => last[i].depth > 0 and last[i].words[0] == "I")
  (index, at) = (places[rng.below(places.size)], 4)
  expect fates(edit rng, messages).all(fate => fate is :kept | :folded)

  messages[3][index].words[at] =
    pick(edit rng, sample_figures[..3].filter(figure => figure != last[index].words[at]))
  expect fates(edit rng, messages)[last[..index].sum(paragraph => paragraph.words.size) + at]
    == :flagged
}

test "where everyone haggles in the same words, just a changed figure is flagged" (seed: u64) {
  check_haggling(seed)
}

test "haggling that once raised false flags raises none" {
  check_haggling(each(3801091, 3236319621129099397))
}

test "where no two paragraphs are alike, quoting them in any order and again raises no flag" (
  seed: u64,
) {
  var rng = random.new(seed), reply = List<Paragraph>()
  letter = List.filled_by(6, _ => {
    count = 1 + rng.below(8)
    Paragraph { depth: 0, words: novel_words(edit rng, count), has_blank_after: true }
  })

  for _ in 0..4 {
    excerpt = letter[rng.below(letter.size)..].first_items(1 + rng.below(letter.size))
    reply.append(excerpt.map(paragraph => Paragraph { ..paragraph, depth: 1 }))
    reply.push(new_paragraph(edit rng))
  }

  expect fates(edit rng, [letter, reply]).all(fate => fate is :kept | :folded)
}

const aside = "I am away next week."

// What a party puts between two parts of a sentence, and whether that leaves them close together.
// Its size is often at a limit or just past it.
fn gap(edit rng: random.Rng) -> (Text, Bool) {
  (line_count, word_count) = ([1, 3, 10, 11][rng.below(4)], [0, 5, 80, 81][rng.below(4)])
  var lines = List.filled_by(line_count, _ => Text())
  for _ in 0..word_count {
    lines[rng.below(line_count)].add(pick(edit rng, ["no ", " no\t"]))
  }

  quotation = pick(edit rng, [">", ">", ">", ">>", "> {aside}", ">> {aside}", "> Never said."])
  if rng.below(2) == 0 { lines.insert(1 + rng.below(line_count), quotation) }
  quotes_words = lines.any(line => line.ends_with("."))
  if quotes_words { lines.push("") }
  (lines.join("\n") + "\n", line_count <= 10 and word_count <= 80 and not quotes_words)
}

test "each part of a sentence is flagged for just those sides of it that aren't quoted close by" (
  seed: u64,
) {
  var rng = random.new(seed), words = novel_words(edit rng, 12)
  has_digit = words.map(_ => rng.below(2) == 0)
  for i, edit word in words {
    if has_digit[i] { word.insert(rng.below(word.size + 1), "7") }
  }

  var body = "", expected = List<Text>(), start = 0, follows_closely = true
  while start < words.size {
    end = min(start + 1 + rng.below(6), words.size)
    part = words[start..end].join(" ")
    (between, is_close) = gap(edit rng)
    body.add("> {part}\n{between}")
    goes_on = end == words.size or (is_close and not (has_digit[end - 1] and has_digit[end]))
    before = if follows_closely { "" } else { "[[{words[..start].join(" ")}]] " }
    after = if goes_on { "" } else { " [[{words[end..].join(" ")}]]" }
    margin = if follows_closely and goes_on { "= #1 P1:" } else { "~   source:" }
    expected.push("{margin} {before}{part}{after}")
    (start, follows_closely) = (end, goes_on)
  }

  report = last_numbered_report(["{words.join(" ")}\n\n{aside}", body])
  expect report.filter(line => line.starts_with("= #1 P1:") or line.contains(" source:"))
    == expected
}

test "halves that aren't close are reported as each is alone, changed or not" (seed: u64) {
  var rng = random.new(seed), words = novel_words(edit rng, 10)
  (sentence, cut) = (words.join(" "), 1 + rng.below(9))

  // A later message may have the second half too.
  other = if rng.below(2) == 0 { aside } else { "{aside} And {words[cut..].join(" ")}" }
  if rng.below(2) == 0 { words[rng.below(words.size)] = "$5" }
  (first, second) = ("> {words[..cut].join(" ")}\n", "> {words[cut..].join(" ")}\n")
  between = pick(edit rng, ["No.\n".repeat(11), "no ".repeat(80) + "no\n", "No.\n> {aside}\nNo.\n"])
  expect last_numbered_report([sentence, other, first + between + second])
    == last_numbered_report([sentence, other, first + between])
      + last_numbered_report([sentence, other, second])
}

test "a patchwork of quotations loses no word and gets no false reference" (seed: u64) {
  var rng = random.new(seed)
  messages = honest_thread(edit rng)
  words = messages[4].flat_map(paragraph => paragraph.words)
  patchwork = List.filled_by(8, _ => Paragraph {
    depth: rng.below(3),
    words: words[rng.below(words.size)..].first_items(1 + rng.below(30)),
    has_blank_after: rng.below(3) == 0,
  })

  _ = fates(edit rng, messages + [patchwork])
}

// Quotes what a message's sender typed. Half the time, one word of each paragraph is replaced.
fn loosely_quoted(edit rng: random.Rng, message: [Paragraph]) -> List<Paragraph> {
  var quoted = typed_in(message)
  for edit paragraph in quoted {
    paragraph.depth = 1
    if rng.below(2) == 0 {
      paragraph.words[rng.below(paragraph.words.size)] = pick(edit rng, sample_figures)
    }
  }

  quoted
}

test "references and sources name the right message after the store has filled many times" (
  seed: u64,
) {
  var rng = random.new(seed), bodies = List<Text>(), messages = List<List<Paragraph>>()
  for count in 0..40 {
    var message = List.filled_by(1 + rng.below(2), _ => new_paragraph(edit rng))
    if count % 2 == 1 {
      message.append(typed_in(messages[count - 1]).map(typed => Paragraph { ..typed, depth: 1 }))
    } else {
      // The store holds about five messages, so these reach past the oldest that it has.
      for older in messages.last_items(9) { message.append(loosely_quoted(edit rng, older)) }
    }

    bodies.push(wrapped(edit rng, message))
    messages.push(message)
  }

  reports = numbered_reports(bodies, store_size: 1)
  for count in 0..reports.size {
    found = read_report(reports[..count + 1], messages[..count + 1])
    quotes_latest = count % 2 == 1
    if quotes_latest { expect found.all(fate => fate is :kept | :folded) }
  }

  printed = reports.join("")
  expect printed.contains("has been forgotten") and printed.contains("!   source:")
}

test "no jumble of words, prefixes and stray bytes causes a panic" (seed: u64, stray: u8) {
  var rng = random.new(seed), thread = Thread(1)
  for _ in 0..12 {
    var body = List<u8>()
    for _ in 0..rng.below(200) {
      body.extend(pick(edit rng, ["a ", "a ", "a ", "B! ", "B! ", "\n", "\n>", "\n>", "\n>>"]))
      if rng.below(50) == 0 { body.push(stray) }
    }

    expect thread.trim(Message { author: "A", heading: "A", body }).utf8() is not none
  }
}

// What a party might write to pass for a part of the report. Only they write "666".
const imitations: List<Text> = [
  "[[",
  "]]",
  "[",
  "]",
  `\`,
  "\u{200b}",
  "\r",
  "\u{1b}[1G",
  "\u{85}",
  "\u{2028}",
  "\u{202e}",
  "\n#666 ",
  "\n= #666 ",
  "\n! differs from #666 ",
  "\n+ #666 ",
  " ",
  " ",
  " ",
  " a ",
  " b ",
]

fn imitation(edit rng: random.Rng, size: Size) -> List<Text> {
  List.filled_by(size, _ => pick(edit rng, imitations))
}

// Whether each `[[` starts a word, and is closed at the end of one before the next.
fn has_paired_marks(line: Str) -> Bool {
  var is_open = false
  for word in line.words() {
    rest = word.trim_prefix("[[")
    if rest.size < word.size {
      if is_open { return false }
      is_open = true
    }

    if rest.ends_with("]]") {
      if not is_open { return false }
      is_open = false
    }

    inner = rest.trim_suffix("]]").replace(`\[`, "").replace(`\]`, "")
    if inner.has('[') or inner.has(']') { return false }
  }

  not is_open
}

test "no imitation of the report starts a line, makes a mark or reaches the terminal" (seed: u64) {
  var rng = random.new(seed), thread = Thread(16)
  var text = imitation(edit rng, 400)
  for number in 1..=4 {
    name = "P" + imitation(edit rng, 4).join("")
    quoted = ">" + text.join("").replace("\n", "\n>")
    body = if number == 1 { "{text.join("")}\n{quoted}" } else { quoted }
    printed = thread.trim(Message { author: name, heading: name, notes: [name], body: body.bytes })
    lines = (printed.utf8() else panic("the report isn't UTF-8")).split('\n').list()
    expect lines.count(line => line.starts_with("#")) == 1
      and lines.count(line => line.starts_with("+")) == 1
    for line in lines {
      expect line.chars.all(char => not char.is_unsafe_to_print())
      expect not line.starts_with("= #666") and not line.starts_with("! differs from #666")
      is_compared =
        line.first_bytes(11).ends_with(" quoted:") or line.first_bytes(11).ends_with(" source:")
      if is_compared { expect has_paired_marks(line) }
      if line.starts_with("?   ") or line.starts_with("~   quoted:") {
        expect not line.contains("[[") and not line.contains("]]")
      }
    }

    // The next message quotes this text with a part replaced, which may be long enough to shorten.
    start = rng.below(text.size)
    text = text[..start] + imitation(edit rng, 5) + text[start + rng.below(text.size - start)..]
  }
}

test "no jumble of words, prefixes and headers causes a panic, however it's passed on" (seed: u64) {
  pass_on_jumble(seed, ["a ", "a ", "b c d ", "B! ", "B! ", "\n", "\n", "\n\n"])
}

test "no jumble of lists causes a panic, however it's passed on" (seed: u64) {
  pass_on_jumble(seed, [
    "a ", "b c d ", "B! ", "- ", "\n- ", "\n- ", "\n1. ", "\n2. ", "\n", "\n\n",
  ])
}

test "no jumble of \"On … wrote:\" lines, prices and lost marks causes a panic" (seed: u64) {
  typed: List<Text> = [
    "a ", "b c d ", "B! ", "$5 ", "\n", "\n\n", "\n>On ", "\n>>On b c ", "wrote:\n>\n", "wrote:\n",
  ]
  pass_on_jumble(seed, typed, loses_marks: true)
}

fn pass_on_jumble(seed: u64, typed: List<Text>, loses_marks: Bool = false) {
  var rng = random.new(seed), thread = Thread(1 + rng.below(3)), parts = List<Text>()
  header = "\nFrom:\nDate:\nSubject:\n\n"
  jumble: List<Text> = typed + ["\n>", "\nC!\n", header]
  for _ in 0..12 {
    for _ in 0..rng.below(4) {
      parts.insert(rng.below(parts.size + 1), pick(edit rng, jumble))
    }

    if rng.below(4) == 0 and parts.size > 0 { _ = parts.remove(rng.below(parts.size)) }
    if rng.below(3) == 0 {
      parts = ["\n>"] + parts.map(part => part.replace("\n", "\n>"))
    } else {
      if loses_marks {
        odds = 1 + rng.below(3)
        for edit part in parts {
          if rng.below(odds) == 0 { part = part.replace(">", "") }
        }
      }

      parts.insert(0, header)
    }

    for _ in 0..rng.below(12) { parts.insert(0, pick(edit rng, typed)) }
    expect thread.trim(Message { author: "A", heading: "A", body: parts.join("").bytes }).utf8()
      is not none
  }
}
