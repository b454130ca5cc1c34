// Tries the rules of NOTES.md on generated threads, by reading the report as a mediator would.
import random
import ./thread { Message, Thread }

// A paragraph, or the part of one that's between two replies. Depth 0 is the sender's own.
data Paragraph { depth: Int, words: List<Text>, has_blank_after: Bool }

// There are few of these, so that unrelated sentences often share runs of words.
const vocabulary: List<Text> =
  "I you will paid refund the lamp for by not it was on and to broken".words().map(word => "{word}")

const figures: List<Text> = ["$50", "$500", "3", "30", "March", "May"]

fn pick(edit rng: random.Rng, choices: [Text]) -> Text { choices[rng.below(choices.size)] }

fn new_paragraph(edit rng: random.Rng) -> Paragraph {
  var words = List<Text>()
  for _ in 0..=rng.below(3) {
    words.push(pick(edit rng, ["I", "The", "You"]))
    for _ in 0..4 + rng.below(6) { words.push(pick(edit rng, vocabulary)) }
    words.push(pick(edit rng, figures))
    words.push(pick(edit rng, ["today.", "then.", "already?"]))
  }

  Paragraph { depth: 0, words, has_blank_after: rng.below(2) == 0 }
}

// Quotes all of a message, and answers above it or below it, and sometimes between its paragraphs.
fn reply_to(edit rng: random.Rng, earlier: [Paragraph]) -> List<Paragraph> {
  var reply = List<Paragraph>()
  for paragraph in earlier {
    reply.push(Paragraph { ..paragraph, depth: paragraph.depth + 1 })
    if rng.below(6) == 0 { reply.push(new_paragraph(edit rng)) }
  }

  at = if rng.below(2) == 0 { 0 } else { reply.size }
  reply.insert(at, new_paragraph(edit rng))
  reply
}

fn honest_thread(edit rng: random.Rng) -> List<List<Paragraph>> {
  var messages = [reply_to(edit rng, [])].map(message => message)
  for i in 0..4 { messages.push(reply_to(edit rng, messages[i])) }
  messages
}

// Wraps a message at a random width, with a random style of prefix.
fn wrapped(edit rng: random.Rng, message: [Paragraph]) -> Text {
  (words_per_line, mark) = (1 + rng.below(14), pick(edit rng, [">", "> ", " >  "]))
  var body = ""
  for paragraph in message {
    prefix = mark.repeat(paragraph.depth)
    for line in paragraph.words.chunks(words_per_line) { body.add("{prefix}{line.join(" ")}\n") }
    if paragraph.has_blank_after { body.add("{prefix}\n") }
  }

  body
}

// What a report says about one word of the message.
type Fate = kept | folded | repeated | flagged

fn words_of(text: Str) -> List<Text> {
  text.replace("[[", "").replace("]]", "").words().map(word => "{word}")
}

fn wrote(message: [Paragraph], words: [Text]) -> Bool {
  typed = message.filter(paragraph => paragraph.depth == 0).flat_map(paragraph => paragraph.words)
  " {typed.join(" ")} ".contains(" {words.join(" ")} ")
}

// Trims a thread, and returns the fate of each word of its last message. On the way, this checks
// that the report accounts for every word in order, that just the typed words are kept as typed,
// and that each reference names a message whose sender typed those very words.
fn fates(edit rng: random.Rng, messages: [List<Paragraph>]) -> List<Fate> {
  var thread = Thread(16), report = List<u8>()
  for message in messages {
    report =
      thread.trim(Message { author: "A", heading: "A", body: wrapped(edit rng, message).bytes })
  }

  last = messages[messages.size - 1]
  words = last.flat_map(paragraph => paragraph.words)
  var found = List<Fate>()
  for line in report.utf8_lossy().lines() {
    (fate, covered) = read_line(line, words[found.size..]) else continue
    expect words[found.size..].first_items(covered.size) == covered
    if line.strip_prefix("= #") is some(reference) {
      number = reference.cut(' ').0.to_int() else panic("a reference has no number")
      expect number < messages.size and wrote(messages[number - 1], covered)
    }

    found.grow_by(covered.size, fate)
  }

  expect found.map(fate => fate == :kept)
    == last.flat_map(paragraph => paragraph.words.map(_ => paragraph.depth == 0))
  found
}

// The words of the message that a line of the report stands for, if any.
fn read_line(line: Str, upcoming: [Text]) -> (Fate, List<Text>)? {
  if line.starts_with("  ") { return (:kept, words_of(line)) }
  for margin in ["!   quoted:", "~   quoted:", "?   "] {
    if line.strip_prefix(margin) is some(text) { return (:flagged, words_of(text)) }
  }

  (label, text) = (try line.strip_prefix("= ")).cut(':')
  count = label.words().get(2) else return (:repeated, words_of(try text))
  (:folded, upcoming[..try count.to_int()])
}

test "an honest thread is recognized through any rewrapping" (seed: u64) {
  var rng = random.new(seed)
  messages = honest_thread(edit rng)
  expect fates(edit rng, messages).all(fate => fate is :kept | :folded)
}

test "a changed price or date is shown and flagged, even when it's quoted again" (
  seed: u64,
  is_quoted_again: Bool,
) {
  var rng = random.new(seed)
  var messages = honest_thread(edit rng)
  var forged = messages[4].filter(paragraph => paragraph.depth > 0)
  edit words = forged[rng.below(forged.size)].words
  places = List.filled_by(words.size, i => i).filter(i => figures.has(words[i]))
  at = places[rng.below(places.size)]
  words[at] = pick(edit rng, figures.filter(figure => figure != words[at]))
  changed = copy words
  messages[4] = forged
  if is_quoted_again { messages.push(reply_to(edit rng, messages[4])) }

  last = messages[messages.size - 1]
  index = last.find_where(paragraph => paragraph.words == changed) else panic("it wasn't quoted")
  expect fates(edit rng, messages)[last[..index].sum(paragraph => paragraph.words.size) + at]
    == :flagged
}

test "a patchwork of quotations loses no word and gets no false reference" (seed: u64) {
  var rng = random.new(seed)
  messages = honest_thread(edit rng)
  words = messages[4].flat_map(paragraph => paragraph.words)
  patchwork = List.filled_by(8, _ => Paragraph {
    depth: rng.below(3),
    words: words[rng.below(words.size)..].first_items(1 + rng.below(30)),
    has_blank_after: rng.below(3) == 0,
  })

  _ = fates(edit rng, messages + [patchwork])
}

test "no jumble of words, prefixes and stray bytes causes a panic" (seed: u64, stray: u8) {
  var rng = random.new(seed), thread = Thread(1)
  for _ in 0..12 {
    var body = List<u8>()
    for _ in 0..rng.below(200) {
      body.extend(pick(edit rng, ["a ", "a ", "a ", "B! ", "B! ", "\n", "\n>", "\n>", "\n>>"]))
      if rng.below(50) == 0 { body.push(stray) }
    }

    expect thread.trim(Message { author: "A", heading: "A", body }).utf8() is not none
  }
}
