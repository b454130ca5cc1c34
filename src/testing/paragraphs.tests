// Generates the paragraphs that made-up messages consist of, and writes them out.
import random

// A paragraph, or the part of one that's between two replies. Depth 0 is the sender's own.
pub data Paragraph { depth: Int, words: List<Text>, has_blank_after: Bool }

pub fn typed_in(message: [Paragraph]) -> List<Paragraph> {
  message.filter(paragraph => paragraph.depth == 0)
}

// There are few of these, so that unrelated sentences often share runs of words.
const vocabulary: List<Text> =
  "I you will paid refund the lamp for by not it was on and to broken".words().map(word => "{word}")

pub const sample_figures: List<Text> = ["$50", "$500", "3", "30", "March", "May"]

pub fn is_price_or_date(word: Text) -> Bool {
  sample_figures.has(word) or word.starts_with("today")
}

pub fn pick(edit rng: random.Rng, choices: [Text]) -> Text { choices[rng.below(choices.size)] }

pub fn new_paragraph(edit rng: random.Rng) -> Paragraph {
  var words = List<Text>()
  for _ in 0..=rng.below(3) {
    words.push(pick(edit rng, ["I", "The", "You"]))
    for _ in 0..4 + rng.below(6) { words.push(pick(edit rng, vocabulary)) }
    words.push(pick(edit rng, sample_figures))
    words.push(pick(edit rng, ["today.", "then.", "already?"]))
  }

  Paragraph { depth: 0, words, has_blank_after: rng.below(2) == 0 }
}

// Words that are in no other paragraph.
pub fn novel_words(edit rng: random.Rng, count: Size) -> List<Text> {
  List.filled_by(count, _ => List.filled_by(8, _ => 'a' + u8(rng.below(26))).utf8_lossy())
}

// Wraps a message at a random width, with a random style of prefix.
pub fn wrapped(edit rng: random.Rng, message: [Paragraph]) -> Text {
  (words_per_line, mark) = (1 + rng.below(14), pick(edit rng, [">", "> ", " >  "]))
  var body = ""
  for paragraph in message {
    prefix = mark.repeat(paragraph.depth)
    for line in paragraph.words.chunks(words_per_line) { body.add("{prefix}{line.join(" ")}\n") }
    if paragraph.has_blank_after { body.add("{prefix}\n") }
  }

  body
}
