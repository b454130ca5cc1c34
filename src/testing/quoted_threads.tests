// Generates threads in which every reply quotes with `>`.
import random
import ./helpers { numbered_reports }
import ./paragraphs { Paragraph, new_paragraph, sample_figures, wrapped }
import ./reader { Fate, read_report }

pub fn honest_thread(edit rng: random.Rng) -> List<List<Paragraph>> {
  var messages = [reply_to(edit rng, [])].map(message => message)
  for i in 0..4 { messages.push(reply_to(edit rng, messages[i])) }
  messages
}

// Quotes all of a message, and answers above it or below it, and sometimes between its paragraphs.
pub fn reply_to(edit rng: random.Rng, earlier: [Paragraph]) -> List<Paragraph> {
  var reply = List<Paragraph>()
  for paragraph in earlier {
    reply.push(Paragraph { ..paragraph, depth: paragraph.depth + 1 })
    if rng.below(6) == 0 { reply.push(new_paragraph(edit rng)) }
  }

  at = if rng.below(2) == 0 { 0 } else { reply.size }
  reply.insert(at, new_paragraph(edit rng))
  reply
}

// Offers that are word for word the same but for a figure, each with a paragraph that sets it
// apart. With so few figures, changing one nearly always makes another of the offers.
pub fn like_offers(edit rng: random.Rng, offer: Paragraph, prices: [Text]) -> List<Paragraph> {
  var message = List<Paragraph>()
  is_offer_first = rng.below(2) == 0
  for price in prices {
    words = offer.words.map(word => if sample_figures.has(word) { price } else { word })
    pair = [new_paragraph(edit rng), Paragraph { ..offer, words }]
    for i in 0..2 {
      message.push(Paragraph {
        ..pair[if is_offer_first { 1 - i } else { i }],
        has_blank_after: true,
      })
    }
  }

  message
}

// Trims a thread, and returns the fate of each word of its last message.
pub fn fates(edit rng: random.Rng, messages: [List<Paragraph>]) -> List<Fate> {
  read_report(numbered_reports(messages.map(message => wrapped(edit rng, message))), messages)
}
