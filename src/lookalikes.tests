// Tries quotations that were changed into other words of the thread.
import random
import ./testing/helpers { answering, flagged_in, last_report }
import ./testing/paragraphs { Paragraph, new_paragraph, novel_words, pick, sample_figures }
import ./testing/quoted_threads { fates, like_offers, reply_to }
import ./testing/reader { words_of }

const if_returned = "If you return the lamp:"
const if_kept = "If you keep the lamp:"
const large_refund = "I will send you $120 as a refund this week."
const small_refund = "I will send you $40 as a refund this week."
const offers: Text = [if_returned, large_refund, if_kept, small_refund].join("\n\n")

const raised = "I will send you [[$120]] as a refund this week."

test "a price that's changed into another of the thread's is flagged across a reply" {
  forged = answering([if_kept, large_refund])
  expect last_report([offers, forged]) == [
    "= #1 Ann, 5 words: If you keep the lamp:",
    "  Agreed.",
    "! differs from #1 Ann",
    "!   quoted: I will send you [[$120]] as a refund this week.",
    "!   source: I will send you [[$40]] as a refund this week.",
    "!   note: the quoted words do appear elsewhere, in #1 Ann",
  ]

  expect flagged_in([offers, forged, "> " + forged.replace("\n", "\n> ")]) == [raised]
}

test "a lookalike is flagged whichever way the prices were swapped" {
  lowered = "I will send you [[$40]] as a refund this week."
  expect flagged_in([offers, answering([if_returned, small_refund])]) == [lowered]
  expect flagged_in([offers, answering([if_returned, large_refund, if_kept, large_refund])])
    == [raised]
  expect flagged_in([offers, answering([if_returned, small_refund, if_kept, small_refund])])
    == [lowered]
  expect flagged_in([offers, answering([if_returned, small_refund, if_kept, large_refund])])
    == [lowered, raised]
}

test "a lookalike is flagged though its own neighbor or the true price is quoted too" {
  expect flagged_in([offers, answering([if_returned, if_kept, large_refund])]) == [raised]
  expect flagged_in([offers, answering([if_kept, large_refund, small_refund])]) == [raised]
}

test "a lookalike may be from another message, before its neighbor or past a sentence that was trimmed" {
  forged = answering([if_kept, large_refund])
  expect flagged_in([large_refund, "{if_kept}\n\n{small_refund}", forged]) == [raised]
  expect flagged_in([offers.replace(if_kept, "{if_kept}\n\nThat's fine. Enjoy it."), forged])
    == [raised]
  prices_first = [large_refund, if_returned, small_refund, if_kept].join("\n\n")
  expect flagged_in([prices_first, answering([large_refund, if_kept])]) == [raised]
}

test "a lookalike is flagged though it or its neighbor is cut or retouched" {
  expect flagged_in([
    offers,
    answering([if_kept, "I will send you $120", "as a refund this week."]),
  ]) == ["I will send you [[$120]]"]
  neighbor = each("If you keep the", "If you keep the lamp,")
  expect flagged_in([offers, answering([neighbor, large_refund])]).has(raised)
}

test "a lookalike may be short, or have its figure in words" {
  (real, other) = each(
    ("$40", "$120"),
    ("By Friday.", "By Monday."),
    ("I pay ten pounds.", "I pay ninety pounds."),
    ("I pay €1 500", "I pay €1"),
  )
  source = [if_returned, other, if_kept, real].join("\n\n")
  expect flagged_in([source, answering([if_kept, other])])
    .any(line => line.replace("[[", "").replace("]]", "") == other)
}

test "honest answers to offers that look alike aren't flagged" {
  lines: List<List<Str>> = [
    [large_refund],
    [if_kept, small_refund],
    [if_returned, large_refund],
    [if_returned, if_kept],
    [large_refund, small_refund],
    [small_refund, large_refund],
    [if_returned, if_kept, small_refund],
    [if_returned, large_refund, if_kept, small_refund],
    [if_kept, small_refund, if_returned, large_refund],
  ]

  expect flagged_in([offers, answering(lines[each(0..lines.size)])]) == []
}

test "a lookalike is flagged at another depth, or many replies away from its neighbor" {
  expect flagged_in([offers, "> {if_kept}\nI'll keep it.\n>> {large_refund}"]) == [raised]

  remarks = List.filled_by(30, i => "Remark number {i} is here.")
  between = List.filled_by(30, i => "{">".repeat(30 - i)} {remarks[i]}\n").join("")
  bodies =
    [offers] + remarks + ["{">".repeat(31)} {if_kept}\n{between}{">".repeat(31)} {large_refund}"]
  expect flagged_in(bodies.map(body => body[..])) == [raised]
}

test "a counteroffer that's changed into the offer just above it is flagged" {
  counter =
    "> {if_returned}\n{small_refund}\n> {large_refund}\n>\n> {if_kept}\nThat's my last word."
  honest = "> " + counter.replace("\n", "\n> ")
  first = [if_returned, large_refund, if_kept].join("\n\n")
  expect flagged_in([first, counter, honest]) == []
  expect flagged_in([first, counter, honest.replace("$40", "$120")]) == [raised]
}

test "a neighbor that two people wrote doesn't outweigh one that fits" {
  first = [if_kept, small_refund, "Let me know soon."].join("\n\n")
  second = [large_refund, "Let me know soon."].join("\n\n")
  expect flagged_in([first, second, answering([if_kept, small_refund, "Let me know soon."])]) == []
  expect flagged_in([first, second, answering([if_kept, large_refund, "Let me know soon."])])
    == [raised]
}

test "one flagged lookalike doesn't excuse the next" {
  (soon, late) =
    ("It will reach you in ten days at most.", "It will reach you in ninety days at most.")
  source = [if_returned, large_refund, late, if_kept, small_refund, late].join("\n\n")
  expect flagged_in([soon, source, answering([if_kept, large_refund, soon])])
    == [raised, "It will reach you in [[ten]] days at most."]
}

test "a message isn't flagged as differing from itself when its opening is quoted twice" {
  letter = "Hello Bob,\n\nThe lamp came with a crack in it."
  reply = "> Hello Bob,\nIt's Robert.\n> Hello Bob,\n>\n> The lamp came with a crack in it."
  expect flagged_in([letter, reply]) == []
}

test "a price that's changed into another of the thread's is shown, though nothing gives it away" {
  expect last_report([offers, "I'll keep it.\n> {large_refund}"])[1].contains("$120")
}

// Quotes the paragraphs, with a reply typed after each.
fn answer_each(edit rng: random.Rng, paragraphs: [Paragraph]) -> List<Paragraph> {
  paragraphs.flat_map(paragraph => [Paragraph { ..paragraph, depth: 1 }, new_paragraph(edit rng)])
}

test "a figure that's changed into another offer's is flagged, whatever is typed around it" (
  seed: u64,
) {
  var rng = random.new(seed), prices = copy sample_figures
  rng.shuffle(edit prices)
  offer = new_paragraph(edit rng)
  var messages: List<List<Paragraph>> = [
    like_offers(edit rng, offer, prices[..3]),
    like_offers(edit rng, offer, prices[3..]),
  ]
  first = rng.below(3)
  quoted = copy messages[rng.below(2)][2 * first..2 * (first + 1 + rng.below(3 - first))]
  messages.push(answer_each(edit rng, quoted))
  expect fates(edit rng, messages).all(fate => fate is :kept | :folded)

  // An offer may have several sentences, and all of them get the other offer's figure.
  at = offer.words.find_where(word => sample_figures.has(word)) else panic("an offer has a figure")
  places =
    List.filled_by(messages[2].size, i => i).filter(i => is_same_offer(messages[2][i], offer))
  edit words = messages[2][places[rng.below(places.size)]].words
  price = pick(edit rng, sample_figures.filter(figure => figure != words[at]))
  real = copy words
  words = real.map(word => if sample_figures.has(word) { price } else { word })
  index_among_quoted =
    quoted.find_where(paragraph => paragraph.words == real) else panic("it wasn't quoted")

  for depth in 1..=3 {
    last = copy messages[messages.size - 1]
    index =
      List.filled_by(last.size, i => i).filter(i => last[i].depth == depth)[index_among_quoted]
    found = fates(edit rng, messages)
    start = last[..index].sum(paragraph => paragraph.words.size)
    for i, word in real {
      if sample_figures.has(word) { expect found[start + i] == :flagged }
    }

    messages.push(reply_to(edit rng, last))
  }
}

fn is_same_offer(a: Paragraph, b: Paragraph) -> Bool {
  a.words.filter(word => not sample_figures.has(word))
    == b.words.filter(word => not sample_figures.has(word))
}

// One of three stock sentences, and a paragraph that's like no other.
fn bid(edit rng: random.Rng) -> List<Paragraph> {
  stock = words_of("I will send you {pick(edit rng, sample_figures[..3])} as a refund this week.")
  novel = novel_words(edit rng, 4)
  var pair = [stock, novel].map(words => Paragraph { depth: 0, words, has_blank_after: true })
  rng.shuffle(edit pair)
  pair
}

fn check_haggling(seed: u64) {
  var rng = random.new(seed)
  var messages: List<List<Paragraph>> = [bid(edit rng) + bid(edit rng)]
  for i in 0..3 {
    var reply = List<Paragraph>()
    for paragraph in messages[i] {
      reply.push(Paragraph { ..paragraph, depth: paragraph.depth + 1 })
      if rng.below(3) == 0 { reply.append(bid(edit rng)) }
    }

    messages.push(reply)
  }

  last = copy messages[3]
  places =
    List.filled_by(last.size, i => i).filter(i => last[i].depth > 0 and last[i].words[0] == "I")
  (index, at) = (places[rng.below(places.size)], 4)
  expect fates(edit rng, messages).all(fate => fate is :kept | :folded)

  messages[3][index].words[at] =
    pick(edit rng, sample_figures[..3].filter(figure => figure != last[index].words[at]))
  expect fates(edit rng, messages)[last[..index].sum(paragraph => paragraph.words.size) + at]
    == :flagged
}

test "where everyone haggles in the same words, just a changed figure is flagged" (seed: u64) {
  check_haggling(seed)
}

test "haggling that once raised false flags raises none" {
  check_haggling(each(3801091, 3236319621129099397))
}

test "where no two paragraphs are alike, quoting them in any order and again raises no flag" (
  seed: u64,
) {
  var rng = random.new(seed), reply = List<Paragraph>()
  letter = List.filled_by(6, _ => {
    count = 1 + rng.below(8)
    Paragraph { depth: 0, words: novel_words(edit rng, count), has_blank_after: true }
  })

  for _ in 0..4 {
    excerpt = letter[rng.below(letter.size)..].first_items(1 + rng.below(letter.size))
    reply.append(excerpt.map(paragraph => Paragraph { ..paragraph, depth: 1 }))
    reply.push(new_paragraph(edit rng))
  }

  expect fates(edit rng, [letter, reply]).all(fate => fate is :kept | :folded)
}
