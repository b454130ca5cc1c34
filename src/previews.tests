import random
import unicode
import ./testing/helpers { last_report, numbered_reports, quoted }
import ./testing/paragraphs { Paragraph, new_paragraph, sample_figures, wrapped }
import ./testing/quoted_threads { like_offers }
import ./testing/reader { words_of }

fn of_part(text: Str) -> Text { of("{text}\n", is_whole_message: false).trim().utf8_lossy() }

test of_part {
  "a b c d e f g"                         => "a b c d e f g"
  "a b c d e f g h"                       => "a b c … f g h"
  "a b c d for EUR 1 500 or so x y z"     => "a b c … EUR 1 500 or … x y z"
  "a b c by the 3rd of March or so x y z" => "a b c … the 3rd of March or … x y z"
  "a b c d e (Friday) v w x y z"          => "a b c … e (Friday) v … x y z"
}

test "a whole message's figures are shown only if it's short" {
  text = "I will pay $40 {"x".repeat(178)} x y z\n"
  expect text.size == 200 and of(text, is_whole_message: true) == text.bytes
  expect of("I{text}", is_whole_message: true) == "II will pay … x y z\n".bytes
}

// Whether a preview has this word, and the word on each side of it.
fn shows(word: Str) -> Bool {
  preview = of_part("a b c d e {word} v w x y z")
  expect preview == "a b c … e {word} v … x y z" or preview == "a b c … x y z"
  preview.contains(" e ")
}

fn nth(names: Str, index: Int) -> Text { "{names.words().list()[index]}" }

// A number below a hundred, in words.
fn cardinal(number: Int) -> Text {
  if number < 13 {
    return nth("zero one two three four five six seven eight nine ten eleven twelve", number)
  }

  if number < 20 {
    return nth("thir four fif six seven eigh nine", number - 13) + "teen"
  }

  tens = nth("twen thir for fif six seven eigh nine", number / 10 - 2) + "ty"
  if number % 10 == 0 { tens } else { "{tens}-{cardinal(number % 10)}" }
}

fn ordinal(day: Int) -> Text {
  name = cardinal(day)
  for i in 0..7 {
    if name.strip_suffix(nth("one two three ve eight nine y", i)) is some(stem) {
      return stem + nth("first second third fth eighth ninth ieth", i)
    }
  }

  name + "th"
}

fn amounts_and_days() -> List<Text> {
  others: List<Text> = ["hundred", "thousand", "million", "half"]
  List.filled_by(100, i => cardinal(i)) + List.filled_by(31, i => ordinal(i + 1)) + others
}

test "every amount and day in words is shown, in any case and with any punctuation" {
  (before, after) = (each("", "(", "“", "mid-", "é"), each("", ",", "'s", "-dollar", "—ish"))
  for name in amounts_and_days() {
    capitalized = name.first_bytes(1).upper_ascii() + name[1..]
    for word in [name, capitalized, name.upper_ascii()] { expect shows(before + word + after) }
  }
}

test "a word isn't shown for having a number's letters inside it" {
  for name in amounts_and_days() {
    if not name.has('-') { expect not shows("x{name}") and not shows("{name}S") }
  }

  expect not shows(each("someone", "tent", "fortieth", "billion", "-"))
}

fn date_words() -> List<Text> {
  names = """
    monday tuesday wednesday thursday friday saturday sunday january february march april may june
    july august september october november december
    """.words()
    .list()
  names.flat_map(name => ["{name}", "{name[..3]}"]) + ["today", "tomorrow", "yesterday"]
}

// Whether a repeated flag keeps its three lines, if this word was put in or taken out.
fn stays_in_full(word: Str) -> Bool {
  (with_word, without) = ("p q r {word} x y z", "p q r other x y z")
  sizes = [(with_word, without), (without, with_word)].map(
    ((source, quote)) => last_report([source, quoted(quote), quoted(quote)]).size
  )
  expect sizes[0] == sizes[1]
  sizes[0] == 3
}

test "every day and month stays in view, in any case and with any punctuation" {
  (before, after) = each(("", ""), ("*", "*"), ("mid-", ","), ("“", "'s"), ("é", "—ish"))
  for name in date_words() {
    capitalized = name.first_bytes(1).upper_ascii() + name[1..]
    inverted = name.first_bytes(1) + name[1..].upper_ascii()
    for word in [name, capitalized, inverted, name.upper_ascii()] {
      expect shows(before + word + after) and stays_in_full(before + word + after)
    }
  }
}

test "a word isn't a date for having a day's or a month's letters inside it" {
  for name in date_words() {
    for word in ["x{name}", "{name}x"] { expect not shows(word) and not stays_in_full(word) }
  }

  expect not shows(each("money", "market", "sept", "½", "²"))
}

test "a decimal digit of any script stays in view, even among bytes that aren't UTF-8" {
  for code in 0..0x20000 {
    char = Char.of(u32(code)) else continue
    if unicode.category(char) != :decimal_number { continue }
    expect shows("€{char}") and stays_in_full("{char}x")
    text = concat(["a b c d e ", [0xd9], "{char} v w x y z\n"])
    expect of(text, is_whole_message: false).contains("{char}")
  }
}

test "every figure in a quotation of part of a message is printed, changed or not" (seed: u64) {
  var rng = random.new(seed), prices = copy sample_figures
  rng.shuffle(edit prices)
  offer = new_paragraph(edit rng)
  letter = like_offers(edit rng, offer, prices)
  quoted = Paragraph { ..letter[rng.below(letter.size)], depth: 1 }
  report = numbered_reports([wrapped(edit rng, letter), wrapped(edit rng, [quoted])])[1]
  printed = words_of(report.cut_text(" words:").1 else panic("it wasn't folded"))
  expect printed.filter(word => sample_figures.has(word))
    == quoted.words.filter(word => sample_figures.has(word))
}
