// Finds the edges of sentences in word text. Only whole sentences are folded, so a missed edge just
// shows more text, while a false one could cut a price or a date in two. In doubt, there's no edge.
import unicode
import ./markers
import ./words

const closers = ascii_set("\"')")
const max_abbreviation_size = "Sept.".size

// Those in prices and dates that can't be told by their shape.
const other_abbreviations: List<Text> = ["thurs", "approx", "ca", "min", "max", "incl", "excl"]

// This much of the end of a word is enough to find an abbreviation there.
const tail_size = 16

// A search gives up after this many bytes, so that text with no punctuation can't make it slow.
const max_search_size = 1000

// Whether a sentence ends, and the next one if any begins, at the offset `at`.
pub inline fn is_edge(text: [u8], at: Int) -> Bool {
  if at == 0 or at == text.size { return true }
  before = text[at - 1]
  if before != words.space {
    return words.is_separator(before) and before != words.marker_end
  }

  markers.is_item(text, at) or (starts_with_capital(text[at..]) and ends_sentence(text[..at - 1]))
}

pub fn starts_with_capital(text: [u8]) -> Bool {
  text.decode_char(0) is some((char, _)) and unicode.is_upper(char)
}

fn ends_sentence(text: [u8]) -> Bool {
  tail = text.last_items(tail_size)
  word = tail[words.start_of_word(tail, tail.size)..]
  word.trim_end_chars(closers).last() is some('.' | '!' | '?')
    and not may_be_abbreviation(last_part(word))
}

// A word without what opens it, as in "(Sept.", or the first half of a range, as in "15.-17.".
fn last_part(word: [u8]) -> [u8] {
  for joint in [".-", "./", ".–"] {
    if word.cut_bytes(joint).1 is some(second_half) { return second_half }
  }

  (first, size) = word.decode_char(0) else return word
  is_opener =
    first is '"' | '\'' or unicode.category(first) is :open_punctuation | :initial_punctuation
  if is_opener { word[size..] } else { word }
}

// Such as "Jan.", "Rs.", "p.m." or the "3." of "3. März".
fn may_be_abbreviation(word: [u8]) -> Bool {
  stem = word.strip_suffix(".") else return false
  if stem is [.., '.', last] and last.is_letter() { return true }
  if other_abbreviations.any(known => stem.equals_no_case_ascii(known)) { return true }
  is_ordinal = stem.size <= 2 and stem.all(byte => byte.is_digit())
  word.size <= max_abbreviation_size and (starts_with_capital(stem) or stem.has('.') or is_ordinal)
}

// The nearest edge at or before `at`. If there's none near, it's the start of the text.
pub fn edge_before(text: [u8], at: Int) -> Int {
  for edge in reverse max(at - max_search_size, 0)..at + 1 {
    if is_edge(text, edge) { return edge }
  }

  0
}

// The nearest edge at or after `at`. If there's none near, it's the end of the text.
pub fn edge_after(text: [u8], at: Int) -> Int {
  for edge in at..min(at + max_search_size, text.size) {
    if is_edge(text, edge) { return edge }
  }

  text.size
}
