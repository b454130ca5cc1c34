// Rolls a fingerprint over word text, and finds where a fingerprint was seen before. A fingerprint
// only suggests where to look, so a collision costs time and can't cause a wrong match.
import ./words { Span }

pub const window_words = 3

// Three shifts by this much push a word's hash out of the fingerprint's 64 bits.
const shift_per_word = 22
const mixer: u64 = 0x9e37_79b9_7f4a_7c15

// This bounds the time that a lookup takes in text that repeats itself.
const max_candidates = 64

// A run of three words in one paragraph, or the whole of a paragraph that has fewer.
pub data Window { span: Span, fingerprint: u64 }

// The top bit of the first separator among eight bytes is the lowest bit that's set.
inline fn separator_bits(bytes: u64) -> u64 {
  (bytes -% 0x2121_2121_2121_2121) & ~bytes & 0x8080_8080_8080_8080
}

inline fn mix(hash: u64) -> u64 { (hash *% mixer) ^ hash.mul_high(mixer) }

// Returns the hash of the word at `start`, and the offset of the separator after it.
inline fn hash_word(text: [u8], start: Size) -> (u64, Size) {
  claim start <= result.1 and (result.1 >= text.size or words.is_separator(text[result.1]))

  var hash = u64(0), at = start
  loop {
    bytes = if at + 8 <= text.size { text.load_le64(at) } else { text[at..].load_le64_padded() }
    size = separator_bits(bytes).trailing_zeros() / 8
    if size < 8 {
      prove ((bytes >> (8 * size)) & 0xff) <= 0x20 by bits
      prove if at + size < text.size { ((bytes >> (8 * size)) & 0xff) == text[at + size] }

      return (mix(hash ^ (bytes & ((u64(1) << (8 * size)) - 1))), at + size)
    }

    hash = mix(hash ^ bytes)
    at += 8
  }
}

pub type Windows {
  pub readonly text: [u8],
  at: Size,
  fingerprint: u64 = 0,
  word_starts: [Size; window_words],  // Those of the latest words, oldest first.
  words_in_paragraph: Size = 0,
}
  claim words.is_between_words(@text, @at)
  claim every start in @word_starts { start <= @at and words.is_between_words(@text, start) }

// The windows of `text` from the position `start` on.
pub fn windows(text: [u8], start: Size) -> Windows {
  proved require words.is_between_words(text, start)

  Windows { text, at: start, word_starts: [start; window_words] }
}

pub Windows is Iterator {
  inline fn next(edit self) -> Window? {
    claim @text == old @text
    claim if result is some(window) {
      window.span.start < window.span.end and words.is_between_words(@text, window.span.start)
    }

    while @at < @text.size {
      (hash, end) = hash_word(@text, @at)
      @fingerprint = (@fingerprint <<% shift_per_word) +% hash
      @word_starts = [@word_starts[1], @word_starts[2], @at]
      @words_in_paragraph += 1
      @at = end + 1
      window = Window { span: Span { start: @word_starts[0], end: @at }, fingerprint: @fingerprint }
      if @text[end] != words.space and @text[end] != words.marker_end {
        @fingerprint = 0
        @word_starts = [@at; window_words]
        @words_in_paragraph = 0
        return window
      }

      if @words_in_paragraph >= window_words { return window }
    }

    none
  }
}

// Hash chains over the positions of an endless stream, of which only the latest are of interest.
// Nothing is ever removed: a walk just stops at the first position that's too old.
pub type Index {
  heads: List<Size>,  // One more than the newest position in each chain, or 0 if it has none.
  links: List<u32>,   // A ring of the distances from a position to the next older one, or 0.
}
  claim @heads.size > 0 and @links.size > 0

// The memory that the tables take.
pub spec fn Index.byte_size(self) -> Int { 8 * @heads.size + 4 * @links.size }

// The index can look back over `reach` bytes of the stream.
pub fn Index.new(reach: u32) -> Index {
  claim result.byte_size() <= 8 * max(reach, 8)

  // A word and its separator take two bytes or more, so a link for every other byte is enough.
  link_count = 1 << (u64(max(reach, 8) - 1) / 2).bit_width()
  Index { heads: List.filled(link_count / 2, 0), links: List.filled(link_count, u32(0)) }
}

inline fn Index.head_slot(self, fingerprint: u64) -> Int {
  Int((fingerprint *% mixer).mul_high(u64(@heads.size)))
}

inline fn Index.link_slot(self, position: Size) -> Int { (position / 2) & (@links.size - 1) }

// Positions have to be added in rising order.
pub inline fn Index.add(edit self, fingerprint: u64, position: Size) {
  claim @byte_size() == (old self).byte_size()

  (head_slot, link_slot) = (@head_slot(fingerprint), @link_slot(position))
  head = replace(edit @heads[head_slot], position + 1)

  // A distance that doesn't fit is beyond any reach.
  @links[link_slot] = if head == 0 { 0 } else { u32.of(position + 1 - head) else 0 }
}

// Visits the positions from `oldest` on that may have this fingerprint, newest first.
pub inline fn Index.each_candidate(self, fingerprint: u64, oldest: Size, visit: fn(Size)) {
  var position = @heads[@head_slot(fingerprint)] - 1
  for _ in 0..max_candidates {
    if position < oldest { return }
    visit(position)
    distance = @links[@link_slot(position)]
    if distance == 0 { return }
    position -= distance
  }
}
