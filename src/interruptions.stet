// Tells a sentence that a reply interrupts from one that's cropped. A reader has to be able to see
// the second half from the first.
import ./pieces { Piece, content_of }
import ./words

const max_reply_lines = 10
const max_reply_words = 80

const separators = ascii_set_where(c => words.is_separator(c))

// A reply that's typed in mid-sentence cuts the quotation in two. If the second half is close by,
// and resumes just where the first stopped, then neither has left anything out.
pub fn rejoin(edit pieces: List<Piece>) {
  claim differ_only_in_originals(pieces, old pieces)
  claim content_of(pieces) == content_of(old pieces)

  // The rest of a sentence is only dropped from a comparison if it's quoted close by.
  claim every i in 0..pieces.size {
    if pieces[i] is :compared(now) and (old pieces)[i] is :compared(was) {
      (now.original.start == was.original.start
          or any other in 0..i { are_close_halves(old pieces, other, i) })
        and (now.original.end == was.original.end
          or any other in 0..pieces.size { are_close_halves(old pieces, i, other) })
    }
  }

  for cut in interrupted_cuts(pieces) {
    if edit pieces[cut.first] is :compared(half) { half.original.end = cut.in_source }
    if edit pieces[cut.second] is :compared(half) { half.original.start = cut.in_source }
  }
}

spec fn differ_only_in_originals(a: [Piece], b: [Piece]) -> Bool {
  a.size == b.size and every i in 0..a.size {
    match (a[i], b[i]) {
      (:compared(x), :compared(y)) =>
        x.source == y.source and x.quoted == y.quoted and x.shared == y.shared
      (x, y) => x == y
    }
  }
}

// Whether piece j resumes just where piece i stopped, after at most 10 lines, each of which is
// typed or is an "On … wrote:" line that's flagged.
spec fn are_close_halves(pieces: [Piece], i: Int, j: Int) -> Bool {
  0 <= i < j < pieces.size
    and pieces[i] is :compared(first)
    and pieces[j] is :compared(second)
    and first.shared.last() is some(stop)
    and second.shared.first() is some(resumption)
    and stop.end == first.quoted.size
    and resumption.start == 0
    and resumption.source == stop.source
    and resumption.source_start == stop.source_start + stop.end - stop.start
    and (every k in i + 1..j { pieces[k] is :typed(_) or is_flagged_attribution(pieces[k]) })
    and pieces[i + 1..j].flat_map(piece => piece.text()).count(byte => byte == '\n') <= 10
}

spec fn is_flagged_attribution(piece: Piece) -> Bool {
  piece is :attribution(line)
    and line.quoted.starts_with("On ")
    and line.quoted[..line.quoted.size - 1].ends_with(" wrote:")
}

// Two pieces that are the halves of a sentence, and the position in their source where they meet.
data Cut { first: Size, second: Size, in_source: Int }

fn interrupted_cuts(pieces: [Piece]) -> List<Cut> {
  claim every cut in result { are_close_halves(pieces, cut.first, cut.second) }

  var cuts = List<Cut>()
  for i, piece in pieces {
    :compared(second) = piece else continue
    earlier = close_half(pieces[..i], second.quoted) else continue
    :compared(first) = pieces[earlier] else panic("a half is a comparison")
    (stop, resumption) = (first.shared[first.shared.size - 1], second.shared[0])
    resumes = stop.end == first.quoted.size
      and resumption.start == 0
      and resumption.source == stop.source
      and resumption.source_start == stop.source_end()
    if resumes {
      cuts.push(Cut { first: earlier, second: i, in_source: stop.source_end() })
    }
  }

  cuts
}

// The last quoted piece, if it's a comparison and `next` is close enough to be its other half.
pub fn close_half(pieces: [Piece], next: [u8]) -> Size? {
  last = try pieces.find_last_where(piece => piece is not :typed(_) | :attribution(_))
  :compared(half) = pieces[last] else return none
  reply = pieces[last + 1..].flat_map(piece => piece.text())
  if is_fair(half.quoted, reply, next) { last } else { none }
}

// Whether two halves, in word text, still read as one sentence with these typed lines between them.
fn is_fair(first_half: [u8], reply: [u8], second_half: [u8]) -> Bool {
  reply.count(byte => byte == '\n') <= max_reply_lines
    and word_count(reply) <= max_reply_words
    and not may_cut_number(first_half, second_half)
}

// A flowed e-mail's typed line may have been given a no-break space, which isn't a word.
fn word_count(lines: [u8]) -> Int {
  lines.replace("\u{a0}", " ").split_in(separators).count(word => not word.is_empty())
}

// As between "€1" and "500".
fn may_cut_number(first_half: [u8], second_half: [u8]) -> Bool {
  words.has_digit(first_half[words.step_back(first_half, first_half.size, 1)..])
    and words.has_digit(second_half[..words.step_forward(second_half, 0, 1)])
}
