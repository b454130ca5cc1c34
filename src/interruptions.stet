// Tells a sentence that a reply interrupts from one that's cropped. A reader has to be able to see
// the second half from the first.
import ./words

const max_reply_lines = 10
const max_reply_words = 80

const separators = ascii_set_where(c => words.is_separator(c))

// Whether two halves, in word text, still read as one sentence with these typed lines between them.
pub fn is_fair(first_half: [u8], reply: [u8], second_half: [u8]) -> Bool {
  reply.count(byte => byte == '\n') <= max_reply_lines
    and word_count(reply) <= max_reply_words
    and not may_cut_number(first_half, second_half)
}

// A flowed e-mail's typed line may have been given a no-break space, which isn't a word.
fn word_count(lines: [u8]) -> Int {
  lines.replace("\u{a0}", " ").split_in(separators).count(word => not word.is_empty())
}

// As between "€1" and "500".
fn may_cut_number(first_half: [u8], second_half: [u8]) -> Bool {
  words.has_digit(first_half[words.step_back(first_half, first_half.size, 1)..])
    and words.has_digit(second_half[..words.step_forward(second_half, 0, 1)])
}
