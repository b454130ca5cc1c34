// Says which words are figures, which means prices or dates. No test of that is exact, so there are
// three, and each errs in the way that does its callers the least harm.
//
//                        $80  Friday  ninety  today, may  ٨٠   EUR, Lamp
//   is_figure            yes  yes     yes     yes         yes  no
//   is_likely_figure     yes  yes     yes     no          no   no
//   may_belong_to_figure yes  yes     no      no          yes  yes
import unicode
import ./wording
import ./words

type Names = Set<List<u8>>

fn names_in(text: Str) -> Names { Set.of(text.words().map(name => copy name.bytes)) }

const calendar_starts: Names =
  names_in("Mon Tue Wed Thu Fri Sat Sun Jan Feb Mar Apr May Jun Jul Aug Sep Oct Nov Dec")

const number_names: Names = names_in("""
  zero one two three four five six seven eight nine ten eleven twelve thirteen fourteen fifteen
  sixteen seventeen eighteen nineteen twenty thirty forty fifty sixty seventy eighty ninety
  hundred thousand million half
  first second third fourth fifth sixth seventh eighth ninth tenth eleventh twelfth thirteenth
  fourteenth fifteenth sixteenth seventeenth eighteenth nineteenth twentieth thirtieth
  """)

const date_names: Names = names_in("""
  monday tuesday wednesday thursday friday saturday sunday mon tue wed thu fri sat sun
  january february march april may june july august september october november december
  jan feb mar apr jun jul aug sep oct nov dec today tomorrow yesterday
  """)

const figure_names: Names = number_names.union(date_names)

const letters = ascii_set_where(c => c.is_letter())

const lowercase_prose =
  ascii_set_where(c => c is 'a'..='z' | '.' | ',' | ':' | '\'' or words.is_separator(c))

// The wide test, for wherever a missed figure could hide a changed one. Taking "Mary" or "may" for
// a month makes a reference longer or keeps a repeat in full. In a copy, it may also get an honest
// answer flagged, which is still better than letting a changed date pass for one.
pub fn is_figure(word: [u8]) -> Bool {
  has_decimal_digit(word) or starts_like_calendar_name(word) or has_name(word, figure_names)
}

pub fn has_figure(text: [u8]) -> Bool {
  claim result or wording.has_no_digit(text)

  var start = 0
  while start < text.size {
    end = words.step_forward(text, start, 1)
    if is_figure(text[start..end]) { return true }
    start = end
  }

  false
}

// The narrow test, for list items that have nothing else in common. There a figure is all the
// evidence for flagging an exact quotation, so everyday words such as "may" and "sat" mustn't
// count.
pub fn is_likely_figure(word: [u8]) -> Bool {
  words.has_digit(word) or starts_like_calendar_name(word) or has_name(word, number_names)
}

// The test by shape, which only chooses between two neighbors when one of them is to be flagged. It
// uses no list, so it takes in any currency's sign or code, but misses figures in lowercase words.
pub fn may_belong_to_figure(text: [u8]) -> Bool { text.skip(0, lowercase_prose) < text.size }

fn has_decimal_digit(word: [u8]) -> Bool {
  if words.has_digit(word) { return true }
  for at, byte in word {
    if byte >= 0x80 and word.decode_char(at) is some((char, _)) and unicode.is_digit(char) {
      return true
    }
  }

  false
}

fn starts_like_calendar_name(word: [u8]) -> Bool {
  name = word.strip_prefix("(") else word
  name.first() is some('A'..='Z') and calendar_starts.has(name.first_items(3))
}

// It has to be a whole run of letters, as in "Twenty-five," and not in "someone".
fn has_name(word: [u8], names: Set<List<u8>>) -> Bool {
  var start = 0
  while start < word.size {
    end = word.skip(start, letters)
    run = word[start..end]
    has_capital = run.any(letter => letter < 'a')
    if (if has_capital { names.has(run.lower_ascii()) } else { names.has(run) }) { return true }
    start = end + 1
  }

  false
}
