// What the report has to say about each piece, defined for claims. None of this is compiled. It
// gives only the start of a reference or a comparison, and permits anything after that.
import ./flags
import ./pieces { Comparison, Fold, Piece }
import ./printable { escaped }
import ./store { SourceId, Store }

// Whether the report shows each of the pieces in turn. `earlier` has the thread's reports so far.
pub spec fn shows_all(report: [u8], store: Store, earlier: [List<u8>], pieces: [Piece]) -> Bool {
  decreases pieces.size

  last = pieces.last() else return report.size == 0
  any cut in 0..report.size + 1 {
    shows_all(report[..cut], store, earlier, pieces[..pieces.size - 1])
      and shows(report[cut..], store, earlier, last)
  }
}

pub spec fn shows(report: [u8], store: Store, earlier: [List<u8>], piece: Piece) -> Bool {
  opaque

  match piece {
    :typed(typed) => report
      == if typed.is_added_to_copy {
        "* added to the copy\n".bytes + added_lines(typed.lines.line_list())
      } else {
        typed_lines(typed.lines.line_list())
      }
    :folded(fold) => reference(store, fold).is_prefix_of(report)
    :compared(comparison) => shows_comparison(report, store, earlier, comparison)
    :unmatched(quoted) => shows_unmatched(report, quoted)
    :attribution(line) => shows_unmatched(report, line.quoted)
  }
}

pub spec fn shows_unmatched(report: [u8], quoted: [u8]) -> Bool {
  report.starts_with("? matches nothing remembered")
    and report.ends_with(unmatched_lines(quoted.split_inclusive('\n')) + "\n")
}

// It's only shortened if the message that's named had it in full, and never if a digit differs.
pub spec fn shows_comparison(
  report: [u8],
  store: Store,
  earlier: [List<u8>],
  comparison: Comparison,
) -> Bool {
  in_full = compared(store, comparison)
  in_full.is_prefix_of(report) or any first in 1..earlier.size + 1 {
    repeated(store, comparison, first).is_prefix_of(report)
      and flags.was_printed(earlier, first, in_full)
      and in_full.starts_with("!")
      and shares_all_digits(store, comparison)
  }
}

pub spec fn shares_all_digits(store: Store, comparison: Comparison) -> Bool {
  comparison.source < store.source_count() and every i in 0..comparison.shared.size + 1 {
    omitted = source_part(store.entry(comparison.source).text, comparison, i)
    has_no_digit(quoted_part(comparison, i)) and (omitted.size > 600 or has_no_digit(omitted))
  }
}

pub spec fn has_no_digit(text: [u8]) -> Bool {
  every byte in text { byte is not '0'..='9' }
}

// The quoted words between run i and the one before it. Past the runs, they go to the text's end.
pub spec fn quoted_part(comparison: Comparison, i: Int) -> [u8] {
  start = if comparison.shared.get(i - 1) is some(run) { run.end } else { 0 }
  end = if comparison.shared.get(i) is some(run) { run.start } else { comparison.quoted.size }
  slice(comparison.quoted, start, end)
}

pub spec fn source_part(source: [u8], comparison: Comparison, i: Int) -> [u8] {
  start = if comparison.shared.get(i - 1) is some(run) {
    run.source_start + run.end - run.start
  } else {
    comparison.original.start
  }

  end = if comparison.shared.get(i) is some(run) {
    run.source_start
  } else {
    comparison.original.end
  }

  slice(source, start, end)
}

pub spec fn typed_lines(lines: [List<u8>]) -> [u8] {
  lines.flat_map(line => if line.size == 0 {
    ['\n']
  } else {
    [' ', ' '] + escaped(line, in_words: false) + ['\n']
  })
}

pub spec fn added_lines(lines: [List<u8>]) -> [u8] {
  lines.flat_map(line => if line.size == 0 {
    ['*', '\n']
  } else {
    ['*', ' ', ' ', ' '] + escaped(line, in_words: false) + ['\n']
  })
}

pub spec fn unmatched_lines(paragraphs: [List<u8>]) -> [u8] {
  paragraphs.flat_map(paragraph => "\n?  ".bytes + unbracketed(paragraph))
}

pub spec fn name(store: Store, id: SourceId) -> [u8] {
  if id >= store.source_count() { return [] }
  entry = store.entry(id)
  credit = if entry.is_secondhand { "the unchecked quotation in #" } else { "#" }
  credit.bytes + signed_decimal(entry.message) + " " + escaped(entry.author, in_words: false)
}

pub spec fn doubt(is_ambiguous: Bool) -> [u8] {
  if is_ambiguous { " (among others)".bytes } else { [] }
}

pub spec fn reference(store: Store, fold: Fold) -> [u8] {
  count = fold.quoted.count(byte => byte <= ' ')
  "= ".bytes
    + name(store, fold.source)
    + doubt(fold.is_ambiguous)
    + ", "
    + decimal_with_commas(count)
    + " word"
}

// It has no flag only if its first run has all of its words, and all of their sentences.
pub spec fn compared(store: Store, comparison: Comparison) -> [u8] {
  (quoted, shared, original) = (comparison.quoted, comparison.shared, comparison.original)
  is_unchanged = shared.first() is some(run) and run.end - run.start == quoted.size
  source = name(store, comparison.source) + doubt(is_unchanged and shared[0].is_ambiguous)
  if is_unchanged and original.end - original.start == quoted.size {
    return "= ".bytes + source + ":" + unbracketed(quoted) + "\n"
  }

  (verdict, margin) = if is_unchanged {
    ("~ cuts a sentence of ", "\n~   ")
  } else {
    ("! differs from ", "\n!   ")
  }

  in_quote = shared.map(run => (run.start, run.end))
  flagged =
    verdict.bytes + source + margin + "quoted:" + with_brackets(quoted, 0, quoted.size, in_quote)

  // A longer source may be shortened.
  if original.end - original.start > 600 or comparison.source >= store.source_count() {
    return flagged
  }

  in_source = shared.map(run => (run.source_start, run.source_start + run.end - run.start))
  flagged
    + margin
    + "source:"
    + with_brackets(store.entry(comparison.source).text, original.start, original.end, in_source)
    + "\n"
}

pub spec fn repeated(store: Store, comparison: Comparison, first: Int) -> [u8] {
  "! differs from ".bytes
    + name(store, comparison.source)
    + ", as in #"
    + signed_decimal(first)
    + word_count(comparison.quoted)
    + all_bracketed(quoted_parts(comparison))
}

pub spec fn quoted_parts(comparison: Comparison) -> [List<u8>] {
  range_list(0, comparison.shared.size + 1).map(i => quoted_part(comparison, i))
}

pub spec fn all_bracketed(parts: [List<u8>]) -> [u8] { parts.flat_map(part => bracketed(part)) }

pub spec fn word_count(quoted: [u8]) -> [u8] {
  count = quoted.count(byte => byte <= ' ')
  ", ".bytes + decimal_with_commas(count) + if count == 1 { " word:" } else { " words:" }
}

// All of the text from `start` to `end`, with brackets around what's outside the shared spans.
pub spec fn with_brackets(text: [u8], start: Int, end: Int, shared: [(Int, Int)]) -> [u8] {
  decreases shared.size

  (from, to) = shared.last() else return bracketed(slice(text, start, end))
  with_brackets(text, start, from, shared[..shared.size - 1])
    + unbracketed(slice(text, from, to))
    + bracketed(slice(text, to, end))
}

pub spec fn slice(text: [u8], start: Int, end: Int) -> [u8] {
  if 0 <= start <= end <= text.size { text[start..end] } else { [] }
}

pub spec fn unbracketed(text: [u8]) -> [u8] {
  if text.size == 0 { [] } else { [' '] + escaped_words(text) }
}

pub spec fn bracketed(text: [u8]) -> [u8] {
  if text.size == 0 { [] } else { " [[".bytes + escaped_words(text) + "]]" }
}

pub spec fn escaped_words(text: [u8]) -> [u8] {
  has_separator = text.last() is some(last) and last <= ' '
  escaped(if has_separator { text[..text.size - 1] } else { text }, in_words: true)
}
