// Prints a message's pieces. The first column says what each line is, and no party's text is ever
// put there.
import ./fingerprints
import ./pieces { Comparison, Fold, Piece }
import ./printable
import ./store { Source, Store }
import ./words { Span }

// A reference shows this many words from each end of its passage.
const preview_words = 3

// Of a long stretch of a source that a quotation left out, about this much is shown at each end.
const omission_preview_size = 200

pub fn add_line(edit out: List<u8>, margin: Str, text: [u8]) {
  out.extend(margin)
  printable.add(edit out, text)
  out.push('\n')
}

pub fn add_piece(edit out: List<u8>, store: Store, piece: Piece) {
  match piece {
    :typed(lines) => for line in lines.lines() {
      if line.is_empty() { out.push('\n') } else { add_line(edit out, "  ", line) }
    }
    :folded(fold) => add_reference(edit out, store.source(fold.source), fold)
    :compared(comparison) => add_comparison(edit out, store, comparison)
    :unmatched(quoted) => add_unmatched(edit out, quoted, store.has_forgotten)
  }
}

fn add_reference(edit out: List<u8>, source: Source, fold: Fold) {
  out.extend("= ")
  add_name(edit out, source)
  if fold.is_ambiguous { out.extend(" (among others)") }
  count = words.count(fold.quoted)
  out.extend(", {count.with_noun("word", "words")}:")
  if count <= 2 * preview_words + 1 {
    add_words(edit out, fold.quoted)
  } else {
    head_end = words.step_forward(fold.quoted, 0, preview_words)
    tail_start = words.step_back(fold.quoted, fold.quoted.size, preview_words)
    add_words(edit out, concat([fold.quoted[..head_end], "… ", fold.quoted[tail_start..]]))
  }

  out.push('\n')
}

fn add_comparison(edit out: List<u8>, store: Store, comparison: Comparison) {
  source = store.source(comparison.source)
  (quoted, original) = (comparison.quoted, comparison.original)
  if comparison.is_exact() {
    out.extend("= ")
    add_name(edit out, source)
    out.push(':')
    add_words(edit out, quoted)
    out.push('\n')
    return
  }

  (flag, verdict) = if comparison.is_unchanged() {
    ("~", "cuts a sentence of")
  } else {
    ("!", "differs from")
  }

  out.extend("{flag} {verdict} ")
  add_name(edit out, source)

  out.extend("\n{flag}   quoted:")
  in_quote = comparison.shared.map(run => Span { start: run.start, end: run.end })
  add_marked(edit out, quoted, Span { start: 0, end: quoted.size }, in_quote, :in_full)

  out.extend("\n{flag}   source:")
  in_source = comparison.shared.map(run => Span { start: run.source_start, end: run.source_end() })
  add_marked(edit out, source.text, original, in_source, :shortened)
  if comparison.also_in is some(other) {
    out.extend("\n{flag}   note: the quoted words do appear elsewhere, in ")
    add_name(edit out, store.source(other))
  }

  out.push('\n')
}

fn add_unmatched(edit out: List<u8>, quoted: [u8], has_forgotten: Bool) {
  out.extend("? matches nothing remembered")
  if words.count(quoted) < fingerprints.window_words {
    out.extend(" (it may be too short to trace)")
  } else if has_forgotten {
    out.extend(" (some earlier text has been forgotten)")
  }

  for paragraph in quoted.split_inclusive(words.paragraph_break) {
    out.extend("\n?  ")
    add_words(edit out, paragraph)
  }

  out.push('\n')
}

fn add_name(edit out: List<u8>, source: Source) {
  if source.is_secondhand { out.extend("the unchecked quotation in ") }
  out.extend("#{source.message} ")
  printable.add(edit out, source.author)
}

type Differences = in_full | shortened

// Adds a span of word text, with brackets around each stretch that isn't in `shared`.
fn add_marked(edit out: List<u8>, text: [u8], span: Span, shared: [Span], style: Differences) {
  var at = span.start
  for same in shared {
    add_difference(edit out, text[at..same.start], style)
    add_words(edit out, text[same.start..same.end])
    at = same.end
  }

  add_difference(edit out, text[at..span.end], style)
}

fn add_difference(edit out: List<u8>, text: [u8], style: Differences) {
  if text.is_empty() { return }
  out.extend(" [[")
  if style == :in_full or text.size <= 3 * omission_preview_size {
    printable.add_words(edit out, without_last_separator(text))
  } else {
    head_end = words.start_of_word(text, omission_preview_size)
    tail_start = words.step_forward(text, text.size - omission_preview_size, 1)
    printable.add_words(edit out, text[..head_end])
    out.extend("… ")
    printable.add_words(edit out, without_last_separator(text[tail_start..]))
  }

  out.extend("]]")
}

// Adds word text, with a space before each word.
fn add_words(edit out: List<u8>, text: [u8]) {
  if text.is_empty() { return }
  out.push(' ')
  printable.add_words(edit out, without_last_separator(text))
}

fn without_last_separator(text: [u8]) -> [u8] {
  if text.last() is some(last) and words.is_separator(last) { text[..text.size - 1] } else { text }
}
