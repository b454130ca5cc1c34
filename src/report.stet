// Prints a message's pieces. The first column says what each line is, and no party's text is ever
// put there.
import ./differences
import ./fingerprints
import ./flags { Flags }
import ./pieces { Comparison, Fold, Piece }
import ./previews
import ./printable
import ./store { SourceId, Store }
import ./wording
import ./words { Span }

pub fn add_line(edit out: List<u8>, margin: Str, text: [u8]) {
  claim out == old out + margin + printable.escaped(text, in_words: false) + "\n"

  out.extend(margin)
  printable.add(edit out, text)
  out.push('\n')
}

// Returns the span in `out` of each `!` flag that isn't among the earlier ones.
pub fn add_pieces(edit out: List<u8>, store: Store, earlier: Flags, pieces: [Piece]) -> List<Span> {
  claim (old out).is_prefix_of(out)
    and wording.shows_all(out[old out.size..], store, earlier.reports, pieces)

  var new_flags = List<Span>()
  for piece in pieces { add_piece(edit out, store, earlier, piece, edit new_flags) }
  new_flags
}

fn add_piece(
  edit out: List<u8>,
  store: Store,
  earlier: Flags,
  piece: Piece,
  edit new_flags: List<Span>,
) {
  claim (old out).is_prefix_of(out)
    and wording.shows(out[old out.size..], store, earlier.reports, piece)

  match piece {
    :typed(typed) if typed.is_added_to_copy => add_added(edit out, typed.lines.lines())
    :typed(typed) => add_typed(edit out, typed.lines.lines())
    :folded(fold) => add_reference(edit out, store, fold)
    :compared(comparison) => {
      add_comparison_or_repeat(edit out, store, earlier, comparison, edit new_flags)
      add_note(edit out, store, comparison)
    }
    :unmatched(_) | :attribution(_) => add_unmatched(edit out, piece.text(), store.has_forgotten)
  }
}

fn add_typed(edit out: List<u8>, lines: [[u8]]) {
  claim out == old out + wording.typed_lines(lines)

  for line in lines {
    if line.is_empty() { out.push('\n') } else { add_line(edit out, "  ", line) }
  }
}

fn add_added(edit out: List<u8>, lines: [[u8]]) {
  claim out == old out + "* added to the copy\n" + wording.added_lines(lines)

  out.extend("* added to the copy\n")
  for line in lines {
    if line.is_empty() { out.extend("*\n") } else { add_line(edit out, "*   ", line) }
  }
}

fn add_reference(edit out: List<u8>, store: Store, fold: Fold) {
  claim (old out + wording.reference(store, fold)).is_prefix_of(out)
  claim out.ends_with(
    wording.unbracketed(previews.of(fold.quoted, fold.is_whole_message(store))) + "\n"
  )

  out.extend("= ")
  add_name(edit out, store, fold.source)
  add_doubt(edit out, fold.is_ambiguous)
  add_count(edit out, fold.quoted)
  add_words(edit out, previews.of(fold.quoted, fold.is_whole_message(store)))
  out.push('\n')
}

// A flag is known by its three lines, so those are written first, and taken back for a repeat.
fn add_comparison_or_repeat(
  edit out: List<u8>,
  store: Store,
  earlier: Flags,
  comparison: Comparison,
  edit new_flags: List<Span>,
) {
  claim (old out).is_prefix_of(out)
  claim wording.shows_comparison(out[old out.size..], store, earlier.reports, comparison)

  start = out.size
  add_comparison(edit out, store, comparison)
  if comparison.is_unchanged() { return }
  first = earlier.first_with(out[start..]) else {
    new_flags.push(Span { start, end: out.size })
    return
  }

  // A changed price or date is shown in full however often it's passed on.
  if differences.change_figure(comparison, store.source(comparison.source).text) { return }
  out.truncate(start)
  add_repeat(edit out, store, comparison, first)
}

fn add_comparison(edit out: List<u8>, store: Store, comparison: Comparison) {
  claim (old out + wording.compared(store, comparison)).is_prefix_of(out)

  (quoted, original) = (comparison.quoted, comparison.original)
  if comparison.is_exact() {
    out.extend("= ")
    add_name(edit out, store, comparison.source)
    add_doubt(edit out, comparison.is_ambiguous())
    out.push(':')
    add_words(edit out, quoted)
    out.push('\n')
    return
  }

  (flag, verdict) = if comparison.is_unchanged() {
    ("~", "cuts a sentence of")
  } else {
    ("!", "differs from")
  }

  out.extend("{flag} {verdict} ")
  add_name(edit out, store, comparison.source)
  add_doubt(edit out, comparison.is_ambiguous())

  out.extend("\n{flag}   quoted:")
  in_quote = comparison.shared.map(run => Span { start: run.start, end: run.end })
  add_with_brackets(edit out, quoted, Span { start: 0, end: quoted.size }, in_quote, :in_full)

  out.extend("\n{flag}   source:")
  in_source = comparison.shared.map(run => Span { start: run.source_start, end: run.source_end() })
  add_with_brackets(edit out, store.source(comparison.source).text, original, in_source, :shortened)
  out.push('\n')
}

fn add_repeat(edit out: List<u8>, store: Store, comparison: Comparison, first: Int) {
  claim (old out + wording.repeated(store, comparison, first)).is_prefix_of(out)

  out.extend("! differs from ")
  add_name(edit out, store, comparison.source)
  out.extend(", as in #{first}")
  add_count(edit out, comparison.quoted)

  found = differences.of(comparison)
  in_quote = found.map(part => part.in_quote)
  prove in_quote.map(part => part.part_of(comparison.quoted)) == wording.quoted_parts(comparison)
  add_side(edit out, comparison.quoted, in_quote, :in_full)
  out.extend(" for")
  source = store.source(comparison.source).text
  add_side(edit out, source, found.map(part => part.in_source), :shortened)
  out.push('\n')
}

fn add_side(edit out: List<u8>, text: [u8], parts: [Span], style: Differences) {
  claim (old out).is_prefix_of(out)
  claim if style == :in_full {
    (old out + wording.all_bracketed(parts.map(part => part.part_of(text)))).is_prefix_of(out)
  }

  start = out.size
  for part in parts { add_difference(edit out, text[part.start..part.end], style) }
  if out.size == start { out.extend(" nothing") }
}

fn add_note(edit out: List<u8>, store: Store, comparison: Comparison) {
  claim (old out).is_prefix_of(out)

  other = comparison.also_in else return
  if comparison.is_exact() { return }
  out.push(if comparison.is_unchanged() { '~' } else { '!' })
  out.extend("   note: the quoted words do appear elsewhere, in ")
  add_name(edit out, store, other)
  out.push('\n')
}

fn add_unmatched(edit out: List<u8>, quoted: [u8], has_forgotten: Bool) {
  claim (old out + "? matches nothing remembered").is_prefix_of(out)
  claim out[old out.size..].ends_with(wording.unmatched_lines(quoted.split_inclusive('\n')) + "\n")

  out.extend("? matches nothing remembered")
  if words.count(quoted) < fingerprints.window_words {
    out.extend(" (it may be too short to trace)")
  } else if has_forgotten {
    out.extend(" (some earlier text has been forgotten)")
  }

  for paragraph in quoted.split_inclusive(words.paragraph_break) {
    out.extend("\n?  ")
    add_words(edit out, paragraph)
  }

  out.push('\n')
}

fn add_name(edit out: List<u8>, store: Store, id: SourceId) {
  claim out == old out + wording.name(store, id)

  source = store.source(id)
  if source.is_secondhand { out.extend("the unchecked quotation in ") }
  out.extend("#{source.message} ")
  printable.add(edit out, source.author)
}

fn add_count(edit out: List<u8>, quoted: [u8]) {
  claim out == old out + wording.word_count(quoted)

  out.extend(", {words.count(quoted).with_noun("word", "words")}:")
}

fn add_doubt(edit out: List<u8>, is_ambiguous: Bool) {
  if is_ambiguous { out.extend(" (among others)") }
}

type Differences = in_full | shortened

// Adds a span of word text, with brackets around each stretch that isn't in `shared`.
fn add_with_brackets(
  edit out: List<u8>,
  text: [u8],
  span: Span,
  shared: [Span],
  style: Differences,
) {
  spec pairs = shared.map(same => (same.start, same.end))
  spec is_whole = style == :in_full or span.end - span.start <= 600
  claim (old out).is_prefix_of(out)
  claim if is_whole {
    out == old out + wording.with_brackets(text, span.start, span.end, pairs)
  }

  var at = span.start
  for i, same in shared {
    invariant (old out).is_prefix_of(out) and span.start <= at
    invariant at == if i == 0 { span.start } else { shared[i - 1].end }
    invariant if is_whole and at <= span.end {
      out == old out + wording.with_brackets(text, span.start, at, pairs[..i])
    }

    add_difference(edit out, text[at..same.start], style)
    add_words(edit out, text[same.start..same.end])
    at = same.end
  }

  add_difference(edit out, text[at..span.end], style)
}

fn add_difference(edit out: List<u8>, text: [u8], style: Differences) {
  claim (old out).is_prefix_of(out)
  claim if style == :in_full or text.size <= 600 { out == old out + wording.bracketed(text) }

  if text.is_empty() { return }
  out.extend(" [[")
  if style == :shortened and previews.hidden_part(text) is some(hidden) {
    printable.add_words(edit out, text[..hidden.start])
    out.extend("… ")
    printable.add_words(edit out, without_last_separator(text[hidden.end..]))
  } else {
    printable.add_words(edit out, without_last_separator(text))
  }

  out.extend("]]")
}

// Adds word text, with a space before each word.
fn add_words(edit out: List<u8>, text: [u8]) {
  claim out == old out + wording.unbracketed(text)

  if text.is_empty() { return }
  out.push(' ')
  printable.add_words(edit out, without_last_separator(text))
}

fn without_last_separator(text: [u8]) -> [u8] {
  if text.last() is some(last) and words.is_separator(last) { text[..text.size - 1] } else { text }
}
