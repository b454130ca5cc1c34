// The pieces that a message is cut into. Each is printed as typed lines, a reference or a flag.
import ./attributions
import ./content { Unit, as_quoted, as_typed }
import ./runs { Run }
import ./sentences
import ./store { SourceId, Store }
import ./words { Span }

pub type Piece =
  | typed(Typed)
  | folded(Fold)
  | compared(Comparison)
  | unmatched([u8])
  | attribution(UntypedLine)  // It gets `?` too, but says nothing about the words around it.

// An "On … wrote:" line that nobody typed.
pub data UntypedLine { quoted: [u8] } where attributions.has_wording(quoted)

// The piece for quoted words that have no source. Attributions are made here and nowhere else,
// since it's only known now that a line stands alone and matches nothing.
pub fn without_source(quoted: [u8]) -> Piece {
  if attributions.has_wording(quoted) {
    :attribution(UntypedLine { quoted })
  } else {
    :unmatched(quoted)
  }
}

// Lines of the body, as they are.
pub data Typed { lines: [u8], is_added_to_copy: Bool }

// Whole sentences that repeat their source. Whatever the search proposes, no fold can be built
// unless its words are the source's.
pub data Fold {
  source: SourceId,
  source_start: Int,
  is_ambiguous: Bool,
  quoted: [u8],
  original: [u8],
} where words.are_same(quoted, original)

pub fn Fold.is_whole_message(self, store: Store) -> Bool {
  @quoted.size == store.source(@source).text.size
}

pub fn Fold.span_in_source(self) -> Span {
  Span { start: @source_start, end: @source_start + @quoted.size }
}

// Quoted words that are shown in full. `original` is their sentences in the source, and `shared`
// has what the two have in common, by positions in `quoted` and in the whole source.
pub data Comparison {
  source: SourceId,
  quoted: [u8],
  original: Span,
  shared: List<Run>,
  also_in: SourceId? = none,  // A source that has exactly the quoted words, in another place.
}

// Sets a span of a quotation beside the sentences that its runs are in.
pub fn Comparison.new(quote: [u8], span: Span, source: [u8], shared: [Run]) -> Comparison {
  Comparison {
    source: shared[0].source,
    quoted: quote[span.start..span.end],
    original: Span {
      start: sentences.edge_before(source, shared[0].source_start),
      end: sentences.edge_after(source, shared[shared.size - 1].source_end()),
    },
    shared: shared.map(run => run.shifted(-span.start)),
  }
}

pub fn Comparison.is_unchanged(self) -> Bool { @shared[0].size() == @quoted.size }

// Whether another source was found to have all of the quoted words too.
pub fn Comparison.is_ambiguous(self) -> Bool { @is_unchanged() and @shared[0].is_ambiguous }

// Whether there's nothing to flag, as in half of a sentence that a reply interrupted.
pub fn Comparison.is_exact(self) -> Bool { @is_unchanged() and @original.size() == @quoted.size }

pub fn Piece.text(self) -> [u8] {
  match self {
    :typed(typed) => typed.lines
    :unmatched(text) => text
    :attribution(line) => line.quoted
    :folded(fold) => fold.quoted
    :compared(comparison) => comparison.quoted
  }
}

// The source that a piece quotes, and the words there that it stands for.
pub fn Piece.place(self) -> (SourceId, Span)? {
  match self {
    :folded(fold) => (fold.source, fold.span_in_source())
    :compared(shown) if shown.is_unchanged() => (
      shown.source,
      Span { start: shown.shared[0].source_start, end: shown.shared[0].source_end() },
    )
    :compared(shown) => (shown.source, shown.original)
    :typed(_) | :unmatched(_) | :attribution(_) => none
  }
}

// Keeps count of how far a message's pieces, taken in order, have got in each of its word texts.
pub data Cursor { typed: Int = 0, quoted: Int = 0 }

// Returns where the piece's words are: in `Scan.typed` if it's typed, or else in `Scan.quoted`.
pub fn Cursor.advance(edit self, piece: Piece) -> Span {
  if piece is :typed(typed) {
    span = Span { start: @typed, end: @typed + words.size_as_word_text(typed.lines) }
    @typed = span.end
    return span
  }

  span = Span { start: @quoted, end: @quoted + piece.text().size }
  @quoted = span.end
  span
}

pub spec fn Piece.content(self) -> [Unit] {
  if self is :typed(typed) { as_typed(typed.lines) } else { as_quoted(@text()) }
}

pub spec fn content_of(pieces: [Piece]) -> [Unit] { pieces.flat_map(piece => piece.content()) }

// Whether a piece has whole words, and all that it takes to be a source's words are in that source.
pub spec fn Piece.is_sound(self, store: Store) -> Bool {
  match self {
    :typed(_) => true
    :folded(fold) => ends_with_word(fold.quoted) and fold.is_genuine(store)
    :compared(comparison) => ends_with_word(comparison.quoted)
      and runs.are_from(store, comparison.quoted, comparison.source, comparison.shared)
    :unmatched(_) | :attribution(_) => ends_with_word(@text())
  }
}

pub spec fn ends_with_word(text: [u8]) -> Bool {
  text.size > 0 and words.is_between_words(text, text.size)
}

// It starts with one of the source's words, so "20" can't match the end of "$120".
pub spec fn Fold.is_genuine(self, store: Store) -> Bool {
  @source < store.source_count()
    and words.matches(@quoted, 0, @quoted.size, store.entry(@source).text, @source_start)
    and words.is_between_words(store.entry(@source).text, @source_start)
}
