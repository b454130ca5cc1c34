// Flags quotations that were changed into something that the thread already has. Such a lookalike
// matches its own place exactly. What gives it away is a neighbor that breaks off in mid-message,
// just beside nearly the same words. Within a passage the anchors see that, but a typed reply or a
// change of depth starts a new passage.
import ./content { as_quoted }
import ./figures { may_belong_to_figure }
import ./near_matches { NearMatch }
import ./pieces { Comparison, Cursor, Fold, Piece, content_of, ends_with_word }
import ./regions { Trace }
import ./runs { Run }
import ./scanner { Scan }
import ./sentences
import ./store { SourceId, Store }
import ./words { Span }

// These limits keep the time in proportion to the size of the message.
const max_skipped_sentences = 3
const max_skipped_size = 300
const max_context_size = 1000

// What one piece of a message quotes.
data Excerpt {
  piece: Size,
  quoted: [u8],
  depth: Int,
  source: SourceId,
  span: Span,
  is_exact: Bool,      // It would be printed with no flag.
  is_ambiguous: Bool,  // Another source has its words too.
}

// Whether a run of the excerpt's words is just where they were traced to.
fn Excerpt.is_own_place(self, run: Run) -> Bool {
  run.size() > 0 and run.source == @source and run.in_source(0) == @span.start
}

// Going by the piece `neighbor`, `piece` was meant to quote the words in `original`.
data Lookalike { piece: Size, neighbor: Size, is_same_depth: Bool, original: NearMatch }

spec fn Lookalike.is_genuine(self, store: Store, excerpts: [Excerpt]) -> Bool {
  any excerpt in excerpts {
    excerpt.piece == @piece and @original.is_genuine(store, excerpt.quoted)
  }
}

// A price may depend on the words before it or on those after it, so the message is read both ways.
type Direction = forward | backward

// Sets each lookalike beside the words that its neighbor leads a reader to expect.
pub fn flagged(store: Store, scan: Scan, trace: Trace, take pieces: List<Piece>) -> List<Piece> {
  proved require every piece in pieces { piece.is_sound(store) }
  claim every piece in result { piece.is_sound(store) }
  claim content_of(result) == content_of(old pieces)

  if not pieces.any(piece => quotes_part_of_source(store, piece)) { return pieces }
  var parts = split_by_speaker(store, pieces)
  found = find(store, excerpts_of(scan, trace, parts))
  if found.is_empty() { return pieces }

  spec unflagged = parts
  for i, lookalike in found {
    invariant have_same_content(parts, unflagged)
    invariant every piece in parts { piece.is_sound(store) }

    quoted = parts[i].text()
    also_in = match parts[i] {
      :folded(fold) => fold.source
      :compared(comparison) => comparison.source
      :typed(_) | :unmatched(_) | :attribution(_) =>
        panic("only a piece with a source has a lookalike")
    }

    shared = lookalike.original.shared
    source = store.source(shared[0].source).text
    comparison = Comparison(quoted, Span { start: 0, end: quoted.size }, source, shared)
    parts[i] = :compared(Comparison { ..comparison, also_in })
  }

  parts
}

spec fn have_same_content(a: [Piece], b: [Piece]) -> Bool {
  a.size == b.size and every i in 0..a.size {
    a[i].text() == b[i].text() and (a[i] is :typed(_)) == (b[i] is :typed(_))
  }
}

fn quotes_part_of_source(store: Store, piece: Piece) -> Bool {
  match piece {
    :folded(fold) => not fold.is_whole_message(store)
    :compared(_) => true
    :typed(_) | :unmatched(_) | :attribution(_) => false
  }
}

// A lookalike that's next to its own copy's neighbor is folded along with it. This cuts each fold
// where the depth changes between two paragraphs, so that the parts are checked separately.
fn split_by_speaker(store: Store, pieces: [Piece]) -> List<Piece> {
  proved require every piece in pieces { piece.is_sound(store) }
  claim every piece in result { piece.is_sound(store) }
  claim content_of(result) == content_of(pieces)

  var parts = List<Piece>()
  for i, piece in pieces {
    invariant content_of(parts) == content_of(pieces[..i])

    if piece is :folded(fold) { parts.append(split_fold(store, fold)) } else { parts.push(piece) }
  }

  parts
}

fn split_fold(store: Store, fold: Fold) -> List<Piece> {
  proved require ends_with_word(fold.quoted) and fold.is_genuine(store)
  claim every piece in result { piece.is_sound(store) }
  claim content_of(result) == as_quoted(fold.quoted)

  var parts = List<Piece>(), start = 0, end = 0
  while end < fold.quoted.size {
    invariant 0 <= start <= end <= fold.quoted.size and (end < fold.quoted.size or start == end)
    invariant words.is_between_words(store.entry(fold.source).text, fold.source_start + start)
    invariant content_of(parts) == as_quoted(fold.quoted[..start])

    end = min(end + fold.quoted[end..].find_or_end(words.depth_change) + 1, fold.quoted.size)
    separator = store.source(fold.source).text[fold.source_start + end - 1]
    if end < fold.quoted.size and separator != words.paragraph_break { continue }

    // allow(slow-guard): no fold is built without comparing its words.
    parts.push(:folded(Fold {
      ..fold,
      source_start: fold.source_start + start,
      quoted: fold.quoted[start..end],
      original: fold.original[start..end],
    }))

    start = end
  }

  parts
}

fn excerpts_of(scan: Scan, trace: Trace, pieces: [Piece]) -> List<Excerpt> {
  claim every excerpt in result {
    excerpt.piece < pieces.size and pieces[excerpt.piece].text() == excerpt.quoted
  }

  var excerpts = List<Excerpt>(), cursor = Cursor {}
  for i, piece in pieces {
    if piece is :typed(_) { continue }
    (quoted, depth) = (piece.text(), trace.depth_at(scan, cursor.advance(piece).start))
    (source, span, is_exact, is_ambiguous) = match piece {
      :folded(fold) => (fold.source, fold.span_in_source(), true, fold.is_ambiguous)
      :compared(shown) => (shown.source, shown.original, shown.is_exact(), false)
      :typed(_) | :unmatched(_) | :attribution(_) => continue
    }

    excerpts.push(Excerpt { piece: i, quoted, depth, source, span, is_exact, is_ambiguous })
  }

  excerpts
}

// The excerpts are in the message's order.
fn find(store: Store, excerpts: [Excerpt]) -> Map<Size, Lookalike> {
  claim every piece, lookalike in result {
    lookalike.piece == piece and lookalike.is_genuine(store, excerpts)
  }

  var found = Map<Size, Lookalike>()
  var fitting = Set<Size>()
  backward = sweep(store, excerpts.reversed(), :backward, edit fitting)
  forward = sweep(store, excerpts, :forward, edit fitting)
  var blamed = Set<(Size, Size)>()  // A piece whose figure may be changed, and its neighbor.
  for lookalike in backward + forward {
    // A neighbor at another depth is likely someone else, so it counts for less.
    if not lookalike.is_same_depth and fitting.has(lookalike.piece) { continue }
    found[lookalike.piece] = lookalike
    if may_change_figure(lookalike) { blamed.add((lookalike.piece, lookalike.neighbor)) }
  }

  // Two neighbors that don't fit may each pass for the one that was changed, as "If you keep it:"
  // and "I pay $120." do. Flagging both would set them beside a pair of sources that don't fit
  // either.
  found.retain(
    (piece, lookalike) => may_change_figure(lookalike)
      or not blamed.has((lookalike.neighbor, piece))
  )
  found
}

// A digit, a currency's sign or a month's capital is among the words that differ.
fn may_change_figure(lookalike: Lookalike) -> Bool {
  lookalike.original.changes.any(
    change => may_belong_to_figure(change.quoted) or may_belong_to_figure(change.original)
  )
}

// Excerpts that quote a span of a source one after another, as far as the piece `last`.
data Stretch { source: SourceId, span: Span, last: Size }

// Sets each exact excerpt against its neighbors: the last stretch at its depth, and the last from
// its source. The excerpts are in the order in which they're read. Each piece that fits a
// neighbor at its own depth is added to `fitting`.
fn sweep(
  store: Store,
  excerpts: [Excerpt],
  direction: Direction,
  edit fitting: Set<Size>,
) -> List<Lookalike> {
  claim every lookalike in result { lookalike.is_genuine(store, excerpts) }

  var found = List<Lookalike>()
  var at_depth = Map<Int, Stretch>()
  var from_source = Map<SourceId, Stretch>()
  for excerpt in excerpts {
    var stretch = Stretch { source: excerpt.source, span: excerpt.span, last: excerpt.piece }
    same_source = if excerpt.is_ambiguous { none } else { from_source.get(excerpt.source) }
    neighbors: [Stretch?; 2] = [at_depth.get(excerpt.depth), same_source]
    for i, candidate in neighbors {
      if not excerpt.is_exact { break }
      neighbor = candidate else continue
      is_same_depth = i == 0
      if continued(store, neighbor, excerpt, direction) is some(longer) {
        if is_same_depth {
          stretch = longer
          fitting.add(excerpt.piece)
        }

        break
      }

      if original_beyond(store, neighbor, excerpt, direction) is some(original) {
        found.push(Lookalike {
          piece: excerpt.piece,
          neighbor: neighbor.last,
          is_same_depth,
          original,
        })

        break
      }
    }

    at_depth[excerpt.depth] = stretch
    if not excerpt.is_ambiguous { from_source[stretch.source] = stretch }
  }

  found
}

// A place that has the neighbor's words and then the excerpt's. Either may have been traced to the
// wrong copy of words that the thread has twice, so this tries the place of each.
fn continued(store: Store, neighbor: Stretch, excerpt: Excerpt, direction: Direction) -> Stretch? {
  own = Stretch { source: excerpt.source, span: excerpt.span, last: excerpt.piece }
  context = Stretch { ..neighbor, span: direction.last_part(neighbor.span, max_context_size) }
  place = try (extended(store, neighbor, own, direction)
    else extended(store, own, context, direction.opposite()))
  Stretch { ..place, last: excerpt.piece }
}

// Extends a stretch, if its source goes on with another's words and ends a sentence where that
// does.
fn extended(store: Store, stretch: Stretch, other: Stretch, direction: Direction) -> Stretch? {
  (text, other_text) = (store.source(stretch.source).text, store.source(other.source).text)
  next = direction.beyond(stretch.span, other.span.size())
  goes_on = 0 <= next.start
    and next.end <= text.size
    and words.are_same(text[next.start..next.end], other_text[other.span.start..other.span.end])
    and sentences.is_edge(text, direction.far_end(next))
      == sentences.is_edge(other_text, direction.far_end(other.span))
  if goes_on { Stretch { ..stretch, span: joined(stretch.span, next) } } else { none }
}

// Looks for nearly the excerpt's words in the first few sentences that the neighbor left out.
fn original_beyond(
  store: Store,
  neighbor: Stretch,
  excerpt: Excerpt,
  direction: Direction,
) -> NearMatch? {
  claim if result is some(original) { original.is_genuine(store, excerpt.quoted) }

  (text, own_text) = (store.source(neighbor.source).text, store.source(excerpt.source).text)
  quoted = excerpt.quoted
  ends_sentence = sentences.is_edge(own_text, excerpt.span.end)
  left_out = left_out_between(neighbor, excerpt, text.size, direction)
  for start in likely_starts(text, left_out, quoted.size, direction) {
    reach = text[start..left_out.end].first_items(2 * quoted.size + max_skipped_size)
    within = Span { start, end: start + words.start_of_word(reach, reach.size) }
    found = near_matches.find(store, quoted, ends_sentence, neighbor.source, within) else continue
    if found.shared.any(run => excerpt.is_own_place(run)) { continue }
    is_copy =
      found.changes.is_empty() and sentences.is_edge(text, start + quoted.size) == ends_sentence
    return if is_copy { none } else { found }
  }

  none
}

// The rest of the neighbor's source, or as far as the excerpt if that's there.
fn left_out_between(
  neighbor: Stretch,
  excerpt: Excerpt,
  source_size: Int,
  direction: Direction,
) -> Span {
  is_same_source = neighbor.source == excerpt.source
  (from, to) = (neighbor.span, excerpt.span)
  match direction {
    :forward => Span {
      start: from.end,
      end: if is_same_source and from.end <= to.start { to.start } else { source_size },
    }
    :backward => Span {
      start: if is_same_source and to.end <= from.start { to.end } else { 0 },
      end: from.start,
    }
  }
}

// Where an original of about `size` bytes may start, nearest to the neighbor first.
fn likely_starts(text: [u8], left_out: Span, size: Int, direction: Direction) -> List<Int> {
  nearest = match direction {
    :forward => left_out.start
    :backward => max(left_out.end - size, left_out.start)
  }

  var starts: List<Int> = if direction == :forward { [nearest] } else { [] }
  wanted_after = if direction == :forward { 1 + max_skipped_sentences } else { 1 }
  for at in nearest + starts.size..min(nearest + max_skipped_size, left_out.end) {
    if starts.size == wanted_after { break }
    if sentences.is_edge(text, at) { starts.push(at) }
  }

  // Going backward, the original starts just before `nearest` if it's longer than the excerpt.
  for at in reverse max(nearest - max_skipped_size, left_out.start)..nearest {
    if starts.size == 2 + max_skipped_sentences { break }
    if sentences.is_edge(text, at) { starts.push(at) }
  }

  starts
}

fn joined(a: Span, b: Span) -> Span {
  Span { start: min(a.start, b.start), end: max(a.end, b.end) }
}

fn Direction.opposite(self) -> Direction {
  if self == :forward { :backward } else { :forward }
}

fn Direction.far_end(self, span: Span) -> Int {
  if self == :forward { span.end } else { span.start }
}

// The `size` bytes that are read just after a span.
fn Direction.beyond(self, span: Span, size: Int) -> Span {
  match self {
    :forward => Span { start: span.end, end: span.end + size }
    :backward => Span { start: span.start - size, end: span.start }
  }
}

// The bytes of a span that are read last, up to `size`.
fn Direction.last_part(self, span: Span, size: Int) -> Span {
  end = @far_end(span)
  @opposite().beyond(Span { start: end, end }, min(size, span.size()))
}
