// Decides which parts of a message are folded away, and which are shown and against what source.
import ./anchors { Anchor }
import ./content { as_quoted, as_typed }
import ./fragments
import ./guesses
import ./interruptions
import ./lookalikes
import ./markers
import ./passages { Passage }
import ./pieces { Comparison, Fold, Piece, Typed, content_of, without_source }
import ./regions { Trace }
import ./runs { Run }
import ./scanner { Scan }
import ./sentences
import ./store { Store }
import ./words { Span }

pub fn pieces_of(store: Store, body: [u8], scan: Scan, trace: Trace = Trace {}) -> List<Piece> {
  // The pieces have every typed line and every quoted word, once each and in order. Nothing that's
  // typed is taken for a quotation, or the other way around.
  claim content_of(result) == scanner.content_of(scan.blocks, body, scan.quoted.words())
  claim every piece in result { piece.is_sound(store) }

  var pieces = List<Piece>(), earlier = List<Run>()
  for i, block in scan.blocks {
    invariant content_of(pieces) == scanner.content_of(scan.blocks[..i], body, scan.quoted.words())

    match block {
      :typed(lines) =>
        pieces.append(of_typed(body[lines.start..lines.end], scan.copy_start - lines.start))
      :quoted(span) => add_block(edit pieces, store, scan.quoted.text(), span, trace, edit earlier)
    }
  }

  interruptions.rejoin(edit pieces)
  lookalikes.flagged(store, scan, trace, pieces)
}

// Lines that are added at the top of a copy are in one block with its header.
fn of_typed(lines: [u8], copy_start: Int) -> List<Piece> {
  claim content_of(result) == as_typed(lines)
  claim every piece in result { piece is :typed(_) }

  if not (0 < copy_start < lines.size) {
    return [:typed(Typed { lines, is_added_to_copy: copy_start <= 0 })]
  }

  [
    :typed(Typed { lines: lines[..copy_start], is_added_to_copy: false }),
    :typed(Typed { lines: lines[copy_start..], is_added_to_copy: true }),
  ]
}

// Adds a block of quoted words: each of the regions that's in it, and the quotations between them.
fn add_block(
  edit pieces: List<Piece>,
  store: Store,
  quoted: [u8],
  block: Span,
  trace: Trace,
  edit earlier: List<Run>,
) {
  from store, quoted

  require 0 <= block.start <= block.end <= quoted.size
  proved require every piece in pieces { piece.is_sound(store) }
  claim content_of(pieces) == content_of(old pieces) + as_quoted(quoted[block.start..block.end])
  claim every piece in pieces { piece.is_sound(store) }

  var start = block.start
  while start < block.end {
    invariant block.start <= start <= block.end

    next = trace.regions.partition_point(region => region.span.start < start)
    if trace.regions.get(next) is some(region) and region.span.start == start {
      quote = quoted[..block.end][start..region.span.end]
      passage = regions.confirm(store, quote, region)
      pieces.append(of_next_passage(store, quote, passage, edit earlier, region.is_guess))
      start += quote.size
    } else {
      quote = quoted[start..min(trace.regions.get(next)?.span.start else block.end, block.end)]
      is_close = interruptions.close_half(pieces, quote) is not none
      pieces.append(of_quotation(store, quote, edit earlier, is_close))
      start += quote.size
    }
  }
}

// `starts_close` says whether the quotation is close enough to the last to be its other half.
fn of_quotation(
  store: Store,
  quote: [u8],
  edit earlier: List<Run>,
  starts_close: Bool,
) -> List<Piece> {
  claim content_of(result) == as_quoted(quote)
  claim every piece in result { piece.is_sound(store) }

  split = passages.split(store, quote)
  var pieces = List<Piece>()
  spec all = split
  for i, found in take split {
    invariant content_of(pieces) == as_quoted(quote[..passages.end_of(all, i)])

    is_close = if i == 0 {
      starts_close
    } else {
      interruptions.close_half(pieces, quote[found.span.start..]) is not none
    }

    passage = fragments.traced(store, quote, found, earlier, is_close)
    pieces.append(of_next_passage(store, quote, passage, edit earlier, is_guess: true))
  }

  pieces
}

// Settles a passage's source, if that's only a guess, and adds its last run to `earlier`, since a
// later fragment may carry on from there.
fn of_next_passage(
  store: Store,
  quote: [u8],
  take traced: Passage,
  edit earlier: List<Run>,
  is_guess: Bool,
) -> List<Piece> {
  proved require traced.is_sound(store, quote)
  claim content_of(result) == as_quoted(quote[(old traced).span.start..(old traced).span.end])
  claim every piece in result { piece.is_sound(store) }

  passage = if is_guess { guesses.nearest(store, quote, traced) } else { traced }
  earlier.extend(passage.runs.last_items(1))
  of_passage(store, quote, passage)
}

spec fn is_unchanged(piece: Piece) -> Bool {
  match piece {
    :typed(_) | :folded(_) => true
    :compared(comparison) =>
      comparison.shared.first() is some(run) and run.end - run.start == comparison.quoted.size
    :unmatched(_) | :attribution(_) => false
  }
}

fn of_passage(store: Store, quote: [u8], passage: Passage) -> List<Piece> {
  proved require passage.is_sound(store, quote)
  claim content_of(result) == as_quoted(quote[passage.span.start..passage.span.end])
  claim every piece in result { piece.is_sound(store) }

  // A passage can't be patched together from genuine parts. Unless some piece is flagged as
  // changed, one source has all of its words in a row.
  claim if every piece in result { is_unchanged(piece) } {
    any run: Run {
      run.start == passage.span.start
        and run.end == passage.span.end
        and run.is_genuine(store, quote)
    }
  }

  found = anchors.find(store, quote, passage)
  if anchors.may_be_chance(found, passage.span.size()) {
    return [without_source(quote[passage.span.start..passage.span.end])]
  }

  source = store.source(found[0].run.source).text
  is_ambiguous = found.all(anchor => anchor.run.is_ambiguous)
  var pieces = List<Piece>(), start = passage.span.start, shared = List<Run>()
  for i, anchor in found {
    invariant passage.span.start
      <= start
      <= if i == 0 { passage.span.start } else { found[i - 1].run.end }
    invariant content_of(pieces) == as_quoted(quote[passage.span.start..start])
    invariant words.is_between_words(quote, start)
    invariant every piece in pieces { piece.is_sound(store) }
    invariant (shared.size > 0) == (i > 0)
    invariant every run in shared {
      run.source == found[0].run.source
        and run.is_genuine(store, quote)
        and start <= run.start
        and run.end <= found[i - 1].run.end
    }

    invariant if i > 0 and every piece in pieces { is_unchanged(piece) } {
      shared[0].end == found[0].run.end
        and if start == passage.span.start {
          shared[0].start == found[0].run.start
        } else {
          found[0].run.start == passage.span.start
        }
    }

    run = anchor.run
    fold = whole_sentences(quote, source, anchor) else {
      shared.push(run)
      continue
    }

    if start < fold.start {
      shared.push(run.with_bounds(run.start, fold.start))
      pieces.push(:compared(Comparison(quote, Span { start, end: fold.start }, source, shared)))
    }

    if fold.size() > 0 {
      // allow(slow-guard): comparing the words again is the point, and takes about 4% of a run.
      pieces.push(:folded(Fold {
        source: fold.source,
        source_start: fold.source_start,
        is_ambiguous,
        quoted: quote[fold.start..fold.end],
        original: source[fold.source_start..fold.source_end()],
      }))
    }

    start = fold.end
    shared = [run.with_bounds(fold.end, run.end)]
  }

  if start < passage.span.end {
    pieces.push(:compared(Comparison(quote, Span { ..passage.span, start }, source, shared)))
  }

  pieces
}

// The anchor from the first to the last place where a sentence ends in both texts.
fn whole_sentences(quote: [u8], source: [u8], anchor: Anchor) -> Run? {
  claim if result is some(fold) {
    anchor.foldable is some(limits) and limits.start <= fold.start <= fold.end <= limits.end
  }

  foldable = try anchor.foldable
  var start = foldable.start, end = foldable.end
  while start <= end and not is_shared_edge(quote, source, anchor.run, start) { start += 1 }
  if start > end { return none }
  while not is_shared_edge(quote, source, anchor.run, end) { end -= 1 }
  anchor.run.with_bounds(start, end)
}

// Only the source shows where a list item starts.
fn is_shared_edge(quote: [u8], source: [u8], run: Run, at: Int) -> Bool {
  in_source = run.in_source(at)
  sentences.is_edge(source, in_source)
    and (sentences.is_edge(quote, at) or markers.is_item(source, in_source))
}
