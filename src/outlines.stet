// Remembers whose words stood where in each message that has a copy. Nothing in its text sets an
// added line apart, so that's the only way to tell one when the message is passed on. An outline
// only points into the store, so a misquotation still never becomes a source.
import ./layouts { Layout }
import ./pieces { Cursor, Piece }
import ./regions { Trace }
import ./scanner { Scan }
import ./store { Kibibytes, SourceId, Store }
import ./words { Span }

// So the outlines take about as much memory as the store's ring does.
const segments_per_kibibyte = 32

// A stretch of a message's words. An "On … wrote:" line that nobody typed isn't in any.
pub type Segment = known(Known) | unknown

// A span of a source's text, and how deeply a message quoted it.
pub data Known { message: Int, is_secondhand: Bool = false, span: Span, depth: Int }

pub data Outline {
  message: Int,
  segments: List<Segment> = [],
  // If it has a copy, the size of its own words down to its first header's end.
  head_size: Int? = none,
  is_intact: Bool,  // Its copy has every message whole, and nothing in it is changed or unknown.
}

pub type Outlines {
  by_message: Map<Int, Outline> = Map(),
  segment_count: Int = 0,
  store_size: Kibibytes,
  oldest: Int = 1,  // No message before this one has an outline.
  pub readonly latest: Int? = none,
}
  // However long the thread, the number of segments is bounded by the size of the store.
  claim @by_message.values().sum(outline => outline.segments.size) <= @segment_count
  claim @segment_count <= segments_per_kibibyte * @store_size

pub fn Outlines.new(store_size: Kibibytes) -> Outlines { Outlines { store_size } }

pub fn Outlines.get(self, message: Int) -> read Outline? { @by_message.get(message) }

// The oldest are forgotten to make room. One that's too large by itself displaces nothing.
pub fn Outlines.remember(edit self, take outline: Outline) {
  claim @store_size == old @store_size

  room = segments_per_kibibyte * @store_size - outline.segments.size
  if room < 0 { return }
  while @segment_count > room {
    if @by_message.swap_remove(@oldest) is some(forgotten) {
      @segment_count -= forgotten.segments.size
    }

    @oldest += 1
  }

  @segment_count += outline.segments.size
  message = outline.message
  @latest = message
  @by_message[message] = outline
}

// The size of a source's words down to the end of its first header, if it has a copy.
pub fn Outlines.head_size(self, store: Store, id: SourceId) -> Int? {
  source = store.source(id)
  if source.is_secondhand { none } else { (try @get(source.message)).head_size }
}

// The outline of a message, from the pieces that were printed for it.
pub fn of(
  message: Int,
  store: Store,
  layout: Layout,
  scan: Scan,
  trace: Trace,
  shown: [Piece],
) -> Outline {
  // The first message's copy is unchecked, but it's remembered just as it is.
  var outline = Outline { message, is_intact: layout.is_faithful or message == 1 }
  var cursor = Cursor {}
  for piece in shown {
    span = cursor.advance(piece)
    if piece is :typed(typed) {
      if span.size() > 0 { outline.add(Known { message, span, depth: 0 }) }
      if not typed.is_added_to_copy and not scan.copied.is_empty() { outline.head_size = span.end }
      continue
    }

    depth = trace.depth_at(scan, span.start)
    if piece.place() is some((id, in_source)) {
      source = store.source(id)
      outline.add(Known {
        message: source.message,
        is_secondhand: source.is_secondhand,
        span: in_source,
        depth,
      })

      if piece is :compared(comparison) and not comparison.is_unchanged() {
        outline.is_intact = false
      }
    } else if message == 1 {
      outline.add(Known { message, is_secondhand: true, span, depth })
    } else if piece is :unmatched(_) {
      outline.add_unknown()
    }
  }

  outline
}

fn Outline.add(edit self, known: Known) {
  if edit @segments.last() is some(:known(last))
      and (last.message, last.is_secondhand) == (known.message, known.is_secondhand)
      and last.span.end == known.span.start {
    last.span.end = known.span.end
  } else {
    @segments.push(:known(known))
  }
}

fn Outline.add_unknown(edit self) {
  @is_intact = false
  if @segments.last() is not some(:unknown) { @segments.push(:unknown) }
}

// A segment whose words are still in the store, and where they start in `Expected.text`. `index`
// counts the segments that aren't, too.
pub data Part { index: Size, start: Int, source: SourceId, span: Span, depth: Int }

// The word text that an honest copy of a message has, as far as it's remembered.
pub data Expected { text: List<u8> = [], parts: List<Part> = [], segment_count: Size }

pub fn Expected.starts_part(self, position: Int) -> Bool {
  @parts.get(@parts.partition_point(part => part.start < position))?.start == position
}

// A message may quote one source many times, so this stops at as much text as the store can hold.
pub fn Outlines.expected(self, store: Store, outline: Outline) -> Expected {
  var expected = Expected { segment_count: outline.segments.size }
  for index, segment in outline.segments {
    :known(known) = segment else continue
    source = store.find(known.message, known.is_secondhand) else continue
    (start, span) = (expected.text.size, known.span)
    if span.size() == 0 { continue }
    if start + span.size() > 1024 * @store_size { break }
    expected.parts.push(Part { index, start, source, span, depth: known.depth })
    expected.text.extend(store.source(source).text[span.start..span.end])
  }

  expected
}
