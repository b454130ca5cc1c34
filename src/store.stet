// A fixed-size store of recent word text. Each message has one record in a ring of bytes: its
// author's name and then its words. A record never wraps around the ring's end, so it can be
// compared as one slice, and it's forgotten whole when a newer one needs any of its room.
import ./fingerprints { Index }

// Records are padded to a multiple of this, which bounds how many there can be.
const record_alignment = 64

// The index's 32-bit links have to span the ring.
const max_kibibytes = 1 << 20

pub type Kibibytes = Int where 1 <= it <= max_kibibytes

// Counts from the oldest source, so it's only good until the next call of `remember`.
pub type SourceId = Size

// Remembered text. If `is_secondhand`, the message quoted these words and didn't write them. If
// `has_marks`, it had lines with `>` among them, which a first copy of it may have lost.
pub data Source {
  message: Int,
  author: [u8],
  is_secondhand: Bool = false,
  has_marks: Bool = false,
  text: [u8],
}

// `start` is an offset in the endless stream of records that has passed through the ring.
type Record {
  start: Size,
  author_size: Size,
  text_size: Size,
  message: Int,
  is_secondhand: Bool,
  has_marks: Bool,
}

pub type Store {
  ring: List<u8>,
  records: Deque<Record> = Deque(),
  index: Index,
  stream_size: Size = 0,
  pub readonly has_forgotten: Bool = false,
}
  claim @ring.size > 0 and @ring.size % record_alignment == 0
  claim are_spaced(@records, @stream_size)
  claim if @records.size > 0 { @stream_size - @ring.size <= @records[0].start }

  // However long the thread, the number of records is bounded by the size of the ring.
  claim @records.size * record_alignment <= @ring.size

  // So is the index.
  claim @index.byte_size() <= 8 * @ring.size

  claim every j in 0..@records.size {
    every i in 0..j { @records[i].start <= @records[j].start }
  }
  claim every i in 0..@records.size { @records[i].is_in_last_lap(@ring.size, @stream_size) }

spec fn Record.size(self) -> Int { @author_size + @text_size }

spec fn Record.is_in_one_piece(self, ring_size: Int) -> Bool {
  ring_size > 0 and @start % ring_size + @size() <= ring_size
}

spec fn Record.is_in_last_lap(self, ring_size: Int, stream_size: Int) -> Bool {
  @is_in_one_piece(ring_size) and stream_size - ring_size <= @start <= stream_size - @size()
}

// A source, as claims see it.
pub spec data Entry { message: Int, author: List<u8>, is_secondhand: Bool, text: List<u8> }

pub spec fn Source.entry(self) -> Entry {
  Entry { message: @message, author: @author, is_secondhand: @is_secondhand, text: @text }
}

spec fn Record.entry(self, ring: [u8]) -> Entry {
  require @is_in_one_piece(ring.size)

  offset = @start % ring.size
  Entry {
    message: @message,
    author: ring[offset..offset + @author_size],
    is_secondhand: @is_secondhand,
    text: ring[offset + @author_size..offset + @size()],
  }
}

pub spec fn Store.entry(self, id: Int) -> Entry {
  require 0 <= id < @source_count()

  @records[id].entry(@ring)
}

// Whether each record leaves room before `end` for itself and for those after it.
spec fn are_spaced(records: Deque<Record>, end: Int) -> Bool {
  every i in 0..records.size {
    records[i].start + record_alignment * (records.size - i) <= end
  }
}

pub fn Store.new(size: Kibibytes) -> Store {
  claim result.ring.size == size * 1024
  claim result.source_count() == 0

  Store { ring: List.filled(size * 1024, u8(0)), index: Index(u32(size * 1024)) }
}

// A store that's just large enough for some word texts. Each one's index is its message.
pub fn Store.of(texts: [[u8]]) -> Store {
  size = texts.sum(text => text.size.round_up(record_alignment)).ceil_div(1024)
  var store = Store(size.clamp(1, max_kibibytes))
  for message, text in texts { store.remember(Source { message, author: "", text }) }
  store
}

// A source that's larger than the whole store is forgotten at once, and displaces nothing.
pub fn Store.remember(edit self, source: Source) {
  claim @ring.size == old @ring.size

  // A source that fits becomes the newest. The others are the latest of those before it, intact.
  claim if @can_hold(source) {
    0 < @source_count() <= (old self).source_count() + 1
      and @entry(@source_count() - 1) == source.entry()
  }

  claim if @can_hold(source) {
    every id in 0..@source_count() - 1 {
      @entry(id) == (old self).entry(id + (old self).source_count() + 1 - @source_count())
    }
  }

  claim if not @can_hold(source) {
    @source_count() == (old self).source_count()
      and every id in 0..@source_count() { @entry(id) == (old self).entry(id) }
  }

  if source.text.is_empty() { return }
  size = (source.author.size + source.text.size).round_up(record_alignment)
  if size > @ring.size {
    @has_forgotten = true
    return
  }

  fits_before_end = @stream_size % @ring.size + size <= @ring.size
  start = if fits_before_end { @stream_size } else { @stream_size.round_up(@ring.size) }
  @stream_size = start + size
  while @records.first() is some(oldest) and oldest.start < @stream_size - @ring.size {
    invariant @records.size <= old @records.size
    invariant every i in 0..@records.size {
      @records[i] == (old @records)[i + old @records.size - @records.size]
    }

    @records.pop_front()
    @has_forgotten = true
  }

  // The records that are left are within a lap of the new one, so it overwrites none of them.
  prove every i in 0..@records.size {
    @records[i].start % @ring.size + @records[i].size() <= start % @ring.size
      or start % @ring.size + size <= @records[i].start % @ring.size
  }

  text_start = start + source.author.size
  write(edit @ring, start, source.author)
  write(edit @ring, text_start, source.text)
  @records.push_back(Record {
    start,
    author_size: source.author.size,
    text_size: source.text.size,
    message: source.message,
    is_secondhand: source.is_secondhand,
    has_marks: source.has_marks,
  })

  for window in fingerprints.windows(source.text, 0) {
    @index.add(window.fingerprint, text_start + window.span.start)
  }
}

pub spec fn Store.capacity(self) -> Int { @ring.size }

pub spec fn Store.can_hold(self, source: Source) -> Bool {
  source.text.size > 0 and source.author.size + source.text.size <= @ring.size
}

fn write(edit ring: [u8], start: Size, bytes: [u8]) {
  offset = start % ring.size
  ring[offset..offset + bytes.size].copy_from(bytes)
}

pub fn Store.source_count(self) -> Size { @records.size }

pub fn Store.source(self, id: SourceId) -> Source {
  claim id < @source_count() and result.entry() == @entry(id)

  record = @records[id]
  bytes = @ring[record.start % @ring.size..]
  Source {
    message: record.message,
    author: bytes[..record.author_size],
    is_secondhand: record.is_secondhand,
    has_marks: record.has_marks,
    text: bytes[record.author_size..record.author_size + record.text_size],
  }
}

// A message's own words, or its secondhand ones, if they're remembered. The secondhand come first.
pub fn Store.find(self, message: Int, is_secondhand: Bool) -> SourceId? {
  wanted = (message, not is_secondhand)
  var low = 0, high = @records.size
  while low < high {
    middle = (low + high) / 2
    key = (@records[middle].message, not @records[middle].is_secondhand)
    if key == wanted { return middle }
    if key < wanted { low = middle + 1 } else { high = middle }
  }

  none
}

// The last record that starts at or before an offset in the stream.
fn Store.source_at(self, offset: Size) -> SourceId {
  var low = 0, high = @records.size
  while high - low > 1 {
    middle = (low + high) / 2
    if @records[middle].start <= offset { low = middle } else { high = middle }
  }

  low
}

// Visits each source, and the position in its text, where a window may be, newest first. The
// caller has to confirm it. The window's first byte cheaply rules out most that only share a chain.
pub inline fn Store.each_candidate(
  self,
  fingerprint: u64,
  first_byte: u8,
  visit: fn(SourceId, Size),
) {
  oldest = @records.first() else return
  @index.each_candidate(fingerprint, oldest.start, offset => {
    if @ring[offset % @ring.size] != first_byte { return }
    id = @source_at(offset)
    visit(id, offset - @records[id].start - @records[id].author_size)
  })
}
