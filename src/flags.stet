// Remembers the latest `!` flags that were printed in full, so that a repeat can point back to one.
// They're only ever compared with other flags, so a misquotation still never becomes a source.
import ./store { Kibibytes }
import ./words { Span }

// About what a flag's entry in a map takes, besides its lines.
const entry_size = 64

// A small store may still hold a source that's misquoted in many ways.
const min_batch_size = 128 * 1024

// Each batch maps a flag's lines to the message that first had them. When the newer is full, the
// older is forgotten.
pub type Flags {
  newer: Map<List<u8>, Int> = Map(),
  older: Map<List<u8>, Int> = Map(),
  newer_size: Size = 0,
  batch_size: Size,
}

// A flag has its words twice over, so a batch is twice the size of the store.
pub fn Flags.new(store_size: Kibibytes) -> Flags {
  Flags { batch_size: max(2 * 1024 * store_size, min_batch_size) }
}

// The first message that's remembered to have had a flag with just these lines.
pub fn Flags.first_with(self, lines: [u8]) -> Int? { @older.get(lines) else @newer.get(lines) }

// Remembers the flags at these spans of a message's report.
pub fn Flags.remember(edit self, message: Int, report: [u8], spans: [Span]) {
  for span in spans { @add(message, report[span.start..span.end]) }
}

// A flag that's too large by itself displaces nothing.
fn Flags.add(edit self, message: Int, lines: [u8]) {
  size = lines.size + entry_size
  if size > @batch_size or @first_with(lines) is not none { return }
  if @newer_size + size > @batch_size {
    swap(edit @older, edit @newer)
    @newer.clear()
    @newer_size = 0
  }

  @newer[lines] = message
  @newer_size += size
}
