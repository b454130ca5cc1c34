// Remembers the latest `!` flags that were printed in full, so that a repeat can point back to one.
// They're only ever compared with other flags, so a misquotation still never becomes a source.
import ./store { Kibibytes }
import ./words { Span }

// About what a flag's entry in a map takes, besides its lines.
const entry_size = 64

// A small store may still hold a source that's misquoted in many ways.
const min_batch_size = 128 * 1024

// Each batch maps a flag's lines to the message that first had them. When the newer is full, the
// older is forgotten.
pub type Flags {
  newer: Map<List<u8>, Int> = Map(),
  older: Map<List<u8>, Int> = Map(),
  newer_size: Size = 0,
  pub readonly batch_size: Size,
  pub readonly reports: ProofOnly<List<List<u8>>> = proof_only([]),
}
  // Each flag was printed for the message that it's remembered with.
  claim every lines, message in @newer { was_printed(@reports, message, lines) }
  claim every lines, message in @older { was_printed(@reports, message, lines) }

  // However long the thread, the flags are bounded in number and in size.
  claim @newer.keys().sum(lines => lines.size + entry_size) <= @newer_size <= @batch_size
  claim @older.keys().sum(lines => lines.size + entry_size) <= @batch_size

// Whether one of a thread's reports, counting from 1, has this text.
pub spec fn was_printed(reports: [List<u8>], message: Int, text: [u8]) -> Bool {
  1 <= message <= reports.size
    and any at in 0..reports[message - 1].size + 1 { text.is_prefix_of(reports[message - 1][at..]) }
}

// A flag has its words twice over, so a batch is twice the size of the store.
pub fn Flags.new(store_size: Kibibytes) -> Flags {
  Flags { batch_size: max(2 * 1024 * store_size, min_batch_size) }
}

// The first message that's remembered to have had a flag with just these lines.
pub fn Flags.first_with(self, lines: [u8]) -> Int? {
  claim if result is some(message) { was_printed(@reports, message, lines) }

  @older.get(lines) else @newer.get(lines)
}

// Remembers the flags at these spans of the next message's report.
pub fn Flags.remember(edit self, message: Int, report: [u8], spans: [Span]) {
  proved require message == @reports.size + 1
  claim @reports == old @reports + [report] and @batch_size == old @batch_size

  @reports = proof_only(@reports + [report])
  for span in spans { @add(message, report[span.start..span.end]) }
}

// A flag that's too large by itself displaces nothing.
fn Flags.add(edit self, message: Int, lines: [u8]) {
  proved require was_printed(@reports, message, lines)

  size = lines.size + entry_size
  if size > @batch_size or @first_with(lines) is not none { return }
  if @newer_size + size > @batch_size {
    swap(edit @older, edit @newer)
    @newer.clear()
    @newer_size = 0
  }

  @newer[lines] = message
  @newer_size += size
}
