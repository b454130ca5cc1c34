// Says where a quotation differs from its source, and whether that changes a price or a date.
import ./figures
import ./markers
import ./pieces { Comparison }
import ./previews
import ./sentences
import ./wording { has_no_digit }
import ./words { Span }

// What each text has between two of the runs that they share. Either span may be empty, or both.
pub data Difference { in_quote: Span, in_source: Span }

pub fn of(comparison: Comparison) -> List<Difference> {
  List.filled_by(comparison.shared.size + 1, i => before_run(comparison, i))
}

// An index that's one past the last run gives what follows that run.
fn before_run(comparison: Comparison, index: Size) -> Difference {
  var in_quote = Span { start: 0, end: comparison.quoted.size }, in_source = comparison.original
  if comparison.shared.get(index - 1) is some(run) {
    (in_quote.start, in_source.start) = (run.end, run.source_end())
  }

  if comparison.shared.get(index) is some(run) {
    (in_quote.end, in_source.end) = (run.start, run.source_start)
  }

  Difference { in_quote, in_source }
}

pub fn change_figure(comparison: Comparison, source: [u8]) -> Bool {
  claim result or every i in 0..comparison.shared.size + 1 {
    omitted = wording.source_part(source, comparison, i)
    has_no_digit(wording.quoted_part(comparison, i))
      and (omitted.size > 600 or has_no_digit(omitted))
  }

  of(comparison).any(difference => difference.changes_figure(comparison.quoted, source))
}

// The word on each side of a figure counts as part of it, as in "120 euros" or "next Friday".
fn Difference.changes_figure(self, quote: [u8], source: [u8]) -> Bool {
  if @in_quote.size() == 0 and @in_source.size() == 0 { return false }
  figures.has_figure(quote[@in_quote.start..@in_quote.end])
    or omits_figure(source[@in_source.start..@in_source.end])
    or @follows_figure(quote, source)
    or @precedes_figure(quote, source)
}

fn Difference.follows_figure(self, quote: [u8], source: [u8]) -> Bool {
  at = @in_source.start
  start = words.step_back(source, at, 1)
  not (sentences.is_edge(source, at) and sentences.is_edge(quote, @in_quote.start))
    and not markers.is_item(source, start)
    and figures.is_figure(source[start..at])
}

fn Difference.precedes_figure(self, quote: [u8], source: [u8]) -> Bool {
  at = @in_source.end
  not (sentences.is_edge(source, at) and sentences.is_edge(quote, @in_quote.end))
    and not markers.is_item(source, at)
    and figures.is_figure(source[at..words.step_forward(source, at, 1)])
}

// Many quotations may leave out the same huge stretch, so only what a flag would show is read.
fn omits_figure(omitted: [u8]) -> Bool {
  hidden = previews.hidden_part(omitted) else return figures.has_figure(omitted)
  figures.has_figure(omitted[..hidden.start]) or figures.has_figure(omitted[hidden.end..])
}
