// Tells text that differs from a source's only in its prices and dates. That's a changed copy, and
// mustn't pass for an added line, even where nothing is missing beside it.
//
// It could pass for one in three ways. Each only shows against a different text, so each is stopped
// by the step that has that text:
// - One of the source's own sentences is repriced and moved. `insertions.fit` sees that.
// - So is a sentence that the source only quoted, in a copy that has lost its marks. Only the
//   source's transcript has that sentence, so it takes `placements.find`.
// - The rest of the copy is all of a shorter message, from which nothing is then missing. Only
//   `originals.find` compares the copy with the other sources.
import ./figures
import ./sentences
import ./words { Span }

// Whether one word text differs from another, but only in which figures it has.
pub fn is_variant(a: [u8], b: [u8]) -> Bool {
  if words.are_same(a, b) { return false }
  var others = b.words()
  for word in a.words() {
    other = others.next() else return false
    if word != other and not (figures.is_figure(word) and figures.is_figure(other)) { return false }
  }

  others.next() is none
}

// Those spans of a copy, of some that are in order, which have a variant of a sentence that the
// rest of the copy lacks.
pub fn replacements(copied: [u8], source: [u8], added: [Span]) -> List<Span> {
  if not added.any(span => figures.has_figure(copied[span.start..span.end])) { return [] }
  var lacking = Map<List<u8>, Int>(), start = 0
  for pattern in patterns(source) { lacking.get_or_insert(pattern, 0) += 1 }
  for span in added + [Span { start: copied.size, end: copied.size }] {
    for pattern in patterns(copied[start..span.start]) { lacking.get_or_insert(pattern, 0) -= 1 }
    start = span.end
  }

  added.filter(
    span => patterns(copied[span.start..span.end]).any(pattern => (lacking.get(pattern) else 0) > 0)
  )
}

// Each sentence that has a figure, with a tab in place of each run of those.
fn patterns(text: [u8]) -> List<List<u8>> {
  var found = List<List<u8>>(), pattern = List<u8>(), start = 0
  while start < text.size {
    end = words.step_forward(text, start, 1)
    word = text[start..end - 1]
    if not figures.is_figure(word) {
      pattern.extend(word)
      pattern.push(words.space)
    } else if pattern.last() != '\t' {
      pattern.push('\t')
    }

    if sentences.is_edge(text, end) {
      if pattern.has('\t') { found.push(copy pattern) }
      pattern.clear()
    }

    start = end
  }

  found
}
