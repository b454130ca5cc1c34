// Each word text has its side of the difference between two bars.
fn changes_figure(quote: Str, source: Str) -> Bool {
  Difference { in_quote: between_bars(quote), in_source: between_bars(source) }.changes_figure(
    quote.replace("|", ""),
    source.replace("|", ""),
  )
}

fn between_bars(text: Str) -> Span {
  [before, inside, _] = text.split('|').list() else panic("a text has two bars")
  Span { start: before.size, end: before.size + inside.size }
}

test "a figure is changed if it's replaced, put in or left out" {
  expect changes_figure("I paid |$20 |for it. ", "I paid |$120 |for it. ")
  expect changes_figure("It came |on Friday |broken. ", "It came ||broken. ")
  expect changes_figure("I paid ||dollars. ", "I paid |some ninety |dollars. ")
}

test "the word on each side of a figure is part of it" {
  expect changes_figure("I paid 120 |euros. |", "I paid 120 |dollars. |")
  expect changes_figure("|EUR |50 ", "|USD |50 ")
  expect changes_figure("Come |next |Friday. ", "Come ||Friday. ")
  expect changes_figure("It cost 120 |cents |", "It cost 120 ||")
}

test "a figure isn't changed if it's further off, in another sentence or a marker" {
  expect not changes_figure("I |receive |the $120. ", "I |recieve |the $120. ")
  expect not changes_figure("I paid $120. |It’s |bent. ", "I paid $120. |It's |bent. ")
  expect not changes_figure("It |isn’t. |Friday is fine. ", "It |isn't. |Friday is fine. ")
  expect not changes_figure("1. |isn’t |2. is ", "1.\u{c}|isn't |2.\u{c}is ")
  expect not changes_figure("I paid ||$120. ", "I paid ||$120. ")
}

test "a figure in a long omission counts only where a flag would show it" {
  filler = "more ".repeat(100)
  expect changes_figure("a ||z ", "a |b $5 {filler}{filler}|z ")
  expect changes_figure("a ||z ", "a |{filler}{filler}$5 y |z ")
  expect not changes_figure("a ||z ", "a |{filler}$5 {filler}|z ")
}
