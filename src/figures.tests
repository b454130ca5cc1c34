fn answers(word: Str) -> (Bool, Bool, Bool) {
  (is_figure(word), is_likely_figure(word), may_belong_to_figure(word))
}

test "the three tests differ as the table in figures.stet says" {
  expect answers(each("$80", "Friday", "(Sept.", "Mary")) == (true, true, true)
  expect answers("ninety") == (true, true, false)
  expect answers(each("today", "may", "sat")) == (true, false, false)
  expect answers(each("٨٠", "FRIDAY")) == (true, false, true)
  expect answers(each("EUR", "€", "Lamp", "Ma")) == (false, false, true)
  expect answers(each("lamp", "isn't,")) == (false, false, false)
}
