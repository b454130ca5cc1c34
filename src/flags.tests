// With its entry, this takes 1 KiB.
fn flag(number: Int) -> Text { "{number}".pad_end(960) }

fn Flags.remember_whole(edit self, message: Int, report: Str) {
  @remember(message, report, [Span { start: 0, end: report.size }])
}

test "a flag is found by its exact lines, with the first message that had it" {
  var known = Flags(1)
  known.remember(1, "one two", [Span { start: 0, end: 3 }])
  known.remember(2, "one two", [Span { start: 0, end: 3 }, Span { start: 4, end: 7 }])
  expect known.first_with("one") == 1 and known.first_with("two") == 2
  expect known.first_with(each("", "on", "one ", "one two")) is none
}

test "the latest two batches of flags are kept" {
  (store_size, batch) = each((1, 128), (100, 200))
  var known = Flags(store_size)
  for number in 1..=2 * batch { known.remember_whole(number, flag(number)) }
  expect known.first_with(flag(1)) == 1

  known.remember_whole(2 * batch + 1, flag(2 * batch + 1))
  for number in 1..=2 * batch + 1 {
    expect known.first_with(flag(number)) == if number > batch { number } else { none }
  }
}

test "a flag that's known already, or too large, displaces nothing" {
  var known = Flags(1)
  for number in 1..=500 { known.remember_whole(number, flag(min(number, 2))) }
  for number in 501..=503 {
    huge = flag(number).repeat(200)
    known.remember_whole(number, huge)
    expect known.first_with(huge) is none
  }

  expect known.first_with(flag(1)) == 1 and known.first_with(flag(2)) == 2
}
