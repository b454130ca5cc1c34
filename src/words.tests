table Word | text: Str {
  five     | "$5"
  fifty    | "$50"
  bare     | "50"
  long     | "a-word-that-is-longer-than-one-vector"
}

fn joined(list: [Word], separator: Str) -> Text { list.map(word => word.text + separator).join("") }

test "only the kind of separator may differ" {
  expect are_same("pay $50 now\n", "pay\n$50\tnow ")
  expect not are_same("pay $50 now\n", "pay $60 now\n")
  expect not are_same("pay $50 now\n", "Pay $50 now\n")
  expect not are_same("pay $5 0 ", "pay $50 ")
}

test "shared words are those of a comparison word by word" (shared: List<Word>, a: Word?, b: Word) {
  if a == b { return }
  other: List<Word> = if a is some(word) { [word] } else { [] }
  size = joined(shared, " ").size
  expect shared_start(joined(shared + other, " "), joined(shared + [b], "\n")) == size
  expect shared_end(joined(other + shared, " "), joined([b] + shared, "\n"), size + 99) == size
  expect count(joined(shared, " ")) == shared.size
}

expect shared_end("a bb cc ", "a bb cc ", 5) == 3
expect step_back("a bb cc ", 8, 2) == 2
expect step_back("a bb cc ", 2, 2) == 0
expect step_forward("a bb cc ", 0, 2) == 5
expect step_forward("a bb cc ", 3, 5) == 8
