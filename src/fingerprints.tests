test "windows stay within a paragraph, and a short paragraph is one window" {
  text = "a bb c dd\nYes.\tBye now\n"
  expect windows(text, 0).map(window => "{text[window.span.start..window.span.end]}")
    == ["a bb c ", "bb c dd\n", "Yes.\t", "Bye now\n"]
}

table Word | text: Str {
  short    | "a"
  eight    | "12345678"
  nine     | "123456789"
  euros    | "€€€!"
}

fn last_fingerprint(before: [Word], last: [Word]) -> u64? {
  text = (before + last).map(word => word.text).join(" ") + "\n"
  windows(text, 0).last()?.fingerprint
}

test "a fingerprint depends on its three words alone" (
  before: List<Word>,
  a: [Word; 3],
  b: [Word; 3],
) {
  expect last_fingerprint(before, a) == last_fingerprint([], a)
  expect (last_fingerprint(before, a) == last_fingerprint(before, b)) == (a == b)
}

fn Index.candidates(self, fingerprint: u64, oldest: Size) -> List<Int> {
  var found = List<Int>()
  @each_candidate(fingerprint, oldest, position => found.push(position))
  found
}

test "the index finds every position within its reach, after many laps" {
  reach = each(63, 64, 65)
  var index = Index(u32(reach))
  expect index.candidates(7, 0) == []
  for position in 0..1000 by 2 { index.add(7, position) }
  expect index.candidates(7, 1000 - reach) == List.filled_by(reach / 2, i => 998 - 2 * i)
}
