import ./testing/helpers { store_of }

// Each run as its message's number, a ? if it's ambiguous, and its words.
fn found_in(texts: [Str], quote: Str) -> List<Text> {
  find(store_of(texts), quote).map(run => {
    "{run.source + 1}{if run.is_ambiguous { "?" } else { "" }} {quote[run.start..run.end].trim()}"
  })
}

test "a run stops at a changed word, even one that begins or ends the same way" {
  price = each("$500", "$5", "-$50", "$60")
  expect found_in(["I will pay $50 for the lamp\n"], "I will pay {price} for the lamp\n")
    == ["1 I will pay", "1 for the lamp"]
}

test "the longest match wins, and a tie goes to the newest" {
  expect found_in(["a b c d e\n", "a b c d\n"], "a b c d e\n") == ["1 a b c d e"]
  expect found_in(["a b c d e\n", "a b c d\n"], "a b c d\n") == ["2? a b c d"]
}

test "a tie goes to the source that was being quoted" {
  expect found_in(["a b c d e f g\n", "e f g\n"], "a b c X e f g\n") == ["1 a b c", "1? e f g"]
}

test "fewer than three words are found only as a whole paragraph" {
  expect found_in(["a b c\nNo deal.\n"], "No deal.\n") == ["1 No deal."]
  expect found_in(["a b c\nNo deal.\n"], "a b\n") == []
}

test "an opening that too many messages share is recovered from what follows it" {
  texts = List.filled_by(100, i => "thank you for writing about order {i}\n")
  expect found_in(texts.map(text => text[..]), texts[0]) == ["1 {texts[0].trim()}"]
}

test "a run crosses a change of depth, but not a change of speaker" {
  expect found_in(["a b c d e\n"], "a b c\td\te\n") == ["1 a b c\td\te"]
  expect found_in(["a b c I did\n", "I did not\n"], "a b c\tI did not\n")
    == ["1 a b c", "2 I did not"]
}

test "runs are in order in text that repeats itself" (
  source: List<Bool>,
  quoted: List<(Bool, Bool)>,
) {
  text = source.map(bit => "{bit} ").join("") + "end\n"
  quote = quoted.map(((bit, is_deeper)) => "{bit}{if is_deeper { "\t" } else { " " }}").join("")
  found = find(store_of([text]), quote + "end\n")
  expect found.all(run => run.size() > 0)
  for i in 1..found.size {
    expect found[i - 1].start < found[i].start and found[i - 1].end < found[i].end
  }
}

test "a chance match across a change of speaker is dropped" {
  expect found_in(["a b c d e\n", "c d x\n", "x y z\n"], "a b c d\tx y z\n")
    == ["1 a b c d", "3 x y z"]
}

test "a tie goes to the source that a reply interrupted" {
  expect found_in(["a b c d e f\n", "p q r\nx d e f\n"], "a b c\tp q r\td e f\n")
    == ["1 a b c", "2 p q r", "1? d e f"]
}

test "a speaker's words are looked up again if the run before them matched only their start" {
  expect found_in(["a b c\na b c\n"], "a b c\ta b c\na b c\n") == ["1 a b c", "1 a b c\na b c"]
}
