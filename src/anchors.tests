import ./testing/helpers { store_of }

fn anchors_in(texts: [Str], quote: Str) -> List<Text> {
  store = store_of(texts)
  [passage] = passages.split(store, quote) else panic("expected one passage")
  find(store, quote, passage).map(anchor => "{quote[anchor.run.start..anchor.run.end].trim()}")
}

test "a word or two beyond a change is found without a fingerprint" {
  expect anchors_in(
    ["I paid $50 for the lamp on 3 March.\n"],
    "I paid $60 for the lamp on 4 March.\n",
  ) == ["I paid", "for the lamp on", "March."]
}

test "words from another message aren't an anchor" {
  texts = ["I refund $80 today.\n", "Since it broke, I refund $50 today.\n"]
  expect anchors_in(texts, "Since it broke, I refund $80 today.\n")
    == ["Since it broke, I refund", "today."]
}

test "words that were moved aren't an anchor" {
  expect anchors_in(["a b c d e f g h i j k\n"], "a b c i j k d e f g h\n")
    == ["a b c", "d e f g h"]
}

test "words that were doubled are an anchor only once" {
  expect anchors_in(["a b c d e f g\n"], "a b c d c d e f g\n") == ["a b c d", "e f g"]
}

test "anchors match their source, in order" (source: List<Bool>, quoted: List<Bool>) {
  text = source.map(bit => "{bit} ").join("") + "end\n"
  quote = quoted.map(bit => "{bit} ").join("") + "end\n"
  store = store_of([text])
  for passage in passages.split(store, quote) {
    var end = passage.span.start, source_end = 0
    for anchor in find(store, quote, passage) {
      run = anchor.run
      expect end <= run.start < run.end <= passage.span.end and source_end <= run.source_start
      expect quote[run.start..run.end] == text[run.source_start..run.source_end()]
      (end, source_end) = (run.end, run.source_end())
    }
  }
}
