import ./testing/helpers { store_of }

fn flat(text: [u8]) -> Text { text.words().list().join(" ").utf8_lossy() }

fn described(texts: [Str], body: Str) -> List<Text> {
  store = store_of(texts)
  scan = scanner.scan(body)
  pieces_of(store, body, scan).map(piece => match piece {
    :typed(typed) => flat(typed.lines)
    :folded(fold) => "={fold.source + 1} {flat(fold.quoted)}"
    :unmatched(_) | :attribution(_) => "? {flat(piece.text())}"
    :compared(shown) => {
      original = store.source(shown.source).text[shown.original.start..shown.original.end]
      "{flat(shown.quoted)} <{shown.source + 1} {flat(original)}"
    }
  })
}

const offer = "Hello Ann,\nI am sorry. I will refund $50 by 3 March 2027. Keep the lamp.\n"

test "the sentence that has a change is shown whole, and the others are folded" {
  expect described([offer], "> I am sorry. I will refund $50 by 9\n> March 2027. Keep the lamp.")
    == [
      "=1 I am sorry.",
      "I will refund $50 by 9 March 2027. <1 I will refund $50 by 3 March 2027.",
      "=1 Keep the lamp.",
    ]
}

test "a sentence that's cropped or extended isn't folded" {
  expect described(["It cost me €1 500\n"], "> It cost me €1")
    == ["It cost me €1 <1 It cost me €1 500"]
  expect described(["It cost me €1\n"], "> It cost me €1\n> 500")
    == ["It cost me €1 500 <1 It cost me €1"]
}

test "a dropped word is shown, though every quoted word matches" {
  expect described(["So I will not refund the $50.\n"], "> So I will refund the $50.")
    == ["So I will refund the $50. <1 So I will not refund the $50."]
}

test "a paragraph that's swapped in from another message is shown" {
  texts = ["Total: $80\n", "Hello Ann,\nHere is the bill.\nTotal: $50\nPlease pay soon.\n"]
  expect described(
    texts,
    "> Hello Ann,\n>\n> Here is the bill.\n>\n> Total: $80\n>\n> Please pay soon.",
  )
    == [
      "=2 Hello Ann,",
      "Here is the bill. Total: $80 Please pay soon. <2 Here is the bill. Total: $50 Please pay soon.",
    ]
}

test "a price that's changed by leaving out whole sentences is shown" {
  text = "The lamp:\nGood as new. It is $50.\nThe sofa:\nGood as new. It is $500.\n"
  [shown] = described([text], "> The lamp:\n>\n> Good as new. It is $500.")
    else panic("something was folded")
  expect shown == "The lamp: Good as new. It is $500. <1 {flat(text)}"
}

test "a reply in mid-sentence is kept, and nothing counts as left out" {
  expect described([offer], "> I am sorry. I will refund $50\nI am sorry.\n> by 3 March 2027.") == [
    "=1 I am sorry.",
    "I will refund $50 <1 I will refund $50",
    "I am sorry.",
    "by 3 March 2027. <1 by 3 March 2027.",
  ]
}

test "a few everyday words don't make a source" {
  invented = "Whatever happens to the parcel on its way, I will refund everything that you paid."
  expect described([offer], "> {invented}") == ["? {invented}"]
}
