fn split(text: Str) -> List<Text> {
  var found = List<Text>(), start = 0
  while start < text.size {
    end = edge_after(text, start + 1)
    found.push(text[edge_before(text, end - 1)..end - 1])
    start = end
  }

  found
}

test "a sentence ends at its punctuation or with its paragraph" {
  expect split("Hi Bob,\nI paid $50. Why? You said \"free.\" Él no pagó\tOK\n")
    == ["Hi Bob,", "I paid $50.", "Why?", "You said \"free.\"", "Él no pagó", "OK"]
}

test "a price or a date is never cut in two" {
  text = each(
    "by Mon. Sept. 5, 2026",
    "at 3 p.m. Friday",
    "am 3. März 2027",
    "le 15 juill. 2027",
    "for Rs. 500",
    "50 U.S. Dollars",
    "approx. €50",
  )

  expect split(text + "\n") == [text]
}

test "a search gives up in endless text" {
  text = "Stopped. " + "And ".repeat(1000) + "stopped. Then more\n"
  expect edge_before(text, 2009) == 0
  expect edge_after(text, 2009) == text.size
}

test "an abbreviation in a price or a date ends no sentence, whatever is joined to its front" {
  front = each("", "(", "[", "\"", "\u{201e}", "Mon.-", "Jan./", "15.–")
  figure = each(
    "Tues. March 5",
    "Thurs. March 5",
    "Sept. Friday",
    "17. März",
    "10:30a.m. Friday",
    "U.S.A. Dollars",
    "approx. EUR 50",
    "Approx. EUR 50",
    "max. USD 50",
    "excl. VAT",
  )

  expect split("It is {front}{figure}\n") == ["It is {front}{figure}"]
}

test "a price or a date may end a sentence" {
  figure = each("$12.50", "2027-01-15", "15/01/27", "15.01.2027", "5 March", "($50)", "it's")
  expect split("It is {figure}. Thanks\n") == ["It is {figure}.", "Thanks"]
}
