fn text_of(message: Int, padding: Size) -> Text { "this is #{message} {"x".repeat(padding)}.\n" }

// The messages that the index leads to, and that hold just this text.
fn Store.messages_with(self, text: Str) -> List<Int> {
  window = fingerprints.windows(text, 0).first() else panic("the text has no words")
  var found = List<Int>()
  @each_candidate(window.fingerprint, text[0], (id, position) => {
    source = @source(id)
    if source.text[position..] == text.bytes { found.push(source.message) }
  })

  found
}

test "the store holds the latest messages intact, and finds just those" (paddings: List<u8>) {
  var store = Store(1)
  for message, padding in paddings {
    store.remember(Source { message, author: "author {message}", text: text_of(message, padding) })
  }

  first_kept = paddings.size - store.records.size
  expect store.has_forgotten == (first_kept > 0)
  expect min(paddings.size, 2) <= store.records.size <= 16
  expect store.ring.size == 1024
  for message, padding in paddings {
    found = store.messages_with(text_of(message, padding))
    if message < first_kept {
      expect found == []
    } else {
      expect found == [message]
      expect store.source(message - first_kept).author == "author {message}".bytes
    }
  }
}

test "a message may fill the store, and a larger one displaces nothing" {
  var store = Store(1)
  store.remember(Source { message: 1, author: "A", text: text_of(1, 1010) })
  expect not store.has_forgotten
  store.remember(Source { message: 2, author: "B", text: text_of(2, 1011) })
  expect store.has_forgotten
  expect store.messages_with(text_of(1, 1010)) == [1]
  expect store.messages_with(text_of(2, 1011)) == []
}
