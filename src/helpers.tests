import ./store { Source, Store }

// A store that remembers these word texts, as messages 1, 2 and so on.
pub fn store_of(texts: [Str]) -> Store {
  var remembered = Store(16)
  for i, text in texts {
    remembered.remember(Source { message: i + 1, author: "", text })
  }

  remembered
}
