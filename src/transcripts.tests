import ./folding
import ./headers
import ./layouts { Layout }
import ./testing/helpers { header, store_of }

fn stretches_of(body: Str) -> List<(Int, Text)> {
  scan = scanner.scan(body, Layout(headers.find(body)))
  shown = folding.pieces_of(store_of(["It came broken.\n"]), body, scan)
  transcript = of(1, scan, scan.typed.text(), shown) else return []
  transcript.stretches(Span { start: 0, end: transcript.text.size }).map(stretch => {
    text = transcript.text[stretch.span.start..stretch.span.end]
    (stretch.marks, text.words().list().join(" ").utf8_lossy())
  })
}

test "a transcript has each word with its marks, known or not" {
  expect stretches_of("Look:\n>> It came\n>> broken.\n> Did it?\n\nYes.\n> Never said.")
    == [(0, "Look:"), (2, "It came broken."), (1, "Did it?"), (0, "Yes."), (1, "Never said.")]
}

test "a copy's lines have just the marks that they show" {
  expect stretches_of("> Why?\n{header("Ann", "Monday")}\n\nSee:\n> It came broken.\nSo?") == [
    (1, "Why?"),
    (0, "-----Original Message----- From: Ann Sent: Monday Subject: Lamp See:"),
    (1, "It came broken."),
    (0, "So?"),
  ]
}

test "a message with no marks has no transcript" {
  expect stretches_of(each("Hello.", "No.\n>\n", "{header("Ann", "Monday")}\n\nIt came broken."))
    == []
}

test "the oldest are forgotten, and one that's too large displaces none" {
  var kept = Transcripts(1)
  for message, size in [50_000, 50_000, 50_000, 200_000] {
    kept.remember(Transcript { message, text: List.filled(size, u8('a')) })
  }

  expect kept.newest(9) == [2, 1] and kept.newest(1) == [2]
  expect [0, 1, 2, 3].map(message => kept.get(message)?.message) == [none, 1, 2, none]
}
