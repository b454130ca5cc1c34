// Generates threads that mix `>` quotations with copies, and add lines to the copies.
import random
import ./helpers { numbered_reports }
import ./paragraphs { Paragraph, new_paragraph, pick, sample_figures, wrapped }
import ./reader { Fate, read_report, words_of }

// A paragraph in a thread that has copies. Its depth counts headers too, and `marks` only its `>`.
pub data Entry {
  paragraph: Paragraph,
  marks: Int = 0,
  is_header: Bool = false,
  is_added: Bool = false,
}

pub fn mixed_thread(edit rng: random.Rng) -> List<List<Entry>> {
  var messages: List<List<Entry>> = [
    List.filled_by(1 + rng.below(4), _ => Entry { paragraph: new_paragraph(edit rng) }),
  ]

  for i in 0..1 + rng.below(6) {
    messages.push(mixed_reply(edit rng, messages[i], adds_lines: true))
  }

  messages
}

// Replies with `>` or with a copy. Lines are added to a copy wherever they're allowed.
pub fn mixed_reply(edit rng: random.Rng, earlier: [Entry], adds_lines: Bool) -> List<Entry> {
  is_copy = rng.below(3) > 0
  var reply: List<Entry> = [
    Entry { paragraph: Paragraph { ..new_paragraph(edit rng), has_blank_after: true } },
  ]
  if is_copy { reply.extend(header_entries()) }
  var may_add = is_copy and adds_lines
  for entry in earlier {
    is_in_header =
      reply.last() is some(last) and last.is_header and not last.paragraph.has_blank_after
    if may_add and not is_in_header and rng.below(3) == 0 { reply.push(added_entry(edit rng)) }
    if entry.is_header and entry.marks == 0 { may_add = false }
    reply.push(Entry {
      paragraph: Paragraph { ..entry.paragraph, depth: entry.paragraph.depth + 1 },
      marks: entry.marks + Int(not is_copy),
      is_header: entry.is_header,
    })
  }

  if is_copy and adds_lines and rng.below(2) == 0 { reply.push(added_entry(edit rng)) }
  reply
}

fn header_entries() -> List<Entry> {
  ["From: them", "Sent: earlier", "Subject: lamp"].map(line => Entry {
    paragraph: Paragraph {
      depth: 0,
      words: words_of(line),
      has_blank_after: line.ends_with("lamp"),
    },
    is_header: true,
  })
}

// New text, a single word, or a footer that's the same each time.
fn added_entry(edit rng: random.Rng) -> Entry {
  var paragraph = new_paragraph(edit rng)
  match rng.below(4) {
    0 => paragraph.words = [pick(edit rng, ["No.", "Why?"])]
    1 => paragraph.words = words_of("This mail was scanned for viruses.")
    else => {}
  }

  Entry { paragraph, is_added: true }
}

// Adds a reply that changes a figure, and maybe some that pass it on. Returns which word of the
// last message that figure is.
pub fn pass_on_forged(edit rng: random.Rng, edit messages: List<List<Entry>>) -> Int {
  var forged = mixed_reply(edit rng, messages[messages.size - 1], adds_lines: false)
  (forged_index, at) = change_figure(edit rng, edit forged)
  changed = copy forged[forged_index].paragraph.words
  messages.push(forged)
  for _ in 0..rng.below(3) {
    messages.push(mixed_reply(edit rng, messages[messages.size - 1], adds_lines: false))
  }

  last = messages[messages.size - 1].map(entry => entry.paragraph)
  index = last.find_where(paragraph => paragraph.words == changed) else panic("it wasn't passed on")
  last[..index].sum(paragraph => paragraph.words.size) + at
}

// Changes a quoted figure. Returns which paragraph it's in, and which of its words it is.
pub fn change_figure(edit rng: random.Rng, edit message: [Entry]) -> (Int, Int) {
  places = List
    .filled_by(message.size, i => i)
    .filter(
      i => message[i].paragraph.depth > 0
        and message[i].paragraph.words.any(word => sample_figures.has(word))
    )
  index = places[rng.below(places.size)]
  edit words = message[index].paragraph.words
  at = words.find_where(word => sample_figures.has(word)) else panic("it has a figure")
  words[at] = pick(edit rng, sample_figures.filter(figure => figure != words[at]))
  (index, at)
}

// Sometimes the lines with `>` are run together, headers and all.
pub fn mixed_body(edit rng: random.Rng, message: [Entry]) -> Text {
  runs_together = rng.below(2) == 0
  var paragraphs = List<Paragraph>(), body = ""
  for entry in message {
    if entry.is_header and entry.marks == 0 {
      body.add(wrapped(edit rng, paragraphs))
      paragraphs.clear()
      body.add(
        entry.paragraph.words.join(" ")
          + if entry.paragraph.has_blank_after { "\n\n" } else { "\n" }
      )
    } else if runs_together
        and edit paragraphs.last() is some(last)
        and last.depth == entry.marks
        and entry.marks > 0
        and last.words.last() != "wrote:" {
      last.words.extend(entry.paragraph.words)
    } else {
      paragraphs.push(Paragraph { ..entry.paragraph, depth: entry.marks })
    }
  }

  body + wrapped(edit rng, paragraphs)
}

// The last message's report, and the fate of each of its words.
pub fn mixed_fates(edit rng: random.Rng, messages: [List<Entry>]) -> (Text, List<Fate>) {
  fates_in(messages.map(message => mixed_body(edit rng, message)), messages)
}

pub fn fates_in(bodies: [Text], messages: [List<Entry>]) -> (Text, List<Fate>) {
  reports = numbered_reports(bodies)
  found = read_report(reports, messages.map(message => message.map(entry => entry.paragraph)))
  (reports[reports.size - 1], found)
}

pub fn expect_honest(report: Str, found: [Fate], messages: [List<Entry>]) {
  expect found.all(fate => fate is :kept | :folded)
  expect report.lines()
      .filter_map(line => line.strip_prefix("*   "))
      .flat_map(line => words_of(line))
    == messages[messages.size - 1]
      .filter(entry => entry.is_added)
      .flat_map(entry => entry.paragraph.words)
}
