// Examples of copies that have no `>`. Ann and Bob take turns.
import ./helpers { last_report }

const cracked = "The lamp arrived with a cracked base."
const offer = "I can refund $80 by 15 January."

fn header(name: Str, day: Str) -> Text {
  "-----Original Message-----\nFrom: {name}\nSent: {day}\nSubject: Lamp"
}

fn reply(text: Str, name: Str, day: Str, copied: Str) -> Text {
  "{text}\n\n{header(name, day)}\n\n{copied}"
}

fn quoted(body: Str) -> Text { "> " + body.replace("\n", "\n> ") }

// The last report from its first quotation on, which leaves out the sender's text and header.
fn on_copy(bodies: [Str]) -> List<Text> {
  lines = last_report(bodies)
  lines[lines.find_where(line => not (line.is_empty() or line.starts_with(" "))) else lines.size..]
}

test "a copy is folded, and its first header is the sender's own text" {
  expect last_report([cracked, reply(offer, "Ann", "Monday", cracked)]) == [
    "  {offer}",
    "",
    "  -----Original Message-----",
    "  From: Ann",
    "  Sent: Monday",
    "  Subject: Lamp",
    "",
    "= #1 Ann, 7 words: {cracked}",
  ]
}

test "a changed price in a copy is flagged, and again when that's quoted with `>`" {
  second = reply(offer, "Ann", "Monday", cracked)
  third = "Agreed.\n\n________________________________\nFrom: Bob\nSent: Tuesday\nSubject: Lamp\n\n"
    + second.replace("$80", "$180")
  expected: List<Text> = [
    "! differs from #2 Bob",
    "!   quoted: I can refund [[$180]] by 15 January.",
    "!   source: I can refund [[$80]] by 15 January.",
    "= #2 Bob, 8 words: -----Original Message----- From: … Sent: Monday Subject: Lamp",
    "= #1 Ann, 7 words: {cracked}",
  ]

  expect on_copy([cracked, second, third]) == expected
  fourth =
    on_copy([cracked, second, third, "That is not my offer.\n\nAnn wrote:\n\n{quoted(third)}"])
  expect fourth[0]
    == "= #3 Ann, 8 words: Agreed. ________________________________ From: … Sent: Tuesday Subject: Lamp"
  expect fourth[1..] == expected
}

test "a copy may have quotations in it, and its header doesn't decide who is credited" {
  paid = "I paid $120 for the lamp on 28 December, and it came broken."
  second = "> {paid}\n\nIt was perfect when I packed it. Please send me photos."
  third = "Here they are.\n\nFrom: The Marketplace\nDate: Tuesday\nSubject: Lamp\n\n"
    + second.replace("when ", "when\n")
  expect on_copy([paid, second, third]) == [
    "= #1 Ann, 13 words: I paid $120 for … on 28 December, and it came broken.",
    "= #2 Bob, 11 words: It was perfect … send me photos.",
  ]
}

test "a line in mid-sentence and an invented copy are flagged" {
  first = "I will pay for the return postage myself."
  second = reply("You refused.", "Ann", "Monday", first.replace("will ", "will\nnot\n"))
  expect on_copy([first, second]) == [
    "! differs from #1 Ann",
    "!   quoted: I will [[not]] pay for the return postage myself.",
    "!   source: {first}",
  ]

  invented = "Keep it, and have all your money back too."
  expect on_copy([first, second, reply("And you sent me this.", "Bob", "Sunday", invented)])
    == ["? matches nothing remembered", "?   {invented}"]
}

test "the first message's copy is flagged once, and never credited to its sender" {
  advert = "The lamp is as new, and costs $120."
  first = reply("Please look into this.", "Bob", "Sunday", advert)
  expect on_copy([first]) == ["? matches nothing remembered", "?   {advert}"]

  label = "The label says:\n\nFrom: Leeds\nDate: 28 December\n\nSo it was not my parcel."
  expect on_copy([first, label]) == []
  expect on_copy([first, label, reply("You did say so.", "Ann", "Monday", first)]) == [
    "= #1 Ann, 12 words: Please look into … Sent: Sunday Subject: Lamp",
    "= the unchecked quotation in #1 Ann, 8 words: The lamp is … and costs $120.",
  ]
}
