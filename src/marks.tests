// Tries copies that have lost some or all of their inner `>` marks. Ann and Bob take turns.
import ./helpers { last_report, on_copy, quoted, reply }

const cracked = "The lamp arrived with a cracked shade. How much can you refund?"
const offer = "I can refund $80 by 15 January."
const folded: Text = "= #1 Ann, 12 words: The lamp arrived … can you refund?"

fn copy_of(text: Str) -> Text { reply("Agreed.", "Bob", "Monday", text) }

test "a changed price is flagged in a copy that has lost its marks, and when that's quoted" {
  forged = offer.replace("$80", "$180")
  (second, third) = ("{offer}\n\n> {cracked}", copy_of("{forged}\n\n{cracked}"))
  flag: List<Text> = [
    "! differs from #2 Bob",
    "!   quoted: I can refund [[$180]] by 15 January.",
    "!   source: I can refund [[$80]] by 15 January.",
  ]

  expect on_copy([cracked, second, third]) == flag + [folded]
  expect last_report([cracked, second, third, quoted(forged)]) == flag
}

test "just the answers in such a copy are added lines" {
  third = copy_of("{offer}\nPlease pay it to my card.\n\n{cracked}")
  expect on_copy([cracked, "{offer}\n\n> {cracked}", third]) == [
    "= #2 Bob, 7 words: {offer}",
    "* added to the copy",
    "*   Please pay it to my card.",
    folded,
  ]
}

test "a changed price is flagged on the wrapped rest of a `>` line, and when that's quoted" {
  first = "I have the receipt. Would you take $80 to keep it?"
  second = "> {first}\n\nPlease reply before 8 December, or I will escalate."
  third = copy_of(second.replace(" Would you take $80", "\nWould you take $180"))
  flag: List<Text> = [
    "! differs from #1 Ann",
    "!   quoted: Would you take [[$180]] to keep it?",
    "!   source: Would you take [[$80]] to keep it?",
  ]

  expect on_copy([first, second, third])
    == ["= #1 Ann, 4 words: I have the receipt."]
      + flag
      + ["= #2 Bob, 9 words: Please reply before 8 December, or I will escalate."]
  expect last_report([first, second, third, "> Would you take $180 to keep it?"]) == flag
}

test "an honest reply isn't flagged because the `>` line above it was wrapped" {
  first = "The lamp arrived with a cracked shade and a dented base."
  second = "On Monday, Ann wrote:\n> {first}\n\nI can refund $80."
  expect on_copy([first, second, copy_of(second.replace(" and", "\nand"))])
    == on_copy([first, second, copy_of(second)])
}
