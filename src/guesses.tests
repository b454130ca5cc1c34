// Tries changed quotations that several messages could be the source of.
import ./helpers { on_copy, quoted, reply }

const signature = "Kind regards,\nAnn Smith"

const haggling: List<Text> = [
  "It cost $80 new.\n\n{signature}",
  "I can refund $80 by Friday.",
  "Please send more.\n\n{signature}",
  "I can refund $200 by Monday.",
]

// The report on these words, as a quotation or as a copy.
fn after_haggling(text: Str) -> List<Text> {
  last: Text = each(quoted(text), reply("Agreed.", "Bob", "Monday", text))
  on_copy((haggling + [last]).map(body => body[..]))
}

test "a changed price isn't set beside a later offer in like words" {
  expect after_haggling("I can refund $180 by Friday.") == [
    "! differs from #2 Bob",
    "!   quoted: I can refund [[$180]] by Friday.",
    "!   source: I can refund [[$80]] by Friday.",
  ]
}

test "nor beside a later message with the same signature" {
  expect after_haggling("It cost $180 new.\n\n{signature}") == [
    "! differs from #1 Ann",
    "!   quoted: It cost [[$180]] new.",
    "!   source: It cost [[$80]] new.",
    "= #1 Ann, 4 words: Kind regards, Ann Smith",
  ]
}
