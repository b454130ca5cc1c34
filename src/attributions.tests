// Tries the "On … wrote:" lines that Apple Mail puts inside the `>` marks. Ann and Bob take turns.
import ./helpers { on_copy, quoted }

const cracked = "The lamp arrived with a cracked shade. How much can you refund?"
const to_ann = "On Jan 4, 2027, at 9:12 AM, Ann wrote:"
const to_bob = "On Jan 5, 2027, at 8:00 AM, Bob wrote:"

fn apple(text: Str, line: Str, earlier: Str) -> Text { "{text}\n\n{quoted("{line}\n\n{earlier}")}" }

fn unknown(line: Str) -> List<Text> { ["? matches nothing remembered", "?   {line}"] }

const folded: List<Text> = ["= #1 Ann, 12 words: The lamp arrived … can you refund?"]

test "the line gets `?` by itself each time, and the words below it are checked as usual" {
  second = apple("I can refund $80.", to_ann, cracked)
  expect on_copy([cracked, second]) == unknown(to_ann) + folded

  third = apple("Agreed.", to_bob, second.replace("$80", "$180"))
  flag: List<Text> = [
    "! differs from #2 Bob",
    "!   quoted: I can refund [[$180.]]",
    "!   source: I can refund [[$80.]]",
  ]

  expect on_copy([cracked, second, third]) == unknown(to_bob) + flag + unknown(to_ann) + folded
  fourth = apple("This is what I offered.", to_bob, "I can refund $80.")
  expect on_copy([cracked, second, third, fourth])
    == unknown(to_bob) + ["= #2 Bob, 4 words: I can refund $80."]
}
