// Tries copies that have no `>`. In the examples, Ann and Bob take turns.
import random
import ./testing/helpers {
  added_in, header, last_report, on_copy, on_copy_of, passed_on, quoted, reply,
}
import ./testing/mixed_threads { expect_honest, mixed_fates, mixed_thread, pass_on_forged }

const cracked = "The lamp arrived with a cracked base."
const offer = "I can refund $80 by 15 January."

test "a copy is folded, and its first header is the sender's own text" {
  expect last_report([cracked, reply(offer, "Ann", "Monday", cracked)]) == [
    "  {offer}",
    "",
    "  -----Original Message-----",
    "  From: Ann",
    "  Sent: Monday",
    "  Subject: Lamp",
    "",
    "= #1 Ann, 7 words: {cracked}",
  ]
}

test "a changed price in a copy is flagged, and again when that's quoted with `>`" {
  second = reply(offer, "Ann", "Monday", cracked)
  third = "Agreed.\n\n________________________________\nFrom: Bob\nSent: Tuesday\nSubject: Lamp\n\n"
    + second.replace("$80", "$180")
  expected: List<Text> = [
    "! differs from #2 Bob",
    "!   quoted: I can refund [[$180]] by 15 January.",
    "!   source: I can refund [[$80]] by 15 January.",
    "= #2 Bob, 8 words: -----Original Message----- From: … Sent: Monday Subject: Lamp",
    "= #1 Ann, 7 words: {cracked}",
  ]

  expect on_copy([cracked, second, third]) == expected
  fourth =
    on_copy([cracked, second, third, "That is not my offer.\n\nAnn wrote:\n\n{quoted(third)}"])
  expect fourth[0]
    == "= #3 Ann, 8 words: Agreed. ________________________________ From: … Sent: Tuesday Subject: Lamp"
  expect fourth[1..] == expected
}

test "a copy may have quotations in it, and its header doesn't decide who is credited" {
  paid = "I paid $120 for the lamp on 28 December, and it came broken."
  second = "> {paid}\n\nIt was perfect when I packed it. Please send me photos."
  third = "Here they are.\n\nFrom: The Marketplace\nDate: Tuesday\nSubject: Lamp\n\n"
    + second.replace("when ", "when\n")
  expect on_copy([paid, second, third]) == [
    "= #1 Ann, 13 words: I paid $120 for … on 28 December, and it came broken.",
    "= #2 Bob, 11 words: It was perfect … send me photos.",
  ]
}

test "a line in mid-sentence and an invented copy are flagged" {
  first = "I will pay for the return postage myself."
  second = reply("You refused.", "Ann", "Monday", first.replace("will ", "will\nnot\n"))
  expect on_copy([first, second]) == [
    "! differs from #1 Ann",
    "!   quoted: I will [[not]] pay for the return postage myself.",
    "!   source: {first}",
  ]

  invented = "Keep it, and have all your money back too."
  expect on_copy([first, second, reply("And you sent me this.", "Bob", "Sunday", invented)])
    == ["? matches nothing remembered", "?   {invented}"]
}

test "the first message's copy is flagged once, and never credited to its sender" {
  advert = "The lamp is as new, and costs $120."
  first = reply("Please look into this.", "Bob", "Sunday", advert)
  expect on_copy([first]) == ["? matches nothing remembered", "?   {advert}"]

  label = "The label says:\n\nFrom: Leeds\nDate: 28 December\n\nSo it was not my parcel."
  expect on_copy([first, label]) == []
  expect on_copy([first, label, reply("You did say so.", "Ann", "Monday", first)]) == [
    "= #1 Ann, 12 words: Please look into … Sent: Sunday Subject: Lamp",
    "= the unchecked quotation in #1 Ann, 8 words: The lamp is … and costs $120.",
  ]
}

const question = "Will you pay for the return postage?"
const deadline = "I would like an answer by Friday."
const letter: Text = [cracked, question, deadline].join("\n\n")

const answered: Text = reply(
  "My answers are below.",
  "Ann",
  "Monday",
  [
    cracked,
    "It was perfect when I packed it.",
    question,
    "I will pay up to $15 for that.",
    "Keep the receipt,\nplease.",
    deadline,
  ].join("\n\n"),
)

test "lines between a copy's sentences are printed as added" {
  expect on_copy([letter, answered]) == [
    "= #1 Ann, 7 words: {cracked}",
    "* added to the copy",
    "*   It was perfect when I packed it.",
    "= #1 Ann, 7 words: {question}",
    "* added to the copy",
    "*   I will pay up to $15 for that.",
    "*",
    "*   Keep the receipt,",
    "*   please.",
    "= #1 Ann, 7 words: {deadline}",
  ]
}

test "added lines keep their spacing and escapes, but not the blank lines around them" {
  expect on_copy_of("Why?", "\n \n  It's  [x]\t\u{1b}\n\n\nWhy?\n\n\n= #1 Ann\n\n") == [
    "* added to the copy",
    `*     It's  [x]` + "\t" + `\x1b`,
    "= #1 Ann, 1 word: Why?",
    "* added to the copy",
    "*   = #1 Ann",
  ]
}

test "added lines are printed though they repeat another message, however long that is" {
  (voucher, ask) = ("I can offer you a voucher for the shop.", "Let me know what you think.")
  earlier = each("I will not accept store credit.", "{cracked} {question} {deadline}")
  third = reply("See below.", "Bob", "Tuesday", [voucher, earlier, ask].join("\n\n"))
  expect on_copy([earlier, "{voucher}\n\n{ask}", third]) == [
    "= #2 Bob, 9 words: I can offer … for the shop.",
    "* added to the copy",
    "*   {earlier}",
    "= #2 Bob, 6 words: {ask}",
  ]
}

test "added lines are printed though they repeat the source, or begin as it goes on" {
  line = each(cracked, question, deadline, "Will you pay", "I would like no such thing.")
  at = each(0..=3)
  var lines: List<Str> = [cracked, question, deadline]
  lines.insert(at, line)
  expect added_in(on_copy_of(letter, lines.join("\n"))) == [line]
}

test "a short message isn't taken for the source of a copy that has its words" {
  copied = each("Hello Bob.\n\n{letter}", "Hello Bob.\n\n{letter.replace("Friday", "Monday")}")
  third = reply("See below.", "Ann", "Monday", copied)
  expect added_in(on_copy(["Hello Bob.\n\n{letter}", "Hello Bob.", third])) == []
}

test "words within a line, in place of the source's or deeper down aren't added lines" {
  planted = "Store credit is fine."
  second = reply(offer, "Ann", "Monday", letter)
  report = on_copy([
    letter,
    second,
    reply(
      "Look.",
      "Bob",
      "Tuesday",
      each(
        second.replace(offer, "{offer} {planted}"),
        second.replace(offer, "{planted} {offer}"),
        second.replace(offer, planted),
        second.replace("Sent:", "{planted}\nSent:"),
        second.replace(cracked, "{planted}\n\n{cracked}"),
        second.replace(question, "{planted}\n\n{question}"),
      ),
    ),
  ])

  expect added_in(report) == []
  expect report.any(line => line.contains("[[{planted}]]"))
}

test "a line with no `>` is added beside a quotation, unless it's in mid-sentence or the wrapped rest" {
  second = "> {cracked} {question}\n\nNo, I will not."
  (copied, expected): (Text, List<Text>) = each(
    (second.replace("\n\n", "\nReally?\n"), ["Really?"]),
    (second.replace(" Will", "\nWill"), []),
    (second.replace(" Will", "\nWill\nit last?\n> Will"), ["Will", "it last?"]),
    (second.replace(" postage?", "\npostage?\n\nReally?"), ["Really?"]),
    (second.replace("you pay", "you\n\nnot\n\n> pay"), []),
  )

  expect added_in(on_copy([
    "{cracked} {question}",
    second,
    reply("Look.", "Bob", "Tuesday", copied),
  ])) == expected
}

test "lines beside a changed sentence are added, and the change is still flagged" {
  (real, flag) = each(
    ("I paid $120 for the lamp.", "!   quoted: I paid [[$20]] for the lamp."),
    ("The price of it was $120 then.", "!   quoted: The price of it was [[$20]] then."),
    ("I paid $120 then.", "?   I paid $20 then."),  // No three words are left in a row.
  )

  changed = real.replace("$120", "$20")
  copied = [cracked, "I doubt it.", changed, "You did not.", deadline].join(each("\n", "\n\n"))
  report = on_copy_of([cracked, real, deadline].join(" "), copied)
  expect added_in(report) == ["I doubt it.", "You did not."]
  expect report.has(flag)
}

test "a changed sentence isn't taken for an added one where its source says it twice" {
  source = [offer, cracked, offer, question, offer]
  var copied = copy source
  copied[each(0, 2, 4)] = "I can refund $180 by 15 January."
  report = on_copy_of(source.join("\n\n"), copied.join("\n\n"))
  expect added_in(report) == [] and report.any(line => line.contains("[[$180]]"))
}

test "a copy that's cut short has added lines only where nothing is missing" {
  report = on_copy_of(letter, [cracked, "It was perfect.", question, "Never mind."].join("\n\n"))
  expect added_in(report) == ["It was perfect."]
  expect report.any(line => line.contains("[[Never mind.]]"))
}

test "a whole line is added beside words that were put within a line" {
  report = on_copy_of(letter, "{cracked} Or so\nI say.\nYou do?\nPerhaps. {question}\n\n{deadline}")
  expect added_in(report) == ["You do?"]
  expect report.any(line => line.contains("[[Or so I say.]]"))
  expect report.any(line => line.contains("[[Perhaps.]]"))
}

test "a copy with no known source has no added lines, though it shares a few words with one" {
  copied = "Hello Bob.\n\nThe lamp arrived today, and I could not be more pleased with its looks."
  expect added_in(on_copy_of(letter, copied)) == []
}

test "an answer is added though the sentence that it repeats is further down, in mid-line" {
  expect added_in(on_copy_of("{question} {deadline}", "{question}\nYes.\n{question} {deadline}"))
    == [question, "Yes."]
}

test "a changed sentence isn't taken for an added line because an answer begins as it does" {
  changed = each("I paid $20 then.", "You paid $20.")
  report = on_copy_of(
    "{cracked} I paid $120 then. {deadline}",
    [cracked, changed, "I doubt it.", deadline].join("\n"),
  )

  expect not added_in(report).has(changed)
}

test "added lines that are passed on fold into a reference to their sender" {
  expect on_copy([letter, answered, passed_on(answered)]) == [
    "= #2 Bob, 12 words: My answers are … Sent: Monday Subject: Lamp",
    "= #1 Ann, 7 words: {cracked}",
    "= #2 Bob, 7 words: It was perfect when I packed it.",
    "= #1 Ann, 7 words: {question}",
    "= #2 Bob, 12 words: I will pay … to $15 for … the receipt, please.",
    "= #1 Ann, 7 words: {deadline}",
  ]
}

fn with_answer(answer: Str) -> Text {
  reply("See below.", "Ann", "Monday", [question, answer, deadline].join("\n\n"))
}

test "a change to an added line is flagged, and the text around it isn't" {
  second = with_answer("I will pay up to $15 for the postage.")
  expect on_copy(["{question}\n\n{deadline}", second, passed_on(second.replace("$15", "$45"))]) == [
    "= #2 Bob, 10 words: See below. -----Original … Sent: Monday Subject: Lamp",
    "= #1 Ann, 7 words: {question}",
    "! differs from #2 Bob",
    "!   quoted: I will pay up to [[$45]] for the postage.",
    "!   source: I will pay up to [[$15]] for the postage.",
    "= #1 Ann, 7 words: {deadline}",
  ]
}

test "an added line is its sender's though it's short, or like its neighbors" {
  answer = each("No.", "I would", question, deadline.replace("Friday", "Monday"))
  report =
    on_copy(["{question}\n\n{deadline}", with_answer(answer), passed_on(with_answer(answer))])
  expect report.map(line => line.first_bytes(4)) == ["= #2", "= #1", "= #2", "= #1"]
}

test "an added line that's replaced is flagged, even by words that the thread has" {
  (answer, other) = each(("$15", "$45"), ("Yes, I will pay it.", cracked), ("No.", "Yes."))
  report = on_copy([letter, with_answer(answer), passed_on(with_answer(other))])
  expect report.any(
    line => line.contains(other) and (line.starts_with("?") or line.starts_with("!"))
  )
}

test "part of a message with added lines may be quoted, and they may be left out" {
  (first, second) = ("{question}\n\n{deadline}", with_answer("I doubt it."))
  expect on_copy([first, second, passed_on(second.replace("I doubt it.\n\n", ""))])[1..]
    == ["= #1 Ann, 14 words: Will you pay … answer by Friday."]
  expect last_report([first, with_answer("No."), "> {question} No.\nWhy not?"])
    == ["= #1 Ann, 7 words: {question}", "= #2 Bob, 1 word: No.", "  Why not?"]
}

test "another copy of the same source doesn't get the first one's added lines" {
  first = "{question}\n\n{deadline}"
  expect on_copy([
    first,
    with_answer(each("I doubt it.", deadline)),
    reply("Well?", "Ann", "Monday", first),
  ]) == ["= #1 Ann, 14 words: Will you pay … answer by Friday."]
}

test "a whole earlier message that's planted deeper down is flagged" {
  (second, planted) =
    (reply(offer, "Ann", "Monday", cracked), "Yes, I would accept store credit instead.")
  third = reply("Look.", "Bob", "Tuesday", second.replace(cracked, "{planted}\n\n{cracked}"))
  expect on_copy([cracked, second, planted, third]).has("!   quoted: [[{planted}]] {cracked}")
}

test "what's below a header that was rewrapped out of shape is still deeper down" {
  second = reply("No.", "Bob", "Monday", "{letter} {offer}")
  copied = second.replace("\nSent", " Sent").replace("$80", "$180")
  report = on_copy(["{letter} {offer}", second, reply("Look.", "Bob", "Tuesday", copied)])
  expect added_in(report) == [] and report.has("!   quoted: I can refund [[$180]] by 15 January.")
}

const registered = "Lamps Ltd is registered in England."
const scanned = "This mail was scanned for viruses."

const with_footer: Text =
  reply("Please send me photos of it.", "Ann", "Monday", "{cracked}\n\n{registered}")

test "a footer is added below a copy of any depth" {
  expect on_copy([cracked, with_footer])
    == ["= #1 Ann, 7 words: {cracked}", "* added to the copy", "*   {registered}"]

  footer = each(scanned, registered, cracked)
  third = reply("Here they are.", "Bob", "Tuesday", "{with_footer}\n\n{footer}")
  expect on_copy([cracked, with_footer, third]) == [
    "= #2 Bob, 14 words: Please send me … Sent: Monday Subject: Lamp",
    "= #1 Ann, 7 words: {cracked}",
    "= #2 Bob, 6 words: {registered}",
    "* added to the copy",
    "*   {footer}",
  ]
}

test "a footer is flagged unless every message above it is whole and unchanged, however far back" {
  copied = each(
    with_footer.replace("\n\n{registered}", ""),
    with_footer.replace("England", "Wales"),
    with_footer.replace("cracked", "fine"),
    with_footer.replace("photos", "proof"),
    with_footer.replace("\n\n{cracked}", ""),
    with_footer.replace("\n\n{cracked}\n\n{registered}", ""),
    "{with_footer}\n\n{header("Ann", "Sunday")}",
  )

  third = reply("Here they are.", "Bob", "Tuesday", "{copied}\n\n{scanned}")
  fourth = reply("Thanks.", "Ann", "Friday", "{third}\n\nSent from my phone.")
  bodies: List<Str> = [cracked, with_footer, third, fourth]
  report = on_copy(bodies[..each(3, 4)])
  expect added_in(report) == []
  expect report.any(line => line.contains(scanned) and line[0] is '!' | '?')
}

test "a footer is added below the first message's unchecked copy" {
  first = reply("Please look into this.", "Bob", "Sunday", offer)
  expect added_in(on_copy([first, reply("I will.", "Ann", "Monday", "{first}\n{scanned}")]))
    == [scanned]
}

test "a counteroffer at the top of a copy isn't flagged when it's passed on, and nor is the offer" {
  counter = offer.replace("$80", "$90")
  second = reply(
    "See below.",
    "Ann",
    "Monday",
    [counter, offer, counter.replace("15", "9"), deadline].join("\n"),
  )
  report = on_copy(["{offer} {deadline}", second, passed_on(second)])
  expect report.all(line => line.starts_with("= "))
}

test "a short source is found among added lines that repeat a longer message's footer" {
  second = "Any news?\n\n{registered} {scanned}"
  fourth = reply("See below.", "Ann", "Monday", "Good.\n\nIt came today.\n\n{registered} {scanned}")
  expect added_in(on_copy([cracked, second, "It came today.", fourth]))
    == ["Good.", "{registered} {scanned}"]
}

test "a changed sentence that's wrapped isn't added because the next line begins as it does" {
  copied = "{cracked}\nI paid for it all with\n$20 today.\nI doubt that it was today.\n{deadline}"
  report = on_copy_of("{cracked} I paid for it all with $120 today. {deadline}", copied)
  expect not added_in(report).has("$20 today.") and report.any(line => line.contains("[[$20"))
}

test "a line that's planted below a deeper header is set beside the words that it begins like" {
  second = reply(offer, "Ann", "Monday", cracked)
  third = reply("Look.", "Bob", "Tuesday", second.replace(cracked, "The box was fine.\n{cracked}"))
  expect on_copy([cracked, second, third]).has("!   quoted: [[The box was fine.]] {cracked}")
}

test "a price deeper down is flagged though it's changed into that of another message in the copy" {
  form =
    each("I can refund % by 15 January.", "For the lamp I can refund %", "% is what I can refund.")
  (real, other) = (form.replace("%", "$80"), form.replace("%", "$180"))
  second = reply("{other}\n\n{deadline}", "Ann", "Monday", real)
  report = on_copy([real, second, passed_on(second.replace("$80", "$180"))])
  expect report.has("!   quoted: " + form.replace("%", "[[$180]]"))
}

test "in an honest thread of copies and quotations, just the added lines get `*`, and nothing a flag" (
  seed: u64,
) {
  var rng = random.new(seed)
  messages = mixed_thread(edit rng)
  (report, found) = mixed_fates(edit rng, messages)
  expect_honest(report, found, messages)
}

test "a changed figure in a copy or an added line is flagged, however often it's passed on" (
  seed: u64,
) {
  var rng = random.new(seed)
  var messages = mixed_thread(edit rng)
  changed = pass_on_forged(edit rng, edit messages)
  expect mixed_fates(edit rng, messages).1[changed] == :flagged
}
