# Reviews

## 8 January 2027, at 5180f55

I ran the built program on the 28 given cases, which pass, and on some 90 threads by hand: repeats, copies, MIME, character sets, a cut-off mbox, one thread twice, and the report as input. I also ran 80,000 generated threads of haggling, each as written and with a price changed, 80,000 jumbled ones, and a few large, hostile ones. Nothing crashed, and I saw no wrong "as in".

Below, each thread is an mbox whose messages are from Ann and Bob in turn. `HEADER` stands for `From: Bob\nSent: Monday\nSubject: Lamp\n\n`, or the same with `Ann`.

### Bugs, worst first

**1. A changed price in a copy gets no flag if the copy has lost its inner `>` marks.**

    #1 The lamp arrived with a cracked shade. How much can you refund?
    #2 I can refund $80 by 15 January.\n\n> The lamp arrived with a cracked shade. How much can you refund?
    #3 Agreed.\n\nHEADER I can refund $180 by 15 January.\n\nThe lamp arrived with a cracked shade. How much can you refund?
    #4 > I can refund $180 by 15 January.

- Right: `!` in #3 and #4, with `$180` against Bob's `$80`, by SPEC.md and rule 3. With `$80` left alone, the program does credit that line to Bob.
- Got: no `!`, `~` or `?`. #3 has the line under `* added to the copy`, with no `$80` in sight. #4 folds it, as `= #3 Ann, 7 words: I can refund $180 by 15 January.`
- A price that's changed into another of the same copy passes too. With #1 `Postage was $141.\n\nPostage was $671.` and #2 `HEADER Postage was $671.\n\nPostage was $671.`, one line folds, the other gets `*`, and `$141` is gone.

**2. In an mbox, a quoted line that begins `>From ` is printed as typed, and isn't checked.**

    #1 From 3 January I will pay $80 a month.
    #2 >From 3 January I will pay $180 a month.\nAgreed.

- Python's `mailbox.mbox` wrote the file. It puts a `>` before each `From ` line, which is all that README.md asks.
- Right: `!` with `$180` against `$80`, as the same two messages get as .eml files, or else a warning that the line is in doubt.
- Got: the sentence as Bob's own, with no flag or `+` line. A later quotation of it folds into `= #2 Bob`.

**3. A changed date is hidden if its day or month is all in lowercase or all in capitals.**

    #1 I will send the refund on FRIDAY at the very latest.
    #2 Too soon.
    #3 I will send the refund on MONDAY at the very latest.
    #4 Agreed.\n\n> I will send the refund on FRIDAY at the very latest.

- Right: the reference shows the day, as it does for `Friday`. README.md says that a reference shows its dates because such a swap can't be flagged.
- Got: `= #1 Ann, 11 words: I will send … the very latest.` It's the same for `friday`, and `the 5th of march` comes out as `the 5th of …`.
- Such a flag is also shortened when it's repeated, as in `as in #2, 10 words: [[MONDAY]] for [[FRIDAY]]`, though README.md says that a changed date keeps its three lines every time.

**4. The `source:` line leaves out the true price or date if that's a sentence of its own at the quotation's edge.**

    #1 Here is my final offer:\n\n$80
    #2 > Here is my final offer:\n>\n> $180

- Right: `source: Here is my final offer: [[$80]]`. SPEC.md has a changed price shown in full.
- Got: `quoted: Here is my final offer: [[$180]]` above `source: Here is my final offer:`, as if Ann had named no price.
- It's the same in a copy, for `$80\n\nThat is my final offer.`, and for `When can I send it? Friday.` quoted with `Monday.`

**5. Repeated flags can take minutes.** This takes a hostile party, who can write all of it.

    #1        900,000 times `x`, then \n\nWe sent the lamp back.
    #2 to #12 20,000 times `> I sent the lamp back.\n\n`

- Right: under a second for these 6 MB. It takes 0.35 s if each message has a different first word, so that no flag is a repeat.
- Got: 143 s.

### Gaps for the owner to decide

I saw each of these. All but the last two are named in README.md or NOTES.md.

- **An honest answer can be flagged, and the other party's words credited to its sender.** With #1 `The parcel came on 7 December and the box was wet through on two sides.`, Bob asks `When did the other one come?` above a `>` quotation of it. Ann copies that, and answers below the question with the same sentence for `16 December`. Bob's question is printed as `* added to the copy`, and her answer as a misquotation of #1.
- **An old offer can pass for the new one with no price shown.** If two messages of over 200 bytes differ only in `$180` and `$80`, a whole quotation of the older is just `= #1 Ann, 47 words: Hello Bob, I … the postage. Ann`.
- **Some copies aren't checked, and nothing says so.** A changed price is printed as the sender's own below `Von:`, below `*From:*`, or with no blank line after `Subject:`.
- **Other dates and prices are shortened in a repeat:** `[[today]] for [[tomorrow]]`, `[[abril]] for [[marzo]]` after `5 de`, and `[[cents]] for [[dollars]]` after `120 Canadian`.
- **A party's own words below a pasted header aren't credited to them.** They get `?`, or are called "the unchecked quotation in #1".
- **A party can forge a message** in an mbox whose `From ` lines aren't escaped.
- **An e-mail can offer $20 in its plain text and $120 in its HTML.** Only the $20 is printed, with no note.
- **A condition can be dropped with no flag.** `- store credit` folds without `I will not accept:`.
- **So can a copy's last sentence.** A copy of `I will pay $80 for it. That is only if you return it first.` that stops after `it.` folds, and nothing says that it was cut short.
- **An "On Jan 4, 2027, at 9:12 AM, Ann wrote:" line inside the `>` marks,** where Apple Mail puts it, gets `!` on an honest quotation. It has digits, so it's never shortened: the fourth message has three such flags in full.

## 8 January 2027, second review, at c95f63f

I looked where the first review hadn't: signatures, replies below a quotation or to an older message, copies that wrap `>` lines, nested MIME, mbox separators, other scripts' digits, a full store and bad arguments. That took some 100 threads by hand and 72,000 generated ones, honest and forged. Nothing crashed. The slowest of 15 large threads took 11 s, for 3,000 one-line quotations of a 600 KB message that had been answered in a copy.

Threads are written as above, and the bugs' numbers carry on.

### Bugs, worst first

**6. A changed price in a copy gets no flag if it's on the wrapped rest of a `>` line.** Unlike in bug 1, the copy has kept its marks.

    #1 I have the receipt. Would you take $80 to keep it?
    #2 > I have the receipt. Would you take $80 to keep it?\n\nPlease reply before 8 December, or I will escalate.
    #3 HEADER > I have the receipt.\nWould you take $180 to keep it?\n\nPlease reply before 8 December, or I will escalate.
    #4 > Would you take $180 to keep it?

- Right: `!` in #3 and #4, with `$180` against `$80`, by SPEC.md and rule 3. #3 does get that if the line isn't wrapped, and with `$80` left alone the wrapped line folds into #1.
- Got: no `!`, `~` or `?`. #3 has the sentence under `* added to the copy`, with no `$80` in sight, and #4 folds it into `= #3 Ann`.

**7. An e-mail's whole text is lost, with no note, if its plain version is blank and a footer is a part of its own.** Mailing lists and relays add footers in this way.

    multipart/mixed
      multipart/alternative
        text/plain  (blank)
        text/html   <p>I can refund $80.</p>
      text/plain    Sent through the marketplace.

- Right: the HTML with its note, as NOTES.md says of a blank plain text, and as this e-mail gets without the footer.
- Got: only `Sent through the marketplace.` There's no `+` line.

**8. A changed price is set beside the wrong message, so the true price is never shown.**

    #1 I can refund $80 by Friday.
    #2 Too little.
    #3 I can refund $200 by Monday.
    #4 > I can refund $180 by Friday.

- Right: `differs from #1`, with `[[$180]]` against `[[$80]]`. That's the only word that differs from #1.
- Got: `differs from #3`, with `[[$180 by Friday.]]` against `[[$200 by Monday.]]`. So Bob seems to have understated an offer that he raised by $100. It's the same in a copy.
- A signature is enough to do this. Let #1 be `It cost $80 new.` and #3 `Please send photos.`, each followed by `\n\nKind regards,\nAnn Smith`. A whole quotation of #1 with `$180` gets `differs from #3`, and `source: Kind regards, Ann Smith`.

**9. An honest copy is flagged, and the other party's reply is shown as words that were planted.** It takes a reply below a quotation whose last line the copy wraps.

    #1 The lamp arrived with a cracked shade and a dented base.
    #2 On Monday, Ann wrote:\n> The lamp arrived with a cracked shade and a dented base.\n\nI can refund $80.
    #3 HEADER On Monday, Ann wrote:\n> The lamp arrived with a cracked shade\nand a dented base.\n\nI can refund $80.

- Right: `= #2 Bob, 4 words: I can refund $80.` and no flag, by rule 5. #3 differs from #2 only in one line end.
- Got: `! differs from #1 Ann`, with `quoted: The lamp … a dented base. [[I can refund $80.]]` (shortened here). So Ann seems to have made up Bob's offer. The flag comes back when #3 is copied in turn.

**10. An honest quotation is flagged if rewrapping brings a `>` of its text to the start of a line.**

    #1 The lamp weighs > 5 kg, so the postage is $30.
    #2 > The lamp weighs \n> > 5 kg, so the postage is $30.

- Right: a reference, by rule 5. #2 is format=flowed, in which the second `>` can only be text.
- Got: `!`, with `quoted: The lamp weighs 5 kg, …`, as if Bob had dropped the sign. That word is neither printed nor counted, against rule 4.
- `Orders > Returns` fares the same in plain text and in a copy, where NOTES.md does say that such a `>` isn't printed.

### Gaps for the owner to decide

I saw each of these. All follow from what README.md or NOTES.md says.

- **Only ASCII digits make a price.** A reference hides `٨٠`, and a repeated flag is shortened to `[[١٨٠]] for [[٨٠]]`, or `[[１８０]] for [[８０]]`. A reference also hides `*Friday*` and `mid-January`.
- **One party can make the program forget the other's offer,** with a message of 1 MiB. If Ann offered `$80` before it and `$60` after it in the same words, an honest quotation of the first gets `!` against the second. Only `?` flags say that text has been forgotten.
- **A condition can be cut from the middle with no flag.** Of `I will pay $80. That is only if you return it first. Let me know soon.`, the first and last sentences both fold if the last has one more `>`. At one depth they get `!`.
- **So can "not", if the source has a blank line in mid-sentence,** as double-spaced mail does. Of `I will not\n\naccept store credit.`, the quotation `> accept store credit.` folds.
- **An honest quotation of an HTML-only e-mail is flagged,** with `[[I]]` against `[[<p>I]]`, or gets `?` if the price was in bold.
- **A flag can show two lines that look the same,** as when a quotation has gained U+FEFF or U+200B. An honest one that has a plain space for U+202F, in `1 500 euros`, is flagged too.
