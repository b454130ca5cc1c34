# Notes

## Rules that must always hold
1. Nothing is folded away unless the message that the reference names has exactly those words, in that order.
2. Every line that a person typed is printed in its place, even between quoted lines, and even if it repeats earlier text. Words that a sender put into a copy are printed in full, and are never credited to the person who was copied. Lines that they added, between a list's items too, are theirs, and a later change to those is flagged like any other.
3. A changed price or date in a quotation or a copy is shown in full and flagged, however often it's passed on, and whatever became of the copy's `>` marks.
4. No quoted word goes missing: each is either printed, or counted in a reference or a shortened flag.
5. Rewrapping a quotation, or quoting it more deeply, doesn't stop it from being recognized.
6. Memory doesn't grow with the length of the thread.
7. Nothing that a party writes can pass for a heading, a reference, a flag or the brackets around a difference, or control the terminal.
8. Half a sentence passes unflagged only if its other half is quoted close by.
9. A sentence isn't cut just because a wrapped line begins with a marker that nothing matches.
10. A flag is shortened only if the message named after "as in" has that very flag, printed in full. So a quotation that's been changed further gets a full flag of its own.
11. An "On … wrote:" line never gets the honest words below it flagged, or hides a change to them.
12. A blank plain version never hides an e-mail's text.

## Other rules
These are the ones that neither SPEC.md nor README.md gives. A *mark* is a `>`, and a *figure* is a price or a date.

### Reading messages
- All the files of one run are one thread, in the order given. Dates aren't used to sort it.
- A text that's split at `From:` lines isn't read as a thread, since a party could type such a line and so forge a message.
- A .txt file that has a UTF-16 byte order mark but isn't valid UTF-16 is left undecoded, with the line `+ the text's encoding is damaged or unknown`.
- Wherever an e-mail's plain version is missing or blank, its HTML is printed in its place, as it is and with a note. Blank means that it has only Unicode's spaces and zero-width characters, such as U+FEFF.
- A sender is the first mailbox in the From field, with up to 64 bytes of its name and 254 of its address. Unusual punctuation becomes a space in the name, and `?` in the address. A `+` line gives the whole field if that leaves something out.
- A line ends with LF, CR LF or CR. Blank space at the end of a message is dropped.
- Outside format=flowed e-mail, a line that begins with `>`, even after spaces, is always a quotation, and that `>` isn't printed. So `>$50` quotes `$50`.
- A line with `>` that a flowed e-mail marks as typed is a pasted quotation if its leading `>` marks are followed by a space or the line's end. So is the rest of it that's wrapped onto lines with no `>`, up to an empty line or a signature.
- Two such lines are typed, and aren't checked. One like `>$50` is printed after a no-break space, even just below a wrapped line of a pasted quotation. One that only carries on a wrapped typed line is joined to that.

### Words, sentences and lists
- Words are separated by spaces, no-break spaces (U+00A0 only), line ends and ASCII control characters. Case and punctuation count. Text that has no spaces, such as Chinese, is flagged if it's been rewrapped, except by format=flowed with DelSp=yes, whose wrapped lines are joined.
- A word is a figure only if it has a decimal digit of any script, begins like an English day or month with a capital, as "Sept." does, or has one of these as a whole run of ASCII letters, in any case. So "mid-march" and "Twenty-five," are, and "money" and "someone" aren't.
  - an English day's or month's full name, or its first three letters
  - today, tomorrow or yesterday
  - zero to twenty, the tens up to ninety, hundred, thousand, million or half
  - first to twentieth, or thirtieth
- A full stop ends a sentence only before a capital, and not after what may be an abbreviation, such as `Jan.`, `approx.` or `3.`. One always ends just before a list item, but never at a line end alone.
- A marker is `-`, `*` or `•`, or one or two ASCII digits and then `.` or `)`. It's the whole first word of a line that has more words, and it's counted and compared like any other word.
- Such a line is an item if another line of its paragraph has the same bullet, or a number with the same punctuation, where the later is one more than the earlier. The source's lines decide this, however a quotation or a copy rewraps them.
- A list is found in its sender's own lines, added ones included, or in the first message's quotations. Flowed lines that are joined count as one. Markers match however far apart they are in a paragraph, but not across a change of depth, which includes a quotation between typed lines. Numbers go by their value, so `09.` matches `10.`.
- Halves of a sentence that aren't close are each reported as if the other weren't quoted, and each cut is judged alone. Once the reply between them is quoted too, it counts as quoted words, so both get `~`.
- That reply's lines are counted as they're printed: blank ones count, a bare `>` doesn't, and flowed lines that are joined count once. An "On … wrote:" paragraph that gets `?` counts as one line, and its words count too.

### Finding a quotation's source
- Quoted words are never a source, so a quotation of a message that's missing from the thread is flagged each time. Only the first message's are flagged there and then remembered, and a reference to them says "the unchecked quotation in #1".
- A stretch of quotation at one depth is checked against one message, in order. Words that were moved, or brought in from another message, are differences. Whole messages may follow one another at one depth, but not within one deeper copy.
- In choosing the message that's the fewest words from a changed stretch, each word that's replaced, put in or left out of the sentences that it quotes counts as one. Whole sentences that are left out in one place count as three words at most, or an honestly trimmed quotation would go to any short message with the same signature.
- A tie goes to the longest run of shared words, and then as in the next rule. Deeper in a copy, a changed stretch is set beside the message that's known to stand there.
- Where several messages have the same words, a reference names one that was just being quoted, or else the newest, and says "(among others)". If that guess is wrong, an honest quotation may be flagged.
- A lookup tries the 64 newest places with its fingerprint.
- A quotation of one or two words is traced only if it's a whole paragraph, carries on from one of the 8 quotations before it, or is in the first 4 KiB of one of the last 8 messages. A first half that isn't close by is tried last, so that the second gets `~` and not `?`. List items of two words that a quotation sets apart with blank lines are traced in the same way.
- A passage counts as matching nothing if less than a third of it matches, in runs of under 40 bytes.
- An "On … wrote:" paragraph opens a quotation or a deeper level of one, and has `On` for its first word and `wrote:` for its last. If it's an exact quotation it folds, and if it replaces a source's words it's set beside them.
- Such a paragraph replaces a source's words if the next words at its depth come just after "wrote:" in their source, or just after three of the paragraph's words in a row. If nothing follows at its depth, it's compared like any other quotation. If it's alone at a deeper level, just where a passage leaves words out or brings others in, it's flagged with that passage.

### Quotations that were changed into other words of the thread
- An exact quotation is flagged as a changed one if its neighbor breaks off within 3 sentences and 300 bytes of nearly the same words. "Nearly" allows changes of up to four words each, to any words with a digit and a third of the rest. The two have to share a word, or both begin with a number.
- Two list items have to share a word besides their markers, or both go on with an ASCII digit, a number in words, or a day or month with just its first letter in capitals. So "- Monday" in place of "- Friday" is flagged, but "- today" for "- tomorrow" is only shown, as is "- EUR 90" for "- USD 50".
- A quotation's neighbors are the nearest ones each way at its depth. If it fits neither, the nearest from its own message count too.
- Where either of two such neighbors could be the changed one, both are flagged, unless one would differ only in lowercase words and the other in more, such as a digit. So if "Option 2:" is quoted above Option 1's "ninety dollars", the flag goes to "Option 2:", and the price is only shown.

### Copies
- A header runs from its `From:` line through the next blank line, or to the message's end. Any of its lines may be indented, and its fields have no `>`.
- A message's first header is its sender's own text. All that's below it is a copy, which is quoted one level deeper, and one more below each further header. What a header says never decides who is credited.
- The first copy runs to the next header that has no `>`, or to the end of its source's own header if that was rewrapped out of shape.
- Its source is the message that has the most of its words, even if those are in added lines. But one that's there whole comes first if the other is only repeated in added lines, and it has the next header, surrounds those lines or is newer. A newer one has to start the copy if the other is whole too.
- A copy is of a message that had marks, and not just of one that it quoted, if it has over half of that message's own words, or 40 bytes of them that aren't just its last lines. Changed lines count if they're like those words, which means that about two thirds of their words are there, and any figure is like any other.
- A copied line with no `>` gets back the marks that its words had in that message. A header that gets any is no longer a header. A line that runs two speakers' words together goes by its middle.

### Lines that are added to a copy
- A line that has or had a `>` is never an added one, and a copy with no known source has none.
- A line beside a changed sentence or item is added only if that still has its own words on that side. A line just after a `>` line isn't added if that stops in mid-sentence, or if it's only the wrapped rest of it.
- Lines aren't added if one of their sentences differs only in its figures from one of the source's that the copy lacks. Nor are any if the whole first copy differs only in its figures from a message that's tried as its source.
- A line that isn't like the quoted words that are missing at its place is added only if it starts a sentence, and a changed line beside it accounts for those words. It's also added if the quotation beside it still has its marks, unless it's just below a `>` line, or both it and the missing words have a figure.
- For a footer, a copied message isn't whole and unchanged if it lacks the lines that it added, if a `>` quotation in it gets `!` or `?`, apart from an "On … wrote:" line's own `?`, or if anyone trimmed or changed a copy in it, however far back. Each footer below such a deeper copy is flagged, in every reply that passes it on.
- When added lines are passed on, in a copy or with `>`, they fold into a reference to their sender, and the text around them isn't flagged on their account. Leaving them out altogether isn't flagged. One of a word or two may be flagged if it's quoted without any more of its sender's words.

### The report
- A reference shows three words from each end, and each figure with a word on each side. One to a whole message of over 200 bytes shows only its ends.
- The word on each side of a difference is shown too, with its sentence. So a change to an item's last word shows the next item.
- Over 600 bytes of a source that a quotation left out are shortened to their two ends. The words of a `quoted:` line never are.
- A shortened flag gives the number of quoted words, and the `[[ ]]` parts of the quotation and then of the source. A side with none says `nothing`. Two flags in one message don't make each other repeats, and `~` and `?` flags are never shortened.
- Flags are compared by their three lines, as they're printed. So a flag against "the unchecked quotation in #1" isn't a repeat of one against #1's own words. A `note:` line isn't compared, and is printed below a shortened flag as below a full one.
- A figure that's just beside a difference keeps a repeat in full, as in "120 euros" for "120 dollars". It doesn't if it's a list item's marker, or if a sentence ends between them in both texts.
- Control characters, characters that set the text's direction and bytes that aren't UTF-8 are printed as `\x1b` and the like.

### What's remembered
- Besides the current message, only the store, the outlines, the messages with marks and the flags are held. The store and its index take 5 to 9 times the store's size.
- The oldest messages are forgotten first, each one whole. One whose own words don't fit in the store isn't remembered.
- Outlines of who wrote what in a copy are kept for 32 changes of speaker per KiB of the store, and the oldest are forgotten first. Added lines may be flagged once theirs is forgotten. A message is lined up with at most five. Without its source's outline, a deeper copy has no footer.
- The words of the latest messages that had marks are kept, up to twice the store's size, or 128 KiB if that's more. A copy is lined up with the 8 newest, and with those whose own words it has the most of. A first copy has no added lines if it shares more than chance with a message whose marks aren't kept, unless that's older than its source. Its answers are then flagged.
- Flags are remembered in batches of twice the store's size, or 128 KiB if that's more, each counting as its three lines and 64 bytes. When a third batch starts, the oldest is forgotten. A flag that's larger than a batch isn't remembered. Once a forgotten flag has been printed in full again, "as in" names that later message.
