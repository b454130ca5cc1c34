# Notes

## Open questions
- **Do whole sentences that a quotation leaves out count in full, when its source is chosen?** The ticket says to name the message from which it differs in the fewest words. Counted in full, a paragraph that's honestly trimmed would make any short message with the same signature nearer, and the quoted words would look invented. So each such omission counts as three words at most.

## Rules that must always hold
1. Nothing is folded away unless the message that the reference names has exactly those words, in that order.
2. Every line that a person typed is printed in its place, even between quoted lines, and even if it repeats earlier text. Words that a sender put into a copy are printed in full, and are never credited to the person who was copied.
3. A changed price or date in a quotation is shown in full and flagged, however often it's passed on, in a list, a copy or a flowed e-mail as in any other.
4. No quoted word goes missing: each is either printed, or counted in a reference or a shortened flag.
5. Rewrapping a quotation, or quoting it more deeply, doesn't stop it from being recognized.
6. Memory doesn't grow with the length of the thread.
7. Nothing that a party writes can pass for a heading, a reference, a flag or the marks of a difference, or control the terminal.
8. Half a sentence passes unflagged only if its other half is quoted close by.
9. Lines typed between a list's items in the first copy are printed as their sender's, and a later change to them is flagged like any other.
10. A sentence isn't cut just because a wrapped line begins with a marker that nothing matches.
11. A flag is shortened only if the message named after "as in" has that very flag, printed in full.
12. A quotation that's been changed further gets a full flag of its own.
13. An "On … wrote:" line never gets the honest words below it flagged, or hides a change to them.
14. A changed price or date in a copy is shown in full and flagged, whatever became of the copy's `>` marks.
15. A blank plain version never hides an e-mail's text.

## Other rules
- A transcript that's split at `From:` lines isn't read as a thread, since a party could type such a line and so forge a message.
- A line ends with LF, CR LF or CR.
- Words are separated by spaces, no-break spaces (U+00A0 only), line ends and ASCII control characters. Case and punctuation count. Text that has no spaces, such as Chinese, is flagged if it's been rewrapped, except by format=flowed with DelSp=yes, whose wrapped lines are joined.
- Outside format=flowed e-mail, a line that begins with `>`, even after spaces, is always a quotation, and that `>` isn't printed. So `>$50` quotes `$50`.
- A line with `>` that a flowed e-mail marks as typed is a pasted quotation if its leading `>` marks are followed by a space or the line's end. So is the rest of it that's wrapped onto lines with no `>`, up to an empty line or a signature.
- Two such lines stay typed and unchecked: one like `>$50`, which is printed after a no-break space, and one that only carries on a wrapped typed line, which is joined to that.
- A line like ` >$50` stays typed even just after a wrapped line of a pasted quotation. The part above it gets `~` if that ends in mid-sentence.
- A header starts at a line that begins with `From:`, and runs through the next blank line or to the message's end. It needs a line that begins with `Sent:` or `Date:`, and one with `Subject:`. Any of them may be indented, and none has a `>`.
- A message's first header is its sender's own text. All that's below it is a copy, which is quoted one level deeper, and one more below each further header. What a header says never decides who is credited.
- A copied line with no `>` gets back the marks that its words had in the message that's copied. A header that gets any is no longer a header. A line that runs two speakers' words together goes by its middle.
- A copy is of a message that had marks, and not just of one that it quoted, if it has over half of that message's own words, or 40 bytes of them that aren't just its last lines. Changed lines count if they're like those words, which means that about two thirds of their words are there, and any figure is like any other.
- The words of the latest messages that had marks are kept, up to twice the store's size, or 128 KiB if that's more. A copy is lined up with the 8 newest, and with those whose own words it has the most of. A first copy has no added lines if it shares more than chance with a message whose marks aren't kept, unless that's older than its source.
- A line that isn't like the quoted words that are missing at its place is added only if it starts a sentence, and a changed line beside it accounts for those words. It's also added if the quotation beside it still has its marks, unless it's just below a `>` line, or both it and the missing words have a figure.
- Whole lines with no `>` are added lines if they're in the first copy, at an edge of its source's sentences, with none of the source's words missing there. So are those at the message's end, if every message that's copied above is whole and unchanged, with the lines that it added. A copy with no known source has none.
- A copied message isn't whole and unchanged if a `>` quotation in it gets `!` or `?`, apart from an "On … wrote:" line's own `?`, or if anyone trimmed or changed a copy in it, however far back. Each footer below such a deeper copy is flagged, in every reply that passes it on.
- The first copy runs to the next header that has no `>`, or to the end of its source's own header if that was rewrapped out of shape.
- Its source is the message that has the most of its words. One that's there whole comes first if the other is only repeated in added lines, and it has the next header, surrounds those lines or is newer. A newer one has to start the copy if the other is whole too.
- A line beside a changed sentence is added only if that sentence still has its own words on that side. A line just after a `>` line isn't added if that stops in mid-sentence, or if it's only the wrapped rest of it.
- Lines aren't added if one of their sentences differs only in its figures from one of the source's that the copy lacks. Nor are any if the whole first copy differs only in its figures from a message that's tried as its source.
- Added lines are remembered as their sender's own words. When they're passed on, they fold into a reference to that message, and the text around them isn't flagged on their account. Leaving them out altogether isn't flagged.
- Outlines of who wrote what in a copy are kept for 32 changes of speaker per KiB of the store, and the oldest are forgotten first. A message is lined up with at most five. Without its source's outline, a deeper copy has no footer.
- An "On … wrote:" paragraph replaces a source's words if the next words at its depth come just after "wrote:" in their source, or just after three of the paragraph's words in a row. If nothing follows at its depth, it's compared like any other quotation. If it's alone at a deeper level, just where a passage leaves words out or brings others in, it's flagged with that passage.
- Between the halves of a sentence, such a paragraph that gets `?` counts as one line of the reply, and its words count too.
- A full stop ends a sentence only before a capital, and not after what may be an abbreviation, such as `Jan.`, `approx.` or `3.`. A blank line always ends one, and so does the start of a list item, as README.md defines it. A line end alone never does.
- A list is found in its sender's own lines, added ones included, or in the first message's quotations. Flowed lines that are joined count as one. Markers match however far apart they are in a paragraph, but not across a change of depth, which includes a quotation between typed lines. Numbers go by their value, so `09.` matches `10.`.
- Two halves are one interrupted sentence only if no other quoted words come between them, apart from an "On … wrote:" line that gets `?`, the reply between them has at most 10 lines and 80 words, and the cut isn't between two words that both have an ASCII digit. Otherwise each is reported as if the other weren't quoted. Each cut is judged alone.
- Once that reply is quoted too, it's other quoted words, so both halves get `~` in each later message that quotes it all.
- That reply's lines are counted as they're printed: blank ones count, a bare `>` doesn't, and flowed lines that are joined count once.
- A reference shows three words from each end, and each figure with a word on each side. One to a whole message of over 200 bytes shows only its ends.
- A figure is a word that counts as a price or a date, by the list in README.md.
- The word on each side of a difference is shown too, with its sentence. So a change to an item's last word shows the next item.
- A stretch of quotation at one depth is checked against one message, in order. Words that were moved, or brought in from another message, are differences. Whole messages may follow one another at one depth, but not within one deeper copy.
- An exact quotation is flagged as a changed one if its neighbor breaks off within 3 sentences and 300 bytes of nearly the same words. A `note:` line then says where its exact words are. "Nearly" allows changes of up to four words each, to any words with a digit and a third of the rest. The two have to share a word, or both begin with a number. Two list items have to share a word besides their markers, or both go on with a figure, which here doesn't take in another script's digits, "today" or a month such as "may". So "- EUR 90", quoted on its own from another list in place of "- USD 50", is only shown.
- A quotation's neighbors are the nearest ones each way at its depth. If it fits neither, the nearest from its own message count too.
- Where either of two such neighbors could be the changed one, both are flagged, unless one would differ only in lowercase words and the other in more, such as a digit. A number in lowercase words counts as any other word here. So if "Option 2:" is quoted above Option 1's "ninety dollars", the flag goes to "Option 2:", and the price is only shown.
- A changed stretch is set beside the message that's the fewest words from it. Each word that's replaced, put in or left out of the sentences that it quotes counts as one. A tie goes to the longest run of shared words, and then as in the next rule. Deeper in a copy, it's set beside the message that's known to stand there.
- Where several messages have the same words, a reference names one that was just being quoted, or else the newest, and says "(among others)". If that guess is wrong, an honest quotation may be flagged.
- A lookup tries the 64 newest places with its fingerprint.
- A quotation of one or two words is traced only if it's a whole paragraph, carries on from one of the 8 quotations before it, or is in the first 4 KiB of one of the last 8 messages. A first half that isn't close by is tried last, so that the second gets `~` and not `?`. List items of two words that a quotation sets apart with blank lines are traced in the same way.
- A passage counts as matching nothing if less than a third of it matches, in runs of under 40 bytes.
- Over 600 bytes of a source that a quotation left out are shortened to their two ends. The words of a `quoted:` line never are.
- Flags are compared as they're printed. So a flag against "the unchecked quotation in #1" isn't a repeat of one against #1's own words. A `note:` line isn't compared, and is printed below a shortened flag as below a full one.
- A repeat stays in full if either of its lines has a figure in `[[ ]]`, or just beside a difference, as in "120 euros" for "120 dollars". A figure beside one doesn't count if it's a list item's marker, or if a sentence ends between them in both texts.
- Flags are remembered in batches of twice the store's size, or 128 KiB if that's more, each counting as its three lines and 64 bytes. When a third batch starts, the oldest is forgotten. A flag that's larger than a batch isn't remembered. Once a forgotten flag has been printed in full again, "as in" names that later message.
- A quotation of a message that's missing from the middle of the thread is flagged each time, as a misquotation is.
- The first message's quotations are flagged there and then remembered. A reference to them says "the unchecked quotation in #1".
- The oldest messages are forgotten first, each one whole. One whose own words don't fit in the store isn't remembered.
- All the files of one run are one thread, in the order given. Dates aren't used to sort it.
- A .txt file that has a UTF-16 byte order mark but isn't valid UTF-16 is left undecoded, with the line `+ the text's encoding is damaged or unknown`.
- An e-mail's plain text is preferred, and isn't compared with its HTML. Wherever a plain version is missing or blank, its HTML is printed in its place, as it is and with a note. Blank means that it has only Unicode's spaces and zero-width characters, such as a byte order mark.
- A sender is the first mailbox in the From field, with up to 64 bytes of its name and 254 of its address. Unusual punctuation becomes a space in the name, and `?` in the address. A `+` line gives the whole field if that leaves something out.
- In quoted words and their sources, a party's `[`, `]` and `\` are printed as `\[`, `\]` and `\\`. Typed lines keep theirs as they are.
- Control characters, direction marks and bytes that aren't UTF-8 are printed as `\x1b` and the like. Blank space at the end of a message is dropped.
