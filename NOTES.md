# Notes

## Open questions
- **What does a thread look like?** SPEC.md doesn't say. It's taken to be an mbox file, or a file for each message, oldest first. A transcript that's split at `From:` lines isn't read, since a party could type such a line and so forge a message.
- **Is a line without `>` ever a quotation?** Some mail programs copy the earlier message below "Original Message", with no prefix. A reply that's typed into such a copy can't be told from it, so all of it is kept, unchecked, as its sender's words.
- **Should a misquotation be folded when it's quoted again?** It then matches earlier text, but a changed price is "always shown". So it's shown and flagged every time, even in the message of someone who only passed it on. So is a quotation of a message that's missing from the middle of the thread.
- **Is it a change if the result is exactly another sentence of the thread?** Only the quotations around it can tell. It's flagged if they lead up to a different price, though someone who honestly skipped from one offer to another gets the same flag. With no such neighbor, it's an exact quotation of the other sentence, and is folded. Should a reference always show its figures?

## Rules that must always hold
1. Nothing is folded away unless the message that the reference names has exactly those words, in that order.
2. Every line that a person typed is printed in its place, even between quoted lines, and even if it repeats earlier text.
3. A changed price or date in a quotation is shown in full and flagged, however often it's quoted.
4. No quoted word goes missing: each is either printed or counted in a reference.
5. Rewrapping a quotation, or quoting it more deeply, doesn't stop it from being recognized.
6. Memory doesn't grow with the length of the thread.
7. Nothing that a party writes can pass for a heading, a reference, a flag or the marks of a difference, or control the terminal.

## Other rules
- Words are separated by spaces, no-break spaces, line ends and ASCII control characters. Case and punctuation count. Text that has no spaces, such as Chinese, is flagged if it's been rewrapped.
- Any line that begins with `>`, even after spaces, is a quotation, and that `>` isn't printed. So is a typed `>$50`.
- A full stop ends a sentence only before a capital, and not after what may be an abbreviation, such as `Jan.` or `3.`. A blank line always ends one, and a line end alone never does.
- The word on each side of a difference is shown too, with its sentence.
- A stretch of quotation at one depth is checked against one message, in order. Words that were moved, or brought in from another message, are differences. Whole messages may follow one another at one depth.
- An exact quotation is flagged as a changed one if its neighbor breaks off within 3 sentences and 300 bytes of nearly the same words. A `note:` line then says where its exact words are. "Nearly" allows changes of up to four words each, to any words with a digit and a third of the rest. The two have to share a word, or both begin with a number.
- A quotation's neighbors are the nearest ones each way at its depth. If it fits neither, the nearest from its own message count too.
- Where either of two such neighbors could be the changed one, both are flagged, unless one would differ only in lowercase words and the other in more, such as a digit.
- Where several messages have the same words, a reference names one that was just being quoted, or else the newest. If that guess is wrong, an honest quotation may be flagged.
- A lookup tries the 64 newest places with its fingerprint.
- A quotation of one or two words is traced only if it's a whole paragraph, carries on from a quotation just before it, or is in the first 4 KiB of one of the last 8 messages.
- A passage counts as matching nothing if less than a third of it matches, in runs of under 40 bytes.
- Over 600 bytes of a source that a quotation left out are shortened to their two ends. Flagged quoted words never are.
- The first message's quotations are flagged there and then remembered. A reference to them says "the unchecked quotation in #1".
- The oldest messages are forgotten first, each one whole. One whose own words don't fit in the store isn't remembered.
- All the files of one run are one thread, in the order given. Dates aren't used to sort it.
- An e-mail's plain text is preferred. One that has only HTML is printed as it is, with a note.
- In quoted words and their sources, a party's `[` and `]` are printed as `\[` and `\]`. Typed lines keep theirs as they are.
- Control characters, direction marks and bytes that aren't UTF-8 are printed as `\x1b` and the like. Blank space at the end of a message is dropped.
