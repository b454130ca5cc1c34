# Notes

## Open questions
- **What does a thread look like?** SPEC.md doesn't say. It's taken to be an mbox file, or a file for each message, oldest first. A transcript that's split at `From:` lines isn't read, since a party could type such a line and so forge a message.
- **Is a line without `>` ever a quotation?** Some mail programs copy the earlier message below "Original Message", with no prefix. A reply that's typed into such a copy can't be told from it, so all of it is kept, unchecked, as its sender's words.
- **Should a misquotation be folded when it's quoted again?** It then matches earlier text, but a changed price is "always shown". So it's shown and flagged every time, even in the message of someone who only passed it on. So is a quotation of a message that's missing from the middle of the thread.

## Rules that must always hold
1. Nothing is folded away unless the message that the reference names has exactly those words, in that order.
2. Every line that a person typed is printed in its place, even between quoted lines, and even if it repeats earlier text.
3. A changed price or date in a quotation is shown in full and flagged, however often it's quoted.
4. No quoted word goes missing: each is either printed or counted in a reference.
5. Rewrapping a quotation, or quoting it more deeply, doesn't stop it from being recognized.
6. Memory doesn't grow with the length of the thread.
7. Nothing that a party writes can pass for a heading, a reference or a flag, or control the terminal.
