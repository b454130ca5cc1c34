#!/usr/bin/env python3
"""Runs long threads with lost marks, Apple Mail's lines and like offers through the built program."""
import random

from harness import Writer, count, trim

rng = random.Random(2)
writer = Writer(rng)
sentence = writer.sentence
HEADER = "From: A\nSent: Day {}\nSubject: Lamp\n\n"
APPLE = "On Jan 4, 2027, at 9:12 AM, Ann wrote:"


def quotations_and_copies(message_count, keeps_marks):
    """Every other reply quotes all the earlier ones with `>`, and the rest copy that with an answer."""
    earlier = []
    for i in range(message_count // 2):
        own = [sentence() for _ in range(4)]
        marked = "".join(f"{'>' * (1 + k % 5)} {line}\n" for k, text in enumerate(earlier) for line in text)
        yield "\n".join(own) + "\n\n" + marked
        copied = marked if keeps_marks else marked.replace("> ", "").replace(">", "")
        yield f"{sentence()}\n\n{HEADER.format(i)}" + "\n".join(own) + f"\n{sentence()}\n\n{copied}"
        earlier.insert(0, own)


kept = trim("1,000 quotations and copies", quotations_and_copies(1000, True))
lost = trim("1,000 whose copies have lost their marks", quotations_and_copies(1000, False))
for lines in kept, lost:
    assert count(lines, "* added") == 500 and count(lines, ("!", "?", "~")) == 0
assert len(kept) == len(lost)

texts = [sentence() for _ in range(50_000)]
replies = [texts[0]] + [f"{new}\n\n> {old}" for old, new in zip(texts, texts[1:])]
for i in range(2, len(replies), 2):
    replies[i] = f"{texts[i]}\n\n{HEADER.format(i)}{texts[i - 1]}\nWhy?\n\n{texts[i - 2]}"
lines = trim("25,000 short copies that have lost their marks", replies)
assert count(lines, "* added") == 24_999 and count(lines, ("!", "?", "~")) == 0

priced = [f"{sentence()[:-1]} for $50 each." for _ in range(5000)]
quotation = "No.\n\n" + "".join(f"> {line}\n" for line in priced)
forged = HEADER.format(1) + "No.\n\n" + "\nI doubt it.\n".join(priced).replace("$50", "$500", 2500)
lines = trim("5,000 answers in a changed copy with no marks", [" ".join(priced), quotation, forged])
assert count(lines, "* added") == 4999 and sum(line.count("[[$500]]") for line in lines) == 2500


def apple_replies(message_count):
    quoted = ""
    for i in range(message_count):
        text = f"{sentence()} {sentence()}"
        yield f"{text}\n\n{quoted}"
        quoted = f"> {APPLE}\n>\n> {text}\n>\n" + quoted.replace("\n>", "\n>>").replace(">", ">>", 1)


lines = trim("200 Apple Mail replies", apple_replies(200))
assert count(lines, "= ") == count(lines, f"?   {APPLE}") == 200 * 199 // 2 and count(lines, ("!", "~")) == 0

offers = [f"I can refund ${price} by {rng.choice(writer.vocabulary)} at {price} for it.\n\nKind regards,\nAnn Smith"
          for price in range(20_000)]
changed = [f"> {offer.replace('$', '$x').replace('it.', 'this.').replace(chr(10), chr(10) + '>')}" for offer in offers]
lines = trim("20,000 like offers, each misquoted", [body for pair in zip(offers, changed) for body in pair])
assert count(lines, "!   quoted:") == 20_000

# Each of these would take quadratic time if some search had no bound.
trim("many lines above deeper ones", ["On a b wrote:", "> On a b c wrote:\n>> p q r\n" * 200_000])
trim("many lines that are alone", ["p q r x y z", "> p q r\n>> On a wrote:\n" * 200_000])
trim("many lines below headers", ["On a b wrote:", (HEADER + "On a b c wrote:\n\n") * 50_000])
trim("many lines in one gap", ["p q r", "x y z\n" + "> a b\n>> c d\n" * 100_000,
                               HEADER + "x y z\n" + "Why?\n" * 500_000])
trim("many short copies of a long quotation", ["p q r", "x y z\n" + "> a b\n" * 200_000] + [HEADER + "x y z\nNo."] * 300)
trim("many sources for one passage", texts[:5000] + ["> x " + " x ".join(text[4:-9] for text in texts[:5000])] * 5)
