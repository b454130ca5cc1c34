#!/usr/bin/env python3
"""Runs long threads and hostile messages through the built program, and prints how long each took."""
import random
import textwrap

from harness import Writer, count, trim

rng = random.Random(1)
prose = Writer(rng).prose


def wrap(text, prefix=""):
    return textwrap.indent(textwrap.fill(text, 72), prefix) + "\n"


def every_reply_quotes_all(message_count):
    quoted = ""
    for i in range(message_count):
        text = prose(6)
        yield f"{text}\n\n{quoted}"
        quoted = wrap(text, ">" * (1 + i % 5) + " ") + quoted


lines = trim("1,000 replies that quote all the earlier ones", every_reply_quotes_all(1000))
assert count(lines, "= ") == 1000 * 999 // 2 and count(lines, ("!", "?", "~")) == 0

texts = [prose(6) for _ in range(50_000)]
replies = [texts[0]] + [f"{new}\n> {old}" for old, new in zip(texts, texts[1:])]
for store in ["2", "1024", "1048576"]:
    lines = trim(f"50,000 messages through a store of {store} KiB", replies, "--store", store)
    assert count(lines, "= ") == 49_999 and count(lines, ("!", "?", "~")) == 0

lines = trim("a quotation that matches nothing", [prose(10_000), "> " + " ".join(texts)])
assert count(lines, "= ") == 0 and count(lines, "? matches") == 1

priced = " ".join(f"{prose(1)[:-1]} for $50 each." for _ in range(10_000))
lines = trim("10,000 changed prices", [priced, "> " + priced.replace("$50", "$500")])
assert sum(line.count("$500") for line in lines if line.startswith("!   quoted:")) == 10_000

offers = [(prose(1), f"I will send you ${price} as a refund this week.") for price in range(5000)]
swapped = [f"> {terms}\nFine.\n> {offers[i - 7][1]}\nFine." for i, (terms, _) in enumerate(offers)]
lines = trim("5,000 prices changed into each other",
             ["\n\n".join(line for offer in offers for line in offer), "\n".join(swapped)])
assert count(lines, "!   quoted: I will send you [[$") == 5000

# Each of these would take quadratic time if some search had no bound.
trim("one word over and over", ["a " * 500_000, "> " + "a " * 2_000_000])
trim("two words at random", ["".join(rng.choices(["a ", "b "], k=500_000)),
                             "> " + "".join(rng.choices(["a ", "b "], k=1_000_000))])
trim("huge omissions", ["p q r " + "a " * 400_000 + "x y z", "> p q r x y z\n\n" * 50_000])
trim("a huge word beside a match", ["x" * 900_000 + " p q r", "> p q r\n\n" * 50_000])
trim("many fragments", ["ab " * 2000] * 8 + ["> a\n\n" * 200_000])
trim("many quotations that break off", ["p q r\n\nx y z\n\n" + "A! " * 1000 + "x" * 900_000,
                                        "> x y z\n\n> p q r\n\n" * 100_000])
essay = prose(6000)
trim("a long quotation that breaks off", [f"{essay}\n\np q r", f"{essay}\n\nEnd",
                                          f"> {essay}" + "\n\n> p q r" * 100_000])
trim("speakers who all say the same", ["a b c d\n\n" * 50_000,
                                       "> a b c d\n>> a b c d\n>>\n>> a b c x\n" * 50_000])
trim("flowed lines that never end", [line * 500_000 for line in [" > \n", " >   \n", "   \n", " > a \nb \n"]],
     fields="Content-Type: text/plain; format=flowed; delsp=yes\n")
trim("halves that are far apart", ["p q r x y z", "> p q r\n" + "\n>\n" * 500_000 + "> x y z"])
trim("many halves", ["p q r x y z", "> p q r\nNo.\n> x y z\nNo.\n" * 200_000])


def header(number):
    return f"-----Original Message-----\nFrom: A\nSent: Day {number}\nSubject: Lamp\n\n"


def every_reply_copies_all(message_count, answer="", footer=""):
    head, rest = wrap(prose(3)) + "\n" + wrap(prose(3)), ""
    yield head
    for i in range(1, message_count):
        rest = head.replace("\n\n", f"\n\n{answer}", 1) + rest + footer
        head = f"{wrap(prose(3))}\n{wrap(prose(3))}\n{header(i)}"
        yield head + rest


lines = trim("1,000 replies that copy all the earlier ones", every_reply_copies_all(1000))
assert count(lines, "= ") == 1000 * 999 // 2 and count(lines, ("!", "?", "~", "*")) == 0

lines = trim("300 that add an answer and a footer too",
             every_reply_copies_all(300, "No.\n\n", "\nThis mail was scanned for viruses.\n"))
assert count(lines, "* added") == 2 * 299 and count(lines, ("!", "?", "~")) == 0

copies = [texts[0]] + [f"{new}\n\n{header(1)}{old}" for old, new in zip(texts, texts[1:])]
lines = trim("50,000 messages that each copy one", copies)
assert count(lines, "= ") == 49_999 and count(lines, ("!", "?", "~", "*")) == 0

sentences = [f"{prose(1)[:-1]} for $50 each." for _ in range(5000)]
answered = header(1) + "\nI doubt it.\n".join(sentences).replace("$50", "$500", 2500)
lines = trim("5,000 answers in a changed copy", [" ".join(sentences), answered, header(2) + answered])
assert count(lines, "* added") == 4999 and count(lines, "= #2") == 5000
assert sum(line.count("[[$500]]") for line in lines) == 2 * 2500

trim("many headers", ["p q r", (header(1) + "p q r\n") * 50_000, header(2) + (header(1) + "p q r\n") * 50_000])
trim("headers that never end", ["From: a\n" * 500_000, " " * 500_000 + "From:" * 500_000])
trim("lines that all begin as the source does", ["a " * 400_000 + "b", header(1) + "a\n" * 1_000_000])
trim("many sentences that are all the same", ["No! " * 200_000, *[header(1) + "No!\nYes!\n" * 200_000] * 2])
trim("many changes in one sentence", ["p q r s " * 100_000, header(1) + "p q r\nx\n" * 200_000])
trim("many short quotations of a long copy", [essay, f"{header(1)}{essay}\nNo."] + ["> " + essay[:99]] * 1000)

items = [f"{number % 100}. {prose(1)[4:-1]} for $50 each" for number in range(5000)]
answered = header(1) + "\nI doubt it.\n".join(items).replace("$50", "$500", 2500)
lines = trim("5,000 answers in a changed list", ["\n".join(items), answered, header(2) + answered])
assert count(lines, "* added") == 4999 and count(lines, "= #2") == 5000
assert sum(line.count("[[$500]]") for line in lines) == 2 * 2500

trim("many markers that nothing matches", ["1. a\n" * 200_000, "> 1. a\n" * 1_000_000, "- a\n\n" * 1_000_000])
trim("many items that are all the same", ["- a\n" * 200_000, *[header(1) + "- a\n- b\n" * 200_000] * 2])
trim("many markers beside a change", ["- p q r s\n- x", ("> " + "- " * 500_000 + "p q r " + "- " * 500_000)])

misspelled = " ".join(f"{prose(1)[:-1]} and so recieve it back." for _ in range(5000))
lines = trim("5,000 corrections that are passed on", [misspelled] + ["> " + misspelled.replace("recieve", "receive")] * 4)
assert sum(line.count("[[receive]]") for line in lines if line.startswith("!   quoted:")) == 5000
assert sum(line.count("[[receive]]") for line in lines if ", as in #2, " in line) == 3 * 5000

spellings = [f"> I did not {''.join(rng.choices('bcdfg', k=20))} the parcel.\n" for _ in range(100_000)]
lines = trim("100,000 flags that are each passed on once",
             ["I did not recieve the parcel."] + [f">{old}\n{new}" for old, new in zip([""] + spellings, spellings)])
assert count(lines, "!   quoted:") == 100_000
assert [line.split(", ")[1] for line in lines if ", as in #" in line] == [f"as in #{n}" for n in range(2, 100_001)]
