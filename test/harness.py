"""What the scripts share: made-up prose, and timed runs of the built program, $PROGRAM."""
import os
import subprocess
import time

SEPARATOR = "From a@example.com Mon Jan  4 09:12:00 2027\nFrom: A\n"


class Writer:
    """Makes up sentences, from so many words that no two are alike."""

    def __init__(self, rng):
        self.rng = rng
        self.vocabulary = ["".join(rng.choices("etaoinshrdlu", k=rng.randint(2, 8))) for _ in range(5000)]

    def sentence(self):
        return f"The {' '.join(self.rng.choices(self.vocabulary, k=12))}."

    def prose(self, sentences):
        return " ".join(self.sentence() for _ in range(sentences))


def trim(name, bodies, *options, fields=""):
    """Returns the lines of the report."""
    with open("thread.mbox", "w") as mbox:
        for body in bodies:
            mbox.write(f"{SEPARATOR}{fields}\n{body}\n\n")
    start = time.monotonic()
    with open("report", "w") as report:
        command = [os.environ["PROGRAM"], *options, "thread.mbox"]
        subprocess.run(command, stdout=report, check=True, timeout=60)
    print(f"{name}: {os.path.getsize('thread.mbox') / 1e6:.0f} MB in {time.monotonic() - start:.2f} s")
    with open("report") as report:
        return report.read().splitlines()


def count(lines, start):
    return sum(line.startswith(start) for line in lines)
