#!/usr/bin/env python3
"""Runs $PROGRAM on a very large school's yearbook, checks what it exports, and prints its timings."""
import collections
import contextlib
import fcntl
import json
import os
import pty
import random
import re
import select
import struct
import subprocess
import termios
import time

STUDENTS, PAGES, NAMES_PER_PAGE, CORRECTED = 5000, 400, 40, 500
PATIENCE = 60

random.seed(1)
SYLLABLES = [a + b for a in "bcdfghjklmnprstvwz" for b in "aeiou"]


def made_up_word():
    return "".join(random.choices(SYLLABLES, k=random.randint(3, 4))).capitalize()


# Every surname is different, so that each bare one can be linked.
first_names = [made_up_word() + "n" for _ in range(600)]
surnames = set()
while len(surnames) < STUDENTS - 1:
    surnames.add(random.choice(["", "", "", "de la "]) + made_up_word())
students = [("Maya", "Aaberg")] + [(random.choice(first_names), last) for last in sorted(surnames)]

# Only their grades tell these namesakes apart. Any who went unlinked would be listed as too rare.
GRADES = ["K", *range(1, 13)]
CAPTION = ", ".join(f"Alex Quixby ({grade})" for grade in GRADES) + "."

expected = collections.Counter()
pages = []
for _ in range(PAGES):
    sentences = []
    for first, last in students[:1] + random.sample(students[1:], NAMES_PER_PAGE // 2 - 1):
        sentences.append(
            f"Then {first} {last} took the stage at the Winter Concert in March, and the crowd "
            f"cheered until the lights came up. Everyone agreed that {last} had never played better."
        )
        expected[f"{first} {last}"] += 2
    pages.append({"text": " ".join(sentences + [CAPTION])})

os.mkdir("book")
with open("book/book.json", "w") as file:
    json.dump({"minimum": 3, "next_id": 1, "students": [], "pages": pages}, file)


@contextlib.contextmanager
def editor(roster):
    """Opens the book with this roster, and gives a function that types keys and awaits a text."""
    with open("roster.csv", "w") as file:
        file.write("id,first,last,grade\n")
        file.writelines(f"{number},{first},{last},\n" for number, (first, last) in roster)
        file.writelines(f"Q{grade},Alex,Quixby,{grade}\n" for grade in GRADES)

    keyboard, terminal = pty.openpty()
    fcntl.ioctl(terminal, termios.TIOCSWINSZ, struct.pack("4H", 40, 120, 0, 0))
    program = subprocess.Popen(
        [os.environ["PROGRAM"], "book", "--roster", "roster.csv"], stdin=terminal, stdout=terminal
    )
    os.close(terminal)

    def step(title, keys, awaited):
        began = time.monotonic()
        os.write(keyboard, keys.encode())
        output = b""
        while awaited.encode() not in output:
            assert select.select([keyboard], [], [], PATIENCE)[0], f"{title}: no {awaited!r}"
            output += os.read(keyboard, 65536)
        print(f"{title}: {time.monotonic() - began:.2f} s")

    try:
        yield step
        step("exporting", "\x05", "Wrote")
        os.write(keyboard, b"\x11")
        try:
            while os.read(keyboard, 65536):
                pass
        except OSError:
            pass  # On Linux, this is how a read says that the program has closed the terminal.
        assert program.wait(PATIENCE) == 0
    finally:
        program.kill()


def exported():
    """Returns the copy without its headings, and the count of each student who's listed."""
    with open("book/copy.txt") as file:
        copy = "".join(line for line in file if not line.startswith("==="))
    with open("book/too-rare.txt") as file:
        lines = file.read().split("\n\n")[1].splitlines()
    return copy, {line[3:].split(",")[0]: int(line[0]) for line in lines}


with editor(enumerate(students)) as step:
    step("opening", "", "unmentioned")
    step("typing 100 keys", " And Maya Aaberg bowed." + " So did we all." * 5 + " §", "§")
    expected["Maya Aaberg"] += 1
    step("the tally", "\x14", "Fewer")
    step("a correction", "\x12maya aaberg\r\t\th\r", f"{PAGES} pages")

copy, listed = exported()
assert copy.count("Aaberg") == copy.count("Aabergh") == expected["Maya Aaberg"]
names = [f"{first} {last}" for first, last in students]
assert listed == {name: expected[name] for name in names if expected[name] < 3}

# The office changes some surnames and shuffles its rows. It still has "Aaberg".
changed = {last.split()[-1] for _, last in random.sample(students[1:], CORRECTED)}


def respelled(text):
    return re.sub(r"\w+", lambda word: word[0] + "x" * (word[0] in changed), text)


newer = [(number, (first, respelled(last))) for number, (first, last) in enumerate(students)]
random.shuffle(newer)
with editor(newer) as step:
    step("opening on a review", "", "unchanged")
    step("applying it", "a", "Ctrl-Z")

assert exported() == (respelled(copy), {respelled(name): count for name, count in listed.items()})
