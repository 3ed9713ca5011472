#!/usr/bin/env -S python3 -B
"""Gives the built program decks that were edited at random, as DECK. Each has to be replaced if it
has the title and the old reader can read it, and otherwise kept."""

import json
import os
import random
import subprocess
import sys
from collections import Counter
from pathlib import Path

from project import ROOT, cards

TABLE = ROOT / "examples/faults.json"
NEW = (ROOT / "examples/deck.txt").read_bytes()
CHECKLIST = cards.write_checklist(json.loads(TABLE.read_text())).encode()
SPACES = [char.encode() for char in map(chr, range(sys.maxunicode + 1)) if char.isspace()]
ADDITIONS = [b"Ring back.", b"Card games", b"Start at 1 for Bud", b"0", b"\0", b"\xe9", "é".encode(), "\ufeff".encode()]


def is_deck(contents):
    first = next((line for line in contents.split(b"\n") if line.strip(b" \t\r")), b"")
    try:
        cards.read_deck(contents.decode("utf-8"))
    except (cards.DeckError, ValueError):
        return False
    return first.strip(b" \r") == cards.TITLE.encode()


def is_replaced(contents):
    deck = Path("deck.txt")
    deck.write_bytes(contents)
    run = subprocess.run([os.environ["PROGRAM"], TABLE, deck], capture_output=True)
    if is_deck(contents):
        assert (run.returncode, run.stderr, deck.read_bytes()) == (0, b"", NEW), f"kept {contents}"
        return True
    assert deck.read_bytes() == contents, f"destroyed {contents}"
    refusal = b"helpcards: \"deck.txt\" isn't a deck, so it wasn't replaced\n"
    assert (run.returncode, run.stdout, run.stderr) == (2, b"", refusal), contents
    return False


def edited(contents, rng):
    lines = contents.split(b"\n")
    at = rng.choice([0, len(lines) - 1, *rng.sample(range(len(lines)), 4)])
    line, added = lines[at], rng.choice(rng.choice([SPACES, ADDITIONS]))
    cut = rng.randrange(len(line) + 1)
    lines[at:] = rng.choice([
        [added, line, *lines[at + 1 :]],
        [added + line, *lines[at + 1 :]],
        [line + added, *lines[at + 1 :]],
        [line[:cut] + added + line[cut:], *lines[at + 1 :]],
        [rng.choice(lines), *lines[at + 1 :]],
        [b"", *lines[at + 1 :]],
        [line[: cut + 1]],
    ])
    return rng.choice([b"\n", b"\r\n"]).join(lines)


rng = random.Random(1)
outcomes = Counter(is_replaced(edited(rng.choice([NEW, CHECKLIST]), rng)) for _ in range(200))
assert outcomes[True] > 50 and outcomes[False] > 50, outcomes

# The old reader skips any kind of space around a line.
assert is_replaced(NEW.replace(b"\n", b"\n" + b"".join(SPACES).replace(b"\n", b"")))

# Python refuses a number of this length, and that isn't a DeckError.
assert not is_replaced(NEW + b"Start at " + b"1" * 5000 + b" for Bud\n")
