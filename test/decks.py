#!/usr/bin/env python3
"""Runs the built program on the example and on large tables, and judges each saved deck by the
spec's words, using nothing but the table and the old reader."""

import json
import os
import random
import subprocess
import sys
import time
from collections import Counter
from pathlib import Path

ROOT = Path(__file__).resolve().parent.parent
sys.dont_write_bytecode = True
sys.path.insert(0, str(ROOT / "legacy"))
import cards


def make_table(signs_by_fault, check_count, model_count, levels, rng):
    names = [str(number) for number in range(check_count)]
    return {
        "checks": [
            {"name": name, "question": f"Is sign № {name} there?", "difficulty": rng.randrange(levels)}
            for name in names
        ],
        "models": [
            {"name": f"Model {number}", "checks": [name for name in names if number == 0 or rng.random() < 0.7]}
            for number in range(model_count)
        ],
        "faults": [
            {
                "name": f"Fault {number}",
                "signs": [str(sign) for sign in signs],
                "remedy": f"Remedy {rng.randrange(len(signs_by_fault))}.",
            }
            for number, signs in enumerate(signs_by_fault)
        ],
    }


def build(name, table):
    Path("table.json").write_text(json.dumps(table))
    start = time.monotonic()
    subprocess.run([os.environ["PROGRAM"], "table.json", "deck.txt"], check=True, stdout=subprocess.DEVNULL)
    print(f"{name}: {time.monotonic() - start:.1f} s")
    return cards.read_deck(Path("deck.txt").read_text(encoding="utf-8"))


def calls(table, deck):
    """Yields each model's checks by their questions, a fault's call, and the remedy that it's due."""
    for model in table["models"]:
        own = {check["name"]: check for check in table["checks"] if check["name"] in model["checks"]}
        by_question = {check["question"]: check for check in own.values()}
        faults = [fault for fault in table["faults"] if model["name"] in fault.get("models", [model["name"]])]
        shown = [frozenset(own[sign]["question"] for sign in fault["signs"] if sign in own) for fault in faults]
        counts = Counter(shown)
        for fault, signs in zip(faults, shown):
            call = cards.walk(deck, model["name"], signs.__contains__)
            yield by_question, call, fault["remedy"] if counts[signs] == 1 else None


def judge(table, deck):
    """Checks every rule, and that the calls take every jump, so that no path goes unchecked."""
    jumps = set()
    for checks, call, due in calls(table, deck):
        assert call.remedy == due, call
        assert len(set(call.questions)) == len(call.questions), call
        difficulties = [checks[question]["difficulty"] for question in call.questions]
        assert difficulties == sorted(difficulties), call
        jumps.update(zip(call.numbers, call.numbers[1:]))
    assert len(jumps) == 2 * sum(isinstance(entry, cards.Card) for entry in deck.entries.values())
    assert len(set(deck.entries.values())) == len(deck.entries), "identical endings aren't shared"


def effort(table, deck):
    """Returns the number of questions that all the faults are asked, and their total difficulty."""
    asked = [checks[q]["difficulty"] for checks, call, _ in calls(table, deck) for q in call.questions]
    return len(asked), sum(asked)


example = json.loads((ROOT / "examples/faults.json").read_text())
new = build("the example", example)
judge(example, new)
assert effort(example, cards.read_deck(cards.write_checklist(example))) == (126, 175)
assert effort(example, new) == (70, 114)

rng = random.Random(1)
for name, signs_by_fault, check_count, model_count, levels in [
    ("many models", [rng.sample(range(40), rng.randrange(4)) for _ in range(100)], 40, 100, 5),
    ("many faults", [rng.sample(range(100), 30) for _ in range(5000)], 100, 1, 1),
    ("one long path", [[number] for number in range(500)], 500, 1, 1),
]:
    large = make_table(signs_by_fault, check_count, model_count, levels, rng)
    judge(large, build(name, large))
