#!/usr/bin/env -S python3 -B
"""Runs the built program on the example and on large tables, and judges each saved deck by the
spec's words, using nothing but the table and the old reader."""

import itertools
import json
import os
import random
import re
import subprocess
import time
from collections import Counter, defaultdict
from pathlib import Path

from project import ROOT, cards
from tables import add_sometimes, add_wording, largest_table, make_table


def build(name, table):
    Path("table.json").write_text(json.dumps(table))
    start = time.monotonic()
    with open("report.txt", "w") as report:
        subprocess.run([os.environ["PROGRAM"], "table.json", "deck.txt"], check=True, stdout=report)
    print(f"{name}: {time.monotonic() - start:.1f} s")
    return cards.read_deck(Path("deck.txt").read_text(encoding="utf-8"))


def ways(fault, own):
    """Yields the questions that get a yes, for each way of a fault on a model with these checks."""
    always = frozenset(own[sign]["question"] for sign in fault["signs"] if sign in own)
    free = {own[sign]["question"] for sign in fault.get("sometimes", []) if sign in own}
    for count in range(len(free) + 1):
        yield from map(always.union, itertools.combinations(free, count))


def listed(table, model):
    """Returns a model's checks by their names and in its own words, and its faults."""
    own = {
        check["name"]: {**check, "question": model.get("wording", {}).get(check["name"], check["question"])}
        for check in table["checks"]
        if check["name"] in model["checks"]
    }
    return own, [fault for fault in table["faults"] if model["name"] in fault.get("models", [model["name"]])]


def calls(table, deck):
    """Yields each model's checks by their questions, and for each way of each of its faults the
    questions that get a yes, the call, and the remedy that it's due."""
    for model in table["models"]:
        own, faults = listed(table, model)
        by_question = {check["question"]: check for check in own.values()}
        shown = [
            (None if fault["remedy"] == cards.REFERRAL else fault["remedy"], signs)
            for fault in faults
            for signs in ways(fault, own)
        ]
        counts = Counter(signs for _, signs in shown)
        yield by_question, [
            (signs, cards.walk(deck, model["name"], signs.__contains__), remedy if counts[signs] == 1 else None)
            for remedy, signs in shown
        ]


def endings_left(checks, walked, difficulty):
    """Returns the easier checks, and the endings that each set of answers to them leaves open."""
    easier = frozenset(question for question, check in checks.items() if check["difficulty"] < difficulty)
    left = defaultdict(set)
    for signs, _, due in walked:
        left[signs & easier].add(due)
    return easier, left


def judge(table, deck):
    """Checks every rule, and that the calls take every jump, so that no path goes unchecked."""
    jumps = set()
    for checks, walked in calls(table, deck):
        below = {level: endings_left(checks, walked, level) for level in {c["difficulty"] for c in checks.values()}}
        for signs, call, due in walked:
            assert call.remedy == due, call
            assert len(set(call.questions)) == len(call.questions), call
            difficulties = [checks[question]["difficulty"] for question in call.questions]
            assert difficulties == sorted(difficulties), call
            for easier, left in map(below.get, set(difficulties)):
                assert len(left[signs & easier]) > 1, f"easier checks would have settled {call}"
            jumps.update(zip(call.numbers, call.numbers[1:]))
    assert len(jumps) == 2 * sum(isinstance(entry, cards.Card) for entry in deck.entries.values())
    assert len(set(deck.entries.values())) == len(deck.entries), "identical endings aren't shared"


def plain_report(table, deck):
    """Yields the cells of each line of the report, from the words of README.md."""
    for model in table["models"]:
        own, faults = listed(table, model)
        by_question = {check["question"]: check for check in own.values()}
        rows, always, sometimes = [], 0, 0
        for fault in faults:
            paths = defaultdict(set)
            for signs in ways(fault, own):
                call = cards.walk(deck, model["name"], signs.__contains__)
                answers = tuple("yes" if question in signs else "no" for question in call.questions)
                paths[answers, tuple(call.questions), tuple(call.numbers), call.remedy].add(signs)
            referred = [remedy is None for *_, remedy in paths]
            always += all(referred)
            sometimes += any(referred) and not all(referred)
            for (answers, questions, numbers, _), shown in sorted(paths.items(), reverse=True):
                asked = [by_question[question] for question in questions]
                notes = [f"{c['name']}: {a}" for c, a in zip(asked, answers) if c["name"] in fault["sometimes"]]
                alike = [other["name"] for other in faults if other is not fault and shown & set(ways(other, own))]
                rows.append([
                    fault["name"] + (f" ({', '.join(notes)})" if notes else ""),
                    " > ".join(map(str, numbers)),
                    str(max((check["difficulty"] for check in asked), default="-")),
                    f"Specialist: can't be told from \"{alike[0]}\"" if alike else fault["remedy"],
                ])
        more = f", {sometimes} more sometimes" if sometimes else ""
        yield [f"{model['name']}: {len(faults)} faults, {always} to a specialist{more}"]
        yield ["Fault", "Path", "Hardest", "Ending"]
        yield from rows


def named_paths(table, deck):
    """Returns all of each model's paths, with the checks' names in place of their questions."""

    def follow(number, names):
        entry = deck.entries[number]
        if isinstance(entry, cards.Ending):
            return entry.remedy
        return names[entry.question], follow(entry.yes, names), follow(entry.no, names)

    return [
        follow(deck.starts[model["name"]], {c["question"]: name for name, c in listed(table, model)[0].items()})
        for model in table["models"]
    ]


def judge_report(table, deck):
    lines = Path("report.txt").read_text(encoding="utf-8").splitlines()
    assert [re.split("  +", line) for line in lines if line] == list(plain_report(table, deck))


def effort(table, deck):
    """Returns the number of questions that all the faults are asked, and their total difficulty."""
    asked = [
        checks[question]["difficulty"]
        for checks, walked in calls(table, deck)
        for _, call, _ in walked
        for question in call.questions
    ]
    return len(asked), sum(asked)


example = json.loads((ROOT / "examples/faults.json").read_text())
new = build("the example", example)
judge(example, new)
assert effort(example, cards.read_deck(cards.write_checklist(example))) == (126, 175)
assert effort(example, new) == (70, 114)

rng = random.Random(1)
for name, signs_by_fault, check_count, model_count, levels in [
    ("many models", [rng.sample(range(40), rng.randrange(4)) for _ in range(100)], 40, 100, 5),
    ("many faults", [rng.sample(range(100), 30) for _ in range(5000)], 100, 1, 1),
    ("one long path", [[number] for number in range(500)], 500, 1, 1),
]:
    large = make_table(signs_by_fault, check_count, model_count, levels, rng)
    judge(large, build(name, large))

# Remedies that differ only in their marks between digits, and two with very many digits.
large = make_table([rng.sample(range(100), 30) for _ in range(5000)], 100, 1, 1, rng)
for number, fault in enumerate(large["faults"]):
    fault["remedy"] = "Try 1, 2, 3, " + f"{number:013b}".replace("0", "7").replace("1", "7.") + "7."
for fault, end in zip(large["faults"], ["1.5", "15"]):
    fault["remedy"] = "7" * 200_000 + end
judge(large, build("many remedies in the same words", large))

# Each fault has its own list of models, and a few remedies are shared.
mixed = make_table([rng.sample(range(12), rng.randrange(5)) for _ in range(60)], 12, 8, 3, rng)
for fault in mixed["faults"]:
    fault["models"] = rng.sample([model["name"] for model in mixed["models"]], rng.randrange(1, 9))
    fault["remedy"] = rng.choice(["Dry it.", "Dry  it out.", "dry-it.", "Charge it.", cards.REFERRAL])
judge(mixed, build("faults of some models", mixed))

# Few checks and remedies, so that ways often look alike or share a path.
for fault_count in range(2, 14):
    small = make_table([rng.sample(range(7), rng.randrange(6)) for _ in range(fault_count)], 7, 12, 3, rng)
    for fault in add_sometimes(small, 1 + fault_count % 4, rng)["faults"]:
        fault["remedy"] = rng.choice(["Dry it.", "Charge it.", "Refit it.", cards.REFERRAL])
    deck = build(f"{fault_count} faults that vary", small)
    judge(small, deck)
    judge_report(small, deck)

# The largest table that README.md names, with few signs and with nearly all. Both make long paths.
for name, sign_count, levels in [("many ways", 7, 5), ("many ways and signs", 80, 1)]:
    large = largest_table(sign_count, levels, rng)
    judge(large, build(name, large))

# Wording changes only the words, on both sides of 12 ways. With few checks and remedies, models often
# end in the same words for different checks.
for fault_count in [*range(2, 14), 20, 30]:
    small = make_table([rng.sample(range(6), rng.randrange(5)) for _ in range(fault_count)], 6, 30, 3, rng)
    for fault in add_sometimes(small, fault_count % 3, rng)["faults"]:
        fault["remedy"] = rng.choice(["Dry it.", "Charge it.", "Refit it."])
    usual_paths = named_paths(small, build(f"{fault_count} faults in the usual words", small))
    deck = build(f"{fault_count} faults reworded", add_wording(small, rng))
    assert named_paths(small, deck) == usual_paths
    judge(small, deck)
    judge_report(small, deck)

large = make_table([rng.sample(range(40), rng.randrange(4)) for _ in range(100)], 40, 100, 5, rng)
usual_paths = named_paths(large, build("many models in the usual words", large))
deck = build("many models reworded", add_wording(large, rng))
assert named_paths(large, deck) == usual_paths
judge(large, deck)

# Words that look like the deck's own lines, or like JSON, and every character that a line may have.
WORDS = [cards.TITLE, cards.REFERRAL, "Start at 1 for for", "Card 1: x", "Yes: go to 2", "7", ': "{\\}"']
CODES = [*range(0x20, 0x7F), *range(0xA0, 0x2028), *range(0x202A, 0xD800), *range(0xE000, 0x110000)]
WORDS += ["<" + "".join(map(chr, CODES)) + ">", "\ufeffa\ufeff", "\u200bb\u200b"]
odd = {
    "checks": [{"name": words, "question": words, "difficulty": 0} for words in WORDS],
    "models": [{"name": words, "checks": WORDS if words == "7" else []} for words in WORDS],
    "faults": [{"name": f"Fault {at}", "signs": [words], "remedy": words} for at, words in enumerate(WORDS)],
}
judge(odd, build("odd words", odd))
