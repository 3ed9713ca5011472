"""Judges a deck and its report by the spec's words, using nothing but the table and the old reader.
It stays apart from the program's own logic, so that one slip can't change both."""

import itertools
import re
from collections import Counter, defaultdict

from project import cards


def ways(fault, own):
    """Yields the questions that get a yes, for each way of a fault on a model with these checks."""
    always = frozenset(own[sign]["question"] for sign in fault["signs"] if sign in own)
    free = {own[sign]["question"] for sign in fault.get("sometimes", []) if sign in own}
    for count in range(len(free) + 1):
        yield from map(always.union, itertools.combinations(free, count))


def listed(table, model):
    """Returns a model's checks by their names and in its own words, and its faults."""
    own = {
        check["name"]: {**check, "question": model.get("wording", {}).get(check["name"], check["question"])}
        for check in table["checks"]
        if check["name"] in model["checks"]
    }
    return own, [fault for fault in table["faults"] if model["name"] in fault.get("models", [model["name"]])]


def calls(table, deck):
    """Yields each model's checks by their questions, and for each way of each of its faults the
    questions that get a yes, the call, and the remedy that it's due."""
    for model in table["models"]:
        own, faults = listed(table, model)
        by_question = {check["question"]: check for check in own.values()}
        shown = [
            (None if fault["remedy"] == cards.REFERRAL else fault["remedy"], signs)
            for fault in faults
            for signs in ways(fault, own)
        ]
        counts = Counter(signs for _, signs in shown)
        yield by_question, [
            (signs, cards.walk(deck, model["name"], signs.__contains__), remedy if counts[signs] == 1 else None)
            for remedy, signs in shown
        ]


def endings_left(checks, walked, difficulty):
    """Returns the easier checks, and the endings that each set of answers to them leaves open."""
    easier = frozenset(question for question, check in checks.items() if check["difficulty"] < difficulty)
    left = defaultdict(set)
    for signs, _, due in walked:
        left[signs & easier].add(due)
    return easier, left


def judge_deck(table, deck):
    """Checks every rule, and that the calls take every jump, so that no path goes unchecked."""
    jumps = set()
    for checks, walked in calls(table, deck):
        below = {level: endings_left(checks, walked, level) for level in {c["difficulty"] for c in checks.values()}}
        for signs, call, due in walked:
            assert call.remedy == due, call
            assert len(set(call.questions)) == len(call.questions), call
            difficulties = [checks[question]["difficulty"] for question in call.questions]
            assert difficulties == sorted(difficulties), call
            for easier, left in map(below.get, set(difficulties)):
                assert len(left[signs & easier]) > 1, f"easier checks would have settled {call}"
            jumps.update(zip(call.numbers, call.numbers[1:]))
    assert len(jumps) == 2 * sum(isinstance(entry, cards.Card) for entry in deck.entries.values())
    assert len(set(deck.entries.values())) == len(deck.entries), "identical endings aren't shared"


def plain_report(table, deck):
    """Yields the cells of each line of the report, from the words of README.md."""
    for model in table["models"]:
        own, faults = listed(table, model)
        by_question = {check["question"]: check for check in own.values()}
        rows, always, sometimes = [], 0, 0
        for fault in faults:
            paths = defaultdict(set)
            for signs in ways(fault, own):
                call = cards.walk(deck, model["name"], signs.__contains__)
                answers = tuple("yes" if question in signs else "no" for question in call.questions)
                paths[answers, tuple(call.questions), tuple(call.numbers), call.remedy].add(signs)
            referred = [remedy is None for *_, remedy in paths]
            always += all(referred)
            sometimes += any(referred) and not all(referred)
            for (answers, questions, numbers, _), shown in sorted(paths.items(), reverse=True):
                asked = [by_question[question] for question in questions]
                notes = [f"{c['name']}: {a}" for c, a in zip(asked, answers) if c["name"] in fault["sometimes"]]
                alike = [other["name"] for other in faults if other is not fault and shown & set(ways(other, own))]
                rows.append([
                    fault["name"] + (f" ({', '.join(notes)})" if notes else ""),
                    " > ".join(map(str, numbers)),
                    str(max((check["difficulty"] for check in asked), default="-")),
                    f"Specialist: can't be told from \"{alike[0]}\"" if alike else fault["remedy"],
                ])
        more = f", {sometimes} more sometimes" if sometimes else ""
        yield [f"{model['name']}: {len(faults)} faults, {always} to a specialist{more}"]
        yield ["Fault", "Path", "Hardest", "Ending"]
        yield from rows


def named_paths(table, deck):
    """Returns all of each model's paths, with the checks' names in place of their questions."""

    def follow(number, names):
        entry = deck.entries[number]
        if isinstance(entry, cards.Ending):
            return entry.remedy
        return names[entry.question], follow(entry.yes, names), follow(entry.no, names)

    return [
        follow(deck.starts[model["name"]], {c["question"]: name for name, c in listed(table, model)[0].items()})
        for model in table["models"]
    ]


def judge_report(table, deck, report):
    assert [re.split("  +", line) for line in report.splitlines() if line] == list(plain_report(table, deck))


def effort(table, deck):
    """Returns the number of questions that all the faults are asked, and their total difficulty."""
    asked = [
        checks[question]["difficulty"]
        for checks, walked in calls(table, deck)
        for _, call, _ in walked
        for question in call.questions
    ]
    return len(asked), sum(asked)
