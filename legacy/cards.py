"""The support line's older code, which writes fixed checklists and reads cards.

A deck is text in this form. Its numbers count up from 1, and every jump goes forward.

    HEARING AID HELP CARDS

    Start at 1 for Breeze

    Card 1: Is the hearing aid completely silent?
      Yes: go to 2
      No: go to 3

    Remedy 2: Fit a new battery.

    Specialist 3: Refer the caller to a specialist.
"""

import re
from typing import NamedTuple

TITLE = "HEARING AID HELP CARDS"
REFERRAL = "Refer the caller to a specialist."

START = re.compile(r"Start at ([0-9]+) for (.+)")
ENTRY = re.compile(r"(Card|Remedy|Specialist) ([0-9]+): (.+)")
JUMP = re.compile(r"(Yes|No): go to ([0-9]+)")


class DeckError(Exception):
    """The deck can't be read or followed."""


class Card(NamedTuple):
    question: str
    yes: int
    no: int


class Ending(NamedTuple):
    remedy: str | None  # None refers the caller to a specialist.


class Deck(NamedTuple):
    starts: dict[str, int]
    entries: dict[int, Card | Ending]


class Call(NamedTuple):
    numbers: list[int]  # Each card that was visited, and then the ending.
    questions: list[str]
    remedy: str | None


def write_checklist(table):
    """Returns a deck that tries each model's faults in the table's order, whatever their difficulty.

    It asks about each of a fault's signs, and moves on to the next fault at the first no.
    """
    questions = {check["name"]: check["question"] for check in table["checks"]}
    starts, entries = [], []
    for model in table["models"]:
        starts.append(f"Start at {len(entries) + 1} for {model['name']}")
        for fault in table["faults"]:
            signs = [sign for sign in fault["signs"] if sign in model["checks"]]
            if not signs or model["name"] not in fault.get("models", [model["name"]]):
                continue
            next_fault = len(entries) + len(signs) + 2
            for sign in signs:
                number = len(entries) + 1
                entries.append(
                    f"Card {number}: {questions[sign]}\n"
                    f"  Yes: go to {number + 1}\n"
                    f"  No: go to {next_fault}"
                )
            entries.append(f"Remedy {len(entries) + 1}: {fault['remedy']}")
        entries.append(f"Specialist {len(entries) + 1}: {REFERRAL}")
    return "\n\n".join([TITLE, "\n".join(starts), *entries]) + "\n"


def read_deck(text):
    """Parses a deck, and raises DeckError unless every call through it would reach an ending."""
    lines = (line.strip() for line in text.split("\n") if line.strip())
    if next(lines, None) != TITLE:
        raise DeckError("the title is missing")

    starts, entries = {}, {}
    for line in lines:
        if start := START.fullmatch(line):
            if start[2] in starts:
                raise DeckError(f"{start[2]} has two starts")
            starts[start[2]] = int(start[1])
        elif entry := ENTRY.fullmatch(line):
            kind, number, words = entry[1], int(entry[2]), entry[3]
            if number != len(entries) + 1:
                raise DeckError(f"expected number {len(entries) + 1}, but found {number}")
            if kind == "Card":
                yes, no = (_read_jump(next(lines, ""), answer, number) for answer in ("Yes", "No"))
                entries[number] = Card(words, yes, no)
            else:
                entries[number] = Ending(words if kind == "Remedy" else None)
        else:
            raise DeckError(f"can't read this line: {line}")

    jumps = [to for card in entries.values() if isinstance(card, Card) for to in (card.yes, card.no)]
    for number in [*starts.values(), *jumps]:
        if number not in entries:
            raise DeckError(f"nothing has the number {number}")
    return Deck(starts, entries)


def _read_jump(line, answer, card_number):
    jump = JUMP.fullmatch(line)
    if not jump or jump[1] != answer:
        raise DeckError(f"card {card_number} has no jump for {answer}")
    if int(jump[2]) <= card_number:
        raise DeckError(f"card {card_number} doesn't jump forward")
    return int(jump[2])


def walk(deck, model, says_yes):
    """Follows one call through the deck. `says_yes` takes a question and returns the answer."""
    if model not in deck.starts:
        raise DeckError(f"{model} has no start")
    numbers, questions = [deck.starts[model]], []
    while isinstance(entry := deck.entries[numbers[-1]], Card):
        questions.append(entry.question)
        numbers.append(entry.yes if says_yes(entry.question) else entry.no)
    return Call(numbers, questions, entry.remedy)
