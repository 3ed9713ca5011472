"""The Python side of old_reader.stet."""

import cards
from stet import Call


def parse(deck):
    cards.read_deck(deck)


def walk(deck, callers):
    parsed = cards.read_deck(deck)
    return [[_call(parsed, group.model, set(signs)) for signs in group.signs] for group in callers]


def _call(deck, model, signs):
    call = cards.walk(deck, model, lambda question: question in signs)
    return Call(call.numbers, call.questions, call.remedy)
