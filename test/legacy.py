#!/usr/bin/env -S python3 -B
"""Tests the older Python module by itself."""

import unittest

from project import cards

TABLE = {
    "checks": [
        {"name": "silent", "question": "Silent?", "difficulty": 1},
        {"name": "wax", "question": "Wax?", "difficulty": 5},
    ],
    "models": [{"name": "Pebble", "checks": ["silent", "wax"]}, {"name": "Breeze", "checks": ["silent"]}],
    "faults": [
        {"name": "Filter", "signs": ["wax", "silent"], "remedy": "New filter.", "models": ["Pebble"]},
        {"name": "Battery", "signs": ["silent"], "remedy": "New battery."},
    ],
}
CHECKLIST = cards.write_checklist(TABLE)


def call(model, *signs, text=CHECKLIST):
    return cards.walk(cards.read_deck(text), model, lambda question: question in signs)


class Legacy(unittest.TestCase):
    def test_a_checklist_tries_the_faults_in_order(self):
        self.assertEqual(call("Pebble", "Wax?", "Silent?"), ([1, 2, 3], ["Wax?", "Silent?"], "New filter."))
        self.assertEqual(call("Pebble", "Silent?"), ([1, 4, 5], ["Wax?", "Silent?"], "New battery."))
        self.assertEqual(call("Breeze", "Silent?"), ([7, 8], ["Silent?"], "New battery."))

    def test_a_checklist_may_repeat_itself_and_ends_with_a_specialist(self):
        self.assertEqual(call("Pebble", "Wax?"), ([1, 2, 4, 6], ["Wax?", "Silent?", "Silent?"], None))

    def test_windows_line_ends_are_read(self):
        self.assertEqual(call("Breeze", text=CHECKLIST.replace("\n", "\r\n")), call("Breeze"))

    def test_a_damaged_deck_is_refused(self):
        for old, new, message in [
            ("HELP CARDS", "CARDS", "the title is missing"),
            ("for Breeze", "for Pebble", "Pebble has two starts"),
            ("for Breeze", "for Halo", "Breeze has no start"),
            ("Start at 7", "Start at 0", "nothing has the number 0"),
            ("Card 2", "Card 3", "expected number 2, but found 3"),
            ("Remedy 3", "Cure 3", "can't read this line: Cure 3: New filter."),
            ("Yes: go to 3", "Yes: go to 2", "card 2 doesn't jump forward"),
            ("Yes: go to 3", "No: go to 3", "card 2 has no jump for Yes"),
            ("No: go to 9", "No: go to 10", "nothing has the number 10"),
        ]:
            with self.subTest(new), self.assertRaises(cards.DeckError) as refusal:
                call("Breeze", text=CHECKLIST.replace(old, new))
            self.assertEqual(str(refusal.exception), message)


unittest.main()
