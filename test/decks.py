#!/usr/bin/env -S python3 -B
"""Runs the built program on the example and on random and large tables, and judges each saved deck.

To run one scenario after `stet build`: PROGRAM=tmp/main test/decks.py -k many_faults
"""

import json
import os
import random
import subprocess
import tempfile
import time
import unittest
from pathlib import Path

from judge import effort, judge_deck, judge_report, named_paths
from project import ROOT, cards
from tables import add_sometimes, add_wording, largest_table, make_table


class Decks(unittest.TestCase):
    def setUp(self):
        # Each scenario has its own generator, so it gets the same tables when it's run alone.
        self.rng = random.Random(self._testMethodName)

    def build(self, table):
        """Runs the program on the table, and returns the deck and the report."""
        with tempfile.TemporaryDirectory() as folder:
            source, deck = Path(folder, "table.json"), Path(folder, "deck.txt")
            source.write_text(json.dumps(table))
            start = time.monotonic()
            report = subprocess.check_output([os.environ["PROGRAM"], source, deck], encoding="utf-8")
            print(f"{self._testMethodName}: {time.monotonic() - start:.1f} s")
            return cards.read_deck(deck.read_text(encoding="utf-8")), report

    def build_and_judge(self, table):
        deck, report = self.build(table)
        judge_deck(table, deck)
        return deck, report

    def reword_and_judge(self, table):
        """Gives the table's models their own wording, which has to change only the words."""
        usual_deck, _ = self.build(table)
        usual_paths = named_paths(table, usual_deck)
        deck, report = self.build_and_judge(add_wording(table, self.rng))
        self.assertEqual(named_paths(table, deck), usual_paths)
        return deck, report

    def random_table(self, faults, signs, checks, models, levels):
        """The arguments are how many it has of each. Each fault has one of the numbers in `signs`."""
        signs_by_fault = [self.rng.sample(range(checks), self.rng.choice(signs)) for _ in range(faults)]
        return make_table(signs_by_fault, checks, models, levels, self.rng)

    def share_remedies(self, table, remedies):
        for fault in table["faults"]:
            fault["remedy"] = self.rng.choice(remedies)

    def test_the_example_takes_less_effort_than_the_old_checklists(self):
        table = json.loads((ROOT / "examples/faults.json").read_text())
        deck, _ = self.build_and_judge(table)
        self.assertEqual(effort(table, cards.read_deck(cards.write_checklist(table))), (126, 175))
        self.assertEqual(effort(table, deck), (70, 114))

    def test_many_models(self):
        self.build_and_judge(self.random_table(faults=100, signs=range(4), checks=40, models=100, levels=5))

    def test_many_faults(self):
        self.build_and_judge(self.random_table(faults=5000, signs=[30], checks=100, models=1, levels=1))

    def test_one_long_path(self):
        self.build_and_judge(make_table([[number] for number in range(500)], 500, 1, 1, self.rng))

    def test_many_remedies_in_the_same_words(self):
        # They differ only in their marks between digits, and two have very many digits.
        table = self.random_table(faults=5000, signs=[30], checks=100, models=1, levels=1)
        for number, fault in enumerate(table["faults"]):
            fault["remedy"] = "Try 1, 2, 3, " + f"{number:013b}".replace("0", "7").replace("1", "7.") + "7."
        for fault, end in zip(table["faults"], ["1.5", "15"]):
            fault["remedy"] = "7" * 200_000 + end
        self.build_and_judge(table)

    def test_faults_that_only_some_models_have(self):
        table = self.random_table(faults=60, signs=range(5), checks=12, models=8, levels=3)
        names = [model["name"] for model in table["models"]]
        for fault in table["faults"]:
            fault["models"] = self.rng.sample(names, self.rng.randrange(1, 9))
        self.share_remedies(table, ["Dry it.", "Dry  it out.", "dry-it.", "Charge it.", cards.REFERRAL])
        self.build_and_judge(table)

    def test_signs_that_show_sometimes(self):
        # Few checks and remedies, so that ways often look alike or share a path.
        for count in range(2, 14):
            with self.subTest(faults=count):
                table = self.random_table(faults=count, signs=range(6), checks=7, models=12, levels=3)
                add_sometimes(table, 1 + count % 4, self.rng)
                self.share_remedies(table, ["Dry it.", "Charge it.", "Refit it.", cards.REFERRAL])
                judge_report(table, *self.build_and_judge(table))

    def test_the_largest_table_with_few_signs(self):
        self.build_and_judge(largest_table(sign_count=7, levels=5, rng=self.rng))

    def test_the_largest_table_with_nearly_every_sign(self):
        self.build_and_judge(largest_table(sign_count=80, levels=1, rng=self.rng))

    def test_wording_on_both_sides_of_12_ways(self):
        # With few checks and remedies, models often end in the same words for different checks.
        for count in [*range(2, 14), 20, 30]:
            with self.subTest(faults=count):
                table = self.random_table(faults=count, signs=range(5), checks=6, models=30, levels=3)
                add_sometimes(table, count % 3, self.rng)
                self.share_remedies(table, ["Dry it.", "Charge it.", "Refit it."])
                judge_report(table, *self.reword_and_judge(table))

    def test_wording_on_a_hundred_models(self):
        self.reword_and_judge(self.random_table(faults=100, signs=range(4), checks=40, models=100, levels=5))

    def test_odd_words(self):
        # Words that look like the deck's own lines, or like JSON, and every character that a line may have.
        texts = [cards.TITLE, cards.REFERRAL, "Start at 1 for for", "Card 1: x", "Yes: go to 2", "7", ': "{\\}"']
        codes = [*range(0x20, 0x7F), *range(0xA0, 0x2028), *range(0x202A, 0xD800), *range(0xE000, 0x110000)]
        texts += ["<" + "".join(map(chr, codes)) + ">", "\ufeffa\ufeff", "\u200bb\u200b"]
        self.build_and_judge({
            "checks": [{"name": text, "question": text, "difficulty": 0} for text in texts],
            "models": [{"name": text, "checks": texts if text == "7" else []} for text in texts],
            "faults": [{"name": f"Fault {at}", "signs": [text], "remedy": text} for at, text in enumerate(texts)],
        })


unittest.main()
