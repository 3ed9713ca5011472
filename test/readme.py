#!/usr/bin/env -S python3 -B
"""Checks that README.md's example shows its table, and the deck and report that the program gives."""

import os
import re
import subprocess
from pathlib import Path

from project import ROOT

TABLE = ROOT / "examples/small.json"
README = (ROOT / "README.md").read_text(encoding="utf-8")

report = subprocess.check_output([os.environ["PROGRAM"], TABLE, "deck.txt"], encoding="utf-8")
blocks = re.findall(r"^```\w+\n(.*?)^```$", README, re.MULTILINE | re.DOTALL)
for shown in TABLE.read_text(), Path("deck.txt").read_text(), report:
    assert shown in blocks, f"README.md doesn't show this:\n{shown}"
