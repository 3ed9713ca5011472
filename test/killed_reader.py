#!/usr/bin/env -S python3 -B
"""Kills the old reader's process while it's at work for the built program."""

import json
import os
import random
import signal
import subprocess
import sys
import time
from pathlib import Path

from tables import largest_table

DECK = Path("deck.txt")

if not Path(f"/proc/self/task/{os.getpid()}/children").exists():
    Path(os.environ["SKIP_FILE"]).write_text("It finds the reader's process in Linux's /proc.")
    sys.exit()


def last_descendant(pid):
    children = [child for file in Path(f"/proc/{pid}/task").glob("*/children") for child in file.read_text().split()]
    return last_descendant(int(children[0])) if children else pid


def cpu_seconds(pid):
    user, system = Path(f"/proc/{pid}/stat").read_text().rpartition(")")[2].split()[11:13]
    return (int(user) + int(system)) / os.sysconf("SC_CLK_TCK")


def kill_in_first_call():
    command = [os.environ["PROGRAM"], "table.json", DECK]
    with open("report.txt", "w") as report:
        run = subprocess.Popen(command, stdout=report, stderr=subprocess.PIPE, text=True)

    # The reader has started by the time that TABLE is opened, and hasn't been called yet.
    with open("table.json", "w") as table:
        reader = last_descendant(run.pid)
        at_rest = cpu_seconds(reader)
        json.dump(largest_table(sign_count=80, levels=1, rng=random.Random(1)), table)
    while cpu_seconds(reader) < at_rest + 0.1:
        time.sleep(0.002)
    os.kill(reader, signal.SIGKILL)

    _, errors = run.communicate()
    assert (run.returncode, Path("report.txt").read_text()) == (3, ""), (run.returncode, errors)
    assert errors.endswith("\nhelpcards: no deck was saved, because the old reader stopped partway\n"), errors


os.mkfifo("table.json")

# With nothing at DECK, the first call is the walk.
kill_in_first_call()
assert not DECK.exists()

# With a deck there, it's the reading of that.
OLD = "HEARING AID HELP CARDS\n" + "".join(f"Remedy {number}: Dry it.\n" for number in range(1, 1_000_000))
DECK.write_text(OLD)
kill_in_first_call()
assert DECK.read_text() == OLD
