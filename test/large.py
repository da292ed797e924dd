#!/usr/bin/env python3
"""Replays a season that's far larger than a real league's, and checks that the reports add up."""

import json
import os
import random
import re
import subprocess

MANAGERS, WEEKS, CLAIMS_PER_WEEK, AMOUNTS = 100, 18, 1000, 10
SLOTS = ["QB", "RB", "RB", "RB", "WR", "WR", "WR", "TE", "K"]

rng = random.Random(1)
players = {f"Player {number}": SLOTS[number % len(SLOTS)] for number in range(2 * MANAGERS * len(SLOTS))}
names = list(players)
teams = [
    {"manager": f"Manager {number}", "budget": 100, "roster": names[number * len(SLOTS):][:len(SLOTS)]}
    for number in range(MANAGERS)
]


def random_claim():
    team = rng.choice(teams)
    drop = rng.choice(team["roster"] + [None])
    return {"manager": team["manager"], "player": rng.choice(names), "bid": rng.randrange(AMOUNTS), "drop": drop}


weeks = [[random_claim() for _ in range(CLAIMS_PER_WEEK)] for _ in range(WEEKS)]


def run(*args, **fields):
    season = json.dumps({"players": players, "teams": teams, "weeks": weeks, **fields})
    return subprocess.run(
        [os.environ["PROGRAM"], *args, "-"], input=season, stdout=subprocess.PIPE, text=True, check=True
    ).stdout


def count_changes(report):
    """Each difference has to appear once under its origin, and once in an account."""
    total = int(re.search(r"changes the result of ([\d,]+) claims", report)[1].replace(",", ""))
    for pattern in [r"^ *#(\d+)  week ", r"^#(\d+) Week "]:
        assert sorted(map(int, re.findall(pattern, report, re.MULTILINE))) == list(range(1, total + 1))
    assert report.count("Account for ") == MANAGERS
    return total


assert count_changes(run("replay")) > 0
assert count_changes(run("replay", fee=5)) > 0

ranking = run("ties").splitlines()
rows = [line.split() for line in ranking[5:]]
assert ranking[2] == f"Listed: {len(rows)} of {WEEKS * AMOUNTS}."
for tie, changed, *_ in [rows[0], rows[-1]]:
    assert count_changes(run("replay", "--tie", tie)) == int(changed)
