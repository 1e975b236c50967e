#!/usr/bin/env python3
"""Dates a century of daily puzzles with the built program, and compares with their true dates."""
import csv
import datetime
import os
import random
import subprocess

PUZZLES = 30_000
ONE_DAY = datetime.timedelta(days=1)
rng = random.Random(1)

# The paper skips a day now and then, which its calendar doesn't know about.
truth, after_skips = [], set()
day = datetime.date(1920, 1, 1)
while len(truth) < PUZZLES:
    day += ONE_DAY
    if day.weekday() == 6 or (day.month, day.day) == (12, 25):
        continue
    if rng.random() < 0.002:
        after_skips.add(len(truth))
    else:
        truth.append(day)

os.mkdir("c")
with open("c/papers.txt", "w") as papers:
    papers.write("paper Echo\ndays mon-sat 1913..2026\nbreak every 12-25\n")

# There's an example every 200 puzzles. One is a year late, which contradicts all those after it,
# and one weekday is wrong.
LAST_EXAMPLE, LATE_EXAMPLE, WRONG_WEEKDAY = 29_800, 28_000, 20_001
with open("c/notes.csv", "w") as notes:
    notes.write("file,paper,number,date,weekday,solution,solution_day\n")
    for number, day in enumerate(truth):
        date = day if number % 200 == 0 else ""
        weekday = day.strftime("%a") if rng.random() < 0.1 else ""
        if number == LATE_EXAMPLE:
            date = day + 364 * ONE_DAY
        if number == WRONG_WEEKDAY:
            weekday = "Sun"
        follows = number > 0 and truth[number - 1] == day - ONE_DAY
        solution_day = "yesterday" if follows and rng.random() < 0.1 else ""
        solution = {0: "", 1: "0"}.get(number, "previous")
        notes.write(f"{number}.jpg,Echo,{number},{date},{weekday},{solution},{solution_day}\n")
        with open(f"c/{number}.jpg", "w") as scan:
            scan.write(str(number))


def run(command):
    result = subprocess.run([os.environ["PROGRAM"], command, "c"], capture_output=True, text=True)
    assert (result.returncode, result.stderr) == (1, ""), result.stderr
    return result.stdout


assert run("preview").count("Conflict in") == 2
rows = list(csv.DictReader(run("index").splitlines()))
assert len(rows) == PUZZLES

held = [int(row["number"]) for row in rows if not row["earliest"]]
assert held == [WRONG_WEEKDAY, *range(LATE_EXAMPLE, LAST_EXAMPLE + 1)], held

dated = [row for row in rows if row["earliest"]]
for row in dated:
    assert row["earliest"] <= str(truth[int(row["number"])]) <= row["latest"], row
for row, following in zip(dated, dated[1:]):
    assert row["earliest"] < following["earliest"] and row["latest"] < following["latest"], row

# Between two good examples, with no day skipped, every date is exact.
for start in range(0, LATE_EXAMPLE - 200, 200):
    if after_skips.isdisjoint(range(start + 1, start + 201)):
        assert all(row["earliest"] == row["latest"] for row in rows[start : start + 201]), start

for row, following in zip(rows, rows[1:]):
    assert row["solution_at"] == following["now_at"], row
