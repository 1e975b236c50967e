#!/usr/bin/env python3
"""Dates a century of daily puzzles with the built program, and compares with their true dates."""
import datetime
import random

from clipfile import Collection, note

PUZZLES = 30_000
ONE_DAY = datetime.timedelta(days=1)
rng = random.Random(1)

# The paper skips a day now and then, which its calendar doesn't know about.
truth, after_skips = [], set()
day = datetime.date(1920, 1, 1)
while len(truth) < PUZZLES:
    day += ONE_DAY
    if day.weekday() == 6 or (day.month, day.day) == (12, 25):
        continue
    if rng.random() < 0.002:
        after_skips.add(len(truth))
    else:
        truth.append(day)

# There's an example every 200 puzzles. One is a year late, which contradicts all those after it,
# and one weekday is wrong.
LAST_EXAMPLE, LATE_EXAMPLE, WRONG_WEEKDAY = 29_800, 28_000, 20_001
notes = []
for number, day in enumerate(truth):
    date = day if number % 200 == 0 else ""
    weekday = day.strftime("%a") if rng.random() < 0.1 else ""
    if number == LATE_EXAMPLE:
        date = day + 364 * ONE_DAY
    if number == WRONG_WEEKDAY:
        weekday = "Sun"
    follows = number > 0 and truth[number - 1] == day - ONE_DAY
    hint = "yesterday" if follows and rng.random() < 0.1 else ""
    solution = {0: "", 1: "0"}.get(number, "previous")
    notes.append(note(number, date=date, weekday=weekday, solution=solution, solution_day=hint))

century = Collection("century", exit_code=1)
century.write(["days mon-sat 1913..2026", "break every 12-25"], notes)
assert century.run("preview").count("Conflict in") == 2
rows = century.index()
assert len(rows) == PUZZLES

held = [int(row["number"]) for row in rows if not row["earliest"]]
assert held == [WRONG_WEEKDAY, *range(LATE_EXAMPLE, LAST_EXAMPLE + 1)], held

dated = [row for row in rows if row["earliest"]]
for row in dated:
    assert row["earliest"] <= str(truth[int(row["number"])]) <= row["latest"], row
for row, following in zip(dated, dated[1:]):
    assert row["earliest"] < following["earliest"] and row["latest"] < following["latest"], row

# Between two good examples, with no day skipped, every date is exact.
for start in range(0, LATE_EXAMPLE - 200, 200):
    if after_skips.isdisjoint(range(start + 1, start + 201)):
        assert all(row["earliest"] == row["latest"] for row in rows[start : start + 201]), start

for row, following in zip(rows, rows[1:]):
    assert row["solution_at"] == following["now_at"], row
