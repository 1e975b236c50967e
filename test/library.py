#!/usr/bin/env python3
"""Runs `lookups` on 30,000 notes with the built program, and answers it from their true dates."""
import datetime
import random
import re

from clipfile import Collection, note

PUZZLES = 30_000
CALENDAR = ["days mon-sat 1913..2040"]
rng = random.Random(1)

# The paper skips a day now and then, which its calendar doesn't know about.
truth, after_skips = [], set()
day = datetime.date(1920, 1, 1)
while len(truth) < PUZZLES:
    day += datetime.timedelta(days=1)
    if day.weekday() == 6:
        continue
    if truth and rng.random() < 0.05:
        after_skips.add(len(truth))
    else:
        truth.append(day)

# The scans' files are missing, so every command exits with 1.
library = Collection("library", exit_code=1, has_scans=False, max_seconds=30)


def scan(number, has_date, has_weekday):
    date = truth[number] if has_date else ""
    weekday = truth[number].strftime("%a") if has_weekday else ""
    return note(number, date=date, weekday=weekday)


def count_open():
    return sum(row["earliest"] != row["latest"] for row in library.index())


# Each visit answers all of the lookups at once, and settles what they said between them.
rows = [scan(n, n % 20 == 0 or n == PUZZLES - 1, rng.random() < 0.05) for n in range(PUZZLES)]
library.write(CALENDAR, rows)
left = count_open()
assert left > 10_000
while left > 0:
    *blocks, totals = library.run("lookups").split("\n\n")
    assert totals == f"Lookups: {len(blocks)}. Open scans: {left}. Runs with a conflict: 0.\n"
    for block in blocks:
        number = int(re.match(r"Echo: look up No (\d+) ", block)[1])
        left -= int(re.search(truth[number].strftime("%F %A") + r" settles (\d+)", block)[1])
        rows.append(note(number, file="", date=truth[number]))

    library.write(CALENDAR, rows)
    assert count_open() == left

# With no example, all the scans are in one stretch.
library.write(CALENDAR, [scan(n, False, False) for n in range(PUZZLES)])
assert library.run("lookups").startswith("Echo: look up No 14999 (30000 open, No 0 to No 29999)\n")

# If the calendar is called complete, there's a line for each place where the paper skipped.
COMPLETE = CALENDAR + ["complete 1913..2040"]
library.write(COMPLETE, [scan(n, True, False) for n in range(PUZZLES)])
overs = re.findall(r"to No (\d+) .* over", library.run("lookups"))
assert overs == [str(n) for n in sorted(after_skips)]

# Here each skip makes a conflict among hints, which the preview is slow to name.
library.write(COMPLETE, [scan(n, False, True) for n in range(PUZZLES)])
assert library.run("lookups").startswith("Echo: settle its conflict first\n\n")

# Printed dates supply all the days that a calendar of one year's Sundays lacks.
library.write(["days sun 1930"], [note(n, date=f"{truth[n]}!") for n in range(PUZZLES)])
assert library.run("lookups") == "Lookups: 0. Open scans: 0. Runs with a conflict: 0.\n"
ranges = [(row["earliest"], row["latest"]) for row in library.index()]
assert ranges == [(str(day), str(day)) for day in truth]
