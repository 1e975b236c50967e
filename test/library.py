#!/usr/bin/env python3
"""Runs `lookups` on 30,000 notes with the built program, and answers it from their true dates."""
import csv
import datetime
import os
import random
import re
import subprocess

PUZZLES = 30_000
CALENDAR = "paper Echo\ndays mon-sat 1913..2040\n"
rng = random.Random(1)

# The paper skips a day now and then, which its calendar doesn't know about.
truth, after_skips = [], set()
day = datetime.date(1920, 1, 1)
while len(truth) < PUZZLES:
    day += datetime.timedelta(days=1)
    if day.weekday() == 6:
        continue
    if truth and rng.random() < 0.05:
        after_skips.add(len(truth))
    else:
        truth.append(day)


def write(papers, rows):
    with open("papers.txt", "w") as file:
        file.write(papers)
    with open("notes.csv", "w") as file:
        file.write("file,paper,number,date,weekday\n" + "".join(rows))


def scan(number, has_date, has_weekday):
    date = truth[number] if has_date else ""
    weekday = truth[number].strftime("%a") if has_weekday else ""
    return f"{number}.jpg,Echo,{number},{date},{weekday}\n"


# The scans' files are missing, so every command exits with 1.
def run(command):
    arguments = [os.environ["PROGRAM"], command, "."]
    result = subprocess.run(arguments, capture_output=True, text=True, timeout=30)
    assert (result.returncode, result.stderr) == (1, ""), result.stderr
    return result.stdout


def count_open():
    scans = csv.DictReader(run("index").splitlines())
    return sum(row["earliest"] != row["latest"] for row in scans)


# Each visit answers all of the lookups at once, and settles what they said between them.
rows = [scan(n, n % 20 == 0 or n == PUZZLES - 1, rng.random() < 0.05) for n in range(PUZZLES)]
write(CALENDAR, rows)
left = count_open()
assert left > 10_000
while left > 0:
    *blocks, totals = run("lookups").split("\n\n")
    assert totals == f"Lookups: {len(blocks)}. Open scans: {left}. Runs with a conflict: 0.\n"
    for block in blocks:
        number = int(re.match(r"Echo: look up No (\d+) ", block)[1])
        left -= int(re.search(truth[number].strftime("%F %A") + r" settles (\d+)", block)[1])
        rows.append(f",Echo,{number},{truth[number]},\n")

    write(CALENDAR, rows)
    assert count_open() == left

# With no example, all the scans are in one stretch.
write(CALENDAR, [scan(n, False, False) for n in range(PUZZLES)])
assert run("lookups").startswith("Echo: look up No 14999 (30000 open, No 0 to No 29999)\n")

# If the calendar is called complete, there's a line for each place where the paper skipped.
COMPLETE = CALENDAR + "complete 1913..2040\n"
write(COMPLETE, [scan(n, True, False) for n in range(PUZZLES)])
assert re.findall(r"to No (\d+) .* over", run("lookups")) == [str(n) for n in sorted(after_skips)]

# Here each skip makes a conflict among hints, which the preview is slow to name.
write(COMPLETE, [scan(n, False, True) for n in range(PUZZLES)])
assert run("lookups").startswith("Echo: settle its conflict first\n\n")

# Printed dates supply all the days that a calendar of one year's Sundays lacks.
write("paper Echo\ndays sun 1930\n", [f"{n}.jpg,Echo,{n},{truth[n]}!\n" for n in range(PUZZLES)])
assert run("lookups") == "Lookups: 0. Open scans: 0. Runs with a conflict: 0.\n"
ranges = [(row["earliest"], row["latest"]) for row in csv.DictReader(run("index").splitlines())]
assert ranges == [(str(day), str(day)) for day in truth]
