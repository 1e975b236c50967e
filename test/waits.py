#!/usr/bin/env python3
"""Times the built program on 3,000 notes with weekdays, in long calendars that are complete."""
import datetime
import hashlib
import random

from clipfile import Collection, note

PUZZLES = 3_000
MAX_SECONDS = 10
DRAWN_CASES = 16
GOOD_FRIDAY = datetime.date(1926, 4, 2)


def is_christmas(day):
    return (day.month, day.day) == (12, 25)


def true_dates(year, is_skipped):
    days = (datetime.date(year, 1, 1) + datetime.timedelta(days=n) for n in range(2 * PUZZLES))
    issues = [day for day in days if day.weekday() != 6 and not is_skipped(day)]
    return dict(enumerate(issues[:PUZZLES], start=1))


def weekdays_of(truth):
    return {number: day.strftime("%a") for number, day in truth.items()}


def timed(name, has_conflict):
    return Collection(name, exit_code=int(has_conflict), max_cpu_seconds=MAX_SECONDS)


def complete(years, breaks=()):
    return [f"days mon-sat {years}", f"complete {years}", *breaks]


def notes_with(dates, weekdays):
    numbers = range(1, PUZZLES + 1)
    return [note(n, date=dates.get(n, ""), weekday=weekdays.get(n, "")) for n in numbers]


def ranges_in(index):
    rows = [row for row in index if row["earliest"]]
    return {int(row["number"]): (row["earliest"], row["latest"]) for row in rows}


# Returns the preview, and the range of each scan that has one.
def run_all(name, calendar, notes, has_conflict):
    collection = timed(name, has_conflict)
    collection.write(calendar, notes)
    preview, index = collection.run("preview"), collection.index()
    heading = "Echo: settle its conflict first\n\n" if has_conflict else ""
    totals = f"Lookups: 0. Open scans: 0. Runs with a conflict: {int(has_conflict)}.\n"
    assert collection.run("lookups") == heading + totals
    assert collection.run("rename") == preview + "Done.\n"
    return preview, ranges_in(index)


# The digest is of the preview that the program gave when this took minutes.
truth = true_dates(1920, is_christmas)
notes = notes_with({1: truth[1]}, weekdays_of(truth))
preview, ranges = run_all("forgotten-break", complete("1920..2026"), notes, has_conflict=True)
assert preview.count("Conflict in") == 1_442 and list(ranges) == list(range(2_498, 2_613))
assert hashlib.sha256(preview.encode()).hexdigest().startswith("c4fabfb42480e804")

truth = true_dates(1926, lambda day: day == GOOD_FRIDAY)
calendar = complete("1926..9999", [f"break {GOOD_FRIDAY}"])
notes = notes_with({1: truth[1]}, weekdays_of(truth))
preview, ranges = run_all("still-going", calendar, notes, has_conflict=False)
assert ranges == {number: (str(day), str(day)) for number, day in truth.items()}

truth = true_dates(1920, lambda day: False)
notes = notes_with({}, {**weekdays_of(truth), 2_900: "Sat"})
preview, ranges = run_all("wrong-weekday", complete("1920..9999"), notes, has_conflict=True)
assert preview.count("Conflict in") == 1 and "Conflict in Echo from No 2899 to No 2901." in preview
assert truth.keys() - ranges.keys() == {2_899, 2_900, 2_901}
assert all(earliest == str(truth[number]) for number, (earliest, _) in ranges.items())

# Collections of the same kind: any mix of breaks, with many weekdays or few, with dated examples or
# none, and with every note right or with a wrong weekday anywhere.
for seed in range(DRAWN_CASES):
    rng = random.Random(seed)
    is_yearly = rng.random() < 0.3
    one_offs = rng.sample(list(true_dates(1926, is_christmas).values()), rng.choice([0, 1, 1, 3]))
    breaks = [f"break {day}" for day in one_offs] + ["break every 12-25"] * is_yearly
    truth = true_dates(1926, lambda day: day in one_offs or (is_yearly and is_christmas(day)))
    dates = {number: truth[number] for number in rng.sample(list(truth), rng.choice([0, 0, 1]))}
    hinted = {n: truth[n] for n in rng.sample(list(truth), rng.choice([100, 1_000, PUZZLES]))}
    is_wrong = seed % 2 == 1
    if is_wrong:
        hinted[rng.choice(list(hinted))] += datetime.timedelta(days=3)

    print(f"drawn case {seed}")
    drawn = timed("drawn", has_conflict=is_wrong)
    drawn.write(complete("1926..9999", breaks), notes_with(dates, weekdays_of(hinted)))
    ranges = ranges_in(drawn.index())
    assert (ranges.keys() == truth.keys()) != is_wrong
    for number, (earliest, latest) in ranges.items():
        assert earliest <= str(truth[number]) <= latest, number
        assert earliest == latest or is_wrong or not dates, number
