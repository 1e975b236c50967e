#!/usr/bin/env python3
"""Times the built program on 3,000 notes with weekdays, in long calendars that are complete."""
import csv
import datetime
import hashlib
import os
import pathlib
import random
import resource
import subprocess

PUZZLES = 3_000
MAX_SECONDS = 10
DRAWN_CASES = 16
GOOD_FRIDAY = datetime.date(1926, 4, 2)


def is_christmas(day):
    return (day.month, day.day) == (12, 25)


def true_dates(year, is_skipped):
    days = (datetime.date(year, 1, 1) + datetime.timedelta(days=n) for n in range(2 * PUZZLES))
    issues = [day for day in days if day.weekday() != 6 and not is_skipped(day)]
    return dict(enumerate(issues[:PUZZLES], start=1))


def weekdays_of(truth):
    return {number: day.strftime("%a") for number, day in truth.items()}


def write(name, years, breaks, dates, weekdays):
    folder = pathlib.Path(name)
    folder.mkdir(exist_ok=True)
    calendar = ["paper Echo", f"days mon-sat {years}", f"complete {years}", *breaks]
    rows = ["file,paper,number,date,weekday"]
    for n in range(1, PUZZLES + 1):
        rows.append(f"{n}.jpg,Echo,{n},{dates.get(n, '')},{weekdays.get(n, '')}")
        (folder / f"{n}.jpg").touch()

    (folder / "papers.txt").write_text("\n".join(calendar))
    (folder / "notes.csv").write_text("\n".join(rows))


# The limit is on the processor's time, so that a busy machine or a slow disk doesn't count.
def run(command, name, exit_code):
    result = subprocess.run(
        [os.environ["PROGRAM"], command, name],
        capture_output=True,
        text=True,
        preexec_fn=lambda: resource.setrlimit(resource.RLIMIT_CPU, (MAX_SECONDS, MAX_SECONDS)),
    )
    assert result.returncode >= 0, f"`{command} {name}` was killed; its limit is {MAX_SECONDS} s"
    assert (result.returncode, result.stderr) == (exit_code, ""), (command, name, result.stderr)
    return result.stdout


def ranges_in(index):
    rows = [row for row in csv.DictReader(index.splitlines()) if row["earliest"]]
    return {int(row["number"]): (row["earliest"], row["latest"]) for row in rows}


# Returns the preview, and the range of each scan that has one.
def run_all(name, has_conflict):
    commands = ["preview", "index", "lookups", "rename"]
    preview, index, lookups, renamed = (run(each, name, int(has_conflict)) for each in commands)
    assert renamed == preview + "Done.\n"
    heading = "Echo: settle its conflict first\n\n" if has_conflict else ""
    totals = f"Lookups: 0. Open scans: 0. Runs with a conflict: {int(has_conflict)}.\n"
    assert lookups == heading + totals
    return preview, ranges_in(index)


# The digest is of the preview that the program gave when this took minutes.
truth = true_dates(1920, is_christmas)
write("forgotten-break", "1920..2026", [], {1: truth[1]}, weekdays_of(truth))
preview, ranges = run_all("forgotten-break", has_conflict=True)
assert preview.count("Conflict in") == 1_442 and list(ranges) == list(range(2_498, 2_613))
assert hashlib.sha256(preview.encode()).hexdigest().startswith("c4fabfb42480e804")

truth = true_dates(1926, lambda day: day == GOOD_FRIDAY)
write("still-going", "1926..9999", [f"break {GOOD_FRIDAY}"], {1: truth[1]}, weekdays_of(truth))
preview, ranges = run_all("still-going", has_conflict=False)
assert ranges == {number: (str(day), str(day)) for number, day in truth.items()}

truth = true_dates(1920, lambda day: False)
write("wrong-weekday", "1920..9999", [], {}, {**weekdays_of(truth), 2_900: "Sat"})
preview, ranges = run_all("wrong-weekday", has_conflict=True)
assert preview.count("Conflict in") == 1 and "Conflict in Echo from No 2899 to No 2901." in preview
assert truth.keys() - ranges.keys() == {2_899, 2_900, 2_901}
assert all(earliest == str(truth[number]) for number, (earliest, _) in ranges.items())

# Collections of the same kind: any mix of breaks, with many weekdays or few, with dated examples or
# none, and with every note right or with a wrong weekday anywhere.
for seed in range(DRAWN_CASES):
    rng = random.Random(seed)
    is_yearly = rng.random() < 0.3
    one_offs = rng.sample(list(true_dates(1926, is_christmas).values()), rng.choice([0, 1, 1, 3]))
    breaks = [f"break {day}" for day in one_offs] + ["break every 12-25"] * is_yearly
    truth = true_dates(1926, lambda day: day in one_offs or (is_yearly and is_christmas(day)))
    dates = {number: truth[number] for number in rng.sample(list(truth), rng.choice([0, 0, 1]))}
    hinted = {n: truth[n] for n in rng.sample(list(truth), rng.choice([100, 1_000, PUZZLES]))}
    is_wrong = seed % 2 == 1
    if is_wrong:
        hinted[rng.choice(list(hinted))] += datetime.timedelta(days=3)

    print(f"drawn case {seed}")
    write("drawn", "1926..9999", breaks, dates, weekdays_of(hinted))
    ranges = ranges_in(run("index", "drawn", int(is_wrong)))
    assert (ranges.keys() == truth.keys()) != is_wrong
    for number, (earliest, latest) in ranges.items():
        assert earliest <= str(truth[number]) <= latest, number
        assert earliest == latest or is_wrong or not dates, number
