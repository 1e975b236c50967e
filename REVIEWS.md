# Reviews

## 2027-01-07, at 730ca7c
Two bugs, both of time. No scan was lost, and no date went against the rules in NOTES.md.

### What was tried
- About 2,500 random small collections, with printed dates, hints and lone solutions, against a
  model that tries every history. Exit codes all agreed, as did the ranges and lookups of those with
  no conflict. Each `rename` printed its preview, and a second one had nothing to do.
- Misplaced `!` marks, the years 0000 and 9999, huge numbers, odd file names, other line endings and
  encodings, stray quotes, and notes that were cut short.
- Links, a collection inside another, a new scan with an old name, and 3,000 scans whose `rename`
  was killed eight times and then run three times at once.
- Up to 30,000 notes, with one slip in the notes or the calendar.

### Bug 1: a forgotten yearly break makes `preview` take minutes
papers.txt lacks `break every 12-25`:

    paper Echo
    days mon-sat 1920..2026
    complete 1920..2026

This prints notes.csv, which has 3,000 puzzles with their true weekdays, and one dated example. The
scans' files needn't be there.

    from datetime import date, timedelta
    days = (date(1920, 1, 1) + timedelta(i) for i in range(40000))
    days = [d for d in days if d.weekday() != 6 and (d.month, d.day) != (12, 25)]
    print("file,paper,number,weekday,date")
    for n, d in enumerate(days[:3000], 1):
        print(f"{n}.jpg,Echo,{n},{d:%a},{d if n == 1 else ''}")

**Right:** the conflicts are named in seconds. The slip is an ordinary one, and `preview` is where
README.md sends the collector to find it. With the break listed, 30,000 such notes take 0.1 s.

**Seen:** it took 222 s, and printed 1,442 conflicts. 1,000 notes took 37 s, and 10,000 were stopped
after nine minutes. An earlier ticket accepted "the time that many conflicts take", but this is 100
to 150 ms for each, where README.md said 5 to 65 ms, and one missing line makes them all.

### Bug 2: a single wrong weekday takes minutes in a long calendar
Take the same files, with `1920..9999` in both lines, as for a paper that's still going (README.md
says "be generous"). Keep Christmas Day in `days`, give No 1 no date, and change No 2900's `Fri` to
`Sat`.

**Right:** the one conflict is named in seconds. Without the slip, `preview` takes 0.1 s. NOTES.md
says that `lookups` takes only seconds on 30,000 notes.

**Seen:** each of these printed just one conflict.

| Calendar ends | Notes | Wrong weekday | Dated examples | `preview` | `lookups` |
|-|-|-|-|-|-|
| 9999 | 3,000 | No 2900 | none | 274 s | 52 s |
| 9999 | 3,000 | No 2900 | No 1 | 37 s | 0.1 s |
| 2099 | 30,000 | No 29000 | none | 38 s | 6 s |
| 2019 | 15,000 | No 14900 | none | 12 s | 1.4 s |

The last is a calendar of a century, for which README.md gave at most 65 ms for a conflict.

### For the owner to decide
These follow NOTES.md or README.md, but could hurt. The calendar is `days mon-sat 1930`.

1. **A printed date outside the `days` lines can give its neighbor a wrong exact date, with no
   warning.** Add `complete 1930`, and note No 320 as `1931-01-20!`. No 319 is filed as exactly
   1930-12-31, with exit code 0, since the days between still count as having no puzzle. A mistyped
   year does the same: No 100 as `1903-06-02!` files No 101 as 1930-01-01. Should it warn?
2. **A printed scan can stay put just because of papers.txt,** though the ticket says "whatever
   papers.txt says". It happens for No 20 as `1929-12-31!` with `previous`, and for No 302 as
   `1931-01-02!` when No 300 is dated 1930-12-31. With `break every 12-25`, it happens for
   `1930-12-26!` with `yesterday`. Each is reported as a conflict. This is NOTES.md's first
   question.
3. **A solution can be filed before its own puzzle, with no warning.** One row has No 50 with
   solution 48, so the lag isn't trusted. No 10 is dated 1930-03-04, and a clipping of only solution
   10 is marked `1930-02-03!`. Both are filed and linked, with exit code 0, though they can't both
   be right. Should that be a conflict?
4. **"Yesterday" only places a lone solution if the lag is 1.** With `solution-lag 2`, a clipping of
   only solution 10 that says `yesterday` stops every command with "No. 10 can't have appeared the
   day before No. 12", even when another row speaks against the lag. No note has a No 12.

Two gaps that the owner has already accepted are as README.md gives them. A missing `1.jpg` is
replaced by `Letters/1930/1930-03-01 to Aunt May [1].jpg`, and a comment that starts with a stray
quote can hide a conflicting row whose paper is misspelled. Both exit with 0.
