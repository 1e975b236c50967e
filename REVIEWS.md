# Reviews

## 2027-01-07, at 730ca7c
Two bugs, both of time. No scan was lost, and no date went against the rules in NOTES.md.

### What was tried
- About 2,500 random small collections, with printed dates, hints and lone solutions, against a
  model that tries every history. Exit codes all agreed, as did the ranges and lookups of those with
  no conflict. Each `rename` printed its preview, and a second one had nothing to do.
- Misplaced `!` marks, the years 0000 and 9999, huge numbers, odd file names, other line endings and
  encodings, stray quotes, and notes that were cut short.
- Links, a collection inside another, a new scan with an old name, and 3,000 scans whose `rename`
  was killed eight times and then run three times at once.
- Up to 30,000 notes, with one slip in the notes or the calendar.

### Bug 1: a forgotten yearly break makes `preview` take minutes
papers.txt lacks `break every 12-25`:

    paper Echo
    days mon-sat 1920..2026
    complete 1920..2026

This prints notes.csv, which has 3,000 puzzles with their true weekdays, and one dated example. The
scans' files needn't be there.

    from datetime import date, timedelta
    days = (date(1920, 1, 1) + timedelta(i) for i in range(40000))
    days = [d for d in days if d.weekday() != 6 and (d.month, d.day) != (12, 25)]
    print("file,paper,number,weekday,date")
    for n, d in enumerate(days[:3000], 1):
        print(f"{n}.jpg,Echo,{n},{d:%a},{d if n == 1 else ''}")

**Right:** the conflicts are named in seconds. The slip is an ordinary one, and `preview` is where
README.md sends the collector to find it. With the break listed, 30,000 such notes take 0.1 s.

**Seen:** it took 222 s, and printed 1,442 conflicts. 1,000 notes took 37 s, and 10,000 were stopped
after nine minutes. An earlier ticket accepted "the time that many conflicts take", but this is 100
to 150 ms for each, where README.md said 5 to 65 ms, and one missing line makes them all.

### Bug 2: a single wrong weekday takes minutes in a long calendar
Take the same files, with `1920..9999` in both lines, as for a paper that's still going (README.md
says "be generous"). Keep Christmas Day in `days`, give No 1 no date, and change No 2900's `Fri` to
`Sat`.

**Right:** the one conflict is named in seconds. Without the slip, `preview` takes 0.1 s. NOTES.md
says that `lookups` takes only seconds on 30,000 notes.

**Seen:** each of these printed just one conflict.

| Calendar ends | Notes | Wrong weekday | Dated examples | `preview` | `lookups` |
|-|-|-|-|-|-|
| 9999 | 3,000 | No 2900 | none | 274 s | 52 s |
| 9999 | 3,000 | No 2900 | No 1 | 37 s | 0.1 s |
| 2099 | 30,000 | No 29000 | none | 38 s | 6 s |
| 2019 | 15,000 | No 14900 | none | 12 s | 1.4 s |

The last is a calendar of a century, for which README.md gave at most 65 ms for a conflict.

### For the owner to decide
These follow NOTES.md or README.md, but could hurt. The calendar is `days mon-sat 1930`.

1. **A printed date outside the `days` lines can give its neighbor a wrong exact date, with no
   warning.** Add `complete 1930`, and note No 320 as `1931-01-20!`. No 319 is filed as exactly
   1930-12-31, with exit code 0, since the days between still count as having no puzzle. A mistyped
   year does the same: No 100 as `1903-06-02!` files No 101 as 1930-01-01. Should it warn?
2. **A printed scan can stay put just because of papers.txt,** though the ticket says "whatever
   papers.txt says". It happens for No 20 as `1929-12-31!` with `previous`, and for No 302 as
   `1931-01-02!` when No 300 is dated 1930-12-31. With `break every 12-25`, it happens for
   `1930-12-26!` with `yesterday`. Each is reported as a conflict. This is NOTES.md's first
   question.
3. **A solution can be filed before its own puzzle, with no warning.** One row has No 50 with
   solution 48, so the lag isn't trusted. No 10 is dated 1930-03-04, and a clipping of only solution
   10 is marked `1930-02-03!`. Both are filed and linked, with exit code 0, though they can't both
   be right. Should that be a conflict?
4. **"Yesterday" only places a lone solution if the lag is 1.** With `solution-lag 2`, a clipping of
   only solution 10 that says `yesterday` stops every command with "No. 10 can't have appeared the
   day before No. 12", even when another row speaks against the lag. No note has a No 12.

Two gaps that the owner has already accepted are as README.md gives them. A missing `1.jpg` is
replaced by `Letters/1930/1930-03-01 to Aunt May [1].jpg`, and a comment that starts with a stray
quote can hide a conflicting row whose paper is misspelled. Both exit with 0.

## 2027-01-08, at dca505d
A second review of the same code. Two bugs: a wrong exact date beside a conflict, and minutes of
work on notes that are all correct. No scan was lost. The first review's two bugs weren't run again.

### What was tried
- 1,000 random collections made from known dates, with several papers and runs, lags of 1 to 3,
  doubtful days, odd names, comments of several lines and three separators. Each was renamed, had
  its lookups answered, and was renamed again until every scan was exact. The dates, the index and
  its links always agreed with the truth and the disk.
- One wrong date in each of those. The `short`, `over` and other lines of `lookups` agreed with a
  count made separately, and no scan between the two examples, or in another run, moved.
- The scans just outside a conflict, and lines of papers.txt that overlap or are out of place.
- Hidden files, names that aren't UTF-8, folders that resemble a paper's, and a linked notes.csv.
- Times with no conflict. 500 papers, 100 calendars that run to 9999, and three such calendars with
  1,000 breaks each all took 8 to 30 s on 30,000 notes.
- Not tried: a subfolder that can't be read, or a real disk that ignores case.

### Bug 1: beside a conflict, a scan is renamed to a day that its own row rules out
papers.txt lacks `break 1930-04-18`, which was Good Friday. Every note is true.

    paper Echo
    days mon-sat 1930
    complete 1930

    file,paper,number,date,weekday,solution_day
    1.jpg,Echo,1,1930-04-14
    4.jpg,Echo,4,,Thursday
    5.jpg,Echo,5,,Saturday
    6.jpg,Echo,6,,,Saturday

**Right:** 6.jpg stays put and line 5 is named, or else the scan gets dates that suit its row. It
carries Saturday's solution, so in this calendar it's from a Monday (in truth, 1930-04-21). Rule 8
says that no cell is dropped without a word, and NOTES.md holds back an unplaced solution for just
that reason when its `solution_day` isn't counted. Without the rows of Nos 4 and 5, the program does
name 6.jpg in a conflict, and leaves it.

**Seen:** `rename` moved it to `Echo/1930/1930-04-19 No 6 with solution 5 [6].jpg`, which is a
Saturday. It exits with 1, but the only conflict is "from No 4 to No 5", and names lines 3 and 4.
Nothing says that line 5's `solution_day` wasn't counted. README.md's "only undisputed evidence
counts" doesn't tell the collector that a row which isn't named can lose a cell.

A date in that cell is lost too. Take out `complete`, and note only No 5 with the weekday `Sunday`
and No 6 with the `solution_day` 1930-04-19. No 6 is filed as `1930-01-01 to 1930-12-31`, and its
row isn't mentioned.

### Bug 2: correct notes with no conflict take minutes in a long, complete calendar
The paper is still going, and has missed one day:

    paper Echo
    days mon-sat 1926..9999
    complete 1926..9999
    break 1926-04-02

This prints notes.csv, with true weekdays and one dated example. The scans' files needn't be there.

    from datetime import date, timedelta
    days = (date(1926, 1, 1) + timedelta(i) for i in range(40000))
    days = [d for d in days if d.weekday() != 6 and d != date(1926, 4, 2)]
    print("file,paper,number,weekday,date")
    for n, d in enumerate(days[:10000], 1):
        print(f"{n}.jpg,Echo,{n},{d:%a},{d if n == 1 else ''}")

**Right:** an answer in seconds, since the one example settles every scan. NOTES.md says that
`lookups` takes only seconds on 30,000 notes. README.md and the first review only know of such times
where there's a conflict, and here the collector has no slip to mend.

**Seen:** no conflict and no open scan, after these times. Three cases ran at once, on four cores.

| `days` ends | `complete` ends | Notes | Weekdays given | `preview` | `lookups` |
|-|-|-|-|-|-|
| 9999 | 9999 | 10,000 | all | 183 s | 352 s |
| 9999 | 9999 | 3,000 | all | 52 s | 106 s |
| 9999 | 9999 | 3,000 | Nos 1 and 100 | 30 s | 59 s |
| 9999 | 9999 | 3,000 | none | 0.1 s | 0.2 s |
| 2099 | 2099 | 30,000 | all | 6 s | 11 s |
| 9999 | 2026 | 30,000 | all | 0.2 s | 0.3 s |

### For the owner to decide
These follow NOTES.md or README.md, but each can give a wrong exact date. The calendar is
`days mon-sat 1930` with `complete 1930`.

1. **Scans past a conflict of hints are still dated by counting across it.** In bug 1, leave No 6's
   `solution_day` blank. It's still renamed to exactly 1930-04-19, counted from No 1, though the
   conflict between them is a sign that the calendar misses a break. Should such scans stay put?
2. **`doubtful` does nothing on a day that the calendar lacks, and nothing says so.** Add
   `break every 12-25` and `doubtful 1930-12-25`, and date No 10 1930-12-24. No 11 is filed as
   exactly 1930-12-26, with exit code 0. README.md likens a printed day to "a `doubtful` one", so a
   collector could expect this to open the day. Should the line be a mistake?
3. **A `break` that's written after a paper's runs only applies to the last run,** even if it's
   indented as the paper's. With `break every 12-25` there, and No 10 of the first run dated
   1930-12-24, its No 11 is filed on Christmas Day, with exit code 0.
4. **A `solution_day` with no `solution` goes by a lag that the notes speak against.** One row has
   No 12 with solution 10, and No 20 has the `solution_day` 1930-03-04. No 19 is filed on that day
   and linked to No 20, with exit code 0. With `solution-lag 2`, it's from the 5th. The owner
   accepted this for `previous`, and README.md only warns of that word.
