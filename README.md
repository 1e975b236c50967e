# clipfile

Dates crossword scans from their serial numbers, a few known dates and each paper's publishing
calendar. It files them by paper and year, and links each puzzle to its solution.

    stet build -o tmp/clipfile
    cp -R example tmp/scans
    tmp/clipfile preview tmp/scans    # shows where each scan would go, and changes nothing
    tmp/clipfile rename tmp/scans     # shows the same, and then moves the scans
    tmp/clipfile index tmp/scans      # prints a CSV table of the scans, dates and solutions
    tmp/clipfile lookups tmp/scans    # lists the puzzles to look up, and changes nothing

Part of that preview:

    Daily Courier/1930/
      1930-12-24 No 303 [scan01].txt  <- scan01.txt
          solution: Daily Courier/1930/1930-12-26 No 304 with solution 303 [scan02].txt
      1930-12-26 No 304 with solution 303 [scan02].txt  <- scan02.txt

    Daily Courier/1931/
      1931-01-02 to 1931-01-03 No 310 with solution 309 [scan03].txt  <- scan03.txt

A scan keeps its first name in brackets, which is how its note still finds it. So leave the notes'
file names as they are, add evidence as you find it, and run `rename` again. Nothing but that name
is recorded. If `1.jpg` is missing, an unrelated `Letters/1930/1930-03-01 [1].jpg` is taken for it.

It exits with 0 if all is well, 1 if there's a conflict or a scan that can't be filed, 2 if the
input is wrong and nothing was done, and 3 if a rename or the output failed.

## What you write
Put two files in the folder with the scans. In both, a date is `1930-03-04`, `1930-03`, `1930` or a
range such as `1930-03-04..1931`, and weekdays look like `Saturday`, `mon-sat` or `wed/sat`.

**papers.txt** has each paper's calendar. Only `paper` and `days` are required.

    paper Daily Courier
      break 1926-05-04..1926-05-17    # no puzzle on these days
      break every 12-25
      run daily                       # a numbering run; lines before the first apply to all runs
        days wed/sat 1925..1929       # no puzzle outside the `days` lines, so be generous
        days mon-sat 1930..1939
        complete 1932..1939           # here there were no breaks but the listed ones...
        doubtful every 12-26          # ...and perhaps these
      run prize
        days sun 1930..1939
        solution-lag 2                # a solution is printed two puzzles later, and not one

You needn't indent. But if any line in a paper's runs is indented further than its `run` line, all
the lines in that paper's runs must be. One that isn't is a mistake: indent it, or move it above the
first run if it's for them all. A tab counts as eight spaces. Comments and blank lines don't count.

A paper may have skipped days that you don't know about. So counting forward from an example gives
a clipping's earliest date, counting back from a later one gives its latest, and the date is exact
when they meet. Where the calendar is `complete`, one example is enough.

**notes.csv** has a row for each scan. Its first row names the columns, in any order. Only `file`
and `paper` have to be there, and a cell is left blank for what you don't know. Columns with no name
are passed over, and have to be empty.

| Column | What it holds |
|-|-|
| `file` | The scan's path in the folder, or nothing for a dated example that you have no scan of |
| `paper`, `run` | Names from papers.txt. `run` is only needed if the paper has several |
| `number` | The puzzle's number |
| `date` | What you know of its date. This makes the row a dated example. Add `!` if it's printed |
| `weekday` | The weekday on which it appeared |
| `solution` | The number of the puzzle whose solution is on the clipping, or `previous` |
| `solution_day` | When the clipping says that puzzle appeared: `yesterday`, a weekday or a date |
| `comment` | Anything you like, but no ditto marks, since `"` starts a quoted cell |

Don't start a comment with a stray quote, as in `"torn`, since it runs on to the next quote. If
every row that it takes in has a misspelled or blank paper, they pass for part of the comment, and
their evidence is lost without a word.

A clipping with a solution and no number is dated by `solution-lag`, which is 1 if you leave it out.
The lag is trusted until a row shows otherwise, so a wrong one can give wrong dates. Once any row of
the run has a number and a solution that aren't that far apart, such a clipping stays put, unless it
says `yesterday`, or has a printed date and no `solution_day`. To file it, mend the lag or give it
the number of its day's puzzle. `previous` always goes by the lag, so write the solution's number
where the paper did otherwise.

A scan stays put, with no dates, if its `solution_day` gives a weekday or a date for a puzzle that's
caught in a conflict, since that cell can't be counted. Settle the conflict to file it.

If a run's first puzzles carry the last solutions of the run before, leave their `solution` and
`solution_day` blank, since links never cross runs.

## A date that's printed on the page
If you can see the date at the top of the page, put `!` straight after it in the `date` column:

    file,paper,number,date
    scan08.txt,Daily Courier,303,1930-12-25!

The scan is filed under that day, even if papers.txt rules it out by a break, by its weekday or by
the ends of the `days` lines. It needs its paper, and its run if there's a choice, but no number. A
row with no file can have the mark too, for what you see on microfilm, and still needs its number.

If the run's calendar lacks the day, every command counts it as one on which that run may have had a
puzzle, like a `doubtful` one. A day that the calendar has stays as it is, and so do all other days
and runs.

The mark only goes after a single full date. It's a mistake after a month, a year or a range, by
itself, in `solution_day` or on a date in papers.txt.

The mark doesn't settle a conflict. The scan stays put if it's caught in one, or if its own
`weekday` disagrees. That includes a calendar with no room for the puzzles around it. For example, a
date before the first `days` line leaves no day for a `previous` puzzle, until you widen that line.

## What to watch for
- **Scans past a conflict are still counted across it.** If the calendar is to blame, as when a
  `complete` one misses a break, even their exact dates can be wrong. Settle the conflicts that
  `preview` names before you rename. If you've renamed already, mend the calendar and do it again.
- **A printed date outside the `days` lines adds only that day,** which can misdate its neighbors.
  If a `complete` calendar ends with 1930 and No 320 is `1931-01-20!`, No 319 is filed on the last
  day of 1930. Check that you typed the right year, and widen the `days` line to reach it.
- **`doubtful` never opens a day that the calendar lacks.** First take that day out of its `break`,
  or add a `days` line for it. For a yearly break, write `doubtful every 12-25` in its place, and a
  `break` for each year that you're sure of.
- **A `solution_day` with no `solution` always goes by the lag,** even if other rows speak against
  that. Where the paper may have done otherwise, write the solution's number too.
- **`yesterday` on a lone solution needs a lag of 1,** and is a mistake with any other. Give that
  row the number of its day's puzzle, which is one more than the solution's.

## A visit to the library
A scan is *open* if it has a place in the count and a range of several days. For each stretch of
open scans between exact dates, `lookups` names the puzzle in the middle:

    $ tmp/clipfile lookups tmp/scans
    Daily Courier: look up No 310 (2 open, No 310 to No 312)
      1931-01-02 Friday settles 1
      1931-01-03 Saturday settles 2

    Lookups: 1. Open scans: 2. Runs with a conflict: 0.

Those are the days that the evidence allows it, and how many scans each would make exact. Say that
the microfilm has it on the Friday. Note that in a row with no file, and run it again:

    $ echo ',Daily Courier,310,1931-01-02' >> tmp/scans/notes.csv
    $ tmp/clipfile lookups tmp/scans
    Daily Courier: look up No 312 (1 open, No 312 to No 312)
      1931-01-05 Monday settles 1
      1931-01-06 Tuesday settles 1

    Lookups: 1. Open scans: 1. Runs with a conflict: 0.

Answering one lookup never changes another, so you can do them all in one visit. But marking a day
that the calendar lacks changes the calendar, so run `lookups` again after that. If a puzzle has
more than six possible days, there's only a line such as `some day from 1930-03-12 to 1930-03-19`.
Both of its ends are possible, but some days between them may not be.

A run with a conflict gets no lookups. It gets a line for each two neighboring examples that can't
both be right, among those that are dated to one publishing day:

    Echo (daily): settle its conflict first
      No 16 (1930-03-10, line 3) to No 25 (1930-03-24, line 5): the calendar is 2 over

If the examples are right, a calendar that's *short* lacks publishing days between them. One that's
*over* is called `complete` there, but misses a break. Add the `break` if you know when it was. If
you don't, `doubtful` can mend it, as `doubtful 1930-03-11..1930-03-23` does here. If there's only
the heading, `preview` names the clues that conflict.

## How long it takes
30,000 notes usually take under a second to date. The times below are for 3,000 scans, each with its
weekday, in a `mon-sat` calendar that's `complete` for all its years. `index` takes as long as
`preview`, and `rename` adds about half a second for moving them all.

| The collection | Years | `preview` | `lookups` |
|-|-|-|-|
| A forgotten yearly break, which makes 1,442 conflicts | 1920..2026 | 2 to 4 s | under 0.1 s |
| Correct notes, with one dated example and one break | 1926..9999 | 0.1 s | 0.2 s |
| One wrong weekday, and no dated example | 1920..9999 | 0.4 s | 0.1 s |

Two things are still slow in a long `complete` calendar. For both, end `complete` at the last year
that you've checked, even if `days` goes further.
- **Many conflicts among hints.** Each takes about 2 ms for every century of the calendar. So the
  forgotten break takes half a minute on 30,000 notes, and over three minutes on 3,000 if the years
  run to 9999. `lookups` stays quick, since it doesn't name them.
- **A few hints that are thousands of scans apart, with a one-off break between them,** even if
  they're right. With no dated example, weekdays on just the first and last of 3,000 scans, and
  years that run to 9999, `preview` takes 20 s and `lookups` 30 s.

## What's proved, and what's tested
The proofs start from papers.txt, the notes and the list of files as they were read. They end at
the calls that rename, and say nothing of a run that panics. src/collection.stet has the main
claims, and src/histories.stet says what it means for the evidence to allow a date.

The rules on ranges, order, conflicts and lookups only cover notes that have a place in the count.
Two kinds have none: a clipping with no number and no solution, and an *unplaced* solution, which is
one that `solution-lag` can't be trusted to place. Their dates are never checked against other
notes, so an unplaced solution with a printed date can be filed before its own puzzle. Nor do they
help to date others, beyond adding a printed day to the calendar.

Proved, of the dates:
- A run's calendar has just the days that papers.txt allows and the printed dates of its own notes.
  A day must have had a puzzle just if papers.txt allows it, and it's `complete` and not `doubtful`.
- A scan with a printed date never gets another day, or a range. It gets its day unless it has no
  run, is caught in a conflict, gives another weekday, or has a `solution_day` that isn't counted.
- No scan is dated or moved while a date or a weekday in its own row goes uncounted.
- A scan's range has every date that its run's notes allow it, and they allow both of its ends. So a
  date is exact just when only one is left. If there's a conflict, only undisputed evidence counts.
- A scan with no number and no solution gets the range of the publishing days that suit its own date
  and weekday.
- Within a run, a higher number's range starts later and ends later.
- Two dated examples that contradict each other are both put in a conflict, and no scan numbered
  from one to the other gets a date or is moved.
- A run has a conflict just if its notes can't all be true. Each conflict is either two examples
  that contradict each other, or clues that can't all be true and have none to spare. It covers only
  the numbers from its lowest clue to its highest.
- A numbered scan of a known run gets a range unless a conflict covers its number, names its note,
  or covers a puzzle for which its `solution_day` gives a weekday or a date.
- A clipping with only a solution is never counted with a different puzzle from the one that another
  note of its run shows that solution with.
- Such a clipping is left unplaced just if a note of its run has a number and a solution that aren't
  `solution-lag` apart, and it doesn't say "yesterday". It then gets no dates and isn't moved,
  unless it has a printed date and no `solution_day`. An unplaced row with no file is a mistake.
- A solution's number that's worked out from its row's number is never 0.
- Dating never loops forever. How long it takes isn't proved.

Proved, of the scans:
- Each note on a file gives one scan. It's only moved if it has dates and is found in just one
  place, and it goes to a free name that's made from its own note and dates.
- No two scans get the same name, byte for byte.
- A dated scan that isn't filed yet is planned to move, unless it's missing, is found twice, isn't a
  plain file, has something in its way or would get too long a name.
- A file is only renamed by a move in the plan whose preview has just been printed. `rename` makes
  every one of those moves, or else ends as unfinished.
- A puzzle is linked to just the scans whose notes have its run, and its number as their solution.
- The only changes to the disk are making folders, removing empty ones, and renames that refuse to
  replace a file. `preview`, `index` and `lookups` only read and lock the folder.
- No folder is removed that's in the path that a note gives for its scan.

Proved, of the lookups (src/advice.stet has the main claim):
- A run is told to settle its conflict just if its notes can't all be true. In any other, each
  scan that has a place in the count and isn't exact belongs to just one lookup.
- A lookup lists just the days that the evidence allows its puzzle, in order. If there are more than
  six, it gives the first and the last.
- Noting a listed day causes no conflict, and makes exactly as many of the run's scans exact as it
  says.
- A lookup's days and counts stay right, and its scans stay open, whatever is noted of the other
  lookups' puzzles, so long as that causes no conflict and adds no day to the calendar.
- The two examples on a conflict's line are in the notes and can't both be right, and the reason and
  its count are true.

Only tested:
- Where the stretches are parted, which puzzle of each is chosen, and their order. That a conflict
  lists every pair of neighbors that it should, and no other pair.
- How long the commands take.
- Reading the two files, which includes finding a note's run, counting by `solution-lag`, and
  noticing indents, `!` marks, ditto marks and columns with no name. Listing the folder.
- How a name spells its dates and numbers, which files a later run takes for filed scans, and which
  names count as the same but for their case.
- That an example on a day without a puzzle is named by itself, and which reason is given for a scan
  that has no date, down to the row that it names.
- The text of the preview, the index and the lookups, and the exit codes. Generated collections are
  renamed, and compared with making their previews' moves by hand.
- Which other empty folders are removed, and crashes, power cuts and two runs at once.
