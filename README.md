# clipfile

clipfile is for collectors of early crosswords, whose clippings usually show a puzzle's number but
no date. You tell it on which days each paper came out, and the dates of a few puzzles. It counts
forward and backward from those to date the rest. Then it files your scans by paper and year, and
links each puzzle to its solution.

It makes three promises, which [are proved](#whats-proved-and-whats-only-tested):
1. A clipping gets an exact date only when the evidence leaves exactly one. If several are left, it
   is named by their range.
2. Within a numbering run, higher numbers always fall later.
3. Dated examples that conflict are named, and the clippings between them aren't moved.

## Try it
A collection is a folder that holds your scans and two files that you write. The folder example/ is
a small one, with text files in place of scans. Its papers.txt says when each paper had a puzzle:

    paper Daily Courier
      days mon-sat 1929..1931
      break every 12-25
      break 1930-04-18              # Good Friday

    paper Sunday Echo
      days sun 1930..1931
      complete 1930..1931           # It never missed a week.

Its notes.csv says what's on each scan. The two rows with no file are dates found at the library.

    file,paper,number,date,weekday,solution,solution_day,comment
    ,Daily Courier,300,1930-12-20,,,,from the library
    scan01.txt,Daily Courier,303
    scan02.txt,Daily Courier,304,,,303
    ,Daily Courier,308,1930-12-31,,,,from the library
    scan03.txt,Daily Courier,310,,,,yesterday
    scan04.txt,Daily Courier,312
    scan05.txt,Daily Courier,314,1931-01-08,,,,dated in pencil
    scan06.txt,Sunday Echo,40,1930-10-05
    scan07.txt,Sunday Echo,,,,40

From the top of this project, build the program and preview a copy of that folder:

    stet build -o tmp/clipfile
    cp -R example tmp/scans
    tmp/clipfile preview tmp/scans

The preview shows where each scan would go, and changes nothing:

    Daily Courier/1930/
      1930-12-24 No 303 [scan01].txt  <- scan01.txt
          solution: Daily Courier/1930/1930-12-26 No 304 with solution 303 [scan02].txt
      1930-12-26 No 304 with solution 303 [scan02].txt  <- scan02.txt

    Daily Courier/1931/
      1931-01-02 to 1931-01-03 No 310 with solution 309 [scan03].txt  <- scan03.txt
      1931-01-05 to 1931-01-06 No 312 [scan04].txt  <- scan04.txt
      1931-01-08 No 314 [scan05].txt  <- scan05.txt

    Sunday Echo/1930/
      1930-10-05 No 40 [scan06].txt  <- scan06.txt
          solution: Sunday Echo/1930/1930-10-12 solution 40 [scan07].txt
      1930-10-12 solution 40 [scan07].txt  <- scan07.txt

    7 to rename, 0 already filed, 0 not moved.

The days between No 300 and No 308 are just enough for the puzzles between them, so No 303 and
No 304 get exact dates. There's one day to spare between No 308 and No 314, and nothing says which
day the paper skipped, so No 310 and No 312 get ranges.

When the preview looks right, move the scans with `rename`. The other two commands change nothing.

    tmp/clipfile rename tmp/scans     # shows the preview again, and then moves the scans
    tmp/clipfile index tmp/scans      # prints a CSV table of the scans, dates and solutions
    tmp/clipfile lookups tmp/scans    # lists the puzzles to look up at the library

A scan keeps its first name in brackets, which is how its note still finds it. So leave the notes'
file names as they are, add evidence as you find it, and run `rename` again.

Each command exits with 0 if all is well, 1 if there's a conflict or a scan that can't be filed, 2
if the input is wrong and nothing was done, and 3 if a rename or the output failed.

## What you write
In both files, a date is `1930-03-04`, `1930-03`, `1930` or a range such as `1930-03-04..1931`, and
weekdays look like `Saturday`, `mon-sat` or `wed/sat`.

**papers.txt** has each paper's calendar. Only `paper` and `days` are required. A *run* is one
series of puzzle numbers, and you only need `run` lines for a paper that had several.

    paper Daily Courier
      break 1926-05-04..1926-05-17    # no puzzle on these days
      break every 12-25
      run daily                       # a numbering run; lines before the first apply to all runs
        days wed/sat 1925..1929       # no puzzle outside the `days` lines, so be generous
        days mon-sat 1930..1939
        complete 1932..1939           # here there were no breaks but the listed ones...
        doubtful every 12-26          # ...and perhaps these
      run prize
        days sun 1930..1939
        solution-lag 2                # a solution is printed two puzzles later, and not one

A paper may have skipped days that you don't know about. So counting forward from an example gives
a clipping's earliest date, counting back from a later one gives its latest, and the date is exact
when they meet. Where the calendar is `complete`, one example is enough.

**notes.csv** has a row for each scan. Its first row names the columns, in any order. Only `file`
and `paper` have to be there, and a cell is left blank for what you don't know.

| Column | What it holds |
|-|-|
| `file` | The scan's path in the folder, or nothing for a dated example that you have no scan of |
| `paper`, `run` | Names from papers.txt. `run` is only needed if the paper has several |
| `number` | The puzzle's number |
| `date` | What you know of its date. This makes the row a dated example. Add `!` if it's printed |
| `weekday` | The weekday on which it appeared |
| `solution` | The number of the puzzle whose solution is on the clipping, or `previous` |
| `solution_day` | When the clipping says that puzzle appeared: `yesterday`, a weekday or a date |
| `comment` | Anything you like, but no ditto marks, since `"` starts a quoted cell |

### A date that's printed on the page
If you can see the date at the top of the page, put `!` straight after it in the `date` column:

    file,paper,number,date
    scan08.txt,Daily Courier,303,1930-12-25!

The scan is filed under that day, even if papers.txt rules it out by a break, by its weekday or by
the ends of the `days` lines. It needs its paper, and its run if there's a choice, but no number. A
row with no file can have the mark too, for what you see on microfilm, and still needs its number.

## What to watch for
- **Scans past a conflict are still counted across it.** If the calendar is to blame, as when a
  `complete` one misses a break, even their exact dates can be wrong. Settle the conflicts that
  `preview` names before you rename. If you've renamed already, mend the calendar and do it again.
- **A printed date outside the `days` lines adds only that day,** which can misdate its neighbors.
  If a `complete` calendar ends with 1930 and No 320 is `1931-01-20!`, No 319 is filed on the last
  day of 1930. Check that you typed the right year, and widen the `days` line to reach it.
- **`doubtful` never opens a day that the calendar lacks.** First take that day out of its `break`,
  or add a `days` line for it. For a yearly break, write `doubtful every 12-25` in its place, and a
  `break` for each year that you're sure of.
- **A `solution_day` with no `solution` always goes by the lag,** even if other rows speak against
  that. Where the paper may have done otherwise, write the solution's number too.
- **`yesterday` on a solution with no `number` needs a lag of 1,** and is a mistake with any other.
  Give that row the number of its day's puzzle, which is one more than the solution's.
- **Don't start a comment with a stray quote,** as in `"torn`, since it runs on to the next quote.
  If every row that it takes in has a misspelled or blank paper, they pass for part of the comment,
  and their evidence is lost without a word.
- **A filed scan is only known by its first name,** since nothing else is recorded. If `1.jpg` is
  missing, an unrelated `Letters/1930/1930-03-01 [1].jpg` is taken for it.

## A visit to the library
A scan is *open* if it's counted by its number or its solution, and still has a range of several
days. For each stretch of open scans between exact dates, `lookups` names the puzzle in the middle:

    $ tmp/clipfile lookups tmp/scans
    Daily Courier: look up No 310 (2 open, No 310 to No 312)
      1931-01-02 Friday settles 1
      1931-01-03 Saturday settles 2

    Lookups: 1. Open scans: 2. Runs with a conflict: 0.

Those are the days that the evidence allows it, and how many scans each would make exact. Say that
the microfilm has it on the Friday. Note that in a row with no file, and run it again:

    $ echo ',Daily Courier,310,1931-01-02' >> tmp/scans/notes.csv
    $ tmp/clipfile lookups tmp/scans
    Daily Courier: look up No 312 (1 open, No 312 to No 312)
      1931-01-05 Monday settles 1
      1931-01-06 Tuesday settles 1

    Lookups: 1. Open scans: 1. Runs with a conflict: 0.

Answering one lookup never changes another, so you can do them all in one visit. But marking a day
that the calendar lacks changes the calendar, so run `lookups` again after that. If a puzzle has
more than six possible days, there's only a line such as `some day from 1930-03-12 to 1930-03-19`.
Both of its ends are possible, but some days between them may not be.

A run with a conflict gets no lookups. It gets a line for each two neighboring examples that can't
both be right, among those that are dated to one publishing day:

    Echo (daily): settle its conflict first
      No 16 (1930-03-10, line 3) to No 25 (1930-03-24, line 5): the calendar is 2 over

If the examples are right, a calendar that's *short* lacks publishing days between them. One that's
*over* is called `complete` there, but misses a break. Add the `break` if you know when it was. If
you don't, `doubtful` can mend it, as `doubtful 1930-03-11..1930-03-23` does here. If there's only
the heading, `preview` names the clues that conflict.

## Rarer rules

### Indents and empty columns
You needn't indent papers.txt. But if any line in a paper's runs is indented further than its `run`
line, all the lines in that paper's runs must be. One that isn't is a mistake: indent it, or move it
above the first run if it's for them all. A tab counts as eight spaces. Comments and blank lines
don't count.

In notes.csv, columns with no name are passed over, and have to be empty.

### Solutions and lags
A *lone solution* is a clipping with a solution and no number. It's dated by `solution-lag`, which
is 1 if you leave it out. The lag is trusted until a row shows otherwise, so a wrong one can give
wrong dates.

Once any row of the run has a number and a solution that aren't that far apart, its lone solutions
are *unplaced*, except for those that say `yesterday`. An unplaced solution stays put, unless it has
a printed date and no `solution_day`. To file it, mend the lag or give it the number of its day's
puzzle.

`previous` always goes by the lag, so write the solution's number where the paper did otherwise. A
`solution_day` with no `solution` is about that same previous puzzle.

A scan stays put, with no dates, if its `solution_day` gives a weekday or a date for a puzzle that's
caught in a conflict, since that cell can't be counted. Settle the conflict to file it.

If a run's first puzzles carry the last solutions of the run before, leave their `solution` and
`solution_day` blank, since links never cross runs.

### Notes with no place in the count
A note's place in the count is the puzzle of its day's paper. An unplaced solution has none, and nor
has a clipping with no number and no solution. If such a scan is dated, it's by its own date and
weekday alone. Those are never checked against other notes, so an unplaced solution with a printed
date can be filed before its own puzzle. Nor does it help to date others, beyond adding a printed
day to the calendar.

### More on printed dates
If the run's calendar lacks a printed day, every command counts it as one on which that run may have
had a puzzle, like a `doubtful` one. A day that the calendar has stays as it is, and so do all other
days and runs.

The mark only goes after a single full date. It's a mistake after a month, a year or a range, by
itself, in `solution_day` or on a date in papers.txt.

The mark doesn't settle a conflict. The scan stays put if it's caught in one, or if its own
`weekday` disagrees. That includes a calendar with no room for the puzzles around it. For example, a
date before the first `days` line leaves no day for a `previous` puzzle, until you widen that line.

## How long it takes
30,000 notes usually take under a second to date. The times below are for 3,000 scans, each with its
weekday, in a `mon-sat` calendar that's `complete` for all its years. `index` takes as long as
`preview`, and `rename` adds about half a second for moving them all.

| The collection | Years | `preview` | `lookups` |
|-|-|-|-|
| A forgotten yearly break, which makes 1,442 conflicts | 1920..2026 | 2 to 4 s | under 0.1 s |
| Correct notes, with one dated example and one break | 1926..9999 | 0.1 s | 0.2 s |
| One wrong weekday, and no dated example | 1920..9999 | 0.4 s | 0.1 s |

Two things are still slow in a long `complete` calendar. For both, end `complete` at the last year
that you've checked, even if `days` goes further.
- **Many conflicts among hints.** Each takes about 2 ms for every century of the calendar. So the
  forgotten break takes half a minute on 30,000 notes, and over three minutes on 3,000 if the years
  run to 9999. `lookups` stays quick, since it doesn't name them.
- **A few hints that are thousands of scans apart, with a one-off break between them,** even if
  they're right. With no dated example, weekdays on just the first and last of 3,000 scans, and
  years that run to 9999, `preview` takes 20 s and `lookups` 30 s.

## What's proved, and what's only tested
The proofs start from papers.txt, the notes and the list of files as they were read. They end at
the calls that rename, and say nothing of a command that panics. What they say of ranges, order,
conflicts and lookups only covers notes that have a place in the count.

### The three promises are proved
1. **A date is exact just when the evidence leaves only one.** A scan's range has every date that
   its run's notes allow it, and they allow both of its ends. If there's a conflict, only undisputed
   evidence counts.
2. **Higher numbers fall later.** Within a run, a higher number's range starts later and ends later.
3. **Conflicting examples are named, and hold their scans.** Two dated examples that contradict each
   other are both put in a conflict, and no scan numbered from one to the other gets a date or is
   moved.

### What else is proved
**Your scans are safe.** The only changes to the disk are making folders, removing empty ones, and
renames that refuse to replace a file. No folder that a scan first came from is removed. `preview`,
`index` and `lookups` only read and lock the folder.

**A rename follows its plan.** A file is only renamed by a move in the plan whose preview has just
been shown, and `rename` makes every one of those moves or else ends as unfinished. Each note on a
file gives one scan, which only moves if it has dates and is found in just one place. It goes to a
free name that's made from its own note and dates, and differs from every other scan's, byte for
byte. A dated scan that isn't filed yet is planned to move, unless it's missing, is found twice,
isn't a plain file, has something in its way or would get too long a name.

**Dates come from your calendar and your notes.** A run's calendar has just the days that papers.txt
allows and the printed dates of its own notes. A day must have had a puzzle just if papers.txt
allows it, and it's `complete` and not `doubtful`. No scan is dated or moved while a date or a
weekday in its own row goes uncounted. One with no number and no solution gets the range of the
publishing days that suit its row. Dating never loops forever.

**A printed date is kept.** Its scan never gets another day, or a range. It gets that day unless it
has no run, is caught in a conflict, gives another weekday, or has a `solution_day` that isn't
counted.

**No conflict is made up.** A run has one just if its notes can't all be true. Each is either two
examples that contradict each other, or clues that can't all be true and have none to spare, and it
covers only the numbers from its lowest clue to its highest. A numbered scan of a known run gets a
range unless a conflict covers its number, names its note, or covers a puzzle for which its
`solution_day` gives a weekday or a date.

**Solutions stay with their puzzles.** A puzzle is linked to just the scans whose notes have its
run, and its number as their solution. A lone solution is never counted with a different puzzle from
the one that another note of its run shows it with. It's unplaced just when "Solutions and lags"
says, and then gets no dates and isn't moved, unless it has a printed date and no `solution_day`. An
unplaced row with no file is a mistake. A solution's number that's worked out from its row's number
is never 0.

**The lookups are right.** A run is told to settle its conflict just if its notes can't all be true.
The two examples on each of its lines are in the notes and can't both be right, for the reason and
by the count that's given. In any other run, each open scan belongs to just one lookup. That lists
just the days that the evidence allows its puzzle, in order, or the first and the last if there are
more than six. Noting a listed day causes no conflict, and makes exactly as many of the run's scans
exact as it says. A lookup's days and counts stay right, and its scans stay open, whatever is noted
of the other lookups' puzzles, so long as that causes no conflict and adds no day to the calendar.

### What's only tested
- Reading the two files and listing the folder are only tested. That includes finding a note's run,
  counting by `solution-lag`, and noticing indents, `!` marks, ditto marks and columns with no name.
- The text of the preview, the index and the lookups is only tested, and so are the exit codes.
  Generated collections are renamed, and compared with making their previews' moves by hand.
- Tests check that an example on a day without a puzzle is named by itself. They also check which
  reason is given for a scan that has no date, down to the row that it names.
- Tests check how a name spells its dates and numbers, which files a later command takes for filed
  scans, which names count as the same but for their case, and which empty folders are removed.
- For the lookups, tests check where the stretches are parted, which puzzle of each is chosen, and
  their order. They check that a conflict lists every pair of neighbors that it should, and no other
  pair.
- Crashes, power cuts and two commands at once are tried on a simulated machine.
- How long the commands take is only tested, by running the built program on large collections.

## For the next programmer
Check a change with `stet prove --thorough`, and then `stet test --thorough --scripts`. NOTES.md has
the rules that must always hold, and the small ones that this page leaves out.

The main claims are in src/collection.stet, and those on the lookups are in src/advice.stet.
src/histories.stet says what it means for the evidence to allow a date. The tests in src/end_to_end/
run whole commands on a simulated machine, and the scripts in test/ run the built program.
