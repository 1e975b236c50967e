# Notes

## Open questions about the spec
None.

## Rules that must always hold
Comments in src/collection.stet cite these by number.

1. A clipping gets an exact date only when the evidence leaves exactly one, and a range never leaves
   out a date that the evidence allows.
2. Within a numbering run, higher numbers always fall later.
3. Conflicting dated examples are named, and the clippings between them aren't moved. A scan that's
   caught in a conflict stays put, even if its date is printed and papers.txt is to blame.
4. No scan is ever lost or overwritten, even if the program is stopped halfway.
5. A preview changes nothing, and renaming does just what the preview showed.
6. A puzzle is only linked to a solution of the same paper, run and number.
7. A clipping with only a solution is never dated by a lag that the notes speak against, unless it
   says "yesterday".
8. No row or cell of the notes is dropped without a word, and no scan is renamed while a date or a
   weekday in its own row goes uncounted. The owner accepts one way to drop a row, which README.md
   gives: a comment that starts with a stray quote.
9. A lookup never leaves out a day that the evidence allows, and never lists one that it rules out.
   Noting a listed day causes no conflict, and makes exactly as many scans exact as it said.
10. Answering one lookup with a day that the calendar has never changes another. A printed day
    that's new changes the calendar, so another lookup may then have more days.
11. A scan with a printed date is never renamed to another day, or to a range.
12. Where a paper's runs are indented, no line that's level with a `run` line, or left of it, is
    taken as that run's.

## Other rules that a user would notice

### Counting
- Each puzzle has a day to itself, and a run skips no numbers. A paper that skipped or repeated one
  needs a new `run` from there.
- A run isn't guessed. If a paper has several and a note names none, its scan stays put.
- The ends of a calendar are evidence too. With an example on only one side, a range runs to the
  calendar's end, and a number that doesn't fit before it is a conflict.
- A printed day is added to its run's calendar even if its own row is disputed.
- "Saturday's solution" only says that the puzzle appeared on a Saturday, and not which one.
- A lone solution counts as the puzzle of its own day's paper, in `lookups` too. If another note
  shows that solution with a different puzzle than the lag gives, it's a mistake until the clipping
  is given its day's number. One that's unplaced is still linked, but in `lookups` it isn't open,
  doesn't end a stretch, and has no `solution_day` listed in a conflict. If it's held for being
  unplaced, it gets no dates even if its row has one, stays put even if it was filed, and its reason
  names the first row that's against the lag. An unplaced row with no file is a mistake, even with a
  printed date.

### Conflicts
- Examples conflict if there are too few publishing days between them, or too many where the
  calendar is complete, whether or not they're neighbors. Their own scans stay put too.
- An example on a day without a puzzle is a conflict by itself. It only conflicts with another
  example if their dates are in the wrong order, or the numbers between them don't fit.
- Hints can conflict as well. Then a set of clues with none to spare is named, and the clippings
  from its lowest number to its highest stay put. So does any scan whose note is named.
- A disputed example dates nothing, even outside its conflict. The clippings there are filed by the
  evidence that's left, and may get a wider range than they had.
- A scan that was filed and is then caught in a conflict keeps the name that it has.
- A `solution_day` that a conflict covers is only given as its scan's reason if the scan would
  otherwise have dates. The rest of its row still counts, and such a row with no file isn't
  reported.
- A "yesterday" still counts when a conflict covers the previous puzzle, unless it names that note.

### Mistakes in the two files
- A mistake in either file, even an unknown column, stops everything, since the lost evidence could
  hide a conflict.
- A row with no file needs a number or a solution, even if its date is printed.
- It's a mistake if `previous`, or a `solution_day` with no `solution`, works out to less than No 1.
  A solution that's written as `0` is taken.
- A line in a run is compared with its own `run` line's indent, and `run` and `paper` lines may have
  any. A line that can't be read only gets that mistake, even if it should be indented too.
- A cell of several lines is a mistake if, spaces aside, it begins with a line break or the
  separator, or if a paper's name stands between its separators. That's how rows look between two
  ditto marks (`"`).
- A row with fewer cells than columns is a mistake if, spaces aside, one of them begins and ends
  with the separator. That's how cells look between two ditto marks in one row.

### Names and folders
- Names of papers and runs match in any case, and file names have to match exactly.
- A range that passes New Year goes in a folder such as `1930-1931`.
- A paper's folder that's there in another case is used as it is, and a filed scan isn't renamed
  just to change its case. To respell a folder, rename it by hand.
- A scan that's found under two names isn't moved, and the collector has to remove one or give it
  a name of its own. A new scan with an old name causes that, and so can a power cut in a rename.
- A filed scan is found by the form of its path alone, `ANYTHING/1930/1930-03-06 … [first name]`,
  so that a paper can be renamed. A filed scan that's moved elsewhere is reported as missing.
- Links aren't followed or moved, and hidden folders aren't searched.
- A folder of a paper or a year is removed when its last scan moves on, unless a scan first came
  from it. The preview doesn't list the folders that will go.

### Lookups
- `lookups` has the preview's mistakes and exit codes. It takes only seconds on 30,000 notes, except
  with the far-apart hints that README.md warns of. Its blocks go run by run, as papers.txt lists
  them.
- A scan can be open even if its file is missing, and two scans of one puzzle count as two.
- Open scans share a stretch unless a puzzle between them is exact and is mentioned by the run's
  evidence, even if only as a solution. The stretch with the most open scans comes first, and on a
  tie the lower one. Its lookup is the puzzle of its middle scan, or the lower of the middle two.
- In a run with a conflict, the examples that are written as one publishing day, disputed or not,
  are ordered by number, date and line to find the neighbors. A range of one day, such as
  `1930-03-04..1930-03-04`, counts as that day.
