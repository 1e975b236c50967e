# Notes

## Open questions about the spec
- **Are the known breaks all the breaks?** The spec doesn't say, so the program assumes that they
  aren't. One dated example then only sets a limit on the clippings around it, and it takes two to
  pin them. A collector who knows better says so with a `complete` line.
- **May a disputed example still date the clippings outside its conflict?** Nothing says which side
  is wrong, so neither is used. Those clippings are still filed, by the evidence that's left, and
  may get a wider range than they had.
- **Which run is a clipping in, if the paper has several and its note names none?** The program
  doesn't guess. It leaves the scan where it is, and says why.

## Rules that must always hold
1. A clipping gets an exact date only when the evidence leaves exactly one, and a range never leaves
   out a date that the evidence allows.
2. Within a numbering run, higher numbers always fall later.
3. Conflicting dated examples are named, and the clippings between them aren't moved.
4. No scan is ever lost or overwritten, even if the program is stopped halfway.
5. A preview changes nothing, and renaming does just what the preview showed.
6. A puzzle is only linked to a solution of the same paper, run and number.
