#!/bin/sh
# Runs the built program, $PROGRAM, on a copy of the example collection.
set -eu

cp -R "$(dirname "$0")/../example" c
"$PROGRAM" preview c > preview
grep -qF '1930-12-24 No 303 [scan01].txt  <- scan01.txt' preview
"$PROGRAM" lookups c | grep -qF 'look up No 310 (2 open, No 310 to No 312)'
diff -r "$(dirname "$0")/../example" c

# This is the round in README.md.
cp -R c round
echo ',Daily Courier,310,1931-01-02' >> round/notes.csv
"$PROGRAM" lookups round | grep -qF 'look up No 312 (1 open, No 312 to No 312)'

"$PROGRAM" rename c > renamed
echo Done. | cat preview - | diff - renamed
grep -q 'scan 1' 'c/Daily Courier/1930/1930-12-24 No 303 [scan01].txt'
test ! -e c/scan01.txt

# When a paper's scans move on, its empty folders go.
for file in papers.txt notes.csv; do
  sed 's/Sunday Echo/Weekly Echo/' "c/$file" > changed
  mv changed "c/$file"
done
"$PROGRAM" rename c > renamed
test -e 'c/Weekly Echo/1930/1930-10-05 No 40 [scan06].txt'
test ! -e 'c/Sunday Echo'
