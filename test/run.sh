#!/bin/sh
# Runs the built program, $PROGRAM, on a copy of the example collection.
set -eu

cp -R "$(dirname "$0")/../example" c
"$PROGRAM" preview c > preview
grep -qF '1930-12-24 No 303 [scan01].txt  <- scan01.txt' preview
