#!/bin/sh
# Runs the built program, $PROGRAM, on the examples.
set -eu
cp "$(dirname "$0")"/../examples/* .

"$PROGRAM" check university.json > out
grep -q 'The catalog is valid' out

"$PROGRAM" advise university.json ada.json --term 2027-spring > out
diff ada.txt out
