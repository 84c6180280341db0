#!/bin/sh
# Runs the built program, $PROGRAM, on the examples.
set -eu
cp "$(dirname "$0")"/../examples/*.json .

"$PROGRAM" check university.json > out
grep -q 'The catalog is valid' out
