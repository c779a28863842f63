#!/bin/sh
# Runs the built program, $PROGRAM, on the example.
set -eu
example=$(dirname "$0")/../example

"$PROGRAM" "$example/election.json" "$example/precincts.csv" "$example/districts.csv" > styles.txt
diff "$example/styles.txt" styles.txt
