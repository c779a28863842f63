#!/bin/sh
# Runs the built program, $PROGRAM, on the examples.
set -eu
example=$(dirname "$0")/../example

"$PROGRAM" "$example/election.json" "$example/precincts.csv" "$example/districts.csv" > styles.txt
diff "$example/styles.txt" styles.txt

"$PROGRAM" "$example/primary.json" "$example/precincts.csv" "$example/districts.csv" > primary-styles.txt
diff "$example/primary-styles.txt" primary-styles.txt

"$PROGRAM" "$example/election.json" "$example/precincts.csv" "$example/districts.csv" --precinct P4 > precinct-styles.txt
diff "$example/precinct-styles.txt" precinct-styles.txt
