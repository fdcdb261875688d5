#!/bin/sh
# Runs the built program, $PROGRAM, in an empty folder.
set -eu

printf 'invoice,amount\nA,1\nB,2\n' > run.csv
"$PROGRAM" draw run.csv audit --size 2 --seed 1 --tolerance 1 | grep -qF '2 of 2 invoices'
