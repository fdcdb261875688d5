#!/bin/sh
# Runs the built program, $PROGRAM, in an empty folder.
set -eu

printf 'invoice,amount\nA,1\nB,2\n' > run.csv
"$PROGRAM" run.csv | grep -qF '2 invoices'
