#!/bin/sh
# Audits a bad run from 100 seeds, with the built program, $PROGRAM, in an empty folder.
#
# The run has 10,000 zero bills and 90,000 of 45.00. A quarter of the zero bills were owed a credit
# of 45.00, so overcharges come to 112,500.00, which is above the tolerance.
set -eu

awk 'BEGIN {
  print "invoice,amount"
  for (n = 1; n <= 100000; n++) printf "INV-%06d,%s\n", n, n <= 10000 ? "0.00" : "45.00"
}' > run.csv

accepted=0
for seed in $(seq 100); do
  audit=audit-$seed
  "$PROGRAM" draw run.csv "$audit" --size 300 --seed "$seed" --tolerance 100000 > out
  awk -F, -v OFS=, 'NR > 1 { $3 = substr($1, 5) + 0 <= 2500 ? "-45.00" : $2 } { print }' \
    "$audit/sheet-1.csv" > filled.csv
  mv filled.csv "$audit/sheet-1.csv"

  code=0
  "$PROGRAM" report "$audit" > out || code=$?
  case $code in
    0) accepted=$((accepted + 1)) ;;
    1 | 3) ;;
    *) echo "seed $seed: report exited with $code: $(cat out)"; exit 1 ;;
  esac
done

[ "$accepted" -le 5 ] || { echo "$accepted of 100 audits accepted the run at 95% confidence"; exit 1; }
