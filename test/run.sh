#!/bin/sh
# Audits a million invoices with the built program, $PROGRAM, in an empty folder.
set -eu
examples=$(dirname "$0")/../examples

# Runs the program, saves what it prints in the file out, and checks its exit code.
expect_exit() {
  expected=$1
  shift
  code=0
  "$PROGRAM" "$@" > out || code=$?
  [ "$code" = "$expected" ] || { echo "$*: exited with $code, not $expected: $(cat out)"; exit 1; }
}

expect_text() {
  grep -qF -- "$1" out || { echo "expected '$1' in: $(cat out)"; exit 1; }
}

expect_equal() {
  [ "$2" -eq "$3" ] || { echo "expected $3 $1, but found $2"; exit 1; }
}

sh "$examples/make-run.sh" > run.csv

# The README's example.
expect_exit 0 draw run.csv audit --size 300 --seed 2027 --tolerance 1000000
expect_exit 4 report audit
sh "$examples/fill-sheet.sh" audit/sheet-1.csv
expect_exit 3 report audit
expect_exit 0 extend run.csv audit --size 680
expect_exit 4 report audit
sh "$examples/fill-sheet.sh" audit/sheet-2.csv
expect_exit 0 report audit
expect_equal rows "$(cat audit/sheet-*.csv | grep -c INV-)" 680
expect_equal invoices "$(grep -ho 'INV-[0-9]*' audit/sheet-*.csv | sort -u | wc -l)" 680
expect_equal 'very large invoices' "$(grep -c '^INV-.[02468]00000,' audit/sheet-1.csv)" 5

expect_exit 0 causes audit
expect_text 'roaming       4   18.00     8,295   37,325.43   7,278.30  658,964.17'
expect_exit 0 errors run.csv audit
expect_equal 'wrong invoices' "$(grep -c INV- out)" 20

# Checking the whole run gives the true totals.
expect_exit 0 extend run.csv audit --size 1000000
sh "$examples/fill-sheet.sh" audit/sheet-3.csv
expect_exit 0 report audit
expect_text 'Overcharges: 25,000 found, for 125,000.00'
expect_text 'Undercharges: 9,653 found, for 19,306.00'
expect_exit 0 causes audit
expect_text 'roaming    8,334   37,503.00'
expect_exit 0 errors run.csv audit
expect_equal 'wrong invoices' "$(grep -c INV- out)" 34653
expect_equal 'different ones' "$(grep -o 'INV-[0-9]*' out | sort -u | wc -l)" 34653

# If every record is lost, all but the credits are overcharges, and there's nothing to refund.
for sheet in audit/sheet-*.csv; do
  awk -F, 'NR == 1 { print; next } { print $1 "," $2 ",lost," $4 }' "$sheet" > lost.csv
  mv lost.csv "$sheet"
done
expect_exit 1 report audit
expect_text 'Lost: 1,000,000 invoices, counted as overcharged by 61,422,923.55'
expect_exit 0 causes audit
expect_text '(lost)  995,000  61,422,923.55'
expect_exit 0 errors run.csv audit
expect_equal lines "$(wc -l < out)" 1

# Every bill below 17.00 is lost, which holds back a large sample until it's extended as suggested.
lose_small_bills() {
  awk -F, 'NR == 1 { print; next }
    { gsub(/"/, ""); print $1 "," $2 "," ($2 + 0 < 17 ? "lost" : $2) "," }' "$1" > lost.csv
  mv lost.csv "$1"
}

expect_exit 0 draw run.csv held --size 200000 --seed 1 --tolerance 2665000
lose_small_bills held/sheet-1.csv
expect_exit 3 report held
size=$(sed -n 's/.*extending the sample to \(.*\) should.*/\1/p' out | tr -d ,)
expect_exit 0 extend run.csv held --size "$size"
lose_small_bills held/sheet-2.csv
expect_exit 0 report held
