#!/bin/sh
# Stands in for the people who check a sheet. It finds that every 40th invoice of the made-up run
# was overcharged by 5.00, and every 101st of the rest was undercharged by 2.00.
set -e
awk -F, 'NR == 1 { print; next }
{
  gsub(/"/, "")
  n = substr($1, 5) + 0
  error = n % 40 == 3 ? 5 : n % 101 == 0 ? -2 : 0
  cause = n % 120 == 3 ? "roaming=4.50; tax=0.50" : error > 0 ? "late fee" : error < 0 ? "unbilled calls" : ""
  printf "%s,%s,%.2f,%s\n", $1, $2, $2 - error, cause
}' "$1" > "$1.new"
mv "$1.new" "$1"
