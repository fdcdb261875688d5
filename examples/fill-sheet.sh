#!/bin/sh
# Stands in for the people who check a sheet. It finds that every 40th invoice of the made-up run
# was overcharged by 5.00, and every 101st of the rest was undercharged by 2.00.
set -e
awk -F, 'NR == 1 { print; next }
{
  gsub(/"/, "")
  n = substr($1, 5) + 0
  printf "%s,%s,%.2f\n", $1, $2, $2 + (n % 40 == 3 ? -5 : n % 101 == 0 ? 2 : 0)
}' "$1" > "$1.new"
mv "$1.new" "$1"
