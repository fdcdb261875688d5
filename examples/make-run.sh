#!/bin/sh
# Prints a made-up run of a million phone bills, with a few credits and a few very large bills.
set -e
awk 'function uniform() { state = state * 48271 % 2147483647; return state / 2147483647 }
BEGIN {
  state = 1
  print "invoice,amount"
  for (n = 1; n <= 1000000; n++) {
    scale = n % 200000 == 0 ? 15000 : n % 50 == 0 ? 20 : n % 200 == 1 ? -1 : 1
    printf "INV-%07d,%.2f\n", n, scale * (10 + 40 * uniform() + 100 * uniform() * uniform() * uniform())
  }
}'
