#!/bin/sh
# Runs 80,000 changes on a million links, on a bad network and on one worker, and compares every score.
# There's no slack, so the falling limit leaves workers above it, and only their excess moves.
set -eu

awk 'BEGIN {
  for (i = 1; i <= 20000; i++) {
    print "close s" 10 * i " to s" 10 * i + 1
    print "link s" 10 * i " v1 5"
    print "refit s" 10 * i " v1 " 1 + i % 100
    print (i % 2 ? "unlink s" 10 * i " v1" : "close s" 10 * i + 2)
  }
  print "round"
  print "close v25000 to v9223372036854775807"
}' > changes

{ printf 'generate 300000 50000\nround\n'; cat changes; echo round; } > calm
{ printf 'generate 300000 50000\nround\n'; echo 'stall w2 at 60'; cat changes; echo round; } > rough

"$PROGRAM" calm --all --workers 1 > calm.out
"$PROGRAM" rough --all --workers 8 --slack 0 --keep-mirrors --loss 10 --repeats 10 > rough.out

for run in calm rough; do
  awk '/^    [sv]/ { print $1, $2, $3 } /^  changes/' $run.out > $run.scores
done

test "$(wc -l < calm.scores)" -gt 600000
cmp calm.scores rough.scores
grep -Eq '^  changes  [0-9]{6} removed, [0-9]{4} refitted$' rough.out
grep -Eq ' [1-9][0-9]* moved$' rough.out
test "$(grep -c '^  dropped' rough.out)" = 1
