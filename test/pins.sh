#!/bin/sh
# Runs 300,000 pins and unpins on a third of a million links, through a join and a stall on a bad network.
# Beside a run without them, only the masters may differ, and each mark has to be on the latest pin.
set -eu

awk 'BEGIN {
  print "generate 100000 20000"
  for (i = 1; i <= 200000; i++) print "pin s" i " w" 1 + i % 8
  for (i = 1; i <= 20000; i++) print "pin v" i " w" 1 + i % 8
  print "round"
  for (i = 1; i <= 40000; i++) print "unpin s" 2 * i "\npin s" 2 * i - 1 " w3"
  print "round\njoin\nround\nstall w2\nround"
}' > pinned
grep -v pin pinned > plain

for run in plain pinned; do
  "$PROGRAM" $run --all --brief --workers 8 --loss 10 --repeats 10 > $run.out
  sed 's/ master [^,]*,//' $run.out > $run.rest
done

cmp plain.rest pinned.rest
test "$(grep -c '^  dropped' pinned.out)" = 1

# Every worker holds the most popular vacancies, so their pins apply in all four rounds.
test "$(grep -Ec '^    v[2-8] .*\(pinned\)' pinned.out)" = 28

awk '
  BEGIN { lines = rounds = 0 }
  NR == FNR && $1 == "pin" { pin[lines, $2] = $3 }
  NR == FNR && $1 == "unpin" { pin[lines, $2] = "" }
  NR == FNR { lines += $1 == "round"; next }
  $1 == "round" {
    for (key in pin) { split(key, part, SUBSEP); if (part[1] == rounds) latest[part[2]] = pin[key] }
    rounds++
  }
  $5 == "master" {
    sub(",", "", $6)
    if (($7 == "(pinned),") != ($6 == latest[$1])) { print "wrong mark: " $0; exit 1 }
  }
' pinned pinned.out
