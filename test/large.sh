#!/bin/sh
# Runs a third of a million links through joins and failures, on a bad network and on one worker, and
# compares every score of every round.
set -eu

printf 'generate 100000 20000\nround 4\n' > calm
cat > rough <<'END'
generate 100000 20000
round
join
round
fail w2 at 300
round
stall w9 at 100
round
END

"$PROGRAM" calm --all --workers 1 > calm.out
"$PROGRAM" rough --all --workers 8 --loss 10 --repeats 10 > rough.out

for run in calm rough; do awk '/^    [sv]/ { print $1, $2, $3 }' $run.out > $run.scores; done
test "$(wc -l < calm.scores)" -gt 400000
cmp calm.scores rough.scores
test "$(grep -c '^  dropped' rough.out)" = 2
