# Reviews

All the bugs and questions below have since been settled. NOTES.md has the rules that hold today.

## 2027-01-09, at 54aa9c0 (after pins)

One minor bug. No wrong score, lost link, lost pin or panic was found.

### What was tried
- 30,000 random scripts against a separate model of the scores, counts and limit. They mixed links,
  changes, pins, joins, crashes and stalls, on a network that loses and repeats packets. In about half,
  every master was checked too, after finding each endpoint's holders by pinning it to each worker in turn.
- The 16 given cases. Odd text (a byte order mark, CRLF, tabs, bad UTF-8, leading zeros, the largest
  numbers), each option's edges, a folder or a link as the script, a full disk, and the output piped back in.
- Up to a million links, as a star, a full grid and generated graphs. Also 500 joins at once, closing 90% of
  the links on 200 and 500 workers, 20,000 rounds, and 200,000 idle pins. None took over 12 seconds.
- Heavy loss on up to 1000 workers, and the gaps that NOTES.md names for pins.

### Bugs
1. **A large cluster loses healthy workers routinely, with less than half of the packets lost.**
   - Input: `printf 'generate 3000 1500\nround\n' | tmp/main - --workers 1000 --loss 45`
   - Right answer: a round with all the workers, or very nearly, in seconds. None was told to fail, and
     NOTES.md says that below about half loss, dropping a healthy worker "takes rare bad luck". Its figure is
     for 16 workers, but it doesn't limit the rule to so few. The owner accepted that a bad network can end a
     run, with `--loss 70` as the example.
   - What it did: it dropped 455 workers in that one round, and took 257 seconds. At `--loss 40` it drops
     none and takes 9, and at `--loss 42` it drops 7. With `--workers 400 --loss 45`, seeds 1, 2 and 3 drop
     9, 16 and 46. The scores still matched the single machine's.

### For the owner to decide
NOTES.md allows for the first four, so they aren't counted as bugs.
1. **Should a pin that can't be followed say so?** A worker with none of the endpoint's links isn't made
   master, though the ticket says "however many". The only sign is a missing `(pinned)`, and by default just
   three endpoints are listed. After `generate 3000 1500` on seven workers, pins on v1 to v3 held for 30
   rounds. With v1 to v100 pinned, each vN to worker 1 + N mod 7, 11 had no effect in round 11.
2. **May shedding undo a pin that's working?** With `generate 3000 1500`, `pin v78 w2`, `round 3` and `--all`,
   v78 has `master w2 (pinned)` in round 1, and `master w4` after that. No link ended and no worker failed.
3. **Should a pin to a failed worker be refused?** `fail w2`, `round`, `pin v1 w2`, `round` is accepted with
   no warning, though that pin can never apply.
4. **May a pin change where links end up, through timing?** The ticket says that pins play no part in that.
   `generate 30 10`, `round`, `generate 30 10`, `fail w2 at 295`, `round 2` drops w2 in round 2, and ends with
   loads of 50, 51 and 54. With `pin v1 w1` first, it's dropped in round 3, and they're 50, 53 and 52.
   Likewise `generate 30 10`, `round 5` at `--loss 60 --seed 6` exits with 1, but with 0 after that pin.
5. **Should a lone carriage return end a line, or be refused?** A script with those old line endings that
   starts with a comment is read as one long comment. It prints nothing, and exits with 0.

## 2027-01-09, at 2d2beac (a second look at the same code)

One very minor bug. No wrong score, lost link, lost pin or panic was found. The bug and the questions above
are still open.

### What was tried
- 10,000 random scripts against a model of placing, with `--keep-mirrors` and no joins, failures or trimming.
  Every load, master and mirror count matched, with and without loss and repeats. On a perfect network, each
  mirror cost exactly one partial and one update.
- 10,000 pairs of scripts that differ only by lines that cancel out between rounds, with joins, crashes,
  stalls, loss and repeats. For links, the two outputs were always identical. For pins, see the bug.
- Long runs: 2000 replacements of a worker, 50 failures in one round, and 1000 failures that never come.
  The loads for up to 60 rounds after a join. NOTES.md's figure for 16 workers at 45% loss, which is about right.
- Costly shapes, with up to a million links: dense graphs and very large slack on hundreds of workers,
  growing from 100 workers to 1000, closing 95% of the links, 200,000 `generate` lines, repeated wide ranges,
  and numbers that are all multiples of 2^32. None took over 30 seconds.

### Bugs
1. **Unpinning an endpoint and pinning it back, between two rounds, can change the report.**
   - Input: `generate 30 10`, `pin v1 w1`, `pin v2 w1`, `pin v3 w1`, `round`, `join`, `round`, with
     `--loss 20`. Then the same, with `unpin v1` and `pin v1 w1` before the `join`.
   - Right answer: the same output. Both have the same pins in each round, and NOTES.md says of pins that
     "only the difference between two rounds counts". Unlinking a pair and linking it back leaves no trace.
   - What it did: round 2 has 309 directory entries in the first run, and 313 in the second. Of 5000 random
     pairs like that, 1898 differed only in the traffic. Another 63 differed even with `--brief`, as in when or
     where a worker was dropped and so in the loads, some with no loss at all. No score that was compared differed.

### For the owner to decide
Nothing written rules these out, so they aren't counted as bugs.
1. **May shedding undo a join?** NOTES.md says that the loads are evened out after a join, but shedding comes
   next and can empty the newcomer. `generate 3000 1`, `round`, `join`, `round 50` with `--slack 100` goes from
   750 links on each worker to `w1=1200 w2=600 w3=600 w4=600 w5=0` in the round of the join, and stays there.
   At the default slack, take 8 workers and 8 vacancies, each with 16 seekers of its own, linked in order.
   A newcomer gets 8 links, and has none from the next round on.
2. **Should a stalled worker's memory be given back, some time after it's dropped?** After `generate 3000 1500`
   and `round`, repeat `join`, `stall wN`, `round` for N from 1 to 2000. Every round ends with four workers, but
   the run takes 2.9 GB, against 15 MB with `fail` in place of `stall`. On `generate 100000 20000`, 100 such
   stalls take 3.8 GB, against 0.3 GB. So a long run of stalls would run out of memory. I didn't go that far.
3. **Should rounds get cheap again once the graph has shrunk?** `generate 300000 100000`, `round`,
   `close s2 to s300000`, `round 20000` leaves four links, and takes 55 seconds. The same number of rounds on
   four links from the start takes 0.4. It's under 3 ms a round, so it only shows in very long runs.
