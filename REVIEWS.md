# Reviews

## 2027-01-09, at 54aa9c0 (after pins)

One minor bug. No wrong score, lost link, lost pin or panic was found.

### What was tried
- 30,000 random scripts against a separate model of the scores, counts and limit. They mixed links,
  changes, pins, joins, crashes and stalls, on a network that loses and repeats packets. In about half,
  every master was checked too, after finding each endpoint's holders by pinning it to each worker in turn.
- The 16 given cases. Odd text (a byte order mark, CRLF, tabs, bad UTF-8, leading zeros, the largest
  numbers), each option's edges, a folder or a link as the script, a full disk, and the output piped back in.
- Up to a million links, as a star, a full grid and generated graphs. Also 500 joins at once, closing 90% of
  the links on 200 and 500 workers, 20,000 rounds, and 200,000 idle pins. None took over 12 seconds.
- Heavy loss on up to 1000 workers, and the gaps that NOTES.md names for pins.

### Bugs
1. **A large cluster loses healthy workers routinely, with less than half of the packets lost.**
   - Input: `printf 'generate 3000 1500\nround\n' | tmp/main - --workers 1000 --loss 45`
   - Right answer: a round with all the workers, or very nearly, in seconds. None was told to fail, and
     NOTES.md says that below about half loss, dropping a healthy worker "takes rare bad luck". Its figure is
     for 16 workers, but it doesn't limit the rule to so few. The owner accepted that a bad network can end a
     run, with `--loss 70` as the example.
   - What it did: it dropped 455 workers in that one round, and took 257 seconds. At `--loss 40` it drops
     none and takes 9, and at `--loss 42` it drops 7. With `--workers 400 --loss 45`, seeds 1, 2 and 3 drop
     9, 16 and 46. The scores still matched the single machine's.

### For the owner to decide
NOTES.md allows for the first four, so they aren't counted as bugs.
1. **Should a pin that can't be followed say so?** A worker with none of the endpoint's links isn't made
   master, though the ticket says "however many". The only sign is a missing `(pinned)`, and by default just
   three endpoints are listed. After `generate 3000 1500` on seven workers, pins on v1 to v3 held for 30
   rounds. With v1 to v100 pinned, each vN to worker 1 + N mod 7, 11 had no effect in round 11.
2. **May shedding undo a pin that's working?** With `generate 3000 1500`, `pin v78 w2`, `round 3` and `--all`,
   v78 has `master w2 (pinned)` in round 1, and `master w4` after that. No link ended and no worker failed.
3. **Should a pin to a failed worker be refused?** `fail w2`, `round`, `pin v1 w2`, `round` is accepted with
   no warning, though that pin can never apply.
4. **May a pin change where links end up, through timing?** The ticket says that pins play no part in that.
   `generate 30 10`, `round`, `generate 30 10`, `fail w2 at 295`, `round 2` drops w2 in round 2, and ends with
   loads of 50, 51 and 54. With `pin v1 w1` first, it's dropped in round 3, and they're 50, 53 and 52.
   Likewise `generate 30 10`, `round 5` at `--loss 60 --seed 6` exits with 1, but with 0 after that pin.
5. **Should a lone carriage return end a line, or be refused?** A script with those old line endings that
   starts with a comment is read as one long comment. It prints nothing, and exits with 0.
