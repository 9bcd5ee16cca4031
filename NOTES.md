# Notes

## Rules that must always hold
README.md refers to these by number.

1. Every link counts exactly once in every round, at its latest fit, and a removed link never counts
   again unless it's linked again. That holds whatever is lost, repeated or moved, and whichever
   workers join, fail or wake up.
2. Every score is exactly what a single machine would have worked out, after any changes.
3. A new link goes to a worker with room that already holds both of its endpoints, if there is one.
4. Each endpoint has exactly one master in a round, and that master still holds one of its links.
5. No worker scores a round with more links than the limit, however far that falls.
6. Moving links to shed mirrors never leaves more mirrors than there were.
7. A pin lasts until it's replaced or unpinned, whatever is lost or repeated and however the workers
   change.
8. A pin never changes a score.
9. A script means the same, whichever line endings it has.
10. Two scripts that differ only in their `pin` and `unpin` lines, and have the same pins in every round,
    print exactly the same, unless one has a mistake.

## Other rules that a user would notice
These are the ones that neither SPEC.md nor README.md gives.

### Scripts
- The whole script is read first, so a mistake in it stops the run before any round. It has to end
  with a `round`, unless it's empty.
- Lines apply in order, to generated links too. Generated seekers are numbered after the highest seeker
  that was ever linked.
- A seeker and a vacancy have at most one link at a time. A removed pair or a closed number can be linked
  again, and every link may be removed.
- It's a mistake to unlink or refit a pair that isn't linked at that line, to give a range that runs
  backward or mixes kinds, or to close what has no link at all. A range's ends have to be numbers that
  `link` would take, which go up to 9223372036854775807.
- It's a mistake to pin to a worker that hasn't joined by that line, or to unpin what isn't pinned at it.
  A pin may name a worker that has failed or stalled.
- A script can fail or stall each worker only once. A tick that's past the end of the next round falls
  in a later one, or never comes.

### Links that end and change
- A pair that's linked in two rounds running is the same link, whatever the lines between them did. It
  stays on its worker unless another rule moves it, and is refitted if its fit differs. One that's linked
  only in the earlier round is removed, and one that comes and goes between them leaves no trace.
- An endpoint that has links in two rounds running keeps its score, even if they're all different.
- Once links or pins have gone, later rounds cost about what they would if those had never been there.

### Placing and moving links
- The limit is an even share of the links, rounded up, plus `--slack` percent, rounded down. A worker has
  room while it holds fewer links than that, so there's always room somewhere and no link has to wait.
- New links are placed in the order of the lines that last linked them. A refit doesn't change that.
- An endpoint is popular once it has more than two links for each worker.
- After a join the loads are evened out, in place of trimming, unless every newcomer is dropped in that
  same round. Evening out can add mirrors.
- Workers that are above the limit trim even with `--keep-mirrors`, lowest number first. Each picks its
  links without seeing where earlier turns sent theirs, so they aren't always the best set.
- When mirrors are shed, a worker's room is split evenly among those that give to it, and they take
  turns at what's left over. A mirror stays if its links don't all fit in one such part. With no slack,
  there's little or no room to shed.

### Masters and pins
- A round that starts over appoints its masters afresh. "One master for any given round" means the one
  that scores the try that's published.
- Unless a pin decides it, a tie for master goes to the lowest worker.
- A pin that can't be followed waits, with no warning. It doesn't put its endpoint in a round, and it
  outlasts both the endpoint's last link and its own worker.
- Pins play no part in placing or moving links, so shedding may take a pinned worker's last link of the
  endpoint. But they change the traffic, and so which packets are lost or repeated, and what a tick such as
  `fail w2 at 150` falls on. That may change when a worker is dropped, and so where links end up.

### Workers that fail
- The board calls the workers at least every 20 ticks. It drops one at the first call that's due after
  800 ticks of silence in a round, whatever the cause and however many workers there are. So a worker that
  fails after finishing its part of a round is dropped in the next, and at `--loss 70` they're soon all
  dropped, which ends the run.
- A failed worker loses everything. Its links come back from the job board, which keeps the links and
  the last scores that it published, and never fails.
- A dropped worker never comes back, and its number isn't reused. If it's still running, it answers every
  packet that reaches it, and its memory is freed once no more can.

### The report
- A `dropped` line names the step of the first call that the worker missed. It calls trimming "evening out
  the loads" too.
- A dropped worker's removed links aren't recovered, and its refitted ones count as both refitted and
  recovered.
- Traffic includes what's sent again and what's sent in an abandoned try at a round, but not what a
  worker sends to itself.
- Each removed or refitted link is one link entry for its worker. Each pin that's new, replaced or gone is
  one directory entry for its endpoint's home. When the workers change, every pin is sent again.
- Equal scores are listed vacancies first, then by number.
