# Notes

## Open questions about the spec
None.

## Rules that must always hold
1. Every link counts exactly once in every round, at its latest fit, and a removed link never counts
   again unless it's linked again. That holds whatever is lost, repeated or moved, and whichever
   workers join, fail or wake up.
2. Every score is exactly what a single machine would have worked out, after any changes.
3. A new link goes to a worker with room that already holds both of its endpoints, if there is one.
4. Each endpoint has exactly one master in a round, and that master still holds one of its links.
5. No worker scores a round with more links than the limit, however far that falls.
6. Moving links to shed mirrors never leaves more mirrors than there were.
7. A pin lasts until it's replaced or unpinned, whatever is lost or repeated and however the workers
   change.
8. A pin never changes a score.
9. A script means the same, whichever line endings it has.
10. Two scripts that differ only in their `pin` and `unpin` lines, and have the same pins in every round,
    print exactly the same, unless one has a mistake.

## Other rules that a user would notice

### Decided by the owner
- A score is a PageRank in whole points, weighted by how well each seeker fits each vacancy.
- A worker has room while it holds less than an even share of all the links plus some slack, so
  there's always room somewhere and no link has to wait.
- A failed worker loses everything. Its links come back from the job board, which keeps the links and
  the last scores that it published, and never fails.
- A round that starts over appoints its masters afresh. "One master for any given round" means the one
  that scores the try that's published.
- A bad network can end the run, since the board can't tell lost packets from a failed worker. At
  `--loss 70` it soon drops them all, and exits with 1. The rule of 800 silent ticks stays, however many
  workers there are.
- A join's traffic, the uncapped number of workers and the splitting of room for shedding are accepted.
- A pinned worker that holds none of the endpoint's links isn't its master. The pin waits, with no mark
  or warning.
- Pins play no part in placing or moving links, so shedding may take a pinned worker's last link of the
  endpoint.
- A pin to a worker that has failed or stalled is accepted.
- Pins change the traffic, and so what a tick such as `fail w2 at 150` falls on, and which packets are lost
  or repeated. That may change when a worker is dropped, and so where links end up.
- Shedding may undo the evening out after a join, and even empty the newcomer.

### Links that end and change
- Lines apply in order, to generated links too. A removed pair or a closed number can be linked again.
- It's a mistake to unlink or refit a pair that isn't linked at that line, to give a range that runs
  backward or mixes kinds, or to close what has no link at all. A range's ends have to be numbers that
  `link` would take, which go up to 9223372036854775807.
- Only the difference between two rounds counts. A pair that's linked in both is the same link, stays on
  its worker unless another rule moves it, and is refitted if its fit differs. One that's linked only in
  the earlier round is removed, and one that comes and goes between them leaves no trace.
- New links are placed in the order of the lines that last linked them. A refit doesn't change that.
- An endpoint with no links is absent from a round, and starts again at 10000 if it returns. One that has
  links in two rounds running keeps its score, even if they're all different. Every link may be removed.
- Each removed or refitted link is one link entry for its worker, and takes effect before any link is
  moved or placed. A dropped worker's removed links aren't recovered, and its refitted ones count as
  both refitted and recovered.
- A worker that's left above the limit gives exactly its excess to workers with room, even with
  `--keep-mirrors`. Such workers take turns, lowest number first. Each picks one link at a time, the one
  that adds the fewest mirrors, without seeing where earlier turns sent theirs. That isn't always the best
  set. After a join, evening out does this job. The report calls both "evening out the loads".
- Once links or pins have gone, later rounds cost about what they would if those had never been there.
- The `changes` line is printed only in a round with a removed or refitted link.

### Pins
- From the next round, an endpoint's pinned worker is its master in each round in which it holds one of
  its links, however few. The list of scores then marks it `(pinned)`. In other rounds the usual choice
  is made.
- Lines apply in order, and a later pin of an endpoint replaces the earlier one. Only the difference
  between two rounds counts, so repeating a pin or putting one back changes nothing, and nor does the
  order in which different endpoints are pinned.
- A pin doesn't put its endpoint in a round. It waits for the first link, and outlasts the last.
- It's a mistake to pin to a worker that hasn't joined by that line, or to unpin what isn't pinned at it.
- A pin to a dropped worker has no effect, but stays until it's replaced or unpinned.
- Each pin that's new, replaced or gone is one directory entry for its endpoint's home. When the workers
  change, every pin is sent again.

### The rest
- The whole script is read first, so a mistake in it stops the run before any round. It has to end
  with a `round`, unless it's empty.
- A seeker and a vacancy have at most one link at a time.
- Generated seekers are numbered after the highest seeker that was ever linked.
- A script can fail or stall each worker only once. A tick that's past the end of the next round falls
  in a later one, or never comes.
- The board calls the workers at least every 20 ticks, and drops one at the first call that's due after
  800 ticks of silence in a round. The report names the step of the first call that it missed.
- Lost packets can get healthy workers dropped too, and the more workers there are, the less loss that
  takes. It can be well under half. README.md gives the figures.
- A dropped worker never comes back, and its number isn't reused. If it's still running, it answers every
  packet that reaches it, and its memory is freed once no more can.
- The loads are evened out after a join, unless every newcomer is dropped in that same round. Evening out
  can add mirrors.
- A worker that fails after finishing its part of a round is dropped in the next.
- The limit is an even share of the links, rounded up, plus `--slack` percent, rounded down. With no
  slack, there's little or no room to shed mirrors.
- When mirrors are shed, a worker's room is split evenly among those that give to it, and they take
  turns at what's left over. A mirror stays if its links don't all fit in one such part.
- An endpoint is popular once it has more than two links for each worker.
- Unless a pin decides it, a tie for master goes to the lowest worker.
- Equal scores are listed vacancies first, then by number.
- Traffic includes what's sent again and what's sent in an abandoned try at a round, but not what a
  worker sends to itself.
