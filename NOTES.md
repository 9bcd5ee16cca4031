# Notes

## Open questions about the spec
- **What is a score?** The spec only says that it's an integer. I chose a PageRank in whole points,
  weighted by how well each seeker fits each vacancy.
- **What is "room"?** The spec gives no capacity. A worker has room while it holds less than an even
  share of all the links plus some slack, so there's always room somewhere and no link has to wait.
- **Where do a failed worker's links come from?** A failed worker loses everything, so something has
  to outlast it. I made that the job board itself, which keeps the links and the last scores that it
  published. The board never fails.
- **Does a round that starts over keep its masters?** They're appointed afresh, since one may be gone.
  "One master for any given round" is taken to mean the one that scores the try that's published.
- **Should a bad network end the run?** The board can't tell lost packets from a failed worker. At
  `--loss 70` it soon drops them all, and exits with 1. It could wait longer, or let them join again.

## Rules that must always hold
1. Every link counts exactly once in every round, whatever is lost, repeated or moved, and whichever
   machines join or fail.
2. Every score is exactly what a single machine would have worked out.
3. A new link goes to a worker with room that already holds both of its endpoints, if there is one.
4. Each endpoint has exactly one master in a round, and that master holds one of its links.
5. No worker scores a round with more links than it has room for.
6. Moving links to shed mirrors never leaves more mirrors than there were.

## Other rules that a user would notice
- The whole script is read first, so a mistake in it stops the run before any round. It has to end
  with a `round`, unless it's empty.
- A seeker and a vacancy can be linked only once, and a link is never removed.
- Generated seekers are numbered after the highest seeker so far.
- A script can fail or stall each worker only once. A tick that's past the end of the next round falls
  in a later one, or never comes.
- The board calls the workers at least every 20 ticks, and drops one at the first call that's due after
  800 ticks of silence in a round. The report names the step of the first call that it missed.
- With more than about half of the packets lost, healthy workers are soon dropped too. Below that it takes
  rare bad luck: at 45%, about once in a thousand rounds of 16 workers.
- A dropped worker never comes back, and its number isn't reused.
- The loads are evened out after a join, unless every newcomer is dropped in that same round. Evening out
  can add mirrors.
- A worker that fails after finishing its part of a round is dropped in the next.
- The limit is an even share of the links, rounded up, plus `--slack` percent, rounded down. With no
  slack, there's little or no room to shed mirrors.
- When mirrors are shed, a worker's room is split evenly among those that give to it, and they take
  turns at what's left over. A mirror stays if its links don't all fit in one such part.
- An endpoint is popular once it has more than two links for each worker.
- A tie for master goes to the lowest worker. Equal scores are listed vacancies first, then by number.
- Traffic includes what's sent again and what's sent in an abandoned try at a round, but not what a
  worker sends to itself.
