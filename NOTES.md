# Notes

## Open questions about the spec
- **What is a score?** The spec only says that it's an integer. I chose a PageRank in whole points,
  weighted by how well each seeker fits each vacancy.
- **What is "room"?** The spec gives no capacity. A worker has room while it holds less than an even
  share of all the links plus some slack, so there's always room somewhere and no link has to wait.
- **Where do a failed worker's links come from?** A failed worker loses everything, so something has
  to outlast it. I made that the job board itself, which keeps the links and the last scores that it
  published. The board never fails.

## Rules that must always hold
1. Every link counts exactly once in every round, whatever is lost, repeated or moved, and whichever
   machines join or fail.
2. Every score is exactly what a single machine would have worked out.
3. A new link goes to a worker with room that already holds both of its endpoints, if there is one.
4. Each endpoint has exactly one master in a round, and that master holds one of its links.
5. No worker scores a round with more links than it has room for.
6. Moving links to shed mirrors never leaves more mirrors than there were.
