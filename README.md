# Mirrors for Popular Jobs

Simulates workers that score a job board's graph of seekers and vacancies. Each link lives on one
worker. An endpoint that's used on several has one master, and mirrors on the rest. The workers place
arriving links, remove and refit them, move them to shed mirrors, and carry on as machines join or fail,
over a network that delays, reorders, loses and repeats packets. The same script and options always give
the same output.

## Running it

    stet build
    tmp/main examples/demo.txt
    tmp/main examples/demo.txt --loss 20 --repeats 10 --keep-mirrors
    printf 'link s1 v1 60\nlink s1 v2 30\nlink s2 v1 40\nround\n' | tmp/main - --workers 2 --all

`--help` lists the options. A script has one command on each line, and `#` starts a comment.
A line ends at a line feed, a carriage return, or a carriage return and then a line feed, in any mix.

| Command | What happens |
|-|-|
| `link s1 v2 80` | Seeker 1 is linked to vacancy 2, with a fit of 80 (from 1 to 100). |
| `unlink s1 v2` | That link is removed. |
| `refit s1 v2 40` | Its fit becomes 40. |
| `close v2`, `close s1` | Every link of that endpoint is removed. |
| `close s1 to s500` | So is every link of a range of seekers or vacancies, ends included. It has to find at least one. |
| `generate 3000 1500` | 3000 new seekers each make up to 6 links among vacancies 1 to 1500. The lowest numbers are very popular. |
| `pin v1 w2`, `pin s1 w2` | From the next round, w2 is that endpoint's master whenever it holds any of its links. |
| `unpin v1` | Its master is chosen as usual again. Only this or another `pin` ends a pin. |
| `join` | An empty worker joins, with the next number. There are 4 at first, w1 to w4, unless `--workers` says otherwise. |
| `fail w2`, `fail w2 at 150` | The worker crashes, at once or 150 ticks after the next round starts. |
| `stall w2`, `stall w2 at 150` | It's cut off until the board drops it, and then wakes up and carries on. |
| `round`, `round 5` | One round is scored, or five. |

The exit code is 1 if no worker is left, 2 for a bad script or option, and 3 if output was lost.
Only memory limits the numbers of workers and links, and running out of it exits with 102.
Traffic grows at least with the square of the workers. A join makes each tell every other its load, which
for 2000 of them takes 8 million packets and 1 GB.

## How much loss the workers can bear

The board can't tell lost packets from a failure, so it drops any worker that's silent for 800 ticks. A larger
cluster has more workers to be unlucky, and longer rounds, so it bears less loss. These figures are for
`generate 3000 1500` and one `round`, run with each seed from 1 up.

| Workers | Seeds | Bears about | About half of the runs drop a healthy worker at |
|-:|-:|-:|-:|
| 16 | 100 | 45% | 54% |
| 100 | 100 | 40% | 47% |
| 400 | 40 | 36% | 43% |
| 1000 | 20 | 35% | 41% |

At the loss that it bears, no run dropped a worker, but at a point or two more, a few did. It's a matter of chance,
which adds up over the rounds, so allow less for a long run. The scores stay right while any worker is left.

## Reading the output

    round 4: 4 workers, 11555 links, 4986 endpoints, 2258 mirrors
      dropped  w2 fell silent while placing links, so the round started over
      links    1587 placed, 2103 recovered, 227 moved
      loads    w1=2898 w3=2891 w4=2886 w5=2880 (limit 3466)
      traffic  1150 packets in 1296 ticks, 0 lost, 0 repeated
      entries  8501 link, 20537 directory, 2258 partial, 2258 update, 8903 result
      scores   the same as a single machine's
        v1        1468765  915 links, master w5, 3 mirrors

Links are *placed* when they're new, *recovered* from a dropped worker, or *moved* between workers.
If any link of the round before is gone or has another fit, a line such as `changes  3 removed, 1 refitted`
follows. Only the difference between the two rounds counts.

*Entries* are what the packets carried: links and changes to them, news of who holds what and of pins,
partial scores for masters, updates for mirrors, and results for the board. Each mirror costs one partial and
one update a round, unless they have to be sent again. `--brief` leaves out the `traffic` and `entries` lines,
for comparing runs. The three highest scores are listed, and `--top N` or `--all` lists more.

A master that's the endpoint's pinned worker is shown as `master w2 (pinned)`. A pin never moves a link, and
a master has to hold one. So while the pinned worker has none of the endpoint's links, or has been dropped,
the usual master is shown with no mark.

A score starts at 10000. In each round, an endpoint splits its score among its links in proportion to
their fit, rounding each part down. Its new score is 1500, plus 85% of what its links bring it, rounded
down. Points flow back and forth between seekers and vacancies, so scores swing at first and settle
over a few dozen rounds. An endpoint with no links has no score, and starts again if it returns.

## How a round works

The board calls numbered steps (src/board.stet), and the workers do them (src/work.stet). The messages
are in src/protocol.stet.

1. **Revise.** The board tells each worker which of its links have been removed or refitted. It also
   tells each endpoint's home, a worker chosen by a hash, of any pin that it lacks or that has ended.
2. **Even out or trim.** If a worker has joined, those above an even share give their excess to those
   below. Otherwise any that are above the limit take turns to give just their excess to those with room,
   each time picking the link that adds the fewest mirrors.
3. **Shed.** Half the workers send links to the other half where there's room and that leaves fewer
   mirrors. Then the halves swap.
4. **Place.** Workers take turns to place waves of new and recovered links. Among workers with room, a
   link prefers one that holds both endpoints, then one that holds an endpoint that isn't popular, and
   then the lightest. So it's the popular endpoints that get mirrored.
5. **Appoint.** Each endpoint's home makes its pinned worker the master, if that holds any of its links,
   and otherwise the holder with the most.
6. **Score.** Mirrors send partial scores to masters, who send new scores back, and to the board.

If a worker falls silent, the board drops it. The others go back to how the last round left them, and
the round starts over.

Shedding looks only at mirrors and the limit. So it may undo the evening out after a join, in that round or
later, and even leave the newcomer with no links. To keep the loads even, use `--slack 0`, which holds every
worker to an even share, rounded up. Or use `--keep-mirrors`, which turns shedding off, though new links can
still fill a worker up to the limit. Either way there will usually be more mirrors.

## What's proved, checked and tested

No rule is proved for a whole run. The proofs cover what the board or a worker does in one step, going by
what it knows, if the step doesn't stop the program. These are only tested, for every rule:
- that the steps come in the right order, and that each calls the right proved code;
- that messages get through before the next step, so that what a worker knows of the loads, the room on
  offer and who holds what is true;
- that the workers undo their work when a round starts over;
- reading the script, passing its lines and the options to the board, and the report, including its masters,
  `(pinned)` marks, mirror counts and traffic.

**What's proved of each rule.** They're numbered as in NOTES.md.

1. **Every link counts once in every round, at its latest fit.**
   - No step of a worker loses or copies a link. It keeps the link or sends it on, unless it's told to remove
     or refit it. It chooses only its own links to give away, and none twice.
   - A worker keeps a copy of just the endpoints of its links, with the right count of links and total fit.
   - The board applies the last change to each pair, and keeps no removed link or earlier fit. The other
     links stay with their workers, or still wait for one. Each removal or refit is addressed once to the
     link's worker, in every try at the round, unless that worker has been dropped.
   - Each try hands out every new link and every link of a dropped worker once, and no other. The board looks
     up the last published scores for them. Afterward it records each link with the worker that reported
     gaining it, or else where it was. That workers report their gains is only tested.
   - A message is kept for sending again until that very message is acknowledged, or the step ends. One that
     arrives twice is read once. A worker does no work for a repeated or stale call, and doesn't say that
     it's done while a message is unacknowledged.
2. **Every score is what a single machine would give.** A worker counts each of its links once at each end,
   and addresses the points to the worker that it knows as master. The totals are the same however the links
   are divided. The scores themselves aren't proved, but are checked in every round.
3. **A new link goes to a worker with room that holds both endpoints, if there is one.** The choice of
   worker is proved, and each choice allows for the links placed before it. That the link then goes to that
   worker is only tested.
4. **Each endpoint has one master, which holds one of its links.** Going by the home's record, the master is
   the pinned worker if that holds a link. Otherwise it's the one with the most, and a tie goes to the lowest
   number. The holders and totals that go with that choice are those on record. That there's just one master
   is checked in every round.
5. **No worker scores a round with more links than the limit.** This is checked in every round. Of the ways
   that it's kept, these are proved:
   - The limit is an even share plus the slack, and leaves room for every link.
   - Placing sends no worker more links than it has room for. In trimming and shedding, a worker offers no
     more room than it has, and is sent no more than it offered.
   - Evening out after a join moves just each worker's excess, and leaves nobody above an even share.
   - In other rounds, each worker above the limit gets one turn to trim, which leaves it exactly at the limit.
     That there's enough room on offer, and that trimming adds few mirrors, are only tested.
6. **Shedding never leaves more mirrors than there were.** Both passes are planned for every round that has
   links from an earlier one, unless `--keep-mirrors` is given. A pass removes at least one mirror for each
   worker that moves anything, though they all choose at once. That supposes that the chosen moves are made,
   and that no worker both gives and takes. That shedding finds any moves at all is only tested.
7. **A pin lasts until it's replaced or unpinned.** On the board, a pin or an unpin changes that endpoint's
   pin alone, and nothing else changes any. In every try at a round, each changed pin is addressed to its
   endpoint's home, and so is every pin if the workers have changed. A home keeps a pin as the endpoint's
   links come and go. That the homes end up with the same pins as the board is only tested.
8. **A pin never changes a score.** All that's proved is that a pin doesn't alter the holders, count of links
   or total fit that a home gives out. The rule is checked in every round, since the single machine is never
   told of pins.
9. **A script means the same, whichever line endings it has.** This is only tested, on generated scripts.
10. **Scripts with the same pins in every round print the same.** The list of pins that the homes are to be
    told, order included, depends only on the pins before and after, and not on the lines that made them.
    That the rest of the run is then the same is only tested.

**Checked in every round.** The program stops if one of these fails. It's proved that each check is there,
but not that it always passes.
- Every score equals a single machine's. That version is itself only tested, against rounds worked by hand.
  It's given the same reading of the script, so it can't catch a line that was misread.
- A worker only scores the endpoints that it knows it's master of, and the board never gets two results for one.
- The number of links counted matches the record, for each endpoint and in all.
- A worker is never given a link that it has, or told to send, remove or refit one that it hasn't.
- No worker scores with more links than the limit.
- Every link ends the round on record with a worker that hasn't been dropped, and no two report gaining it.

**How whole runs are tested.**
- Generated runs with loss, repeats, joins, crashes, stalls, removals, refits and pins look inside the
  workers for rules 1 to 8. They judge each pass of shedding by itself, and each master, in every round.
- Runs with and without pins put every link on the same worker, if no packets are lost and failures strike at
  once. Otherwise a pin can change when a worker is dropped, and so where links end up.
- A worker is failed at each tick of a round, of one in which the limit falls, and of one in which pins
  change. Stalled workers are seen to wake up and send stale links, scores and results, and the outcome is
  the same as if they never had.
- Generated runs that reach the same pins by different lines have the same traffic and results, on a bad network.
- In generated runs, a dropped worker that hasn't crashed is there for every packet that comes to it, and is
  gone from memory once things have settled.
- After links or pins have gone, a round asks for about as much memory as if they'd never come. Its time, and
  the program's peak memory, are only measured by hand.
- Each link that trimming picks is compared with every other move that it could have made, on small graphs.
- How long the board waits for a silent worker is tested to the tick, with several falling silent at
  different times.
- That every worker gets its turn to shed is tested for up to 17 workers.

Four rounds of 3.3 million links on 16 workers, with a join and a crash, took a minute and 2.9 GB.
On a million links, 120,000 lines of changes made no measurable difference. Closing half of the links on
1000 workers, so that many had to trim, added 5 to 8 seconds.
A million pins added about a second and 230 MB to three rounds of a million links.
Replacing a worker 2000 times on 10,000 links took 14 MB if each one stalled, and 12 MB if each crashed.
