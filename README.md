# Mirrors for Popular Jobs

This program simulates a cluster of workers that score a job board's seekers and vacancies. It's for seeing
what it costs to spread such a graph over several machines, when a few vacancies are far more popular than
the rest. You give it a script of what happens, and it prints each round's scores, mirrors and traffic.

- An **endpoint** is a seeker, such as s1, or a vacancy, such as v2.
- A **link** joins a seeker to a vacancy. Its **fit**, from 1 to 100, says how well they suit each other.
- A **score** is an endpoint's PageRank in whole points, weighted by fit. Each **round** works it out again.
- A **worker**, such as w1, holds some of the links, up to a **limit**. Each link lives on just one worker.
- Every worker that holds one of an endpoint's links keeps a copy of that endpoint. One of them is its
  **master**, and the other copies are **mirrors**. In each round the mirrors send the master their partial
  scores, and the master adds them up and sends back the new score. So fewer mirrors mean less traffic.
- The **board** keeps the list of links, calls the steps of each round and publishes the scores.

The workers place new links, move links to shed mirrors, and carry on as machines join or fail. Their network
can delay, reorder, lose and repeat packets, and its time is counted in ticks. The same script and options
always give the same output.

## A first run

The script examples/small.txt makes three links and scores a round. Then a worker crashes, and it scores another.

    link s1 v1 60
    link s1 v2 30
    link s2 v1 40
    round
    fail w2
    round

Build the program, and run that script on two workers:

    stet build
    tmp/main examples/small.txt --workers 2 --all

It prints this:

    round 1: 2 workers, 3 links, 4 endpoints, 1 mirror
      links    3 placed, 0 recovered, 0 moved
      loads    w1=2 w2=1 (limit 2)
      traffic  92 packets in 159 ticks, 0 lost, 0 repeated
      entries  3 link, 11 directory, 1 partial, 1 update, 7 result
      scores   the same as a single machine's
        v1          15666  2 links, master w1, 1 mirror
        s1          15100  2 links, master w1, 0 mirrors
        s2           4900  1 link, master w2, 0 mirrors
        v2           4333  1 link, master w1, 0 mirrors
    round 2: 1 worker, 3 links, 4 endpoints, 0 mirrors
      dropped  w2 fell silent while starting, so the round started over
      links    0 placed, 1 recovered, 0 moved
      loads    w1=3 (limit 3)
      traffic  162 packets in 930 ticks, 0 lost, 0 repeated
      entries  1 link, 0 directory, 0 partial, 0 update, 5 result
      scores   the same as a single machine's
        v1          14221  2 links, master w1, 0 mirrors
        s1          13172  2 links, master w1, 0 mirrors
        s2           6826  1 link, master w1, 0 mirrors
        v2           5778  1 link, master w1, 0 mirrors

In round 1, each worker holds one of v1's two links, so both have a copy of v1. Its master is w1, and w2 has
the mirror. In round 2, the board drops w2 and its link goes to w1, so no mirror is left.

For a larger run, try `tmp/main examples/demo.txt`, and add `--loss 20 --repeats 10` for a bad network.
`--help` lists the options, and `-` in place of the file reads the script from standard input.

## Writing a script

A script has one command on each line, and `#` starts a comment. A line ends at a line feed, a carriage
return, or a carriage return and then a line feed, in any mix.

| Command | What happens |
|-|-|
| `link s1 v2 80` | Seeker 1 is linked to vacancy 2, with a fit of 80 (from 1 to 100). |
| `unlink s1 v2` | That link is removed. |
| `refit s1 v2 40` | Its fit becomes 40. |
| `close v2`, `close s1` | Every link of that endpoint is removed. |
| `close s1 to s500` | So is every link of a range of seekers or vacancies, ends included. It has to find at least one. |
| `generate 3000 1500` | 3000 new seekers each make up to 6 links among vacancies 1 to 1500. The lowest numbers are very popular. |
| `pin v1 w2`, `pin s1 w2` | From the next round, w2 is that endpoint's master whenever it holds any of its links. |
| `unpin v1` | Its master is chosen as usual again. Only this or another `pin` ends a pin. |
| `join` | An empty worker joins, with the next number. There are 4 at first, w1 to w4, unless `--workers` says otherwise. |
| `fail w2`, `fail w2 at 150` | The worker crashes, at once or 150 ticks after the next round starts. |
| `stall w2`, `stall w2 at 150` | It's cut off until the board drops it, and then wakes up and carries on. |
| `round`, `round 5` | One round is scored, or five. |

The exit code is 1 if no worker is left, 2 for a bad script or option, and 3 if output was lost.
NOTES.md has the finer rules.

## Reading the output

Links are *placed* when they're new, *recovered* from a dropped worker, or *moved* between workers.
If any link of the round before is gone or has another fit, a line such as `changes  3 removed, 1 refitted`
follows. Only the difference between the two rounds counts. The `loads` line says how many links each worker
holds, and the limit.

*Entries* are what the packets carried: links and changes to them, news of who holds what and of pins,
partial scores for masters, updates for mirrors, and results for the board. Each mirror costs one partial and
one update a round, unless they have to be sent again. `--brief` leaves out the `traffic` and `entries` lines,
for comparing runs. The three highest scores are listed, and `--top N` or `--all` lists more.

A master that's the endpoint's pinned worker is shown as `master w2 (pinned)`. A pin never moves a link, and
a master has to hold one. So while the pinned worker has none of the endpoint's links, or has been dropped,
the usual master is shown with no mark.

A score starts at 10000. In each round, an endpoint splits its score among its links in proportion to
their fit, rounding each part down. Its new score is 1500, plus 85% of what its links bring it, rounded
down. Points flow back and forth between seekers and vacancies, so scores swing at first and settle
over a few dozen rounds. An endpoint with no links has no score, and starts again if it returns.

## Keeping the loads even

The loads are evened out when a worker joins, but shedding looks only at mirrors and the limit. So it may undo
the evening out, in that round or later, and even leave the newcomer with no links. To keep the loads even,
use `--slack 0`, which holds every worker to an even share, rounded up. Or use `--keep-mirrors`, which turns
shedding off, though new links can still fill a worker up to the limit. Either way there will usually be more
mirrors.

## How much loss the workers can bear

The board can't tell lost packets from a failure, so it drops any worker that's silent for 800 ticks. A larger
cluster has more workers to be unlucky, and longer rounds, so it bears less loss. These figures are for
`generate 3000 1500` and one `round`, run with each seed from 1 up.

| Workers | Seeds | Bears about | About half of the runs drop a healthy worker at |
|-:|-:|-:|-:|
| 16 | 100 | 45% | 54% |
| 100 | 100 | 40% | 47% |
| 400 | 40 | 36% | 43% |
| 1000 | 20 | 35% | 41% |

At the loss that it bears, no run dropped a worker, but at a point or two more, a few did. It's a matter of chance,
which adds up over the rounds, so allow less for a long run. The scores stay right while any worker is left.

## Time and memory

Only memory limits the numbers of workers and links, and running out of it exits with 102. Traffic grows at
least with the square of the workers. These figures were measured by hand, and are only a guide.

| Run | Cost |
|-|-|
| Four rounds of 3.3 million links on 16 workers, with a join and a crash | A minute and 2.9 GB |
| A join among 2000 workers, each of which tells every other its load | 8 million packets and 1 GB |
| 120,000 lines of changes to a million links | No measurable difference |
| Closing half of a million links on 1000 workers, so that many have to trim | 5 to 8 seconds more |
| A million pins, in three rounds of a million links | About a second and 230 MB more |
| Replacing a worker 2000 times, on 10,000 links | 14 MB if each stalls, and 12 MB if each crashes |

## How a round works

The board plans a round's steps (src/planner.stet) and calls them (src/board.stet), and the workers do them
(src/work.stet). The messages are in src/protocol.stet.

1. **Revise.** The board tells each worker which of its links have been removed or refitted. It also
   tells each endpoint's home, a worker chosen by a hash, of any pin that it lacks or that has ended.
2. **Even out or trim.** If a worker has joined, those above an even share give their excess to those
   below. Otherwise any that are above the limit take turns to give just their excess to those with room,
   each time picking the link that adds the fewest mirrors.
3. **Shed.** Half the workers send links to the other half where there's room and that leaves fewer
   mirrors. Then the halves swap.
4. **Place.** Workers take turns to place waves of new and recovered links. Among workers with room, a
   link prefers one that holds both endpoints, then one that holds an endpoint that isn't popular, and
   then the lightest. So it's the popular endpoints that get mirrored.
5. **Appoint.** Each endpoint's home makes its pinned worker the master, if that holds any of its links,
   and otherwise the holder with the most.
6. **Score.** Mirrors send partial scores to masters, who send new scores back, and to the board.

If a worker falls silent, the board drops it. The others go back to how the last round left them, and
the round starts over. src/fleet.stet follows such a worker until it's freed.

## What's proved, checked and tested

**In short:** single steps are proved, such as that no step of a worker loses or copies a link. No rule is
proved for a whole run, and neither are the scores. Instead, the program checks every round's scores against a
single machine's, and stops if they differ. That the steps add up to a correct run, whatever the network and
the machines do, is only tested. `stet prove` runs the proofs, and `stet test --scripts` runs the tests.

### Proved
Each proof covers what the board or a worker does in one step, going by what it knows, if the step doesn't
stop the program. This is the part that's proved of each rule, numbered as in NOTES.md.

1. **Links.** No step of a worker loses or copies a link, unless it's told to remove or refit it. The board
   applies the last change to each pair. Each try at a round addresses each removal or refit once to the link's
   worker, unless that has been dropped. It hands out every new link and every link of a dropped worker once,
   and no other. A message is kept until it's acknowledged or its step ends, and is read once if it comes twice.
2. **Scores.** A worker counts each of its links once at each end, and addresses the points to the worker that
   it knows as master. The totals are the same however the links are divided.
3. **Placing.** The worker that's chosen for a new link has room, and holds both endpoints if any with room
   does. Each choice allows for the links placed before it.
4. **Masters.** Going by the home's record, the master is the pinned worker if that holds a link. Otherwise
   it's the one with the most, and a tie goes to the lowest number.
5. **The limit.** It leaves room for every link, and placing sends no worker more than it has room for. In
   trimming and shedding, a worker offers no more room than it has, and is sent no more than it offered.
   Evening out leaves nobody above an even share, and a turn at trimming leaves a worker exactly at the limit.
6. **Shedding.** A pass removes at least one mirror for each worker that moves anything, provided that the
   chosen moves are made and that no worker both gives and takes.
7. **Keeping pins.** On the board, only a pin or an unpin changes a pin, and only that endpoint's. Every try
   addresses each changed pin to its endpoint's home, and every pin if the workers have changed.
8. **Pins and scores.** A pin doesn't alter the holders, count of links or total fit that a home gives out.
9. **Line endings.** Nothing is proved of these.
10. **The history of pins.** The list of pins that the homes are to be told, order included, depends only on
    the pins before and after, and not on the lines that made them.

### Checked in every round
The program stops if one of these fails. It's proved that each check is there, but not that it always passes.
- Every score equals that of a single machine, which is never told of pins (rules 2 and 8). It's given the
  same reading of the script, so it can't catch a line that was misread.
- The links that were counted match the record, for each endpoint and in all. A worker is never given a link
  that it has, or told to send, remove or refit one that it hasn't. Every link ends the round on record with a
  worker that hasn't been dropped, and no two report gaining it (rule 1).
- A worker only scores the endpoints that it knows it's master of, and the board never gets two results for
  one (rule 4).
- No worker scores with more links than the limit (rule 5).

### Only tested
- The steps come in the right order, and each calls the right proved code. Messages get through before the
  next step, so what a worker knows of the loads, the room on offer, the pins and who holds what is true.
- A link goes to the worker that was chosen, and workers report the links that they gain. They undo their work
  when a round starts over.
- Trimming is offered enough room and adds few mirrors, and shedding finds moves to make.
- A silent worker is dropped on time, and freed once no packet can reach it. Once links or pins have gone, a
  round asks for about as much memory as if they'd never come.
- The script and options are read correctly, with any line endings (rule 9). The report is right, including
  its masters, marks and traffic, and is the same for the same pins (rule 10).
- The single machine's own scores are right. They're compared with rounds that were worked by hand.

The tests in src/trials/ look inside the workers after every round of generated runs, with loss, repeats,
joins, crashes, stalls, changes and pins. They also fail a worker at each tick of a round. Those in
src/command/ check what the command prints, and the scripts in test/ run it on up to a million links.
