# Mirrors for Popular Jobs

Simulates workers that score a job board's graph of seekers and vacancies. Each link lives on one
worker. An endpoint that's used on several has one master, and mirrors on the rest. The workers place
arriving links, remove and refit them, move them to shed mirrors, and carry on as machines join or fail,
over a network that delays, reorders, loses and repeats packets. The same script and options always give
the same output.

## Running it

    stet build
    tmp/main examples/demo.txt
    tmp/main examples/demo.txt --loss 20 --repeats 10 --keep-mirrors
    printf 'link s1 v1 60\nlink s1 v2 30\nlink s2 v1 40\nround\n' | tmp/main - --workers 2 --all

`--help` lists the options. A script has one command on each line, and `#` starts a comment.

| Command | What happens |
|-|-|
| `link s1 v2 80` | Seeker 1 is linked to vacancy 2, with a fit of 80 (from 1 to 100). |
| `unlink s1 v2` | That link is removed. |
| `refit s1 v2 40` | Its fit becomes 40. |
| `close v2`, `close s1` | Every link of that endpoint is removed. |
| `close s1 to s500` | So is every link of a range of seekers or vacancies, ends included. It has to find at least one. |
| `generate 3000 1500` | 3000 new seekers each make up to 6 links among vacancies 1 to 1500. The lowest numbers are very popular. |
| `pin v1 w2`, `pin s1 w2` | From the next round, w2 is that endpoint's master whenever it holds any of its links. |
| `unpin v1` | Its master is chosen as usual again. Only this or another `pin` ends a pin. |
| `join` | An empty worker joins, with the next number. There are 4 at first, w1 to w4, unless `--workers` says otherwise. |
| `fail w2`, `fail w2 at 150` | The worker crashes, at once or 150 ticks after the next round starts. |
| `stall w2`, `stall w2 at 150` | It's cut off until the board drops it, and then wakes up and carries on. |
| `round`, `round 5` | One round is scored, or five. |

The exit code is 1 if no worker is left, 2 for a bad script or option, and 3 if output was lost.
Only memory limits the numbers of workers and links, and running out of it exits with 102.
Traffic grows at least with the square of the workers. A join makes each tell every other its load, which
for 2000 of them takes 8 million packets and 1 GB.

## Reading the output

    round 4: 4 workers, 11555 links, 4986 endpoints, 2258 mirrors
      dropped  w2 fell silent while placing links, so the round started over
      links    1587 placed, 2103 recovered, 227 moved
      loads    w1=2898 w3=2891 w4=2886 w5=2880 (limit 3466)
      traffic  1150 packets in 1296 ticks, 0 lost, 0 repeated
      entries  8501 link, 20537 directory, 2258 partial, 2258 update, 8903 result
      scores   the same as a single machine's
        v1        1468765  915 links, master w5, 3 mirrors

Links are *placed* when they're new, *recovered* from a dropped worker, or *moved* between workers.
If any link of the round before is gone or has another fit, a line such as `changes  3 removed, 1 refitted`
follows. Only the difference between the two rounds counts.

*Entries* are what the packets carried: links and changes to them, news of who holds what and of pins,
partial scores for masters, updates for mirrors, and results for the board. Each mirror costs one partial and
one update a round, unless they have to be sent again. `--brief` leaves out the `traffic` and `entries` lines,
for comparing runs. The three highest scores are listed, and `--top N` or `--all` lists more.

A master that's the endpoint's pinned worker is shown as `master w2 (pinned)`. A pin never moves a link, and
a master has to hold one. So while the pinned worker has none of the endpoint's links, or has been dropped,
the usual master is shown with no mark.

A score starts at 10000. In each round, an endpoint splits its score among its links in proportion to
their fit, rounding each part down. Its new score is 1500, plus 85% of what its links bring it, rounded
down. Points flow back and forth between seekers and vacancies, so scores swing at first and settle
over a few dozen rounds. An endpoint with no links has no score, and starts again if it returns.

## How a round works

The board calls numbered steps (src/board.stet), and the workers do them (src/work.stet). The messages
are in src/protocol.stet.

1. **Revise.** The board tells each worker which of its links have been removed or refitted. It also
   tells each endpoint's home, a worker chosen by a hash, of any pin that it lacks or that has ended.
2. **Even out or trim.** If a worker has joined, those above an even share give their excess to those
   below. Otherwise any that are above the limit take turns to give just their excess to those with room,
   each time picking the link that adds the fewest mirrors.
3. **Shed.** Half the workers send links to the other half where there's room and that leaves fewer
   mirrors. Then the halves swap.
4. **Place.** Workers take turns to place waves of new and recovered links. Among workers with room, a
   link prefers one that holds both endpoints, then one that holds an endpoint that isn't popular, and
   then the lightest. So it's the popular endpoints that get mirrored.
5. **Appoint.** Each endpoint's home makes its pinned worker the master, if that holds any of its links,
   and otherwise the holder with the most.
6. **Score.** Mirrors send partial scores to masters, who send new scores back, and to the board.

If a worker falls silent, the board drops it. The others go back to how the last round left them, and
the round starts over.

## What's proved, checked and tested

The rules are numbered as in NOTES.md.

**Proved.** Each proof is about one call or one step, and covers the calls that don't stop the program.
That each step of a worker calls the right one of these functions is only tested.

| Rule | What's proved | Where the proof stops |
|-|-|-|
| 1: moves | No step of a worker loses or copies a link. Each one that it had or was sent is afterward with it or in its mail, unless its mail removes that link or replaces it with a refitted one. A worker has a replica of just the endpoints of its links, with the right count and fit. Evening out, trimming and shedding pick only the giver's own links, and none twice. | That a step is given its mail, that its own is sent and gets there, and that the workers undo an abandoned try, are only tested. |
| 1: changes | Before a round, the ledger applies the last word on each pair. It keeps no removed link and no earlier fit. Every other link stays with its worker, or still waits for one, and a pair that's linked again doesn't do both. Each link of the last round that differs makes one revision, which is in the mail of each try's first step, for its worker alone, unless that has been dropped. | That the ledger is told of each change and applies them before each round, and that a script's lines make the right changes, are only tested. So are the counts in the report. |
| 1: recovery | The agenda of each try at a round hands out every new link and every link of a dropped worker once, and no other. The ledger supplies them with the last published scores. A finished round records each link with the worker that reported gaining it, or else where it was. | The order of the steps, and that the workers report what they gained, are only tested, beyond the checks below. |
| 1: mail | A mailbox makes one batch of the mail for each other node, and offers it for sending until it's acknowledged or the step ends. It hands over each batch that it has filed for the previous step once, and forgets it. An acknowledgment names the step of the batch that it's for. A worker does no work for a repeated or stale call, and only says that it's done when no batch is left to send. | That the board waits for every batch before the next step is only tested. |
| 1, 2: scoring | A worker's partial scores have the points and the count of each link that it's given, once at each end. Adding one credits both to its own endpoint, and both totals are the same however the links are divided. A worker mails the points of all its links, once, to the masters that its rosters name. | That its scores and rosters are up to date, that the mail arrives, and the new score are checked in every round. |
| 3 | Going by what it knows, a placer picks a worker with room, and one that holds both endpoints if any with room does. It counts the link in that worker's load and at both endpoints, and changes nothing else. | That it's told the true loads and holders, and that the link then goes where it chose, are only tested. |
| 4 | A roster has exactly the holders, links and fit that its home has on record. Its master has at least one of the links. It's the worker that the home has as pinned, if that's a holder, or else the holder with the most links, and then the lowest number. | That the record is up to date and reaches every holder is only tested. |
| 5 | The limit is an even share plus the slack, and leaves room for every link. A placer sends no worker more than it has room for. A taker offers no more room than it has, and no giver sends it more than it was offered. If all even out from the same loads, each gives just its excess, and nobody ends above an even share. Otherwise each worker that's on record as above the limit has one turn to trim on the agenda, and a turn that finishes leaves it exactly at the limit. | That the loads and offers they go by are the true ones is only tested, as are that a turn is offered enough room and that it adds few mirrors. The limit itself is checked in every round. |
| 6 | Both passes of shedding are on the agenda of every round that has links from an earlier one, unless mirrors are kept. A pass leaves at least one mirror fewer for each worker that moves anything, though they all choose at once, each from its own rosters. | It supposes that listed holders really hold their endpoints, that no link goes to a giver, and that the chosen moves are made. Those are only tested in a whole run, as is that shedding finds any moves at all. |
| 7 | A pin or an unpin changes the board's pin for that endpoint alone, and nothing else that the board does changes any. The first step's mail, in each try, has the latest word for the home of each pin that differs from the board's record of the last round, or of every pin if the members differ. A directory that's told of a pin keeps it as holders come and go. | That the board's record matches what the homes know, and that the mail reaches their directories, are only tested. |
| 8 | A roster's holders, links and fit are those on record, whatever is pinned. | The scores are checked in every round, against a single machine that's never told of pins. |

**Checked in every round,** by stopping the program. Claims keep each check in its function, and don't
show that it always passes.
- Every score equals a single machine's. That version is itself only tested, against rounds worked by hand.
- Only an endpoint's master scores it, and the board never gets two results for it.
- The number of links counted is right for each endpoint and in all.
- A worker is never given a link that it has, or told to send, remove or refit one that it hasn't.
- No worker scores with more links than the limit.
- Every link ends the round on record with a worker that hasn't been dropped, and no two report gaining it.

**Only tested:** the protocol as a whole.
- Generated runs with loss, repeats, joins, crashes, stalls, removals, refits and pins look inside the
  workers for all eight rules. They judge each pass of shedding by itself, and each master, in every round.
- Runs with and without pins put every link on the same worker.
- A worker is failed at each tick of a round, of one in which the limit falls, and of one in which pins
  change. Stalled workers are seen to wake up and send stale links, scores and results, and the outcome is
  the same as if they never had.
- Each link that trimming picks is compared with every other move that it could have made, on small graphs.
- The board's patience is tested to the tick, with several workers falling silent at different times.
- That every worker gets its turn to shed is tested for up to 17 workers.
- Scripts and the report are only tested too.

Four rounds of 3.3 million links on 16 workers, with a join and a crash, took a minute and 2.9 GB.
On a million links, 120,000 lines of changes made no measurable difference. Closing half of the links on
1000 workers, so that many had to trim, added 5 to 8 seconds.
A million pins added about a second and 230 MB to three rounds of a million links.
