// What becomes of a worker that crashes or stalls. The other tests of whole runs are in trials/.
import ./fleet { Mishap }
import ./plan { WorkerId }
import ./protocol { Entry }
import ./trials/harness { Draw, Few, script, trial }
import ./work { Work }

// These two let the tests in trials/ look inside a cluster.
pub fn watch_round(edit cluster: Cluster, watch: fn(Cluster, Packet)) -> Round {
  cluster.run_watched_round(watch)
}

// Returns none if the worker has crashed, or hasn't begun a round.
pub fn work_of(cluster: Cluster, id: WorkerId) -> read Work? {
  (try cluster.fleet.workers.get(id)).work
}

test "a crashed worker is never heard from again" {
  var run = trial(3)
  run.generate(10, 4)
  run.cluster.schedule(Outage { worker: 2, mishap: :crash, after: 30 })
  for _ in 0..4 {
    run.round()
    expect run.witness.stale.is_empty()
  }

  expect run.cluster.board.members == [1, 3]
}

test "packets to and from a stalled worker are held until it's dropped, and then all arrive" {
  var cluster = trial(2).cluster
  cluster.schedule(Outage { worker: 2, mishap: :stall })
  held: List<Packet> = [
    Packet { from: 1, to: 2, step: 0, body: :batch(Frozen.of([:load(6)])) },
    Packet { from: 2, to: 1, step: 0, body: :batch(Frozen.of([:load(7)])) },
  ]

  for packet in held { cluster.deliver(packet) }
  cluster.fleet.wake_all_but(cluster.board.members, edit cluster.network)
  expect cluster.network.wait(1000) is none

  var late = List<Packet>()
  for _ in 0..10 {
    _ = cluster.run_watched_round((seen, packet) => if held.has(packet) {
      expect seen.board.members == [1]
      late.push(packet)
    })
  }

  expect late.sorted_by(packet => packet.from) == held
}

test "a stalled worker wakes up and sends stale mail, which changes nothing" {
  var before = trial(3)
  before.generate(10, 4)
  before.round()
  before.generate(10, 4)
  var undisturbed = copy before, entries = List<Entry>()
  for after in 0..undisturbed.round().ticks {
    var stalled = copy before, stale = List<Packet>()
    worker = 1 + after % 3
    stalled.cluster.schedule(Outage { worker, mishap: :stall, after })

    // This one is cut off at the same tick, but never wakes up.
    var crashed = copy stalled
    crashed.cluster.schedule(Outage { worker, mishap: :crash, after })

    // That's long enough to notice the silence, and for the slowest packet to arrive.
    for _ in 0..4 {
      expect stalled.round().outcome.changes == crashed.round().outcome.changes
      expect stalled.cluster.board.ledger == crashed.cluster.board.ledger
      stale += stalled.witness.stale
    }

    // It has answered the board's calls, which went on for as long as it was cut off.
    expect stale.count(packet => packet.body is :busy | :done) > 30
    for packet in stale {
      if packet.body is :batch(batch) { entries += batch.value }
    }
  }

  // Any of these would break a rule if it were read.
  expect entries.any(entry => entry is :link(_))
  expect entries.any(entry => entry is :holding(_, _))
  expect entries.any(entry => entry is :partial(_, _))
  expect entries.any(entry => entry is :score(_, _))
  expect entries.any(entry => entry is :verdict(_, _))
  expect entries.any(entry => entry is :receipt(_))
}

test "stalled workers don't pile up in memory" {
  var run = trial(4)
  run.generate(30, 10)
  run.round()
  for worker in 1..=20 {
    run.cluster.join()
    run.cluster.schedule(Outage { worker, mishap: :stall })
    run.round()

    // The latest may still be answering its mail.
    expect run.cluster.fleet.workers.all((id, _) => id >= worker)
  }
}

test "dropped workers don't pile up within one round either" {
  var cluster = trial(40, Faults { repeats: each(0, 100) }).cluster
  for worker in 1..=30 {
    cluster.schedule(Outage { worker, mishap: :stall, after: 700 * (worker - 1) })
  }

  round = cluster.run_watched_round((seen, _) => {
    expect seen.fleet.workers.size <= seen.board.members.size + 3
  })

  expect round.outcome.dropped.size == 30
}

// Long enough for a held call to arrive, and then the batch, acknowledgment and `done` that follow.
const settling_ticks = 4 * 200

// Watches which workers a cluster has in memory.
type Census {
  mishaps: Map<WorkerId, Mishap> = Map(),
  members: List<WorkerId> = [],
  calm_since: Int = 0,  // No worker has been stalled, dropped or admitted since then.
}

fn Census.watch(edit self, cluster: Cluster, packet: Packet) {
  if packet.to != board_address and @mishaps.get(packet.to) != :crash {
    expect cluster.fleet.workers.has(packet.to)
  }

  if cluster.board.members != @members
      or cluster.fleet.stalled.any((_, held) => not held.is_empty()) {
    @members = cluster.board.members
    @calm_since = cluster.network.now
  }
}

// Returns true if it has been calm for long enough that only members should be left.
fn Census.round(edit self, edit cluster: Cluster) -> ignorable Bool {
  _ = cluster.run_watched_round((seen, packet) => @watch(seen, packet))
  is_settled = cluster.network.now - @calm_since > settling_ticks
  if is_settled {
    expect cluster.fleet.workers.all((id, _) => cluster.board.members.has(id))
  }

  is_settled
}

// The last is bad enough to get healthy workers dropped.
table Weather | loss: network.Percent {
  calm        | 0
  rough       | 30
  terrible    | 65
}

test "a dropped worker is kept for as long as packets come to it, and then let go" (
  draw: Draw,
  extra_workers: Few,
  weather: Weather,
  repeats: network.Percent,
  seed: u32,
) {
  var run = trial(3 + extra_workers, Faults { loss: weather.loss, repeats }, seed)
  var census = Census {}
  run.add_grid()
  {
    for step in script(:machines, draw) {
      if step is :outage(other, mishap, _) {
        // A script can fail or stall each worker only once.
        if census.mishaps.has(2 + other) { continue }
        census.mishaps[2 + other] = mishap
      }

      if step is :round { census.round(edit run.cluster) } else { run.follow(step) }
    }

    while not census.round(edit run.cluster) {}
  } catch _ {
    expect weather is :terrible
  }
}
