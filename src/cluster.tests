import sim
import ./graph { Endpoint, Pair }
import ./ledger
import ./protocol { Entry }
import ./single_machine
import ./trials/harness { Draw, Few, Loss, Step, Trial, World, script, trial }
import ./work { Work }

// These two let the tests in trials/ look inside a cluster.
pub fn watch_round(edit cluster: Cluster, watch: fn(Cluster, Packet)) -> Round {
  cluster.run_watched_round(watch)
}

// Returns none if the worker has crashed, or hasn't begun a round.
pub fn work_of(cluster: Cluster, id: WorkerId) -> read Work? { (try cluster.workers.get(id)).work }

test "the rules hold in every round, whatever the network and the machines do" (
  draw: Draw,
  world: World,
  slack: u8,
) {
  var run = world.trial(slack)
  run.play(:machines, draw)
}

test "the rules hold for a crowd that arrives over several rounds" {
  var run = trial(4)
  for _ in 0..3 {
    run.generate(60, 20)
    run.round()
  }
}

test "shedding lowers the mirror count until it settles" {
  var run = trial(4)
  run.generate(150, 40)
  run.round()
  at_first = run.mirrors()
  for _ in 0..8 { run.round() }
  expect run.mirrors() < at_first
  expect run.round().outcome.changes.moved == 0
}

test "a mirror is shed even if there's room for only one link to move" {
  var run = trial(4)
  seekers = [6, 2, 5, 6, 5, 3, 7, 5, 2, 8, 7]
  vacancies = [1, 1, 4, 6, 3, 4, 3, 1, 5, 5, 1]
  for at, seeker in seekers { run.add(Link { seeker, vacancy: vacancies[at], fit: 1 }) }
  expect run.round().outcome.plan.limit == 3 and run.mirrors() == 5

  // Only worker 4 has room, and it's worker 3 that can use it.
  for _ in 0..20 { run.round() }
  expect run.mirrors() == 4 and run.work(3).shard.links.size == 2
}

test "mirrors are shed in a round in which links arrive, a worker joins or one is dropped" {
  var run = trial(4)
  run.generate(150, 40)
  run.round()
  (arrives, joins, crashes) = (each(false, true), each(false, true), each(false, true))
  if arrives { run.generate(20, 40) }
  if joins { run.cluster.join() }
  if crashes {
    run.cluster.schedule(Outage { worker: 2, mishap: :crash, after: 60 })
  }

  expect run.round().outcome.dropped.size == Int(crashes)
  expect run.witness.savings.sum() > 0
}

test "scoring costs one partial score and one update for each mirror" {
  var run = trial(4)
  run.generate(100, 20)
  run.round()
  traffic = run.round().traffic
  expect run.mirrors() > 0
  expect traffic.partials == run.mirrors() and traffic.updates == run.mirrors()
}

test "a bad network changes the traffic, but not where links and masters are" {
  var calm = trial(4), rough = trial(4, Faults { loss: 30, repeats: 30 })
  for _ in 0..3 {
    calm.generate(30, 10)
    rough.generate(30, 10)
    expect calm.round().traffic.packets < rough.round().traffic.packets
    expect calm.cluster.board.ledger.owners == rough.cluster.board.ledger.owners
    expect calm.cluster.board.ledger.results == rough.cluster.board.ledger.results
  }
}

test "a worker may crash or stall at any tick of a round" {
  var run = trial(3, Faults { loss: 10, repeats: 20 })
  run.generate(10, 4)
  run.round()
  run.cluster.join()
  run.generate(10, 4)
  run.expect_recovery_at_every_tick(each(Mishap.all))
}

test "a stalled worker wakes up and sends stale mail, which changes nothing" {
  var before = trial(3)
  before.generate(10, 4)
  before.round()
  before.generate(10, 4)
  var undisturbed = copy before, entries = List<Entry>()
  for after in 0..undisturbed.round().ticks {
    var stalled = copy before, stale = List<Packet>()
    worker = 1 + after % 3
    stalled.cluster.schedule(Outage { worker, mishap: :stall, after })

    // This one is cut off at the same tick, but never wakes up.
    var crashed = copy stalled
    crashed.cluster.schedule(Outage { worker, mishap: :crash, after })

    // That's long enough to notice the silence, and for the slowest packet to arrive.
    for _ in 0..4 {
      expect stalled.round().outcome.changes == crashed.round().outcome.changes
      expect stalled.cluster.board.ledger == crashed.cluster.board.ledger
      stale += stalled.witness.stale
    }

    // It has answered the board's calls, which went on for as long as it was cut off.
    expect stale.count(packet => packet.body is :busy | :done) > 30
    for packet in stale {
      if packet.body is :batch(batch) { entries += batch.value }
    }
  }

  // Any of these would break a rule if it were read.
  expect entries.any(entry => entry is :link(_))
  expect entries.any(entry => entry is :holding(_, _))
  expect entries.any(entry => entry is :partial(_, _))
  expect entries.any(entry => entry is :score(_, _))
  expect entries.any(entry => entry is :verdict(_, _))
  expect entries.any(entry => entry is :receipt(_))
}

test "packets to and from a stalled worker are held until it's dropped, and then all arrive" {
  var cluster = trial(2).cluster
  cluster.schedule(Outage { worker: 2, mishap: :stall })
  held: List<Packet> = [
    Packet { from: 1, to: 2, step: 0, body: :batch(Frozen.of([:load(6)])) },
    Packet { from: 2, to: 1, step: 0, body: :batch(Frozen.of([:load(7)])) },
  ]

  for packet in held { cluster.deliver(packet) }
  cluster.release_dropped()
  expect cluster.network.wait(1000) is none

  var late = List<Packet>()
  for _ in 0..10 {
    _ = cluster.run_watched_round((seen, packet) => if held.has(packet) {
      expect seen.board.members == [1]
      late.push(packet)
    })
  }

  expect late.sorted_by(packet => packet.from) == held
}

test "a crashed worker is never heard from again" {
  var run = trial(3)
  run.generate(10, 4)
  run.cluster.schedule(Outage { worker: 2, mishap: :crash, after: 30 })
  for _ in 0..4 {
    run.round()
    expect run.witness.stale.is_empty()
  }

  expect run.cluster.board.members == [1, 3]
}

test "workers that fall silent together are both dropped, and their numbers aren't reused" {
  var run = trial(4)
  run.generate(20, 6)
  run.round()
  run.cluster.schedule(Outage { worker: 3, mishap: :crash })
  run.cluster.schedule(Outage { worker: 4, mishap: :stall })
  expect run.round().outcome.dropped.map(drop => drop.worker) == [3, 4]
  run.cluster.join()
  expect run.round().outcome.plan.members.value == [1, 2, 5]
}

test "a second failure is noticed on time, although the first starts the round over" {
  var run = trial(4)
  run.generate(30, 10)
  run.cluster.schedule(Outage { worker: 2, mishap: :crash, after: 100 })
  run.cluster.schedule(Outage { worker: 3, mishap: :crash, after: 140 })
  round = run.round()
  [first, second] = round.outcome.dropped else panic("both are dropped")

  // The round was still held up in the same step when the second fell silent.
  expect round.ticks < 2 * 800
  expect second.task == first.task
}

test "an outage that's due after the next round ends falls in a later one" {
  var run = trial(3)
  run.generate(10, 4)
  run.round()
  var undisturbed = copy run
  after = undisturbed.round().ticks + undisturbed.round().ticks + 10
  run.cluster.schedule(Outage { worker: 2, mishap: :crash, after })
  expect run.round().outcome.dropped.is_empty() and run.round().outcome.dropped.is_empty()
  expect run.is_intact()
  expect run.round().outcome.dropped.map(drop => drop.worker) == [2]
}

test "a round's traffic includes a try that was abandoned" {
  var run = trial(3), packets = 0
  run.generate(10, 4)
  run.cluster.schedule(Outage { worker: 2, mishap: :crash, after: 100 })
  round = run.cluster.run_watched_round((_, _) => packets += 1)
  expect round.outcome.dropped.size == 1 and round.traffic.packets >= packets
}

test "only a dropped worker's links are recovered" {
  var run = trial(3)
  run.generate(30, 8)
  run.round()
  held = run.work(2).shard.links.size
  run.cluster.schedule(Outage { worker: 2, mishap: :crash })
  outcome = run.round().outcome
  expect outcome.plan.members.value == [1, 3] and outcome.changes.recovered == held
}

test "a round can't be scored once every worker is gone" {
  var run = trial(2)
  run.generate(5, 2)
  run.round()
  run.cluster.schedule(Outage { worker: 1, mishap: :crash })
  run.cluster.schedule(Outage { worker: 2, mishap: :stall, after: 20 })
  expect run.round() fails board.NoWorkers { round: 2 }
}

test "workers that join are given their share of the links" {
  var run = trial(2, sheds_mirrors: false)
  run.generate(60, 10)
  run.round()
  run.cluster.join()
  run.cluster.join()
  outcome = run.round().outcome
  loads = outcome.plan.members.map(id => run.work(id).shard.links.size)
  expect loads.all(load => outcome.plan.share - 4 < load <= outcome.plan.share)
  expect outcome.changes == ledger.Changes { moved: loads[2] + loads[3] }
}

test "no links move for a newcomer that's dropped at once" {
  var run = trial(2, slack: 100, sheds_mirrors: each(false, true))
  for seeker in 0..2 { run.add(Link { seeker, vacancy: 1, fit: 1 }) }
  run.cluster.schedule(Outage { worker: 3, mishap: :stall })
  run.round()
  run.cluster.join()
  outcome = run.round().outcome
  expect outcome.plan.members.value == [1, 2] and run.mirrors() == 0 and outcome.changes.moved == 0
}

test "a newcomer that doesn't last its first round leaves no trace" (
  extra_workers: Few,
  seekers: (Few, Few),
  slack: u8,
  sheds_mirrors: Bool,
  mishap: Mishap,
  after: u8,
) {
  var plain = trial(1 + extra_workers, slack: slack, sheds_mirrors: sheds_mirrors)
  plain.generate(3 * seekers.0, 12)
  plain.round()
  plain.generate(3 * seekers.1, 12)
  var joined = copy plain
  joined.cluster.join()
  joined.cluster.schedule(Outage { worker: 2 + extra_workers, mishap, after })
  if joined.round().outcome.plan.members == plain.round().outcome.plan.members {
    expect joined.cluster.board.ledger == plain.cluster.board.ledger
  }
}

test "a newcomer can take over from the only other worker" {
  var run = trial(1)
  run.generate(10, 4)
  run.round()
  run.cluster.join()
  run.cluster.schedule(Outage { worker: 1, mishap: :crash })
  expect run.round().outcome.changes == ledger.Changes { recovered: run.links.size }
}

// With so many, stet reports any large value that's copied for each worker.
test "ten thousand workers can score a link" {
  var cluster = trial(10_000).cluster
  cluster.add_link(Link { seeker: 1, vacancy: 1, fit: 5 })
  for _ in 0..2 {
    expect cluster.run_round().outcome.plan.members.size == 10_000
  }
}

// At this loss, a worker misses all its calls in about one step in a million. With half as many
// calls, it would be one in a thousand, and this run has about ten thousand.
test "healthy workers last a hundred rounds with nearly half of the packets lost" {
  var run = trial(8, Faults { loss: 45 })
  run.generate(6, 4)
  for _ in 0..100 { expect run.round().outcome.dropped.is_empty() }
}

test "the rules hold when a terrible network gets healthy workers dropped" {
  var run = trial(12, Faults { loss: 60, repeats: 30 }), dropped = 0
  for _ in 0..4 {
    run.generate(10, 6)
    dropped += run.round().outcome.dropped.size
  }

  expect dropped > 0
}

test "a revision costs one link entry, and the other links stay where they are" {
  var run = trial(3, slack: 100, sheds_mirrors: false)
  run.generate(30, 8)
  run.round()
  run.amend_where(none, link => link.seeker == 101)
  run.amend_where(1, link => link.seeker == 102)
  round = run.round()
  changes = round.outcome.changes
  expect changes.removed > 0 and changes.refitted > 0 and changes.moved == 0
  expect round.traffic.links == changes.removed + changes.refitted
}

test "a master that loses its last link of an endpoint is replaced" {
  var run = trial(3, slack: 100, sheds_mirrors: false)
  run.generate(30, 8)
  run.round()
  master = run.cluster.board.ledger.results[:vacancy(1)].master
  held = run.work(master).shard.links
  run.amend_where(none, link => link.vacancy == 1 and held.has(link))
  run.round()
  expect run.cluster.board.ledger.results[:vacancy(1)].master != master
  expect not run.holders(:vacancy(1)).has(master)
}

test "room that a removal frees is used in the same round" {
  var run = trial(2, slack: 0, sheds_mirrors: false)
  for id in 1..=4 { run.add(Link { seeker: id, vacancy: id, fit: 5 }) }
  run.round()
  run.amend(2, 2, none)
  run.add(Link { seeker: 5, vacancy: 5, fit: 5 })
  expect run.round().outcome.changes == ledger.Changes { placed: 1, removed: 1 }
}

test "changes that cancel out leave no trace, even in the traffic" {
  var plain = trial(3, Faults { loss: 10, repeats: 10 })
  plain.generate(20, 6)
  plain.round()
  var busy = copy plain
  busy.add(Link { seeker: 1, vacancy: 1, fit: 5 })
  for link in plain.links.reversed() {
    busy.amend(link.seeker, link.vacancy, none)
    busy.add(Link { ..link, fit: 1 })
    busy.amend(link.seeker, link.vacancy, link.fit)
  }

  for id in 2..=5 {
    plain.add(Link { seeker: id, vacancy: 1, fit: 7 })
    busy.add(Link { seeker: id, vacancy: 1, fit: 7 })
  }

  busy.amend(1, 1, none)
  expect busy.round() == plain.round()

  // The order of the records decides where these are recovered to.
  plain.cluster.schedule(Outage { worker: 2, mishap: :crash })
  busy.cluster.schedule(Outage { worker: 2, mishap: :crash })
  expect busy.round() == plain.round()
  expect busy.cluster.board.ledger == plain.cluster.board.ledger
}

test "the rules hold as links end and change, whatever the network and the machines do" (
  draw: Draw,
  world: World,
  slack: Few,
  sheds_mirrors: Bool,
) {
  var run = world.trial(u16(10 * slack), sheds_mirrors)
  run.add_grid()
  run.round()
  run.play(:changes, draw)
}

test "workers that are left far above the limit give up just their excess" {
  var run = trial(8, slack: each(0, 20), sheds_mirrors: false)
  run.generate(100, 20)
  run.round()
  for worker in 3..=8 { run.empty(worker) }
  outcome = run.round().outcome
  expect outcome.changes.moved > run.links.size / 2
  expect [1, 2].all(id => run.work(id).shard.links.size == outcome.plan.limit)
}

test "a worker may crash or stall at any tick of a round in which the limit falls" {
  var run = trial(4, Faults { loss: 10, repeats: 20 }, slack: 0)
  run.generate(12, 4)
  run.round()
  for worker in [3, 4] { run.empty(worker) }
  run.amend_where(7, link => link.vacancy == 1)
  run.amend_where(none, link => link.vacancy == 2)
  run.add(Link { seeker: 1, vacancy: 2, fit: 5 })
  run.expect_recovery_at_every_tick(each(Mishap.all))
  run.round()
  expect run.witness.tasks.count(task => task is :trim(_)) == 2
}

test "every link can be removed, and linked again" {
  var run = trial(3)
  run.generate(10, 4)
  run.round()
  links = run.links
  run.amend_where(none, _ => true)
  if each(false, true) { run.cluster.join() }
  expect run.round().outcome.plan.limit == 0 and run.scores.is_empty()
  for link in links { run.add(link) }
  run.round()
  expect run.cluster.board.ledger.scores() == single_machine.score_round(links, Map())
}

test "the rules hold as pins come and go, whatever the network and the machines do" (
  draw: Draw,
  world: World,
  slack: Few,
  sheds_mirrors: Bool,
) {
  var run = world.trial(u16(10 * slack), sheds_mirrors)
  run.add_grid()
  run.pin_grid()
  run.play(:pins, draw)
}

test "pins change no score, and no link's worker" (
  draw: Draw,
  extra_workers: Few,
  slack: Few,
  sheds_mirrors: Bool,
) {
  var plain = trial(1 + extra_workers, slack: u16(10 * slack), sheds_mirrors: sheds_mirrors)
  plain.add_grid()
  var pinned = copy plain
  pinned.pin_grid()
  for drawn in script(:pins, draw) + [:round] {
    // Pins change the traffic, so only an outage that strikes at once is in the same round of both.
    step = if drawn is :outage(other, mishap, _) { Step.outage(other, mishap, 0) } else { drawn }
    pinned.follow(step)
    if not step.is_pin() { plain.follow(step) }
    expect pinned.cluster.board.ledger.owners == plain.cluster.board.ledger.owners
    expect pinned.cluster.board.ledger.scores() == plain.cluster.board.ledger.scores()
  }
}

test "a worker may crash or stall at any tick of a round in which pins change" {
  var run = trial(4, Faults { loss: 10, repeats: 20 }, slack: 0, sheds_mirrors: false)
  run.generate(16, 4)
  for id in 1..=3 { run.pin(:vacancy(id), 4) }
  run.round()
  run.pin(:vacancy(2), 3)
  run.pin(:vacancy(3), none)
  run.pin(:vacancy(4), 2)
  if each(false, true) { run.cluster.join() }
  run.expect_recovery_at_every_tick(each(Mishap.all))
  run.round()
  expect [1, 2, 4].map(id => run.master(:vacancy(id))) == [4, 3, 2]
}

test "a pin outlasts every home that it's had" {
  var run = trial(2, Faults { loss: 20, repeats: 20 }, slack: 0)
  for seeker in 1..=24 { run.add(Link { seeker, vacancy: 1, fit: 5 }) }
  run.pin(:vacancy(1), 2)
  var homes = Set<WorkerId>()
  for newcomer in 3..=8 {
    run.cluster.join()
    homes.add(run.round().outcome.plan.home(:vacancy(1)))
    expect run.master(:vacancy(1)) == 2
    if newcomer > 4 {
      run.cluster.schedule(Outage { worker: newcomer - 2, mishap: :crash })
    }
  }

  expect homes.size > 2
}

test "a pin that's repeated or taken back leaves no trace, even in the traffic" {
  var plain = trial(3, Faults { loss: 10, repeats: 10 })
  plain.generate(20, 6)
  plain.pin(:vacancy(1), 2)
  plain.round()
  var busy = copy plain
  busy.pin(:vacancy(1), none)
  busy.pin(:vacancy(1), 2)
  busy.pin(:vacancy(1), 2)
  busy.pin(:vacancy(2), 3)
  busy.pin(:vacancy(2), none)
  expect busy.round() == plain.round()
}

test "a pin costs one directory entry, and isn't sent again while the workers stay the same" {
  var run = trial(3)
  run.round()
  run.pin(:vacancy(1), 2)
  expect run.round().traffic.directory == 1
  expect run.round().traffic.directory == 0
  run.pin(:vacancy(1), none)
  expect run.round().traffic.directory == 1
}

test "stalled workers don't pile up in memory" {
  var run = trial(4)
  run.generate(30, 10)
  run.round()
  for worker in 1..=20 {
    run.cluster.join()
    run.cluster.schedule(Outage { worker, mishap: :stall })
    run.round()

    // The latest may still be answering its mail.
    expect run.cluster.workers.all((id, _) => id >= worker)
  }
}

test "dropped workers don't pile up within one round either" {
  var cluster = trial(40, Faults { repeats: each(0, 100) }).cluster
  for worker in 1..=30 {
    cluster.schedule(Outage { worker, mishap: :stall, after: 700 * (worker - 1) })
  }

  round = cluster.run_watched_round((seen, _) => {
    expect seen.workers.size <= seen.board.members.size + 3
  })

  expect round.outcome.dropped.size == 30
}

// Long enough for a held call to arrive, and then the batch, acknowledgment and `done` that follow.
const settling_ticks = 4 * 200

// Watches which workers a cluster has in memory.
type Census {
  mishaps: Map<WorkerId, Mishap> = Map(),
  members: List<WorkerId> = [],
  calm_since: Int = 0,  // No worker has been stalled, dropped or admitted since then.
}

fn Census.watch(edit self, cluster: Cluster, packet: Packet) {
  if packet.to != board_address and @mishaps.get(packet.to) != :crash {
    expect cluster.workers.has(packet.to)
  }

  if cluster.board.members != @members or cluster.stalled.any((_, held) => not held.is_empty()) {
    @members = cluster.board.members
    @calm_since = cluster.network.now
  }
}

// Returns true if it has been calm for long enough that only members should be left.
fn Census.round(edit self, edit cluster: Cluster) -> ignorable Bool {
  _ = cluster.run_watched_round((seen, packet) => @watch(seen, packet))
  is_settled = cluster.network.now - @calm_since > settling_ticks
  if is_settled {
    expect cluster.workers.all((id, _) => cluster.board.members.has(id))
  }

  is_settled
}

// The last is bad enough to get healthy workers dropped.
table Weather | loss: network.Percent {
  calm        | 0
  rough       | 30
  terrible    | 65
}

test "a dropped worker is kept for as long as packets come to it, and then let go" (
  draw: Draw,
  extra_workers: Few,
  weather: Weather,
  repeats: network.Percent,
  seed: u32,
) {
  var run = trial(3 + extra_workers, Faults { loss: weather.loss, repeats }, seed)
  var census = Census {}
  run.add_grid()
  {
    for step in script(:machines, draw) {
      if step is :outage(other, mishap, _) {
        // A script can fail or stall each worker only once.
        if census.mishaps.has(2 + other) { continue }
        census.mishaps[2 + other] = mishap
      }

      if step is :round { census.round(edit run.cluster) } else { run.follow(step) }
    }

    while not census.round(edit run.cluster) {}
  } catch _ {
    expect weather is :terrible
  }
}

// The pins that the lines so far have left.
fn Trial.latest_pins(self) -> Map<Endpoint, WorkerId?> {
  Map.of(@pins, pin => (pin.endpoint, pin.worker))
}

test "only the pins that each round has count, and not the lines that led to them" (
  draw: Draw,
  extra_workers: Few,
  loss: Loss,
  repeats: network.Percent,
  seed: u32,
) {
  var busy = trial(2 + extra_workers, Faults { loss, repeats }, seed)
  busy.add_grid()
  var direct = copy busy
  busy.pin_grid()
  for step in script(:pins, draw) + [:round, :join, :round] {
    if step is :round {
      // This one is told only what has changed, at the last moment and in a random order.
      known = direct.latest_pins()
      var changed =
        busy.latest_pins().filter((end, worker) => known.get(end) != some(worker)).into_list()
      var rng = random.new(seed)
      rng.shuffle(edit changed)
      for (end, worker) in changed { direct.pin(end, worker) }
      expect busy.round() == direct.round()
      expect busy.cluster.board.ledger == direct.cluster.board.ledger
    } else {
      busy.follow(step)
      if not step.is_pin() { direct.follow(step) }
    }
  }
}

// How many bytes a round asks for once things have settled. Unlike its time, that's the same in
// every run.
fn Cluster.cost_of_round(edit self) -> Int {
  for _ in 0..3 { _ = @run_round() }
  sim.bytes_allocated(() => _ = @run_round())
}

test "rounds are cheap again once nearly all the links have gone" {
  var small = trial(4).cluster
  small.add_link(Link { seeker: 1, vacancy: 1, fit: 5 })
  var shrunk = copy small
  for id in 2..=5000 { shrunk.add_link(Link { seeker: id, vacancy: id, fit: 5 }) }
  _ = shrunk.run_round()
  for id in 2..=5000 {
    shrunk.amend(Amendment { pair: Pair { seeker: id, vacancy: id }, fit: none })
  }

  expect shrunk.cost_of_round() < small.cost_of_round() * 5 / 4
}

// A cluster with one link that stays, and a crowd of links and pins that doesn't.
type Venue { cluster: Cluster, links: Int, pins: Int }

fn venue(workers: Int, links: Int, pins: Int) -> Venue {
  var cluster = trial(workers).cluster
  for id in 0..=links {
    cluster.add_link(Link { seeker: id, vacancy: id / 2, fit: 5 })
  }

  for id in 1..=pins { cluster.set_pin(Pin { endpoint: :seeker(id), worker: 1 }) }
  Venue { cluster, links, pins }
}

fn Venue.thin_out(edit self, percent_left: Int) {
  (links, pins) = (@links * percent_left / 100, @pins * percent_left / 100)
  for id in links + 1..=@links {
    @cluster.amend(Amendment { pair: Pair { seeker: id, vacancy: id / 2 }, fit: none })
  }

  for id in pins + 1..=@pins {
    @cluster.set_pin(Pin { endpoint: :seeker(id), worker: none })
  }

  @links = links
  @pins = pins
}

type Ebb = round | join | replace_worker(Mishap) | thin_out(network.Percent)
type Ebbs = List<Ebb> where it.size <= 8

fn Venue.apply(edit self, ebb: Ebb) {
  match ebb {
    :round => _ = @cluster.run_round()
    :join => @cluster.join()
    :replace_worker(mishap) => {
      @cluster.schedule(Outage { worker: @cluster.last_worker, mishap })
      @cluster.join()
    }
    :thin_out(percent_left) => @thin_out(percent_left)
  }
}

test "links and pins that have gone cost later rounds nothing, however they went" (
  ebbs: Ebbs,
  extra_workers: Few,
  has_links: Bool,
  has_pins: Bool,
) {
  var small = venue(1 + extra_workers, 0, 0)
  var shrunk = venue(1 + extra_workers, 2000 * Int(has_links), 2000 * Int(has_pins))
  for ebb in [Ebb.round] + ebbs + [:thin_out(0)] {
    small.apply(ebb)
    shrunk.apply(ebb)
  }

  expect shrunk.cluster.cost_of_round() < small.cluster.cost_of_round() * 5 / 4
}
