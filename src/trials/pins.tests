// Pinned masters.
import random
import ../fleet { Mishap, Outage }
import ../graph { Endpoint, Link }
import ../network { Faults, Percent }
import ../plan { WorkerId }
import ./harness { Draw, Few, Loss, Step, Trial, World, script, trial }

test "the rules hold as pins come and go, whatever the network and the machines do" (
  draw: Draw,
  world: World,
  slack: Few,
  sheds_mirrors: Bool,
) {
  var run = world.trial(u16(10 * slack), sheds_mirrors)
  run.add_grid()
  run.pin_grid()
  run.play(:pins, draw)
}

test "pins change no score, and no link's worker" (
  draw: Draw,
  extra_workers: Few,
  slack: Few,
  sheds_mirrors: Bool,
) {
  var plain = trial(1 + extra_workers, slack: u16(10 * slack), sheds_mirrors: sheds_mirrors)
  plain.add_grid()
  var pinned = copy plain
  pinned.pin_grid()
  for drawn in script(:pins, draw) + [:round] {
    // Pins change the traffic, so only an outage that strikes at once is in the same round of both.
    step = if drawn is :outage(other, mishap, _) { Step.outage(other, mishap, 0) } else { drawn }
    pinned.follow(step)
    if not step.is_pin() { plain.follow(step) }
    expect pinned.cluster.board.ledger.owners == plain.cluster.board.ledger.owners
    expect pinned.cluster.board.ledger.scores() == plain.cluster.board.ledger.scores()
  }
}

test "a pin outlasts every home that it's had" {
  var run = trial(2, Faults { loss: 20, repeats: 20 }, slack: 0)
  for seeker in 1..=24 { run.add(Link { seeker, vacancy: 1, fit: 5 }) }
  run.pin(:vacancy(1), 2)
  var homes = Set<WorkerId>()
  for newcomer in 3..=8 {
    run.cluster.join()
    homes.add(run.round().outcome.plan.home(:vacancy(1)))
    expect run.master(:vacancy(1)) == 2
    if newcomer > 4 {
      run.cluster.schedule(Outage { worker: newcomer - 2, mishap: :crash })
    }
  }

  expect homes.size > 2
}

test "a worker may crash or stall at any tick of a round in which pins change" {
  var run = trial(4, Faults { loss: 10, repeats: 20 }, slack: 0, sheds_mirrors: false)
  run.generate(16, 4)
  for id in 1..=3 { run.pin(:vacancy(id), 4) }
  run.round()
  run.pin(:vacancy(2), 3)
  run.pin(:vacancy(3), none)
  run.pin(:vacancy(4), 2)
  if each(false, true) { run.cluster.join() }
  run.expect_recovery_at_every_tick(each(Mishap.all))
  run.round()
  expect [1, 2, 4].map(id => run.master(:vacancy(id))) == [4, 3, 2]
}

test "a pin costs one directory entry, and isn't sent again while the workers stay the same" {
  var run = trial(3)
  run.round()
  run.pin(:vacancy(1), 2)
  expect run.round().traffic.directory == 1
  expect run.round().traffic.directory == 0
  run.pin(:vacancy(1), none)
  expect run.round().traffic.directory == 1
}

test "a pin that's repeated or taken back leaves no trace, even in the traffic" {
  var plain = trial(3, Faults { loss: 10, repeats: 10 })
  plain.generate(20, 6)
  plain.pin(:vacancy(1), 2)
  plain.round()
  var busy = copy plain
  busy.pin(:vacancy(1), none)
  busy.pin(:vacancy(1), 2)
  busy.pin(:vacancy(1), 2)
  busy.pin(:vacancy(2), 3)
  busy.pin(:vacancy(2), none)
  expect busy.round() == plain.round()
}

// The pins that the lines so far have left.
fn Trial.latest_pins(self) -> Map<Endpoint, WorkerId?> {
  Map.of(@pins, pin => (pin.endpoint, pin.worker))
}

test "only the pins that each round has count, and not the lines that led to them" (
  draw: Draw,
  extra_workers: Few,
  loss: Loss,
  repeats: Percent,
  seed: u32,
) {
  var busy = trial(2 + extra_workers, Faults { loss, repeats }, seed)
  busy.add_grid()
  var direct = copy busy
  busy.pin_grid()
  for step in script(:pins, draw) + [:round, :join, :round] {
    if step is :round {
      // This one is told only what has changed, at the last moment and in a random order.
      known = direct.latest_pins()
      var changed =
        busy.latest_pins().filter((end, worker) => known.get(end) != some(worker)).into_list()
      var rng = random.new(seed)
      rng.shuffle(edit changed)
      for (end, worker) in changed { direct.pin(end, worker) }
      expect busy.round() == direct.round()
      expect busy.cluster.board.ledger == direct.cluster.board.ledger
    } else {
      busy.follow(step)
      if not step.is_pin() { direct.follow(step) }
    }
  }
}
