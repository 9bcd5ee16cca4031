// Workers that crash or stall. cluster.tests has what becomes of one that's dropped.
import ../board { NoWorkers }
import ../cluster { watch_round }
import ../fleet { Mishap, Outage }
import ../network { Faults }
import ./harness { trial }

test "a worker may crash or stall at any tick of a round" {
  var run = trial(3, Faults { loss: 10, repeats: 20 })
  run.generate(10, 4)
  run.round()
  run.cluster.join()
  run.generate(10, 4)
  run.expect_recovery_at_every_tick(each(Mishap.all))
}

test "workers that fall silent together are both dropped, and their numbers aren't reused" {
  var run = trial(4)
  run.generate(20, 6)
  run.round()
  run.cluster.schedule(Outage { worker: 3, mishap: :crash })
  run.cluster.schedule(Outage { worker: 4, mishap: :stall })
  expect run.round().outcome.dropped.map(drop => drop.worker) == [3, 4]
  run.cluster.join()
  expect run.round().outcome.plan.members.value == [1, 2, 5]
}

test "a second failure is noticed on time, although the first starts the round over" {
  var run = trial(4)
  run.generate(30, 10)
  run.cluster.schedule(Outage { worker: 2, mishap: :crash, after: 100 })
  run.cluster.schedule(Outage { worker: 3, mishap: :crash, after: 140 })
  round = run.round()
  [first, second] = round.outcome.dropped else panic("both are dropped")

  // The round was still held up in the same step when the second fell silent.
  expect round.ticks < 2 * 800
  expect second.task == first.task
}

test "an outage that's due after the next round ends falls in a later one" {
  var run = trial(3)
  run.generate(10, 4)
  run.round()
  var undisturbed = copy run
  after = undisturbed.round().ticks + undisturbed.round().ticks + 10
  run.cluster.schedule(Outage { worker: 2, mishap: :crash, after })
  expect run.round().outcome.dropped.is_empty() and run.round().outcome.dropped.is_empty()
  expect run.is_intact()
  expect run.round().outcome.dropped.map(drop => drop.worker) == [2]
}

test "a round's traffic includes a try that was abandoned" {
  var run = trial(3), packets = 0
  run.generate(10, 4)
  run.cluster.schedule(Outage { worker: 2, mishap: :crash, after: 100 })
  round = watch_round(edit run.cluster, (_, _) => packets += 1)
  expect round.outcome.dropped.size == 1 and round.traffic.packets >= packets
}

test "only a dropped worker's links are recovered" {
  var run = trial(3)
  run.generate(30, 8)
  run.round()
  held = run.work(2).shard.links.size
  run.cluster.schedule(Outage { worker: 2, mishap: :crash })
  outcome = run.round().outcome
  expect outcome.plan.members.value == [1, 3] and outcome.changes.recovered == held
}

test "a round can't be scored once every worker is gone" {
  var run = trial(2)
  run.generate(5, 2)
  run.round()
  run.cluster.schedule(Outage { worker: 1, mishap: :crash })
  run.cluster.schedule(Outage { worker: 2, mishap: :stall, after: 20 })
  expect run.round() fails NoWorkers { round: 2 }
}
