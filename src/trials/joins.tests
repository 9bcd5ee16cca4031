// Workers that join.
import ../fleet { Mishap, Outage }
import ../graph { Link }
import ../ledger { Changes }
import ./harness { Few, trial }

test "workers that join are given their share of the links" {
  var run = trial(2, sheds_mirrors: false)
  run.generate(60, 10)
  run.round()
  run.cluster.join()
  run.cluster.join()
  outcome = run.round().outcome
  loads = outcome.plan.members.map(id => run.work(id).shard.links.size)
  expect loads.all(load => outcome.plan.share - 4 < load <= outcome.plan.share)
  expect outcome.changes == Changes { moved: loads[2] + loads[3] }
}

test "no links move for a newcomer that's dropped at once" {
  var run = trial(2, slack: 100, sheds_mirrors: each(false, true))
  for seeker in 0..2 { run.add(Link { seeker, vacancy: 1, fit: 1 }) }
  run.cluster.schedule(Outage { worker: 3, mishap: :stall })
  run.round()
  run.cluster.join()
  outcome = run.round().outcome
  expect outcome.plan.members.value == [1, 2] and run.mirrors() == 0 and outcome.changes.moved == 0
}

test "a newcomer that doesn't last its first round leaves no trace" (
  extra_workers: Few,
  seekers: (Few, Few),
  slack: u8,
  sheds_mirrors: Bool,
  mishap: Mishap,
  after: u8,
) {
  var plain = trial(1 + extra_workers, slack: slack, sheds_mirrors: sheds_mirrors)
  plain.generate(3 * seekers.0, 12)
  plain.round()
  plain.generate(3 * seekers.1, 12)
  var joined = copy plain
  joined.cluster.join()
  joined.cluster.schedule(Outage { worker: 2 + extra_workers, mishap, after })
  if joined.round().outcome.plan.members == plain.round().outcome.plan.members {
    expect joined.cluster.board.ledger == plain.cluster.board.ledger
  }
}

test "a newcomer can take over from the only other worker" {
  var run = trial(1)
  run.generate(10, 4)
  run.round()
  run.cluster.join()
  run.cluster.schedule(Outage { worker: 1, mishap: :crash })
  expect run.round().outcome.changes == Changes { recovered: run.links.size }
}
