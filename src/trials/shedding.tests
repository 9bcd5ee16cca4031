// Moving links to shed mirrors.
import ../fleet { Outage }
import ../graph { Link }
import ./harness { trial }

test "shedding lowers the mirror count until it settles" {
  var run = trial(4)
  run.generate(150, 40)
  run.round()
  at_first = run.mirrors()
  for _ in 0..8 { run.round() }
  expect run.mirrors() < at_first
  expect run.round().outcome.changes.moved == 0
}

test "a mirror is shed even if there's room for only one link to move" {
  var run = trial(4)
  seekers = [6, 2, 5, 6, 5, 3, 7, 5, 2, 8, 7]
  vacancies = [1, 1, 4, 6, 3, 4, 3, 1, 5, 5, 1]
  for at, seeker in seekers { run.add(Link { seeker, vacancy: vacancies[at], fit: 1 }) }
  expect run.round().outcome.plan.limit == 3 and run.mirrors() == 5

  // Only worker 4 has room, and it's worker 3 that can use it.
  for _ in 0..20 { run.round() }
  expect run.mirrors() == 4 and run.work(3).shard.links.size == 2
}

test "mirrors are shed in a round in which links arrive, a worker joins or one is dropped" {
  var run = trial(4)
  run.generate(150, 40)
  run.round()
  (arrives, joins, crashes) = (each(false, true), each(false, true), each(false, true))
  if arrives { run.generate(20, 40) }
  if joins { run.cluster.join() }
  if crashes {
    run.cluster.schedule(Outage { worker: 2, mishap: :crash, after: 60 })
  }

  expect run.round().outcome.dropped.size == Int(crashes)
  expect run.witness.savings.sum() > 0
}
