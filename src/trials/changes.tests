// Links that are removed or refitted.
import ../fleet { Mishap, Outage }
import ../graph { Link }
import ../ledger { Changes }
import ../network { Faults }
import ../single_machine
import ./harness { Draw, Few, World, trial }

test "the rules hold as links end and change, whatever the network and the machines do" (
  draw: Draw,
  world: World,
  slack: Few,
  sheds_mirrors: Bool,
) {
  var run = world.trial(u16(10 * slack), sheds_mirrors)
  run.add_grid()
  run.round()
  run.play(:changes, draw)
}

test "a revision costs one link entry, and the other links stay where they are" {
  var run = trial(3, slack: 100, sheds_mirrors: false)
  run.generate(30, 8)
  run.round()
  run.amend_where(none, link => link.seeker == 101)
  run.amend_where(1, link => link.seeker == 102)
  round = run.round()
  changes = round.outcome.changes
  expect changes.removed > 0 and changes.refitted > 0 and changes.moved == 0
  expect round.traffic.links == changes.removed + changes.refitted
}

test "a master that loses its last link of an endpoint is replaced" {
  var run = trial(3, slack: 100, sheds_mirrors: false)
  run.generate(30, 8)
  run.round()
  master = run.cluster.board.ledger.results[:vacancy(1)].master
  held = run.work(master).shard.links
  run.amend_where(none, link => link.vacancy == 1 and held.has(link))
  run.round()
  expect run.cluster.board.ledger.results[:vacancy(1)].master != master
  expect not run.holders(:vacancy(1)).has(master)
}

test "room that a removal frees is used in the same round" {
  var run = trial(2, slack: 0, sheds_mirrors: false)
  for id in 1..=4 { run.add(Link { seeker: id, vacancy: id, fit: 5 }) }
  run.round()
  run.amend(2, 2, none)
  run.add(Link { seeker: 5, vacancy: 5, fit: 5 })
  expect run.round().outcome.changes == Changes { placed: 1, removed: 1 }
}

test "changes that cancel out leave no trace, even in the traffic" {
  var plain = trial(3, Faults { loss: 10, repeats: 10 })
  plain.generate(20, 6)
  plain.round()
  var busy = copy plain
  busy.add(Link { seeker: 1, vacancy: 1, fit: 5 })
  for link in plain.links.reversed() {
    busy.amend(link.seeker, link.vacancy, none)
    busy.add(Link { ..link, fit: 1 })
    busy.amend(link.seeker, link.vacancy, link.fit)
  }

  for id in 2..=5 {
    plain.add(Link { seeker: id, vacancy: 1, fit: 7 })
    busy.add(Link { seeker: id, vacancy: 1, fit: 7 })
  }

  busy.amend(1, 1, none)
  expect busy.round() == plain.round()

  // The order of the records decides where these are recovered to.
  plain.cluster.schedule(Outage { worker: 2, mishap: :crash })
  busy.cluster.schedule(Outage { worker: 2, mishap: :crash })
  expect busy.round() == plain.round()
  expect busy.cluster.board.ledger == plain.cluster.board.ledger
}

test "every link can be removed, and linked again" {
  var run = trial(3)
  run.generate(10, 4)
  run.round()
  links = run.links
  run.amend_where(none, _ => true)
  if each(false, true) { run.cluster.join() }
  expect run.round().outcome.plan.limit == 0 and run.scores.is_empty()
  for link in links { run.add(link) }
  run.round()
  expect run.cluster.board.ledger.scores() == single_machine.score_round(links, Map())
}

test "workers that are left far above the limit give up just their excess" {
  var run = trial(8, slack: each(0, 20), sheds_mirrors: false)
  run.generate(100, 20)
  run.round()
  for worker in 3..=8 { run.empty(worker) }
  outcome = run.round().outcome
  expect outcome.changes.moved > run.links.size / 2
  expect [1, 2].all(id => run.work(id).shard.links.size == outcome.plan.limit)
}

test "a worker may crash or stall at any tick of a round in which the limit falls" {
  var run = trial(4, Faults { loss: 10, repeats: 20 }, slack: 0)
  run.generate(12, 4)
  run.round()
  for worker in [3, 4] { run.empty(worker) }
  run.amend_where(7, link => link.vacancy == 1)
  run.amend_where(none, link => link.vacancy == 2)
  run.add(Link { seeker: 1, vacancy: 2, fit: 5 })
  run.expect_recovery_at_every_tick(each(Mishap.all))
  run.round()
  expect run.witness.tasks.count(task => task is :trim(_)) == 2
}
