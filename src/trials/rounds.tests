// Ordinary rounds, on clusters of any size and on any network.
import ../graph { Link }
import ../network { Faults }
import ./harness { Draw, World, trial }

test "the rules hold in every round, whatever the network and the machines do" (
  draw: Draw,
  world: World,
  slack: u8,
) {
  var run = world.trial(slack)
  run.play(:machines, draw)
}

test "the rules hold for a crowd that arrives over several rounds" {
  var run = trial(4)
  for _ in 0..3 {
    run.generate(60, 20)
    run.round()
  }
}

// With so many, stet reports any large value that's copied for each worker.
test "ten thousand workers can score a link" {
  var cluster = trial(10_000).cluster
  cluster.add_link(Link { seeker: 1, vacancy: 1, fit: 5 })
  for _ in 0..2 {
    expect cluster.run_round().outcome.plan.members.size == 10_000
  }
}

test "scoring costs one partial score and one update for each mirror" {
  var run = trial(4)
  run.generate(100, 20)
  run.round()
  traffic = run.round().traffic
  expect run.mirrors() > 0
  expect traffic.partials == run.mirrors() and traffic.updates == run.mirrors()
}

test "a bad network changes the traffic, but not where links and masters are" {
  var calm = trial(4), rough = trial(4, Faults { loss: 30, repeats: 30 })
  for _ in 0..3 {
    calm.generate(30, 10)
    rough.generate(30, 10)
    expect calm.round().traffic.packets < rough.round().traffic.packets
    expect calm.cluster.board.ledger.owners == rough.cluster.board.ledger.owners
    expect calm.cluster.board.ledger.results == rough.cluster.board.ledger.results
  }
}

// At this loss, a worker misses all its calls in about one step in a million. With half as many
// calls, it would be one in a thousand, and this run has about ten thousand.
test "healthy workers last a hundred rounds with nearly half of the packets lost" {
  var run = trial(8, Faults { loss: 45 })
  run.generate(6, 4)
  for _ in 0..100 { expect run.round().outcome.dropped.is_empty() }
}

test "the rules hold when a terrible network gets healthy workers dropped" {
  var run = trial(12, Faults { loss: 60, repeats: 30 }), dropped = 0
  for _ in 0..4 {
    run.generate(10, 6)
    dropped += run.round().outcome.dropped.size
  }

  expect dropped > 0
}
