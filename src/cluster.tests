import ./generate
import ./graph { Endpoint, Scores }
import ./single_machine
import ./work

// A cluster, with what a single machine would know. Each round is checked against the rules in
// NOTES.md by looking inside the workers, and not by trusting what they report.
type Trial { cluster: Cluster, links: List<Link> = [], scores: Scores = Map() }

fn trial(workers: Int, faults: Faults = Faults {}, seed: Int = 1, slack: u16 = 20) -> Trial {
  Trial { cluster: Cluster(Setup { workers, slack, faults, seed }) }
}

fn Trial.add(edit self, link: Link) {
  if @links.any(known => known.ends() == link.ends()) { return }
  @links.push(link)
  @cluster.add_link(link)
}

fn Trial.generate(edit self, seekers: Int, vacancies: Int) {
  var rng = random.new(@links.size)
  for link in generate.links(edit rng, 100 + @links.size, seekers, vacancies) { @add(link) }
}

fn Trial.work(self, id: WorkerId) -> read work.Work {
  @cluster.workers[id].work else panic("no work")
}

fn Trial.holders(self, endpoint: Endpoint) -> List<WorkerId> {
  @cluster.board.members.filter(id => @work(id).shard.replicas.has(endpoint))
}

fn Trial.mirrors(self) -> Int { @scores.keys().sum(endpoint => @holders(endpoint).size - 1) }

fn Trial.round(edit self) -> ignorable Round {
  round = @cluster.run_round()
  @scores = single_machine.score_round(@links, @scores)
  expect @cluster.board.ledger.scores() == @scores
  @expect_each_link_on_one_worker(round.outcome.plan.limit)
  @expect_one_master_each()
  round
}

fn Trial.expect_each_link_on_one_worker(self, limit: Int) {
  var owners = Map<Link, WorkerId>()
  for id in @cluster.board.members {
    expect @work(id).shard.links.size <= limit
    for link in @work(id).shard.links { expect owners.put(link, id) is none }
  }

  expect Set.of(owners.keys()) == Set.of(@links)
  expect owners == @cluster.board.ledger.owners
}

fn Trial.expect_one_master_each(self) {
  for endpoint, result in @cluster.board.ledger.results {
    holders = @holders(endpoint)
    expect holders.has(result.master) and result.verdict.mirrors == holders.size - 1
    for id in holders {
      expect @work(id).rosters[endpoint].master == result.master
      expect @work(id).shard.replicas[endpoint].score == @scores[endpoint]
    }
  }
}

type Few = Int where 0 <= it <= 4
type Loss = Int where 0 <= it <= 40
type Event = link(Few, Few, graph.Fit) | crowd(Few) | round

test "the rules hold in every round, whatever the network does" (
  events: List<Event>,
  extra_workers: Few,
  slack: u8,
  loss: Loss,
  repeats: network.Percent,
  seed: u32,
) {
  var run = trial(1 + extra_workers, Faults { loss, repeats }, seed, slack)
  for event in events {
    match event {
      :link(seeker, vacancy, fit) => run.add(Link { seeker, vacancy, fit })
      :crowd(seekers) => run.generate(2 * seekers, 6)
      :round => run.round()
    }
  }

  run.round()
}

test "a new link goes to a worker with room that holds both endpoints" {
  var run = trial(4), preferred = 0
  run.generate(40, 10)
  run.round()
  for turn in 0..120 {
    link = Link { seeker: 101 + turn % 40, vacancy: 1 + turn * 7 % 9, fit: 50 }
    if run.links.any(known => known.ends() == link.ends()) { continue }
    both = run.holders(link.ends()[0]).filter(id => run.holders(link.ends()[1]).has(id))
    loads = Map.of(both, id => (id, run.work(id).shard.links.size))
    run.add(link)
    limit = run.round().outcome.plan.limit
    best = both.filter(id => loads[id] < limit)
    if best.is_empty() { continue }
    expect best.has(run.cluster.board.ledger.owners[link])
    preferred += 1
  }

  expect preferred > 30
}

test "scoring costs one partial score and one update for each mirror" {
  var run = trial(4)
  run.generate(100, 20)
  run.round()
  traffic = run.round().traffic
  expect run.mirrors() > 0
  expect traffic.partials == run.mirrors() and traffic.updates == run.mirrors()
}

test "a bad network changes the traffic, but not where links and masters are" {
  var calm = trial(4), rough = trial(4, Faults { loss: 30, repeats: 30 })
  for _ in 0..3 {
    calm.generate(30, 10)
    rough.generate(30, 10)
    expect calm.round().traffic.packets < rough.round().traffic.packets
    expect calm.cluster.board.ledger.owners == rough.cluster.board.ledger.owners
    expect calm.cluster.board.ledger.results == rough.cluster.board.ledger.results
  }
}
