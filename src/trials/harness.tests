// Runs a cluster for the tests in this folder and in cluster.tests. Every round is checked against
// the rules in NOTES.md by looking inside the workers, and not by trusting what they report.
import random
import ../board { Outcome }
import ../cluster { Cluster, Round, Setup, watch_round, work_of }
import ../fleet { Mishap, Outage }
import ../generate
import ../graph { Amendment, Endpoint, Fit, Link, Pair, Scores }
import ../layout { Layout, mirrors }
import ../ledger { Changes }
import ../network { Faults, Percent }
import ../pins { Pin }
import ../plan { Members, WorkerId }
import ../planner { Policy }
import ../protocol { Packet, Task, board_address }
import ../single_machine
import ../work { Work }

// A cluster, with what a single machine would know.
pub data Trial {
  cluster: Cluster,
  sheds_mirrors: Bool,
  links: List<Link> = [],
  pins: List<Pin> = [],  // Every pin and unpin so far, in order.
  scores: Scores = Map(),
  witness: Witness = Witness {},  // What it saw of the latest round.
}

// ---- Setting up a round ----

pub fn trial(
  workers: Int,
  faults: Faults = Faults {},
  seed: Int = 1,
  slack: u16 = 20,
  sheds_mirrors: Bool = true,
) -> Trial {
  Trial {
    cluster: Cluster(Setup { workers, policy: Policy { slack, sheds_mirrors }, faults, seed }),
    sheds_mirrors,
  }
}

pub fn Trial.add(edit self, link: Link) {
  if @links.any(known => known.ends() == link.ends()) { return }
  @links.push(link)
  @cluster.add_link(link)
}

pub fn Trial.generate(edit self, seekers: Int, vacancies: Int) {
  var rng = random.new(@links.size)
  for link in generate.links(edit rng, 100 + @links.size, seekers, vacancies) { @add(link) }
}

// Links every other pair of the seekers and vacancies that a Step can name.
pub fn Trial.add_grid(edit self) {
  for at in 0..25 by 2 { @add(Link { seeker: at / 5, vacancy: at % 5, fit: 1 + at }) }
}

// Does nothing unless the pair is linked.
pub fn Trial.amend(edit self, seeker: Int, vacancy: Int, fit: Fit?) {
  pair = Pair { seeker, vacancy }
  at = @links.find_where(known => known.pair() == pair) else return
  if fit is some(latest) { @links[at].fit = latest } else { @links.remove(at) }
  @cluster.amend(Amendment { pair, fit })
}

// Gives the fit to each link that's chosen, or removes it.
pub fn Trial.amend_where(edit self, fit: Fit?, is_chosen: fn(Link) -> Bool) {
  for link in @links.filter(is_chosen) { @amend(link.seeker, link.vacancy, fit) }
}

// Removes every link that the last round left on a worker.
pub fn Trial.empty(edit self, worker: WorkerId) {
  owners = @cluster.board.ledger.owners
  @amend_where(none, link => owners.get(link) == worker)
}

pub fn Trial.pin(edit self, endpoint: Endpoint, worker: WorkerId?) {
  @pins.push(Pin { endpoint, worker })
  @cluster.set_pin(Pin { endpoint, worker })
}

// Pins each vacancy of the grid to a different worker.
pub fn Trial.pin_grid(edit self) {
  for id in 0..5 { @pin(:vacancy(id), 1 + id) }
}

// ---- Looking inside ----

pub fn Trial.work(self, id: WorkerId) -> read Work { work_of(@cluster, id) else panic("no work") }

// A worker can crash too late in a round for the board to notice. Its memory is gone then.
pub fn Trial.is_intact(self) -> Bool {
  @cluster.board.members.all(id => work_of(@cluster, id) is not none)
}

pub fn Trial.holders(self, endpoint: Endpoint) -> List<WorkerId> {
  @cluster.board.members.filter(id => @work(id).shard.replicas.has(endpoint))
}

pub fn Trial.master(self, endpoint: Endpoint) -> WorkerId {
  @cluster.board.ledger.results[endpoint].master
}

pub fn Trial.mirrors(self) -> Int { @scores.keys().sum(endpoint => @holders(endpoint).size - 1) }

fn Trial.mirrors_reported(self) -> Int {
  @cluster.board.ledger.results.values().sum(result => result.verdict.mirrors)
}

// ---- Running a round ----

// How the last round left things.
data Before {
  members: Frozen<Members>?,  // This is none before the first round.
  mirrors: Int,
  links: Map<Pair, (Link, WorkerId)>,
}

fn Trial.before(self) -> Before {
  owners = @cluster.board.ledger.owners
  Before {
    members: @cluster.board.outcome?.plan.members,
    mirrors: @mirrors_reported(),
    links: Map.of_pairs(owners.map((link, id) => (link.pair(), (link, id)))),
  }
}

// How many of the links were in the last round too.
fn Trial.links_kept(self, before: Before) -> Int {
  @links.count(link => before.links.has(link.pair()))
}

pub fn Trial.round(edit self) -> ignorable Round {
  before = @before()
  var witness = Witness { step: @witness.step }
  round = watch_round(edit @cluster, (cluster, packet) => witness.watch(cluster, packet))
  @witness = witness
  @scores = single_machine.score_round(@links, @scores)
  @expect_rules(before, round.outcome)
  round
}

// For each tick of the next round, fails one of workers 1 to 4 at that tick, in a copy of the
// trial. Just that worker is dropped, in that round or the one after.
pub fn Trial.expect_recovery_at_every_tick(self, mishap: Mishap) {
  var undisturbed = copy self
  for after in 0..=undisturbed.round().ticks {
    var run = copy self
    worker = 1 + after % 4
    run.cluster.schedule(Outage { worker, mishap, after })
    dropped = run.round().outcome.dropped + run.round().outcome.dropped
    expect dropped.map(drop => drop.worker) == [worker]
    expect run.is_intact()
  }
}

// ---- The rules ----

fn Trial.expect_rules(self, before: Before, outcome: Outcome) {
  @expect_single_machine_scores()
  @expect_new_links_join_their_endpoints(before, outcome.plan.limit)
  @expect_masters_follow_pins()
  @expect_only_the_excess_moves(before, outcome)
  @expect_each_pass_sheds_mirrors(before)
  @expect_quiet_round_sheds_mirrors(before, outcome)
  @expect_changes_are_reported(before, outcome)

  // These look inside every member.
  if @is_intact() {
    @expect_each_link_on_one_worker()
    @expect_mirrors_have_the_scores()
    @expect_one_master_each()
    @expect_loads_within(outcome.plan.limit)
  }
}

// Rule 1.
fn Trial.expect_each_link_on_one_worker(self) {
  owners = layout_of(@cluster) else panic("the cluster is intact")
  expect Set.of(owners.keys()) == Set.of(@links)
  expect owners == @cluster.board.ledger.owners
}

// Rules 2 and 8, since the single machine is never told of pins.
fn Trial.expect_single_machine_scores(self) { expect @cluster.board.ledger.scores() == @scores }

// Rule 2, for the copies that the next round starts from.
fn Trial.expect_mirrors_have_the_scores(self) {
  for endpoint, score in @scores {
    for id in @holders(endpoint) { expect @work(id).shard.replicas[endpoint].score == score }
  }
}

// Rule 3. Nothing moves after the new links are placed, so each one found the earlier ones where
// they are now.
fn Trial.expect_new_links_join_their_endpoints(self, before: Before, limit: Int) {
  var loads = Map.of(@cluster.board.members, id => (id, 0)), held = Set<(WorkerId, Endpoint)>()
  for link in @links.sorted_by(link => not before.links.has(link.pair())) {
    owner = @cluster.board.ledger.owners[link]
    best =
      loads.keys().filter(id => loads[id] < limit and link.ends().all(end => held.has((id, end))))
    if not before.links.has(link.pair()) { expect best.is_empty() or best.has(owner) }
    loads[owner] += 1
    for end in link.ends() { held.add((owner, end)) }
  }
}

// Rule 4. Every holder knows the same master, and nobody else knows of any.
fn Trial.expect_one_master_each(self) {
  for endpoint, result in @cluster.board.ledger.results {
    holders = @holders(endpoint)
    expect holders.has(result.master) and result.verdict.mirrors == holders.size - 1
    for id in holders { expect @work(id).rosters[endpoint].master == result.master }
  }

  for id in @cluster.board.members {
    expect Set.of(@work(id).rosters.keys()) == Set.of(@work(id).shard.replicas.keys())
  }
}

// Rules 4 and 7. The master is the worker of the latest pin if that has a link, or else the one
// with the most.
fn Trial.expect_masters_follow_pins(self) {
  var owners = Map<Endpoint, List<WorkerId>>()
  for link, id in @cluster.board.ledger.owners {
    for end in link.ends() { owners.get_or_insert(end, []).push(id) }
  }

  for end, ids in owners {
    if @pins.last_where(pin => pin.endpoint == end)?.worker is some(pinned) and ids.has(pinned) {
      expect @master(end) == pinned
    } else {
      expect @master(end)
        == @cluster.board.members.min_by(id => (-ids.count(other => other == id), id))
    }
  }
}

// Rule 5.
fn Trial.expect_loads_within(self, limit: Int) {
  for id in @cluster.board.members { expect @work(id).shard.links.size <= limit }
}

// Rule 5. With no shedding and no newcomer, a link only moves to bring its worker down to the
// limit.
fn Trial.expect_only_the_excess_moves(self, before: Before, outcome: Outcome) {
  plan = outcome.plan
  if @sheds_mirrors or plan.members.any(id => before.members?.has(id) != true) { return }
  owners = @links.filter_map(link => before.links.get(link.pair())?.1)
  excess = plan.members.sum(id => max(owners.count(owner => owner == id) - plan.limit, 0))
  expect outcome.changes.moved == excess
}

// Rule 6. Both passes are made, and judged by the witness, in every round that has links from an
// earlier one.
fn Trial.expect_each_pass_sheds_mirrors(self, before: Before) {
  expect @witness.savings.size == if @sheds_mirrors and @links_kept(before) > 0 { 2 } else { 0 }
}

// Rule 6. With the same workers and pairs, only shedding moves links. So if any has moved, there
// are fewer mirrors.
fn Trial.expect_quiet_round_sheds_mirrors(self, before: Before, outcome: Outcome) {
  has_same_pairs = before.links.size == @links_kept(before) == @links.size
  if has_same_pairs and before.members == outcome.plan.members {
    expect @mirrors_reported() <= before.mirrors - min(outcome.changes.moved, 1)
  }
}

// The report counts the differences from the last round.
fn Trial.expect_changes_are_reported(self, before: Before, outcome: Outcome) {
  var expected = Changes { removed: before.links.size }
  for link in @links {
    (was, owner) = before.links.get(link.pair()) else {
      expected.placed += 1
      continue
    }

    expected.removed -= 1
    if was.fit != link.fit { expected.refitted += 1 }
    if not outcome.plan.members.has(owner) {
      expected.recovered += 1
    } else if @cluster.board.ledger.owners[link] != owner {
      expected.moved += 1
    }
  }

  expect outcome.changes == expected
}

// ---- Watching the steps of a round ----

// Looks at the workers between the steps of a round. So it sees what shedding did by itself, even
// if links also arrive, are evened out or are recovered in that round.
pub data Witness {
  step: Int = 0,
  tasks: List<Task> = [],  // The steps of the latest try at the round.
  before_pass: Layout? = none,
  stale: List<Packet> = [],  // What has come from workers that were already dropped.
  savings: List<Int> = [],   // How many mirrors each pass of that try has shed.
}

fn Witness.watch(edit self, cluster: Cluster, packet: Packet) {
  if packet.from != board_address and not cluster.board.members.has(packet.from) {
    @stale.push(packet)
  }

  // When a step's first `go` arrives, every worker has done the last step and none has begun this.
  :go(task) = packet.body else return
  if packet.step <= @step { return }
  @step = packet.step
  if task is :begin(_) { self = Witness { step: @step, stale: @stale } }

  // Links that are sent in one step have been stored by the end of the next.
  if @tasks.last_items(2) is [:shed, _] { @judge_pass(cluster) }
  if task is :shed { @before_pass = layout_of(cluster) }
  @tasks.push(task)
}

fn Witness.judge_pass(edit self, cluster: Cluster) {
  before = @before_pass.take() else return
  after = layout_of(cluster) else return
  expect Set.of(after.keys()) == Set.of(before.keys())
  saving = mirrors(before) - mirrors(after)
  expect after == before or saving > 0
  @savings.push(saving)
}

// Returns none if a worker has crashed, since its memory is gone.
fn layout_of(cluster: Cluster) -> Layout? {
  var layout: Layout = Map()
  for id in cluster.board.members {
    for link in try work_of(cluster, id)?.shard.links { expect layout.put(link, id) is none }
  }

  layout
}

// ---- Drawn scripts ----

pub type Few = Int where 0 <= it <= 4
pub type Loss = Int where 0 <= it <= 40

// One step of a drawn script.
pub type Step =
  | link(Few, Few, Fit)
  | crowd(Few)
  | join
  | outage(Few, Mishap, u8)  // Worker 1 is spared, so that there's always one left.
  | round
  | amend(Few, Few, Fit?)
  | amend_vacancy(Few, Fit?)
  | empty_worker(Few)
  | pin_seeker(Few, Few?)  // A pin is to worker 1 to 5, whether or not that's a member.
  | pin_vacancy(Few, Few?)

pub fn Step.is_pin(self) -> Bool { self is :pin_seeker(_, _) | :pin_vacancy(_, _) }

pub fn Trial.follow(edit self, step: Step) {
  match step {
    :link(seeker, vacancy, fit) => @add(Link { seeker, vacancy, fit })
    :crowd(seekers) => @generate(2 * seekers, 6)
    :join => @cluster.join()
    :outage(other, mishap, after) => @cluster.schedule(Outage { worker: 2 + other, mishap, after })
    :round => @round()
    :amend(seeker, vacancy, fit) => @amend(seeker, vacancy, fit)
    :amend_vacancy(vacancy, fit) => @amend_where(fit, link => link.vacancy == vacancy)
    :empty_worker(other) => @empty(1 + other)
    :pin_seeker(id, other) => @pin(:seeker(id), other.map(number => 1 + number))
    :pin_vacancy(id, other) => @pin(:vacancy(id), other.map(number => 1 + number))
  }
}

// What a drawn script is mostly about.
pub type Topic = machines | changes | pins

// Every kind of step is drawn about equally often, which would bury a few changes or pins under
// crowds and joins. So a script keeps just one in this many of a kind, or none at all.
table rarity(topic: Topic, step: Step) -> Int? {
  :pins     | :pin_seeker(_, _) or :pin_vacancy(_, _) or :round => 1
  :pins     | :amend(_, _, _) or :amend_vacancy(_, _) or :empty_worker(_) => 4
  :pins     | _                                       => 20
  _         | :pin_seeker(_, _) or :pin_vacancy(_, _) => none
  :changes  | :amend(_, _, _) or :amend_vacancy(_, _) or :empty_worker(_) => 1
  :changes  | _                                       => 5
  :machines | :amend(_, _, _) or :amend_vacancy(_, _) or :empty_worker(_) => none
  :machines | _                                       => 1
}

// Five lists make up for the steps that aren't kept. In a record, they'd be drawn far shorter.
pub type Draw = [List<Step>; 5]

pub fn script(topic: Topic, draw: Draw) -> List<Step> {
  var kept = List<Step>()
  for at, step in draw.flat_map(list => list) {
    if rarity(topic, step) is some(period) and at % period == 0 { kept.push(step) }
  }

  kept
}

// The drawn workers and network that a script runs on.
pub data World { extra_workers: Few, loss: Loss, repeats: Percent, seed: u32 }

pub fn World.trial(self, slack: u16, sheds_mirrors: Bool = true) -> Trial {
  faults = Faults { loss: @loss, repeats: @repeats }
  trial(1 + @extra_workers, faults, @seed, slack, sheds_mirrors)
}

// Each topic has a test of its own that calls this. Stet draws more scripts for a quick test than
// for a slow one, so in a single test the crowds would use up the other topics' time.
pub fn Trial.play(edit self, topic: Topic, draw: Draw) {
  for step in script(topic, draw) + [:round] { @follow(step) }
}
