// The job board, which calls the steps of each round and publishes its scores. It doesn't decide
// where a link goes, who is a master or what a score is.
import ./graph { Amendment, Endpoint, Link }
import ./ledger { Changes, Ledger, Reports }
import ./mailbox { Mail, Mailbox }
import ./network
import ./pins { Pin, Pinned }
import ./plan { Plan, WorkerId }
import ./protocol { Entry, Packet, Task, board_address }
import ./shard { Parcel }
import ./shedding { Pass }

// Long enough for a `go`, a batch, its acknowledgment and a `done`.
const retry_interval = 4 * network.max_delay

// A worker is dropped once it has been silent for this many ticks of a round.
const patience = 40 * retry_interval

pub data Policy { slack: u16, sheds_mirrors: Bool }

pub data NoWorkers { round: Int }

// A worker that was dropped, the task at which it fell silent, and the last step that it was called
// to.
pub data Dropped { worker: WorkerId, task: Task, last_step: Int }

// What the board does when its deadline passes: the packets to send, and whom it has just dropped.
pub data Decision { packets: List<Packet>, dropped: List<Dropped> = [] }

// When a worker was last heard from, and the first step that it has been called to since.
data Silence { since: Int, task: Task? = none }

// A step, and what the board itself sends in it.
data Order { task: Task, mail: Mail = Mail() }

// One try at a round. If a worker is dropped, the round starts over without it.
type Attempt {
  plan: Plan,
  orders: Deque<Order>,  // The first is the current step.
  waiting_for: Set<WorkerId> = Set(),
  reports: Reports = Reports(),
}

// The pins that the last finished round left in the directory, and the members that it had.
data Told { pins: Pinned = Map(), members: List<WorkerId> = [] }

pub data Outcome { plan: Plan, changes: Changes, dropped: List<Dropped> }

pub type Board {
  policy: Policy,
  pub readonly members: List<WorkerId>,
  pub readonly ledger: Ledger = Ledger(),
  pub readonly pins: Pinned = Map(),
  pub readonly deadline: Int = 0,         // When to call `time_out`.
  pub readonly outcome: Outcome? = none,  // This is none until the latest round has finished.
  round: Int = 0,
  told: Told = Told {},
  newcomers: Set<WorkerId> = Set(),          // The members that haven't finished a round yet.
  silences: Map<WorkerId, Silence> = Map(),  // One for each member. They outlast an attempt.
  dropped_this_round: List<Dropped> = [],
  mailbox: Mailbox = Mailbox(board_address),
  attempt: Attempt? = none,
}
  // No packet, round, failure, join or change to the links adds a pin, alters one or ends one.
  claim every method except [set_pin] { @pins.entry_list() == (old @pins).entry_list() }

pub fn Board.new(take members: List<WorkerId>, policy: Policy) -> Board {
  Board { members, policy }
}

// The number of the latest step.
pub fn Board.step(self) -> Int { @mailbox.step }

pub fn Board.add_link(edit self, link: Link) {
  require @attempt is none

  @ledger.add(link)
}

pub fn Board.amend(edit self, amendment: Amendment) {
  require @attempt is none

  @ledger.amend(amendment)
}

pub fn Board.set_pin(edit self, pin: Pin) {
  require @attempt is none

  // Only that endpoint's pin changes, and no link or score does.
  claim every end: Endpoint {
    @pins.get(end) == if end == pin.endpoint { pin.worker } else { (old @pins).get(end) }
  }

  claim identical(self, Board { ..old self, pins: @pins })

  pins.apply(edit @pins, pin)
}

pub fn Board.admit(edit self, worker: WorkerId) {
  require @attempt is none

  @members.push(worker)
  @newcomers.add(worker)
}

// This and `receive` return the packets to send.
pub fn Board.start_round(edit self, now: Int) -> List<Packet> {
  @round += 1
  @outcome = none
  @ledger.settle()
  @silences = Map.of(@members, worker => (worker, Silence { since: now }))
  @start_attempt(now)
}

pub fn Board.receive(edit self, packet: Packet, now: Int) -> List<Packet> {
  if edit @silences.get(packet.from) is some(silence) { silence = Silence { since: now } }
  if packet.body is :batch(batch) { return [@mailbox.accept(packet.from, packet.step, batch)] }
  if packet.step != @mailbox.step { return [] }
  edit attempt = @attempt else return []
  match packet.body {
    :ack => _ = @mailbox.acknowledge(packet.from, packet.step)
    :done => attempt.waiting_for.swap_remove(packet.from)
    :busy => {}
    :go(_) | :batch(_) => panic("only the board says go, and a batch was handled above")
  }

  if not attempt.waiting_for.is_empty() or not @mailbox.is_settled() { return [] }
  attempt.orders.pop_front()
  @start_step(now)
}

// Drops the workers that have been silent for too long, and starts the round over. If there are
// none, it asks every worker again, even those that are done, since a busy one may be waiting for
// one that has failed since it finished.
pub fn Board.time_out(edit self, now: Int) -> Decision {
  silent = @members.filter(worker => now - @silences[worker].since >= patience)
  if silent.is_empty() { return Decision { packets: @call_step(now) } }
  dropped = @drop_members(silent)

  // Mail is only read in the step after it was sent. So skipping a number makes every node ignore
  // what was sent in the abandoned step, even if a dropped worker is alive and sends it later.
  _ = @mailbox.open(@mailbox.step + 1)
  Decision { packets: @start_attempt(now), dropped }
}

fn Board.drop_members(edit self, silent: [WorkerId]) -> List<Dropped> {
  var dropped = List<Dropped>()
  for worker in silent {
    task = @silences[worker].task else panic("every member is called in every retry interval")
    dropped.push(Dropped { worker, task, last_step: @mailbox.step })
    @silences.swap_remove(worker)
    @newcomers.swap_remove(worker)
  }

  @members.retain(worker => @silences.has(worker))
  @dropped_this_round.extend(dropped)
  dropped
}

fn Board.start_attempt(edit self, now: Int) -> List<Packet> {
  if @members.is_empty() { fail NoWorkers { round: @round } }
  plan = Plan(@round, @members, @ledger.link_count(), @policy.slack)
  @attempt = Attempt { plan, orders: Deque.of(@agenda(plan)) }
  @start_step(now)
}

// The steps of one round. Links are revised before any moves. They move before new ones are placed,
// so a new link is first scored where it was put.
fn Board.agenda(self, plan: Plan) -> List<Order> {
  // Each link that needs a worker is handed out once, and no other is.
  claim every link: Link { handed_out(result, link) == @ledger.waiting(@members, link) }

  // Both passes of shedding are made whenever there are links, whatever else happens in the round.
  spec sheds = @policy.sheds_mirrors and @ledger.owners.size > 0
  claim every pass: Pass { count_steps(result, :offer_room(pass)) == Int(sheds) }
  claim count_steps(result, :shed) == 2 * Int(sheds)

  claim count_steps(result, :balance) == Int(not @newcomers.is_empty())
  claim count_steps(result, :gather) == 1 and count_steps(result, :apply) == 1

  // Unless the loads are evened out, each member that's above the limit gets one turn to trim.
  claim every worker in @members {
    count_steps(result, :trim(worker))
      == Int(@newcomers.is_empty() and @ledger.load(worker) > plan.limit)
  }

  // The revisions and pins go out first, so they're read before any link moves or any master is
  // appointed.
  claim result.first() is some(first) and every to: WorkerId {
    first.mail.to(to) == @revisions_for(to) + @pins_for(plan, to)
  }

  var news = @mail_revisions()
  @post_pins(plan, edit news)
  var orders: List<Order> = [Order { task: :begin(plan), mail: news }]
  if not @ledger.revisions.is_empty() { orders += steps([:announce, :appoint]) }

  // Evening out leaves nobody above an even share, which is within the limit.
  orders += if @newcomers.is_empty() {
    trimming_steps(@ledger.loads(@members), plan.limit)
  } else {
    steps([:share_loads, :balance, :announce])
  }

  if @policy.sheds_mirrors and not @ledger.owners.is_empty() {
    orders += shedding_steps(:first) + shedding_steps(:second)
  }

  orders += placing_steps(plan, @ledger.unplaced(@members))
  orders + steps([:appoint, :gather, :apply, :finish])
}

spec fn handed_out(orders: [Order], link: Link) -> Int {
  orders.sum(order => order.mail.copies(link))
}

spec fn count_steps(orders: [Order], task: Task) -> Int {
  orders.count(order => order.task == task)
}

fn steps(tasks: [Task]) -> List<Order> {
  claim every link: Link { handed_out(result, link) == 0 }
  claim every task: Task { count_steps(result, task) == tasks.count_of(task) }

  tasks.map(task => Order { task })
}

// The revisions of a worker's own links, once each, unless it has been dropped.
spec fn Board.revisions_for(self, worker: WorkerId) -> [Entry] {
  @ledger.revisions
    .filter(news => news.0 == worker and @members.has(worker))
    .map(news => Entry.revision(news.1))
}

// Every try sends these again, since the workers undo a try that's abandoned.
fn Board.mail_revisions(self) -> Mail {
  claim every link: Link { result.copies(link) == 0 }
  claim every to: WorkerId { result.to(to) == @revisions_for(to) }

  present = Set.of(@members)
  var mail = Mail()
  for (owner, revision) in @ledger.revisions {
    if present.has(owner) { mail.post(owner, :revision(revision)) }
  }

  mail
}

// The pins that the homes lack. Any change of members empties their directories, and then that's
// all of them.
fn Board.untold_pins(self) -> List<Pin> {
  // No home is told anything but the latest word, and none is left without it.
  claim every pin in result { pin.worker == @pins.get(pin.endpoint) }
  claim every endpoint: Endpoint {
    result.has(Pin { endpoint, worker: @pins.get(endpoint) })
      or @pins.get(endpoint)
        == if @members == @told.members { @told.pins.get(endpoint) } else { none }
  }

  if @members != @told.members { return pins.differences(Map(), @pins) }
  pins.differences(@told.pins, @pins)
}

spec fn Board.pins_for(self, plan: Plan, worker: WorkerId) -> [Entry] {
  @untold_pins().filter(pin => plan.home(pin.endpoint) == worker).map(pin => Entry.pin(pin))
}

// Every try sends these again too.
fn Board.post_pins(self, plan: Plan, edit mail: Mail) {
  claim mail.has_same_links(old mail)
  claim every to: WorkerId { mail.to(to) == (old mail).to(to) + @pins_for(plan, to) }

  for pin in @untold_pins() { mail.post(plan.home(pin.endpoint), :pin(pin)) }
}

// The workers above the limit take turns, so each can choose from all the room that's left.
fn trimming_steps(loads: Map<WorkerId, Int>, limit: Int) -> List<Order> {
  claim every link: Link { handed_out(result, link) == 0 }
  claim every worker: WorkerId {
    count_steps(result, :trim(worker)) == Int(loads.get(worker) is some(load) and load > limit)
  }

  claim every task: Task {
    task is :offer_all_room(_) | :trim(_) | :announce or count_steps(result, task) == 0
  }

  var tasks = List<Task>()
  for worker, load in loads {
    invariant every other: WorkerId {
      tasks.count_of(:trim(other))
        == Int(not _rest.has(other) and loads.get(other) is some(links) and links > limit)
    }

    if load > limit { tasks += [:offer_all_room(worker), :trim(worker)] }
  }

  if not tasks.is_empty() { tasks.push(:announce) }
  steps(tasks)
}

fn shedding_steps(pass: Pass) -> List<Order> {
  steps([:appoint, :offer_room(pass), :shed, :announce])
}

// The workers take turns to place, and none is handed more links than it could hold.
fn placing_steps(plan: Plan, unplaced: [Parcel]) -> List<Order> {
  claim every link: Link {
    handed_out(result, link) == unplaced.count(parcel => parcel.link == link)
  }

  claim every task: Task {
    task is :receive | :look_up | :answer(_) | :place | :announce or count_steps(result, task) == 0
  }

  var orders = List<Order>(), turn = plan.round - 1
  for wave in unplaced.chunks(max(plan.limit, 1)) {
    invariant every link: Link {
      handed_out(orders, link)
          + _rest.remaining().flat_map(later => later).count(parcel => parcel.link == link)
        == unplaced.count(parcel => parcel.link == link)
    }

    placer = plan.members[turn % plan.members.size]
    turn += 1
    orders.push(Order { task: :receive, mail: mail_wave(placer, wave) })
    orders += steps([:look_up, :answer(placer), :place, :announce])
  }

  orders
}

fn mail_wave(placer: WorkerId, wave: [Parcel]) -> Mail {
  claim every link: Link {
    result.copies(link) == wave.count(parcel => parcel.link == link)
  }

  var mail = Mail()
  for parcel in wave { mail.post(placer, :arrival(parcel)) }
  mail
}

// Finishes the round if it has no steps left.
fn Board.start_step(edit self, now: Int) -> List<Packet> {
  edit attempt = @attempt else panic("a round is under way")
  for letter in @mailbox.open(@mailbox.step + 1) { attempt.reports.read(letter) }
  edit order = attempt.orders.first() else {
    @publish()
    return []
  }

  @mailbox.send(replace(edit order.mail, Mail()))
  attempt.waiting_for = Set.of(@members)
  @call_step(now)
}

fn Board.call_step(edit self, now: Int) -> List<Packet> {
  attempt = @attempt else panic("a round is under way")
  task = attempt.orders[0].task
  for _, edit silence in @silences {
    if silence.task is none { silence.task = task }
  }

  @deadline = now + retry_interval
  @mailbox.outgoing() + @members.map(to => {
    Packet { from: board_address, to, step: @mailbox.step, body: :go(task) }
  })
}

fn Board.publish(edit self) {
  var attempt = @attempt.take() else panic("a round is under way")
  changes = @ledger.commit(take attempt.reports, @members)
  @newcomers.clear()
  @pins.shrink_to_fit()  // Or each round's copy would be as large as the most pins there ever were.
  @told = Told { pins: @pins, members: @members }
  @outcome = Outcome { plan: attempt.plan, changes, dropped: replace(edit @dropped_this_round, []) }
}
