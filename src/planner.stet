// Plans each try at a round for the board: which steps it has, and what the board sends in them.
import ./graph { Endpoint, Link, Revision }
import ./ledger { Ledger }
import ./mailbox { Mail }
import ./pins { Pin, Pinned }
import ./plan { Members, Plan, WorkerId }
import ./protocol { Entry, Task }
import ./shard { Parcel }
import ./shedding { Pass }

pub data Policy { slack: u16, sheds_mirrors: Bool }

// A step, and what the board itself sends in it.
pub data Order { task: Task, mail: Mail = Mail() }

// The pins that the last finished round left in the directory, and the members that it had.
data Told { pins: Pinned = Map(), members: List<WorkerId> = [] }

pub type Planner {
  policy: Policy,
  told: Told = Told {},
  newcomers: Set<WorkerId> = Set(),  // The members that haven't finished a round yet.
}

pub fn Planner.new(policy: Policy) -> Planner { Planner { policy } }

pub fn Planner.note_joined(edit self, worker: WorkerId) { @newcomers.add(worker) }

pub fn Planner.note_dropped(edit self, worker: WorkerId) { @newcomers.swap_remove(worker) }

pub fn Planner.note_finished(edit self, members: [WorkerId], pinned: Pinned) {
  @newcomers.clear()
  @told = Told { pins: pinned, members }
}

pub fn Planner.plan(self, round: Int, take members: Members, ledger: Ledger) -> Plan {
  claim result.members.value == old members

  Plan(round, members, ledger.link_count(), @policy.slack)
}

// The steps of one round. Links are revised before any moves. They move before new ones are placed,
// so a new link is first scored where it was put.
pub fn Planner.agenda(self, plan: Plan, ledger: Ledger, pinned: Pinned) -> List<Order> {
  // Each link that needs a worker is handed out once, and no other is.
  claim every link: Link {
    handed_out(result, link) == ledger.waiting(plan.members, link)
  }

  // Both passes of shedding are made whenever there are links, whatever else happens in the round.
  spec sheds = @policy.sheds_mirrors and ledger.owners.size > 0
  claim every pass: Pass { count_steps(result, :offer_room(pass)) == Int(sheds) }
  claim count_steps(result, :shed) == 2 * Int(sheds)

  claim count_steps(result, :balance) == Int(not @newcomers.is_empty())
  claim count_steps(result, :gather) == 1 and count_steps(result, :apply) == 1

  // Unless the loads are evened out, each member that's above the limit gets one turn to trim.
  claim every worker in plan.members {
    count_steps(result, :trim(worker))
      == Int(@newcomers.is_empty() and ledger.load(worker) > plan.limit)
  }

  // The revisions and pins go out first, so they're read before any link moves or any master is
  // appointed.
  claim result.first() is some(first) and every to: WorkerId {
    first.mail.to(to)
      == revisions_for(plan, ledger.revisions, to) + pins_for(plan, @untold_pins(plan, pinned), to)
  }

  // Every try sends all the news again, since the workers undo a try that's abandoned.
  var news = Mail()
  post_revisions(plan, ledger.revisions, edit news)
  post_pins(plan, @untold_pins(plan, pinned), edit news)
  var orders: List<Order> = [Order { task: :begin(plan), mail: news }]
  if not ledger.revisions.is_empty() { orders += steps([:announce, :appoint]) }

  // Evening out leaves nobody above an even share, which is within the limit.
  orders += if @newcomers.is_empty() {
    trimming_steps(ledger.loads(plan.members), plan.limit)
  } else {
    steps([:share_loads, :balance, :announce])
  }

  if @policy.sheds_mirrors and not ledger.owners.is_empty() {
    orders += shedding_steps(:first) + shedding_steps(:second)
  }

  orders += placing_steps(plan, ledger.unplaced(plan.members))
  orders + steps([:appoint, :gather, :apply, :finish])
}

spec fn handed_out(orders: [Order], link: Link) -> Int {
  orders.sum(order => order.mail.copies(link))
}

spec fn count_steps(orders: [Order], task: Task) -> Int {
  orders.count(order => order.task == task)
}

fn steps(tasks: [Task]) -> List<Order> {
  claim every link: Link { handed_out(result, link) == 0 }
  claim every task: Task { count_steps(result, task) == tasks.count_of(task) }

  tasks.map(task => Order { task })
}

// The revisions of a worker's own links, once each, unless it has been dropped.
spec fn revisions_for(plan: Plan, revisions: [(WorkerId, Revision)], worker: WorkerId) -> [Entry] {
  revisions
    .filter(news => news.0 == worker and plan.members.has(worker))
    .map(news => Entry.revision(news.1))
}

fn post_revisions(plan: Plan, revisions: [(WorkerId, Revision)], edit mail: Mail) {
  claim mail.has_same_links(old mail)
  claim every to: WorkerId {
    mail.to(to) == (old mail).to(to) + revisions_for(plan, revisions, to)
  }

  present = Set.of(plan.members)
  for (owner, revision) in revisions {
    if present.has(owner) { mail.post(owner, :revision(revision)) }
  }
}

// The pins of the endpoints whose home is this worker.
spec fn pins_for(plan: Plan, untold: [Pin], worker: WorkerId) -> [Entry] {
  untold.filter(pin => plan.home(pin.endpoint) == worker).map(pin => Entry.pin(pin))
}

fn post_pins(plan: Plan, untold: [Pin], edit mail: Mail) {
  claim mail.has_same_links(old mail)
  claim every to: WorkerId {
    mail.to(to) == (old mail).to(to) + pins_for(plan, untold, to)
  }

  for pin in untold { mail.post(plan.home(pin.endpoint), :pin(pin)) }
}

// The pins that the homes lack. Any change of members empties their directories, and then that's
// all of them.
fn Planner.untold_pins(self, plan: Plan, pinned: Pinned) -> List<Pin> {
  // No home is told anything but the latest word, and none is left without it.
  claim every pin in result { pin.worker == pinned.get(pin.endpoint) }
  claim every endpoint: Endpoint {
    result.has(Pin { endpoint, worker: pinned.get(endpoint) })
      or pinned.get(endpoint)
        == if plan.members.value == @told.members { @told.pins.get(endpoint) } else { none }
  }

  if plan.members.value != @told.members { return pins.differences(Map(), pinned) }
  pins.differences(@told.pins, pinned)
}

// The workers above the limit take turns, so each can choose from all the room that's left.
fn trimming_steps(loads: Map<WorkerId, Int>, limit: Int) -> List<Order> {
  claim every link: Link { handed_out(result, link) == 0 }
  claim every worker: WorkerId {
    count_steps(result, :trim(worker)) == Int(loads.get(worker) is some(load) and load > limit)
  }

  claim every task: Task {
    task is :offer_all_room(_) | :trim(_) | :announce or count_steps(result, task) == 0
  }

  var tasks = List<Task>()
  for worker, load in loads {
    invariant every other: WorkerId {
      tasks.count_of(:trim(other))
        == Int(not _rest.has(other) and loads.get(other) is some(links) and links > limit)
    }

    if load > limit { tasks += [:offer_all_room(worker), :trim(worker)] }
  }

  if not tasks.is_empty() { tasks.push(:announce) }
  steps(tasks)
}

fn shedding_steps(pass: Pass) -> List<Order> {
  steps([:appoint, :offer_room(pass), :shed, :announce])
}

// The workers take turns to place, and none is handed more links than it could hold.
fn placing_steps(plan: Plan, unplaced: [Parcel]) -> List<Order> {
  claim every link: Link {
    handed_out(result, link) == unplaced.count(parcel => parcel.link == link)
  }

  claim every task: Task {
    task is :receive | :look_up | :answer(_) | :place | :announce or count_steps(result, task) == 0
  }

  var orders = List<Order>(), turn = plan.round - 1
  for wave in unplaced.chunks(max(plan.limit, 1)) {
    invariant every link: Link {
      handed_out(orders, link)
          + _rest.remaining().flat_map(later => later).count(parcel => parcel.link == link)
        == unplaced.count(parcel => parcel.link == link)
    }

    placer = plan.members[turn % plan.members.size]
    turn += 1
    orders.push(Order { task: :receive, mail: mail_wave(placer, wave) })
    orders += steps([:look_up, :answer(placer), :place, :announce])
  }

  orders
}

fn mail_wave(placer: WorkerId, wave: [Parcel]) -> Mail {
  claim every link: Link {
    result.copies(link) == wave.count(parcel => parcel.link == link)
  }

  var mail = Mail()
  for parcel in wave { mail.post(placer, :arrival(parcel)) }
  mail
}
