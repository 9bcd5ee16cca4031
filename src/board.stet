// The job board, which calls the steps of each round, watches for silent workers and publishes the
// scores. planner.stet decides which steps those are. The board doesn't decide where a link goes,
// who is a master or what a score is.
import ./graph { Amendment, Endpoint, Link }
import ./ledger { Changes, Ledger, Reports }
import ./mailbox { Mail, Mailbox }
import ./network
import ./pins { Pin, Pinned }
import ./plan { Plan, WorkerId }
import ./planner { Order, Planner, Policy }
import ./protocol { Packet, Task, board_address }

// Long enough for a `go`, a batch, its acknowledgment and a `done`.
const retry_interval = 4 * network.max_delay

// A worker is dropped once it has been silent for this many ticks of a round.
const patience = 40 * retry_interval

pub data NoWorkers { round: Int }

// A worker that was dropped, the task at which it fell silent, and the last step that it was called
// to.
pub data Dropped { worker: WorkerId, task: Task, last_step: Int }

// What the board does when its deadline passes: the packets to send, and whom it has just dropped.
pub data Decision { packets: List<Packet>, dropped: List<Dropped> = [] }

// When a worker was last heard from, and the first step that it has been called to since.
data Silence { since: Int, task: Task? = none }

// One try at a round. If a worker is dropped, the round starts over without it.
type Attempt {
  plan: Plan,
  orders: Deque<Order>,  // The first is the current step.
  waiting_for: Set<WorkerId> = Set(),
  reports: Reports = Reports(),
}

pub data Outcome { plan: Plan, changes: Changes, dropped: List<Dropped> }

pub type Board {
  pub readonly members: List<WorkerId>,
  pub readonly ledger: Ledger = Ledger(),
  pub readonly pins: Pinned = Map(),
  pub readonly deadline: Int = 0,         // When to call `time_out`.
  pub readonly outcome: Outcome? = none,  // This is none until the latest round has finished.
  round: Int = 0,
  planner: Planner,
  silences: Map<WorkerId, Silence> = Map(),  // One for each member. They outlast an attempt.
  dropped_this_round: List<Dropped> = [],
  mailbox: Mailbox = Mailbox(board_address),
  attempt: Attempt? = none,
}
  // No packet, round, failure, join or change to the links adds a pin, alters one or ends one.
  claim every method except [set_pin] { @pins.entry_list() == (old @pins).entry_list() }

pub fn Board.new(take members: List<WorkerId>, policy: Policy) -> Board {
  Board { members, planner: Planner(policy) }
}

// The number of the latest step.
pub fn Board.step(self) -> Int { @mailbox.step }

pub fn Board.add_link(edit self, link: Link) {
  require @attempt is none

  @ledger.add(link)
}

pub fn Board.amend(edit self, amendment: Amendment) {
  require @attempt is none

  @ledger.amend(amendment)
}

pub fn Board.set_pin(edit self, pin: Pin) {
  require @attempt is none

  // Only that endpoint's pin changes, and no link or score does.
  claim every end: Endpoint {
    @pins.get(end) == if end == pin.endpoint { pin.worker } else { (old @pins).get(end) }
  }

  claim identical(self, Board { ..old self, pins: @pins })

  pins.apply(edit @pins, pin)
}

pub fn Board.admit(edit self, worker: WorkerId) {
  require @attempt is none

  @members.push(worker)
  @planner.note_joined(worker)
}

// This and `receive` return the packets to send.
pub fn Board.start_round(edit self, now: Int) -> List<Packet> {
  @round += 1
  @outcome = none
  @ledger.settle()
  @silences = Map.of(@members, worker => (worker, Silence { since: now }))
  @start_attempt(now)
}

pub fn Board.receive(edit self, packet: Packet, now: Int) -> List<Packet> {
  if edit @silences.get(packet.from) is some(silence) { silence = Silence { since: now } }
  if packet.body is :batch(batch) { return [@mailbox.accept(packet.from, packet.step, batch)] }
  if packet.step != @mailbox.step { return [] }
  edit attempt = @attempt else return []
  match packet.body {
    :ack => _ = @mailbox.acknowledge(packet.from, packet.step)
    :done => attempt.waiting_for.swap_remove(packet.from)
    :busy => {}
    :go(_) | :batch(_) => panic("only the board says go, and a batch was handled above")
  }

  if not attempt.waiting_for.is_empty() or not @mailbox.is_settled() { return [] }
  attempt.orders.pop_front()
  @start_step(now)
}

// Drops the workers that have been silent for too long, and starts the round over. If there are
// none, it asks every worker again, even those that are done, since a busy one may be waiting for
// one that has failed since it finished.
pub fn Board.time_out(edit self, now: Int) -> Decision {
  silent = @members.filter(worker => now - @silences[worker].since >= patience)
  if silent.is_empty() { return Decision { packets: @call_step(now) } }
  dropped = @drop_members(silent)

  // Mail is only read in the step after it was sent. So skipping a number makes every node ignore
  // what was sent in the abandoned step, even if a dropped worker is alive and sends it later.
  _ = @mailbox.open(@mailbox.step + 1)
  Decision { packets: @start_attempt(now), dropped }
}

fn Board.drop_members(edit self, silent: [WorkerId]) -> List<Dropped> {
  var dropped = List<Dropped>()
  for worker in silent {
    task = @silences[worker].task else panic("every member is called in every retry interval")
    dropped.push(Dropped { worker, task, last_step: @mailbox.step })
    @silences.swap_remove(worker)
    @planner.note_dropped(worker)
  }

  @members.retain(worker => @silences.has(worker))
  @dropped_this_round.extend(dropped)
  dropped
}

fn Board.start_attempt(edit self, now: Int) -> List<Packet> {
  if @members.is_empty() { fail NoWorkers { round: @round } }
  plan = @planner.plan(@round, @members, @ledger)
  @attempt = Attempt { plan, orders: Deque.of(@planner.agenda(plan, @ledger, @pins)) }
  @start_step(now)
}

// Finishes the round if it has no steps left.
fn Board.start_step(edit self, now: Int) -> List<Packet> {
  edit attempt = @attempt else panic("a round is under way")
  for letter in @mailbox.open(@mailbox.step + 1) { attempt.reports.read(letter) }
  edit order = attempt.orders.first() else {
    @publish()
    return []
  }

  @mailbox.send(replace(edit order.mail, Mail()))
  attempt.waiting_for = Set.of(@members)
  @call_step(now)
}

fn Board.call_step(edit self, now: Int) -> List<Packet> {
  attempt = @attempt else panic("a round is under way")
  task = attempt.orders[0].task
  for _, edit silence in @silences {
    if silence.task is none { silence.task = task }
  }

  @deadline = now + retry_interval
  @mailbox.outgoing() + @members.map(to => {
    Packet { from: board_address, to, step: @mailbox.step, body: :go(task) }
  })
}

fn Board.publish(edit self) {
  var attempt = @attempt.take() else panic("a round is under way")
  changes = @ledger.commit(take attempt.reports, @members)
  @pins.shrink_to_fit()  // Or each round's copy would be as large as the most pins there ever were.
  @planner.note_finished(@members, @pins)
  @outcome = Outcome { plan: attempt.plan, changes, dropped: replace(edit @dropped_this_round, []) }
}
