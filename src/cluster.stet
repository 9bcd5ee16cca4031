// Runs the board and the workers on the simulated network. Nodes affect each other only by packets.
import random
import ./board { Board, Outcome, Policy }
import ./graph { Amendment, Link }
import ./network { Faults, Network, Traffic }
import ./pins { Pin }
import ./plan { WorkerId }
import ./protocol { Packet, board_address }
import ./worker { Worker }

pub data Setup { workers: Int, policy: Policy, faults: Faults, seed: Int }

pub data Round { outcome: Outcome, traffic: Traffic, ticks: Int }

pub type Mishap =
  | crash  // The worker stops, and loses all that it knew.
  | stall  // It's cut off until the board has dropped it. Then it carries on, unaware of that.

// A mishap that strikes after some ticks. The board isn't told, and has to notice the silence.
pub data Outage { worker: WorkerId, mishap: Mishap, after: Int = 0 }

pub type Cluster {
  pub readonly board: Board,
  workers: Map<WorkerId, Worker>,
  last_worker: WorkerId,
  network: Network,
  outages: List<(Int, Outage)> = [],  // Each with the time that it counts from.
  stalled: Map<WorkerId, List<Packet>> = Map(),  // The packets to and from each that are held up.
  dropped: Map<WorkerId, Int> = Map(),  // The last step of each that may still get packets.
}

// The first workers are numbered from 1.
pub fn Cluster.new(setup: Setup) -> Cluster {
  ids = List.filled_by(setup.workers, at => at + 1)
  Cluster {
    board: Board(ids, setup.policy),
    workers: Map.of(ids, id => (id, Worker(id))),
    last_worker: setup.workers,
    // Stream 0 makes up the links.
    network: Network(setup.faults, random.stream(setup.seed, 1)),
  }
}

pub fn Cluster.add_link(edit self, link: Link) { @board.add_link(link) }

pub fn Cluster.amend(edit self, amendment: Amendment) { @board.amend(amendment) }

pub fn Cluster.set_pin(edit self, pin: Pin) { @board.set_pin(pin) }

// Adds an empty worker, which takes the next number.
pub fn Cluster.join(edit self) {
  @last_worker += 1
  @workers[@last_worker] = Worker(@last_worker)
  @board.admit(@last_worker)
}

pub fn Cluster.schedule(edit self, outage: Outage) { @outages.push((@network.now, outage)) }

pub fn Cluster.run_round(edit self) -> Round {
  @run_watched_round((_, _) => {})
}

// Calls `watch` as each packet comes off the network, so that tests can look inside a round.
fn Cluster.run_watched_round(edit self, watch: fn(Cluster, Packet)) -> Round {
  started = @network.now
  @send(@board.start_round(started))
  loop {
    if @board.outcome is some(outcome) {
      round = Round { outcome, traffic: @network.take_traffic(), ticks: @network.now - started }
      @forget_dropped()
      return round
    }

    match @network.wait(@board.deadline) {
      some(packet) => {
        watch(self, packet)
        @deliver(packet)
      }
      none => @time_out()
    }
  }
}

fn Cluster.time_out(edit self) {
  (members, step) = (@board.members, @board.step())
  @send(@board.time_out(@network.now))
  if @board.members != members {
    for worker in Set.of(members).difference(Set.of(@board.members)) { @dropped[worker] = step }
  }

  @release_dropped()
  @forget_dropped()
}

fn Cluster.deliver(edit self, packet: Packet) {
  @start_outages()
  if edit @stalled.get(packet.to) is some(held) {
    held.push(packet)
  } else if edit @stalled.get(packet.from) is some(held) {
    held.push(packet)
  } else if packet.to == board_address {
    @send(@board.receive(packet, @network.now))
  } else if edit @workers.get(packet.to) is some(worker) {
    replies = worker.receive(packet)
    @send(replies)
  }
}

fn Cluster.start_outages(edit self) {
  while @outages.find_where(((since, outage)) => @network.now - since >= outage.after) is some(at) {
    (_, outage) = @outages.remove(at)
    match outage.mishap {
      :crash => @workers.swap_remove(outage.worker)
      :stall => _ = @stalled.get_or_insert(outage.worker, [])
    }
  }
}

fn Cluster.release_dropped(edit self) {
  for worker in @stalled.keys() {
    if @board.members.has(worker) { continue }
    for packet in @stalled[worker] { @network.release(packet) }
    @stalled.swap_remove(worker)
  }
}

// Frees each dropped worker that no packet can reach any more, so the run is the same without it.
// It's only sent packets of the steps up to its last. The board has left those behind, so they're
// now only sent in answer to a packet of the same step.
fn Cluster.forget_dropped(edit self) {
  if @dropped.is_empty() { return }
  var oldest = @network.oldest_step() else @board.step()
  for _, held in @stalled {
    for packet in held { oldest = min(oldest, packet.step) }
  }

  for worker, last_step in @dropped {
    if last_step < oldest { @workers.swap_remove(worker) }
  }

  @dropped.retain((worker, _) => @workers.has(worker))
}

fn Cluster.send(edit self, packets: [Packet]) {
  for packet in packets { @network.send(packet) }
}
