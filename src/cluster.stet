// Runs the board and the workers on the simulated network. Nodes affect each other only by packets.
import random
import ./board { Board, Outcome }
import ./fleet { Fleet, Outage }
import ./graph { Amendment, Link }
import ./network { Faults, Network, Traffic }
import ./pins { Pin }
import ./planner { Policy }
import ./protocol { Packet, board_address }

pub data Setup { workers: Int, policy: Policy, faults: Faults, seed: Int }

pub data Round { outcome: Outcome, traffic: Traffic, ticks: Int }

pub type Cluster { pub readonly board: Board, fleet: Fleet, network: Network }

pub fn Cluster.new(setup: Setup) -> Cluster {
  fleet = Fleet(setup.workers)
  Cluster {
    board: Board(fleet.workers.keys(), setup.policy),
    fleet,
    // Stream 0 makes up the links.
    network: Network(setup.faults, random.stream(setup.seed, 1)),
  }
}

pub fn Cluster.add_link(edit self, link: Link) { @board.add_link(link) }

pub fn Cluster.amend(edit self, amendment: Amendment) { @board.amend(amendment) }

pub fn Cluster.set_pin(edit self, pin: Pin) { @board.set_pin(pin) }

pub fn Cluster.join(edit self) { @board.admit(@fleet.add()) }

pub fn Cluster.schedule(edit self, outage: Outage) { @fleet.schedule(outage, @network.now) }

pub fn Cluster.run_round(edit self) -> Round {
  @run_watched_round((_, _) => {})
}

// Calls `watch` as each packet comes off the network, so that tests can look inside a round.
fn Cluster.run_watched_round(edit self, watch: fn(Cluster, Packet)) -> Round {
  started = @network.now
  @send(@board.start_round(started))
  loop {
    if @board.outcome is some(outcome) {
      // A good network may never time out again, so dropped workers are freed here too.
      @fleet.free_unreachable(@network, @board.step())
      return Round { outcome, traffic: @network.take_traffic(), ticks: @network.now - started }
    }

    match @network.wait(@board.deadline) {
      some(packet) => {
        watch(self, packet)
        @deliver(packet)
      }
      none => @time_out()
    }
  }
}

// This is the only time that the board drops a worker. fleet.stet has what becomes of it.
fn Cluster.time_out(edit self) {
  decision = @board.time_out(@network.now)
  @send(decision.packets)
  @fleet.let_linger(decision.dropped)
  @fleet.wake_all_but(@board.members, edit @network)

  // One long round can drop many workers, so they aren't left until its end. Doing this for every
  // packet would be slow, since it looks at all those on the network.
  @fleet.free_unreachable(@network, @board.step())
}

fn Cluster.deliver(edit self, packet: Packet) {
  @fleet.start_outages(@network.now)
  if @fleet.hold(packet) { return }
  if packet.to == board_address {
    @send(@board.receive(packet, @network.now))
  } else {
    @send(@fleet.receive(packet))
  }
}

fn Cluster.send(edit self, packets: [Packet]) {
  for packet in packets { @network.send(packet) }
}
