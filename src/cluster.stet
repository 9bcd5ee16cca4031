// Runs the board and the workers on the simulated network. Nodes affect each other only by packets.
import random
import ./board { Board, Outcome }
import ./graph { Link }
import ./network { Faults, Network, Traffic }
import ./plan { WorkerId }
import ./protocol { Packet, board_address }
import ./worker { Worker }

pub data Setup { workers: Int, slack: u16, faults: Faults, seed: Int }

pub data Round { outcome: Outcome, traffic: Traffic, ticks: Int }

pub type Cluster { pub readonly board: Board, workers: Map<WorkerId, Worker>, network: Network }

// The first workers are numbered from 1.
pub fn Cluster.new(setup: Setup) -> Cluster {
  ids = List.filled_by(setup.workers, at => at + 1)
  Cluster {
    board: Board(ids, setup.slack),
    workers: Map.of(ids, id => (id, Worker(id))),
    // Stream 0 makes up the links.
    network: Network(setup.faults, random.stream(setup.seed, 1)),
  }
}

pub fn Cluster.add_link(edit self, link: Link) { @board.add_link(link) }

pub fn Cluster.run_round(edit self) -> Round {
  started = @network.now
  @send(@board.start_round(started))
  loop {
    if @board.outcome is some(outcome) {
      return Round { outcome, traffic: @network.take_traffic(), ticks: @network.now - started }
    }

    match @network.wait(@board.deadline) {
      some(packet) => @deliver(packet)
      none => @send(@board.time_out(@network.now))
    }
  }
}

fn Cluster.deliver(edit self, packet: Packet) {
  if packet.to == board_address {
    @send(@board.receive(packet, @network.now))
  } else {
    @send(@workers[packet.to].receive(packet))
  }
}

fn Cluster.send(edit self, packets: [Packet]) {
  for packet in packets { @network.send(packet) }
}
