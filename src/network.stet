// A simulated network, which delays, reorders, loses and repeats packets. Time is counted in ticks.
import random { Rng }
import ./protocol { Entry, Packet }

// A packet that isn't lost arrives within this time.
pub const max_delay = 5

// A repeat can be late enough to turn up several steps later.
const max_repeat_delay = 40 * max_delay

pub type Percent = Int where 0 <= it <= 100

pub data Faults { loss: Percent = 0, repeats: Percent = 0 }

// What was put on the network. Something that's sent again is counted again.
pub data Traffic {
  packets: Int = 0,
  lost: Int = 0,
  repeated: Int = 0,
  // The entries in those packets, by what they're for.
  links: Int = 0,
  directory: Int = 0,
  partials: Int = 0,
  updates: Int = 0,
  results: Int = 0,
}

fn Traffic.count(edit self, entry: Entry) {
  match entry {
    :arrival(_) | :link(_) | :revision(_) => @links += 1
    :lookup(_) | :found(_, _) | :load(_) | :room(_) | :holding(_, _) | :pin(_) | :roster(_, _) =>
      @directory += 1
    :partial(_, _) => @partials += 1
    :score(_, _) => @updates += 1
    :verdict(_, _) | :receipt(_) => @results += 1
  }
}

data Flight { arrival: Int, packet: Packet }

fn is_sooner(a: Flight, b: Flight) -> Bool { a.arrival < b.arrival }

pub type Network {
  pub readonly now: Int = 0,
  faults: Faults,
  rng: Rng,
  flights: Heap<Flight> = Heap(),
  traffic: Traffic = Traffic {},
}

pub fn Network.new(faults: Faults, take rng: Rng) -> Network { Network { faults, rng } }

pub fn Network.send(edit self, packet: Packet) {
  @traffic.packets += 1
  if packet.body is :batch(batch) {
    for entry in batch.value { @traffic.count(entry) }
  }

  if @rng.below(100) < @faults.loss {
    @traffic.lost += 1
    return
  }

  @launch(packet, max_delay)
  if @rng.below(100) < @faults.repeats {
    @traffic.repeated += 1
    @launch(packet, max_repeat_delay)
  }
}

// Puts back a packet that was held up on its way. It has already been counted.
pub fn Network.release(edit self, packet: Packet) { @launch(packet, max_repeat_delay) }

fn Network.launch(edit self, take packet: Packet, longest_delay: Int) {
  @flights.push(Flight { arrival: @now + @rng.between(1, longest_delay), packet }, is_sooner)
}

// Lets time pass until the next packet arrives. Returns none if the deadline comes first.
pub fn Network.wait(edit self, deadline: Int) -> Packet? {
  require deadline >= @now

  if @flights.peek() is some(next) and next.arrival <= deadline {
    flight = try @flights.pop(is_sooner)
    @now = flight.arrival
    return flight.packet
  }

  @now = deadline
  none
}

// The earliest step of any packet that's on its way.
pub fn Network.oldest_step(self) -> Int? {
  @flights.unordered().map(flight => flight.packet.step).min()
}

// Returns the traffic since the last call.
pub fn Network.take_traffic(edit self) -> Traffic { replace(edit @traffic, Traffic {}) }
