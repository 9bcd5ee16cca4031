// The machines that the workers run on, from when they join until they're freed.
//
// A worker that stalls comes to its end in three stages, which are in this order below:
// 1. It's stalled. The packets to and from it are held, so the board hears nothing.
// 2. The board drops it. It wakes up and lingers, answering packets that no longer matter.
// 3. It's freed, once no more packets can reach it.
//
// A healthy worker that's dropped because its packets were lost starts at the second stage. One
// that crashes is freed at once.
import ./board { Dropped }
import ./network { Network }
import ./plan { WorkerId }
import ./protocol { Packet }
import ./worker { Worker }

pub type Mishap =
  | crash  // The worker stops, and loses all that it knew.
  | stall  // It's cut off until the board has dropped it. Then it carries on, unaware of that.

// A mishap that strikes after some ticks. The board isn't told, and has to notice the silence.
pub data Outage { worker: WorkerId, mishap: Mishap, after: Int = 0 }

pub type Fleet {
  // Every worker that's in memory, whether or not it's still a member.
  pub readonly workers: Map<WorkerId, Worker>,
  last_worker: WorkerId,
  outages: List<(Int, Outage)> = [],  // Each with the time that it counts from.
  // The stalled workers, each with the packets to and from it that are held up.
  pub readonly stalled: Map<WorkerId, List<Packet>> = Map(),
  // The workers that have been dropped but not yet freed, each with its last step.
  lingering: Map<WorkerId, Int> = Map(),
}

// The first workers are numbered from 1.
pub fn Fleet.new(size: Int) -> Fleet {
  ids = List.filled_by(size, at => at + 1)
  Fleet { workers: Map.of(ids, id => (id, Worker(id))), last_worker: size }
}

// Adds an empty worker, which takes the next number.
pub fn Fleet.add(edit self) -> WorkerId {
  @last_worker += 1
  @workers[@last_worker] = Worker(@last_worker)
  @last_worker
}

// Returns the packets to send. A worker that has crashed sends none.
pub fn Fleet.receive(edit self, packet: Packet) -> List<Packet> {
  edit worker = @workers.get(packet.to) else return []
  worker.receive(packet)
}

// ---- 1. Stalled ----

pub fn Fleet.schedule(edit self, outage: Outage, now: Int) { @outages.push((now, outage)) }

pub fn Fleet.start_outages(edit self, now: Int) {
  while @outages.find_where(((since, outage)) => now - since >= outage.after) is some(at) {
    (_, outage) = @outages.remove(at)
    match outage.mishap {
      :crash => @workers.swap_remove(outage.worker)
      :stall => _ = @stalled.get_or_insert(outage.worker, [])
    }
  }
}

// Keeps a packet and returns true, if it's to or from a stalled worker.
pub fn Fleet.hold(edit self, packet: Packet) -> Bool {
  worker = if @stalled.has(packet.to) { packet.to } else { packet.from }
  edit held = @stalled.get(worker) else return false
  held.push(packet)
  true
}

// ---- 2. Dropped ----

pub fn Fleet.let_linger(edit self, dropped: [Dropped]) {
  for drop in dropped { @lingering[drop.worker] = drop.last_step }
}

// Ends the stall of each worker that isn't a member, and puts its packets back on the network. That
// isn't only those that have just been dropped, since a stall can strike one that's lingering.
pub fn Fleet.wake_all_but(edit self, members: [WorkerId], edit network: Network) {
  for worker in @stalled.keys() {
    if members.has(worker) { continue }
    for packet in @stalled[worker] { network.release(packet) }
    @stalled.swap_remove(worker)
  }
}

// ---- 3. Freed ----

// Frees each lingering worker that no packet can reach any more, so the run is the same without it.
// It's only sent packets of the steps up to its last. The board has left those behind, so they're
// now only sent in answer to a packet of the same step.
pub fn Fleet.free_unreachable(edit self, network: Network, current_step: Int) {
  if @lingering.is_empty() { return }
  var oldest = network.oldest_step() else current_step
  for _, held in @stalled {
    for packet in held { oldest = min(oldest, packet.step) }
  }

  for worker, last_step in @lingering {
    if last_step < oldest { @workers.swap_remove(worker) }
  }

  @lingering.retain((worker, _) => @workers.has(worker))
}
