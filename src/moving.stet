// What placing, evening out, trimming and shedding have in common: the workers' loads, the room
// that they offer and the links that they move.
import ./graph { Link }
import ./plan { WorkerId }

pub data Load { worker: WorkerId, links: Int }

// Leave for one worker to send up to `room` links to another.
pub data Offer { worker: WorkerId, room: Int }

pub data Move { link: Link, to: WorkerId }

// How many more links a worker can take before it reaches a limit.
pub spec fn room_on(loads: [Load], limit: Int, worker: WorkerId) -> Int {
  loads.sum(load => if load.worker == worker { max(limit - load.links, 0) } else { 0 })
}

pub spec fn offered_by(offers: [Offer], worker: WorkerId) -> Int {
  offers.sum(offer => if offer.worker == worker { max(offer.room, 0) } else { 0 })
}

pub spec fn sent_to(moves: [Move], worker: WorkerId) -> Int {
  moves.count(move => move.to == worker)
}

// Each move is of one of these links, and none is moved twice.
pub spec fn are_moves_of(moves: [Move], links: [Link]) -> Bool {
  moves.all_distinct(move => move.link) and every move in moves { links.has(move.link) }
}
