// Everything that the board and the workers say to each other.
//
// A round is a series of numbered steps. The board starts each one with `go`. A worker then reads
// the mail that was sent in the step before, does the task, and sends one batch to each node that
// it has something for. It's `busy` until those are acknowledged, and then `done`. When every
// worker is done, the board starts the next step.
import ./directory { Roster }
import ./graph { Endpoint, Link, Revision }
import ./pins { Pin }
import ./plan { Plan, WorkerId }
import ./scoring { Partial }
import ./shard { Holding, Parcel }
import ./shedding { Pass }

// A worker's number, or the board's address.
pub type Address = Int

pub const board_address = 0

pub type Task =
  | begin(Plan)               // The board also tells workers of their revised links and pins.
  | share_loads               // Workers tell each other how many links they hold.
  | balance                   // Those above an even share send their excess to those below it.
  | offer_all_room(WorkerId)  // Those with room offer it to that worker, which is above the limit.
  | trim(WorkerId)            // That worker sends them its excess.
  | offer_room(Pass)          // The takers of a pass offer their room to the givers.
  | shed                      // The givers send away links that keep needless mirrors alive.
  | receive                   // Workers only read mail. The board hands a placer a wave of links.
  | look_up                   // The placer asks the homes who holds its links' endpoints.
  | answer(WorkerId)          // The homes answer that placer, and everyone tells it their load.
  | place                     // The placer sends each link to a worker.
  | announce                  // Workers tell the homes which of their holdings have changed.
  | appoint                   // The homes send each changed roster to its holders.
  | gather                    // Mirrors send their partial scores to the masters.
  | apply                     // Masters work out the new scores, for their mirrors and the board.
  | finish                    // Workers tell the board which links they've gained.

// An endpoint's result for a round, from its master.
pub data Verdict { score: Int, links: Int, mirrors: Int }

// One item in a batch.
pub type Entry =
  | arrival(Parcel)  // a link to place
  | link(Parcel)     // a link to keep
  | revision(Revision)
  | lookup(Endpoint)
  | found(Endpoint, Roster)
  | load(Int)
  | room(Int)
  | holding(Endpoint, Holding)
  | pin(Pin)  // for the endpoint's home
  | roster(Endpoint, Roster)
  | partial(Endpoint, Partial)
  | score(Endpoint, Int)
  | verdict(Endpoint, Verdict)
  | receipt(Link)

// How many times a link is among these entries, to be placed or to be kept.
pub spec fn copies_in(entries: [Entry], link: Link) -> Int {
  entries.count(entry => entry is :arrival(parcel) | :link(parcel) and parcel.link == link)
}

// How many times these entries refit a link into this one, less how many remove it or refit it
// away.
pub spec fn revised_in(entries: [Entry], link: Link) -> Int {
  entries.sum(entry => if entry is :revision(revision) { revision.effect_on(link) } else { 0 })
}

// How much room these entries offer.
pub spec fn room_in(entries: [Entry]) -> Int {
  entries.sum(entry => if entry is :room(room) { max(room, 0) } else { 0 })
}

// How many points the partial scores among these entries bring to an endpoint.
pub spec fn points_in(entries: [Entry], end: Endpoint) -> Int {
  entries.sum(entry => if entry is :partial(at, partial) and at == end {
    partial.points
  } else {
    0
  })
}

pub type Batch = Frozen<List<Entry>>

pub type Body = go(Task) | busy | done | batch(Batch) | ack

pub data Packet { from: Address, to: Address, step: Int, body: Body }
