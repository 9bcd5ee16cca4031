// What every worker is told at the start of a round, and what follows from that alone.
import ./graph { Endpoint }

// A number is never used for a second machine.
pub type WorkerId = Int

pub type Members = List<WorkerId> where not it.is_empty()

pub data Plan {
  round: Int,
  members: Members,
  limit: Int,  // A worker has room while it holds fewer links than this.
}

// The most links that a worker may hold: an even share, plus `slack` percent.
pub fn limit_for(links: Size, workers: Size, slack: u16) -> Int {
  require workers > 0

  // There's room for every link.
  claim result * workers >= links

  share = links.ceil_div(workers)
  share + share * Int(slack) / 100
}

// The worker whose directory lists an endpoint's holders. It need not hold the endpoint itself.
pub fn Plan.home(self, endpoint: Endpoint) -> WorkerId {
  claim @members.has(result)

  (:seeker(id) | :vacancy(id)) = endpoint

  // Multiplying spreads numbers that follow a pattern, such as all being even.
  hash = (u64(id) *% 0x9e37_79b9_7f4a_7c15) >> 32
  @members[Int(hash) % @members.size]
}

expect limit_for(100, 3, 0) == 34
expect limit_for(100, 4, 20) == 30

test "homes are spread over the members" {
  plan = Plan { round: 1, members: [2, 5, 6, 9], limit: 0 }
  homes = List.filled_by(1000, id => plan.home(:seeker(4 * id)))
  for member in plan.members { expect 200 < homes.count(home => home == member) < 300 }
}
