// What every worker is told at the start of a round, and what follows from that alone.
import ./graph { Endpoint }

// A number is never used for a second machine.
pub type WorkerId = Int

pub type Members = List<WorkerId> where not it.is_empty()

pub data Plan {
  round: Int,
  members: Frozen<Members>,  // Shared, since every worker is sent it and keeps it.
  share: Int,                // An even share of all the links, rounded up.
  limit: Int,                // A worker has room while it holds fewer links than this.
}

// The limit is `slack` percent above the share.
pub fn Plan.new(round: Int, take members: Members, links: Size, slack: u16) -> Plan {
  claim result.round == round and result.members.value == old members

  // There's room for every link.
  claim result.share * result.members.size >= links and result.limit >= result.share

  // No smaller share would do, and the slack is rounded down by less than one link.
  claim (result.share - 1) * result.members.size < links
  claim 0 <= result.share * (100 + Int(slack)) - 100 * result.limit < 100

  share = links.ceil_div(members.size)
  Plan { round, members: Frozen.of(members), share, limit: share + share * Int(slack) / 100 }
}

// The worker whose directory lists an endpoint's holders. It need not hold the endpoint itself.
pub fn Plan.home(self, endpoint: Endpoint) -> WorkerId {
  claim @members.has(result)

  (:seeker(id) | :vacancy(id)) = endpoint

  // Multiplying spreads numbers that follow a pattern, such as all being even.
  hash = (u64(id) *% 0x9e37_79b9_7f4a_7c15) >> 32
  @members[Int(hash) % @members.size]
}

expect Plan(1, [1, 2, 3], 100, 0) is Plan { share: 34, limit: 34, .. }
expect Plan(1, [1, 2, 3, 4], 100, 20) is Plan { share: 25, limit: 30, .. }

test "homes are spread over the members" {
  plan = Plan(1, [2, 5, 6, 9], 0, 0)
  homes = List.filled_by(1000, id => plan.home(:seeker(4 * id)))
  for member in plan.members { expect 200 < homes.count(home => home == member) < 300 }
}
