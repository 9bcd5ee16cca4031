// Scores the whole graph in one place, in the plainest way. The workers' results are checked
// against this, so it deliberately shares none of their arithmetic.
import ./graph { Amendment, Endpoint, Link, Pair, Scores }

pub type SingleMachine { links: Map<Pair, Link> = Map(), pub readonly scores: Scores = Map() }

pub fn SingleMachine.new() -> SingleMachine { SingleMachine {} }

pub fn SingleMachine.add_link(edit self, link: Link) { @links[link.pair()] = link }

pub fn SingleMachine.amend(edit self, amendment: Amendment) {
  match amendment.fit {
    some(fit) => @links[amendment.pair].fit = fit
    none => @links.swap_remove(amendment.pair)
  }
}

pub fn SingleMachine.run_round(edit self) { @scores = score_round(@links.values(), @scores) }

// Returns the scores after one more round. An endpoint that isn't in `previous` is new.
pub fn score_round(links: [Link], previous: Scores) -> Scores {
  var total_fit = Map<Endpoint, Int>()
  for link in links {
    for end in link.ends() { total_fit.get_or_insert(end, 0) += link.fit }
  }

  var received = Map<Endpoint, Int>()
  for link in links {
    [seeker, vacancy] = link.ends()
    for (from, to) in [(seeker, vacancy), (vacancy, seeker)] {
      score = previous.get(from) else 10_000
      received.get_or_insert(to, 0) += score * link.fit / total_fit[from]
    }
  }

  for _, edit points in received { points = 1500 + points * 85 / 100 }
  received
}
