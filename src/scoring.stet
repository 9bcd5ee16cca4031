// The arithmetic of one round. Each endpoint splits its score among its links in proportion to
// their fit. Its next score is a base plus most of what its own links bring it.
//
// Points are rounded on each link and once more at the master, but never on a worker's subtotal.
// That is why the scores don't depend on where the links are.
import ./graph { Endpoint, Link }

pub const starting_score = 10_000
const base_score = 1500
const kept_percent = 85

// An endpoint's latest score, and the total fit of its links on all workers.
pub data Standing { score: Int, fit: Int }

// What some of an endpoint's links have brought it, and how many links those were.
pub data Partial { points: Int = 0, links: Int = 0 }

pub type Standings = Map<Endpoint, Standing>
pub type Partials = Map<Endpoint, Partial>

pub fn add(edit partials: Partials, endpoint: Endpoint, more: Partial) {
  edit partial = partials.get_or_insert(endpoint, Partial {})
  partial.points += more.points
  partial.links += more.links
}

// Adds up what one worker's links bring to each of their endpoints.
pub fn gather(links: [Link], standings: Standings) -> Partials {
  var partials: Partials = Map()
  for link in links {
    [seeker, vacancy] = link.ends()
    add(edit partials, seeker, carried(link, standings[vacancy]))
    add(edit partials, vacancy, carried(link, standings[seeker]))
  }

  partials
}

fn carried(link: Link, from: Standing) -> Partial {
  Partial { points: from.score * link.fit / from.fit, links: 1 }
}

pub fn next_score(points: Int) -> Int { base_score + points * kept_percent / 100 }
