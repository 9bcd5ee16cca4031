// The arithmetic of one round. Each endpoint splits its score among its links in proportion to
// their fit. Its next score is a base plus most of what its own links bring it.
//
// Points are rounded on each link and once more at the master, but never on a worker's subtotal.
// That is why the scores don't depend on where the links are.
import ./graph { Endpoint, Link }

pub const starting_score = 10_000
const base_score = 1500
const kept_percent = 85

// An endpoint's latest score, and the total fit of its links on all workers.
pub data Standing { score: Int, fit: Int }

// What some of an endpoint's links have brought it, and how many links those were.
pub data Partial { points: Int = 0, links: Int = 0 }

pub type Standings = Map<Endpoint, Standing>
pub type Partials = Map<Endpoint, Partial>

pub spec fn points_of(partials: Partials, endpoint: Endpoint) -> Int {
  partials.get(endpoint)?.points else 0
}

spec fn links_of(partials: Partials, endpoint: Endpoint) -> Int {
  partials.get(endpoint)?.links else 0
}

// What a link should bring to an endpoint: a part of the score at its other end, if it touches it.
pub spec fn due(link: Link, endpoint: Endpoint, standings: Standings) -> Int {
  match endpoint {
    :seeker(id) if id == link.seeker => part_of(standings.get(:vacancy(link.vacancy)), link.fit)
    :vacancy(id) if id == link.vacancy => part_of(standings.get(:seeker(link.seeker)), link.fit)
    else => 0
  }
}

spec fn part_of(standing: Standing?, fit: Int) -> Int {
  if standing is some(whole) and whole.fit != 0 { whole.score * fit / whole.fit } else { 0 }
}

pub fn add(edit partials: Partials, endpoint: Endpoint, more: Partial) {
  // The points and the count of links go to that endpoint in full, and to no other.
  claim every other: Endpoint {
    points_of(partials, other)
      == points_of(old partials, other) + if other == endpoint { more.points } else { 0 }
  }

  claim every other: Endpoint {
    links_of(partials, other)
      == links_of(old partials, other) + if other == endpoint { more.links } else { 0 }
  }

  claim every other: Endpoint {
    partials.has(other) == (other == endpoint or (old partials).has(other))
  }

  edit partial = partials.get_or_insert(endpoint, Partial {})
  partial.points += more.points
  partial.links += more.links
}

// Adds up what one worker's links bring to each of their endpoints.
pub fn gather(links: [Link], standings: Standings) -> Partials {
  // Each link contributes exactly once to each of its two endpoints, and to nothing else.
  claim every end: Endpoint {
    points_of(result, end) == links.sum(link => due(link, end, standings))
  }

  // The count that a master checks is the number of links that contributed.
  claim every end: Endpoint {
    links_of(result, end) == links.count(link => link.touches(end))
  }

  // An endpoint has a partial score if it has a link here, even one that brings it no points.
  claim every end: Endpoint {
    result.has(end) == any link in links { link.touches(end) }
  }

  var partials: Partials = Map()
  for at, link in links {
    invariant every end: Endpoint {
      points_of(partials, end) == links[..at].sum(link => due(link, end, standings))
    }

    invariant every end: Endpoint {
      links_of(partials, end) == links[..at].count(link => link.touches(end))
    }

    invariant every end: Endpoint {
      partials.has(end) == any link in links[..at] { link.touches(end) }
    }

    [seeker, vacancy] = link.ends()
    add(edit partials, seeker, carried(link, standings[vacancy]))
    add(edit partials, vacancy, carried(link, standings[seeker]))
  }

  partials
}

fn carried(link: Link, from: Standing) -> Partial {
  Partial { points: from.score * link.fit / from.fit, links: 1 }
}

pub fn next_score(points: Int) -> Int { base_score + points * kept_percent / 100 }

// However the links are ordered and divided among workers, their subtotals add up to the same
// points and the same count of links.
pub proof fn division_is_harmless(
  links: [Link],
  shards: [List<Link>],
  end: Endpoint,
  standings: Standings,
) {
  require is_permutation(shards.flat_map(shard => shard), links)
  claim shards.sum(shard => shard.sum(link => due(link, end, standings)))
    == links.sum(link => due(link, end, standings))
  claim shards.sum(shard => shard.count(link => link.touches(end)))
    == links.count(link => link.touches(end))

  subtotals_add_up(shards, end, standings)
}

proof fn subtotals_add_up(shards: [List<Link>], end: Endpoint, standings: Standings) {
  claim shards.sum(shard => shard.sum(link => due(link, end, standings)))
    == shards.flat_map(shard => shard).sum(link => due(link, end, standings))
  claim shards.sum(shard => shard.count(link => link.touches(end)))
    == shards.flat_map(shard => shard).count(link => link.touches(end))

  if shards.size > 0 { subtotals_add_up(shards[..shards.size - 1], end, standings) }
}
