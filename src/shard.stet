// The links that live on one worker, and its replica of each endpoint that they touch.
import ./graph { Endpoint, Fit, Link, Revision }

// A link on its way to a worker, with the latest scores of its endpoints. Since the scores travel
// with it, any holder of an endpoint can take over as its master with no handover.
pub data Parcel { link: Link, seeker_score: Int, vacancy_score: Int }

// How many of an endpoint's links are on one worker, and their total fit.
pub data Holding { links: Int = 0, fit: Int = 0 }

pub data Replica { holding: Holding = Holding {}, score: Int }

pub type Replicas = Map<Endpoint, Replica>

pub type Shard {
  pub readonly links: Set<Link> = Set(),
  pub readonly replicas: Replicas = Map(),
  unannounced: Set<Endpoint> = Set(),
}
  // There's a replica of each endpoint that has a link here, and of no other. It counts just those
  // links.
  claim every _, replica in @replicas { replica.holding.links > 0 }
  claim every end: Endpoint {
    holding_in(@replicas, end).links == @links.keys().count(link => link.touches(end))
  }

  claim every end: Endpoint { holding_in(@replicas, end).fit == fit_at(@links.keys(), end) }

spec fn fit_at(links: [Link], end: Endpoint) -> Int {
  links.sum(link => if link.touches(end) { Int(link.fit) } else { 0 })
}

proof fn no_links_no_fit(links: [Link], end: Endpoint) {
  claim if links.count(link => link.touches(end)) == 0 { fit_at(links, end) == 0 }
}

spec fn holding_in(replicas: Replicas, end: Endpoint) -> Holding {
  replicas.get(end)?.holding else Holding {}
}

spec fn Shard.score(self, end: Endpoint) -> Int? { @replicas.get(end)?.score }

pub fn Shard.new() -> Shard {
  claim result.links.is_empty()

  Shard {}
}

pub fn Shard.add(edit self, parcel: Parcel) {
  // The link wasn't here and now is, and no other comes or goes.
  claim not (old @links).has(parcel.link) and @links.size == old @links.size + 1
  claim every other: Link {
    @links.has(other) == (other == parcel.link or (old @links).has(other))
  }

  // A new replica starts from the parcel's score, and the others keep theirs.
  claim every end: Endpoint {
    @score(end)
      == if (old @replicas).has(end) or not parcel.link.touches(end) {
        (old self).score(end)
      } else if end is :seeker(_) {
        parcel.seeker_score
      } else {
        parcel.vacancy_score
      }
  }

  claim every end: Endpoint {
    @unannounced.has(end) == (parcel.link.touches(end) or (old @unannounced).has(end))
  }

  link = parcel.link
  if not @links.add(link) { panic("a link was delivered twice") }
  [seeker, vacancy] = link.ends()
  count_in(edit @replicas, seeker, link.fit, parcel.seeker_score)
  count_in(edit @replicas, vacancy, link.fit, parcel.vacancy_score)
  @unannounced.add(seeker)
  @unannounced.add(vacancy)
}

fn count_in(edit replicas: Replicas, end: Endpoint, fit: Fit, score: Int) {
  edit holding = replicas.get_or_insert(end, Replica { score }).holding
  holding.links += 1
  holding.fit += fit
}

pub fn Shard.remove(edit self, link: Link) -> Parcel {
  // The link was here and now isn't, and no other comes or goes.
  claim (old @links).has(link) and @links.size == old @links.size - 1
  claim every other: Link {
    @links.has(other) == (other != link and (old @links).has(other))
  }

  // It leaves with its endpoints' scores, and the replicas that stay keep theirs.
  claim result.link == link
  claim (old self).score(:seeker(link.seeker)) == result.seeker_score
  claim (old self).score(:vacancy(link.vacancy)) == result.vacancy_score
  claim every end, replica in @replicas { (old self).score(end) == replica.score }

  claim every end: Endpoint {
    @unannounced.has(end) == (link.touches(end) or (old @unannounced).has(end))
  }

  if not @links.swap_remove(link) { panic("a link was sent away twice") }
  [seeker, vacancy] = link.ends()
  parcel = Parcel {
    link,
    seeker_score: @replicas[seeker].score,
    vacancy_score: @replicas[vacancy].score,
  }

  proof no_links_no_fit(@links.keys(), seeker)
  proof no_links_no_fit(@links.keys(), vacancy)
  count_out(edit @replicas, seeker, link.fit)
  count_out(edit @replicas, vacancy, link.fit)
  @unannounced.add(seeker)
  @unannounced.add(vacancy)
  parcel
}

// An endpoint's replica goes away with its last link.
fn count_out(edit replicas: Replicas, end: Endpoint, fit: Fit) {
  claim (old replicas).get(end) is some(was)
    and replicas.get(end)
      == if was.holding.links == 1 {
        none
      } else {
        Replica {
          ..was,
          holding: Holding { links: was.holding.links - 1, fit: was.holding.fit - fit },
        }
      }

  claim every other: Endpoint {
    other == end or replicas.get(other) == (old replicas).get(other)
  }

  edit holding = replicas[end].holding
  holding.links -= 1
  holding.fit -= fit
  if holding.links == 0 { replicas.swap_remove(end) }
}

pub fn Shard.revise(edit self, revision: Revision) {
  // The link as it was is gone, any that takes its place is here, and no other comes or goes.
  claim every link: Link {
    Int(@links.has(link)) == Int((old @links).has(link)) + revision.effect_on(link)
  }

  parcel = @remove(revision.was)
  if revision.now is some(link) { @add(Parcel { ..parcel, link }) }
}

pub fn Shard.set_score(edit self, endpoint: Endpoint, score: Int) {
  claim every end: Endpoint {
    @score(end) == if end == endpoint { score } else { (old self).score(end) }
  }

  claim identical(self, Shard { ..old self, replicas: @replicas })

  @replicas[endpoint].score = score
}

// Returns the holdings that have changed since the last call. One that's gone has no links.
pub fn Shard.take_changes(edit self) -> List<(Endpoint, Holding)> {
  claim result == (old @unannounced).keys().map(end => (end, holding_in(@replicas, end)))
  claim @unannounced.is_empty()
  claim identical(@links, old @links) and identical(@replicas, old @replicas)

  changes = @unannounced.map(end => (end, @replicas.get(end)?.holding else Holding {}))
  @unannounced.clear()
  changes
}

pub fn Shard.mark_all_changed(edit self) {
  claim every end: Endpoint {
    @unannounced.has(end) == (@replicas.has(end) or (old @unannounced).has(end))
  }

  claim identical(@links, old @links) and identical(@replicas, old @replicas)

  for end, _ in @replicas { @unannounced.add(end) }
}

pub fn Shard.shrink_to_fit(edit self) {
  claim self == old self

  @links.shrink_to_fit()
  @replicas.shrink_to_fit()
  @unannounced.shrink_to_fit()
}
