// The links that live on one worker, and its replica of each endpoint that they touch.
import ./graph { Endpoint, Link }

// A link on its way to a worker, with the latest scores of its endpoints. Since the scores travel
// with it, any holder of an endpoint can take over as its master with no handover.
pub data Parcel { link: Link, seeker_score: Int, vacancy_score: Int }

// How many of an endpoint's links are on one worker, and their total fit.
pub data Holding { links: Int = 0, fit: Int = 0 }

pub data Replica { holding: Holding = Holding {}, score: Int }

pub type Shard {
  pub readonly links: Set<Link> = Set(),
  pub readonly replicas: Map<Endpoint, Replica> = Map(),
  unannounced: Set<Endpoint> = Set(),
}

pub fn Shard.new() -> Shard { Shard {} }

pub fn Shard.add(edit self, parcel: Parcel) {
  link = parcel.link
  if not @links.add(link) { panic("a link was delivered twice") }
  [seeker, vacancy] = link.ends()
  for (end, score) in [(seeker, parcel.seeker_score), (vacancy, parcel.vacancy_score)] {
    edit holding = @replicas.get_or_insert(end, Replica { score }).holding
    holding.links += 1
    holding.fit += link.fit
    @unannounced.add(end)
  }
}

// An endpoint's replica goes away with its last link.
pub fn Shard.remove(edit self, link: Link) -> Parcel {
  if not @links.swap_remove(link) { panic("a link was sent away twice") }
  [seeker, vacancy] = link.ends()
  parcel = Parcel {
    link,
    seeker_score: @replicas[seeker].score,
    vacancy_score: @replicas[vacancy].score,
  }

  for end in [seeker, vacancy] {
    edit holding = @replicas[end].holding
    holding.links -= 1
    holding.fit -= link.fit
    if holding.links == 0 { @replicas.swap_remove(end) }
    @unannounced.add(end)
  }

  parcel
}

pub fn Shard.set_score(edit self, endpoint: Endpoint, score: Int) {
  @replicas[endpoint].score = score
}

// Returns the holdings that have changed since the last call. One that's gone has no links.
pub fn Shard.take_changes(edit self) -> List<(Endpoint, Holding)> {
  changes = @unannounced.map(end => (end, @replicas.get(end)?.holding else Holding {}))
  @unannounced.clear()
  changes
}

pub fn Shard.mark_all_changed(edit self) {
  for end, _ in @replicas { @unannounced.add(end) }
}
