// What the board keeps from round to round: its links, where each one lives, and the scores that it
// last published. Only a finished round moves a link or changes a score.
import ./graph { Amendment, Endpoint, Fit, Link, Pair, Revision, Scores }
import ./mailbox { Letter }
import ./plan { WorkerId }
import ./protocol { Entry, Verdict }
import ./scoring
import ./shard { Parcel }

pub data Result { master: WorkerId, verdict: Verdict }

// What the workers have reported in the round that's under way.
pub type Reports { results: Map<Endpoint, Result> = Map(), receipts: Map<Link, WorkerId> = Map() }

pub fn Reports.new() -> Reports { Reports {} }

spec fn verdicts_in(entries: [Entry], end: Endpoint) -> Int {
  entries.count(entry => entry is :verdict(scored, _) and scored == end)
}

pub fn Reports.read(edit self, letter: Letter) {
  // Each report is filed once, so a second master or a second owner can't get past here.
  claim every end: Endpoint {
    Int(@results.has(end)) == Int((old @results).has(end)) + verdicts_in(letter.batch.value, end)
  }

  claim every link: Link {
    Int(@receipts.has(link))
      == Int((old @receipts).has(link)) + letter.batch.value.count_of(:receipt(link))
  }

  // It's filed under its sender, and the earlier ones stand.
  claim every entry in letter.batch.value {
    match entry {
      :verdict(end, verdict) => @results.get(end) == Result { master: letter.from, verdict }
      :receipt(link) => @receipts.get(link) == letter.from
      else => false
    }
  }

  claim every end, earlier in old @results { @results.get(end) == earlier }
  claim every link, earlier in old @receipts { @receipts.get(link) == earlier }

  for at, entry in letter.batch.value {
    invariant every end: Endpoint {
      Int(@results.has(end))
        == Int((old @results).has(end)) + verdicts_in(letter.batch.value[..at], end)
    }

    match entry {
      :verdict(endpoint, verdict) => {
        if @results.has(endpoint) { panic("an endpoint has two masters") }
        @results[endpoint] = Result { master: letter.from, verdict }
      }
      :receipt(link) => {
        if @receipts.has(link) { panic("a link lives on two workers") }
        @receipts[link] = letter.from
      }
      else => panic("the board got a worker's mail")
    }
  }
}

// How many links got a worker in a round, and how many of the round before were revised.
pub data Changes {
  placed: Int = 0,     // They were new.
  recovered: Int = 0,  // Their worker had been dropped.
  moved: Int = 0,      // They came from another worker.
  removed: Int = 0,
  refitted: Int = 0,
}

pub type Ledger {
  pub readonly owners: Map<Link, WorkerId> = Map(),
  pub readonly results: Map<Endpoint, Result> = Map(),
  // What the round under way has to tell each link's worker.
  pub readonly revisions: List<(WorkerId, Revision)> = [],
  arrivals: List<Link> = [],
  // The last word on each pair that's been amended since a round.
  amended: Map<Pair, Fit?> = Map(),
}

pub fn Ledger.new() -> Ledger { Ledger {} }

// The caller makes sure that the pair isn't linked at the moment.
pub fn Ledger.add(edit self, link: Link) {
  claim identical(self, Ledger { ..old self, arrivals: @arrivals, amended: @amended })
    and @arrivals == old @arrivals + [link]

  // It overrides an earlier removal of the pair, and of no other.
  claim every pair: Pair {
    @amended.get(pair)
      == if pair == link.pair() and (old @amended).has(pair) {
        some(some(link.fit))
      } else {
        (old @amended).get(pair)
      }
  }

  @arrivals.push(link)
  if edit @amended.get(link.pair()) is some(fit) { fit = link.fit }
}

// The caller makes sure that the pair is linked at the moment.
pub fn Ledger.amend(edit self, amendment: Amendment) {
  claim identical(self, Ledger { ..old self, amended: @amended })
  claim every pair: Pair {
    @amended.get(pair)
      == if pair == amendment.pair { some(amendment.fit) } else { (old @amended).get(pair) }
  }

  @amended[amendment.pair] = amendment.fit
}

// Whether a link agrees with the last word on its pair, if there's been any.
spec fn Ledger.is_current(self, link: Link) -> Bool {
  @amended.get(link.pair()) is none or @amended.get(link.pair()) == some(some(link.fit))
}

// What the amendments make of a link.
fn Ledger.latest(self, link: Link) -> Link? {
  claim (result is none) == (@amended.get(link.pair()) is some(none))
  claim if result is some(now) { now.pair() == link.pair() and @is_current(now) }
  claim if @is_current(link) { result == link }

  fit = @amended.get(link.pair()) else return link
  Link { ..link, fit: try fit }
}

// Applies the amendments, once before each round. The links keep their order, so what follows
// depends only on how they differ from the last round's, and not on how that came about.
pub fn Ledger.settle(edit self) {
  // No link is left that has been removed, or that has an earlier fit.
  claim every link, _ in @owners { (old self).is_current(link) }
  claim every link in @arrivals { (old self).is_current(link) }

  // A link that's still there stays with its worker, and no other gets one.
  claim every was, _ in old @owners {
    if (old self).latest(was) is some(link) { @owners.has(link) }
  }

  claim every link, owner in @owners {
    any was, earlier in old @owners { (old self).latest(was) == link and earlier == owner }
  }

  // A link that differs makes one revision for its worker, and one that doesn't makes none.
  claim @revisions == old @revisions + (old self).differences()

  // An amended link waits for a worker once, and only if it has none. The others wait as before.
  claim every link: Link {
    @arrivals.count_of(link) == (old self).times_new(old @arrivals, link, @owners.has(link))
  }

  claim @amended.is_empty() and identical(@results, old @results)

  if @amended.is_empty() { return }
  @revisions += @differences()
  var owners = Map<Link, WorkerId>()
  for was, owner in @owners {
    if @latest(was) is some(link) { owners[link] = owner }
  }

  @owners = owners
  @arrivals = @new_links()
  @amended.clear()
}

fn Ledger.differences(self) -> List<(WorkerId, Revision)> {
  claim result == @owners.entry_list()
    .filter(held => not @is_current(held.key))
    .map(held => (held.value, Revision { was: held.key, now: @latest(held.key) }))

  @owners.filter_map((was, owner) => {
    now = @latest(was)
    if now == was { none } else { (owner, Revision { was, now }) }
  })
}

// How many times some arrivals leave a link waiting for a worker, once they're amended.
spec fn Ledger.times_new(self, arrivals: [Link], link: Link, has_worker: Bool) -> Int {
  if not @amended.has(link.pair()) { return arrivals.count_of(link) }
  Int(@is_current(link) and not has_worker and arrivals.any(came => came.pair() == link.pair()))
}

// An amended pair may have arrived several times, and then it's the last that counts. It isn't new
// at all if it still has a worker from the last round.
fn Ledger.new_links(self) -> List<Link> {
  claim every link: Link {
    result.count_of(link) == @times_new(@arrivals, link, @owners.has(link))
  }

  var links = List<Link>(), seen = Set<Link>()
  for at, arrival in reverse @arrivals {
    invariant every link: Link {
      links.count_of(link) == @times_new(@arrivals[at..], link, @owners.has(link))
    }

    invariant every link: Link {
      seen.has(link) == (@amended.has(link.pair()) and links.count_of(link) > 0)
    }

    link = @latest(arrival) else continue
    if not @amended.has(link.pair()) or (not @owners.has(link) and seen.add(link)) {
      links.push(link)
    }
  }

  links.reversed()
}

pub fn Ledger.link_count(self) -> Size { @owners.size + @arrivals.size }

pub spec fn Ledger.load(self, worker: WorkerId) -> Int {
  @owners.count((_, owner) => owner == worker)
}

// How many links each member has on record.
pub fn Ledger.loads(self, members: [WorkerId]) -> Map<WorkerId, Int> {
  claim every worker: WorkerId { result.has(worker) == members.has(worker) }
  claim every worker, load in result { load == @load(worker) }

  var loads = Map.of(members, member => (member, 0))
  for at, owner in @owners.values() {
    invariant every worker, load in loads { load == @owners.values()[..at].count_of(worker) }

    if edit loads.get(owner) is some(load) { load += 1 }
  }

  loads
}

pub fn Ledger.scores(self) -> Scores {
  Map.of_pairs(@results.map((endpoint, result) => (endpoint, result.verdict.score)))
}

// How many times a link is waiting for a worker, because it's new or its worker is gone.
pub spec fn Ledger.waiting(self, members: [WorkerId], link: Link) -> Int {
  @arrivals.count_of(link) + Int(@owners.get(link) is some(owner) and not members.has(owner))
}

// The links that need a worker: those whose worker is gone, and then the new ones.
pub fn Ledger.unplaced(self, members: [WorkerId]) -> List<Parcel> {
  // Each is handed out once, and a link that a member holds isn't handed out at all.
  claim every link: Link {
    result.count(parcel => parcel.link == link) == @waiting(members, link)
  }

  // It carries the scores that were last published.
  claim every parcel in result {
    parcel.seeker_score == @published(:seeker(parcel.link.seeker))
      and parcel.vacancy_score == @published(:vacancy(parcel.link.vacancy))
  }

  present = Set.of(members)
  orphans = @owners.filter_map((link, owner) => if present.has(owner) { none } else { link })
  prove every link: Link {
    orphans.count_of(link) == Int(@owners.get(link) is some(owner) and not members.has(owner))
  }

  (orphans + @arrivals).map(link => @parcel(link))
}

spec fn Ledger.published(self, end: Endpoint) -> Int {
  if @results.get(end) is some(last) { last.verdict.score } else { scoring.starting_score }
}

fn Ledger.parcel(self, link: Link) -> Parcel {
  [seeker, vacancy] = link.ends()
  Parcel { link, seeker_score: @score(seeker), vacancy_score: @score(vacancy) }
}

fn Ledger.score(self, endpoint: Endpoint) -> Int {
  @results.get(endpoint)?.verdict.score else scoring.starting_score
}

pub fn Ledger.commit(edit self, take reports: Reports, members: [WorkerId]) -> Changes {
  // A link is on record with the worker that gained it, or else with the one that had it.
  claim every link: Link {
    @owners.get(link) == ((old reports).receipts.get(link) else (old @owners).get(link))
  }

  claim @arrivals.is_empty() and identical(@results, (old reports).results)
  claim @revisions.is_empty()

  // These hold because they're checked below. No link is forgotten, invented or left on a worker
  // that's gone, and the masters counted each at both ends.
  claim every link in old @arrivals { @owners.has(link) }
  claim @owners.size == old @owners.size + old @arrivals.size
  claim every _, owner in @owners { members.has(owner) }
  claim @results.values().sum(scored => scored.verdict.links) == 2 * @owners.size

  links = @link_count()
  counted = reports.results.values().sum(result => result.verdict.links)
  if counted != 2 * links { panic("the links weren't each counted once at both ends") }

  present = Set.of(members)
  removed = @revisions.count(((_, revision)) => revision.now is none)
  var changes = Changes { removed, refitted: @revisions.size - removed }
  for link, worker in reports.receipts {
    match @owners.put(link, worker) {
      none => changes.placed += 1
      some(owner) if not present.has(owner) => changes.recovered += 1
      some(owner) => if owner != worker { changes.moved += 1 }
    }
  }

  if not @arrivals.all(link => @owners.has(link)) { panic("a new link has no worker") }
  if @owners.size != links { panic("a worker has a link that never arrived") }
  if not @owners.all((_, owner) => present.has(owner)) { panic("a link wasn't recovered") }
  @arrivals.clear()
  @revisions.clear()
  @results = take reports.results
  changes
}
