// What the board keeps from round to round: its links, where each one lives, and the scores that it
// last published. Only a finished round changes those.
import ./graph { Endpoint, Link, Scores }
import ./mailbox { Letter }
import ./plan { WorkerId }
import ./protocol { Verdict }
import ./scoring
import ./shard { Parcel }

pub data Result { master: WorkerId, verdict: Verdict }

// What the workers have reported in the round that's under way.
pub type Reports { results: Map<Endpoint, Result> = Map(), receipts: Map<Link, WorkerId> = Map() }

pub fn Reports.new() -> Reports { Reports {} }

pub fn Reports.read(edit self, letter: Letter) {
  for entry in letter.batch.value {
    match entry {
      :verdict(endpoint, verdict) => {
        if @results.has(endpoint) { panic("an endpoint has two masters") }
        @results[endpoint] = Result { master: letter.from, verdict }
      }
      :receipt(link) => {
        if @receipts.has(link) { panic("a link lives on two workers") }
        @receipts[link] = letter.from
      }
      else => panic("the board got a worker's mail")
    }
  }
}

// How many links got a worker in a round.
pub data Changes {
  placed: Int = 0,     // They were new.
  recovered: Int = 0,  // Their worker had been dropped.
  moved: Int = 0,      // They came from another worker.
}

pub type Ledger {
  pub readonly owners: Map<Link, WorkerId> = Map(),
  pub readonly results: Map<Endpoint, Result> = Map(),
  arrivals: List<Link> = [],
}

pub fn Ledger.new() -> Ledger { Ledger {} }

// The caller makes sure that a seeker and a vacancy are only linked once.
pub fn Ledger.add(edit self, link: Link) { @arrivals.push(link) }

pub fn Ledger.link_count(self) -> Size { @owners.size + @arrivals.size }

pub fn Ledger.scores(self) -> Scores {
  Map.of_pairs(@results.map((endpoint, result) => (endpoint, result.verdict.score)))
}

// The links that need a worker: those whose worker is gone, and then the new ones.
pub fn Ledger.unplaced(self, members: [WorkerId]) -> List<Parcel> {
  present = Set.of(members)
  orphans = @owners.filter_map((link, owner) => if present.has(owner) { none } else { link })
  (orphans + @arrivals).map(link => @parcel(link))
}

fn Ledger.parcel(self, link: Link) -> Parcel {
  [seeker, vacancy] = link.ends()
  Parcel { link, seeker_score: @score(seeker), vacancy_score: @score(vacancy) }
}

fn Ledger.score(self, endpoint: Endpoint) -> Int {
  @results.get(endpoint)?.verdict.score else scoring.starting_score
}

pub fn Ledger.commit(edit self, take reports: Reports, members: [WorkerId]) -> Changes {
  counted = reports.results.values().sum(result => result.verdict.links)
  if counted != 2 * @link_count() { panic("the links weren't each counted once at both ends") }

  present = Set.of(members)
  var changes = Changes {}
  for link, worker in reports.receipts {
    match @owners.put(link, worker) {
      none => changes.placed += 1
      some(owner) if not present.has(owner) => changes.recovered += 1
      some(owner) => if owner != worker { changes.moved += 1 }
    }
  }

  @arrivals.clear()
  @results = take reports.results
  changes
}
