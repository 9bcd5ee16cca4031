// The pairs that are linked at some line of a script.
import sorted { SortedMap }
import ./graph { Id, Pair }

// Both ends are included.
pub type Range = seekers(first: Id, last: Id) | vacancies(first: Id, last: Id)

// The pairs of each number. One that has been removed since may still be listed.
type Listings = SortedMap<Id, List<Pair>>

data Index { seekers: Listings = SortedMap(), vacancies: Listings = SortedMap() }

pub type Linked {
  pairs: Set<Pair> = Set(),
  index: Index? = none,  // It's built by the first `close`, so other scripts don't pay for it.
}

pub fn Linked.new() -> Linked { Linked {} }

pub fn Linked.has(self, pair: Pair) -> Bool { @pairs.has(pair) }

// Returns false if the pair was already linked.
pub fn Linked.add(edit self, pair: Pair) -> Bool {
  if edit @index is some(index) { list_in(edit index, pair) }
  @pairs.add(pair)
}

// Returns false if the pair wasn't linked.
pub fn Linked.remove(edit self, pair: Pair) -> Bool { @pairs.swap_remove(pair) }

// Removes every pair with an endpoint in the range, and returns them.
pub fn Linked.close(edit self, range: Range) -> List<Pair> {
  if @index is none { @index = index_of(@pairs) }
  edit index = @index else panic("it was just built")
  match range {
    :seekers(first, last) => remove_listed(edit index.seekers, first, last, edit @pairs)
    :vacancies(first, last) => remove_listed(edit index.vacancies, first, last, edit @pairs)
  }
}

// The range's width costs nothing, and each listing is visited once at most.
fn remove_listed(
  edit listings: Listings,
  first: Id,
  last: Id,
  edit pairs: Set<Pair>,
) -> List<Pair> {
  var removed = List<Pair>()
  for id in listings.iter().at_least(first).at_most(last).map((id, _) => id) {
    for pair in listings.remove(id) else panic("it was just found") {
      if pairs.swap_remove(pair) { removed.push(pair) }
    }
  }

  removed
}

fn index_of(pairs: Set<Pair>) -> Index {
  var index = Index {}
  for pair in pairs { list_in(edit index, pair) }
  index
}

fn list_in(edit index: Index, pair: Pair) {
  index.seekers.get_or_insert(pair.seeker, []).push(pair)
  index.vacancies.get_or_insert(pair.vacancy, []).push(pair)
}
