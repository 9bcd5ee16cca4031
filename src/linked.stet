// The pairs that are linked at some line of a script.
import sorted { SortedMap }
import ./graph { Id, Pair }

pub type Kind = seeker | vacancy

// The endpoints of one kind from `first` to `last`, both included.
pub data Range { kind: Kind, first: Id, last: Id }

// For each kind, the pairs of each number. One that has been removed since may still be listed.
type Index = [SortedMap<Id, List<Pair>>; 2]

pub type Linked {
  pairs: Set<Pair> = Set(),
  index: Index? = none,  // It's built by the first `close`, so other scripts don't pay for it.
}

pub fn Linked.new() -> Linked { Linked {} }

pub fn Linked.has(self, pair: Pair) -> Bool { @pairs.has(pair) }

// Returns false if the pair was already linked.
pub fn Linked.add(edit self, pair: Pair) -> Bool {
  if edit @index is some(index) { list_in(edit index, pair) }
  @pairs.add(pair)
}

// Returns false if the pair wasn't linked.
pub fn Linked.remove(edit self, pair: Pair) -> Bool { @pairs.swap_remove(pair) }

// Removes every pair with an endpoint in the range, and returns them. The range's width costs
// nothing, and each listing in the index is visited once at most.
pub fn Linked.close(edit self, range: Range) -> List<Pair> {
  if @index is none { @index = index_of(@pairs) }
  edit index = @index else panic("it was just built")
  edit listings = index[Int(range.kind)]
  var closed = List<Pair>()
  for id in listings.iter().at_least(range.first).at_most(range.last).map((id, _) => id) {
    for pair in listings.remove(id) else panic("it was just found") {
      if @pairs.swap_remove(pair) { closed.push(pair) }
    }
  }

  closed
}

fn index_of(pairs: Set<Pair>) -> Index {
  var index: Index = [SortedMap(), SortedMap()]
  for pair in pairs { list_in(edit index, pair) }
  index
}

fn list_in(edit index: Index, pair: Pair) {
  index[Int(Kind.seeker)].get_or_insert(pair.seeker, []).push(pair)
  index[Int(Kind.vacancy)].get_or_insert(pair.vacancy, []).push(pair)
}
