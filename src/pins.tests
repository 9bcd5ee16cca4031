type Few = Int where 0 <= it <= 3

fn pinned_by(lines: [(Few, Few?)]) -> Pinned {
  var pinned: Pinned = Map()
  for (id, worker) in lines { apply(edit pinned, Pin { endpoint: :vacancy(id), worker }) }
  pinned
}

test "a later pin replaces an earlier one, and many can share a worker" {
  expect pinned_by([(1, 2), (2, 3), (1, 3), (1, 3), (3, 1), (3, none)])
    == Map.of_pairs([(Endpoint.vacancy(1), 3), (:vacancy(2), 3)])
}

test "the differences turn the earlier pins into the later, and each is needed" (
  earlier: List<(Few, Few?)>,
  later: List<(Few, Few?)>,
) {
  var pinned = pinned_by(earlier)
  now = pinned_by(earlier + later)
  for pin in differences(pinned, now) {
    expect pinned.get(pin.endpoint) != pin.worker
    apply(edit pinned, pin)
  }

  expect pinned == now
}

test "the differences list seekers first, and then go by number" {
  now: Pinned = Map.of_pairs([(Endpoint.vacancy(1), 1), (:seeker(10), 1), (:seeker(9), 1)])
  expect differences(Map(), now).map(pin => pin.endpoint.label()) == ["s9", "s10", "v1"]
}
