const links: List<Link> = [
  Link { seeker: 1, vacancy: 1, fit: 60 },
  Link { seeker: 1, vacancy: 2, fit: 30 },
  Link { seeker: 2, vacancy: 1, fit: 40 },
]

fn scores(s1: Int, s2: Int, v1: Int, v2: Int) -> Scores {
  Map.of_pairs([(:seeker(1), s1), (:seeker(2), s2), (:vacancy(1), v1), (:vacancy(2), v2)])
}

test "two rounds that were worked out by hand" {
  // s1 receives 6000 + 10000, s2 4000, v1 6666 + 10000 and v2 3333.
  first = score_round(links, Map())
  expect first == scores(15_100, 4900, 15_666, 4333)

  // s1 receives 9399 + 4333, s2 6266, v1 10066 + 4900 and v2 5033.
  expect score_round(links, first) == scores(13_172, 6826, 14_221, 5778)
}

test "the order of the links doesn't matter" {
  expect score_round(links.reversed(), Map()) == score_round(links, Map())
}

expect score_round([], Map()).is_empty()

test "an endpoint keeps its score while it has links, and otherwise starts again" {
  var machine = SingleMachine()
  for link in links { machine.add_link(link) }
  machine.run_round()
  machine.amend(Amendment { pair: links[0].pair(), fit: 30 })
  machine.amend(Amendment { pair: links[2].pair(), fit: none })
  machine.run_round()

  // s1 receives 15666 + 4333, and v1 and v2 each half of 15100.
  expect machine.scores
    == Map.of_pairs([(:seeker(1), 18_499), (:vacancy(1), 7917), (:vacancy(2), 7917)])

  // s2 is back with 10000, and v1 receives that and half of 18499.
  machine.add_link(links[2])
  machine.run_round()
  expect machine.scores[:vacancy(1)] == 17_861
}
