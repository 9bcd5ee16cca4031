import ./single_machine

type Few = Int where 0 <= it <= 3

test "any split of the links gives a single machine's scores" (
  homes: Map<(Few, Few), (graph.Fit, Few)>,
  previous: u32,
) {
  placed =
    homes.map((pair, home) => (Link { seeker: pair.0, vacancy: pair.1, fit: home.0 }, home.1))
  var standings: Standings = Map()
  for (link, _) in placed {
    for end in link.ends() {
      standings.get_or_insert(end, Standing {
        score: previous + standings.size,
        fit: 0,
      }).fit += link.fit
    }
  }

  var totals: Partials = Map()
  for worker in 0..=3 {
    links = placed.filter(entry => entry.1 == worker).map(entry => entry.0)
    for end, partial in gather(links, standings) { add(edit totals, end, partial) }
  }

  before = Map.of_pairs(standings.map((end, standing) => (end, standing.score)))
  expect Map.of_pairs(totals.map((end, total) => (end, next_score(total.points))))
    == single_machine.score_round(placed.map(entry => entry.0), before)
  expect totals.values().sum(total => total.links) == 2 * placed.size
}
