type Few = Int where 0 <= it <= 2

fn parcel(seeker: Few, vacancy: Few) -> Parcel {
  link = Link { seeker, vacancy, fit: 1 + seeker + 3 * vacancy }
  Parcel { link, seeker_score: 100 + seeker, vacancy_score: 200 + vacancy }
}

test "the replicas and the announced changes follow the links" (toggles: List<(Few, Few)>) {
  var shard = Shard(), announced = Map<Endpoint, Holding>()
  for (seeker, vacancy) in toggles {
    sent = parcel(seeker, vacancy)
    if shard.links.has(sent.link) {
      expect shard.remove(sent.link) == sent
    } else {
      shard.add(sent)
    }

    var expected = Map<Endpoint, Holding>()
    for end in shard.links.keys().flat_map(link => copy link.ends()[..]) {
      links = shard.links.keys().filter(link => link.ends().has(end))
      expected[end] = Holding { links: links.size, fit: links.sum(link => Int(link.fit)) }
    }

    for (end, holding) in shard.take_changes() { announced[end] = holding }
    expect announced.filter((_, holding) => holding.links > 0) == expected
    expect Map.of_pairs(shard.replicas.map((end, replica) => (end, replica.holding))) == expected
  }
}

test "a change is announced once, unless everything is asked for again" {
  var shard = Shard()
  shard.add(parcel(0, 0))
  expect shard.take_changes().size == 2
  expect shard.take_changes().is_empty()
  shard.mark_all_changed()
  expect shard.take_changes().size == 2
}

test "a link leaves with its endpoints' latest scores" {
  var shard = Shard()
  shard.add(parcel(0, 0))
  shard.set_score(:vacancy(0), 7)
  expect shard.remove(parcel(0, 0).link) == Parcel { ..parcel(0, 0), vacancy_score: 7 }
}
