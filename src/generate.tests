test "every seeker gets distinct links to vacancies that exist" (seed: u32, seekers: u8, most: u8) {
  var rng = random.new(seed)
  vacancies = Int(most) + 1
  made = links(edit rng, 10, seekers, vacancies)
  expect made.all(link => 1 <= link.vacancy <= vacancies and 10 < link.seeker <= 10 + Int(seekers))
  expect Set.of(made.map(link => link.seeker)).size == seekers
  expect made.group_by(link => link.seeker).all((_, group) => group.size <= 6)
  expect Set.of(made.map(link => (link.seeker, link.vacancy))).size == made.size
}

test "a few vacancies have enormous numbers of links" {
  var rng = random.new(1)
  made = links(edit rng, 0, 5000, 1000)
  sizes = made.group_by(link => link.vacancy).map((_, group) => group.size).sorted()
  median = sizes[sizes.size / 2]
  expect sizes[sizes.size - 1] > 100 * median
}
