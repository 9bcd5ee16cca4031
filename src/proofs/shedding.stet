// Why shedding leaves fewer mirrors.
part of shedding

proof fn one_link_leaves(links: [Link], moves: [Move], move: Move, end: Endpoint) {
  require links.all_distinct(link => link), links.has(move.link), not is_moved(moves, move.link)
  claim links_left(links, moves + [move], end)
    == links_left(links, moves, end) - Int(move.link.touches(end))

  if links.find(move.link) is some(at) {
    count_differs_at(
      links,
      at,
      link => link.touches(end) and not is_moved(moves + [move], link),
      link => link.touches(end) and not is_moved(moves, link),
    )
  }
}

proof fn filter_twice(
  links: [Link],
  first: fn(Link) -> Bool,
  second: fn(Link) -> Bool,
  both: fn(Link) -> Bool,
) {
  require every link in links { both(link) == (first(link) and second(link)) }
  claim links.filter(first).filter(second) == links.filter(both)

  if links.size > 0 { filter_twice(links[..links.size - 1], first, second, both) }
}
