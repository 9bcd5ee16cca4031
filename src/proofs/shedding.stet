// Why shedding leaves fewer mirrors.
part of shedding

// A worker in one pass: the links and rosters that it starts with, and the moves that it makes.
pub data Member { id: WorkerId, links: List<Link>, rosters: Rosters, moves: List<Move> }

// An endpoint on a worker.
type Slot = (Endpoint, WorkerId)

// Whether there's a replica in a slot, once the first `turns` members have made their moves.
pub spec fn is_held(members: [Member], turns: Int, slot: Slot) -> Bool {
  any at, member in members {
    causes(member, if at < turns { member.moves } else { [] }, slot)
  }
}

spec fn causes(member: Member, moves: [Move], slot: Slot) -> Bool {
  (member.id == slot.1 and links_left(member.links, moves, slot.0) > 0)
    or brings(moves, slot.0, slot.1)
}

pub spec fn replicas(members: [Member], turns: Int, slots: [Slot]) -> Int {
  slots.count(slot => is_held(members, turns, slot))
}

// What a pass relies on. Each worker has its own number, no link goes to a worker that gives any,
// and a worker that a roster lists does hold the endpoint. `slots` has no repeats, and covers at
// least the replicas at the start.
pub spec fn is_fair_pass(members: [Member], slots: [Slot]) -> Bool {
  members.all_distinct(member => member.id)
    and slots.all_distinct(slot => slot)
    and (every member in members {
      member.links.all_distinct(link => link) and covers(slots, member.id, member.links)
    })
    and (every giver in members {
      every taker in members {
        taker.moves.is_empty() or every move in giver.moves { move.to != taker.id }
      }
    })
    and every member in members {
      every slot in slots {
        if is_holder(member.rosters, slot.0, slot.1) { is_held(members, 0, slot) }
      }
    }
}

spec fn covers(slots: [Slot], worker: WorkerId, links: [Link]) -> Bool {
  every link in links {
    slots.has((:seeker(link.seeker), worker)) and slots.has((:vacancy(link.vacancy), worker))
  }
}

// Although the givers choose at the same time, there's at least one replica fewer for each that
// moves anything. Every endpoint keeps one replica as its master, so it's the mirrors that go.
pub proof fn a_pass_sheds_mirrors(members: [Member], offers: [List<Offer>], slots: [Slot]) {
  require is_fair_pass(members, slots), offers.size == members.size
  require every at, member in members { moves(member.links, member.rosters, offers[at]) returns _ }
  require every at, member in members {
    moves(member.links, member.rosters, offers[at]) == member.moves
  }

  claim replicas(members, members.size, slots)
    <= replicas(members, 0, slots) - members.count(member => not member.moves.is_empty())

  turns_add_up(members, slots, members.size)
}

spec fn is_worthwhile(member: Member) -> Bool {
  are_moves_of(member.moves, member.links)
    and gain(member.links, member.rosters, member.moves) >= Int(not member.moves.is_empty())
}

proof fn turns_add_up(members: [Member], slots: [Slot], turns: Int) {
  require is_fair_pass(members, slots), 0 <= turns <= members.size
  require every member in members { is_worthwhile(member) }
  claim replicas(members, turns, slots)
    <= replicas(members, 0, slots) - members[..turns].count(member => not member.moves.is_empty())

  if turns > 0 {
    turn = turns - 1
    member = members[turn]
    turns_add_up(members, slots, turn)
    gain_counts_slots(member.id, member.links, member.rosters, member.moves, slots)
    prove every slot in slots {
      Int(is_held(members, turns, slot))
          + saved(member.id, member.links, member.rosters, member.moves, slot)
        <= Int(is_held(members, turn, slot))
    } by {
      one_turn(members, slots, turn, slot)
    }

    prove replicas(members, turns, slots)
        + slots.sum(slot => saved(member.id, member.links, member.rosters, member.moves, slot))
      <= replicas(members, turn, slots)
  }
}

// This is 1 if a giver expects its moves to empty a slot, and -1 if it expects them to fill it.
spec fn saved(giver: WorkerId, links: [Link], rosters: Rosters, moves: [Move], slot: Slot) -> Int {
  (end, worker) = slot
  Int(worker == giver and links_left(links, [], end) > 0 and links_left(links, moves, end) == 0)
    - Int(brings(moves, end, worker) and not is_holder(rosters, end, worker))
}

// The other givers' moves can't make a slot turn out worse than this one expects.
proof fn one_turn(members: [Member], slots: [Slot], turn: Int, slot: Slot) {
  require is_fair_pass(members, slots), 0 <= turn < members.size, slots.has(slot)
  claim Int(is_held(members, turn + 1, slot)) + saved(
    members[turn].id,
    members[turn].links,
    members[turn].rosters,
    members[turn].moves,
    slot,
  ) <= Int(is_held(members, turn, slot))

  member = members[turn]

  // A replica that it counts on is still there, since a taker gives nothing up.
  prove if brings(member.moves, slot.0, slot.1) and is_holder(member.rosters, slot.0, slot.1) {
    is_held(members, turn, slot)
  }

  // A replica that it gives up stays gone, since nobody sends links to a giver.
  prove if member.id == slot.1
      and links_left(member.links, [], slot.0) > 0
      and links_left(member.links, member.moves, slot.0) == 0 {
    not is_held(members, turn + 1, slot)
  }
}

proof fn gain_counts_slots(
  giver: WorkerId,
  links: [Link],
  rosters: Rosters,
  moves: [Move],
  slots: [Slot],
) {
  require links.all_distinct(link => link), are_moves_of(moves, links)
  require slots.all_distinct(slot => slot), covers(slots, giver, links)
  claim slots.sum(slot => saved(giver, links, rosters, moves, slot)) >= gain(links, rosters, moves)

  if moves.last() is some(last) {
    earlier = moves[..moves.size - 1]
    seeker = Endpoint.seeker(last.link.seeker)
    vacancy = Endpoint.vacancy(last.link.vacancy)
    gain_counts_slots(giver, links, rosters, earlier, slots)
    prove every slot in slots {
      saved(giver, links, rosters, moves, slot)
        == saved(giver, links, rosters, earlier, slot)
          + slot_gain(giver, links, rosters, earlier, seeker, last.to, slot)
          + slot_gain(giver, links, rosters, earlier, vacancy, last.to, slot)
    } by {
      one_link_leaves(links, earlier, last, slot.0)
      prove moves == earlier + [last]
    }

    slot_gains_add_up(giver, links, rosters, earlier, seeker, last.to, slots)
    slot_gains_add_up(giver, links, rosters, earlier, vacancy, last.to, slots)
    sum_of_three(
      slots,
      slot => saved(giver, links, rosters, moves, slot),
      slot => saved(giver, links, rosters, earlier, slot),
      slot => slot_gain(giver, links, rosters, earlier, seeker, last.to, slot),
      slot => slot_gain(giver, links, rosters, earlier, vacancy, last.to, slot),
    )
  }
}

// The part of `gain_at` that falls on one slot.
spec fn slot_gain(
  giver: WorkerId,
  links: [Link],
  rosters: Rosters,
  earlier: [Move],
  end: Endpoint,
  to: WorkerId,
  slot: Slot,
) -> Int {
  Int(slot == (end, giver) and links_left(links, earlier, end) == 1)
    - Int(slot == (end, to) and not is_holder(rosters, end, to) and not brings(earlier, end, to))
}

proof fn slot_gains_add_up(
  giver: WorkerId,
  links: [Link],
  rosters: Rosters,
  earlier: [Move],
  end: Endpoint,
  to: WorkerId,
  slots: [Slot],
) {
  require slots.all_distinct(slot => slot)
  claim slots.sum(slot => slot_gain(giver, links, rosters, earlier, end, to, slot))
    == Int(slots.has((end, giver)) and links_left(links, earlier, end) == 1) - Int(
      slots.has((end, to)) and not is_holder(rosters, end, to) and not brings(earlier, end, to)
    )

  if slots.size > 0 {
    slot_gains_add_up(giver, links, rosters, earlier, end, to, slots[..slots.size - 1])
  }
}

proof fn one_link_leaves(links: [Link], moves: [Move], move: Move, end: Endpoint) {
  require links.all_distinct(link => link), links.has(move.link), not is_moved(moves, move.link)
  claim links_left(links, moves + [move], end)
    == links_left(links, moves, end) - Int(move.link.touches(end))
}

proof fn filter_twice(
  links: [Link],
  first: fn(Link) -> Bool,
  second: fn(Link) -> Bool,
  both: fn(Link) -> Bool,
) {
  require every link in links { both(link) == (first(link) and second(link)) }
  claim links.filter(first).filter(second) == links.filter(both)

  if links.size > 0 { filter_twice(links[..links.size - 1], first, second, both) }
}

proof fn sum_of_three(
  slots: [Slot],
  whole: fn(Slot) -> Int,
  a: fn(Slot) -> Int,
  b: fn(Slot) -> Int,
  c: fn(Slot) -> Int,
) {
  require every slot in slots { whole(slot) == a(slot) + b(slot) + c(slot) }
  claim slots.sum(whole) == slots.sum(a) + slots.sum(b) + slots.sum(c)

  if slots.size > 0 { sum_of_three(slots[..slots.size - 1], whole, a, b, c) }
}
