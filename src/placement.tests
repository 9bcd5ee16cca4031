// Places s1's link to v1 among workers 1, 2 and 3, which have room for 10 links each. An endpoint
// is given as its holders and its number of links.
fn placed(loads: [Int], seeker: (List<WorkerId>, Int), vacancy: (List<WorkerId>, Int)) -> WorkerId {
  var placer = Placer(10, List.filled_by(3, at => Load { worker: at + 1, links: loads[at] }), [
    (:seeker(1), roster(seeker.0, seeker.1)),
    (:vacancy(1), roster(vacancy.0, vacancy.1)),
  ])

  placer.place(Link { seeker: 1, vacancy: 1, fit: 50 })
}

fn roster(holders: [WorkerId], links: Int) -> Roster {
  Roster { master: 1, holders, links, fit: links }
}

test "a worker that holds both endpoints wins until it's full" {
  expect placed([0, 9, 1], ([1, 2], 2), ([2, 3], 3)) == 2
  expect placed([0, 10, 1], ([1, 2], 2), ([2, 3], 3)) == 1
}

test "the more popular endpoint is the one that's mirrored" {
  expect placed([5, 0, 4], ([1], 1), ([3], 4)) == 1
  expect placed([5, 0, 4], ([1], 4), ([3], 1)) == 3
}

test "a new seeker joins a quiet vacancy, but not a popular one" {
  expect placed([1, 0, 7], ([], 0), ([3], 6)) == 3
  expect placed([1, 0, 7], ([], 0), ([3], 7)) == 2
}

test "a new vacancy joins a quiet seeker, but not a popular one" {
  expect placed([1, 0, 7], ([3], 6), ([], 0)) == 3
  expect placed([1, 0, 7], ([3], 7), ([], 0)) == 2
}

test "a tie goes to the lightest worker, and then to the lowest number" {
  expect placed([3, 2, 2], ([1, 2, 3], 3), ([1, 2, 3], 3)) == 2
}

type Few = Int where 0 <= it <= 3

test "each link of a wave sees where the earlier ones went" (pairs: Set<(Few, Few)>, spare: Few) {
  limit = pairs.size.ceil_div(3) + spare
  var placer = Placer(limit, List.filled_by(3, worker => Load { worker, links: 0 }), [])
  var held = List.filled(3, List<(Few, Few)>())
  for (seeker, vacancy) in pairs {
    best = [0, 1, 2].filter(worker => {
      held[worker].size < limit
        and held[worker].any(pair => pair.0 == seeker)
        and held[worker].any(pair => pair.1 == vacancy)
    })

    worker = placer.place(Link { seeker, vacancy, fit: 1 })
    expect held[worker].size < limit
    expect best.is_empty() or best.has(worker)
    held[worker].push((seeker, vacancy))
  }
}
