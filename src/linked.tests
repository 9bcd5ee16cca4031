type Few = Int where 0 <= it <= 3
type Step = add(Few, Few) | remove(Few, Few) | close(of_seekers: Bool, Few, Few)

test "agrees with a plain set of pairs" (steps: List<Step>) {
  var linked = Linked(), model = Set<Pair>()
  for step in steps {
    match step {
      :add(seeker, vacancy) =>
        expect linked.add(Pair { seeker, vacancy }) == model.add(Pair { seeker, vacancy })
      :remove(seeker, vacancy) => {
        pair = Pair { seeker, vacancy }
        expect linked.remove(pair) == model.swap_remove(pair)
      }
      :close(of_seekers, first, more) => {
        last = first + more
        inside = model.filter(pair => {
          first <= (if of_seekers { pair.seeker } else { pair.vacancy }) <= last
        })

        closed =
          linked.close(if of_seekers { :seekers(first, last) } else { :vacancies(first, last) })
        expect closed.size == inside.size and Set.of(closed) == inside
        model.remove_all(inside)
      }
    }

    expect linked.pairs == model
  }
}
