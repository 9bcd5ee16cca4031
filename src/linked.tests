type Few = Int where 0 <= it <= 3
type Step = add(Few, Few) | remove(Few, Few) | close(Kind, Few, Few)

test "agrees with a plain set of pairs" (steps: List<Step>) {
  var linked = Linked(), model = Set<Pair>()
  for step in steps {
    match step {
      :add(seeker, vacancy) =>
        expect linked.add(Pair { seeker, vacancy }) == model.add(Pair { seeker, vacancy })
      :remove(seeker, vacancy) => {
        pair = Pair { seeker, vacancy }
        expect linked.remove(pair) == model.swap_remove(pair)
      }
      :close(kind, first, more) => {
        inside = model.filter(pair => {
          first <= (if kind is :seeker { pair.seeker } else { pair.vacancy }) <= first + more
        })

        closed = linked.close(Range { kind, first, last: first + more })
        expect closed.size == inside.size and Set.of(closed) == inside
        model.remove_all(inside)
      }
    }

    expect linked.pairs == model
  }
}
