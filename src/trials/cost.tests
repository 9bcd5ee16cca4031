// What a round costs once links and pins have gone.
import sim
import ../cluster { Cluster }
import ../fleet { Mishap, Outage }
import ../graph { Amendment, Link, Pair }
import ../network { Percent }
import ../pins { Pin }
import ./harness { Few, trial }

// How many bytes a round asks for once things have settled. Unlike its time, that's the same in
// every run.
fn Cluster.cost_of_round(edit self) -> Int {
  for _ in 0..3 { _ = @run_round() }
  sim.bytes_allocated(() => _ = @run_round())
}

test "rounds are cheap again once nearly all the links have gone" {
  var small = trial(4).cluster
  small.add_link(Link { seeker: 1, vacancy: 1, fit: 5 })
  var shrunk = copy small
  for id in 2..=5000 { shrunk.add_link(Link { seeker: id, vacancy: id, fit: 5 }) }
  _ = shrunk.run_round()
  for id in 2..=5000 {
    shrunk.amend(Amendment { pair: Pair { seeker: id, vacancy: id }, fit: none })
  }

  expect shrunk.cost_of_round() < small.cost_of_round() * 5 / 4
}

// A cluster with one link that stays, and a crowd of links and pins that doesn't.
type Venue { cluster: Cluster, links: Int, pins: Int }

fn venue(workers: Int, links: Int, pins: Int) -> Venue {
  var cluster = trial(workers).cluster
  for id in 0..=links {
    cluster.add_link(Link { seeker: id, vacancy: id / 2, fit: 5 })
  }

  for id in 1..=pins { cluster.set_pin(Pin { endpoint: :seeker(id), worker: 1 }) }
  Venue { cluster, links, pins }
}

fn Venue.thin_out(edit self, percent_left: Int) {
  (links, pins) = (@links * percent_left / 100, @pins * percent_left / 100)
  for id in links + 1..=@links {
    @cluster.amend(Amendment { pair: Pair { seeker: id, vacancy: id / 2 }, fit: none })
  }

  for id in pins + 1..=@pins {
    @cluster.set_pin(Pin { endpoint: :seeker(id), worker: none })
  }

  @links = links
  @pins = pins
}

type Ebb = round | join | replace_worker(Mishap) | thin_out(Percent)
type Ebbs = List<Ebb> where it.size <= 8

fn Venue.apply(edit self, ebb: Ebb) {
  match ebb {
    :round => _ = @cluster.run_round()
    :join => @cluster.join()
    :replace_worker(mishap) => {
      newest = @cluster.board.members.last() else panic("there's always a worker")
      @cluster.schedule(Outage { worker: newest, mishap })
      @cluster.join()
    }
    :thin_out(percent_left) => @thin_out(percent_left)
  }
}

test "links and pins that have gone cost later rounds nothing, however they went" (
  ebbs: Ebbs,
  extra_workers: Few,
  has_links: Bool,
  has_pins: Bool,
) {
  var small = venue(1 + extra_workers, 0, 0)
  var shrunk = venue(1 + extra_workers, 2000 * Int(has_links), 2000 * Int(has_pins))
  for ebb in [Ebb.round] + ebbs + [:thin_out(0)] {
    small.apply(ebb)
    shrunk.apply(ebb)
  }

  expect shrunk.cluster.cost_of_round() < small.cluster.cost_of_round() * 5 / 4
}
