// The workers that have been asked for as masters. The board keeps these, since it never fails, and
// tells each endpoint's home.
import ./graph { Endpoint, seekers_first }
import ./plan { WorkerId }

// Pins an endpoint to a worker, or unpins it if there's no worker.
pub data Pin { endpoint: Endpoint, worker: WorkerId? }

pub type Pinned = Map<Endpoint, WorkerId>

pub fn apply(edit pinned: Pinned, pin: Pin) {
  // It replaces or ends that endpoint's pin, and no other.
  claim every end: Endpoint {
    pinned.get(end) == if end == pin.endpoint { pin.worker } else { (old pinned).get(end) }
  }

  match pin.worker {
    some(worker) => pinned[pin.endpoint] = worker
    none => pinned.swap_remove(pin.endpoint)
  }
}

// What a directory that has the pins `was` has to be told, to have the pins `now`. It's in the
// order of the endpoints, since the order of the mail decides which packets are lost or delayed.
pub fn differences(was: Pinned, now: Pinned) -> List<Pin> {
  // Every pin that differs is there, and no other. None is out of date, so their order can't
  // affect the directory.
  claim every pin: Pin {
    result.has(pin) == (pin.worker == now.get(pin.endpoint) and pin.worker != was.get(pin.endpoint))
  }

  changed(was, now).map(endpoint => Pin { endpoint, worker: now.get(endpoint) })
}

fn changed(was: Pinned, now: Pinned) -> List<Endpoint> {
  claim every end: Endpoint { result.has(end) == (was.get(end) != now.get(end)) }
  claim result.strictly_sorted((a, b) => seekers_first(a) < seekers_first(b))

  gone = was.keys().filter(endpoint => not now.has(endpoint))
  fresh = now.keys().filter(endpoint => was.get(endpoint) != now.get(endpoint))
  prove (gone + fresh).all_distinct(endpoint => endpoint)
  (gone + fresh).sorted_by(seekers_first)
}

// Maps are equal whatever the order of their entries, which is all that's left of how they came
// about.
pub proof fn history_is_ignored(was: Pinned, now: Pinned, also_was: Pinned, also_now: Pinned) {
  require was == also_was and now == also_now

  claim differences(was, now) == differences(also_was, also_now)

  same_members_sorted(
    changed(was, now),
    changed(also_was, also_now),
    (a, b) => seekers_first(a) < seekers_first(b),
  )
}
