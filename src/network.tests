// Sends packets whose steps are 0 to 999, and returns the steps that arrive by the deadline.
fn deliveries(edit network: Network, deadline: Int) -> List<Int> {
  for step in 0..1000 { network.send(Packet { from: 1, to: 2, step, body: :ack }) }
  var steps = List<Int>()
  while network.wait(deadline) is some(packet) { steps.push(packet.step) }
  steps
}

test "a sound network delivers everything once and in time, but not in order" {
  var network = Network(Faults {}, random.new(1))
  steps = deliveries(edit network, max_delay)
  expect steps.sorted() == List.filled_by(1000, step => step)
  expect not steps.is_sorted()
  expect network.now == max_delay
}

test "losses and repeats happen, and are counted" {
  var network = Network(Faults { loss: 30, repeats: 20 }, random.new(1))
  steps = deliveries(edit network, max_repeat_delay)
  traffic = network.take_traffic()
  expect 250 < traffic.lost < 350 and 100 < traffic.repeated < 180
  expect steps.size == traffic.packets - traffic.lost + traffic.repeated
  expect network.take_traffic() == Traffic {}
}

test "a repeat can arrive long after the original" {
  var network = Network(Faults { repeats: 100 }, random.new(1))
  expect 1000 <= deliveries(edit network, max_delay).size < 1100
  expect network.wait(100) is not none
}

test "a batch's entries are counted by what they're for" {
  var network = Network(Faults {}, random.new(1))
  batch: protocol.Batch = Frozen.of([:load(1), :lookup(:seeker(1)), :score(:seeker(1), 5)])
  network.send(Packet { from: 1, to: 2, step: 1, body: :batch(batch) })
  expect network.take_traffic() == Traffic { packets: 1, directory: 2, updates: 1 }
}
