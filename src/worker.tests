import ./protocol { Body }

fn first_plan() -> Plan { Plan(1, [1, 2], links: 0, slack: 0) }

fn go(step: Int, task: Task) -> Packet {
  Packet { from: board_address, to: 1, step, body: :go(task) }
}

fn status(step: Int, body: Body) -> Packet { Packet { from: 1, to: board_address, step, body } }

test "a worker does a step once, and is busy until its batch is acknowledged" {
  var worker = Worker(1)
  expect worker.receive(go(1, :begin(first_plan()))) == [status(1, :done)]

  load = Packet { from: 1, to: 2, step: 2, body: :batch(Frozen.of([:load(0)])) }
  expect worker.receive(go(2, :answer(2))) == [load]
  expect worker.receive(go(2, :answer(2))) == [load, status(2, :busy)]
  expect worker.receive(Packet { from: 2, to: 1, step: 2, body: :ack }) == [status(2, :done)]
  expect worker.receive(go(2, :answer(2))) == [status(2, :done)]
  expect worker.receive(go(1, :begin(first_plan()))).is_empty()
}
