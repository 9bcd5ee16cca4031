import ./protocol { Body }

// A board with workers 1 and 2, which has called its first step at tick 0.
fn started_board() -> Board {
  var board = Board([1, 2], Policy { slack: 20, sheds_mirrors: true })
  _ = board.start_round(0) catch _ { panic("there are workers") }
  board
}

fn Board.hear(edit self, from: WorkerId, body: Body, now: Int) {
  _ = @receive(Packet { from, to: board_address, step: @mailbox.step, body }, now)
}

// Lets each deadline up to `end` pass. Worker 1 answers every call, and worker 2 none.
fn Board.wait_until(edit self, end: Int) {
  while @deadline <= end {
    now = @deadline
    @hear(1, :busy, now)
    _ = @time_out(now)
  }
}

test "a worker is dropped after 800 ticks of silence, and no sooner" {
  var board = started_board()
  board.wait_until(799)
  expect board.members == [1, 2]
  board.wait_until(800)
  expect board.members == [1]
}

test "the silence is counted from the last word that was heard" {
  var board = started_board()
  board.wait_until(780)
  board.hear(2, each(Body.busy, :done, :ack), 780)
  board.wait_until(780 + 799)
  expect board.members == [1, 2]
  board.wait_until(780 + 800)
  expect board.members == [1]
}

test "a silent worker is called 40 times before it's dropped" {
  var board = started_board(), calls = 1
  while board.members.has(2) {
    board.hear(1, :done, board.deadline)
    calls += board.time_out(board.deadline).packets.count(packet => packet.to == 2)
  }

  expect calls == 40
}

test "a worker that last spoke between two calls gets its full 800 ticks" {
  var board = started_board()
  board.hear(2, :busy, 7)
  board.wait_until(7 + 799)
  expect board.members == [1, 2]
}

type Tick = Int where 0 <= it <= 2000
type Delay = Int where 1 <= it <= 20

// Workers 2 to 4 each stop answering at a tick of their own. Nobody ever finishes `gather`, so the
// round lasts until they've all been dropped.
test "each worker is dropped for its own silence, whatever the others do" (
  stops: [Tick; 3],
  delay: Delay,
) {
  workers: List<WorkerId> = [1, 2, 3, 4]
  var board = Board(workers, Policy { slack: 20, sheds_mirrors: true }), now = 0
  var calls = board.start_round(now), dropped = List<Dropped>()
  var last_word = Map.of(workers, worker => (worker, now)), missed = Map<WorkerId, List<Task>>()
  while board.members != [1] {
    now += delay
    for call in replace(edit calls, []) {
      :go(task) = call.body else panic("there are no links to hand out")
      if call.to > 1 and now > stops[call.to - 2] {
        missed.get_or_insert(call.to, []).push(task)
      } else {
        last_word[call.to] = now
        body = if task is :gather { Body.busy } else { :done }
        calls += board.receive(Packet { ..call, from: call.to, to: call.from, body }, now)
      }
    }

    if calls.is_empty() {
      now = board.deadline
      decision = board.time_out(now)
      calls = decision.packets
      dropped += decision.dropped
      expect board.members == workers.filter(worker => now - last_word[worker] < 800)
    }
  }

  expect dropped.size == 3 and dropped == board.dropped_this_round
  for drop in dropped {
    expect missed[drop.worker].size == 40 and drop.task == missed[drop.worker][0]
  }
}
