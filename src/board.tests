import ./protocol { Body }

// A board with workers 1 and 2, which has called its first step at tick 0.
fn started_board() -> Board {
  var board = Board([1, 2], Policy { slack: 20, sheds_mirrors: true })
  _ = board.start_round(0) catch _ { panic("there are workers") }
  board
}

fn Board.hear(edit self, from: WorkerId, body: Body, now: Int) {
  _ = @receive(Packet { from, to: board_address, step: @mailbox.step, body }, now)
}

// Lets each deadline up to `end` pass. Worker 1 answers every call, and worker 2 none.
fn Board.wait_until(edit self, end: Int) {
  while @deadline <= end {
    now = @deadline
    @hear(1, :busy, now)
    _ = @time_out(now)
  }
}

test "a worker is dropped after 800 ticks of silence, and no sooner" {
  var board = started_board()
  board.wait_until(799)
  expect board.members == [1, 2]
  board.wait_until(800)
  expect board.members == [1]
}

test "the silence is counted from the last word that was heard" {
  var board = started_board()
  board.wait_until(780)
  board.hear(2, each(Body.busy, :done, :ack), 780)
  board.wait_until(780 + 799)
  expect board.members == [1, 2]
  board.wait_until(780 + 800)
  expect board.members == [1]
}

test "a silent worker is called 40 times before it's dropped" {
  var board = started_board(), calls = 1
  while board.members.has(2) {
    board.hear(1, :done, board.deadline)
    calls += board.time_out(board.deadline).count(packet => packet.to == 2)
  }

  expect calls == 40
}

test "a worker that last spoke between two calls gets its full 800 ticks" {
  var board = started_board()
  board.hear(2, :busy, 7)
  board.wait_until(7 + 799)
  expect board.members == [1, 2]
}
