test "reads links and rounds, and skips comments and blank lines" {
  expect parse("# a board\n\n  link s1  v2 30 # a good fit\r\nround\nround 3\n", 4, 1)
    == [:arrive(Link { seeker: 1, vacancy: 2, fit: 30 }), :rounds(1), :rounds(3)]
  expect parse("", 4, 1).is_empty()
}

test "refuses a malformed link" {
  operands = each("s1 v1", "v1 s1 5", "s1 v1 0", "s1 v1 101", "s-1 v1 5", "s1 v1 5 5", "s v1 5")
  expect parse("link {operands}\nround", 4, 1) fails Mistake { line_number: 1, problem: :bad_link }
}

expect parse("link s9223372036854775808 v1 5", 4, 1) fails Mistake { problem: :bad_link, .. }
expect parse("\nscore", 4, 1) fails Mistake { line_number: 2, problem: :unknown_command }
expect parse("round 0", 4, 1) fails Mistake { line_number: 1, problem: :bad_round }
expect parse("round\nlink s1 v1 5\n\n", 4, 1) fails Mistake { line_number: 2, problem: :no_round }

expect parse("link s1 v1 5\nround\nlink s1 v1 6\nround", 4, 1) fails Mistake {
  line_number: 3,
  problem: :repeated_link,
}

test "generated seekers are numbered after the highest so far" {
  commands = parse("link s7 v1 5\ngenerate 2 1\nround", 4, 1)
  seekers =
    commands.filter_map(command => if command is :arrive(link) { link.seeker } else { none })
  expect seekers.sorted() == [7, 8, 9]
}

test "the seed decides what's generated" {
  text = "generate 20 9223372036854775807\nround"
  expect parse(text, 4, 1) == parse(text, 4, 1)
  expect parse(text, 4, 1) != parse(text, 4, 2)
}

expect parse("generate 5 0", 4, 1) fails Mistake { line_number: 1, problem: :bad_generate }

expect parse("link s9223372036854775807 v1 5\ngenerate 1 1", 4, 1) fails Mistake {
  line_number: 2,
  problem: :no_more_ids,
}

test "reads failures and stalls" {
  expect parse("fail w4\nstall w1 at 30\nround", 4, 1) == [
    :outage(Outage { worker: 4, mishap: :crash }),
    :outage(Outage { worker: 1, mishap: :stall, after: 30 }),
    :rounds(1),
  ]
  expect parse(each("fail", "fail 1", "stall w1 at", "fail w1 at -1"), 4, 1) fails Mistake {
    problem: :bad_outage,
    ..,
  }
}

test "only a running worker can fail" {
  expect parse(each("fail w0", "fail w5", "stall w1\nfail w1"), 4, 1) fails Mistake {
    problem: :no_such_worker,
    ..,
  }
}

test "a worker that joins takes the next number" {
  expect parse("join\nfail w5\nround", 4, 1)
    == [:join, :outage(Outage { worker: 5, mishap: :crash }), :rounds(1)]
  expect parse("join w5", 4, 1) fails Mistake { line_number: 1, problem: :bad_join }
}

test "reads removals and refits, and lets a removed pair be linked again" {
  pair = Pair { seeker: 1, vacancy: 2 }
  expect parse("link s1 v2 30\nrefit s1 v2 40\nunlink s1 v2\nlink s1 v2 5\nround", 4, 1) == [
    :arrive(Link { seeker: 1, vacancy: 2, fit: 30 }),
    :amend(Amendment { pair, fit: 40 }),
    :amend(Amendment { pair, fit: none }),
    :arrive(Link { seeker: 1, vacancy: 2, fit: 5 }),
    :rounds(1),
  ]
}

// What's wrong with a line that follows two links, s1 v2 and s3 v4, and a round.
fn problem_with(line: Str) -> Problem? {
  _ = parse("link s1 v2 5\nlink s3 v4 5\nround\n{line}\nround", 4, 1) catch mistake {
    expect mistake.line_number == 3 + line.lines().size
    return mistake.problem
  }

  none
}

test "refuses a malformed unlink or refit" {
  expect problem_with("unlink {each("", "s1", "v2 s1", "s1 v2 5", "s1 2")}") == :bad_unlink
  expect problem_with("refit {each("s1 v2", "s1 v2 0", "s1 v2 101", "s1 v2 5 5")}") == :bad_refit
}

test "only a pair that's linked at that line can be unlinked or refitted" {
  line = each("unlink s1 v4", "refit s1 v4 5", "unlink s1 v2\nunlink s1 v2")
  expect problem_with(line) == :not_linked
  expect problem_with("unlink s1 v2\nrefit s1 v2 5") == :not_linked
}

test "a generated link can be removed, and its seeker's number isn't given out again" {
  commands = parse("generate 1 1\nunlink s1 v1\ngenerate 1 1\nround", 4, 1)
  expect commands[2] is :arrive(Link { seeker: 2, vacancy: 1, .. })
}

test "closes an endpoint or a range, with its ends, and passes over numbers without links" {
  links = "link s1 v9 5\nlink s2 v7 5\nlink s2 v8 5\nlink s5 v7 5\nlink s6 v9223372036854775807 5"
  (line, expected) = each<(Str, List<Int>)>(
    ("close s2", [2, 2]),
    ("close v7", [2, 5]),
    ("close s2 to s5", [2, 2, 5]),
    ("close s5 to s5", [5]),
    ("close v9 to v9223372036854775807", [1, 6]),
  )

  seekers = parse("{links}\n{line}\nround", 4, 1).filter_map(command => {
    if command is :amend(Amendment { pair, fit: none }) { pair.seeker } else { none }
  })

  expect seekers.sorted() == expected
}

test "refuses a malformed close" {
  operands = each("", "1", "w1", "s", "s1 s3", "s1 to", "s1 to 3", "s1 - s3", "s1 to s3 to s4")
  expect problem_with("close {operands}") == :bad_close
}

expect problem_with(each("close s1 to v4", "close v4 to s1")) == :mixed_range
expect problem_with(each("close s3 to s1", "close v4 to v3")) == :backward_range

test "a close has to find a link" {
  line = each("close s2", "close v1", "close s4 to s99", "close v2\nclose s1", "close s1\nclose s1")
  expect problem_with(line) == :nothing_closed
  expect problem_with("close v2\nlink s1 v2 9\nclose v2") is none
}

expect parse("link s1 v1 5\nround\nclose s1", 4, 1) fails Mistake {
  line_number: 3,
  problem: :no_round,
}

test "reads pins and unpins, of endpoints with or without links" {
  expect parse("pin v1 w4\npin s1 w4\npin v1 w4\nunpin v1\nround", 4, 1) == [
    :pin(Pin { endpoint: :vacancy(1), worker: 4 }),
    :pin(Pin { endpoint: :seeker(1), worker: 4 }),
    :pin(Pin { endpoint: :vacancy(1), worker: 4 }),
    :pin(Pin { endpoint: :vacancy(1), worker: none }),
    :rounds(1),
  ]
}

test "refuses a malformed pin or unpin" {
  operands = each("", "v1", "w1 v1", "v1 1", "v1 w", "v1 w-1", "v w1", "v1 s1", "v1 w1 w2")
  expect problem_with("pin {operands}") == :bad_pin
  expect problem_with("pin v2 w1\nunpin {each("", "2", "w1", "v2 w1", "v2 to v4")}") == :bad_unpin
}

test "a pin's worker has to have joined by that line, and may have failed since" {
  expect problem_with(each("pin v2 w0", "pin v2 w5", "join\npin v2 w6")) == :not_joined
  expect problem_with(each("join\npin v2 w5", "fail w1\nround\npin v2 w1")) is none
}

test "only an endpoint that's pinned at that line can be unpinned" {
  line = each("unpin v2", "pin s2 w1\nunpin v2", "pin v2 w1\npin v2 w3\nunpin v2\nunpin v2")
  expect problem_with(line) == :not_pinned
  expect problem_with("pin v2 w1\n{each("close v2", "unlink s1 v2", "fail w1")}\nunpin v2") is none
}

expect parse("round\npin v1 w1", 4, 1) fails Mistake { line_number: 2, problem: :no_round }

type Line = empty | spaces | comment | round | commented_round | nonsense

table Ending | text: Str {
  lf         | "\n"
  cr_lf      | "\r\n"
  cr         | "\r"
}

// Each `round` has its own line number as its count.
fn Line.written(self, number: Int) -> Text {
  match self {
    :empty => ""
    :spaces => " \t"
    :comment => "# round"
    :round => "round {number}"
    :commented_round => "round {number} # or so"
    :nonsense => "score"
  }
}

test "every line is read by itself and numbered, whichever ending it has" (
  lines: List<(Line, Ending)>,
  has_byte_order_mark: Bool,
  has_last_ending: Bool,
) {
  var text = if has_byte_order_mark { "\u{feff}" } else { "" }, written = List<Line>()
  for at, (line, ending) in lines {
    // A line feed straight after a carriage return belongs to that ending.
    if not (text.ends_with("\r") and line is :empty and ending is :lf) { written.push(line) }
    text.add(line.written(written.size))
    if has_last_ending or at < lines.size - 1 { text.add(ending.text) }
  }

  if written.find(:nonsense) is some(at) {
    expect parse(text, 4, 1) fails Mistake { line_number, problem: :unknown_command }
      and line_number == at + 1
  } else {
    var expected = List<Command>()
    for at, line in written {
      if line is :round | :commented_round { expected.push(:rounds(at + 1)) }
    }

    expect parse(text, 4, 1) == expected
  }
}
