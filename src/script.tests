test "reads links and rounds, and skips comments and blank lines" {
  expect parse("# a board\n\n  link s1  v2 30 # a good fit\r\nround\nround 3\n", 1)
    == [:arrive(Link { seeker: 1, vacancy: 2, fit: 30 }), :rounds(1), :rounds(3)]
  expect parse("", 1).is_empty()
}

test "refuses a malformed link" {
  operands = each("s1 v1", "v1 s1 5", "s1 v1 0", "s1 v1 101", "s-1 v1 5", "s1 v1 5 5", "s v1 5")
  expect parse("link {operands}\nround", 1) fails Mistake { line_number: 1, problem: :bad_link }
}

expect parse("link s9223372036854775808 v1 5", 1) fails Mistake { problem: :bad_link, .. }
expect parse("\nscore", 1) fails Mistake { line_number: 2, problem: :unknown_command }
expect parse("round 0", 1) fails Mistake { line_number: 1, problem: :bad_round }
expect parse("round\nlink s1 v1 5\n\n", 1) fails Mistake { line_number: 2, problem: :no_round }

expect parse("link s1 v1 5\nround\nlink s1 v1 6\nround", 1) fails Mistake {
  line_number: 3,
  problem: :repeated_link,
}

test "generated seekers are numbered after the highest so far" {
  commands = parse("link s7 v1 5\ngenerate 2 1\nround", 1)
  seekers =
    commands.filter_map(command => if command is :arrive(link) { link.seeker } else { none })
  expect seekers.sorted() == [7, 8, 9]
}

test "the seed decides what's generated" {
  text = "generate 20 9223372036854775807\nround"
  expect parse(text, 1) == parse(text, 1)
  expect parse(text, 1) != parse(text, 2)
}

expect parse("generate 5 0", 1) fails Mistake { line_number: 1, problem: :bad_generate }

expect parse("link s9223372036854775807 v1 5\ngenerate 1 1", 1) fails Mistake {
  line_number: 2,
  problem: :no_more_ids,
}
