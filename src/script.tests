test "reads links and rounds, and skips comments and blank lines" {
  expect parse("# a board\n\n  link s1  v2 30 # a good fit\r\nround\nround 3\n")
    == [:arrive(Link { seeker: 1, vacancy: 2, fit: 30 }), :rounds(1), :rounds(3)]
  expect parse("").is_empty()
}

test "refuses a malformed link" {
  operands = each("s1 v1", "v1 s1 5", "s1 v1 0", "s1 v1 101", "s-1 v1 5", "s1 v1 5 5", "s v1 5")
  expect parse("link {operands}\nround") fails Mistake { line_number: 1, problem: :bad_link }
}

expect parse("link s9223372036854775808 v1 5") fails Mistake { problem: :bad_link, .. }
expect parse("\nscore") fails Mistake { line_number: 2, problem: :unknown_command }
expect parse("round 0") fails Mistake { line_number: 1, problem: :bad_round }
expect parse("round\nlink s1 v1 5\n\n") fails Mistake { line_number: 2, problem: :no_round }

expect parse("link s1 v1 5\nround\nlink s1 v1 6\nround") fails Mistake {
  line_number: 3,
  problem: :repeated_link,
}
