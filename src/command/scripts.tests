// How a script is read, and how its mistakes are reported.
import server/scenarios { CommandResult }
import ../main { output_of, run_tool }

with scenarios

test "a lone carriage return ends a line, and a comment" {
  script = "# demo\rlink s1 v1 60\rlink s1 v2 30\rlink s2 v1 40\rround\r"
  expect output_of("--brief --workers 2 --slack 0 --all --keep-mirrors", script) == """
    round 1: 2 workers, 3 links, 4 endpoints, 1 mirror
      links    3 placed, 0 recovered, 0 moved
      loads    w1=2 w2=1 (limit 2)
      scores   the same as a single machine's
        v1          15666  2 links, master w1, 1 mirror
        s1          15100  2 links, master w1, 0 mirrors
        s2           4900  1 link, master w2, 0 mirrors
        v2           4333  1 link, master w1, 0 mirrors

    """
}

test "line endings can be mixed" {
  script = "link s1 v1 50 # a\rlink s2 v1 30\r\nround # b\rrefit s2 v1 10\n\rround"
  expect output_of("--brief --workers 1 --slack 20 --all", script) == """
    round 1: 1 worker, 2 links, 3 endpoints, 0 mirrors
      links    2 placed, 0 recovered, 0 moved
      loads    w1=2 (limit 2)
      scores   the same as a single machine's
        v1          18500  2 links, master w1, 0 mirrors
        s1           6812  1 link, master w1, 0 mirrors
        s2           4687  1 link, master w1, 0 mirrors
    round 2: 1 worker, 2 links, 3 endpoints, 0 mirrors
      links    0 placed, 0 recovered, 0 moved
      changes  0 removed, 1 refitted
      loads    w1=2 (limit 2)
      scores   the same as a single machine's
        s1          14603  1 link, master w1, 0 mirrors
        v1          11274  2 links, master w1, 0 mirrors
        s2           4120  1 link, master w1, 0 mirrors

    """
}

test "a script's file can begin with an empty round, and use the lowest and highest numbers" {
  script = """
    round
    link s0 v9223372036854775807 1
    link s9223372036854775807 v10 100
    link s2 v9 7
    round
    """
  stdout = """
    round 1: 4 workers, 0 links, 0 endpoints, 0 mirrors
      links    0 placed, 0 recovered, 0 moved
      loads    w1=0 w2=0 w3=0 w4=0 (limit 0)
      scores   the same as a single machine's
    round 2: 4 workers, 3 links, 6 endpoints, 0 mirrors
      links    3 placed, 0 recovered, 0 moved
      loads    w1=1 w2=1 w3=1 w4=0 (limit 1)
      scores   the same as a single machine's
        v9          10000  1 link, master w3, 0 mirrors
        v10         10000  1 link, master w2, 0 mirrors
        v9223372036854775807      10000  1 link, master w1, 0 mirrors

    """
  expect run_tool("jobs.txt --brief", files: [("jobs.txt", script)]) == CommandResult { stdout }
}

test "generated seekers are numbered after one that's been closed, and can be refitted" {
  script = """
    link s7 v2 5
    close s7
    generate 2 1
    refit s8 v1 75
    refit s9 v1 25
    round
    """
  expect output_of("--brief --workers 1 --slack 20 --all", script) == """
    round 1: 1 worker, 2 links, 3 endpoints, 0 mirrors
      links    2 placed, 0 recovered, 0 moved
      loads    w1=2 (limit 2)
      scores   the same as a single machine's
        v1          18500  2 links, master w1, 0 mirrors
        s8           7875  1 link, master w1, 0 mirrors
        s9           3625  1 link, master w1, 0 mirrors

    """
}

// The script is refused before any round is printed.
fn expect_mistake(script: Str, message: Str) {
  expect run_tool("-", script) == CommandResult { exit_code: 2, stderr: "mirrors: {message}\n" }
}

test "a script that can't be used ends the run before any round" {
  expect run_tool("x")
    == CommandResult { exit_code: 2, stderr: "mirrors: \"x\": no such file or folder\n" }
  expect_mistake("round\nlink s1 v1 5\n", "line 2: no round follows this line")
}

test "a missing round is reported at the last command, and not at a comment after it" {
  expect_mistake("link s1 v1 50\nround\n\njoin\n# done\n", "line 4: no round follows this line")
}

test "a change to a closed link is a mistake, which is reported before any round" {
  script = "link s1 v1 50\nlink s2 v1 40\nround\nclose v1\nrefit s2 v1 30\nround\n"
  expect_mistake(script, "line 5: that seeker and vacancy aren't linked")
}

test "a mistake in a pin or an unpin is reported before any round" {
  (script, message) = each<(Str, Str)>(
    ("link s1 v1 50\nround\npin v1 w5\njoin\nround\n", "line 3: that worker hasn't joined"),
    (
      "link s1 v1 50\npin v1 w1\nround\nunpin v1\nunpin v1\nround\n",
      "line 5: that endpoint isn't pinned",
    ),
    ("link s1 v1 50\npin w1 v1\nround\n", "line 2: expected `pin sN wN` or `pin vN wN`"),
  )

  expect_mistake(script, message)
}

test "a mistake's line number counts every kind of ending" {
  (script, message) = each<(Str, Str)>(
    (
      "link s1 v1 50\r\n# again\r\rlink s2 v1 20\nlink s1 v1 20\r\nround\n",
      "line 5: that seeker and vacancy are already linked",
    ),
    (
      "round\nlink s1\rv1 50\nround\n",
      "line 2: expected `link sN vN FIT`, with a fit from 1 to 100",
    ),
  )

  expect_mistake(script, message)
}
