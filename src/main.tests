// These tests run the real main on a simulated machine.
import server/scenarios { CommandResult, run_command }

with scenarios

const tiny = "link s1 v1 60\nlink s1 v2 30\nlink s2 v1 40\nround 2\n"

// Runs the command on a new machine, which has `tiny` in a file of that name.
fn run_tool(arguments: Str, input: Str = "") -> CommandResult {
  var result = CommandResult {}
  scenarios.run(main, autostart: false, files: [("tiny", tiny)], () => {
    result = run_command(arguments, input)
  })

  result
}

// What a script prints. It has to run to its end, with nothing on standard error.
fn output_of(options: Str, script: Str) -> Text {
  result = run_tool("- {options}", script)
  expect result.exit_code == 0 and result.stderr == ""
  result.stdout
}

// The script is refused before any round is printed.
fn expect_mistake(script: Str, message: Str) {
  expect run_tool("-", script) == CommandResult { exit_code: 2, stderr: "mirrors: {message}\n" }
}

// What the report says that a worker was doing, as its failure comes later from script to script.
fn activities_at_failure(options: Str, scripts: [Text]) -> List<Text> {
  var activities = List<Text>()
  for script in scripts {
    (_, some(rest)) = output_of(options, script).cut_text("fell silent while ") else continue
    activities.push(rest.cut(',').0)
  }

  activities.dedup()
  activities
}

test "prints each round's mirrors, traffic and highest scores" {
  expected = """
    round 1: 2 workers, 3 links, 4 endpoints, 1 mirror
      links    3 placed, 0 recovered, 0 moved
      loads    w1=2 w2=1 (limit 2)
      traffic  92 packets in 159 ticks, 0 lost, 0 repeated
      entries  3 link, 11 directory, 1 partial, 1 update, 7 result
      scores   the same as a single machine's
        v1          15666  2 links, master w1, 1 mirror
        s1          15100  2 links, master w1, 0 mirrors
    round 2: 2 workers, 3 links, 4 endpoints, 1 mirror
      links    0 placed, 0 recovered, 0 moved
      loads    w1=2 w2=1 (limit 2)
      traffic  28 packets in 47 ticks, 0 lost, 0 repeated
      entries  0 link, 0 directory, 1 partial, 1 update, 4 result
      scores   the same as a single machine's
        v1          14221  2 links, master w1, 1 mirror
        s1          13172  2 links, master w1, 0 mirrors

    """
  expect run_tool("tiny --workers 2 --top 2 --keep-mirrors") == CommandResult { stdout: expected }
  expect output_of("--workers 2 --top 2 --keep-mirrors", tiny) == expected
}

test "--all lists every score" {
  lines = run_tool("tiny --all --loss 20 --repeats 20").stdout.lines().map(line => copy line)
  expect lines.last_items(4).map(line => line.words().list()[..2].join(" "))
    == ["v1 14221", "s1 13172", "s2 6826", "v2 5778"]
}

test "--brief leaves out the traffic and entries lines, and nothing else" {
  script = "{tiny}fail w1\nround\n"
  full = output_of("", script)
  kept = full.lines().filter(line => line.words().first() is not some("traffic" | "entries"))
  expect kept.size == full.lines().size - 6
  expect output_of("--brief", script).lines() == kept
}

test "equal scores are listed vacancies first, and then by number" {
  script = "link s2 v2 5\nlink s1 v1 5\nround\n"
  expect listed(output_of("--all", script)) == ["v1", "v2", "s1", "s2"]
  expect listed(output_of("", script)) == ["v1", "v2", "s1"]
}

fn listed(output: Str) -> List<Text> {
  output.lines().filter(line => line.starts_with("    ")).map(line => copy line.trim().cut(' ').0)
}

test "the seed decides the links and the network, and a run can be repeated" {
  crowd = "generate 20 9\nround\n"
  headline = output_of("--seed 1", crowd).cut('\n').0
  expect not output_of("--seed 2", crowd).contains(headline)
  expect run_tool("tiny --loss 20 --seed 2") == run_tool("tiny --loss 20 --seed 2")
  expect run_tool("tiny --loss 20 --seed 2") != run_tool("tiny --loss 20 --seed 1")
}

test "losses and repeats are made as asked, and reported apart" {
  lossy = run_tool("tiny --loss 30").stdout
  expect lossy.count(" 0 lost") == 0 and lossy.count(" 0 repeated") == 2
  echoing = run_tool("tiny --repeats 30").stdout
  expect echoing.count(" 0 lost") == 2 and echoing.count(" 0 repeated") == 0
}

test "the limit is 20 percent above an even share, unless that's changed" {
  script = List.filled_by(41, id => "link s{id} v1 5\n").join("") + "round\n"
  expect output_of("", script).contains("(limit 13)")
  expect output_of("--slack 0", script).contains("(limit 11)")
}

test "a script can fail any of the workers that the run starts with" {
  expect output_of("--workers 6", "fail w6\nround\n").contains("dropped  w6")
  expect run_tool("- --workers 2", "fail w3\nround\n").exit_code == 2
}

test "a failure is reported in the round that notices it" {
  expected = """
    round 3: 1 worker, 3 links, 4 endpoints, 0 mirrors
      dropped  w1 fell silent while scoring, so the round started over
      links    0 placed, 2 recovered, 0 moved
    """
  expect output_of("--workers 2 --keep-mirrors", "{tiny}fail w1 at 25\nround\n").contains(expected)
}

test "the report names the part of the round in which a worker fell silent" {
  scripts = List.filled_by(50, at => "{tiny}join\nlink s3 v1 5\nfail w1 at {8 * at}\nround\n")
  directory = "updating the directory"
  expect activities_at_failure("", scripts) == [
    "starting",
    "evening out the loads",
    directory,
    "shedding mirrors",
    directory,
    "shedding mirrors",
    directory,
    "placing links",
    directory,
    "scoring",
  ]
}

test "links move to a worker that joins" {
  output = output_of("--workers 1", "{tiny}join\nround\n")

  // s1's first link moves to even out the loads, and its second follows to shed s1's mirror.
  expect output.contains("0 recovered, 2 moved\n  loads    w1=1 w2=2 (limit 2)")
}

test "mirrors are shed between rounds, unless they're kept" {
  // The third link joins two parts that were placed apart.
  script = "link s1 v1 9\nlink s2 v2 9\nlink s1 v2 9\nround 2\n"
  shed = output_of("--workers 2 --slack 50", script)
  expect shed.contains("round 1: 2 workers, 3 links, 4 endpoints, 1 mirror\n")
  expect shed.contains("round 2: 2 workers, 3 links, 4 endpoints, 0 mirrors\n")
  kept = output_of("--workers 2 --slack 50 --keep-mirrors", script)
  expect kept.contains("round 2: 2 workers, 3 links, 4 endpoints, 1 mirror\n")
}

test "the run stops when no worker can be reached" {
  expect run_tool("tiny --loss 100")
    == CommandResult { exit_code: 1, stderr: "mirrors: round 1: no workers are left\n" }
}

test "an option that's out of range is refused" {
  expect run_tool("tiny {each("--workers 0", "--loss 101", "--slack=-1")}").exit_code == 2
}

test "a script that can't be used ends the run before any round" {
  expect run_tool("x")
    == CommandResult { exit_code: 2, stderr: "mirrors: \"x\": no such file or folder\n" }
  expect_mistake("round\nlink s1 v1 5\n", "line 2: no round follows this line")
}

const demo: [u8] = embed "../examples/demo.txt"

test "the demo runs to its end" {
  output = output_of("", demo.utf8_lossy())
  expect output.count("fell silent") == 2 and output.contains("round 6: 3 workers")
}

test "a dropped worker's refitted link is recovered, and its removed one isn't" {
  script = """
    link s1 v1 50
    link s2 v2 40
    link s3 v2 60
    link s4 v2 20
    round
    unlink s2 v2
    refit s3 v2 5
    stall w2
    round 2
    """
  options = "--brief --workers 2 --slack 100 --all --keep-mirrors --loss 20 --repeats 30"
  expect output_of(options, script) == """
    round 1: 2 workers, 4 links, 6 endpoints, 0 mirrors
      links    4 placed, 0 recovered, 0 moved
      loads    w1=1 w2=3 (limit 4)
      scores   the same as a single machine's
        v2          27000  3 links, master w2, 0 mirrors
        v1          10000  1 link, master w1, 0 mirrors
        s1          10000  1 link, master w1, 0 mirrors
        s3           5750  1 link, master w2, 0 mirrors
        s2           4333  1 link, master w2, 0 mirrors
        s4           2916  1 link, master w2, 0 mirrors
    round 2: 1 worker, 3 links, 5 endpoints, 0 mirrors
      dropped  w2 fell silent while starting, so the round started over
      links    0 placed, 2 recovered, 0 moved
      changes  1 removed, 1 refitted
      loads    w1=3 (limit 6)
      scores   the same as a single machine's
        s4          19860  1 link, master w1, 0 mirrors
        v1          10000  1 link, master w1, 0 mirrors
        s1          10000  1 link, master w1, 0 mirrors
        v2           8866  2 links, master w1, 0 mirrors
        s3           6090  1 link, master w1, 0 mirrors
    round 3: 1 worker, 3 links, 5 endpoints, 0 mirrors
      links    0 placed, 0 recovered, 0 moved
      loads    w1=3 (limit 6)
      scores   the same as a single machine's
        v2          23557  2 links, master w1, 0 mirrors
        v1          10000  1 link, master w1, 0 mirrors
        s1          10000  1 link, master w1, 0 mirrors
        s4           7528  1 link, master w1, 0 mirrors
        s3           3007  1 link, master w1, 0 mirrors

    """
}

test "a worker that loses its last link of an endpoint doesn't attract its new ones" {
  script = """
    link s1 v1 50
    link s1 v2 50
    link s1 v4 50
    link s2 v3 50
    round
    unlink s1 v1
    link s3 v1 25
    round
    link s1 v1 70
    round
    """
  expect output_of("--brief --workers 2 --slack 100 --all --keep-mirrors", script) == """
    round 1: 2 workers, 4 links, 6 endpoints, 0 mirrors
      links    4 placed, 0 recovered, 0 moved
      loads    w1=3 w2=1 (limit 4)
      scores   the same as a single machine's
        s1          27000  3 links, master w1, 0 mirrors
        v3          10000  1 link, master w2, 0 mirrors
        s2          10000  1 link, master w2, 0 mirrors
        v1           4333  1 link, master w1, 0 mirrors
        v2           4333  1 link, master w1, 0 mirrors
        v4           4333  1 link, master w1, 0 mirrors
    round 2: 2 workers, 4 links, 7 endpoints, 0 mirrors
      links    1 placed, 0 recovered, 0 moved
      changes  1 removed, 0 refitted
      loads    w1=2 w2=2 (limit 4)
      scores   the same as a single machine's
        v2          12975  1 link, master w1, 0 mirrors
        v4          12975  1 link, master w1, 0 mirrors
        v1          10000  1 link, master w2, 0 mirrors
        v3          10000  1 link, master w2, 0 mirrors
        s2          10000  1 link, master w2, 0 mirrors
        s1           8866  2 links, master w1, 0 mirrors
        s3           5183  1 link, master w2, 0 mirrors
    round 3: 2 workers, 5 links, 7 endpoints, 1 mirror
      links    1 placed, 0 recovered, 0 moved
      loads    w1=2 w2=3 (limit 6)
      scores   the same as a single machine's
        s1          29820  3 links, master w1, 1 mirror
        v3          10000  1 link, master w2, 0 mirrors
        s2          10000  1 link, master w2, 0 mirrors
        v1           9008  2 links, master w2, 0 mirrors
        s3           3736  1 link, master w2, 0 mirrors
        v2           3715  1 link, master w1, 0 mirrors
        v4           3715  1 link, master w1, 0 mirrors

    """
}

test "new links use the room that removals free" {
  script = """
    link s1 v1 50
    link s2 v1 30
    link s3 v1 20
    link s4 v2 70
    round
    unlink s1 v1
    close s2
    link s5 v3 10
    link s6 v3 30
    round
    """
  expect output_of("--brief --workers 2 --slack 0 --all --keep-mirrors", script) == """
    round 1: 2 workers, 4 links, 6 endpoints, 1 mirror
      links    4 placed, 0 recovered, 0 moved
      loads    w1=2 w2=2 (limit 2)
      scores   the same as a single machine's
        v1          27000  3 links, master w1, 1 mirror
        v2          10000  1 link, master w2, 0 mirrors
        s4          10000  1 link, master w2, 0 mirrors
        s1           5750  1 link, master w1, 0 mirrors
        s2           4050  1 link, master w1, 0 mirrors
        s3           3200  1 link, master w2, 0 mirrors
    round 2: 2 workers, 4 links, 7 endpoints, 0 mirrors
      links    2 placed, 0 recovered, 0 moved
      changes  2 removed, 0 refitted
      loads    w1=2 w2=2 (limit 2)
      scores   the same as a single machine's
        s3          24450  1 link, master w2, 0 mirrors
        v3          18500  2 links, master w1, 0 mirrors
        v2          10000  1 link, master w2, 0 mirrors
        s4          10000  1 link, master w2, 0 mirrors
        s6           7875  1 link, master w1, 0 mirrors
        v1           4220  1 link, master w2, 0 mirrors
        s5           3625  1 link, master w1, 0 mirrors

    """
}

test "only the difference between two rounds is reported" {
  script = """
    link s1 v1 60
    link s1 v2 30
    link s2 v1 40
    round
    refit s1 v1 10
    unlink s1 v2
    link s1 v2 30
    close s2
    link s2 v1 90
    link s3 v3 5
    refit s3 v3 6
    close v3
    round
    refit s1 v1 99
    refit s1 v1 10
    round
    """
  expect output_of("--brief --workers 1 --slack 20 --all", script) == """
    round 1: 1 worker, 3 links, 4 endpoints, 0 mirrors
      links    3 placed, 0 recovered, 0 moved
      loads    w1=3 (limit 3)
      scores   the same as a single machine's
        v1          15666  2 links, master w1, 0 mirrors
        s1          15100  2 links, master w1, 0 mirrors
        s2           4900  1 link, master w1, 0 mirrors
        v2           4333  1 link, master w1, 0 mirrors
    round 2: 1 worker, 3 links, 4 endpoints, 0 mirrors
      links    0 placed, 0 recovered, 0 moved
      changes  0 removed, 2 refitted
      loads    w1=3 (limit 3)
      scores   the same as a single machine's
        s2          13484  1 link, master w1, 0 mirrors
        v2          11126  1 link, master w1, 0 mirrors
        v1           8873  2 links, master w1, 0 mirrors
        s1           6514  2 links, master w1, 0 mirrors
    round 3: 1 worker, 3 links, 4 endpoints, 0 mirrors
      links    0 placed, 0 recovered, 0 moved
      loads    w1=3 (limit 3)
      scores   the same as a single machine's
        v1          14345  2 links, master w1, 0 mirrors
        s1          11711  2 links, master w1, 0 mirrors
        s2           8287  1 link, master w1, 0 mirrors
        v2           5652  1 link, master w1, 0 mirrors

    """
}

test "an endpoint keeps its score if all its links are replaced, but not if it misses a round" {
  script = """
    link s1 v1 50
    link s2 v1 50
    link s3 v2 50
    link s4 v2 50
    round
    close v1 to v2
    link s5 v1 20
    round
    link s1 v2 80
    round
    """
  expect output_of("--brief --workers 1 --slack 20 --all", script) == """
    round 1: 1 worker, 4 links, 6 endpoints, 0 mirrors
      links    4 placed, 0 recovered, 0 moved
      loads    w1=4 (limit 4)
      scores   the same as a single machine's
        v1          18500  2 links, master w1, 0 mirrors
        v2          18500  2 links, master w1, 0 mirrors
        s1           5750  1 link, master w1, 0 mirrors
        s2           5750  1 link, master w1, 0 mirrors
        s3           5750  1 link, master w1, 0 mirrors
        s4           5750  1 link, master w1, 0 mirrors
    round 2: 1 worker, 1 link, 2 endpoints, 0 mirrors
      links    1 placed, 0 recovered, 0 moved
      changes  4 removed, 0 refitted
      loads    w1=1 (limit 1)
      scores   the same as a single machine's
        s5          17225  1 link, master w1, 0 mirrors
        v1          10000  1 link, master w1, 0 mirrors
    round 3: 1 worker, 2 links, 4 endpoints, 0 mirrors
      links    1 placed, 0 recovered, 0 moved
      loads    w1=2 (limit 2)
      scores   the same as a single machine's
        v1          16141  1 link, master w1, 0 mirrors
        v2          10000  1 link, master w1, 0 mirrors
        s1          10000  1 link, master w1, 0 mirrors
        s5          10000  1 link, master w1, 0 mirrors

    """
}

test "a worker that's left above the limit gives away its excess, once" {
  script = """
    link s1 v1 50
    link s11 v11 50
    link s2 v2 50
    link s12 v12 50
    link s3 v3 50
    link s13 v13 50
    link s4 v4 50
    link s14 v14 50
    link s5 v5 50
    link s15 v15 50
    link s6 v6 50
    link s16 v16 50
    round
    close s7 to s15
    round 2
    """
  expect output_of("--brief --workers 2 --slack 25 --top 0 --keep-mirrors", script) == """
    round 1: 2 workers, 12 links, 24 endpoints, 0 mirrors
      links    12 placed, 0 recovered, 0 moved
      loads    w1=6 w2=6 (limit 7)
      scores   the same as a single machine's
    round 2: 2 workers, 7 links, 14 endpoints, 0 mirrors
      links    0 placed, 0 recovered, 1 moved
      changes  5 removed, 0 refitted
      loads    w1=5 w2=2 (limit 5)
      scores   the same as a single machine's
    round 3: 2 workers, 7 links, 14 endpoints, 0 mirrors
      links    0 placed, 0 recovered, 0 moved
      loads    w1=5 w2=2 (limit 5)
      scores   the same as a single machine's

    """
}

test "a range of any width can remove every link" {
  script = """
    link s1 v1 50
    link s2 v7 40
    link s2 v1 10
    round
    close v0 to v9000000000000000000
    round
    link s2 v1 10
    round
    """
  expect output_of("--brief --workers 2 --slack 20 --all --keep-mirrors", script) == """
    round 1: 2 workers, 3 links, 4 endpoints, 1 mirror
      links    3 placed, 0 recovered, 0 moved
      loads    w1=1 w2=2 (limit 2)
      scores   the same as a single machine's
        v1          11700  2 links, master w1, 1 mirror
        s2          11416  2 links, master w2, 0 mirrors
        s1           8583  1 link, master w1, 0 mirrors
        v7           8300  1 link, master w2, 0 mirrors
    round 2: 2 workers, 0 links, 0 endpoints, 0 mirrors
      links    0 placed, 0 recovered, 0 moved
      changes  3 removed, 0 refitted
      loads    w1=0 w2=0 (limit 0)
      scores   the same as a single machine's
    round 3: 2 workers, 1 link, 2 endpoints, 0 mirrors
      links    1 placed, 0 recovered, 0 moved
      loads    w1=1 w2=0 (limit 1)
      scores   the same as a single machine's
        v1          10000  1 link, master w1, 0 mirrors
        s2          10000  1 link, master w1, 0 mirrors

    """
}

test "a change to a closed link is a mistake, which is reported before any round" {
  script = "link s1 v1 50\nlink s2 v1 40\nround\nclose v1\nrefit s2 v1 30\nround\n"
  expect_mistake(script, "line 5: that seeker and vacancy aren't linked")
}

test "the report names the step of a worker that falls silent as an excess moves" {
  links = List.filled_by(12, id => "link s{id} v{id % 2} 5\n").join("")
  scripts = List.filled_by(30, at => "{links}round\nclose v1\nfail w2 at {4 * at}\nround\n")
  directory = "updating the directory"
  expect activities_at_failure("--workers 2 --keep-mirrors", scripts)
    == ["starting", directory, "evening out the loads", directory, "scoring"]
}

test "a pinned worker is master from the next round, until it's unpinned" {
  script = """
    link s1 v1 50
    link s2 v1 30
    link s3 v1 20
    link s4 v1 70
    round
    pin v1 w2
    round 2
    unpin v1
    round
    """
  expect output_of("--brief --workers 2 --slack 50 --top 2 --keep-mirrors", script) == """
    round 1: 2 workers, 4 links, 5 endpoints, 1 mirror
      links    4 placed, 0 recovered, 0 moved
      loads    w1=3 w2=1 (limit 3)
      scores   the same as a single machine's
        v1          35500  4 links, master w1, 1 mirror
        s4           4999  1 link, master w2, 0 mirrors
    round 2: 2 workers, 4 links, 5 endpoints, 1 mirror
      links    0 placed, 0 recovered, 0 moved
      loads    w1=3 w2=1 (limit 3)
      scores   the same as a single machine's
        s4          13924  1 link, master w2, 0 mirrors
        v1          13821  4 links, master w2 (pinned), 1 mirror
    round 3: 2 workers, 4 links, 5 endpoints, 1 mirror
      links    0 placed, 0 recovered, 0 moved
      loads    w1=3 w2=1 (limit 3)
      scores   the same as a single machine's
        v1          32245  4 links, master w2 (pinned), 1 mirror
        s4           6337  1 link, master w2, 0 mirrors
    round 4: 2 workers, 4 links, 5 endpoints, 1 mirror
      links    0 placed, 0 recovered, 0 moved
      loads    w1=3 w2=1 (limit 3)
      scores   the same as a single machine's
        v1          16584  4 links, master w1, 1 mirror
        s4          12785  1 link, master w2, 0 mirrors

    """
}

test "seekers can be pinned, and a pin doesn't put an endpoint in a round" {
  script = """
    pin s1 w2
    pin v3 w2
    pin v9 w1
    link s1 v1 60
    link s1 v2 30
    link s1 v3 10
    round
    """
  expect output_of("--brief --workers 2 --slack 0 --all --keep-mirrors", script) == """
    round 1: 2 workers, 3 links, 4 endpoints, 1 mirror
      links    3 placed, 0 recovered, 0 moved
      loads    w1=2 w2=1 (limit 2)
      scores   the same as a single machine's
        s1          27000  3 links, master w2 (pinned), 1 mirror
        v1           6600  1 link, master w1, 0 mirrors
        v2           4050  1 link, master w1, 0 mirrors
        v3           2350  1 link, master w2 (pinned), 0 mirrors

    """
}

test "the last pin or unpin before a round is the one that counts" {
  script = """
    link s1 v1 50
    link s2 v1 30
    link s3 v1 20
    link s4 v1 70
    link s5 v1 10
    link s6 v1 90
    pin v1 w2
    pin v1 w3
    round
    pin v1 w2
    round
    unpin v1
    pin v1 w3
    unpin v1
    round
    """
  expect output_of("--brief --workers 3 --slack 0 --all --keep-mirrors", script) == """
    round 1: 3 workers, 6 links, 7 endpoints, 2 mirrors
      links    6 placed, 0 recovered, 0 moved
      loads    w1=2 w2=2 w3=2 (limit 2)
      scores   the same as a single machine's
        v1          52500  6 links, master w3 (pinned), 2 mirrors
        s6           4333  1 link, master w3, 0 mirrors
        s4           3703  1 link, master w2, 0 mirrors
        s1           3073  1 link, master w1, 0 mirrors
        s2           2444  1 link, master w1, 0 mirrors
        s3           2129  1 link, master w2, 0 mirrors
        s5           1814  1 link, master w3, 0 mirrors
    round 2: 3 workers, 6 links, 7 endpoints, 2 mirrors
      links    0 placed, 0 recovered, 0 moved
      loads    w1=2 w2=2 w3=2 (limit 2)
      scores   the same as a single machine's
        s6          16375  1 link, master w3, 0 mirrors
        v1          16371  6 links, master w2 (pinned), 2 mirrors
        s4          13069  1 link, master w2, 0 mirrors
        s1           9763  1 link, master w1, 0 mirrors
        s2           6458  1 link, master w1, 0 mirrors
        s3           4804  1 link, master w2, 0 mirrors
        s5           3152  1 link, master w3, 0 mirrors
    round 3: 3 workers, 6 links, 7 endpoints, 2 mirrors
      links    0 placed, 0 recovered, 0 moved
      loads    w1=2 w2=2 w3=2 (limit 2)
      scores   the same as a single machine's
        v1          47077  6 links, master w1, 2 mirrors
        s6           6138  1 link, master w3, 0 mirrors
        s4           5107  1 link, master w2, 0 mirrors
        s1           4076  1 link, master w1, 0 mirrors
        s2           3046  1 link, master w1, 0 mirrors
        s3           2530  1 link, master w2, 0 mirrors
        s5           2015  1 link, master w3, 0 mirrors

    """
}

test "a pin outlasts a close" {
  script = """
    link s1 v1 50
    link s2 v1 30
    link s3 v1 20
    link s4 v1 70
    pin v1 w2
    round
    close v1
    link s7 v2 40
    round
    close v2
    link s1 v1 25
    link s2 v1 75
    round
    """
  expect output_of("--brief --workers 2 --slack 0 --top 1 --keep-mirrors", script) == """
    round 1: 2 workers, 4 links, 5 endpoints, 1 mirror
      links    4 placed, 0 recovered, 0 moved
      loads    w1=2 w2=2 (limit 2)
      scores   the same as a single machine's
        v1          35500  4 links, master w2 (pinned), 1 mirror
    round 2: 2 workers, 1 link, 2 endpoints, 0 mirrors
      links    1 placed, 0 recovered, 0 moved
      changes  4 removed, 0 refitted
      loads    w1=1 w2=0 (limit 1)
      scores   the same as a single machine's
        v2          10000  1 link, master w1, 0 mirrors
    round 3: 2 workers, 2 links, 3 endpoints, 1 mirror
      links    2 placed, 0 recovered, 0 moved
      changes  1 removed, 0 refitted
      loads    w1=1 w2=1 (limit 1)
      scores   the same as a single machine's
        v1          18500  2 links, master w2 (pinned), 1 mirror

    """
}

test "a pin outlasts a stall on a bad network" {
  script = """
    link s1 v1 50
    link s2 v1 30
    link s3 v1 20
    pin v1 w3
    round
    stall w1
    round 2
    """
  options = "--brief --workers 3 --slack 0 --all --keep-mirrors --loss 20 --repeats 30"
  expect output_of(options, script) == """
    round 1: 3 workers, 3 links, 4 endpoints, 2 mirrors
      links    3 placed, 0 recovered, 0 moved
      loads    w1=1 w2=1 w3=1 (limit 1)
      scores   the same as a single machine's
        v1          27000  3 links, master w3 (pinned), 2 mirrors
        s1           5750  1 link, master w1, 0 mirrors
        s2           4050  1 link, master w2, 0 mirrors
        s3           3200  1 link, master w3, 0 mirrors
    round 2: 2 workers, 3 links, 4 endpoints, 1 mirror
      dropped  w1 fell silent while starting, so the round started over
      links    0 placed, 1 recovered, 0 moved
      loads    w2=2 w3=1 (limit 2)
      scores   the same as a single machine's
        s1          12975  1 link, master w2, 0 mirrors
        v1          12550  3 links, master w3 (pinned), 1 mirror
        s2           8385  1 link, master w2, 0 mirrors
        s3           6090  1 link, master w3, 0 mirrors
    round 3: 2 workers, 3 links, 4 endpoints, 1 mirror
      links    0 placed, 0 recovered, 0 moved
      loads    w2=2 w3=1 (limit 2)
      scores   the same as a single machine's
        v1          24832  3 links, master w3 (pinned), 1 mirror
        s1           6833  1 link, master w2, 0 mirrors
        s2           4700  1 link, master w2, 0 mirrors
        s3           3633  1 link, master w3, 0 mirrors

    """
}

test "a mistake in a pin or an unpin is reported before any round" {
  (script, message) = each<(Str, Str)>(
    ("link s1 v1 50\nround\npin v1 w5\njoin\nround\n", "line 3: that worker hasn't joined"),
    (
      "link s1 v1 50\npin v1 w1\nround\nunpin v1\nunpin v1\nround\n",
      "line 5: that endpoint isn't pinned",
    ),
    ("link s1 v1 50\npin w1 v1\nround\n", "line 2: expected `pin sN wN` or `pin vN wN`"),
  )

  expect_mistake(script, message)
}

// What each round's list of scores says of v1's master.
fn masters_of_v1(options: Str, script: Str) -> List<Text> {
  output = output_of("--all {options}", script)
  output.lines()
    .filter(line => line.starts_with("    v1 "))
    .map(line => copy line.split(',').list()[1].trim())
}

test "a pinned worker with none of the endpoint's links isn't master until it has one" {
  script = "link s1 v1 5\npin v1 w2\nround\nlink s2 v1 5\nround\nunlink s2 v1\nround\n"
  expect masters_of_v1("--workers 2 --slack 0", script)
    == ["master w1", "master w2 (pinned)", "master w1"]
}

test "a pin to a dropped worker has no effect, and can be replaced" {
  links = "link s1 v1 5\nlink s2 v1 5\nlink s3 v1 5\n"
  script = "{links}pin v1 w2\nround\n{each("fail", "stall")} w2\nround\npin v1 w3\nround\npin v1 w2\nround\n"
  expect masters_of_v1("--workers 3 --slack 0 --keep-mirrors", script)
    == ["master w2 (pinned)", "master w1", "master w3 (pinned)", "master w1"]
}

test "a lone carriage return ends a line, and a comment" {
  script = "# demo\rlink s1 v1 60\rlink s1 v2 30\rlink s2 v1 40\rround\r"
  expect output_of("--brief --workers 2 --slack 0 --all --keep-mirrors", script) == """
    round 1: 2 workers, 3 links, 4 endpoints, 1 mirror
      links    3 placed, 0 recovered, 0 moved
      loads    w1=2 w2=1 (limit 2)
      scores   the same as a single machine's
        v1          15666  2 links, master w1, 1 mirror
        s1          15100  2 links, master w1, 0 mirrors
        s2           4900  1 link, master w2, 0 mirrors
        v2           4333  1 link, master w1, 0 mirrors

    """
}

test "line endings can be mixed" {
  script = "link s1 v1 50 # a\rlink s2 v1 30\r\nround # b\rrefit s2 v1 10\n\rround"
  expect output_of("--brief --workers 1 --slack 20 --all", script) == """
    round 1: 1 worker, 2 links, 3 endpoints, 0 mirrors
      links    2 placed, 0 recovered, 0 moved
      loads    w1=2 (limit 2)
      scores   the same as a single machine's
        v1          18500  2 links, master w1, 0 mirrors
        s1           6812  1 link, master w1, 0 mirrors
        s2           4687  1 link, master w1, 0 mirrors
    round 2: 1 worker, 2 links, 3 endpoints, 0 mirrors
      links    0 placed, 0 recovered, 0 moved
      changes  0 removed, 1 refitted
      loads    w1=2 (limit 2)
      scores   the same as a single machine's
        s1          14603  1 link, master w1, 0 mirrors
        v1          11274  2 links, master w1, 0 mirrors
        s2           4120  1 link, master w1, 0 mirrors

    """
}

test "a mistake's line number counts every kind of ending" {
  (script, message) = each<(Str, Str)>(
    (
      "link s1 v1 50\r\n# again\r\rlink s2 v1 20\nlink s1 v1 20\r\nround\n",
      "line 5: that seeker and vacancy are already linked",
    ),
    (
      "round\nlink s1\rv1 50\nround\n",
      "line 2: expected `link sN vN FIT`, with a fit from 1 to 100",
    ),
  )

  expect_mistake(script, message)
}

test "stalled workers are dropped one after another on a bad network" {
  script = """
    link s1 v1 50
    link s2 v1 30
    link s3 v1 20
    round
    stall w1
    round
    stall w3
    round 2
    """
  options = "--brief --workers 3 --slack 0 --all --keep-mirrors --loss 20 --repeats 50"
  expect output_of(options, script) == """
    round 1: 3 workers, 3 links, 4 endpoints, 2 mirrors
      links    3 placed, 0 recovered, 0 moved
      loads    w1=1 w2=1 w3=1 (limit 1)
      scores   the same as a single machine's
        v1          27000  3 links, master w1, 2 mirrors
        s1           5750  1 link, master w1, 0 mirrors
        s2           4050  1 link, master w2, 0 mirrors
        s3           3200  1 link, master w3, 0 mirrors
    round 2: 2 workers, 3 links, 4 endpoints, 1 mirror
      dropped  w1 fell silent while starting, so the round started over
      links    0 placed, 1 recovered, 0 moved
      loads    w2=2 w3=1 (limit 2)
      scores   the same as a single machine's
        s1          12975  1 link, master w2, 0 mirrors
        v1          12550  3 links, master w2, 1 mirror
        s2           8385  1 link, master w2, 0 mirrors
        s3           6090  1 link, master w3, 0 mirrors
    round 3: 1 worker, 3 links, 4 endpoints, 0 mirrors
      dropped  w3 fell silent while starting, so the round started over
      links    0 placed, 1 recovered, 0 moved
      loads    w2=3 (limit 3)
      scores   the same as a single machine's
        v1          24832  3 links, master w2, 0 mirrors
        s1           6833  1 link, master w2, 0 mirrors
        s2           4700  1 link, master w2, 0 mirrors
        s3           3633  1 link, master w2, 0 mirrors
    round 4: 1 worker, 3 links, 4 endpoints, 0 mirrors
      links    0 placed, 0 recovered, 0 moved
      loads    w2=3 (limit 3)
      scores   the same as a single machine's
        v1          14391  3 links, master w2, 0 mirrors
        s1          12053  1 link, master w2, 0 mirrors
        s2           7831  1 link, master w2, 0 mirrors
        s3           5721  1 link, master w2, 0 mirrors

    """
}

// One answer more or less would shift every later loss and delay.
test "what stalled workers send once they've woken up is all in the traffic" {
  script = "generate 30 10\nround\njoin\nstall w1 at 90\nstall w2 at 400\nround 2\njoin\nstall w5\nround 3\n"
  output = output_of("--loss 10 --repeats 50", script)
  expect output.lines().filter(line => line.starts_with("  traffic")) == [
    "  traffic  771 packets in 824 ticks, 86 lost, 332 repeated",
    "  traffic  1763 packets in 1819 ticks, 149 lost, 820 repeated",
    "  traffic  266 packets in 475 ticks, 34 lost, 107 repeated",
    "  traffic  1090 packets in 1510 ticks, 127 lost, 505 repeated",
    "  traffic  186 packets in 289 ticks, 16 lost, 85 repeated",
    "  traffic  233 packets in 401 ticks, 26 lost, 92 repeated",
  ]
}

test "pins that are changed and put back count as they were" {
  script = """
    link s1 v1 50
    link s2 v1 30
    link s3 v1 20
    pin v1 w3
    pin s2 w2
    pin s3 w3
    round
    unpin v1
    pin s2 w1
    pin v1 w3
    pin s2 w2
    fail w1
    round
    """
  expect output_of("--brief --workers 3 --slack 0 --all --keep-mirrors --loss 20", script) == """
    round 1: 3 workers, 3 links, 4 endpoints, 2 mirrors
      links    3 placed, 0 recovered, 0 moved
      loads    w1=1 w2=1 w3=1 (limit 1)
      scores   the same as a single machine's
        v1          27000  3 links, master w3 (pinned), 2 mirrors
        s1           5750  1 link, master w1, 0 mirrors
        s2           4050  1 link, master w2 (pinned), 0 mirrors
        s3           3200  1 link, master w3 (pinned), 0 mirrors
    round 2: 2 workers, 3 links, 4 endpoints, 1 mirror
      dropped  w1 fell silent while starting, so the round started over
      links    0 placed, 1 recovered, 0 moved
      loads    w2=2 w3=1 (limit 2)
      scores   the same as a single machine's
        s1          12975  1 link, master w2, 0 mirrors
        v1          12550  3 links, master w3 (pinned), 1 mirror
        s2           8385  1 link, master w2 (pinned), 0 mirrors
        s3           6090  1 link, master w3 (pinned), 0 mirrors

    """
}

test "putting a pin back, or pinning in another order, doesn't change the report" {
  pins = "pin v1 w1\npin v2 w1\npin v3 w1\n"
  plain = output_of("--loss 20", "generate 30 10\n{pins}round\njoin\nround\n")
  lines = each("{pins}round\nunpin v1\npin v1 w1\n", "pin v3 w1\npin v2 w1\npin v1 w1\nround\n")
  expect output_of("--loss 20", "generate 30 10\n{lines}join\nround\n") == plain
}

test "a graph can shrink to one link and grow again" {
  links = List.filled_by(40, at => at + 1).map(id => "link s{id} v{1 + id % 3} {id}\n").join("")
  script = "{links}round\nclose s2 to s40\nround 2\nlink s7 v2 70\nlink s1 v1 9\nround\n"
  expect output_of("--brief --workers 1 --slack 20 --top 4", script) == """
    round 1: 1 worker, 40 links, 43 endpoints, 0 mirrors
      links    40 placed, 0 recovered, 0 moved
      loads    w1=40 (limit 48)
      scores   the same as a single machine's
        v2         120500  14 links, master w1, 0 mirrors
        v1         112000  13 links, master w1, 0 mirrors
        v3         112000  13 links, master w1, 0 mirrors
        s38          2741  1 link, master w1, 0 mirrors
    round 2: 1 worker, 1 link, 2 endpoints, 0 mirrors
      links    0 placed, 0 recovered, 0 moved
      changes  39 removed, 0 refitted
      loads    w1=1 (limit 1)
      scores   the same as a single machine's
        s1         103925  1 link, master w1, 0 mirrors
        v2           2798  1 link, master w1, 0 mirrors
    round 3: 1 worker, 1 link, 2 endpoints, 0 mirrors
      links    0 placed, 0 recovered, 0 moved
      loads    w1=1 (limit 1)
      scores   the same as a single machine's
        v2          89836  1 link, master w1, 0 mirrors
        s1           3878  1 link, master w1, 0 mirrors
    round 4: 1 worker, 3 links, 4 endpoints, 0 mirrors
      links    2 placed, 0 recovered, 0 moved
      loads    w1=3 (limit 3)
      scores   the same as a single machine's
        s7          76784  1 link, master w1, 0 mirrors
        s1          11075  2 links, master w1, 0 mirrors
        v2          10328  2 links, master w1, 0 mirrors
        v1           4466  1 link, master w1, 0 mirrors

    """
}

test "a pin that can't be followed waits with no mark, even for a failed worker" {
  script = """
    link s1 v1 50
    pin v1 w2
    pin s1 w3
    round
    fail w3
    round
    link s2 v1 30
    pin s2 w3
    round
    """
  expect output_of("--brief --workers 3 --slack 0 --all --keep-mirrors", script) == """
    round 1: 3 workers, 1 link, 2 endpoints, 0 mirrors
      links    1 placed, 0 recovered, 0 moved
      loads    w1=1 w2=0 w3=0 (limit 1)
      scores   the same as a single machine's
        v1          10000  1 link, master w1, 0 mirrors
        s1          10000  1 link, master w1, 0 mirrors
    round 2: 2 workers, 1 link, 2 endpoints, 0 mirrors
      dropped  w3 fell silent while starting, so the round started over
      links    0 placed, 0 recovered, 0 moved
      loads    w1=1 w2=0 (limit 1)
      scores   the same as a single machine's
        v1          10000  1 link, master w1, 0 mirrors
        s1          10000  1 link, master w1, 0 mirrors
    round 3: 2 workers, 2 links, 3 endpoints, 1 mirror
      links    1 placed, 0 recovered, 0 moved
      loads    w1=1 w2=1 (limit 1)
      scores   the same as a single machine's
        v1          18500  2 links, master w2 (pinned), 1 mirror
        s1           6812  1 link, master w1, 0 mirrors
        s2           4687  1 link, master w2, 0 mirrors

    """
}

test "shedding can empty a newcomer, unless mirrors are kept or there's no slack" {
  even = "w1=12 w2=12 w3=12 w4=12 w5=12"
  (options, loads) = each<(Str, Str)>(
    ("--slack 100", "w1=24 w2=12 w3=12 w4=12 w5=0"),
    ("--slack 100 --keep-mirrors", even),
    ("--slack 0", even),
  )

  output = output_of("{options}", "generate 60 1\nround\njoin\nround 5\n")
  expect output.lines().last_where(line => line.starts_with("  loads"))?.contains(loads) == true
}
