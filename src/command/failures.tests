// Workers that crash or stall.
import server/scenarios { CommandResult }
import ../main { output_of, run_tool, tiny }

with scenarios

test "a script can fail any of the workers that the run starts with" {
  expect output_of("--workers 6", "fail w6\nround\n").contains("dropped  w6")
  expect run_tool("- --workers 2", "fail w3\nround\n").exit_code == 2
}

test "a failure is reported in the round that notices it" {
  expected = """
    round 3: 1 worker, 3 links, 4 endpoints, 0 mirrors
      dropped  w1 fell silent while scoring, so the round started over
      links    0 placed, 2 recovered, 0 moved
    """
  expect output_of("--workers 2 --keep-mirrors", "{tiny}fail w1 at 25\nround\n").contains(expected)
}

// What the report says that a worker was doing, as its failure comes later from script to script.
fn activities_at_failure(options: Str, scripts: [Text]) -> List<Text> {
  var activities = List<Text>()
  for script in scripts {
    (_, some(rest)) = output_of(options, script).cut_text("fell silent while ") else continue
    activities.push(rest.cut(',').0)
  }

  activities.dedup()
  activities
}

test "the report names the part of the round in which a worker fell silent" {
  scripts = List.filled_by(50, at => "{tiny}join\nlink s3 v1 5\nfail w1 at {8 * at}\nround\n")
  directory = "updating the directory"
  expect activities_at_failure("", scripts) == [
    "starting",
    "evening out the loads",
    directory,
    "shedding mirrors",
    directory,
    "shedding mirrors",
    directory,
    "placing links",
    directory,
    "scoring",
  ]
}

test "the report names the step of a worker that falls silent as an excess moves" {
  links = List.filled_by(12, id => "link s{id} v{id % 2} 5\n").join("")
  scripts = List.filled_by(30, at => "{links}round\nclose v1\nfail w2 at {4 * at}\nround\n")
  directory = "updating the directory"
  expect activities_at_failure("--workers 2 --keep-mirrors", scripts)
    == ["starting", directory, "evening out the loads", directory, "scoring"]
}

test "a dropped worker's refitted link is recovered, and its removed one isn't" {
  script = """
    link s1 v1 50
    link s2 v2 40
    link s3 v2 60
    link s4 v2 20
    round
    unlink s2 v2
    refit s3 v2 5
    stall w2
    round 2
    """
  options = "--brief --workers 2 --slack 100 --all --keep-mirrors --loss 20 --repeats 30"
  expect output_of(options, script) == """
    round 1: 2 workers, 4 links, 6 endpoints, 0 mirrors
      links    4 placed, 0 recovered, 0 moved
      loads    w1=1 w2=3 (limit 4)
      scores   the same as a single machine's
        v2          27000  3 links, master w2, 0 mirrors
        v1          10000  1 link, master w1, 0 mirrors
        s1          10000  1 link, master w1, 0 mirrors
        s3           5750  1 link, master w2, 0 mirrors
        s2           4333  1 link, master w2, 0 mirrors
        s4           2916  1 link, master w2, 0 mirrors
    round 2: 1 worker, 3 links, 5 endpoints, 0 mirrors
      dropped  w2 fell silent while starting, so the round started over
      links    0 placed, 2 recovered, 0 moved
      changes  1 removed, 1 refitted
      loads    w1=3 (limit 6)
      scores   the same as a single machine's
        s4          19860  1 link, master w1, 0 mirrors
        v1          10000  1 link, master w1, 0 mirrors
        s1          10000  1 link, master w1, 0 mirrors
        v2           8866  2 links, master w1, 0 mirrors
        s3           6090  1 link, master w1, 0 mirrors
    round 3: 1 worker, 3 links, 5 endpoints, 0 mirrors
      links    0 placed, 0 recovered, 0 moved
      loads    w1=3 (limit 6)
      scores   the same as a single machine's
        v2          23557  2 links, master w1, 0 mirrors
        v1          10000  1 link, master w1, 0 mirrors
        s1          10000  1 link, master w1, 0 mirrors
        s4           7528  1 link, master w1, 0 mirrors
        s3           3007  1 link, master w1, 0 mirrors

    """
}

test "stalled workers are dropped one after another on a bad network" {
  script = """
    link s1 v1 50
    link s2 v1 30
    link s3 v1 20
    round
    stall w1
    round
    stall w3
    round 2
    """
  options = "--brief --workers 3 --slack 0 --all --keep-mirrors --loss 20 --repeats 50"
  expect output_of(options, script) == """
    round 1: 3 workers, 3 links, 4 endpoints, 2 mirrors
      links    3 placed, 0 recovered, 0 moved
      loads    w1=1 w2=1 w3=1 (limit 1)
      scores   the same as a single machine's
        v1          27000  3 links, master w1, 2 mirrors
        s1           5750  1 link, master w1, 0 mirrors
        s2           4050  1 link, master w2, 0 mirrors
        s3           3200  1 link, master w3, 0 mirrors
    round 2: 2 workers, 3 links, 4 endpoints, 1 mirror
      dropped  w1 fell silent while starting, so the round started over
      links    0 placed, 1 recovered, 0 moved
      loads    w2=2 w3=1 (limit 2)
      scores   the same as a single machine's
        s1          12975  1 link, master w2, 0 mirrors
        v1          12550  3 links, master w2, 1 mirror
        s2           8385  1 link, master w2, 0 mirrors
        s3           6090  1 link, master w3, 0 mirrors
    round 3: 1 worker, 3 links, 4 endpoints, 0 mirrors
      dropped  w3 fell silent while starting, so the round started over
      links    0 placed, 1 recovered, 0 moved
      loads    w2=3 (limit 3)
      scores   the same as a single machine's
        v1          24832  3 links, master w2, 0 mirrors
        s1           6833  1 link, master w2, 0 mirrors
        s2           4700  1 link, master w2, 0 mirrors
        s3           3633  1 link, master w2, 0 mirrors
    round 4: 1 worker, 3 links, 4 endpoints, 0 mirrors
      links    0 placed, 0 recovered, 0 moved
      loads    w2=3 (limit 3)
      scores   the same as a single machine's
        v1          14391  3 links, master w2, 0 mirrors
        s1          12053  1 link, master w2, 0 mirrors
        s2           7831  1 link, master w2, 0 mirrors
        s3           5721  1 link, master w2, 0 mirrors

    """
}

// One answer more or less would shift every later loss and delay.
test "what stalled workers send once they've woken up is all in the traffic" {
  script = "generate 30 10\nround\njoin\nstall w1 at 90\nstall w2 at 400\nround 2\njoin\nstall w5\nround 3\n"
  output = output_of("--loss 10 --repeats 50", script)
  expect output.lines().filter(line => line.starts_with("  traffic")) == [
    "  traffic  771 packets in 824 ticks, 86 lost, 332 repeated",
    "  traffic  1763 packets in 1819 ticks, 149 lost, 820 repeated",
    "  traffic  266 packets in 475 ticks, 34 lost, 107 repeated",
    "  traffic  1090 packets in 1510 ticks, 127 lost, 505 repeated",
    "  traffic  186 packets in 289 ticks, 16 lost, 85 repeated",
    "  traffic  233 packets in 401 ticks, 26 lost, 92 repeated",
  ]
}

test "the run stops when no worker can be reached" {
  expect run_tool("tiny --loss 100")
    == CommandResult { exit_code: 1, stderr: "mirrors: round 1: no workers are left\n" }
}

test "the earlier rounds are still printed when the last workers are lost" {
  script = """
    link s1 v1 60
    link s2 v1 40
    round
    fail w1
    stall w2
    round
    """
  stdout = """
    round 1: 2 workers, 2 links, 3 endpoints, 1 mirror
      links    2 placed, 0 recovered, 0 moved
      loads    w1=1 w2=1 (limit 1)
      scores   the same as a single machine's
        v1          18500  2 links, master w1, 1 mirror
        s1           6600  1 link, master w1, 0 mirrors
        s2           4900  1 link, master w2, 0 mirrors

    """
  expect run_tool("- --brief --workers 2 --slack 20 --all", script)
    == CommandResult { exit_code: 1, stdout, stderr: "mirrors: round 2: no workers are left\n" }
}
