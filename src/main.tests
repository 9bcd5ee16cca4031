// These tests run the real main on a simulated machine.
import server/scenarios { CommandResult, run_command }

const tiny = "link s1 v1 60\nlink s1 v2 30\nlink s2 v1 40\nround 2\n"

fn with_tool(scene: fn()) {
  scenarios.run(main, autostart: false, files: [("tiny", tiny)], scene)
}

test "prints each round's mirrors, traffic and highest scores" with scenarios {
  with_tool(() => {
    expected = """
      round 1: 2 workers, 3 links, 4 endpoints, 1 mirror
        links    3 placed, 0 recovered, 0 moved
        loads    w1=2 w2=1 (limit 2)
        traffic  92 packets in 159 ticks, 0 lost, 0 repeated
        entries  3 link, 11 directory, 1 partial, 1 update, 7 result
        scores   the same as a single machine's
          v1          15666  2 links, master w1, 1 mirror
          s1          15100  2 links, master w1, 0 mirrors
      round 2: 2 workers, 3 links, 4 endpoints, 1 mirror
        links    0 placed, 0 recovered, 0 moved
        loads    w1=2 w2=1 (limit 2)
        traffic  28 packets in 47 ticks, 0 lost, 0 repeated
        entries  0 link, 0 directory, 1 partial, 1 update, 4 result
        scores   the same as a single machine's
          v1          14221  2 links, master w1, 1 mirror
          s1          13172  2 links, master w1, 0 mirrors

      """
    expect run_command("tiny --workers 2 --top 2 --keep-mirrors")
      == CommandResult { stdout: expected }
    expect run_command("- --workers 2 --top 2 --keep-mirrors", input: tiny)
      == CommandResult { stdout: expected }
  })
}

test "--all lists every score" with scenarios {
  with_tool(() => {
    lines = run_command("tiny --all --loss 20 --repeats 20").stdout.lines().map(line => copy line)
    expect lines.last_items(4).map(line => line.words().list()[..2].join(" "))
      == ["v1 14221", "s1 13172", "s2 6826", "v2 5778"]
  })
}

test "--brief leaves out the traffic and entries lines, and nothing else" with scenarios {
  with_tool(() => {
    input = "{tiny}fail w1\nround\n"
    full = run_command("-", input).stdout
    kept = full.lines().filter(line => line.words().first() is not some("traffic" | "entries"))
    expect kept.size == full.lines().size - 6
    expect run_command("- --brief", input).stdout.lines() == kept
  })
}

test "equal scores are listed vacancies first, and then by number" with scenarios {
  with_tool(() => {
    input = "link s2 v2 5\nlink s1 v1 5\nround\n"
    expect listed(run_command("- --all", input).stdout) == ["v1", "v2", "s1", "s2"]
    expect listed(run_command("-", input).stdout) == ["v1", "v2", "s1"]
  })
}

fn listed(output: Str) -> List<Text> {
  output.lines().filter(line => line.starts_with("    ")).map(line => copy line.trim().cut(' ').0)
}

test "the seed decides the links and the network, and a run can be repeated" with scenarios {
  with_tool(() => {
    crowd = "generate 20 9\nround\n"
    headline = run_command("- --seed 1", crowd).stdout.cut('\n').0
    expect not run_command("- --seed 2", crowd).stdout.contains(headline)
    expect run_command("tiny --loss 20 --seed 2") == run_command("tiny --loss 20 --seed 2")
    expect run_command("tiny --loss 20 --seed 2") != run_command("tiny --loss 20 --seed 1")
  })
}

test "losses and repeats are made as asked, and reported apart" with scenarios {
  with_tool(() => {
    lossy = run_command("tiny --loss 30").stdout
    expect lossy.count(" 0 lost") == 0 and lossy.count(" 0 repeated") == 2
    echoing = run_command("tiny --repeats 30").stdout
    expect echoing.count(" 0 lost") == 2 and echoing.count(" 0 repeated") == 0
  })
}

test "the limit is 20 percent above an even share, unless that's changed" with scenarios {
  with_tool(() => {
    input = List.filled_by(41, id => "link s{id} v1 5\n").join("") + "round\n"
    expect run_command("-", input).stdout.contains("(limit 13)")
    expect run_command("- --slack 0", input).stdout.contains("(limit 11)")
  })
}

test "a script can fail any of the workers that the run starts with" with scenarios {
  with_tool(() => {
    expect run_command("- --workers 6", input: "fail w6\nround\n").stdout.contains("dropped  w6")
    expect run_command("- --workers 2", input: "fail w3\nround\n").exit_code == 2
  })
}

test "a failure is reported in the round that notices it" with scenarios {
  with_tool(() => {
    result = run_command("- --workers 2 --keep-mirrors", input: "{tiny}fail w1 at 25\nround\n")
    expected = """
      round 3: 1 worker, 3 links, 4 endpoints, 0 mirrors
        dropped  w1 fell silent while scoring, so the round started over
        links    0 placed, 2 recovered, 0 moved
      """
    expect result.exit_code == 0 and result.stdout.contains(expected)
  })
}

test "the report names the part of the round in which a worker fell silent" with scenarios {
  with_tool(() => {
    var activities = List<Text>()
    for tick in 0..400 by 8 {
      input = "{tiny}join\nlink s3 v1 5\nfail w1 at {tick}\nround\n"
      (_, some(rest)) = run_command("-", input).stdout.cut_text("fell silent while ") else continue
      activities.push(rest.cut(',').0)
    }

    directory = "updating the directory"
    activities.dedup()
    expect activities == [
      "starting",
      "evening out the loads",
      directory,
      "shedding mirrors",
      directory,
      "shedding mirrors",
      directory,
      "placing links",
      directory,
      "scoring",
    ]
  })
}

test "links move to a worker that joins" with scenarios {
  with_tool(() => {
    result = run_command("- --workers 1", input: "{tiny}join\nround\n")
    expect result.exit_code == 0

    // s1's first link moves to even out the loads, and its second follows to shed s1's mirror.
    expect result.stdout.contains("0 recovered, 2 moved\n  loads    w1=1 w2=2 (limit 2)")
  })
}

test "mirrors are shed between rounds, unless they're kept" with scenarios {
  with_tool(() => {
    // The third link joins two parts that were placed apart.
    input = "link s1 v1 9\nlink s2 v2 9\nlink s1 v2 9\nround 2\n"
    shed = run_command("- --workers 2 --slack 50", input).stdout
    expect shed.contains("round 1: 2 workers, 3 links, 4 endpoints, 1 mirror\n")
    expect shed.contains("round 2: 2 workers, 3 links, 4 endpoints, 0 mirrors\n")
    kept = run_command("- --workers 2 --slack 50 --keep-mirrors", input).stdout
    expect kept.contains("round 2: 2 workers, 3 links, 4 endpoints, 1 mirror\n")
  })
}

test "the run stops when no worker can be reached" with scenarios {
  with_tool(() => {
    expect run_command("tiny --loss 100")
      == CommandResult { exit_code: 1, stderr: "mirrors: round 1: no workers are left\n" }
  })
}

test "an option that's out of range is refused" with scenarios {
  with_tool(() => {
    expect run_command("tiny {each("--workers 0", "--loss 101", "--slack=-1")}").exit_code == 2
  })
}

test "a script that can't be used ends the run before any round" with scenarios {
  with_tool(() => {
    expect run_command("x")
      == CommandResult { exit_code: 2, stderr: "mirrors: \"x\": no such file or folder\n" }
    expect run_command("-", input: "round\nlink s1 v1 5\n")
      == CommandResult { exit_code: 2, stderr: "mirrors: line 2: no round follows this line\n" }
  })
}

const demo: [u8] = embed "../examples/demo.txt"

test "the demo runs to its end" with scenarios {
  with_tool(() => {
    result = run_command("-", input: demo.utf8_lossy())
    expect result.exit_code == 0 and result.stdout.count("fell silent") == 2
    expect result.stdout.contains("round 6: 3 workers")
  })
}

test "a dropped worker's refitted link is recovered, and its removed one isn't" with scenarios {
  with_tool(() => {
    input = """
      link s1 v1 50
      link s2 v2 40
      link s3 v2 60
      link s4 v2 20
      round
      unlink s2 v2
      refit s3 v2 5
      stall w2
      round 2
      """
    expected = """
      round 1: 2 workers, 4 links, 6 endpoints, 0 mirrors
        links    4 placed, 0 recovered, 0 moved
        loads    w1=1 w2=3 (limit 4)
        scores   the same as a single machine's
          v2          27000  3 links, master w2, 0 mirrors
          v1          10000  1 link, master w1, 0 mirrors
          s1          10000  1 link, master w1, 0 mirrors
          s3           5750  1 link, master w2, 0 mirrors
          s2           4333  1 link, master w2, 0 mirrors
          s4           2916  1 link, master w2, 0 mirrors
      round 2: 1 worker, 3 links, 5 endpoints, 0 mirrors
        dropped  w2 fell silent while starting, so the round started over
        links    0 placed, 2 recovered, 0 moved
        changes  1 removed, 1 refitted
        loads    w1=3 (limit 6)
        scores   the same as a single machine's
          s4          19860  1 link, master w1, 0 mirrors
          v1          10000  1 link, master w1, 0 mirrors
          s1          10000  1 link, master w1, 0 mirrors
          v2           8866  2 links, master w1, 0 mirrors
          s3           6090  1 link, master w1, 0 mirrors
      round 3: 1 worker, 3 links, 5 endpoints, 0 mirrors
        links    0 placed, 0 recovered, 0 moved
        loads    w1=3 (limit 6)
        scores   the same as a single machine's
          v2          23557  2 links, master w1, 0 mirrors
          v1          10000  1 link, master w1, 0 mirrors
          s1          10000  1 link, master w1, 0 mirrors
          s4           7528  1 link, master w1, 0 mirrors
          s3           3007  1 link, master w1, 0 mirrors

      """
    expect run_command(
      "- --brief --workers 2 --slack 100 --all --keep-mirrors --loss 20 --repeats 30",
      input,
    ) == CommandResult { stdout: expected }
  })
}

test "a worker that loses its last link of an endpoint doesn't attract its new ones"
    with scenarios {
  with_tool(() => {
    input = """
      link s1 v1 50
      link s1 v2 50
      link s1 v4 50
      link s2 v3 50
      round
      unlink s1 v1
      link s3 v1 25
      round
      link s1 v1 70
      round
      """
    expected = """
      round 1: 2 workers, 4 links, 6 endpoints, 0 mirrors
        links    4 placed, 0 recovered, 0 moved
        loads    w1=3 w2=1 (limit 4)
        scores   the same as a single machine's
          s1          27000  3 links, master w1, 0 mirrors
          v3          10000  1 link, master w2, 0 mirrors
          s2          10000  1 link, master w2, 0 mirrors
          v1           4333  1 link, master w1, 0 mirrors
          v2           4333  1 link, master w1, 0 mirrors
          v4           4333  1 link, master w1, 0 mirrors
      round 2: 2 workers, 4 links, 7 endpoints, 0 mirrors
        links    1 placed, 0 recovered, 0 moved
        changes  1 removed, 0 refitted
        loads    w1=2 w2=2 (limit 4)
        scores   the same as a single machine's
          v2          12975  1 link, master w1, 0 mirrors
          v4          12975  1 link, master w1, 0 mirrors
          v1          10000  1 link, master w2, 0 mirrors
          v3          10000  1 link, master w2, 0 mirrors
          s2          10000  1 link, master w2, 0 mirrors
          s1           8866  2 links, master w1, 0 mirrors
          s3           5183  1 link, master w2, 0 mirrors
      round 3: 2 workers, 5 links, 7 endpoints, 1 mirror
        links    1 placed, 0 recovered, 0 moved
        loads    w1=2 w2=3 (limit 6)
        scores   the same as a single machine's
          s1          29820  3 links, master w1, 1 mirror
          v3          10000  1 link, master w2, 0 mirrors
          s2          10000  1 link, master w2, 0 mirrors
          v1           9008  2 links, master w2, 0 mirrors
          s3           3736  1 link, master w2, 0 mirrors
          v2           3715  1 link, master w1, 0 mirrors
          v4           3715  1 link, master w1, 0 mirrors

      """
    expect run_command("- --brief --workers 2 --slack 100 --all --keep-mirrors", input)
      == CommandResult { stdout: expected }
  })
}

test "new links use the room that removals free" with scenarios {
  with_tool(() => {
    input = """
      link s1 v1 50
      link s2 v1 30
      link s3 v1 20
      link s4 v2 70
      round
      unlink s1 v1
      close s2
      link s5 v3 10
      link s6 v3 30
      round
      """
    expected = """
      round 1: 2 workers, 4 links, 6 endpoints, 1 mirror
        links    4 placed, 0 recovered, 0 moved
        loads    w1=2 w2=2 (limit 2)
        scores   the same as a single machine's
          v1          27000  3 links, master w1, 1 mirror
          v2          10000  1 link, master w2, 0 mirrors
          s4          10000  1 link, master w2, 0 mirrors
          s1           5750  1 link, master w1, 0 mirrors
          s2           4050  1 link, master w1, 0 mirrors
          s3           3200  1 link, master w2, 0 mirrors
      round 2: 2 workers, 4 links, 7 endpoints, 0 mirrors
        links    2 placed, 0 recovered, 0 moved
        changes  2 removed, 0 refitted
        loads    w1=2 w2=2 (limit 2)
        scores   the same as a single machine's
          s3          24450  1 link, master w2, 0 mirrors
          v3          18500  2 links, master w1, 0 mirrors
          v2          10000  1 link, master w2, 0 mirrors
          s4          10000  1 link, master w2, 0 mirrors
          s6           7875  1 link, master w1, 0 mirrors
          v1           4220  1 link, master w2, 0 mirrors
          s5           3625  1 link, master w1, 0 mirrors

      """
    expect run_command("- --brief --workers 2 --slack 0 --all --keep-mirrors", input)
      == CommandResult { stdout: expected }
  })
}

test "only the difference between two rounds is reported" with scenarios {
  with_tool(() => {
    input = """
      link s1 v1 60
      link s1 v2 30
      link s2 v1 40
      round
      refit s1 v1 10
      unlink s1 v2
      link s1 v2 30
      close s2
      link s2 v1 90
      link s3 v3 5
      refit s3 v3 6
      close v3
      round
      refit s1 v1 99
      refit s1 v1 10
      round
      """
    expected = """
      round 1: 1 worker, 3 links, 4 endpoints, 0 mirrors
        links    3 placed, 0 recovered, 0 moved
        loads    w1=3 (limit 3)
        scores   the same as a single machine's
          v1          15666  2 links, master w1, 0 mirrors
          s1          15100  2 links, master w1, 0 mirrors
          s2           4900  1 link, master w1, 0 mirrors
          v2           4333  1 link, master w1, 0 mirrors
      round 2: 1 worker, 3 links, 4 endpoints, 0 mirrors
        links    0 placed, 0 recovered, 0 moved
        changes  0 removed, 2 refitted
        loads    w1=3 (limit 3)
        scores   the same as a single machine's
          s2          13484  1 link, master w1, 0 mirrors
          v2          11126  1 link, master w1, 0 mirrors
          v1           8873  2 links, master w1, 0 mirrors
          s1           6514  2 links, master w1, 0 mirrors
      round 3: 1 worker, 3 links, 4 endpoints, 0 mirrors
        links    0 placed, 0 recovered, 0 moved
        loads    w1=3 (limit 3)
        scores   the same as a single machine's
          v1          14345  2 links, master w1, 0 mirrors
          s1          11711  2 links, master w1, 0 mirrors
          s2           8287  1 link, master w1, 0 mirrors
          v2           5652  1 link, master w1, 0 mirrors

      """
    expect run_command("- --brief --workers 1 --slack 20 --all", input)
      == CommandResult { stdout: expected }
  })
}

test "an endpoint keeps its score if all its links are replaced, but not if it misses a round"
    with scenarios {
  with_tool(() => {
    input = """
      link s1 v1 50
      link s2 v1 50
      link s3 v2 50
      link s4 v2 50
      round
      close v1 to v2
      link s5 v1 20
      round
      link s1 v2 80
      round
      """
    expected = """
      round 1: 1 worker, 4 links, 6 endpoints, 0 mirrors
        links    4 placed, 0 recovered, 0 moved
        loads    w1=4 (limit 4)
        scores   the same as a single machine's
          v1          18500  2 links, master w1, 0 mirrors
          v2          18500  2 links, master w1, 0 mirrors
          s1           5750  1 link, master w1, 0 mirrors
          s2           5750  1 link, master w1, 0 mirrors
          s3           5750  1 link, master w1, 0 mirrors
          s4           5750  1 link, master w1, 0 mirrors
      round 2: 1 worker, 1 link, 2 endpoints, 0 mirrors
        links    1 placed, 0 recovered, 0 moved
        changes  4 removed, 0 refitted
        loads    w1=1 (limit 1)
        scores   the same as a single machine's
          s5          17225  1 link, master w1, 0 mirrors
          v1          10000  1 link, master w1, 0 mirrors
      round 3: 1 worker, 2 links, 4 endpoints, 0 mirrors
        links    1 placed, 0 recovered, 0 moved
        loads    w1=2 (limit 2)
        scores   the same as a single machine's
          v1          16141  1 link, master w1, 0 mirrors
          v2          10000  1 link, master w1, 0 mirrors
          s1          10000  1 link, master w1, 0 mirrors
          s5          10000  1 link, master w1, 0 mirrors

      """
    expect run_command("- --brief --workers 1 --slack 20 --all", input)
      == CommandResult { stdout: expected }
  })
}

test "a worker that's left above the limit gives away its excess, once" with scenarios {
  with_tool(() => {
    input = """
      link s1 v1 50
      link s11 v11 50
      link s2 v2 50
      link s12 v12 50
      link s3 v3 50
      link s13 v13 50
      link s4 v4 50
      link s14 v14 50
      link s5 v5 50
      link s15 v15 50
      link s6 v6 50
      link s16 v16 50
      round
      close s7 to s15
      round 2
      """
    expected = """
      round 1: 2 workers, 12 links, 24 endpoints, 0 mirrors
        links    12 placed, 0 recovered, 0 moved
        loads    w1=6 w2=6 (limit 7)
        scores   the same as a single machine's
      round 2: 2 workers, 7 links, 14 endpoints, 0 mirrors
        links    0 placed, 0 recovered, 1 moved
        changes  5 removed, 0 refitted
        loads    w1=5 w2=2 (limit 5)
        scores   the same as a single machine's
      round 3: 2 workers, 7 links, 14 endpoints, 0 mirrors
        links    0 placed, 0 recovered, 0 moved
        loads    w1=5 w2=2 (limit 5)
        scores   the same as a single machine's

      """
    expect run_command("- --brief --workers 2 --slack 25 --top 0 --keep-mirrors", input)
      == CommandResult { stdout: expected }
  })
}

test "a range of any width can remove every link" with scenarios {
  with_tool(() => {
    input = """
      link s1 v1 50
      link s2 v7 40
      link s2 v1 10
      round
      close v0 to v9000000000000000000
      round
      link s2 v1 10
      round
      """
    expected = """
      round 1: 2 workers, 3 links, 4 endpoints, 1 mirror
        links    3 placed, 0 recovered, 0 moved
        loads    w1=1 w2=2 (limit 2)
        scores   the same as a single machine's
          v1          11700  2 links, master w1, 1 mirror
          s2          11416  2 links, master w2, 0 mirrors
          s1           8583  1 link, master w1, 0 mirrors
          v7           8300  1 link, master w2, 0 mirrors
      round 2: 2 workers, 0 links, 0 endpoints, 0 mirrors
        links    0 placed, 0 recovered, 0 moved
        changes  3 removed, 0 refitted
        loads    w1=0 w2=0 (limit 0)
        scores   the same as a single machine's
      round 3: 2 workers, 1 link, 2 endpoints, 0 mirrors
        links    1 placed, 0 recovered, 0 moved
        loads    w1=1 w2=0 (limit 1)
        scores   the same as a single machine's
          v1          10000  1 link, master w1, 0 mirrors
          s2          10000  1 link, master w1, 0 mirrors

      """
    expect run_command("- --brief --workers 2 --slack 20 --all --keep-mirrors", input)
      == CommandResult { stdout: expected }
  })
}

test "a change to a closed link is a mistake, which is reported before any round" with scenarios {
  with_tool(() => {
    input = "link s1 v1 50\nlink s2 v1 40\nround\nclose v1\nrefit s2 v1 30\nround\n"
    message = "mirrors: line 5: that seeker and vacancy aren't linked\n"
    expect run_command("-", input) == CommandResult { exit_code: 2, stderr: message }
  })
}

test "the report names the step of a worker that falls silent as an excess moves" with scenarios {
  with_tool(() => {
    links = List.filled_by(12, id => "link s{id} v{id % 2} 5\n").join("")
    var activities = List<Text>()
    for tick in 0..120 by 4 {
      input = "{links}round\nclose v1\nfail w2 at {tick}\nround\n"
      output = run_command("- --workers 2 --keep-mirrors", input).stdout
      (_, some(rest)) = output.cut_text("fell silent while ") else continue
      activities.push(rest.cut(',').0)
    }

    directory = "updating the directory"
    activities.dedup()
    expect activities == ["starting", directory, "evening out the loads", directory, "scoring"]
  })
}

test "a pinned worker is master from the next round, until it's unpinned" with scenarios {
  with_tool(() => {
    input = """
      link s1 v1 50
      link s2 v1 30
      link s3 v1 20
      link s4 v1 70
      round
      pin v1 w2
      round 2
      unpin v1
      round
      """
    expected = """
      round 1: 2 workers, 4 links, 5 endpoints, 1 mirror
        links    4 placed, 0 recovered, 0 moved
        loads    w1=3 w2=1 (limit 3)
        scores   the same as a single machine's
          v1          35500  4 links, master w1, 1 mirror
          s4           4999  1 link, master w2, 0 mirrors
      round 2: 2 workers, 4 links, 5 endpoints, 1 mirror
        links    0 placed, 0 recovered, 0 moved
        loads    w1=3 w2=1 (limit 3)
        scores   the same as a single machine's
          s4          13924  1 link, master w2, 0 mirrors
          v1          13821  4 links, master w2 (pinned), 1 mirror
      round 3: 2 workers, 4 links, 5 endpoints, 1 mirror
        links    0 placed, 0 recovered, 0 moved
        loads    w1=3 w2=1 (limit 3)
        scores   the same as a single machine's
          v1          32245  4 links, master w2 (pinned), 1 mirror
          s4           6337  1 link, master w2, 0 mirrors
      round 4: 2 workers, 4 links, 5 endpoints, 1 mirror
        links    0 placed, 0 recovered, 0 moved
        loads    w1=3 w2=1 (limit 3)
        scores   the same as a single machine's
          v1          16584  4 links, master w1, 1 mirror
          s4          12785  1 link, master w2, 0 mirrors

      """
    expect run_command("- --brief --workers 2 --slack 50 --top 2 --keep-mirrors", input)
      == CommandResult { stdout: expected }
  })
}

test "seekers can be pinned, and a pin doesn't put an endpoint in a round" with scenarios {
  with_tool(() => {
    input = """
      pin s1 w2
      pin v3 w2
      pin v9 w1
      link s1 v1 60
      link s1 v2 30
      link s1 v3 10
      round
      """
    expected = """
      round 1: 2 workers, 3 links, 4 endpoints, 1 mirror
        links    3 placed, 0 recovered, 0 moved
        loads    w1=2 w2=1 (limit 2)
        scores   the same as a single machine's
          s1          27000  3 links, master w2 (pinned), 1 mirror
          v1           6600  1 link, master w1, 0 mirrors
          v2           4050  1 link, master w1, 0 mirrors
          v3           2350  1 link, master w2 (pinned), 0 mirrors

      """
    expect run_command("- --brief --workers 2 --slack 0 --all --keep-mirrors", input)
      == CommandResult { stdout: expected }
  })
}

test "the last pin or unpin before a round is the one that counts" with scenarios {
  with_tool(() => {
    input = """
      link s1 v1 50
      link s2 v1 30
      link s3 v1 20
      link s4 v1 70
      link s5 v1 10
      link s6 v1 90
      pin v1 w2
      pin v1 w3
      round
      pin v1 w2
      round
      unpin v1
      pin v1 w3
      unpin v1
      round
      """
    expected = """
      round 1: 3 workers, 6 links, 7 endpoints, 2 mirrors
        links    6 placed, 0 recovered, 0 moved
        loads    w1=2 w2=2 w3=2 (limit 2)
        scores   the same as a single machine's
          v1          52500  6 links, master w3 (pinned), 2 mirrors
          s6           4333  1 link, master w3, 0 mirrors
          s4           3703  1 link, master w2, 0 mirrors
          s1           3073  1 link, master w1, 0 mirrors
          s2           2444  1 link, master w1, 0 mirrors
          s3           2129  1 link, master w2, 0 mirrors
          s5           1814  1 link, master w3, 0 mirrors
      round 2: 3 workers, 6 links, 7 endpoints, 2 mirrors
        links    0 placed, 0 recovered, 0 moved
        loads    w1=2 w2=2 w3=2 (limit 2)
        scores   the same as a single machine's
          s6          16375  1 link, master w3, 0 mirrors
          v1          16371  6 links, master w2 (pinned), 2 mirrors
          s4          13069  1 link, master w2, 0 mirrors
          s1           9763  1 link, master w1, 0 mirrors
          s2           6458  1 link, master w1, 0 mirrors
          s3           4804  1 link, master w2, 0 mirrors
          s5           3152  1 link, master w3, 0 mirrors
      round 3: 3 workers, 6 links, 7 endpoints, 2 mirrors
        links    0 placed, 0 recovered, 0 moved
        loads    w1=2 w2=2 w3=2 (limit 2)
        scores   the same as a single machine's
          v1          47077  6 links, master w1, 2 mirrors
          s6           6138  1 link, master w3, 0 mirrors
          s4           5107  1 link, master w2, 0 mirrors
          s1           4076  1 link, master w1, 0 mirrors
          s2           3046  1 link, master w1, 0 mirrors
          s3           2530  1 link, master w2, 0 mirrors
          s5           2015  1 link, master w3, 0 mirrors

      """
    expect run_command("- --brief --workers 3 --slack 0 --all --keep-mirrors", input)
      == CommandResult { stdout: expected }
  })
}

test "a pin outlasts a close" with scenarios {
  with_tool(() => {
    input = """
      link s1 v1 50
      link s2 v1 30
      link s3 v1 20
      link s4 v1 70
      pin v1 w2
      round
      close v1
      link s7 v2 40
      round
      close v2
      link s1 v1 25
      link s2 v1 75
      round
      """
    expected = """
      round 1: 2 workers, 4 links, 5 endpoints, 1 mirror
        links    4 placed, 0 recovered, 0 moved
        loads    w1=2 w2=2 (limit 2)
        scores   the same as a single machine's
          v1          35500  4 links, master w2 (pinned), 1 mirror
      round 2: 2 workers, 1 link, 2 endpoints, 0 mirrors
        links    1 placed, 0 recovered, 0 moved
        changes  4 removed, 0 refitted
        loads    w1=1 w2=0 (limit 1)
        scores   the same as a single machine's
          v2          10000  1 link, master w1, 0 mirrors
      round 3: 2 workers, 2 links, 3 endpoints, 1 mirror
        links    2 placed, 0 recovered, 0 moved
        changes  1 removed, 0 refitted
        loads    w1=1 w2=1 (limit 1)
        scores   the same as a single machine's
          v1          18500  2 links, master w2 (pinned), 1 mirror

      """
    expect run_command("- --brief --workers 2 --slack 0 --top 1 --keep-mirrors", input)
      == CommandResult { stdout: expected }
  })
}

test "a pin outlasts a stall on a bad network" with scenarios {
  with_tool(() => {
    input = """
      link s1 v1 50
      link s2 v1 30
      link s3 v1 20
      pin v1 w3
      round
      stall w1
      round 2
      """
    expected = """
      round 1: 3 workers, 3 links, 4 endpoints, 2 mirrors
        links    3 placed, 0 recovered, 0 moved
        loads    w1=1 w2=1 w3=1 (limit 1)
        scores   the same as a single machine's
          v1          27000  3 links, master w3 (pinned), 2 mirrors
          s1           5750  1 link, master w1, 0 mirrors
          s2           4050  1 link, master w2, 0 mirrors
          s3           3200  1 link, master w3, 0 mirrors
      round 2: 2 workers, 3 links, 4 endpoints, 1 mirror
        dropped  w1 fell silent while starting, so the round started over
        links    0 placed, 1 recovered, 0 moved
        loads    w2=2 w3=1 (limit 2)
        scores   the same as a single machine's
          s1          12975  1 link, master w2, 0 mirrors
          v1          12550  3 links, master w3 (pinned), 1 mirror
          s2           8385  1 link, master w2, 0 mirrors
          s3           6090  1 link, master w3, 0 mirrors
      round 3: 2 workers, 3 links, 4 endpoints, 1 mirror
        links    0 placed, 0 recovered, 0 moved
        loads    w2=2 w3=1 (limit 2)
        scores   the same as a single machine's
          v1          24832  3 links, master w3 (pinned), 1 mirror
          s1           6833  1 link, master w2, 0 mirrors
          s2           4700  1 link, master w2, 0 mirrors
          s3           3633  1 link, master w3, 0 mirrors

      """
    expect run_command(
      "- --brief --workers 3 --slack 0 --all --keep-mirrors --loss 20 --repeats 30",
      input,
    ) == CommandResult { stdout: expected }
  })
}

test "a mistake in a pin or an unpin is reported before any round" with scenarios {
  with_tool(() => {
    (input, message) = each<(Str, Str)>(
      ("link s1 v1 50\nround\npin v1 w5\njoin\nround\n", "line 3: that worker hasn't joined"),
      (
        "link s1 v1 50\npin v1 w1\nround\nunpin v1\nunpin v1\nround\n",
        "line 5: that endpoint isn't pinned",
      ),
      ("link s1 v1 50\npin w1 v1\nround\n", "line 2: expected `pin sN wN` or `pin vN wN`"),
    )

    expect run_command("-", input) == CommandResult { exit_code: 2, stderr: "mirrors: {message}\n" }
  })
}

// What each round's list of scores says of v1's master.
fn masters_of_v1(options: Str, input: Str) -> List<Text> {
  output = run_command("- --all {options}", input).stdout
  output.lines()
    .filter(line => line.starts_with("    v1 "))
    .map(line => copy line.split(',').list()[1].trim())
}

test "a pinned worker with none of the endpoint's links isn't master until it has one"
    with scenarios {
  with_tool(() => {
    input = "link s1 v1 5\npin v1 w2\nround\nlink s2 v1 5\nround\nunlink s2 v1\nround\n"
    expect masters_of_v1("--workers 2 --slack 0", input)
      == ["master w1", "master w2 (pinned)", "master w1"]
  })
}

test "a pin to a dropped worker has no effect, and can be replaced" with scenarios {
  with_tool(() => {
    links = "link s1 v1 5\nlink s2 v1 5\nlink s3 v1 5\n"
    input = "{links}pin v1 w2\nround\n{each("fail", "stall")} w2\nround\npin v1 w3\nround\npin v1 w2\nround\n"
    expect masters_of_v1("--workers 3 --slack 0 --keep-mirrors", input)
      == ["master w2 (pinned)", "master w1", "master w3 (pinned)", "master w1"]
  })
}

test "a lone carriage return ends a line, and a comment" with scenarios {
  with_tool(() => {
    input = "# demo\rlink s1 v1 60\rlink s1 v2 30\rlink s2 v1 40\rround\r"
    expected = """
      round 1: 2 workers, 3 links, 4 endpoints, 1 mirror
        links    3 placed, 0 recovered, 0 moved
        loads    w1=2 w2=1 (limit 2)
        scores   the same as a single machine's
          v1          15666  2 links, master w1, 1 mirror
          s1          15100  2 links, master w1, 0 mirrors
          s2           4900  1 link, master w2, 0 mirrors
          v2           4333  1 link, master w1, 0 mirrors

      """
    expect run_command("- --brief --workers 2 --slack 0 --all --keep-mirrors", input)
      == CommandResult { stdout: expected }
  })
}

test "line endings can be mixed" with scenarios {
  with_tool(() => {
    input = "link s1 v1 50 # a\rlink s2 v1 30\r\nround # b\rrefit s2 v1 10\n\rround"
    expected = """
      round 1: 1 worker, 2 links, 3 endpoints, 0 mirrors
        links    2 placed, 0 recovered, 0 moved
        loads    w1=2 (limit 2)
        scores   the same as a single machine's
          v1          18500  2 links, master w1, 0 mirrors
          s1           6812  1 link, master w1, 0 mirrors
          s2           4687  1 link, master w1, 0 mirrors
      round 2: 1 worker, 2 links, 3 endpoints, 0 mirrors
        links    0 placed, 0 recovered, 0 moved
        changes  0 removed, 1 refitted
        loads    w1=2 (limit 2)
        scores   the same as a single machine's
          s1          14603  1 link, master w1, 0 mirrors
          v1          11274  2 links, master w1, 0 mirrors
          s2           4120  1 link, master w1, 0 mirrors

      """
    expect run_command("- --brief --workers 1 --slack 20 --all", input)
      == CommandResult { stdout: expected }
  })
}

test "a mistake's line number counts every kind of ending" with scenarios {
  with_tool(() => {
    (input, message) = each<(Str, Str)>(
      (
        "link s1 v1 50\r\n# again\r\rlink s2 v1 20\nlink s1 v1 20\r\nround\n",
        "line 5: that seeker and vacancy are already linked",
      ),
      (
        "round\nlink s1\rv1 50\nround\n",
        "line 2: expected `link sN vN FIT`, with a fit from 1 to 100",
      ),
    )

    expect run_command("-", input) == CommandResult { exit_code: 2, stderr: "mirrors: {message}\n" }
  })
}

test "stalled workers are dropped one after another on a bad network" with scenarios {
  with_tool(() => {
    input = """
      link s1 v1 50
      link s2 v1 30
      link s3 v1 20
      round
      stall w1
      round
      stall w3
      round 2
      """
    expected = """
      round 1: 3 workers, 3 links, 4 endpoints, 2 mirrors
        links    3 placed, 0 recovered, 0 moved
        loads    w1=1 w2=1 w3=1 (limit 1)
        scores   the same as a single machine's
          v1          27000  3 links, master w1, 2 mirrors
          s1           5750  1 link, master w1, 0 mirrors
          s2           4050  1 link, master w2, 0 mirrors
          s3           3200  1 link, master w3, 0 mirrors
      round 2: 2 workers, 3 links, 4 endpoints, 1 mirror
        dropped  w1 fell silent while starting, so the round started over
        links    0 placed, 1 recovered, 0 moved
        loads    w2=2 w3=1 (limit 2)
        scores   the same as a single machine's
          s1          12975  1 link, master w2, 0 mirrors
          v1          12550  3 links, master w2, 1 mirror
          s2           8385  1 link, master w2, 0 mirrors
          s3           6090  1 link, master w3, 0 mirrors
      round 3: 1 worker, 3 links, 4 endpoints, 0 mirrors
        dropped  w3 fell silent while starting, so the round started over
        links    0 placed, 1 recovered, 0 moved
        loads    w2=3 (limit 3)
        scores   the same as a single machine's
          v1          24832  3 links, master w2, 0 mirrors
          s1           6833  1 link, master w2, 0 mirrors
          s2           4700  1 link, master w2, 0 mirrors
          s3           3633  1 link, master w2, 0 mirrors
      round 4: 1 worker, 3 links, 4 endpoints, 0 mirrors
        links    0 placed, 0 recovered, 0 moved
        loads    w2=3 (limit 3)
        scores   the same as a single machine's
          v1          14391  3 links, master w2, 0 mirrors
          s1          12053  1 link, master w2, 0 mirrors
          s2           7831  1 link, master w2, 0 mirrors
          s3           5721  1 link, master w2, 0 mirrors

      """
    expect run_command(
      "- --brief --workers 3 --slack 0 --all --keep-mirrors --loss 20 --repeats 50",
      input,
    ) == CommandResult { stdout: expected }
  })
}

// One answer more or less would shift every later loss and delay.
test "what stalled workers send once they've woken up is all in the traffic" with scenarios {
  with_tool(() => {
    input = "generate 30 10\nround\njoin\nstall w1 at 90\nstall w2 at 400\nround 2\njoin\nstall w5\nround 3\n"
    output = run_command("- --loss 10 --repeats 50", input).stdout
    expect output.lines().filter(line => line.starts_with("  traffic")) == [
      "  traffic  771 packets in 824 ticks, 86 lost, 332 repeated",
      "  traffic  1763 packets in 1819 ticks, 149 lost, 820 repeated",
      "  traffic  266 packets in 475 ticks, 34 lost, 107 repeated",
      "  traffic  1090 packets in 1510 ticks, 127 lost, 505 repeated",
      "  traffic  186 packets in 289 ticks, 16 lost, 85 repeated",
      "  traffic  233 packets in 401 ticks, 26 lost, 92 repeated",
    ]
  })
}

test "pins that are changed and put back count as they were" with scenarios {
  with_tool(() => {
    input = """
      link s1 v1 50
      link s2 v1 30
      link s3 v1 20
      pin v1 w3
      pin s2 w2
      pin s3 w3
      round
      unpin v1
      pin s2 w1
      pin v1 w3
      pin s2 w2
      fail w1
      round
      """
    expected = """
      round 1: 3 workers, 3 links, 4 endpoints, 2 mirrors
        links    3 placed, 0 recovered, 0 moved
        loads    w1=1 w2=1 w3=1 (limit 1)
        scores   the same as a single machine's
          v1          27000  3 links, master w3 (pinned), 2 mirrors
          s1           5750  1 link, master w1, 0 mirrors
          s2           4050  1 link, master w2 (pinned), 0 mirrors
          s3           3200  1 link, master w3 (pinned), 0 mirrors
      round 2: 2 workers, 3 links, 4 endpoints, 1 mirror
        dropped  w1 fell silent while starting, so the round started over
        links    0 placed, 1 recovered, 0 moved
        loads    w2=2 w3=1 (limit 2)
        scores   the same as a single machine's
          s1          12975  1 link, master w2, 0 mirrors
          v1          12550  3 links, master w3 (pinned), 1 mirror
          s2           8385  1 link, master w2 (pinned), 0 mirrors
          s3           6090  1 link, master w3 (pinned), 0 mirrors

      """
    expect run_command("- --brief --workers 3 --slack 0 --all --keep-mirrors --loss 20", input)
      == CommandResult { stdout: expected }
  })
}

test "putting a pin back, or pinning in another order, doesn't change the report" with scenarios {
  with_tool(() => {
    pins = "pin v1 w1\npin v2 w1\npin v3 w1\n"
    plain = run_command("- --loss 20", "generate 30 10\n{pins}round\njoin\nround\n")
    lines = each("{pins}round\nunpin v1\npin v1 w1\n", "pin v3 w1\npin v2 w1\npin v1 w1\nround\n")
    expect plain.exit_code == 0
    expect run_command("- --loss 20", "generate 30 10\n{lines}join\nround\n") == plain
  })
}

test "a graph can shrink to one link and grow again" with scenarios {
  with_tool(() => {
    input = """
      link s1 v2 1
      link s2 v3 2
      link s3 v1 3
      link s4 v2 4
      link s5 v3 5
      link s6 v1 6
      link s7 v2 7
      link s8 v3 8
      link s9 v1 9
      link s10 v2 10
      link s11 v3 11
      link s12 v1 12
      link s13 v2 13
      link s14 v3 14
      link s15 v1 15
      link s16 v2 16
      link s17 v3 17
      link s18 v1 18
      link s19 v2 19
      link s20 v3 20
      link s21 v1 21
      link s22 v2 22
      link s23 v3 23
      link s24 v1 24
      link s25 v2 25
      link s26 v3 26
      link s27 v1 27
      link s28 v2 28
      link s29 v3 29
      link s30 v1 30
      link s31 v2 31
      link s32 v3 32
      link s33 v1 33
      link s34 v2 34
      link s35 v3 35
      link s36 v1 36
      link s37 v2 37
      link s38 v3 38
      link s39 v1 39
      link s40 v2 40
      round
      close s2 to s40
      round 2
      link s7 v2 70
      link s1 v1 9
      round
      """
    expected = """
      round 1: 1 worker, 40 links, 43 endpoints, 0 mirrors
        links    40 placed, 0 recovered, 0 moved
        loads    w1=40 (limit 48)
        scores   the same as a single machine's
          v2         120500  14 links, master w1, 0 mirrors
          v1         112000  13 links, master w1, 0 mirrors
          v3         112000  13 links, master w1, 0 mirrors
          s38          2741  1 link, master w1, 0 mirrors
      round 2: 1 worker, 1 link, 2 endpoints, 0 mirrors
        links    0 placed, 0 recovered, 0 moved
        changes  39 removed, 0 refitted
        loads    w1=1 (limit 1)
        scores   the same as a single machine's
          s1         103925  1 link, master w1, 0 mirrors
          v2           2798  1 link, master w1, 0 mirrors
      round 3: 1 worker, 1 link, 2 endpoints, 0 mirrors
        links    0 placed, 0 recovered, 0 moved
        loads    w1=1 (limit 1)
        scores   the same as a single machine's
          v2          89836  1 link, master w1, 0 mirrors
          s1           3878  1 link, master w1, 0 mirrors
      round 4: 1 worker, 3 links, 4 endpoints, 0 mirrors
        links    2 placed, 0 recovered, 0 moved
        loads    w1=3 (limit 3)
        scores   the same as a single machine's
          s7          76784  1 link, master w1, 0 mirrors
          s1          11075  2 links, master w1, 0 mirrors
          v2          10328  2 links, master w1, 0 mirrors
          v1           4466  1 link, master w1, 0 mirrors

      """
    expect run_command("- --brief --workers 1 --slack 20 --top 4", input)
      == CommandResult { stdout: expected }
  })
}

test "a pin that can't be followed waits with no mark, even for a failed worker" with scenarios {
  with_tool(() => {
    input = """
      link s1 v1 50
      pin v1 w2
      pin s1 w3
      round
      fail w3
      round
      link s2 v1 30
      pin s2 w3
      round
      """
    expected = """
      round 1: 3 workers, 1 link, 2 endpoints, 0 mirrors
        links    1 placed, 0 recovered, 0 moved
        loads    w1=1 w2=0 w3=0 (limit 1)
        scores   the same as a single machine's
          v1          10000  1 link, master w1, 0 mirrors
          s1          10000  1 link, master w1, 0 mirrors
      round 2: 2 workers, 1 link, 2 endpoints, 0 mirrors
        dropped  w3 fell silent while starting, so the round started over
        links    0 placed, 0 recovered, 0 moved
        loads    w1=1 w2=0 (limit 1)
        scores   the same as a single machine's
          v1          10000  1 link, master w1, 0 mirrors
          s1          10000  1 link, master w1, 0 mirrors
      round 3: 2 workers, 2 links, 3 endpoints, 1 mirror
        links    1 placed, 0 recovered, 0 moved
        loads    w1=1 w2=1 (limit 1)
        scores   the same as a single machine's
          v1          18500  2 links, master w2 (pinned), 1 mirror
          s1           6812  1 link, master w1, 0 mirrors
          s2           4687  1 link, master w2, 0 mirrors

      """
    expect run_command("- --brief --workers 3 --slack 0 --all --keep-mirrors", input)
      == CommandResult { stdout: expected }
  })
}

test "shedding can empty a newcomer, unless mirrors are kept or there's no slack" with scenarios {
  with_tool(() => {
    even = "w1=12 w2=12 w3=12 w4=12 w5=12"
    (options, loads) = each<(Str, Str)>(
      ("--slack 100", "w1=24 w2=12 w3=12 w4=12 w5=0"),
      ("--slack 100 --keep-mirrors", even),
      ("--slack 0", even),
    )

    output = run_command("- {options}", "generate 60 1\nround\njoin\nround 5\n").stdout
    expect output.lines().last_where(line => line.starts_with("  loads"))?.contains(loads) == true
  })
}
