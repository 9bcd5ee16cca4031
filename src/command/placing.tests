// Where links are placed, and how they move.
import server/scenarios
import ../main { output_of, tiny }

with scenarios

test "the limit is 20 percent above an even share, unless that's changed" {
  script = List.filled_by(41, id => "link s{id} v1 5\n").join("") + "round\n"
  expect output_of("", script).contains("(limit 13)")
  expect output_of("--slack 0", script).contains("(limit 11)")
}

test "a vacancy stops attracting its new links once it's popular" {
  script = """
    link s1 v1 10
    link s2 v1 20
    link s3 v1 30
    link s4 v1 40
    link s5 v1 50
    link s6 v1 60
    link s7 v1 70
    round
    """
  expect output_of("--brief --workers 2 --slack 100 --all", script) == """
    round 1: 2 workers, 7 links, 8 endpoints, 1 mirror
      links    7 placed, 0 recovered, 0 moved
      loads    w1=5 w2=2 (limit 8)
      scores   the same as a single machine's
        v1          61000  7 links, master w1, 1 mirror
        s7           3625  1 link, master w2, 0 mirrors
        s6           3320  1 link, master w2, 0 mirrors
        s5           3017  1 link, master w1, 0 mirrors
        s4           2713  1 link, master w1, 0 mirrors
        s3           2410  1 link, master w1, 0 mirrors
        s2           2106  1 link, master w1, 0 mirrors
        s1           1803  1 link, master w1, 0 mirrors

    """
}

test "mirrors are shed between rounds, unless they're kept" {
  // The third link joins two parts that were placed apart.
  script = "link s1 v1 9\nlink s2 v2 9\nlink s1 v2 9\nround 2\n"
  shed = output_of("--workers 2 --slack 50", script)
  expect shed.contains("round 1: 2 workers, 3 links, 4 endpoints, 1 mirror\n")
  expect shed.contains("round 2: 2 workers, 3 links, 4 endpoints, 0 mirrors\n")
  kept = output_of("--workers 2 --slack 50 --keep-mirrors", script)
  expect kept.contains("round 2: 2 workers, 3 links, 4 endpoints, 1 mirror\n")
}

test "shedding can take a worker's last link" {
  script = """
    link s1 v1 90
    link s2 v2 30
    link s1 v2 10
    round 2
    """
  expect output_of("--brief --workers 2 --slack 50 --all", script) == """
    round 1: 2 workers, 3 links, 4 endpoints, 1 mirror
      links    3 placed, 0 recovered, 0 moved
      loads    w1=2 w2=1 (limit 3)
      scores   the same as a single machine's
        s1          12125  2 links, master w1, 0 mirrors
        v2          10850  2 links, master w1, 1 mirror
        v1           9150  1 link, master w1, 0 mirrors
        s2           7875  1 link, master w2, 0 mirrors
    round 2: 2 workers, 3 links, 4 endpoints, 0 mirrors
      links    0 placed, 0 recovered, 1 moved
      loads    w1=3 w2=0 (limit 3)
      scores   the same as a single machine's
        s1          11582  2 links, master w1, 0 mirrors
        v1          10775  1 link, master w1, 0 mirrors
        v2           9223  2 links, master w1, 0 mirrors
        s2           8416  1 link, master w1, 0 mirrors

    """
}

test "links move to a worker that joins" {
  output = output_of("--workers 1", "{tiny}join\nround\n")

  // s1's first link moves to even out the loads, and its second follows to shed s1's mirror.
  expect output.contains("0 recovered, 2 moved\n  loads    w1=1 w2=2 (limit 2)")
}

test "workers that join together each get an even share" {
  script = """
    link s1 v1 50
    link s2 v2 50
    link s3 v3 50
    link s4 v4 50
    link s5 v5 50
    link s6 v6 50
    round
    join
    join
    round
    """
  expect output_of("--brief --workers 1 --slack 100 --top 0 --keep-mirrors", script) == """
    round 1: 1 worker, 6 links, 12 endpoints, 0 mirrors
      links    6 placed, 0 recovered, 0 moved
      loads    w1=6 (limit 12)
      scores   the same as a single machine's
    round 2: 3 workers, 6 links, 12 endpoints, 0 mirrors
      links    0 placed, 0 recovered, 4 moved
      loads    w1=2 w2=2 w3=2 (limit 4)
      scores   the same as a single machine's

    """
}

test "the loads aren't evened out for a newcomer that's dropped at once" {
  script = """
    link s1 v1 50
    link s2 v1 30
    link s3 v1 20
    link s4 v2 70
    round
    join
    fail w3
    round
    """
  expect output_of("--brief --workers 2 --slack 100 --top 0 --keep-mirrors", script) == """
    round 1: 2 workers, 4 links, 6 endpoints, 0 mirrors
      links    4 placed, 0 recovered, 0 moved
      loads    w1=3 w2=1 (limit 4)
      scores   the same as a single machine's
    round 2: 2 workers, 4 links, 6 endpoints, 0 mirrors
      dropped  w3 fell silent while starting, so the round started over
      links    0 placed, 0 recovered, 0 moved
      loads    w1=3 w2=1 (limit 4)
      scores   the same as a single machine's

    """
}

test "shedding can empty a newcomer, unless mirrors are kept or there's no slack" {
  even = "w1=12 w2=12 w3=12 w4=12 w5=12"
  (options, loads) = each<(Str, Str)>(
    ("--slack 100", "w1=24 w2=12 w3=12 w4=12 w5=0"),
    ("--slack 100 --keep-mirrors", even),
    ("--slack 0", even),
  )

  output = output_of("{options}", "generate 60 1\nround\njoin\nround 5\n")
  expect output.lines().last_where(line => line.starts_with("  loads"))?.contains(loads) == true
}

test "a worker that's left above the limit gives away its excess, once" {
  script = """
    link s1 v1 50
    link s11 v11 50
    link s2 v2 50
    link s12 v12 50
    link s3 v3 50
    link s13 v13 50
    link s4 v4 50
    link s14 v14 50
    link s5 v5 50
    link s15 v15 50
    link s6 v6 50
    link s16 v16 50
    round
    close s7 to s15
    round 2
    """
  expect output_of("--brief --workers 2 --slack 25 --top 0 --keep-mirrors", script) == """
    round 1: 2 workers, 12 links, 24 endpoints, 0 mirrors
      links    12 placed, 0 recovered, 0 moved
      loads    w1=6 w2=6 (limit 7)
      scores   the same as a single machine's
    round 2: 2 workers, 7 links, 14 endpoints, 0 mirrors
      links    0 placed, 0 recovered, 1 moved
      changes  5 removed, 0 refitted
      loads    w1=5 w2=2 (limit 5)
      scores   the same as a single machine's
    round 3: 2 workers, 7 links, 14 endpoints, 0 mirrors
      links    0 placed, 0 recovered, 0 moved
      loads    w1=5 w2=2 (limit 5)
      scores   the same as a single machine's

    """
}
