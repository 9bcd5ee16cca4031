// Pinned masters.
import server/scenarios
import ../main { output_of }

with scenarios

test "a pinned worker is master from the next round, until it's unpinned" {
  script = """
    link s1 v1 50
    link s2 v1 30
    link s3 v1 20
    link s4 v1 70
    round
    pin v1 w2
    round 2
    unpin v1
    round
    """
  expect output_of("--brief --workers 2 --slack 50 --top 2 --keep-mirrors", script) == """
    round 1: 2 workers, 4 links, 5 endpoints, 1 mirror
      links    4 placed, 0 recovered, 0 moved
      loads    w1=3 w2=1 (limit 3)
      scores   the same as a single machine's
        v1          35500  4 links, master w1, 1 mirror
        s4           4999  1 link, master w2, 0 mirrors
    round 2: 2 workers, 4 links, 5 endpoints, 1 mirror
      links    0 placed, 0 recovered, 0 moved
      loads    w1=3 w2=1 (limit 3)
      scores   the same as a single machine's
        s4          13924  1 link, master w2, 0 mirrors
        v1          13821  4 links, master w2 (pinned), 1 mirror
    round 3: 2 workers, 4 links, 5 endpoints, 1 mirror
      links    0 placed, 0 recovered, 0 moved
      loads    w1=3 w2=1 (limit 3)
      scores   the same as a single machine's
        v1          32245  4 links, master w2 (pinned), 1 mirror
        s4           6337  1 link, master w2, 0 mirrors
    round 4: 2 workers, 4 links, 5 endpoints, 1 mirror
      links    0 placed, 0 recovered, 0 moved
      loads    w1=3 w2=1 (limit 3)
      scores   the same as a single machine's
        v1          16584  4 links, master w1, 1 mirror
        s4          12785  1 link, master w2, 0 mirrors

    """
}

test "seekers can be pinned, and a pin doesn't put an endpoint in a round" {
  script = """
    pin s1 w2
    pin v3 w2
    pin v9 w1
    link s1 v1 60
    link s1 v2 30
    link s1 v3 10
    round
    """
  expect output_of("--brief --workers 2 --slack 0 --all --keep-mirrors", script) == """
    round 1: 2 workers, 3 links, 4 endpoints, 1 mirror
      links    3 placed, 0 recovered, 0 moved
      loads    w1=2 w2=1 (limit 2)
      scores   the same as a single machine's
        s1          27000  3 links, master w2 (pinned), 1 mirror
        v1           6600  1 link, master w1, 0 mirrors
        v2           4050  1 link, master w1, 0 mirrors
        v3           2350  1 link, master w2 (pinned), 0 mirrors

    """
}

test "the last pin or unpin before a round is the one that counts" {
  script = """
    link s1 v1 50
    link s2 v1 30
    link s3 v1 20
    link s4 v1 70
    link s5 v1 10
    link s6 v1 90
    pin v1 w2
    pin v1 w3
    round
    pin v1 w2
    round
    unpin v1
    pin v1 w3
    unpin v1
    round
    """
  expect output_of("--brief --workers 3 --slack 0 --all --keep-mirrors", script) == """
    round 1: 3 workers, 6 links, 7 endpoints, 2 mirrors
      links    6 placed, 0 recovered, 0 moved
      loads    w1=2 w2=2 w3=2 (limit 2)
      scores   the same as a single machine's
        v1          52500  6 links, master w3 (pinned), 2 mirrors
        s6           4333  1 link, master w3, 0 mirrors
        s4           3703  1 link, master w2, 0 mirrors
        s1           3073  1 link, master w1, 0 mirrors
        s2           2444  1 link, master w1, 0 mirrors
        s3           2129  1 link, master w2, 0 mirrors
        s5           1814  1 link, master w3, 0 mirrors
    round 2: 3 workers, 6 links, 7 endpoints, 2 mirrors
      links    0 placed, 0 recovered, 0 moved
      loads    w1=2 w2=2 w3=2 (limit 2)
      scores   the same as a single machine's
        s6          16375  1 link, master w3, 0 mirrors
        v1          16371  6 links, master w2 (pinned), 2 mirrors
        s4          13069  1 link, master w2, 0 mirrors
        s1           9763  1 link, master w1, 0 mirrors
        s2           6458  1 link, master w1, 0 mirrors
        s3           4804  1 link, master w2, 0 mirrors
        s5           3152  1 link, master w3, 0 mirrors
    round 3: 3 workers, 6 links, 7 endpoints, 2 mirrors
      links    0 placed, 0 recovered, 0 moved
      loads    w1=2 w2=2 w3=2 (limit 2)
      scores   the same as a single machine's
        v1          47077  6 links, master w1, 2 mirrors
        s6           6138  1 link, master w3, 0 mirrors
        s4           5107  1 link, master w2, 0 mirrors
        s1           4076  1 link, master w1, 0 mirrors
        s2           3046  1 link, master w1, 0 mirrors
        s3           2530  1 link, master w2, 0 mirrors
        s5           2015  1 link, master w3, 0 mirrors

    """
}

test "pins that are changed and put back count as they were" {
  script = """
    link s1 v1 50
    link s2 v1 30
    link s3 v1 20
    pin v1 w3
    pin s2 w2
    pin s3 w3
    round
    unpin v1
    pin s2 w1
    pin v1 w3
    pin s2 w2
    fail w1
    round
    """
  expect output_of("--brief --workers 3 --slack 0 --all --keep-mirrors --loss 20", script) == """
    round 1: 3 workers, 3 links, 4 endpoints, 2 mirrors
      links    3 placed, 0 recovered, 0 moved
      loads    w1=1 w2=1 w3=1 (limit 1)
      scores   the same as a single machine's
        v1          27000  3 links, master w3 (pinned), 2 mirrors
        s1           5750  1 link, master w1, 0 mirrors
        s2           4050  1 link, master w2 (pinned), 0 mirrors
        s3           3200  1 link, master w3 (pinned), 0 mirrors
    round 2: 2 workers, 3 links, 4 endpoints, 1 mirror
      dropped  w1 fell silent while starting, so the round started over
      links    0 placed, 1 recovered, 0 moved
      loads    w2=2 w3=1 (limit 2)
      scores   the same as a single machine's
        s1          12975  1 link, master w2, 0 mirrors
        v1          12550  3 links, master w3 (pinned), 1 mirror
        s2           8385  1 link, master w2 (pinned), 0 mirrors
        s3           6090  1 link, master w3 (pinned), 0 mirrors

    """
}

test "putting a pin back, or pinning in another order, doesn't change the report" {
  pins = "pin v1 w1\npin v2 w1\npin v3 w1\n"
  plain = output_of("--loss 20", "generate 30 10\n{pins}round\njoin\nround\n")
  lines = each("{pins}round\nunpin v1\npin v1 w1\n", "pin v3 w1\npin v2 w1\npin v1 w1\nround\n")
  expect output_of("--loss 20", "generate 30 10\n{lines}join\nround\n") == plain
}

test "a pin outlasts a close" {
  script = """
    link s1 v1 50
    link s2 v1 30
    link s3 v1 20
    link s4 v1 70
    pin v1 w2
    round
    close v1
    link s7 v2 40
    round
    close v2
    link s1 v1 25
    link s2 v1 75
    round
    """
  expect output_of("--brief --workers 2 --slack 0 --top 1 --keep-mirrors", script) == """
    round 1: 2 workers, 4 links, 5 endpoints, 1 mirror
      links    4 placed, 0 recovered, 0 moved
      loads    w1=2 w2=2 (limit 2)
      scores   the same as a single machine's
        v1          35500  4 links, master w2 (pinned), 1 mirror
    round 2: 2 workers, 1 link, 2 endpoints, 0 mirrors
      links    1 placed, 0 recovered, 0 moved
      changes  4 removed, 0 refitted
      loads    w1=1 w2=0 (limit 1)
      scores   the same as a single machine's
        v2          10000  1 link, master w1, 0 mirrors
    round 3: 2 workers, 2 links, 3 endpoints, 1 mirror
      links    2 placed, 0 recovered, 0 moved
      changes  1 removed, 0 refitted
      loads    w1=1 w2=1 (limit 1)
      scores   the same as a single machine's
        v1          18500  2 links, master w2 (pinned), 1 mirror

    """
}

test "a pin outlasts a stall on a bad network" {
  script = """
    link s1 v1 50
    link s2 v1 30
    link s3 v1 20
    pin v1 w3
    round
    stall w1
    round 2
    """
  options = "--brief --workers 3 --slack 0 --all --keep-mirrors --loss 20 --repeats 30"
  expect output_of(options, script) == """
    round 1: 3 workers, 3 links, 4 endpoints, 2 mirrors
      links    3 placed, 0 recovered, 0 moved
      loads    w1=1 w2=1 w3=1 (limit 1)
      scores   the same as a single machine's
        v1          27000  3 links, master w3 (pinned), 2 mirrors
        s1           5750  1 link, master w1, 0 mirrors
        s2           4050  1 link, master w2, 0 mirrors
        s3           3200  1 link, master w3, 0 mirrors
    round 2: 2 workers, 3 links, 4 endpoints, 1 mirror
      dropped  w1 fell silent while starting, so the round started over
      links    0 placed, 1 recovered, 0 moved
      loads    w2=2 w3=1 (limit 2)
      scores   the same as a single machine's
        s1          12975  1 link, master w2, 0 mirrors
        v1          12550  3 links, master w3 (pinned), 1 mirror
        s2           8385  1 link, master w2, 0 mirrors
        s3           6090  1 link, master w3, 0 mirrors
    round 3: 2 workers, 3 links, 4 endpoints, 1 mirror
      links    0 placed, 0 recovered, 0 moved
      loads    w2=2 w3=1 (limit 2)
      scores   the same as a single machine's
        v1          24832  3 links, master w3 (pinned), 1 mirror
        s1           6833  1 link, master w2, 0 mirrors
        s2           4700  1 link, master w2, 0 mirrors
        s3           3633  1 link, master w3, 0 mirrors

    """
}

// What each round's list of scores says of v1's master.
fn masters_of_v1(options: Str, script: Str) -> List<Text> {
  output = output_of("--all {options}", script)
  output.lines()
    .filter(line => line.starts_with("    v1 "))
    .map(line => copy line.split(',').list()[1].trim())
}

test "a pinned worker with none of the endpoint's links isn't master until it has one" {
  script = "link s1 v1 5\npin v1 w2\nround\nlink s2 v1 5\nround\nunlink s2 v1\nround\n"
  expect masters_of_v1("--workers 2 --slack 0", script)
    == ["master w1", "master w2 (pinned)", "master w1"]
}

test "a pin to a dropped worker has no effect, and can be replaced" {
  links = "link s1 v1 5\nlink s2 v1 5\nlink s3 v1 5\n"
  script = "{links}pin v1 w2\nround\n{each("fail", "stall")} w2\nround\npin v1 w3\nround\npin v1 w2\nround\n"
  expect masters_of_v1("--workers 3 --slack 0 --keep-mirrors", script)
    == ["master w2 (pinned)", "master w1", "master w3 (pinned)", "master w1"]
}

test "a pin that can't be followed waits with no mark, even for a failed worker" {
  script = """
    link s1 v1 50
    pin v1 w2
    pin s1 w3
    round
    fail w3
    round
    link s2 v1 30
    pin s2 w3
    round
    """
  expect output_of("--brief --workers 3 --slack 0 --all --keep-mirrors", script) == """
    round 1: 3 workers, 1 link, 2 endpoints, 0 mirrors
      links    1 placed, 0 recovered, 0 moved
      loads    w1=1 w2=0 w3=0 (limit 1)
      scores   the same as a single machine's
        v1          10000  1 link, master w1, 0 mirrors
        s1          10000  1 link, master w1, 0 mirrors
    round 2: 2 workers, 1 link, 2 endpoints, 0 mirrors
      dropped  w3 fell silent while starting, so the round started over
      links    0 placed, 0 recovered, 0 moved
      loads    w1=1 w2=0 (limit 1)
      scores   the same as a single machine's
        v1          10000  1 link, master w1, 0 mirrors
        s1          10000  1 link, master w1, 0 mirrors
    round 3: 2 workers, 2 links, 3 endpoints, 1 mirror
      links    1 placed, 0 recovered, 0 moved
      loads    w1=1 w2=1 (limit 1)
      scores   the same as a single machine's
        v1          18500  2 links, master w2 (pinned), 1 mirror
        s1           6812  1 link, master w1, 0 mirrors
        s2           4687  1 link, master w2, 0 mirrors

    """
}
