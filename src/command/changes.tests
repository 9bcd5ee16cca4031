// Links that are removed or refitted.
import server/scenarios
import ../main { output_of }

with scenarios

test "only the difference between two rounds is reported" {
  script = """
    link s1 v1 60
    link s1 v2 30
    link s2 v1 40
    round
    refit s1 v1 10
    unlink s1 v2
    link s1 v2 30
    close s2
    link s2 v1 90
    link s3 v3 5
    refit s3 v3 6
    close v3
    round
    refit s1 v1 99
    refit s1 v1 10
    round
    """
  expect output_of("--brief --workers 1 --slack 20 --all", script) == """
    round 1: 1 worker, 3 links, 4 endpoints, 0 mirrors
      links    3 placed, 0 recovered, 0 moved
      loads    w1=3 (limit 3)
      scores   the same as a single machine's
        v1          15666  2 links, master w1, 0 mirrors
        s1          15100  2 links, master w1, 0 mirrors
        s2           4900  1 link, master w1, 0 mirrors
        v2           4333  1 link, master w1, 0 mirrors
    round 2: 1 worker, 3 links, 4 endpoints, 0 mirrors
      links    0 placed, 0 recovered, 0 moved
      changes  0 removed, 2 refitted
      loads    w1=3 (limit 3)
      scores   the same as a single machine's
        s2          13484  1 link, master w1, 0 mirrors
        v2          11126  1 link, master w1, 0 mirrors
        v1           8873  2 links, master w1, 0 mirrors
        s1           6514  2 links, master w1, 0 mirrors
    round 3: 1 worker, 3 links, 4 endpoints, 0 mirrors
      links    0 placed, 0 recovered, 0 moved
      loads    w1=3 (limit 3)
      scores   the same as a single machine's
        v1          14345  2 links, master w1, 0 mirrors
        s1          11711  2 links, master w1, 0 mirrors
        s2           8287  1 link, master w1, 0 mirrors
        v2           5652  1 link, master w1, 0 mirrors

    """
}

test "new links use the room that removals free" {
  script = """
    link s1 v1 50
    link s2 v1 30
    link s3 v1 20
    link s4 v2 70
    round
    unlink s1 v1
    close s2
    link s5 v3 10
    link s6 v3 30
    round
    """
  expect output_of("--brief --workers 2 --slack 0 --all --keep-mirrors", script) == """
    round 1: 2 workers, 4 links, 6 endpoints, 1 mirror
      links    4 placed, 0 recovered, 0 moved
      loads    w1=2 w2=2 (limit 2)
      scores   the same as a single machine's
        v1          27000  3 links, master w1, 1 mirror
        v2          10000  1 link, master w2, 0 mirrors
        s4          10000  1 link, master w2, 0 mirrors
        s1           5750  1 link, master w1, 0 mirrors
        s2           4050  1 link, master w1, 0 mirrors
        s3           3200  1 link, master w2, 0 mirrors
    round 2: 2 workers, 4 links, 7 endpoints, 0 mirrors
      links    2 placed, 0 recovered, 0 moved
      changes  2 removed, 0 refitted
      loads    w1=2 w2=2 (limit 2)
      scores   the same as a single machine's
        s3          24450  1 link, master w2, 0 mirrors
        v3          18500  2 links, master w1, 0 mirrors
        v2          10000  1 link, master w2, 0 mirrors
        s4          10000  1 link, master w2, 0 mirrors
        s6           7875  1 link, master w1, 0 mirrors
        v1           4220  1 link, master w2, 0 mirrors
        s5           3625  1 link, master w1, 0 mirrors

    """
}

test "a worker that loses its last link of an endpoint doesn't attract its new ones" {
  script = """
    link s1 v1 50
    link s1 v2 50
    link s1 v4 50
    link s2 v3 50
    round
    unlink s1 v1
    link s3 v1 25
    round
    link s1 v1 70
    round
    """
  expect output_of("--brief --workers 2 --slack 100 --all --keep-mirrors", script) == """
    round 1: 2 workers, 4 links, 6 endpoints, 0 mirrors
      links    4 placed, 0 recovered, 0 moved
      loads    w1=3 w2=1 (limit 4)
      scores   the same as a single machine's
        s1          27000  3 links, master w1, 0 mirrors
        v3          10000  1 link, master w2, 0 mirrors
        s2          10000  1 link, master w2, 0 mirrors
        v1           4333  1 link, master w1, 0 mirrors
        v2           4333  1 link, master w1, 0 mirrors
        v4           4333  1 link, master w1, 0 mirrors
    round 2: 2 workers, 4 links, 7 endpoints, 0 mirrors
      links    1 placed, 0 recovered, 0 moved
      changes  1 removed, 0 refitted
      loads    w1=2 w2=2 (limit 4)
      scores   the same as a single machine's
        v2          12975  1 link, master w1, 0 mirrors
        v4          12975  1 link, master w1, 0 mirrors
        v1          10000  1 link, master w2, 0 mirrors
        v3          10000  1 link, master w2, 0 mirrors
        s2          10000  1 link, master w2, 0 mirrors
        s1           8866  2 links, master w1, 0 mirrors
        s3           5183  1 link, master w2, 0 mirrors
    round 3: 2 workers, 5 links, 7 endpoints, 1 mirror
      links    1 placed, 0 recovered, 0 moved
      loads    w1=2 w2=3 (limit 6)
      scores   the same as a single machine's
        s1          29820  3 links, master w1, 1 mirror
        v3          10000  1 link, master w2, 0 mirrors
        s2          10000  1 link, master w2, 0 mirrors
        v1           9008  2 links, master w2, 0 mirrors
        s3           3736  1 link, master w2, 0 mirrors
        v2           3715  1 link, master w1, 0 mirrors
        v4           3715  1 link, master w1, 0 mirrors

    """
}

test "an endpoint keeps its score if all its links are replaced, but not if it misses a round" {
  script = """
    link s1 v1 50
    link s2 v1 50
    link s3 v2 50
    link s4 v2 50
    round
    close v1 to v2
    link s5 v1 20
    round
    link s1 v2 80
    round
    """
  expect output_of("--brief --workers 1 --slack 20 --all", script) == """
    round 1: 1 worker, 4 links, 6 endpoints, 0 mirrors
      links    4 placed, 0 recovered, 0 moved
      loads    w1=4 (limit 4)
      scores   the same as a single machine's
        v1          18500  2 links, master w1, 0 mirrors
        v2          18500  2 links, master w1, 0 mirrors
        s1           5750  1 link, master w1, 0 mirrors
        s2           5750  1 link, master w1, 0 mirrors
        s3           5750  1 link, master w1, 0 mirrors
        s4           5750  1 link, master w1, 0 mirrors
    round 2: 1 worker, 1 link, 2 endpoints, 0 mirrors
      links    1 placed, 0 recovered, 0 moved
      changes  4 removed, 0 refitted
      loads    w1=1 (limit 1)
      scores   the same as a single machine's
        s5          17225  1 link, master w1, 0 mirrors
        v1          10000  1 link, master w1, 0 mirrors
    round 3: 1 worker, 2 links, 4 endpoints, 0 mirrors
      links    1 placed, 0 recovered, 0 moved
      loads    w1=2 (limit 2)
      scores   the same as a single machine's
        v1          16141  1 link, master w1, 0 mirrors
        v2          10000  1 link, master w1, 0 mirrors
        s1          10000  1 link, master w1, 0 mirrors
        s5          10000  1 link, master w1, 0 mirrors

    """
}

test "a range of any width can remove every link" {
  script = """
    link s1 v1 50
    link s2 v7 40
    link s2 v1 10
    round
    close v0 to v9000000000000000000
    round
    link s2 v1 10
    round
    """
  expect output_of("--brief --workers 2 --slack 20 --all --keep-mirrors", script) == """
    round 1: 2 workers, 3 links, 4 endpoints, 1 mirror
      links    3 placed, 0 recovered, 0 moved
      loads    w1=1 w2=2 (limit 2)
      scores   the same as a single machine's
        v1          11700  2 links, master w1, 1 mirror
        s2          11416  2 links, master w2, 0 mirrors
        s1           8583  1 link, master w1, 0 mirrors
        v7           8300  1 link, master w2, 0 mirrors
    round 2: 2 workers, 0 links, 0 endpoints, 0 mirrors
      links    0 placed, 0 recovered, 0 moved
      changes  3 removed, 0 refitted
      loads    w1=0 w2=0 (limit 0)
      scores   the same as a single machine's
    round 3: 2 workers, 1 link, 2 endpoints, 0 mirrors
      links    1 placed, 0 recovered, 0 moved
      loads    w1=1 w2=0 (limit 1)
      scores   the same as a single machine's
        v1          10000  1 link, master w1, 0 mirrors
        s2          10000  1 link, master w1, 0 mirrors

    """
}

test "a graph can shrink to one link and grow again" {
  links = List.filled_by(40, at => at + 1).map(id => "link s{id} v{1 + id % 3} {id}\n").join("")
  script = "{links}round\nclose s2 to s40\nround 2\nlink s7 v2 70\nlink s1 v1 9\nround\n"
  expect output_of("--brief --workers 1 --slack 20 --top 4", script) == """
    round 1: 1 worker, 40 links, 43 endpoints, 0 mirrors
      links    40 placed, 0 recovered, 0 moved
      loads    w1=40 (limit 48)
      scores   the same as a single machine's
        v2         120500  14 links, master w1, 0 mirrors
        v1         112000  13 links, master w1, 0 mirrors
        v3         112000  13 links, master w1, 0 mirrors
        s38          2741  1 link, master w1, 0 mirrors
    round 2: 1 worker, 1 link, 2 endpoints, 0 mirrors
      links    0 placed, 0 recovered, 0 moved
      changes  39 removed, 0 refitted
      loads    w1=1 (limit 1)
      scores   the same as a single machine's
        s1         103925  1 link, master w1, 0 mirrors
        v2           2798  1 link, master w1, 0 mirrors
    round 3: 1 worker, 1 link, 2 endpoints, 0 mirrors
      links    0 placed, 0 recovered, 0 moved
      loads    w1=1 (limit 1)
      scores   the same as a single machine's
        v2          89836  1 link, master w1, 0 mirrors
        s1           3878  1 link, master w1, 0 mirrors
    round 4: 1 worker, 3 links, 4 endpoints, 0 mirrors
      links    2 placed, 0 recovered, 0 moved
      loads    w1=3 (limit 3)
      scores   the same as a single machine's
        s7          76784  1 link, master w1, 0 mirrors
        s1          11075  2 links, master w1, 0 mirrors
        v2          10328  2 links, master w1, 0 mirrors
        v1           4466  1 link, master w1, 0 mirrors

    """
}
