// These tests run the real main on a simulated machine, and cover its options and the layout of its
// report. Those in command/ run it the same way, for each of the other topics.
import server/scenarios { CommandResult, run_command }

with scenarios

pub const tiny = "link s1 v1 60\nlink s1 v2 30\nlink s2 v1 40\nround 2\n"

// Runs the command on a new machine, which by default has `tiny` in a file of that name.
pub fn run_tool(
  arguments: Str,
  input: Str = "",
  files: [(Str, [u8])] = [("tiny", tiny)],
) -> CommandResult {
  var result = CommandResult {}
  scenarios.run(main, autostart: false, files: files, () => {
    result = run_command(arguments, input)
  })

  result
}

// What a script prints. It has to run to its end, with nothing on standard error.
pub fn output_of(options: Str, script: Str) -> Text {
  result = run_tool("- {options}", script)
  expect result.exit_code == 0 and result.stderr == ""
  result.stdout
}

test "prints each round's mirrors, traffic and highest scores" {
  expected = """
    round 1: 2 workers, 3 links, 4 endpoints, 1 mirror
      links    3 placed, 0 recovered, 0 moved
      loads    w1=2 w2=1 (limit 2)
      traffic  92 packets in 159 ticks, 0 lost, 0 repeated
      entries  3 link, 11 directory, 1 partial, 1 update, 7 result
      scores   the same as a single machine's
        v1          15666  2 links, master w1, 1 mirror
        s1          15100  2 links, master w1, 0 mirrors
    round 2: 2 workers, 3 links, 4 endpoints, 1 mirror
      links    0 placed, 0 recovered, 0 moved
      loads    w1=2 w2=1 (limit 2)
      traffic  28 packets in 47 ticks, 0 lost, 0 repeated
      entries  0 link, 0 directory, 1 partial, 1 update, 4 result
      scores   the same as a single machine's
        v1          14221  2 links, master w1, 1 mirror
        s1          13172  2 links, master w1, 0 mirrors

    """
  expect run_tool("tiny --workers 2 --top 2 --keep-mirrors") == CommandResult { stdout: expected }
  expect output_of("--workers 2 --top 2 --keep-mirrors", tiny) == expected
}

test "--all lists every score" {
  lines = run_tool("tiny --all --loss 20 --repeats 20").stdout.lines().map(line => copy line)
  expect lines.last_items(4).map(line => line.words().list()[..2].join(" "))
    == ["v1 14221", "s1 13172", "s2 6826", "v2 5778"]
}

test "--brief leaves out the traffic and entries lines, and nothing else" {
  script = "{tiny}fail w1\nround\n"
  full = output_of("", script)
  kept = full.lines().filter(line => line.words().first() is not some("traffic" | "entries"))
  expect kept.size == full.lines().size - 6
  expect output_of("--brief", script).lines() == kept
}

test "equal scores are listed vacancies first, and then by number" {
  script = "link s2 v2 5\nlink s1 v1 5\nround\n"
  expect listed(output_of("--all", script)) == ["v1", "v2", "s1", "s2"]
  expect listed(output_of("", script)) == ["v1", "v2", "s1"]
}

fn listed(output: Str) -> List<Text> {
  output.lines().filter(line => line.starts_with("    ")).map(line => copy line.trim().cut(' ').0)
}

test "the seed decides the links and the network, and a run can be repeated" {
  crowd = "generate 20 9\nround\n"
  headline = output_of("--seed 1", crowd).cut('\n').0
  expect not output_of("--seed 2", crowd).contains(headline)
  expect run_tool("tiny --loss 20 --seed 2") == run_tool("tiny --loss 20 --seed 2")
  expect run_tool("tiny --loss 20 --seed 2") != run_tool("tiny --loss 20 --seed 1")
}

test "losses and repeats are made as asked, and reported apart" {
  lossy = run_tool("tiny --loss 30").stdout
  expect lossy.count(" 0 lost") == 0 and lossy.count(" 0 repeated") == 2
  echoing = run_tool("tiny --repeats 30").stdout
  expect echoing.count(" 0 lost") == 2 and echoing.count(" 0 repeated") == 0
}

test "an option that's out of range is refused" {
  expect run_tool("tiny {each("--workers 0", "--loss 101", "--slack=-1")}").exit_code == 2
}

const demo: [u8] = embed "../examples/demo.txt"

test "the demo runs to its end" {
  output = output_of("", demo.utf8_lossy())
  expect output.count("fell silent") == 2 and output.contains("round 6: 3 workers")
}

const readme: [u8] = embed "../README.md"
const small: [u8] = embed "../examples/small.txt"

fn as_code_block(text: Str) -> Text {
  lines = text.lines().map(line => "    {line}\n")
  "\n\n{lines.join("")}\n"
}

test "the first run in README.md prints what's shown there" {
  script = small.utf8_lossy()
  expect readme.contains(as_code_block(script))
  expect readme.contains("tmp/main examples/small.txt --workers 2 --all\n")
  expect readme.contains(as_code_block(output_of("--workers 2 --all", script)))
}
