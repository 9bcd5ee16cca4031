// These tests run the real main on a simulated machine.
import server/scenarios { CommandResult, run_command }

const tiny = "link s1 v1 60\nlink s1 v2 30\nlink s2 v1 40\nround 2\n"

fn with_tool(scene: fn()) {
  scenarios.run(main, autostart: false, files: [("tiny", tiny)], scene)
}

test "prints the highest scores of each round" with scenarios {
  with_tool(() => {
    expected = "round 1\n  v1 15666\n  s1 15100\nround 2\n  v1 14221\n  s1 13172\n"
    expect run_command("tiny --top 2") == CommandResult { stdout: expected }
    expect run_command("- --top 2", input: tiny) == CommandResult { stdout: expected }
  })
}

test "a script that can't be used ends the run before any round" with scenarios {
  with_tool(() => {
    expect run_command("x")
      == CommandResult { exit_code: 2, stderr: "mirrors: \"x\": no such file or folder\n" }
    expect run_command("-", input: "round\nlink s1 v1 5\n")
      == CommandResult { exit_code: 2, stderr: "mirrors: line 2: no round follows this line\n" }
  })
}
