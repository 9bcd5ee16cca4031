import cli
import io
import system
import ./graph { Link, Scores }
import ./report
import ./script { Command }
import ./single_machine

// Scores a job board's links on simulated workers, as a script directs.
data Options {
  script: cli.FileOrDash,  // the script, or - for standard input
  seed: Int = 1,           // the seed of every random choice
  top: Size = 5,           // list the N highest scores of each round
}

Options is cli.Cli { script as "SCRIPT" }

fn read_script(file: cli.FileOrDash, seed: Int) -> List<Command> {
  script.parse(io.reader_or_stdin(file.path()).read_all().utf8_lossy(), seed)
}

fn run(commands: [Command], options: Options) {
  var links = List<Link>(), scores: Scores = Map(), round = 0
  for command in commands {
    match command {
      :arrive(link) => links.push(link)
      :rounds(count) => for _ in 0..count {
        round += 1
        scores = single_machine.score_round(links, scores)
        io.write_stdout("round {round}\n{report.score_lines(scores, options.top)}")
      }
    }
  }
}

fn report_error(exit_code: u8, message: Str) -> u8 {
  io.report(exit_code, "mirrors: {system.unquoted_line(message)}")
}

fn main() -> u8 {
  options = cli.read<Options>("mirrors") catch e { return cli.report(e) }
  commands = read_script(options.script, options.seed) catch e {
    return match e {
      script.Mistake(mistake) =>
        report_error(2, "line {mistake.line_number}: {mistake.problem.message}")
      io.Error(reason) => report_error(2, "{reason}")
    }
  }

  run(commands, options) catch e { return report_error(3, "the output is incomplete: {e}") }
  0
}
