import cli
import io
import system
import ./board
import ./cluster { Cluster, Setup }
import ./network { Faults, Percent }
import ./planner { Policy }
import ./report
import ./script { Command }
import ./single_machine { SingleMachine }

type Workers = Int where it >= 1, "has to be at least 1"

// Scores a job board's links on simulated workers, as a script directs.
data Options {
  script: cli.FileOrDash,  // the script, or - for standard input
  workers: Workers = 4,    // start with N workers
  slack: u16 = 20,         // let a worker hold N percent more than an even share
  keep_mirrors: Bool,      // don't move links to shed mirrors
  loss: Percent = 0,       // lose N percent of the packets
  repeats: Percent = 0,    // deliver N percent of the packets twice
  seed: Int = 1,           // the seed of every random choice
  top: Size = 3,           // list the N highest scores of each round
  all: Bool,               // list every score
  brief: Bool,             // leave out the traffic and entries lines
}

Options is cli.Cli { script as "SCRIPT" }

fn read_script(options: Options) -> List<Command> {
  text = io.reader_or_stdin(options.script.path()).read_all().utf8_lossy()
  script.parse(text, options.workers, options.seed)
}

fn run(commands: [Command], options: Options) {
  var cluster = Cluster(Setup {
    workers: options.workers,
    policy: Policy { slack: options.slack, sheds_mirrors: not options.keep_mirrors },
    faults: Faults { loss: options.loss, repeats: options.repeats },
    seed: options.seed,
  })

  var reference = SingleMachine()
  for command in commands {
    match command {
      :arrive(link) => {
        cluster.add_link(link)
        reference.add_link(link)
      }
      :amend(amendment) => {
        cluster.amend(amendment)
        reference.amend(amendment)
      }
      :pin(pin) => cluster.set_pin(pin)
      :join => cluster.join()
      :outage(outage) => cluster.schedule(outage)
      :rounds(count) => for _ in 0..count { run_round(edit cluster, edit reference, options) }
    }
  }
}

fn run_round(edit cluster: Cluster, edit reference: SingleMachine, options: Options) {
  // This is checked below, since the report says so.
  claim if succeeds { cluster.board.ledger.scores() == reference.scores }

  round = cluster.run_round()
  reference.run_round()
  ledger = cluster.board.ledger
  if ledger.scores() != reference.scores { panic("the scores differ from a single machine's") }
  top = if options.all { ledger.results.size } else { options.top }
  io.write_stdout(report.describe(round, ledger, cluster.board.pins, top, options.brief))
}

fn report_error(exit_code: u8, message: Str) -> u8 {
  io.report(exit_code, "mirrors: {system.unquoted_line(message)}")
}

fn main() -> u8 {
  options = cli.read<Options>("mirrors") catch e { return cli.report(e) }
  commands = read_script(options) catch e {
    return match e {
      script.Mistake(mistake) =>
        report_error(2, "line {mistake.line_number}: {mistake.problem.message}")
      io.Error(reason) => report_error(2, "{reason}")
    }
  }

  run(commands, options) catch e {
    return match e {
      board.NoWorkers(stop) => report_error(1, "round {stop.round}: no workers are left")
      io.Error(reason) => report_error(3, "the output is incomplete: {reason}")
    }
  }

  0
}
