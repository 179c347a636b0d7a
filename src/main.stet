// The command: makes a plan, runs it and prints the report.
import cli
import io
import ./cluster { Cluster, RackCount }
import ./network { Faults, Percent }
import ./plan { Cue, Setup }
import ./random_plan { Workload }
import ./report
import ./script
import ./world

// The same range as a cluster's Position, but an Int, so that a refusal doesn't give a u8's range.
type RackSize = Int where 1 <= it <= 255
type RescueDelay = Duration where it >= 5s, "must be at least 5s"

// Simulates web servers that pair up to protect shopping sessions.
data Options {
  racks: RackCount = 3,    // how many racks
  per_rack: RackSize = 2,  // how many servers in each rack
  seed: Int = 1,           // the same seed gives the same run
  loss: Percent?,          // the percentage of messages that are lost
  duplicate: Percent?,     // the percentage that arrive twice
  delay: Percent?,         // the percentage that take up to 10 seconds
  // how long a buddy waits to hear from a primary, before it takes over
  rescue_after: RescueDelay?,
  trace: Bool,  // tell what happens in a run, as play does
  command: Command,
}

type Command =
  | run(Workload)  // make up shoppers and trouble; each message fault is 2% by default
  | play(script: cli.FileOrDash)  // follow a script; there are no message faults by default

Options is cli.Cli { command as "COMMAND" }

fn Options.setup(self, usual_fault: Percent) -> Setup {
  faults = Faults {
    loss: @loss else usual_fault,
    duplicate: @duplicate else usual_fault,
    delay: @delay else usual_fault,
  }

  cluster = Cluster { racks: @racks, per_rack: u8(@per_rack) }
  Setup { cluster, faults, seed: @seed, rescue_after: @rescue_after }
}

const exit_rule_broken: u8 = 1
const exit_bad_input: u8 = 2
const exit_output_lost: u8 = 3

type NotText {}

fn read_script(file: cli.FileOrDash, cluster: Cluster) -> List<Cue> {
  text = io.reader_or_stdin(file.path()).read_all().into_text() else fail NotText {}
  script.parse(text, cluster)
}

fn simulate_and_print(setup: Setup, cues: [Cue], tells_story: Bool) -> u8 {
  // A run in which the audit found a breach never exits with 0.
  claim if result == 0 {
    last world.run returned finished and finished.observer.audit.violations.is_empty()
  }

  var all_held = true
  io.with_stdout(print => {
    finished = world.run(setup, cues, (at, line) => {
      if tells_story { print("{report.clock(at).pad_start(11)}  {line}\n") }
    })

    if tells_story { print("\n{report.each_basket(finished)}\n") }
    print(report.summary(finished))
    all_held = finished.observer.audit.violations.is_empty()
  }) catch e {
    return io.report(exit_output_lost, "buddies: output was lost: {e}")
  }

  if all_held { 0 } else { exit_rule_broken }
}

fn main() -> u8 {
  claim every simulate_and_print returned exit_code { result == exit_code }

  options = cli.read<Options>("buddies") catch e { return cli.report(e) }
  match options.command {
    :run(workload) => {
      setup = options.setup(usual_fault: 2)
      if not setup.cluster.can_retire(workload.retirements) {
        return cli.report(
          cli.invalid("buddies", "--retirements has to leave a majority of the servers")
        )
      }

      simulate_and_print(setup, random_plan.make(setup, workload), tells_story: options.trace)
    }
    :play(file) => {
      setup = options.setup(usual_fault: 0)
      cues = read_script(file, setup.cluster) catch e {
        return io.report(exit_bad_input, match e {
          script.BadLine(bad) => "buddies: line {bad.number}: {bad.problem.message}"
          NotText(_) => "buddies: the script isn't UTF-8"
          io.Error(reason) => "buddies: {reason}"
        })
      }

      simulate_and_print(setup, cues, tells_story: true)
    }
  }
}
