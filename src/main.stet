// The command: reads a scenario, simulates it, and prints the report.
import cli
import io
import system
import ./network { Delay, Faults, Percent }
import ./report
import ./scenario
import ./scheduler { RetryTime }
import ./simulation { Simulation }

type Length = Duration where it >= 0s, "can't be negative"

// Simulates an autoscaler that empties and releases a cluster's spare machines.
data Options {
  file: cli.File?,          // the machines and jobs, as JSON (standard input if there's none)
  length: Length = 8h,      // how much time to simulate
  seed: Int = 1,            // decides which messages go wrong
  loss: Percent = 10,       // the percentage of messages that are lost
  duplicates: Percent = 5,  // the percentage of messages that arrive twice
  delay: Delay = 1s,        // the longest that a message takes
  // try a new job again if its order goes unanswered this long (60s or more)
  retry_after: RetryTime?,
  log: Bool,    // print every event before the report
  final: Bool,  // print only where the machines and jobs ended up, in place of the report
}

Options is cli.Cli {
  file as "FILE", length as "--for", retry_after as "--retry-after TIME"
}

fn read_input(file: cli.File?) -> List<u8> {
  reader = io.reader_or_stdin(file?.path())
  reader.read_all()
}

fn report_error(exit_code: u8, message: Str) -> u8 {
  io.report(exit_code, "shrink: {system.unquoted_line(message)}")
}

fn main() -> u8 {
  options = cli.read<Options>("shrink") catch e { return cli.report(e) }
  input = read_input(options.file) catch e { return report_error(2, "{e}") }
  cluster = scenario.parse(input) catch e { return report_error(1, e.message) }

  faults = Faults {
    seed: options.seed,
    loss: options.loss,
    duplicates: options.duplicates,
    max_delay: options.delay,
  }

  var world = Simulation(cluster, faults, options.retry_after)
  world.run(options.length)

  io.with_stdout(add => {
    if options.log and not world.log.is_empty() { add(report.timeline(world) + "\n") }
    add(if options.final { report.final_state(world) } else { report.summary(world) })
  }) catch e {
    return report_error(3, "the output is incomplete: {e.text()}")
  }

  0
}
