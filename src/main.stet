import cli
import io
import system
import ./night { Night }
import ./planner { Outset, Request }
import ./report
import ./timing { Timing }

// Drives a telescope's console through a night's targets.
type Command =
  | plan(night: cli.File)  // print the plan for a clear night

Command is cli.Cli

// Why a command ended badly.
data Failure { exit_code: u8, message: Text }

fn read_night(file: Path) -> Night {
  source = io.read(file) catch e { fail Failure { exit_code: 2, message: "{e}" } }
  night.parse(source) catch e { fail Failure { exit_code: 2, message: "{e}" } }
}

fn print_plan(tonight: Night) -> u8 {
  timing = Timing.of(tonight)
  requests = tonight.targets.map(target => {
    Request { target, is_urgent: false, wanted: target.exposures }
  })

  visits = planner.plan(timing, requests, Outset { at: tonight.dusk })
  io.write_stdout(report.plan(timing, tonight.targets, visits)) catch e {
    fail Failure { exit_code: 3, message: "output was lost: {e}" }
  }

  0
}

fn perform(command: Command) -> u8 {
  match command {
    :plan(file) => print_plan(read_night(file.path()))
  }
}

fn main() -> u8 {
  command = cli.read<Command>("observe") catch e { return cli.report(e) }
  perform(command) catch failure {
    io.report(failure.exit_code, "observe: {system.unquoted_line(failure.message)}")
  }
}
