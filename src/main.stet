import cli
import io
import system
import ./night { Night, Overhead, Positive, SlewRate, Telescope }
import ./planner { Outset, Request }
import ./report
import ./stand_in
import ./timing { Timing }

// Drives a telescope's console through a night's targets.
type Command =
  | plan(night: cli.File)    // print the plan for a clear night
  | console(ConsoleOptions)  // be the stand-in console, on this terminal

data ConsoleOptions {
  speed: Positive = 1,                                    // run N times faster than the sky
  degrees_per_second: SlewRate = Telescope {}.slew_rate,  // how fast it slews
  settle: Overhead = Telescope {}.settle,                 // the pause after each slew
  readout: Overhead = Telescope {}.readout,               // the time to save an image
}

Command is cli.Cli

// Why a command ended badly.
data Failure { exit_code: u8, message: Text }

fn read_night(file: Path) -> Night {
  source = io.read(file) catch e { fail Failure { exit_code: 2, message: "{e}" } }
  night.parse(source) catch e { fail Failure { exit_code: 2, message: "{e}" } }
}

fn print_plan(tonight: Night) -> u8 {
  timing = Timing.of(tonight)
  requests = tonight.targets.map(target => {
    Request { target, is_urgent: false, wanted: target.exposures }
  })

  visits = planner.plan(timing, requests, Outset { at: tonight.dusk })
  io.write_stdout(report.plan(timing, tonight.targets, visits)) catch e {
    fail Failure { exit_code: 3, message: "output was lost: {e}" }
  }

  0
}

fn be_console(options: ConsoleOptions) -> u8 {
  if not Terminal.is_terminal(:input) {
    fail Failure { exit_code: 2, message: "the console only takes commands from a terminal" }
  }

  ConsoleOptions { speed, degrees_per_second, settle, readout } = options
  stand_in.serve(Telescope { slew_rate: degrees_per_second, settle, readout }, speed) catch e {
    fail Failure { exit_code: 1, message: "the console lost its terminal: {e}" }
  }

  0
}

fn perform(command: Command) -> u8 {
  match command {
    :plan(file) => print_plan(read_night(file.path()))
    :console(options) => be_console(options)
  }
}

fn main() -> u8 {
  command = cli.read<Command>("observe") catch e { return cli.report(e) }
  perform(command) catch failure {
    io.report(failure.exit_code, "observe: {system.unquoted_line(failure.message)}")
  }
}
