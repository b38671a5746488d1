import cli
import exec { any_argument }
import io
import sockets
import system
import ./driver { Summary }
import ./logbook { Logbook }
import ./night { Night, Overhead, Positive, SlewRate, Telescope }
import ./planner { Outset }
import ./protocol
import ./record { Opening, Record }
import ./record_file { Refusal, Unwritable }
import ./report
import ./roster { Roster }
import ./session { Session }
import ./stand_in
import ./station { Station }
import ./stop_signals { StopSignals }
import ./terminal_station { SkyClock, TerminalStation }
import ./timing { Timing }

// No keystroke gets around the session, whose claims say when each may be sent.
claim never uses Station.press_interrupt except [session.Session.try_interrupt]
claim never uses Station.type_command except [session.Session.slew, session.Session.try_expose]

// Nor does one get around the driver, which is given the night just as it was read.
claim never uses Station except [driver.run]

claim before driver.run(tonight, timing, _) {
  last night.parse returned parsed
    and identical(tonight, parsed)
    and (timing.dusk, timing.dawn) == (parsed.dusk, parsed.dawn)
    and identical(timing.telescope, parsed.telescope)
}

// It keeps a record just when it's asked to, and only one of this night and this kind of run.
claim before driver.run(tonight, _, past) {
  last cli.read<Action>(_, _, _, _, _) returned action
    and action is :run(_, options)
    and (past is none) == (options.record is none)
    and if past?.opening is some(opening) {
      opening.dusk == tonight.dusk and opening.is_rehearsal == (options.rehearse is not none)
    }
}

// Nothing but a run changes a file.
claim never uses files except [files.read, observe]

// Nothing else writes to the console's terminal, and it's only hung up once the driver is done.
claim never uses Net.write except [TerminalStation.type_command, TerminalStation.press_interrupt]
claim never uses TerminalStation.type_command except [Station.type_command]
claim never uses TerminalStation.press_interrupt except [Station.press_interrupt]
claim before TerminalStation.hang_up(_) { driver.run returned _ }

// The terminal is only read by the two functions that claim to pass on all they read, and the
// listener hears nothing else.
claim never uses Net.read except [TerminalStation.wait, TerminalStation.poll_console]
claim never uses protocol.Listener.feed except [TerminalStation.wait, TerminalStation.poll_console]

// Drives a telescope's console through a night's targets.
type Action =
  | plan(night: cli.File, PlanOptions)  // print the plan for a clear night
  | run(night: cli.File, RunOptions)    // observe the night
  | frames(file: cli.File)              // list the exposures in a record
  | console(ConsoleOptions)             // be the stand-in console, on this terminal

data PlanOptions {
  record: cli.File?,  // plan what this record still lacks
}

data RunOptions {
  rehearse: Positive?,    // start the clock at dusk, and run it SPEED times faster than the sky
  console: cli.Setting?,  // the console to drive, in place of the stand-in
  record: cli.File?,      // keep a record of the night, and carry on from what it has
}

data ConsoleOptions {
  speed: Positive = 1,                                    // run N times faster than the sky
  degrees_per_second: SlewRate = Telescope {}.slew_rate,  // how fast it slews
  settle: Overhead = Telescope {}.settle,                 // seconds to pause after each slew
  readout: Overhead = Telescope {}.readout,               // seconds to save an image
}

Action is cli.Cli
PlanOptions is cli.Cli { record as "--record FILE" }

RunOptions is cli.Cli {
  rehearse as "--rehearse SPEED", console as "--console PROGRAM", record as "--record FILE"
}

// Why a command ended badly.
data Failure { exit_code: u8, message: Text }

fn read_night(file: Path) -> Night {
  source = io.read(file) catch e { fail Failure { exit_code: 2, message: "{e}" } }
  night.parse(source) catch e { fail Failure { exit_code: 2, message: "{e}" } }
}

fn print_frames(past: Record) -> u8 {
  io.write_stdout(report.frames(past.frames)) catch e { fail lost_output(e) }
  0
}

fn print_plan(tonight: Night, options: PlanOptions) -> u8 {
  var past = Record.new(), roster = Roster.new(tonight.targets)
  if options.record is some(file) {
    past = record_file.read_for_night(file.path(), tonight.dusk)
    roster = Roster.after(tonight, past)
  }

  timing = Timing.of(tonight)
  outset = Outset { at: past.resumes_at(tonight.dusk) }
  session = Session.new(past)
  visits = planner.plan(timing, roster.requests(session), outset)
  wanted = roster.results(session).filter(((target, _)) => not roster.canceled.has(target.name))
  io.write_stdout(report.plan(timing, wanted, visits)) catch e { fail lost_output(e) }
  0
}

fn print_summary(summary: Summary) {
  io.write_stdout(summary.text()) catch e { fail lost_output(e) }
}

fn lost_output(cause: io.Error) -> Failure {
  Failure { exit_code: 3, message: "output was lost: {cause}" }
}

fn stand_in_command(timing: Timing) -> Command {
  rate = any_argument("{timing.telescope.slew_rate}")
  settle = any_argument("{timing.telescope.settle.float_seconds()}")
  readout = any_argument("{timing.telescope.readout.float_seconds()}")
  "/proc/self/exe console --speed {timing.speed} --degrees-per-second={rate} --settle={settle} --readout={readout}"
}

fn lost_record(reason: Str) -> Failure {
  Failure { exit_code: 3, message: "the record can't be written: {reason}" }
}

// If it can't be written, the night stops before it has begun.
fn take_up_record(path: Path, tonight: Night, is_rehearsal: Bool) -> (Record, io.Appender) {
  run = Opening { dusk: tonight.dusk, is_rehearsal }
  record_file.take_up(path, run, tonight.dawn) catch Unwritable { past, cause } {
    print_summary(Summary.unbegun(tonight, past, "{cause}"))
    fail lost_record("{cause}")
  }
}

fn observe(tonight: Night, options: RunOptions) -> u8 {
  timing = Timing.of(tonight, options.rehearse else 1)
  is_rehearsal = options.rehearse is not none
  if not is_rehearsal and Clock.now() >= tonight.dawn {
    fail Failure { exit_code: 2, message: "that night is over, but --rehearse can play it" }
  }

  var past: Record? = none, appender: io.Appender? = none
  if options.record is some(file) {
    (found, opened) = take_up_record(file.path(), tonight, is_rehearsal)
    past = found
    appender = opened
  }

  command: Command = match options.console {
    some(program) => "{program.setting()}"
    none => stand_in_command(timing)
  }

  // The clock starts only now, since the disk may have been slow.
  rehearsal_start = past?.resumes_at(tonight.dusk) else tonight.dusk
  origin = if is_rehearsal { rehearsal_start } else { Clock.now() }
  clock = SkyClock.starting_at(origin, timing.speed)
  sockets.receive_signals(stop_signals.kinds, queue => {
    station = TerminalStation.start(command, clock, appender.take()) catch e {
      fail Failure { exit_code: 1, message: "the console didn't start: {e.reason}" }
    }

    with StopSignals = stop_signals.Queued { queue }, Logbook = logbook.Backlog.new() {
      drive(station, tonight, timing, past)
    }
  })
}

fn drive(take station: TerminalStation, tonight: Night, timing: Timing, past: Record?) -> u8 {
  summary = logbook.write_during(() => {
    summary = with Station = edit station { driver.run(tonight, timing, past) }
    station.hang_up()
    station.close_record()
    summary
  })

  print_summary(summary)
  if Logbook.failure() is some(cause) { fail lost_output(cause) }
  if summary.record_failure is some(reason) { fail lost_record(reason) }
  match summary.ending {
    :finished => 0
    :stopped => (station.stop_signal
      else panic("the log and the record are whole, so a signal came")).exit_code()
    :console_failed(reason) => fail Failure {
      exit_code: 1,
      message: "the console failed: {reason}",
    }
  }
}

fn be_console(options: ConsoleOptions) -> u8 {
  if not Terminal.is_terminal(:input) {
    fail Failure { exit_code: 2, message: "the console only takes commands from a terminal" }
  }

  ConsoleOptions { speed, degrees_per_second, settle, readout } = options
  stand_in.serve(Telescope { slew_rate: degrees_per_second, settle, readout }, speed) catch e {
    fail Failure { exit_code: 1, message: "the console lost its terminal: {e}" }
  }

  0
}

fn perform(action: Action) -> u8 {
  match action {
    :plan(file, options) => print_plan(read_night(file.path()), options)
    :run(file, options) => observe(read_night(file.path()), options)
    :frames(file) => print_frames(record_file.read(file.path()))
    :console(options) => be_console(options)
  }
}

fn main() -> u8 {
  action = cli.read<Action>("observe") catch e { return cli.report(e) }
  perform(action) catch e {
    failure = match e {
      Failure(as_given) => as_given
      Refusal(refusal) => Failure { exit_code: 2, message: refusal.message }
    }

    io.report(failure.exit_code, "observe: {system.unquoted_line(failure.message)}")
  }
}
