// A console to rehearse with. Like the real instrument, it only works on a terminal, gets the
// interrupt key as SIGINT, and loses its image if that comes during readout.
import io
import sockets
import streams
import system
import tasks
import ./night { Declination, Position, Positive, RightAscension, ShutterTime, Telescope }
import ./protocol

type StandIn {
  telescope: Telescope,
  speed: Positive,
  position: Position = Position { ra: 0.0, dec: 90.0 },  // It's parked at the pole.
  is_hung_up: Bool = false,
}

// Serves commands until the terminal hangs up or its input ends.
pub fn serve(telescope: Telescope, speed: Positive) {
  sockets.receive_signals([:int, :hup], signals => {
    var console = StandIn { telescope, speed }
    var lines = streams.LineReader.new(system.no_limit), typed = List<u8>()
    while not console.is_hung_up {
      io.write_stdout(protocol.prompt)
      if console.await_line(edit lines, edit typed, signals) {
        console.obey(lines.line().utf8_lossy(), signals)
      }
    }
  })
}

// Returns false if a signal or the end of the input comes first.
fn StandIn.await_line(
  edit self,
  edit lines: streams.LineReader,
  edit typed: List<u8>,
  signals: sockets.SignalQueue,
) -> Bool {
  while not lines.next_from_buffer(edit typed, false) {
    (input, signal) = tasks.race(() => Stdin.read(4096), () => signals.next())
    match input {
      :ok(bytes) => typed.extend(bytes)
      :timed_out | :canceled => {}
      :closed | :failed(_) | :malformed => @is_hung_up = true
    }

    if signal is some(:hup) { @is_hung_up = true }
    if @is_hung_up { return false }
    if signal is some(:int) {
      say("")
      return false
    }
  }

  true
}

fn StandIn.obey(edit self, line: Str, signals: sockets.SignalQueue) {
  match line.words().list() {
    [] => {}
    ["slew", ra, dec] if parse_position(ra, dec) is some(to) => @slew(to, signals)
    ["expose", number, seconds, _, ..]
        if number.to_int() is some(frame) and parse_shutter(seconds) is some(shutter) => {
      @expose(frame, shutter, signals)
    }
    else => say("ERROR expected: slew RA DEC, or expose FRAME SECONDS NAME")
  }
}

fn parse_position(ra: Str, dec: Str) -> Position? {
  Position {
    ra: try RightAscension.of(try ra.to_float()),
    dec: try Declination.of(try dec.to_float()),
  }
}

fn parse_shutter(seconds: Str) -> ShutterTime? {
  ShutterTime.of(try Duration.from_float_seconds(try seconds.to_float()))
}

fn StandIn.slew(edit self, to: Position, signals: sockets.SignalQueue) {
  say("SLEWING")
  if not @work(@telescope.slew_time(@position, to), signals) { return say("ABORTED") }
  @position = to
  say("TRACKING")
}

fn StandIn.expose(edit self, frame: Int, shutter: Duration, signals: sockets.SignalQueue) {
  say("EXPOSING {frame}")
  if not @work(shutter, signals) { return say("ABORTED {frame}") }
  say("READOUT {frame}")
  if not @work(@telescope.readout, signals) { return say("LOST {frame} readout was interrupted") }
  say("SAVED {frame}")
}

// Takes this much of the sky's time, and returns false if a signal cuts that short.
fn StandIn.work(edit self, time: Duration, signals: sockets.SignalQueue) -> Bool {
  signal = signals.next(wait: time / @speed)
  if signal is some(:hup) { @is_hung_up = true }
  signal is none
}

fn say(line: Str) { io.write_stdout("{line}\n") }
