// The real station: a console that runs as a child process on a pseudo-terminal.
part terminal_look

import exec
import io
import net
import printf
import tasks
import unix
import ./logbook { Logbook }
import ./news_feed { NewsFeed }
import ./night { Positive }
import ./protocol { Listener, Reply, is_readout_open, shows_readout, shows_saved, unfinished_line }
import ./record { Entry }
import ./station { Event, Station, replies_among }
import ./stop_signals { StopSignals }

// The sky's time. It follows the time since boot, which goes on while the machine is asleep, and
// which setting the system's clock can't change to make an exposure look younger than it is.
pub type SkyClock { origin: Moment, started: Duration, speed: Positive }

fn since_boot() -> Duration { 1us * (unix.Process.read_clock(:since_boot) / 1000) }

pub fn SkyClock.starting_at(origin: Moment, speed: Positive) -> SkyClock {
  SkyClock { origin, started: since_boot(), speed }
}

fn SkyClock.now(self) -> Moment { @origin + (since_boot() - @started) * @speed }

fn SkyClock.real_time_until(self, moment: Moment) -> Duration { (moment - @now()) / @speed }

pub type TerminalStation {
  clock: SkyClock,
  console: exec.Child,
  terminal: net.ConnId,
  record: io.Appender?,
  last_sweep: Sweep,
  listener: Listener = Listener.new(),
  news: NewsFeed,
  bytes_heard: Int = 0,  // all that has been read from the console
  pending: List<Event> = [],
  delivered: ProofOnly<List<Reply>> = proof_only([]),
  pub readonly stop_signal: unix.SignalKind? = none,
  has_lost_log: Bool = false,
}
  // Each reply has been delivered or is waiting to be, once and in order.
  claim @listener.replies == @delivered + replies_among(@pending)
  claim every method { (old @listener.printed).is_prefix_of(@listener.printed) }

pub data CannotStart { reason: Text }

// The most that one read of the console asks for.
const console_read_bytes = 1 << 16

// How long the console gets to exit once it has been hung up on.
const exit_grace = 5s

pub fn TerminalStation.start(
  command: Command,
  clock: SkyClock,
  take record: io.Appender? = none,
) -> TerminalStation {
  // With no echo, all that's read is the console's own. Without noflsh, the kernel would answer the
  // interrupt key by throwing away what the console has just printed.
  var modes = exec.TerminalModes {}
  modes.set([:echo], false)
  modes.set([:noflsh], true)

  // A terminal gives the console a session of its own, where the operator's Ctrl-C can't reach it.
  options = exec.Start {
    input: :terminal,
    output: :terminal,
    error: :terminal,
    terminal_modes: modes,
    parent_death_signal: :hup,  // If the driver is killed, the console may still save its image.
    input_permit: exec.any_input(),
  }

  console = match exec.start(command, options) {
    :started(child) => child
    :not_runnable => fail CannotStart { reason: "it isn't a program" }
    :failed(cause) => fail CannotStart { reason: "{cause}" }
  }

  terminal = Exec.stream(console, :input) else panic("the console's input is a terminal")
  TerminalStation {
    clock,
    console,
    terminal,
    record,
    last_sweep: Sweep { at: clock.origin, bytes_heard: 0, is_flooded: false },
    news: NewsFeed.new(),
  }
}

pub fn TerminalStation.hang_up(self) { _ = exec.stop(@console, :hup, exit_grace) }

// Lets another run take the record up, while this one may still be waiting for its log's reader.
pub fn TerminalStation.close_record(edit self) { @record = none }

fn TerminalStation.lose_console(edit self, reason: Str) {
  said = @listener.last_line
  @pending.push(
    :console_lost(if said.is_empty() { reason } else { "{reason}, after saying: {said}" })
  )
}

// This never waits, so nothing can come between a check and the keys that it allowed.
fn TerminalStation.send(edit self, keys: [u8]) {
  if Net.write_some(@terminal, keys) != :sent(keys.size) {
    @lose_console("its terminal takes no more input")
  }
}

// Reads what the console has printed, without waiting. Returns false if there was nothing.
fn TerminalStation.poll_console(edit self) -> Bool {
  claim Net.read_some.calls.size == 1
  claim last Net.read_some(from, bytes, most) returned reading
    and from == @terminal
    and most > 0
    and @listener.printed == old @listener.printed + bytes
    and (result or reading == :ok(0) or not @pending.is_empty())
    and (result or reading is not :ok(_) or reading == :ok(0))

  var output = List<u8>()
  reading = Net.read_some(@terminal, edit output, console_read_bytes)
  @hear(output)
  if reading is :closed | :broken { @lose_console("it closed its terminal") }
  not output.is_empty()
}

fn TerminalStation.hear(edit self, output: [u8]) {
  claim @listener.printed == old @listener.printed + output

  @bytes_heard += output.size
  replies = @listener.feed(output)
  for at, reply in replies {
    invariant replies_among(@pending) == replies_among(old @pending) + replies[..at]

    @pending.push(:reply(reply))
  }
}

fn TerminalStation.take_input(edit self, take input: Stdin.read) {
  news = @news.events_from(input)
  proof station.replies_join(@pending, news)
  @pending.append(news)
}

fn TerminalStation.take_signal(edit self, signal: StopSignals.next) {
  :received(kind) = signal else return
  @stop_signal = kind
  @pending.push(:stop)
}

pub TerminalStation is Station {
  fn now(self) -> Moment { @clock.now() }

  fn type_command(edit self, command: protocol.Command) {
    @listener.forget_remark()
    @send("{command.line()}\r")
  }

  fn is_quiet(edit self) -> Bool {
    // It's only quiet if a read has just found nothing, no line is unfinished, and the driver has
    // been given every reply. So the driver knows of any readout that the console has announced.
    claim if result {
      last Net.read_some(from, _, most) returned :ok(0)
        and from == @terminal
        and most > 0
        and unfinished_line(@listener.printed).is_empty()
        and @delivered == @listener.replies
        and (is_readout_open(@delivered) or not shows_readout(@listener.printed))
    }

    not @poll_console() and @pending.is_empty() and not @listener.is_mid_line()
  }

  fn press_interrupt(edit self) { @send([exec.TerminalModes {}.character(:intr)]) }

  fn last_remark(self) -> Text? { @listener.last_remark }

  fn next_events(edit self, until: Moment) -> Station.next_events {
    // It holds no reply back, and makes none up.
    claim result is :ok(events) and @delivered == old @delivered + replies_among(events)
    claim every frame: Int {
      @delivered.has(:saved(frame)) == shows_saved(@listener.printed, frame)
    }

    claim leaves_nothing_unread(@terminal)

    @look(until)
    @delivered = proof_only(@delivered + replies_among(@pending))
    :ok(replace(edit @pending, []))
  }

  fn looked_at(self) -> Moment { @last_sweep.at }

  fn add_to_record(edit self, at: Moment, entry: Entry) -> Station.add_to_record {
    claim if result is :kept { io.Appender.add returned _ and io.Appender.sync returned _ }
    claim before io.Appender.add(_, data) {
      last Entry.line(entry, at) returned line and data == line.bytes
    }

    claim before io.Appender.sync(_) { io.Appender.add returned _ }

    edit file = @record else panic("a record is only kept if there's a file for it")
    file.add(entry.line(at)) catch e { return :failed("{e}") }
    file.sync() catch e { return :failed("{e}") }
    :kept
  }

  fn log(self, line: Str) { Logbook.add(printf.replace_control_chars(line)) }
}
