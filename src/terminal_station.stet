// The real station: a console that runs as a child process on a pseudo-terminal.
import exec
import io
import net
import printf
import tasks
import unix
import ./logbook { Logbook }
import ./news_feed { NewsFeed }
import ./night { Positive }
import ./protocol { Listener, Reply, is_readout_open, shows_readout, shows_saved, unfinished_line }
import ./record { Entry }
import ./station { Event, Station, replies_among }
import ./stop_signals { StopSignals }

// The sky's time. It follows the time since boot, which goes on while the machine is asleep, and
// which setting the system's clock can't change to make an exposure look younger than it is.
pub type SkyClock { origin: Moment, started: Duration, speed: Positive }

fn since_boot() -> Duration { 1us * (unix.Process.read_clock(:since_boot) / 1000) }

pub fn SkyClock.starting_at(origin: Moment, speed: Positive) -> SkyClock {
  SkyClock { origin, started: since_boot(), speed }
}

fn SkyClock.now(self) -> Moment { @origin + (since_boot() - @started) * @speed }

fn SkyClock.real_time_until(self, moment: Moment) -> Duration { (moment - @now()) / @speed }

pub type TerminalStation {
  clock: SkyClock,
  console: exec.Child,
  terminal: net.ConnId,
  record: io.Appender?,
  caught_up_at: Moment,
  listener: Listener = Listener.new(),
  news: NewsFeed,
  is_flooded: Bool = false,  // The last look didn't come to the end of the news.
  output_size: Int = 0,      // what the console has printed since the last look
  pending: List<Event> = [],
  delivered: ProofOnly<List<Reply>> = proof_only([]),
  pub readonly stop_signal: unix.SignalKind? = none,
  has_lost_log: Bool = false,
}
  // Each reply has been delivered or is waiting to be, once and in order.
  claim @listener.replies == @delivered + replies_among(@pending)
  claim every method { (old @listener.printed).is_prefix_of(@listener.printed) }

pub data CannotStart { reason: Text }

const chunk_bytes = 1 << 16

// What one read takes from a terminal that's full, and enough such reads to empty any terminal.
const full_read_bytes = 4095
const most_console_reads = 256

// A smaller read of news counts as this many bytes, so that a trickle doesn't take a million.
const least_news_read = 32

// How long the console gets to exit once it has been hung up on.
const exit_grace = 5s

// A timer stands still while the machine is asleep, so the clock is read at least this often.
const longest_wait = 1s

pub fn TerminalStation.start(
  command: Command,
  clock: SkyClock,
  take record: io.Appender? = none,
) -> TerminalStation {
  // With no echo, all that's read is the console's own. Without noflsh, the kernel would answer the
  // interrupt key by throwing away what the console has just printed.
  var modes = exec.TerminalModes {}
  modes.set([:echo], false)
  modes.set([:noflsh], true)

  // A terminal gives the console a session of its own, where the operator's Ctrl-C can't reach it.
  options = exec.Start {
    input: :terminal,
    output: :terminal,
    error: :terminal,
    terminal_modes: modes,
    parent_death_signal: :hup,  // If the driver is killed, the console may still save its image.
    input_permit: exec.any_input(),
  }

  console = match exec.start(command, options) {
    :started(child) => child
    :not_runnable => fail CannotStart { reason: "it isn't a program" }
    :failed(cause) => fail CannotStart { reason: "{cause}" }
  }

  terminal = Exec.stream(console, :input) else panic("the console's input is a terminal")
  TerminalStation {
    clock,
    console,
    terminal,
    record,
    caught_up_at: clock.origin,
    news: NewsFeed.new(),
  }
}

pub fn TerminalStation.hang_up(self) { _ = exec.stop(@console, :hup, exit_grace) }

// Lets another run take the record up, while this one may still be waiting for its log's reader.
pub fn TerminalStation.close_record(edit self) { @record = none }

fn TerminalStation.lose_console(edit self, reason: Str) {
  said = @listener.last_line
  @pending.push(
    :console_lost(if said.is_empty() { reason } else { "{reason}, after saying: {said}" })
  )
}

// This never waits, so nothing can come between a check and the keys that it allowed.
fn TerminalStation.send(edit self, keys: [u8]) {
  if Net.write_some(@terminal, keys) != :sent(keys.size) {
    @lose_console("its terminal takes no more input")
  }
}

// Reads what the console has printed, without waiting. Returns false if there was nothing.
fn TerminalStation.poll_console(edit self) -> Bool {
  claim Net.read_some.calls.size == 1
  claim last Net.read_some(from, bytes, most) returned reading
    and from == @terminal
    and most > 0
    and @listener.printed == old @listener.printed + bytes
    and (result or reading == :ok(0) or not @pending.is_empty())
    and (result or reading is not :ok(_) or reading == :ok(0))

  var output = List<u8>()
  reading = Net.read_some(@terminal, edit output, chunk_bytes)
  @hear(output)
  if reading is :closed | :broken { @lose_console("it closed its terminal") }
  not output.is_empty()
}

fn TerminalStation.hear(edit self, output: [u8]) {
  claim @listener.printed == old @listener.printed + output

  @output_size += output.size
  replies = @listener.feed(output)
  for at, reply in replies {
    invariant replies_among(@pending) == replies_among(old @pending) + replies[..at]

    @pending.push(:reply(reply))
  }
}

fn TerminalStation.take_input(edit self, take input: Stdin.read) {
  news = @news.events_from(input)
  proof station.replies_join(@pending, news)
  @pending.append(news)
}

fn TerminalStation.take_signal(edit self, signal: StopSignals.next) {
  :received(kind) = signal else return
  @stop_signal = kind
  @pending.push(:stop)
}

// The last read found nothing, unless the console keeps printing. A terminal holds about 20 KB, and
// a read of a full one takes 4 KB.
spec fn leaves_nothing_unread(terminal: net.ConnId) -> Bool {
  last Net.read_some(from, _, most) returned reading
    and from == terminal
    and most > 0
    and (reading is not :ok(_) or reading == :ok(0) or Net.read_some.calls.size >= 256)
}

// Reads all that's waiting, since a read of a terminal only takes one line of news, or 4 KB of
// output. A source that never pauses is left once it has given as much as could have been there.
fn TerminalStation.catch_up(edit self) {
  claim leaves_nothing_unread(@terminal)

  // Such a feed then gets what an ordinary pipe holds, or no look would be fresh enough to act on.
  var news_left = if @is_flooded { chunk_bytes } else { @news.capacity }
  var console_reads = 0
  loop {
    invariant Net.read_some.calls.size == console_reads

    @caught_up_at = @clock.now()
    input = news_feed.poll_input(@news.is_open and news_left > 0)
    size = if input is :ok(bytes) { bytes.size } else { 0 }
    @take_input(input)
    if size > 0 {
      news_left -= max(size, least_news_read)
    } else {
      console_reads += 1
      if not @poll_console() or console_reads >= most_console_reads { break }
    }
  }

  @is_flooded = news_left <= 0
  @take_signal(StopSignals.next(0s))
}

// A console that filled its terminal during a delay has been stuck in a write, through no fault of
// its own. It gets up to a second to print the rest.
fn TerminalStation.await_held_output(edit self) {
  claim Net.read_some never called or leaves_nothing_unread(@terminal)

  for _ in 0..20 {
    if replace(edit @output_size, 0) < full_read_bytes { return }
    _ = tasks.sleep(50ms)
    @catch_up()
  }
}

fn TerminalStation.wait(edit self, limit: Duration) {
  // All that's read is given to the listener, in order.
  claim Net.read.calls.size == 1 and Net.read_some never called
  claim last Net.read(from, bytes, _) returned _
    and from == @terminal
    and @listener.printed == old @listener.printed + bytes

  terminal = @terminal
  console = @console.id()
  var output = List<u8>()
  is_news_open = @news.is_open
  had_lost_log = @has_lost_log
  (_, input, signal, _, _, _) = tasks.race(
    () => Net.read(terminal, edit output, chunk_bytes),
    () => news_feed.wait_for_input(is_news_open),
    () => StopSignals.next(forever),
    () => if had_lost_log { _ = tasks.sleep(forever) } else { logbook.wait_for_failure() },
    () => Exec.wait_without_reaping(console),
    () => tasks.sleep(limit),
  )

  @take_signal(signal)

  // A night that nobody can account for is stopped, but as gently as a signal would stop it.
  if not had_lost_log and Logbook.failure() is not none {
    @has_lost_log = true
    @pending.push(:stop)
  }

  @take_input(input)
  @hear(output)
}

pub TerminalStation is Station {
  fn now(self) -> Moment { @clock.now() }

  fn type_command(edit self, command: protocol.Command) {
    @listener.forget_remark()
    @send("{command.line()}\r")
  }

  fn is_quiet(edit self) -> Bool {
    // It's only quiet if a read has just found nothing, no line is unfinished, and the driver has
    // been given every reply. So the driver knows of any readout that the console has announced.
    claim if result {
      last Net.read_some(from, _, most) returned :ok(0)
        and from == @terminal
        and most > 0
        and unfinished_line(@listener.printed).is_empty()
        and @delivered == @listener.replies
        and (is_readout_open(@delivered) or not shows_readout(@listener.printed))
    }

    not @poll_console() and @pending.is_empty() and not @listener.is_mid_line()
  }

  fn press_interrupt(edit self) { @send([exec.TerminalModes {}.character(:intr)]) }

  fn last_remark(self) -> Text? { @listener.last_remark }

  fn next_events(edit self, until: Moment) -> Station.next_events {
    // It holds no reply back, and makes none up.
    claim result is :ok(events) and @delivered == old @delivered + replies_among(events)
    claim every frame: Int {
      @delivered.has(:saved(frame)) == shows_saved(@listener.printed, frame)
    }

    claim leaves_nothing_unread(@terminal)

    previous_look = @caught_up_at
    @wait(if @pending.is_empty() { min(@clock.real_time_until(until), longest_wait) } else { 0s })
    has_exited = Exec.has_ended(@console)
    @catch_up()
    if (@caught_up_at - previous_look) / @clock.speed > longest_wait * 2 { @await_held_output() }
    @output_size = 0

    // A process that the console left behind may keep its terminal open. Either way, its last words
    // come first.
    if has_exited { @lose_console("it exited") }
    @delivered = proof_only(@delivered + replies_among(@pending))
    :ok(replace(edit @pending, []))
  }

  fn looked_at(self) -> Moment { @caught_up_at }

  fn add_to_record(edit self, at: Moment, entry: Entry) -> Station.add_to_record {
    claim if result is :kept { io.Appender.add returned _ and io.Appender.sync returned _ }
    claim before io.Appender.add(_, data) {
      last Entry.line(entry, at) returned line and data == line.bytes
    }

    claim before io.Appender.sync(_) { io.Appender.add returned _ }

    edit file = @record else panic("a record is only kept if there's a file for it")
    file.add(entry.line(at)) catch e { return :failed("{e}") }
    file.sync() catch e { return :failed("{e}") }
    :kept
  }

  fn log(self, line: Str) { Logbook.add(printf.replace_control_chars(line)) }
}
