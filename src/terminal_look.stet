// One look at the console, the news and the signals. What it finds is added to `pending`. All the
// limits here are in real time, even in a rehearsal.
part of terminal_station

// A timer stands still while the machine is asleep, so the clock is read at least this often.
const longest_wait = 1s

// No wait is this long, so a look that comes this long after the last one was held up.
const longest_normal_gap = 2s

// How long a console that was stuck in a write gets to print the rest. It's given a pause at a
// time, so that the look can end as soon as it's done.
const held_output_wait = 1s
const held_output_pause = 50ms

// What one read takes from a terminal that's full. A console that has printed less wasn't stuck.
const full_read_bytes = 4095

// Enough reads to empty any terminal. The limit is for a console that prints without end.
const most_console_reads = 256

// A smaller read of news counts as this many bytes, so that a trickle doesn't take a million reads.
const least_news_read = 32

// Where one sweep of all that was waiting ended.
data Sweep {
  at: Moment,        // It found all that had happened by then.
  bytes_heard: Int,  // from the console, since the start
  is_flooded: Bool,  // It didn't come to the end of the news.
}

// Waits for something to happen, and then reads all that's waiting.
fn TerminalStation.look(edit self, until: Moment) {
  claim leaves_nothing_unread(@terminal)

  @wait(if @pending.is_empty() { min(@clock.real_time_until(until), longest_wait) } else { 0s })
  has_exited = Exec.has_ended(@console)
  previous = @last_sweep
  latest = @sweep(previous)
  was_held_up = (latest.at - previous.at) / @clock.speed > longest_normal_gap
  @last_sweep = if was_held_up { @await_held_output(previous, latest) } else { latest }

  // A process that the console left behind may keep its terminal open. Either way, its last words
  // come first.
  if has_exited { @lose_console("it exited") }
}

// Ends at the first output, news, signal or failure, or after `limit`.
fn TerminalStation.wait(edit self, limit: Duration) {
  // All that's read is given to the listener, in order.
  claim Net.read.calls.size == 1 and Net.read_some never called
  claim last Net.read(from, bytes, _) returned _
    and from == @terminal
    and @listener.printed == old @listener.printed + bytes

  terminal = @terminal
  console = @console.id()
  var output = List<u8>()
  is_news_open = @news.is_open
  had_lost_log = @has_lost_log
  (_, input, signal, _, _, _) = tasks.race(
    () => Net.read(terminal, edit output, console_read_bytes),
    () => news_feed.wait_for_input(is_news_open),
    () => StopSignals.next(forever),
    () => if had_lost_log { _ = tasks.sleep(forever) } else { logbook.wait_for_failure() },
    () => Exec.wait_without_reaping(console),
    () => tasks.sleep(limit),
  )

  @take_signal(signal)

  // A night that nobody can account for is stopped, but as gently as a signal would stop it.
  if not had_lost_log and Logbook.failure() is not none {
    @has_lost_log = true
    @pending.push(:stop)
  }

  @take_input(input)
  @hear(output)
}

// Reads all that's waiting, since a read of a terminal only takes one line of news, or 4 KB of
// output. A source that never pauses is left once it has given as much as could have been there.
fn TerminalStation.sweep(edit self, previous: Sweep) -> Sweep {
  claim leaves_nothing_unread(@terminal)

  // After a flood the news gets less, or no look would be fresh enough to act on.
  var news_left = if previous.is_flooded { news_feed.ordinary_pipe } else { @news.capacity }
  var console_reads = 0
  loop {
    invariant Net.read_some.calls.size == console_reads

    at = @clock.now()
    input = news_feed.poll_input(@news.is_open and news_left > 0)
    size = if input is :ok(bytes) { bytes.size } else { 0 }
    @take_input(input)
    if size > 0 {
      news_left -= max(size, least_news_read)
      continue
    }

    console_reads += 1
    if not @poll_console() or console_reads >= most_console_reads {
      @take_signal(StopSignals.next(0s))
      return Sweep { at, bytes_heard: @bytes_heard, is_flooded: news_left <= 0 }
    }
  }
}

// A console that filled its terminal during a delay has been stuck in a write, through no fault of
// its own. This sweeps again for as long as the last sweep found that much, and returns the last.
fn TerminalStation.await_held_output(edit self, before_delay: Sweep, after_delay: Sweep) -> Sweep {
  claim Net.read_some never called or leaves_nothing_unread(@terminal)

  var previous = before_delay, latest = after_delay
  for _ in 0..held_output_wait / held_output_pause {
    if latest.bytes_heard - previous.bytes_heard < full_read_bytes { break }
    _ = tasks.sleep(held_output_pause)
    previous = latest
    latest = @sweep(previous)
  }

  latest
}

// The last read found nothing, unless the console keeps printing. A terminal holds about 20 KB, and
// a read of a full one takes 4 KB.
spec fn leaves_nothing_unread(terminal: net.ConnId) -> Bool {
  last Net.read_some(from, _, most) returned reading
    and from == terminal
    and most > 0
    and (reading is not :ok(_) or reading == :ok(0) or Net.read_some.calls.size >= 256)
}
