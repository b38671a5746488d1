// News that comes on standard input during the night, one JSON object on each line.
import json
import streams
import system
import tasks
import ./night { News }
import ./station { Event, replies_among }

pub type NewsFeed {
  pub readonly is_open: Bool = true,
  pub readonly capacity: Int,  // the most bytes that can be waiting
  lines: streams.LineReader,
}

// The most that Linux lets a pipe hold, unless it's told otherwise. A terminal holds far less.
const largest_pipe = 1 << 20

// What a pipe holds if nobody has enlarged it.
pub const ordinary_pipe = 1 << 16

// The most that one read asks for.
const read_bytes = 1 << 16

pub fn NewsFeed.new() -> NewsFeed {
  file_size = if Stdin.stat_file() is :ok(file) { file.size } else { 0 }
  NewsFeed {
    capacity: max(file_size, largest_pipe),
    lines: streams.LineReader.new(system.no_limit),
  }
}

// One side of a race. Once the input has ended, it never wins.
pub fn wait_for_input(is_open: Bool) -> Stdin.read {
  if is_open { return Stdin.read(read_bytes) }
  _ = tasks.sleep(forever)
  :canceled
}

// Reads what's there, without waiting.
pub fn poll_input(is_open: Bool) -> Stdin.read {
  tasks.race(() => wait_for_input(is_open), () => tasks.sleep(0s)).0
}

pub fn NewsFeed.events_from(edit self, take input: Stdin.read) -> List<Event> {
  // Nothing on standard input can pass for the console's.
  claim replies_among(result).is_empty()

  var events = List<Event>(), bytes = List<u8>()
  match take input {
    :timed_out | :canceled => return events
    :ok(came) => bytes = came
    :closed => @is_open = false
    :failed(_) | :malformed => {
      @is_open = false
      return [:bad_news("standard input can't be read"), :end_of_news]
    }
  }

  while @lines.next_from_buffer(edit bytes, not @is_open) catch _ { panic("lines have no limit") } {
    if not @lines.line().trim().is_empty() { events.push(parse(@lines.line(), @lines.number)) }
  }

  if not @is_open { events.push(:end_of_news) }
  events
}

fn parse(line: [u8], number: Int) -> Event {
  news = json.decode_strict<News>(line, accepts_non_finite: false) catch e {
    return :bad_news("line {number}: {e}")
  }

  :news(news)
}
