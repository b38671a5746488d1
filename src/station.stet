// All that the driver can see and do.
import ./night { News }
import ./protocol { Command, Reply }
import ./record { Entry }

pub type Event =
  | reply(Reply)
  | console_lost(reason: Text)
  | news(News)
  | bad_news(reason: Text)
  | end_of_news
  | stop

pub spec fn replies_among(events: [Event]) -> [Reply] {
  last = events.last() else return []
  replies_among(events[..events.size - 1]) + if last is :reply(reply) { [reply] } else { [] }
}

pub proof fn replies_join(first: [Event], second: [Event]) {
  claim replies_among(first + second) == replies_among(first) + replies_among(second)
}

pub proof fn replies_so_far(events: [Event], at: Int) {
  require 0 <= at < events.size
  claim replies_among(events[..at + 1])
    == replies_among(events[..at]) + if events[at] is :reply(reply) { [reply] } else { [] }
  claim replies_among(events[..at + 1]).is_prefix_of(replies_among(events))
}

pub port Station {
  // The sky's time, which never goes backward.
  now() -> Moment
  type_command(command: Command)

  // Looks at the terminal afresh, and says whether the driver has been given all that the console
  // has printed.
  is_quiet() -> Bool
  press_interrupt()

  // The last line that meant nothing, of those that the console has printed since the last command.
  last_remark() -> Text?

  // Returns all that has happened since the last call. If nothing has, it first waits for
  // something, or for the sky's time to reach `until`. It may return sooner, with nothing.
  next_events(until: Moment) within forever -> List<Event>

  // The time up to which next_events has returned everything. A delay may have come since.
  looked_at() -> Moment

  // Adds a line to the night's record. Once it's kept, it's safe from a power cut.
  add_to_record(at: Moment, entry: Entry) keeps within forever -> kept | failed(reason: Text)

  // Adds a line to the night's log, without waiting for anyone to read it.
  log(line: Str)
}
