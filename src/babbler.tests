// A console that begins each command, and from some time on prints the same things over and over.
import ./protocol { Command, Reply }
import ./record { Entry }
import ./samples { dusk }
import ./station { Event, Station }

pub shared type Babbler {
  pub babble: List<(Duration, Reply)> = [],  // Each reply comes that long after the one before.
  pub babbled_at: Moment = dusk,
  pub stop_at: Moment? = none,
  pub must_end_by: Moment = dusk + 10h,
  pub time: Moment = dusk,
  pub lines: List<Text> = [],
  answers: List<Reply> = [:prompt],
  is_reading_out: Bool = false,
}

pub fn Babbler.new() -> Babbler { Babbler {} }

fn Babbler.next_babble_at(self) -> Moment { @babbled_at + @babble[0].0 }

pub Babbler is Station {
  fn now(self) -> Moment { @time }
  fn looked_at(self) -> Moment { @time }

  fn type_command(edit self, command: Command) {
    @answers = match command {
      :slew(_) => [:tracking, :prompt]
      :expose(frame, _) => [:exposing(frame)]
    }
  }

  fn is_quiet(self) -> Bool { true }
  fn press_interrupt(self) { expect not @is_reading_out }
  fn last_remark(self) -> Text? { none }

  fn next_events(edit self, until: Moment) -> Station.next_events {
    var replies = replace(edit @answers, [])
    if replies.is_empty() {
      @time = max(@time, min(min(until, @next_babble_at()), @stop_at else until))
    }

    expect @time <= @must_end_by
    while @next_babble_at() <= @time {
      @babbled_at = @next_babble_at()
      next = @babble.remove(0)
      replies.push(next.1)
      @babble.push(next)
    }

    if replies.last_where(reply => reply is :readout | :prompt) is some(last) {
      @is_reading_out = last is :readout
    }

    var events = replies.map(reply => Event.reply(reply))
    if @stop_at is some(moment) and moment <= @time {
      @stop_at = none
      events.insert(0, :stop)
    }

    :ok(events)
  }

  fn add_to_record(self, _at: Moment, _entry: Entry) -> Station.add_to_record { :kept }
  fn log(edit self, line: Str) { @lines.push(line) }
}
