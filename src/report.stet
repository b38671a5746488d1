// The text that the program prints.
import time
import unicode
import ./ledger { Activity, Ledger }
import ./night { News, Target }
import ./planner { Visit }
import ./record { Frame }
import ./timing { Timing }

// The time of day in UTC, as in 19:04:30.
pub fn clock(moment: Moment) -> Text {
  of_day = time.time_of_day(moment)
  "{of_day.hour.zero_pad(2)}:{of_day.minute.zero_pad(2)}:{of_day.second.zero_pad(2)}"
}

// A length of time to the nearest second, as in 1:04:30.
pub fn span(time: Duration) -> Text {
  seconds = (time + 500ms).seconds()
  "{seconds / 3600}:{(seconds / 60 % 60).zero_pad(2)}:{(seconds % 60).zero_pad(2)}"
}

pub fn news(taken: News) -> Text {
  match taken {
    :clouds => "clouds have come"
    :clear => "the sky is clear"
    :urgent(target) => "urgent request for {target.name}"
    :cancel(cancel) => "canceled {cancel.name}"
  }
}

pub fn ignored(refused: News) -> Text {
  match refused {
    :urgent(target) => "ignored a second target named {target.name}"
    :cancel(cancel) => "ignored a cancel for {cancel.name}"
    :clouds | :clear => panic("the roster refuses no weather")
  }
}

// `discarded` is the part of the time spent exposing that gave no confirmed image.
pub fn summary(
  results: [(Target, Int)],
  canceled: Set<Text>,
  ledger: Ledger,
  discarded: Duration,
) -> Text {
  var counts: List<List<Text>> = [["target", "confirmed"]]
  for (target, confirmed) in results {
    remark = if canceled.has(target.name) { " (canceled)" } else { "" }
    counts.push([target.name, "{confirmed} of {target.exposures}{remark}"])
  }

  var times = List<List<Text>>()
  for activity in Activity.all {
    var row: List<Text> = [activity.label, span(ledger.spent(activity))]
    if activity is :exposing and discarded > 0s { row.push("({span(discarded)} discarded)") }
    times.push(row)
  }

  times.push(["total", span(ledger.through - ledger.began)])
  "\n{unicode.format_table(counts, [])}\n{unicode.format_table(times, [:left, :right])}"
}

// `results` has each target with the exposures that it already has.
pub fn plan(timing: Timing, results: [(Target, Int)], visits: [Visit]) -> Text {
  var rows: List<List<Text>> = [["start", "end", "target", "exposures"]]
  var planned = Map<Text, Int>()
  for visit in visits {
    name = visit.target.name
    exposures = "{visit.count} x {visit.target.shutter}"
    rows.push([clock(visit.start), clock(visit.end(timing)), name, exposures])
    planned.get_or_insert(name, 0) += visit.count
  }

  var text = unicode.format_table(rows, [])
  for (target, confirmed) in results {
    missing = target.exposures - confirmed - (planned.get(target.name) else 0)
    if missing > 0 {
      text.add("no room for {missing} of {target.exposures}: {target.name}\n")
    }
  }

  text
}

pub fn frames(recorded: [Frame]) -> Text {
  var rows: List<List<Text>> = [["frame", "start", "target", "shutter", "result"]]
  for frame in recorded {
    exposure = frame.exposure
    outcome = if frame.is_saved { "saved" } else { "unconfirmed" }
    rows.push([
      "{exposure.frame}",
      clock(frame.start),
      exposure.name,
      "{exposure.shutter}",
      outcome,
    ])
  }

  unicode.format_table(rows, [])
}
