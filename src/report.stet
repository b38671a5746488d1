// The text that the program prints.
import time
import unicode
import ./night { Target }
import ./planner { Visit }
import ./timing { Timing }

// The time of day in UTC, as in 19:04:30.
pub fn clock(moment: Moment) -> Text {
  of_day = time.time_of_day(moment)
  "{of_day.hour.zero_pad(2)}:{of_day.minute.zero_pad(2)}:{of_day.second.zero_pad(2)}"
}

pub fn plan(timing: Timing, targets: [Target], visits: [Visit]) -> Text {
  var rows: List<List<Text>> = [["start", "end", "target", "exposures"]]
  var planned = Map<Text, Int>()
  for visit in visits {
    name = visit.target.name
    exposures = "{visit.count} x {visit.target.shutter}"
    rows.push([clock(visit.start), clock(visit.end(timing)), name, exposures])
    planned.get_or_insert(name, 0) += visit.count
  }

  var text = unicode.format_table(rows, [])
  for target in targets {
    missing = target.exposures - (planned.get(target.name) else 0)
    if missing > 0 {
      text.add("no room for {missing} of {target.exposures}: {target.name}\n")
    }
  }

  text
}
