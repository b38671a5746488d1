// Nights and targets for the other tests.
import format
import ./night { Bulletin, Cancel, Name, News, Positive, ShutterTime, Target, Telescope }
import ./record { Entry, Opening, Saved }
import ./timing { Timing }

// 2027-01-07 at 19:00 UTC.
pub const dusk = Moment.from_seconds(1_799_348_400)

// A slew takes 10 s and 1 s for each 2 degrees, and a readout takes 30 s.
pub const ten_hours = Timing { dusk, dawn: dusk + 10h, telescope: Telescope {} }

// `from` and `until` count from dusk.
pub fn target(
  name: Name,
  exposures: Positive = 1,
  shutter: ShutterTime = 10m,
  priority: Positive = 1,
  from: Duration = 0s,
  until: Duration = 10h,
  ra: F64 = 0.0,
) -> Target {
  Target {
    name,
    ra,
    dec: 0.0,
    from: dusk + from,
    until: dusk + until,
    priority,
    exposures,
    shutter,
  }
}

pub fn cancel(name: Name) -> News { :cancel(Cancel { name }) }

// Each piece of news has its time since dusk.
pub fn bulletins_of(news: [(Duration, News)]) -> List<Bulletin> {
  news.map(((after, what)) => Bulletin { at: dusk + after, news: format.Flat(what) })
}

// A rehearsal's record with this news, after which each of these targets was taken and saved.
pub fn record_of(news: [(Duration, News)] = [], saved: [Target] = []) -> Text {
  var source = Opening { dusk, is_rehearsal: true }.line()
  for (after, what) in news { source.add(Entry.news(what).line(dusk + after)) }
  for at, taken in saved {
    source.add(record.exposure_of(taken, at + 1).line(dusk))
    source.add(Entry.saved(Saved { frame: at + 1 }).line(dusk))
  }

  source
}

pub type Minutes = Int where 0 <= it <= 240
pub type Few = Int where 1 <= it <= 6
pub type Degrees = Int where 0 <= it < 360

// A generated target, whose window is likely to overlap others. It may open before dusk.
pub data Sketch {
  opens: Minutes,
  lasts: Minutes,
  priority: Few,
  exposures: Few,
  size: Few,
  ra: Degrees,
}

pub fn Sketch.named(self, name: Name) -> Target {
  from = 1m * @opens - 30m
  target(name, @exposures, 5m * @size, @priority, from, from + 1m * (@lasts + 1), F64(@ra))
}
