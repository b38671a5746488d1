// What a scripter supplies: the night, its telescope, its targets and its news.
import format
import json { Json }
import time

// A name is typed into a terminal, where a control character would act as a key, and where a line
// has a limited length.
pub type Name = Text
  where 1 <= it.size <= 200 and is_typable(it),
    "has to be 1 to 200 bytes, with no control characters and no space at either end"

fn is_typable(name: Str) -> Bool {
  name == name.trim() and not name.char_list().any(char => char.is_unsafe_to_print())
}

pub type RightAscension = F64 where 0.0 <= it < 360.0, "has to be from 0 to below 360 degrees"
pub type Declination = F64 where -90.0 <= it <= 90.0, "has to be from -90 to 90 degrees"
pub type SlewRate = F64 where it > 0.0, "has to be above 0"
pub type Positive = Int where it >= 1
pub type ShutterTime = time.Seconds where it >= 1ms, "has to be at least 0.001"
pub type Overhead = time.Seconds where it >= 0s, "can't be negative"

pub data Position { ra: RightAscension, dec: Declination }

pub data Target {
  name: Name,
  ra: RightAscension,
  dec: Declination,
  from: Moment,
  until: Moment,
  priority: Positive,  // A higher number matters more.
  exposures: Positive,
  shutter: ShutterTime,
} where from < until, "\"from\" has to be before \"until\""

pub Target is Json { shutter as "seconds" }

pub fn Target.position(self) -> Position { Position { ra: @ra, dec: @dec } }

pub data Telescope { slew_rate: SlewRate = 2.0, settle: Overhead = 10s, readout: Overhead = 30s }

pub Telescope is Json {
  slew_rate as "degrees_per_second"
  settle as "settle_seconds"
  readout as "readout_seconds"
}

// Both axes turn at once, so the longer turn sets the time. From an unknown position, it allows for
// the longest.
pub fn Telescope.slew_time(self, from: Position?, to: Position) -> Duration {
  degrees = if from is some(start) {
    ra_turn = (start.ra - to.ra).abs()
    max(min(ra_turn, 360.0 - ra_turn), (start.dec - to.dec).abs())
  } else {
    180.0
  }

  @settle + (Duration.from_float_seconds(degrees / @slew_rate) else forever)
}

pub data Cancel { name: Name }

pub type News = clouds | clear | urgent(Target) | cancel(Cancel)

pub News is Json { tag = :member("event") }

pub fn News.is_weather(self) -> Bool { self is :clouds | :clear }

// Whether this is an urgent request for this very target.
pub spec fn News.asks_for(self, target: Target) -> Bool {
  self is :urgent(asked) and identical(asked, target)
}

// News that the file holds back until a set time, or that an earlier run took in and recorded.
pub data Bulletin { at: Moment, news: format.Flat<News> }

pub spec fn is_requested(bulletins: [Bulletin], target: Target) -> Bool {
  any bulletin in bulletins { bulletin.news.value.asks_for(target) }
}

pub data Night {
  dusk: Moment,
  dawn: Moment,
  telescope: Telescope = Telescope {},
  targets: List<Target>,
  news: List<Bulletin> = [],
} where dusk < dawn, "\"dusk\" has to be before \"dawn\""

Night is Json

pub data RepeatedName { name: Text }

RepeatedName is Shown {
  fn text(self) -> LogLine { "two targets are named {@name}" }
}

pub fn parse(source: [u8]) -> Night {
  night = json.decode_strict<Night>(source, accepts_non_finite: false)
  var names = Set<Text>()
  urgent = night.news.filter_map(bulletin => if bulletin.news.value is :urgent(target) {
    target
  } else {
    none
  })

  for target in night.targets + urgent {
    if not names.add(target.name) { fail RepeatedName { name: target.name } }
  }

  night
}
