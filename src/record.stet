// The record of a night, and what its lines say has happened.
part record_format

import format
import json { Json }
import ./night {
  Bulletin, Cancel, Declination, Name, News, Positive, RightAscension, ShutterTime, Target,
}

pub data Opening { dusk: Moment, is_rehearsal: Bool }

pub data Exposure {
  frame: Positive,
  name: Name,
  ra: RightAscension,
  dec: Declination,
  shutter: ShutterTime,
}

pub data Saved { frame: Int }

// What any line but the first says.
pub type Entry = expose(Exposure) | saved(Saved) | news(News)

pub data Frame { exposure: Exposure, start: Moment, is_saved: Bool }

pub type Record {
  pub readonly opening: Opening? = none,  // It's none until the record has been begun.
  pub readonly frames: List<Frame> = [],
  pub readonly news: List<Bulletin> = [],
  latest: Moment? = none,
  saved: Map<Text, List<Exposure>> = Map(),  // by the target's name
}
  // No number is there twice.
  claim every i in 0..@frames.size, j in 0..i {
    @frames[j].exposure.frame < @frames[i].exposure.frame
  }

  // The index has each saved frame once, and nothing else.
  claim every target: Target {
    (@saved.get(target.name) else []).count(exposure => has_settings_of(exposure, target))
      == @frames.count(frame => is_saved_for(frame, target))
  }

spec fn has_settings_of(exposure: Exposure, target: Target) -> Bool {
  exposure.ra == target.ra and exposure.dec == target.dec and exposure.shutter == target.shutter
}

spec fn is_saved_for(frame: Frame, target: Target) -> Bool {
  frame.is_saved and frame.exposure.name == target.name and has_settings_of(frame.exposure, target)
}

pub data Damage { line: Int, reason: Text }

Damage is Shown {
  fn text(self) -> Text { "line {@line}: {@reason}" }
}

// A run has to be able to count on from any frame that was read.
const highest_frame = 1 << 62

pub fn exposure_of(target: Target, frame: Positive) -> Entry {
  Target { name, ra, dec, shutter, .. } = target
  :expose(Exposure { frame, name, ra, dec, shutter })
}

pub fn Record.new() -> Record { Record {} }

// How many of a file's bytes are whole lines. The rest were cut short.
pub fn whole_size(source: [u8]) -> Size { source.find_last('\n').map(at => at + 1) else 0 }

pub fn parse(source: [u8]) -> Record {
  var record = Record.new(), number = 0
  if source.is_empty() { return record }
  size = whole_size(source)
  if size == 0 {
    fail Damage { line: 1, reason: "it isn't a whole night line" }
  }

  for line in source[..size - 1].split('\n') {
    number += 1
    if number == 1 {
      record.opening = read_opening(line)
    } else {
      (at, entry) = read_entry(line, number)
      record.add(entry, at, number)
    }
  }

  record
}

fn Record.add(edit self, take entry: Entry, at: Moment, number: Int) {
  match take entry {
    :expose(exposure) => @add_frame(exposure, at, number)
    :saved(saved) => @mark_saved(saved.frame, number)
    :news(news) => @news.push(Bulletin { at, news: format.Flat(news) })
  }

  @latest = max(at, @latest else at)
}

fn Record.add_frame(edit self, take exposure: Exposure, start: Moment, line: Int) {
  frame = exposure.frame
  if frame > highest_frame { fail Damage { line, reason: "frame {frame} is too high" } }
  if frame <= @last_frame() {
    fail Damage { line, reason: "frame {frame} isn't above frame {@last_frame()}" }
  }

  @frames.push(Frame { exposure, start, is_saved: false })
}

fn Record.mark_saved(edit self, frame: Int, line: Int) {
  if @frames.is_empty() or frame != @last_frame() {
    fail Damage { line, reason: "frame {frame} is saved, but isn't the latest" }
  }

  edit latest = @frames[@frames.size - 1]
  if latest.is_saved { fail Damage { line, reason: "frame {frame} is saved twice" } }
  latest.is_saved = true
  @saved.get_or_insert(latest.exposure.name, []).push(latest.exposure)
}

// It's 0 if there's none.
pub fn Record.last_frame(self) -> Int {
  claim every frame in @frames { frame.exposure.frame <= result }

  @frames.last()?.exposure.frame else 0
}

// Where a rehearsal's clock starts.
pub fn Record.resumes_at(self, dusk: Moment) -> Moment { max(dusk, @latest else dusk) }

// How many of the target's exposures the record already has.
pub fn Record.credit(self, target: Target) -> Int {
  claim result == min(@frames.count(frame => is_saved_for(frame, target)), target.exposures)

  named = @saved.get(target.name) else return 0
  matching = named.count(exposure => {
    exposure.ra == target.ra and exposure.dec == target.dec and exposure.shutter == target.shutter
  })

  min(matching, target.exposures)
}
