// How the record's lines are written as JSON, and read back.
part of record

type FirstLine = night(Opening)

FirstLine is Json {
  is_saved = true
  tag = :member("event")
}

Opening is Json { is_rehearsal as "rehearsal" }
Exposure is Json { shutter as "seconds" }

data Line { at: Moment, entry: format.Flat<Spelling> }

Line is Json { is_saved = true }

// An Entry as the file spells it, with one "event" for frames and news alike. JSON can't share a
// tag between a variant and another inside it, so the kinds of news have to be listed here.
type Spelling = expose(Exposure) | saved(Saved) | clouds | clear | urgent(Target) | cancel(Cancel)

Spelling is Json { tag = :member("event") }

pub fn Opening.line(self) -> Text { "{json.encode(FirstLine.night(self))}\n" }

pub fn Entry.line(self, at: Moment) -> Text {
  spelling: Spelling = match self {
    :expose(exposure) => :expose(exposure)
    :saved(saved) => :saved(saved)
    :news(:clouds) => :clouds
    :news(:clear) => :clear
    :news(:urgent(target)) => :urgent(target)
    :news(:cancel(cancel)) => :cancel(cancel)
  }

  "{json.encode(Line { at, entry: format.Flat(spelling) })}\n"
}

fn read_opening(line: [u8]) -> Opening {
  :night(opening) = decode<FirstLine>(line, number: 1)
  opening
}

fn read_entry(line: [u8], number: Int) -> (Moment, Entry) {
  Line { at, entry: spelling } = decode<Line>(line, number)
  entry: Entry = match take spelling.value {
    :expose(exposure) => :expose(exposure)
    :saved(saved) => :saved(saved)
    :clouds => :news(:clouds)
    :clear => :news(:clear)
    :urgent(target) => :news(:urgent(target))
    :cancel(cancel) => :news(:cancel(cancel))
  }

  (at, entry)
}

fn decode<T: Json + Owned>(line: [u8], number: Int) -> T {
  json.decode_strict<T>(line, accepts_non_finite: false) catch e {
    fail Damage { line: number, reason: "{e}" }
  }
}
