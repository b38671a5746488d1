import ./samples { dusk }

const first = `{"event": "night", "dusk": "2027-01-07T19:00:00Z", "rehearsal": true}`
const clouds = `{"at": "2027-01-07T19:30:00Z", "event": "clouds"}`

fn expose(frame: Int) -> Text {
  `{"at": "2027-01-07T19:01:00Z", "event": "expose", "name": "a", "ra": 0, "dec": 0, `
    + "\"seconds\": 600, \"frame\": {frame}}"
}

fn saved(frame: Int) -> Text {
  `{"at": "2027-01-07T19:11:30Z", "event": "saved", "frame": ` + "{frame}}"
}

fn file_of(lines: [Text]) -> Text { lines.map(line => line + "\n").join("") }

fn Record.results(self) -> List<(Int, Bool)> {
  @frames.map(frame => (Int(frame.exposure.frame), frame.is_saved))
}

test "a record is read" {
  record = parse(file_of([first, expose(1), expose(7), clouds, saved(7)]))
  expect record.opening == Opening { dusk, is_rehearsal: true }
  expect record.results() == [(1, false), (7, true)] and record.last_frame() == 7
  expect record.news == [Bulletin { at: dusk + 30m, news: format.Flat(News.clouds) }]
}

test "a last line with no newline is ignored, unless it's the first" {
  source = file_of([first, expose(1), saved(1)])
  size = each(0..source.size)
  if 0 < size <= first.size {
    expect parse(source[..size]) fails Damage { line: 1, .. }
  } else {
    record = parse(source[..size])
    expect (record.opening is none) == (size == 0)
    expect record.results()
      == if size > first.size + expose(1).size + 1 { [(1, false)] } else { [] }
  }
}

fn damaged_line(source: Str) -> Int? {
  _ = parse(source) catch damage { return damage.line }
  none
}

test "damage is refused, with its place" {
  // In each, the last line is the bad one.
  damaged: List<List<Text>> = [
    [""],
    [clouds],
    [first.replace(`, "rehearsal": true`, "")],
    [first, first],
    [first, ""],
    [first, clouds[..20]],
    [first, `{"event": "clouds"}`],
    [first, clouds.replace("clouds", "rain")],
    [first, clouds.replace("}", `, "frame": 1}`)],
    [first, expose(1).replace(`"ra": 0`, `"ra": 360`)],
    [first, expose(0)],
    [first, expose(Int.max_value())],
    [first, expose(2), expose(2)],
    [first, expose(2), saved(2), expose(1)],
    [first, saved(0)],
    [first, expose(1), saved(2)],
    [first, expose(1), expose(2), saved(1)],
    [first, expose(1), saved(1), clouds, saved(1)],
  ]

  lines = damaged[each(0..damaged.size)]
  source = file_of(lines) + each("", "cut", "{clouds}\n")
  expect damaged_line(source) == lines.size
}
