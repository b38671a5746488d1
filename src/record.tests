import ./samples { cancel, dusk, target }

const first = `{"event": "night", "dusk": "2027-01-07T19:00:00Z", "rehearsal": true}`
const clouds = `{"at": "2027-01-07T19:30:00Z", "event": "clouds"}`

fn expose(frame: Int) -> Text {
  `{"at": "2027-01-07T19:01:00Z", "event": "expose", "name": "a", "ra": 0, "dec": 0, `
    + "\"seconds\": 600, \"frame\": {frame}}"
}

fn saved(frame: Int) -> Text {
  `{"at": "2027-01-07T19:11:30Z", "event": "saved", "frame": ` + "{frame}}"
}

fn file_of(lines: [Text]) -> Text { lines.map(line => line + "\n").join("") }

fn Record.results(self) -> List<(Int, Bool)> {
  @frames.map(frame => (Int(frame.exposure.frame), frame.is_saved))
}

test "a record is read" {
  record = parse(file_of([first, expose(1), expose(7), clouds, saved(7)]))
  expect record.opening == Opening { dusk, is_rehearsal: true }
  expect record.results() == [(1, false), (7, true)] and record.last_frame() == 7
  expect record.news == [Bulletin { at: dusk + 30m, news: format.Flat(News.clouds) }]
}

test "a last line with no newline is ignored, unless it's the first" {
  source = file_of([first, expose(1), saved(1)])
  size = each(0..source.size)
  if 0 < size <= first.size {
    expect parse(source[..size]) fails Damage { line: 1, .. }
  } else {
    record = parse(source[..size])
    expect (record.opening is none) == (size == 0)
    expect record.results()
      == if size > first.size + expose(1).size + 1 { [(1, false)] } else { [] }
  }
}

fn damaged_line(source: Str) -> Int? {
  _ = parse(source) catch damage { return damage.line }
  none
}

test "damage is refused, with its place" {
  // In each, the last line is the bad one.
  damaged: List<List<Text>> = [
    [""],
    [clouds],
    [first.replace(`, "rehearsal": true`, "")],
    [first, first],
    [first, ""],
    [first, clouds[..20]],
    [first, `{"event": "clouds"}`],
    [first, clouds.replace("clouds", "rain")],
    [first, clouds.replace("clouds", "cancel")],
    [first, clouds.replace("}", `, "frame": 1}`)],
    [first, expose(1).replace(`"ra": 0`, `"ra": 360`)],
    [first, expose(0)],
    [first, expose(Int.max_value())],
    [first, expose(2), expose(2)],
    [first, expose(2), saved(2), expose(1)],
    [first, saved(0)],
    [first, expose(1), saved(2)],
    [first, expose(1), expose(2), saved(1)],
    [first, expose(1), saved(1), clouds, saved(1)],
  ]

  lines = damaged[each(0..damaged.size)]
  source = file_of(lines) + each("", "cut", "{clouds}\n")
  expect damaged_line(source) == lines.size
}

test "a saved frame counts for the target that it was taken of, up to what that asks for" {
  record = parse(file_of([first, expose(1), saved(1), expose(2), expose(3), saved(3)]))
  a = target("a", exposures: 5)
  expect record.credit(a) == 2 and record.credit(Target { ..a, exposures: 1 }) == 1
  expect record.credit(Target { ..a, ra: -0.0, priority: 9, from: dusk + 1h }) == 2
  corrected = [
    Target { ..a, name: "b" },
    Target { ..a, ra: 0.000001 },
    Target { ..a, dec: 0.000001 },
    Target { ..a, shutter: 10m + 1us },
  ]

  expect corrected.all(other => record.credit(other) == 0)
}

test "a rehearsal resumes at the latest time in any line, and never before dusk" {
  record = parse(file_of([first, clouds, expose(1)]))
  expect record.resumes_at(dusk) == dusk + 30m and record.resumes_at(dusk + 1h) == dusk + 1h
  expect parse(file_of([first])).resumes_at(dusk) == dusk
}

test "each line is written with the fields that README.md gives it" {
  entries = [
    exposure_of(target("a", ra: 10.5), 1),
    Entry.saved(Saved { frame: 1 }),
    Entry.news(:clear),
  ]
  lines = (entries[..] + [Entry.news(cancel("a"))]).map(entry => entry.line(dusk + 1us))
  expect Opening { dusk, is_rehearsal: false }.line() + lines.join("") == file_of([
    `{"event":"night","dusk":"2027-01-07T19:00:00.000Z","rehearsal":false}`,
    `{"event":"expose","at":"2027-01-07T19:00:00.000001Z","frame":1,"name":"a","ra":10.5,"dec":0,"seconds":600}`,
    `{"event":"saved","at":"2027-01-07T19:00:00.000001Z","frame":1}`,
    `{"event":"clear","at":"2027-01-07T19:00:00.000001Z"}`,
    `{"event":"cancel","at":"2027-01-07T19:00:00.000001Z","name":"a"}`,
  ])
}

test "whatever is written reads back the same" (opening: Opening, wanted: Target, at: Moment) {
  entries = [Entry.news(:urgent(wanted)), exposure_of(wanted, 1), Entry.saved(Saved { frame: 1 })]
  record = parse(opening.line() + entries.map(entry => entry.line(at)).join(""))
  expect record.opening == opening and record.credit(wanted) == 1 and record.frames[0].start == at
  expect record.news == [Bulletin { at, news: format.Flat(News.urgent(wanted)) }]
}
