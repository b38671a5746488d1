const m42 = `{"name": "M 42", "ra": 83.82, "dec": -5.39, "from": "2027-01-07T20:00:00Z", "until": "2027-01-08T02:00:00Z", "priority": 5, "exposures": 3, "seconds": 1.5}`

fn night_with(targets: Str) -> Text {
  `{"dusk": "2027-01-07T19:00:00Z", "dawn": "2027-01-08T05:00:00Z", "targets": [` + targets + "]}"
}

test "a night's file is read" {
  night = parse(night_with(m42))
  expect night.dawn - night.dusk == 10h
  expect night.telescope == Telescope { slew_rate: 2.0, settle: 10s, readout: 30s }
  expect night.targets.map(target => (target.name, target.shutter)) == [("M 42", 1.5s)]
}

test "a name that would press a key is refused" {
  key = each(`\u0003`, `\n`, `\r`, `\u001c`, `\u007f`)
  expect parse(night_with(m42.replace("M 42", "M{key}42"))) fails json.Error {
    path: "targets[0].name",
    ..,
  }
}

test "no control character can be in a name" {
  byte = u8(each(0..128))
  expect (Name.of("M{Char(byte)}42") is none) == (byte < ' ' or byte == 0x7f)
}

test "a name is 1 to 200 bytes" {
  size = each(0, 1, 200, 201)
  expect (Name.of("x".repeat(size)) is none) == (size is 0 | 201)
}

test "a value out of range, a backward window and a misspelled field are refused" {
  (good, bad) = each(
    ("83.82", "360"),
    ("-5.39", "-90.1"),
    (`"priority": 5`, `"priority": 0`),
    (`"exposures": 3`, `"exposures": 0`),
    ("1.5", "0"),
    ("2027-01-08T02", "2027-01-07T20"),
    ("2027-01-08T05", "2027-01-07T05"),
    ("seconds", "secs"),
  )

  expect parse(night_with(m42).replace(good, bad)) fails json.Error { .. }
}

test "two targets can't share a name" {
  expect parse(night_with("{m42}, {m42}")) fails RepeatedName { name: "M 42" }
}

fn night_with_news(news: Str) -> Text {
  night_with(m42).replace("]}", `], "news": [` + news + "]}")
}

test "news is read, and an urgent request needs a name of its own" {
  clouds = `{"at": "2027-01-07T21:00:00Z", "event": "clouds"}`
  urgent = `{"at": "2027-01-07T22:00:00Z", "event": "urgent", ` + m42[1..]
  night = parse(night_with_news("{clouds}, {urgent.replace("M 42", "GRB")}"))
  expect night.news[0] == Bulletin { at: night.dusk + 2h, news: format.Flat(News.clouds) }
  expect night.news[1].news.value is :urgent(target) and target.name == "GRB"
  expect parse(night_with_news(urgent)) fails RepeatedName { name: "M 42" }
}

test "the file's news can't pass for recorded" {
  cancel = `{"at": "2027-01-07T21:00:00Z", "event": "cancel", "name": "a", "is_recorded": true}`
  expect parse(night_with_news(cancel)) fails json.Error { .. }
}

test "a slew takes the short way round, and the longer axis sets its time" {
  from = Position { ra: 350.0, dec: 0.0 }
  expect Telescope {}.slew_time(from, Position { ra: 10.0, dec: 4.0 }) == 20s
  expect Telescope {}.slew_time(from, Position { ra: 10.0, dec: -60.0 }) == 40s
  expect Telescope {}.slew_time(none, from) == 100s
}
