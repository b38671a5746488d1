// What the news does to the night, whether it's in the file, live or recorded.
import format
import ./mock_station { MockStation }
import ./night { Bulletin }
import ./samples { Few, Sketch, bulletins_of, cancel, dusk, record_of, target, ten_hours }

with Station = MockStation.new()

// The mock checks that no news is waiting at each command, and at each key.
test "however thick the news is and whatever holds the driver up, it acts on all of it" (
  stories: [(Pause, Story)],
  disk_delays: [Pause],
  stalls: [Pause],
) {
  Station.disk_delays = disk_delays.map(pause => 250ms * pause)
  Station.stalls = stalls.map(pause => 2s * pause)
  news = news_of(stories.map(((pause, story)) => (Gap(pause), story)))
  live = news.map(((after, what)) => (45s + after / 4, what))
  summary = observe([target("a", exposures: 3)], live: live, record: new_record)
  expect summary.counts().sum() == Station.saved.size
}

// --- The newest weather holds ---

test "weather that hasn't changed isn't news" {
  _ = observe([target("a")], [(10s, :clear), (100s, :clear)])
  expect not has_logged("clear") and not has_logged("finishing")
}

test "clouds that come while the driver is held up start nothing" {
  Station.stalls = [0s, 0s, 0s, 1m]  // The fourth line confirms the first exposure, at 670 s.
  summary = observe([target("a", exposures: 2)], live: [(700s, :clouds)])
  expect summary.counts() == [1] and Station.type_command.calls.size == 2
}

test "the file's old weather doesn't undo live clouds, when the run starts late" {
  Station.time = dusk + 2h
  summary = observe([target("a")], [(30m, :clouds), (1h, :clear)], live: [(2h, :clouds)])
  expect summary.counts() == [0] and Station.type_command never called
}

// The run starts just as story number `first` comes. From there on, each may be live or filed.
fn observe_from(first: Few, stories: [(Gap, Story, Bool)]) -> Summary {
  var filed = List<(Duration, News)>(), live = List<(Duration, News)>()
  for at, (after, news) in news_of(stories.map(((gap, story, _)) => (gap, story))) {
    time = after + 1ms * at  // No two come together, so the sky is never in doubt.
    if at < first { Station.time = dusk + time }
    if at + 1 >= first and stories[at].2 {
      live.push((time, news))
    } else {
      filed.push((time, news))
    }
  }

  observe([target("a", exposures: 12, shutter: 5m)], filed, live)
}

test "the newest weather holds, wherever it came from and whenever the run began" (
  first: Few,
  stories: [(Gap, Story, Bool)],
) {
  summary = observe_from(first, stories)
  expect summary.ledger.spent(:clouded) == (Station.spent.get(:clouded) else 0s)
}

test "nothing starts under clouds, though news from both places piles up during a delay" (
  first: Few,
  stories: [(Gap, Story, Bool)],
  stalls: [Stall],
) {
  Station.stalls = stalls.map(minutes => 1m * minutes)
  summary = observe_from(first, stories)  // The mock checks the sky at each exposure.
  expect summary.counts()[0] == Station.saved.count(name => name == "a")
}

test "the newest weather holds after a restart, wherever it came from, and clouds win a tie" {
  (clear_at, taken) = each((29m, 0), (30m, 0), (30m + 1us, 1))
  (clouds, clear) = ([(30m, News.clouds)], [(clear_at, News.clear)])
  Station.time = dusk + 1h
  in_order = if clear_at > 30m { clouds[..] + clear } else { clear[..] + clouds }
  summary = match each(0..3) {
    0 => observe([target("a")], clouds, record: record_of(clear))
    1 => observe([target("a")], clear, record: record_of(clouds))
    else => observe([target("a")], record: record_of(in_order))
  }

  expect summary.counts() == [taken]
}

test "recorded clouds hold at once though the clock was set back, and the file's news still comes" {
  _ = observe([target("a")], [(3h, :clear)], record: record_of([(2h, :clouds)]))
  expect Station.lines[1] == "19:00:00  clouds have come" and Station.typed_at[0] == dusk + 3h
}

fn weather_of(reports: [(Few, Bool)]) -> List<(Duration, News)> {
  reports.map(((at, is_cloudy)) => (10m * at, if is_cloudy { News.clouds } else { News.clear }))
}

test "whatever the recorded times are, the sky is the last line's, unless the file's is newer" (
  recorded: [(Few, Bool)],
  filed: [(Few, Bool)],
  start: Few,
) {
  due = filed.filter(((at, _)) => at <= start)
  Station.time = dusk + 10m * start
  tonight = night_of([], bulletins_of(weather_of(due)))
  var driver = Driver.new(tonight, ten_hours, Station.open_record(record_of(weather_of(recorded))))
  expect driver.drive() == :finished

  contenders = due[..] + recorded.last_items(1)
  newest = contenders.map(((at, _)) => at).max()
  expect driver.is_cloudy == contenders.any(((at, is_cloudy)) => is_cloudy and at == newest)
}

test "the file's clouds still overrule a live clear sky after a crash, if a delay hid which is newer" {
  Station.disk_delays = [10m]  // That's for the live clouds.
  Station.crash_at = dusk + each(5m, 1h)
  filed = [(3m, News.clouds)]
  _ = observe([target("a")], filed, live: [(10s, :clouds), (2m, :clear)], record: new_record)
  Station.restart(1m)
  expect observe([target("a")], filed, record: Station.record_file).counts() == [0]
}

test "weather reports that came together keep their order after a restart" {
  Station.crash_at = dusk + 20s
  _ = observe([target("a")], live: [(10s, :clouds), (10s, :clear)], record: new_record)
  Station.restart(1m)
  expect observe([target("a")], record: Station.record_file).counts() == [1]
}

// --- Urgent requests ---

test "an urgent request during a slew is served before anything is exposed" {
  _ = observe([target("a")], [(10s, :urgent(target("burst", ra: 9.0)))])
  expect Station.saved == ["burst", "a"] and Station.keys == 0
}

test "a request that's repeated is only served once" {
  burst = News.urgent(target("burst"))
  expect observe([], [(1m, burst), (1h, burst)]).counts() == [1]
  expect has_logged("ignored a second target named burst")
}

test "an urgent request is credited with its frames, whenever and however it comes again" {
  burst = target("burst", exposures: 2)
  news = [(1h, News.urgent(burst))]
  summary = match each(0..3) {
    0 => observe([], record: record_of(news, saved: [burst]))
    1 => observe([], news, record: record_of(saved: [burst]))
    else => observe([], live: news, record: record_of(saved: [burst]))
  }

  expect summary.counts() == [2] and Station.saved == ["burst"]
}

test "a target that the file now lists takes the place of a recorded request with its name" {
  burst = target("burst")
  earlier = record_of([(0s, :urgent(burst))], saved: [burst])
  expect observe([target("burst", ra: 9.0)], record: earlier).counts() == [1]
  expect has_logged("ignored a second target named burst") and Station.saved == ["burst"]
}

// --- Cancels ---

test "a canceled target is left out of the plan, whether it's listed or urgent" {
  later = target("b", from: 1h)
  is_listed = each(false, true)
  request = if is_listed { [] } else { [(20m, News.urgent(later))][..] }
  (filed, live) = sent(request + [(30m, cancel("b"))], is_live: each(false, true))
  summary = observe(if is_listed { [target("a"), later][..] } else { [target("a")] }, filed, live)
  expect Station.lines.last_items(2)
    == ["19:30:00  canceled b", "19:30:00  plan: nothing more to observe"]
  expect summary.text().contains("a       1 of 1\nb       0 of 1 (canceled)\n")
}

test "a move toward a canceled target is finished, and nothing is exposed there" {
  summary = observe([target("a")], [(10s, cancel("a"))])
  expect summary.ledger.spent(:moving) == 40s and Station.typed_at.size == 1 and Station.keys == 0
}

test "a complete target can be canceled, and keeps its exposures and its name" {
  summary = observe([target("a")], [(1h, cancel("a")), (2h, :urgent(target("a", ra: 9.0)))])
  expect has_logged("20:00:00  canceled a") and has_logged("ignored a second target named a")
  expect summary.text().contains("a       1 of 1 (canceled)\n") and Station.saved == ["a"]
}

test "a cancel that's too early or is repeated changes nothing, and isn't recorded" {
  burst = News.urgent(target("burst"))
  live = [(10s, cancel("burst")), (100s, cancel("b")), (200s, cancel("b")), (1h, burst)]
  summary = observe([target("a"), target("b", from: 2h)], live: live, record: new_record)
  expect has_logged("19:00:10  ignored a cancel for burst")
  expect has_logged("19:03:20  ignored a cancel for b")
  expect recorded_events().filter(event => event.ends_with("cancel")) == ["19:01:40 cancel"]
  expect summary.counts() == [1, 0, 1] and summary.canceled.keys() == ["b"]
}

test "a live cancel that comes before the file's request is ignored" {
  _ = observe([], [(1h, :urgent(target("burst")))], live: [(1h - 1us, cancel("burst"))])
  expect has_logged("ignored a cancel for burst") and Station.saved == ["burst"]
}

test "a live cancel of the file's request holds, though both came during a delay" {
  Station.stalls = [10m]
  filed = [(1m, News.urgent(target("burst"))), (2m, News.clouds)]
  summary = observe([target("a")], filed, live: [(90s, :clear), (3m, cancel("burst"))])
  expect summary.canceled.keys() == ["burst"] and not has_logged("ignored")
  expect Station.type_command never called  // The file's clouds still have the last word.
}

test "a target is canceled just if its cancel came once it was known, and nothing starts after that" (
  sketches: [Sketch],
  stories: [(Gap, Story)],
  is_live: Bool,
) {
  Station.hears_news_all_night = true
  targets = targets_of(sketches) + [target("a", exposures: 12, shutter: 5m)]
  news = news_of(stories).filter(((after, _)) => after < 10h)
  (filed, live) = sent(news, is_live)
  summary = observe(targets, filed, live)
  var known = Set.of(targets.map(listed => Text(listed.name))), canceled = Set<Text>()
  for (after, what) in news {
    if what is :urgent(asked) { _ = known.add(asked.name) }
    if what is :cancel(named) and known.has(named.name) {
      _ = canceled.add(named.name)
      expect Station.starts_of(named.name).all(start => start <= dusk + after)
    }
  }

  expect summary.canceled == canceled
}

// --- Cancels hold when carrying on ---

test "a recorded cancel holds, though the file's request is now later or the clock was set back" {
  Station.time = dusk + each(0s, 90m, 3h)
  filed = [(each(30m, 1h, 2h), News.urgent(target("burst")))]
  summary = observe([], filed, record: record_of([(1h, cancel("burst"))]))
  expect summary.canceled.keys() == ["burst"] and Station.type_command never called
  expect not has_logged("ignored")
}

test "a recorded cancel holds, though the clock was set back since the recorded request" {
  earlier = record_of([(2h, :urgent(target("burst"))), (1h, cancel("burst"))])
  expect observe([], record: earlier).canceled.has("burst") and Station.typed_at.is_empty()
}

test "a recorded cancel for a target that the file no longer has is logged, and gives no row" {
  filed = [(-1m, cancel("dropped"))]  // That one came too early.
  summary = observe([target("a")], filed, record: record_of([(0s, cancel("dropped"))]))
  expect Station.lines[1..3]
    == ["19:00:00  ignored a cancel for dropped", "19:00:00  canceled dropped"]
  expect summary.counts() == [1]
}

test "the file's cancel holds in a rehearsal that carries on from the record's last line" {
  (targets, filed) = ([target("a", 3)], [(100s, cancel("a"))])
  _ = observe(targets, filed, record: new_record)
  Station.restart(0s)
  Station.time = Station.recorded().resumes_at(dusk)
  _ = observe(targets, filed, record: Station.record_file)
  expect Station.lines == [
    "19:01:40  carrying on from frame 2",
    "19:01:40  canceled a",
    "19:01:40  plan: nothing more to observe",
  ]

  expect recorded_events() == ["19:00:40 expose", "19:01:40 cancel"]
}

test "the file's cancel of a live request holds after a crash, though a delay hid their order" {
  Station.disk_delays = [10m]  // That's for the live clouds.
  Station.crash_at = dusk + 20m
  filed = [(3m, cancel("burst"))]
  live = [(10s, News.clouds), (1m, News.clear), (2m, News.urgent(target("burst")))]
  first = observe([], filed, live[..] + [(1h, News.clear)], record: new_record)
  expect first.canceled.has("burst")
  Station.restart(1m)
  second = observe([], filed, record: Station.record_file)
  expect second.canceled.has("burst") and Station.typed_at.is_empty()
}

// One of three names is listed, requested or canceled, in the file or live.
type Mention = listed | requested(is_live: Bool) | canceled(is_live: Bool)
type Third = Int where 0 <= it < 3

// The mock checks that nothing is typed for a name that any run has logged as canceled.
test "however the file is rewritten between runs, a name that was canceled stays so" (
  first: [(Third, Mention)],
  later: [[(Third, Mention)]],
) {
  for mentions in [first][..] + later.first_items(3) {
    Station.restart(1m)
    var targets = List<Target>(), news = List<Bulletin>(), filed_names = Set<Text>()
    for at, (number, mention) in mentions.first_items(8) {
      wanted = target("t{number}", shutter: 1m, ra: F64(Station.time.seconds() % 360))
      (what, is_live) = match mention {
        :listed => {
          if filed_names.add(wanted.name) { targets.push(wanted) }
          continue
        }
        :requested(is_live) => (News.urgent(wanted), is_live)
        :canceled(is_live) => (cancel(wanted.name), is_live)
      }

      bulletin = Bulletin { at: Station.time + 1m * (at + 1), news: format.Flat(what) }
      if is_live {
        Station.live_news.push(bulletin)
      } else if what is :cancel(_) or filed_names.add(wanted.name) {
        news.push(bulletin)
      }
    }

    tonight = night_of(targets, news)
    summary = run(tonight, ten_hours, Station.open_record(Station.record_file))
    expect summary.canceled == Set.of(Station.canceled)
  }
}
