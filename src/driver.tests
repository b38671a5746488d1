// Whole nights, and the helpers that the tests of the driver's parts share. Unless a test changes
// that, the first exposure begins 40 s after dusk, its readout at 640 s, and the next at 670 s.
import format
import ./mock_station { MockStation, Quirk }
import ./night { Bulletin }
import ./samples { Few, Sketch, bulletins_of, cancel, dusk, record_of, target, ten_hours }

with Station = MockStation.new()

// Runs a night of ten hours. Each piece of news has its time since dusk, and is either in the
// night's file or live. If a record is kept, `record` is what its file holds when the run begins.
fn observe(
  targets: [Target],
  filed: [(Duration, News)] = [],
  live: [(Duration, News)] = [],
  record: Text? = none,
) -> Summary {
  past = record.map(source => Station.open_record(source))
  Station.live_news = bulletins_of(live)
  Station.weather = bulletins_of(filed) + bulletins_of(live) + (past?.news else [])
  run(night_of(targets, bulletins_of(filed)), ten_hours, past)
}

const new_record = ""

fn night_of(targets: [Target], news: [Bulletin] = []) -> Night {
  Night { dusk, dawn: ten_hours.dawn, targets: copy targets, news: copy news }
}

// Returns the file's news and the live news, one of which is all of it.
fn sent(
  news: [(Duration, News)],
  is_live: Bool,
) -> (List<(Duration, News)>, List<(Duration, News)>) {
  if is_live { ([], copy news) } else { (copy news, []) }
}

fn has_logged(text: Str) -> Bool { Station.lines.any(line => line.contains(text)) }

fn Summary.counts(self) -> List<Int> { @results.map(((_, confirmed)) => confirmed) }

// Each line after the first, as its time of day and its event.
fn recorded_events() -> List<Text> {
  Station.record_file.lines()[1..].map(line => {
    parts = line.split('"').list()
    "{parts[7][11..19]} {parts[3]}"
  })
}

fn typed_frames() -> List<Int> {
  Station.type_command.calls.filter_map(call => {
    if call.args.command is :expose(frame, _) { frame } else { none }
  })
}

// --- Generated nights ---

fn targets_of(sketches: [Sketch]) -> List<Target> {
  List.filled_by(sketches.size, at => sketches[at].named("t{at}"))
}

type Lag = Int where 0 <= it <= 3000
type Gap = Int where 0 <= it <= 1200
type Stall = Int where 0 <= it <= 20  // minutes
type Pause = Int where 0 <= it < 60   // seconds
type Story = clouds | clear | urgent(Sketch) | cancel(Victim)

// An urgent request is named after its place among the stories, so it may be yet to come.
type Victim = a | listed(Few) | urgent(Few)

// Each story comes that many seconds after the one before.
fn news_of(stories: [(Gap, Story)]) -> List<(Duration, News)> {
  var news = List<(Duration, News)>(), after = 0s
  for at, (gap, story) in stories {
    after += 1s * gap
    news.push(
      (
        after,
        match story {
          :clouds => :clouds
          :clear => :clear
          :urgent(sketch) => :urgent(sketch.named("urgent{at}"))
          :cancel(:a) => cancel("a")
          :cancel(:listed(number)) => cancel("t{number - 1}")
          :cancel(:urgent(number)) => cancel("urgent{at + 2 - number}")
        },
      )
    )
  }

  news
}

// --- Whole nights, and their accounts ---

test "a clear night is logged and accounted for" {
  summary = observe([target("a", exposures: 2), target("b", from: 1h, ra: 60.0)])
  expect Station.lines.join("\n") + "\n" + summary.text() == """
    19:00:00  plan: 3 exposures, starting with a at 19:01:41
    19:00:00  moving to a
    19:00:40  exposing a for 600s, 1 of 2
    19:11:10  confirmed a, 1 of 2
    19:11:10  exposing a for 600s, 2 of 2
    19:21:40  confirmed a, 2 of 2
    19:59:19  moving to b
    20:00:00  exposing b for 600s, 1 of 1
    20:10:30  confirmed b, 1 of 1
    20:10:30  plan: nothing more to observe

    target  confirmed
    a       2 of 2
    b       1 of 1

    moving              0:01:20
    exposing            0:30:00
    reading out         0:01:30
    waiting             0:37:40
    waiting for clouds  0:00:00
    total               1:10:30

    """
}

test "whatever the console and the sky do, the rules hold and the counts are the console's" (
  sketches: [Sketch],
  stories: [(Gap, Story)],
  quirks: List<Quirk>,
  lag_ms: Lag,
  stalls: [Stall],
  is_live: Bool,
  stop_after: (Few, Gap)?,
) {
  Station.quirks = quirks
  Station.lag = 1ms * lag_ms
  Station.stop_at = stop_after.map(((times, gap)) => dusk + 1s * times * gap)
  Station.stalls = stalls.map(minutes => 1m * minutes)
  (filed, live) = sent(news_of(stories), is_live)
  summary = observe(targets_of(sketches), filed, live)
  for (wanted, confirmed) in summary.results {
    expect confirmed == Station.saved.count(name => name == wanted.name)
    expect confirmed <= wanted.exposures
  }

  expect not Station.is_reading_out()
  expect Activity.all.sum(activity => summary.ledger.spent(activity)) == Station.time - dusk
}

test "each moment is counted under what the console was doing" (
  sketches: [Sketch],
  stories: [(Gap, Story)],
  quirks: List<Quirk>,
  is_live: Bool,
) {
  Station.quirks = quirks
  (filed, live) = sent(news_of(stories), is_live)
  summary = observe(targets_of(sketches), filed, live)
  for activity in Activity.all {
    expect summary.ledger.spent(activity) == (Station.spent.get(activity) else 0s)
  }

  expect summary.discarded == summary.ledger.spent(:exposing) - Station.kept_exposing
}

test "the accounts begin at dusk, or when the run does if that's later" {
  (start, began, total) = each((-2h, 0h, 10h), (3h, 3h, 7h))
  Station.time = dusk + start
  Station.hears_news_all_night = true
  ledger = observe([target("a")]).ledger
  expect ledger.began == dusk + began
  expect Activity.all.sum(activity => ledger.spent(activity)) == total
}

// --- Stopping ---

test "a stop waits for a slew or a readout, and interrupts an exposure" {
  (after, ends, keys, saved) =
    each((10s, 40s, 0, 0), (600s, 600s, 1, 0), (639s, 670s, 0, 1), (650s, 670s, 0, 1))
  Station.stop_at = dusk + after
  summary = observe([target("a", exposures: 2)])
  expect summary.ending == :stopped and Station.time == dusk + ends
  expect Station.keys == keys and summary.counts() == [saved]
}

test "a stop waits for a readout that's slow or late, but not yet stuck" {
  Station.quirks = [:normal, each(Quirk.slow, Quirk.late)]
  Station.stop_at = dusk + 700s
  summary = observe([target("a", exposures: 2)])
  expect summary.ending == :stopped and summary.counts() == [1]
}

test "a stop waits out the minute, or interrupts the exposure that begins in it" {
  (quirk, ends, keys) = each((Quirk.ignored, 101s, 0), (Quirk.hesitant, 99s, 1))
  Station.quirks = [:normal, quirk]
  Station.stop_at = dusk + 50s
  expect observe([target("a")]).ending == :stopped
  expect Station.time == dusk + ends and Station.keys == keys
}

test "a stop doesn't wait until dawn for a stuck console" {
  Station.quirks = [:hung]
  Station.stop_at = dusk + 1h
  expect observe([target("a")]).ending == :console_failed("it stopped answering")
  expect Station.time == dusk + 1h
}

test "an urgent request during a slew is served before anything is exposed" {
  _ = observe([target("a")], [(10s, :urgent(target("burst", ra: 9.0)))])
  expect Station.saved == ["burst", "a"] and Station.keys == 0
}

test "weather that hasn't changed isn't news" {
  _ = observe([target("a")], [(10s, :clear), (100s, :clear)])
  expect not has_logged("clear") and not has_logged("finishing")
}

test "a request that's repeated is only served once" {
  burst = News.urgent(target("burst"))
  expect observe([], [(1m, burst), (1h, burst)]).counts() == [1]
  expect has_logged("ignored a second target named burst")
}

test "clouds that come while the driver is held up start nothing" {
  Station.stalls = [0s, 0s, 0s, 1m]  // The fourth line confirms the first exposure, at 670 s.
  summary = observe([target("a", exposures: 2)], live: [(700s, :clouds)])
  expect summary.counts() == [1] and Station.type_command.calls.size == 2
}

test "the file's old weather doesn't undo live clouds, when the run starts late" {
  Station.time = dusk + 2h
  summary = observe([target("a")], [(30m, :clouds), (1h, :clear)], live: [(2h, :clouds)])
  expect summary.counts() == [0] and Station.type_command never called
}

// The run starts just as story number `first` comes. From there on, each may be live or filed.
fn observe_from(first: Few, stories: [(Gap, Story, Bool)]) -> Summary {
  var filed = List<(Duration, News)>(), live = List<(Duration, News)>()
  for at, (after, news) in news_of(stories.map(((gap, story, _)) => (gap, story))) {
    time = after + 1ms * at  // No two come together, so the sky is never in doubt.
    if at < first { Station.time = dusk + time }
    if at + 1 >= first and stories[at].2 {
      live.push((time, news))
    } else {
      filed.push((time, news))
    }
  }

  observe([target("a", exposures: 12, shutter: 5m)], filed, live)
}

test "the newest weather holds, wherever it came from and whenever the run began" (
  first: Few,
  stories: [(Gap, Story, Bool)],
) {
  summary = observe_from(first, stories)
  expect summary.ledger.spent(:clouded) == (Station.spent.get(:clouded) else 0s)
}

test "nothing starts under clouds, though news from both places piles up during a delay" (
  first: Few,
  stories: [(Gap, Story, Bool)],
  stalls: [Stall],
) {
  Station.stalls = stalls.map(minutes => 1m * minutes)
  summary = observe_from(first, stories)  // The mock checks the sky at each exposure.
  expect summary.counts()[0] == Station.saved.count(name => name == "a")
}

test "an urgent request is credited with its frames, whenever and however it comes again" {
  burst = target("burst", exposures: 2)
  news = [(1h, News.urgent(burst))]
  summary = match each(0..3) {
    0 => observe([], record: record_of(news, saved: [burst]))
    1 => observe([], news, record: record_of(saved: [burst]))
    else => observe([], live: news, record: record_of(saved: [burst]))
  }

  expect summary.counts() == [2] and Station.saved == ["burst"]
}

test "a target that the file now lists takes the place of a recorded request with its name" {
  burst = target("burst")
  earlier = record_of([(0s, :urgent(burst))], saved: [burst])
  expect observe([target("burst", ra: 9.0)], record: earlier).counts() == [1]
  expect has_logged("ignored a second target named burst") and Station.saved == ["burst"]
}

test "the newest weather holds after a restart, wherever it came from, and clouds win a tie" {
  (clear_at, taken) = each((29m, 0), (30m, 0), (30m + 1us, 1))
  (clouds, clear) = ([(30m, News.clouds)], [(clear_at, News.clear)])
  Station.time = dusk + 1h
  in_order = if clear_at > 30m { clouds[..] + clear } else { clear[..] + clouds }
  summary = match each(0..3) {
    0 => observe([target("a")], clouds, record: record_of(clear))
    1 => observe([target("a")], clear, record: record_of(clouds))
    else => observe([target("a")], record: record_of(in_order))
  }

  expect summary.counts() == [taken]
}

test "recorded clouds hold at once though the clock was set back, and the file's news still comes" {
  _ = observe([target("a")], [(3h, :clear)], record: record_of([(2h, :clouds)]))
  expect Station.lines[1] == "19:00:00  clouds have come" and Station.typed_at[0] == dusk + 3h
}

fn weather_of(reports: [(Few, Bool)]) -> List<(Duration, News)> {
  reports.map(((at, is_cloudy)) => (10m * at, if is_cloudy { News.clouds } else { News.clear }))
}

test "whatever the recorded times are, the sky is the last line's, unless the file's is newer" (
  recorded: [(Few, Bool)],
  filed: [(Few, Bool)],
  start: Few,
) {
  due = filed.filter(((at, _)) => at <= start)
  Station.time = dusk + 10m * start
  tonight = night_of([], bulletins_of(weather_of(due)))
  var driver = Driver.new(tonight, ten_hours, Station.open_record(record_of(weather_of(recorded))))
  expect driver.drive() == :finished

  contenders = due[..] + recorded.last_items(1)
  newest = contenders.map(((at, _)) => at).max()
  expect driver.is_cloudy == contenders.any(((at, is_cloudy)) => is_cloudy and at == newest)
}

// The mock checks that no news is waiting at each command, and at each key.
test "however thick the news is and whatever holds the driver up, it acts on all of it" (
  stories: [(Pause, Story)],
  disk_delays: [Pause],
  stalls: [Pause],
) {
  Station.disk_delays = disk_delays.map(pause => 250ms * pause)
  Station.stalls = stalls.map(pause => 2s * pause)
  news = news_of(stories.map(((pause, story)) => (Gap(pause), story)))
  live = news.map(((after, what)) => (45s + after / 4, what))
  summary = observe([target("a", exposures: 3)], live: live, record: new_record)
  expect summary.counts().sum() == Station.saved.size
}

test "the file's clouds still overrule a live clear sky after a crash, if a delay hid which is newer" {
  Station.disk_delays = [10m]  // That's for the live clouds.
  Station.crash_at = dusk + each(5m, 1h)
  filed = [(3m, News.clouds)]
  _ = observe([target("a")], filed, live: [(10s, :clouds), (2m, :clear)], record: new_record)
  Station.restart(1m)
  expect observe([target("a")], filed, record: Station.record_file).counts() == [0]
}

test "weather reports that came together keep their order after a restart" {
  Station.crash_at = dusk + 20s
  _ = observe([target("a")], live: [(10s, :clouds), (10s, :clear)], record: new_record)
  Station.restart(1m)
  expect observe([target("a")], record: Station.record_file).counts() == [1]
}

test "a canceled target is left out of the plan, whether it's listed or urgent" {
  later = target("b", from: 1h)
  is_listed = each(false, true)
  request = if is_listed { [] } else { [(20m, News.urgent(later))][..] }
  (filed, live) = sent(request + [(30m, cancel("b"))], is_live: each(false, true))
  summary = observe(if is_listed { [target("a"), later][..] } else { [target("a")] }, filed, live)
  expect Station.lines.last_items(2)
    == ["19:30:00  canceled b", "19:30:00  plan: nothing more to observe"]
  expect summary.text().contains("a       1 of 1\nb       0 of 1 (canceled)\n")
}

test "a move toward a canceled target is finished, and nothing is exposed there" {
  summary = observe([target("a")], [(10s, cancel("a"))])
  expect summary.ledger.spent(:moving) == 40s and Station.typed_at.size == 1 and Station.keys == 0
}

test "a complete target can be canceled, and keeps its exposures and its name" {
  summary = observe([target("a")], [(1h, cancel("a")), (2h, :urgent(target("a", ra: 9.0)))])
  expect has_logged("20:00:00  canceled a") and has_logged("ignored a second target named a")
  expect summary.text().contains("a       1 of 1 (canceled)\n") and Station.saved == ["a"]
}

test "a cancel that's too early or is repeated changes nothing, and isn't recorded" {
  burst = News.urgent(target("burst"))
  live = [(10s, cancel("burst")), (100s, cancel("b")), (200s, cancel("b")), (1h, burst)]
  summary = observe([target("a"), target("b", from: 2h)], live: live, record: new_record)
  expect has_logged("19:00:10  ignored a cancel for burst")
  expect has_logged("19:03:20  ignored a cancel for b")
  expect recorded_events().filter(event => event.ends_with("cancel")) == ["19:01:40 cancel"]
  expect summary.counts() == [1, 0, 1] and summary.canceled.keys() == ["b"]
}

test "a recorded cancel holds, though the file's request is now later or the clock was set back" {
  Station.time = dusk + each(0s, 90m, 3h)
  filed = [(each(30m, 1h, 2h), News.urgent(target("burst")))]
  summary = observe([], filed, record: record_of([(1h, cancel("burst"))]))
  expect summary.canceled.keys() == ["burst"] and Station.type_command never called
  expect not has_logged("ignored")
}

test "a recorded cancel for a target that the file no longer has is logged, and gives no row" {
  filed = [(-1m, cancel("dropped"))]  // That one came too early.
  summary = observe([target("a")], filed, record: record_of([(0s, cancel("dropped"))]))
  expect Station.lines[1..3]
    == ["19:00:00  ignored a cancel for dropped", "19:00:00  canceled dropped"]
  expect summary.counts() == [1]
}

test "the file's cancel holds in a rehearsal that carries on from the record's last line" {
  (targets, filed) = ([target("a", 3)], [(100s, cancel("a"))])
  _ = observe(targets, filed, record: new_record)
  Station.restart(0s)
  Station.time = Station.recorded().resumes_at(dusk)
  _ = observe(targets, filed, record: Station.record_file)
  expect Station.lines == [
    "19:01:40  carrying on from frame 2",
    "19:01:40  canceled a",
    "19:01:40  plan: nothing more to observe",
  ]

  expect recorded_events() == ["19:00:40 expose", "19:01:40 cancel"]
}

test "the file's cancel of a live request holds after a crash, though a delay hid their order" {
  Station.disk_delays = [10m]  // That's for the live clouds.
  Station.crash_at = dusk + 20m
  filed = [(3m, cancel("burst"))]
  live = [(10s, News.clouds), (1m, News.clear), (2m, News.urgent(target("burst")))]
  first = observe([], filed, live[..] + [(1h, News.clear)], record: new_record)
  expect first.canceled.has("burst")
  Station.restart(1m)
  second = observe([], filed, record: Station.record_file)
  expect second.canceled.has("burst") and Station.typed_at.is_empty()
}

test "a recorded cancel holds, though the clock was set back since the recorded request" {
  earlier = record_of([(2h, :urgent(target("burst"))), (1h, cancel("burst"))])
  expect observe([], record: earlier).canceled.has("burst") and Station.typed_at.is_empty()
}

test "a live cancel of the file's request holds, though both came during a delay" {
  Station.stalls = [10m]
  filed = [(1m, News.urgent(target("burst"))), (2m, News.clouds)]
  summary = observe([target("a")], filed, live: [(90s, :clear), (3m, cancel("burst"))])
  expect summary.canceled.keys() == ["burst"] and not has_logged("ignored")
  expect Station.type_command never called  // The file's clouds still have the last word.
}

test "a live cancel that comes before the file's request is ignored" {
  _ = observe([], [(1h, :urgent(target("burst")))], live: [(1h - 1us, cancel("burst"))])
  expect has_logged("ignored a cancel for burst") and Station.saved == ["burst"]
}

test "a target is canceled just if its cancel came once it was known, and nothing starts after that" (
  sketches: [Sketch],
  stories: [(Gap, Story)],
  is_live: Bool,
) {
  Station.hears_news_all_night = true
  targets = targets_of(sketches) + [target("a", exposures: 12, shutter: 5m)]
  news = news_of(stories).filter(((after, _)) => after < 10h)
  (filed, live) = sent(news, is_live)
  summary = observe(targets, filed, live)
  var known = Set.of(targets.map(listed => Text(listed.name))), canceled = Set<Text>()
  for (after, what) in news {
    if what is :urgent(asked) { _ = known.add(asked.name) }
    if what is :cancel(named) and known.has(named.name) {
      _ = canceled.add(named.name)
      expect Station.starts_of(named.name).all(start => start <= dusk + after)
    }
  }

  expect summary.canceled == canceled
}

// One of three names is listed, requested or canceled, in the file or live.
type Mention = listed | requested(is_live: Bool) | canceled(is_live: Bool)
type Third = Int where 0 <= it < 3

// The mock checks that nothing is typed for a name that any run has logged as canceled.
test "however the file is rewritten between runs, a name that was canceled stays so" (
  first: [(Third, Mention)],
  later: [[(Third, Mention)]],
) {
  for mentions in [first][..] + later.first_items(3) {
    Station.restart(1m)
    var targets = List<Target>(), news = List<Bulletin>(), filed_names = Set<Text>()
    for at, (number, mention) in mentions.first_items(8) {
      wanted = target("t{number}", shutter: 1m, ra: F64(Station.time.seconds() % 360))
      (what, is_live) = match mention {
        :listed => {
          if filed_names.add(wanted.name) { targets.push(wanted) }
          continue
        }
        :requested(is_live) => (News.urgent(wanted), is_live)
        :canceled(is_live) => (cancel(wanted.name), is_live)
      }

      bulletin = Bulletin { at: Station.time + 1m * (at + 1), news: format.Flat(what) }
      if is_live {
        Station.live_news.push(bulletin)
      } else if what is :cancel(_) or filed_names.add(wanted.name) {
        news.push(bulletin)
      }
    }

    tonight = night_of(targets, news)
    summary = run(tonight, ten_hours, Station.open_record(Station.record_file))
    expect summary.canceled == Set.of(Station.canceled)
  }
}

test "a run carries on with the record's counts and frames, and accounts for its own time" {
  a = target("a", exposures: 3)
  Station.time = dusk + 1h
  summary = observe([a], record: record_of(saved: [a, target("dropped"), a]))
  expect Station.lines.join("\n") == """
    20:00:00  carrying on from frame 4
    20:00:00  plan: 1 exposure, starting with a at 20:01:41
    20:00:00  moving to a
    20:00:40  exposing a for 600s, 3 of 3
    20:11:10  confirmed a, 3 of 3
    20:11:10  plan: nothing more to observe
    """
  expect Station.type_command.calls[1].args.command == :expose(4, a)
  expect summary.counts() == [3] and summary.ledger.through - summary.ledger.began == 670s
}

test "the record has each exposure, each that's confirmed, and the live news that isn't ignored" {
  burst = News.urgent(target("burst", shutter: 1m))
  live = [(10s, News.clear), (100s, News.clouds), (150s, News.clouds), (1h, burst), (2h, burst)]
  _ = observe([target("a")], [(200s, :clear)], live: live, record: new_record)
  expect recorded_events() == [
    "19:00:40 expose", "19:01:40 clouds", "19:03:20 expose", "19:13:50 saved",
    "20:00:00 urgent", "20:00:40 expose", "20:02:10 saved",
  ]
}

test "without a record, nothing is added to one" {
  _ = observe([target("a")], live: [(100s, :clouds), (200s, :clear)])
  expect Station.add_to_record never called and typed_frames() == [1, 2]
}

test "clouds that come while an exposure's line is written call it off, and use up its number" {
  delay = each(2ms, 500ms, 20s)
  Station.disk_delays = [delay]
  (clouds, clear) = ([(40s + 1ms, News.clouds)], [(70s, News.clear)])
  _ = if each(true, false) {
    observe([target("a")], clouds, live: clear, record: new_record)
  } else {
    observe([target("a")], clear, live: clouds, record: new_record)
  }

  expect typed_frames() == [2] and recorded_events().has("19:01:10 expose")
}

test "an exposure doesn't start if its window has run out while its line was written" {
  (delay, taken) = each((110s, 1), (110s + 1us, 0))
  Station.disk_delays = [delay]
  expect observe([target("a", until: 13m)], record: new_record).counts() == [taken]
}

test "an urgent request that comes while an exposure's line is written goes first" {
  Station.disk_delays = [5s]
  _ = observe([target("a")], live: [(42s, :urgent(target("burst")))], record: new_record)
  expect Station.saved == ["burst", "a"] and typed_frames() == [2, 3]
}

test "an exposure that's put off for long gets a new line" {
  Station.disk_delays = [5s]
  Station.stalls = [0s, 0s, 2m]  // The third line of the log is the news.
  _ = observe([target("a")], live: [(42s, :urgent(target("later", from: 5h)))], record: new_record)
  expect typed_frames() == [2, 3]
}

test "a disk that's always slow delays the night, and wastes no frame" {
  delay = each(900ms, 3s, 5m)
  Station.disk_delays = List.filled(6, delay)
  summary = observe([target("a", exposures: 3)], record: new_record)
  expect summary.counts() == [3] and typed_frames() == [1, 2, 3] and summary.discarded == 0s
}

test "a record that can't be written stops the night, and what was confirmed still counts" {
  (room, typed, confirmed) = each((0, 0, 0), (1, 1, 1), (2, 1, 1), (3, 2, 2))
  Station.disk_room = room
  summary = observe([target("a", exposures: 3)], record: new_record)
  expect summary.ending == :stopped and summary.record_failure == "the disk is full"
  expect typed_frames().size == typed and summary.counts() == [confirmed]
  expect has_logged("the record can't be written: the disk is full")
}

test "news that can't be recorded interrupts an exposure as a stop does, but never a readout" {
  (after, keys, confirmed) = each((100s, 1, 0), (650s, 0, 1))
  Station.disk_room = 1
  summary =
    observe([target("a", 2)], live: [(after, :urgent(target("b", from: 5h)))], record: new_record)
  expect summary.ending == :stopped and Station.keys == keys and summary.counts() == [confirmed, 0]
}

// One run on a record. It starts `pause` seconds after the last, and may crash or be stopped.
data Sitting {
  pause: Gap,
  crashes_after: (Few, Gap)?,
  stops_after: (Few, Gap)?,
  quirks: List<Quirk>,
  disk_delays: List<Gap>,
}

fn Sitting.run_night(self, tonight: Night) -> Summary {
  Station.restart(1s * @pause + 1ms)
  Station.crash_at = @crashes_after.map(((times, gap)) => Station.time + 1s * times * gap)
  Station.stop_at = @stops_after.map(((times, gap)) => Station.time + 1s * times * gap)
  Station.quirks = @quirks
  Station.disk_delays = @disk_delays.map(gap => 250ms * gap)
  run(tonight, ten_hours, Station.open_record(Station.record_file))
}

// The mock checks that no frame is typed twice, and the sky and the window at each exposure.
test "however runs end and however slow the disk is, the rules hold and the counts are the console's" (
  sketches: [Sketch],
  stories: [(Gap, Story, Bool)],
  sittings: [Sitting],
) {
  set_time_limit(120s)
  var filed = List<Bulletin>()
  for at, (after, news) in news_of(stories.map(((gap, story, _)) => (gap, story))) {
    bulletin = Bulletin { at: dusk + after + 1ms * at, news: format.Flat(news) }
    Station.weather.push(bulletin)
    if stories[at].2 { Station.live_news.push(bulletin) } else { filed.push(bulletin) }
  }

  targets = targets_of(sketches.first_items(4)) + [target("a", exposures: 12, shutter: 5m)]
  for sitting in sittings.first_items(5) {
    summary = sitting.run_night(night_of(targets, filed))
    expect summary.counts().sum() == Station.saved.size
    expect summary.canceled == Set.of(Station.canceled)
    for (wanted, confirmed) in summary.results {
      expect confirmed == Station.saved.count(name => name == wanted.name)
    }
  }
}

test "a cancel that comes while an exposure's line is written calls it off" {
  Station.disk_delays = [5s]
  targets = [target("a", priority: 2, until: 15m), target("b", from: 1h)]
  _ = observe(targets, live: [(42s, cancel("a"))], record: new_record)
  expect Station.saved == ["b"] and typed_frames() == [2]
}

test "the file's cancel isn't recorded if it's old news" {
  _ = observe([target("a")], [(each(-1h, 0s), cancel("a"))], record: new_record)
  expect has_logged("canceled a") and Station.add_to_record never called
}
