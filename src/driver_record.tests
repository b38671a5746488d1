// Keeping the record, and carrying on from it.
import format
import ./mock_station { MockStation, Quirk }
import ./night { Bulletin }
import ./samples { Few, Sketch, cancel, dusk, record_of, target, ten_hours }

with Station = MockStation.new()

// --- What is recorded ---

test "the record has each exposure, each that's confirmed, and the live news that isn't ignored" {
  burst = News.urgent(target("burst", shutter: 1m))
  live = [(10s, News.clear), (100s, News.clouds), (150s, News.clouds), (1h, burst), (2h, burst)]
  _ = observe([target("a")], [(200s, :clear)], live: live, record: new_record)
  expect recorded_events() == [
    "19:00:40 expose", "19:01:40 clouds", "19:03:20 expose", "19:13:50 saved",
    "20:00:00 urgent", "20:00:40 expose", "20:02:10 saved",
  ]
}

test "without a record, nothing is added to one" {
  _ = observe([target("a")], live: [(100s, :clouds), (200s, :clear)])
  expect Station.add_to_record never called and typed_frames() == [1, 2]
}

test "the file's cancel isn't recorded if it's old news" {
  _ = observe([target("a")], [(each(-1h, 0s), cancel("a"))], record: new_record)
  expect has_logged("canceled a") and Station.add_to_record never called
}

// --- A slow disk ---

test "clouds that come while an exposure's line is written call it off, and use up its number" {
  delay = each(2ms, 500ms, 20s)
  Station.disk_delays = [delay]
  (clouds, clear) = ([(40s + 1ms, News.clouds)], [(70s, News.clear)])
  _ = if each(true, false) {
    observe([target("a")], clouds, live: clear, record: new_record)
  } else {
    observe([target("a")], clear, live: clouds, record: new_record)
  }

  expect typed_frames() == [2] and recorded_events().has("19:01:10 expose")
}

test "an exposure doesn't start if its window has run out while its line was written" {
  (delay, taken) = each((110s, 1), (110s + 1us, 0))
  Station.disk_delays = [delay]
  expect observe([target("a", until: 13m)], record: new_record).counts() == [taken]
}

test "an urgent request that comes while an exposure's line is written goes first" {
  Station.disk_delays = [5s]
  _ = observe([target("a")], live: [(42s, :urgent(target("burst")))], record: new_record)
  expect Station.saved == ["burst", "a"] and typed_frames() == [2, 3]
}

test "a cancel that comes while an exposure's line is written calls it off" {
  Station.disk_delays = [5s]
  targets = [target("a", priority: 2, until: 15m), target("b", from: 1h)]
  _ = observe(targets, live: [(42s, cancel("a"))], record: new_record)
  expect Station.saved == ["b"] and typed_frames() == [2]
}

test "an exposure that's put off for long gets a new line" {
  Station.disk_delays = [5s]
  Station.stalls = [0s, 0s, 2m]  // The third line of the log is the news.
  _ = observe([target("a")], live: [(42s, :urgent(target("later", from: 5h)))], record: new_record)
  expect typed_frames() == [2, 3]
}

test "a disk that's always slow delays the night, and wastes no frame" {
  delay = each(900ms, 3s, 5m)
  Station.disk_delays = List.filled(6, delay)
  summary = observe([target("a", exposures: 3)], record: new_record)
  expect summary.counts() == [3] and typed_frames() == [1, 2, 3] and summary.discarded == 0s
}

// --- A disk that fails ---

test "a record that can't be written stops the night, and what was confirmed still counts" {
  (room, typed, confirmed) = each((0, 0, 0), (1, 1, 1), (2, 1, 1), (3, 2, 2))
  Station.disk_room = room
  summary = observe([target("a", exposures: 3)], record: new_record)
  expect summary.ending == :stopped and summary.record_failure == "the disk is full"
  expect typed_frames().size == typed and summary.counts() == [confirmed]
  expect has_logged("the record can't be written: the disk is full")
}

test "news that can't be recorded interrupts an exposure as a stop does, but never a readout" {
  (after, keys, confirmed) = each((100s, 1, 0), (650s, 0, 1))
  Station.disk_room = 1
  summary =
    observe([target("a", 2)], live: [(after, :urgent(target("b", from: 5h)))], record: new_record)
  expect summary.ending == :stopped and Station.keys == keys and summary.counts() == [confirmed, 0]
}

// --- Carrying on ---

test "a run carries on with the record's counts and frames, and accounts for its own time" {
  a = target("a", exposures: 3)
  Station.time = dusk + 1h
  summary = observe([a], record: record_of(saved: [a, target("dropped"), a]))
  expect Station.lines.join("\n") == """
    20:00:00  carrying on from frame 4
    20:00:00  plan: 1 exposure, starting with a at 20:01:41
    20:00:00  moving to a
    20:00:40  exposing a for 600s, 3 of 3
    20:11:10  confirmed a, 3 of 3
    20:11:10  plan: nothing more to observe
    """
  expect Station.type_command.calls[1].args.command == :expose(4, a)
  expect summary.counts() == [3] and summary.ledger.through - summary.ledger.began == 670s
}

// One run on a record. It starts `pause` seconds after the last, and may crash or be stopped.
data Sitting {
  pause: Gap,
  crashes_after: (Few, Gap)?,
  stops_after: (Few, Gap)?,
  quirks: List<Quirk>,
  disk_delays: List<Gap>,
}

fn Sitting.run_night(self, tonight: Night) -> Summary {
  Station.restart(1s * @pause + 1ms)
  Station.crash_at = @crashes_after.map(((times, gap)) => Station.time + 1s * times * gap)
  Station.stop_at = @stops_after.map(((times, gap)) => Station.time + 1s * times * gap)
  Station.quirks = @quirks
  Station.disk_delays = @disk_delays.map(gap => 250ms * gap)
  run(tonight, ten_hours, Station.open_record(Station.record_file))
}

// The mock checks that no frame is typed twice, and the sky and the window at each exposure.
test "however runs end and however slow the disk is, the rules hold and the counts are the console's" (
  sketches: [Sketch],
  stories: [(Gap, Story, Bool)],
  sittings: [Sitting],
) {
  set_time_limit(120s)
  var filed = List<Bulletin>()
  for at, (after, news) in news_of(stories.map(((gap, story, _)) => (gap, story))) {
    bulletin = Bulletin { at: dusk + after + 1ms * at, news: format.Flat(news) }
    Station.weather.push(bulletin)
    if stories[at].2 { Station.live_news.push(bulletin) } else { filed.push(bulletin) }
  }

  targets = targets_of(sketches.first_items(4)) + [target("a", exposures: 12, shutter: 5m)]
  for sitting in sittings.first_items(5) {
    summary = sitting.run_night(night_of(targets, filed))
    expect summary.counts().sum() == Station.saved.size
    expect summary.canceled == Set.of(Station.canceled)
    for (wanted, confirmed) in summary.results {
      expect confirmed == Station.saved.count(name => name == wanted.name)
    }
  }
}
