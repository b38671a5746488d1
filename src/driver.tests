// Whole nights, and the helpers that the tests of the driver's parts share. Unless a test changes
// that, the first exposure begins 40 s after dusk, its readout at 640 s, and the next at 670 s.
import ./mock_station { MockStation, Quirk }
import ./night { Bulletin }
import ./samples { Few, Sketch, bulletins_of, cancel, dusk, target, ten_hours }

with Station = MockStation.new()

// Runs a night of ten hours. Each piece of news has its time since dusk, and is either in the
// night's file or live. If a record is kept, `record` is what its file holds when the run begins.
fn observe(
  targets: [Target],
  filed: [(Duration, News)] = [],
  live: [(Duration, News)] = [],
  record: Text? = none,
) -> Summary {
  past = record.map(source => Station.open_record(source))
  Station.live_news = bulletins_of(live)
  Station.weather = bulletins_of(filed) + bulletins_of(live) + (past?.news else [])
  run(night_of(targets, bulletins_of(filed)), ten_hours, past)
}

const new_record = ""

fn night_of(targets: [Target], news: [Bulletin] = []) -> Night {
  Night { dusk, dawn: ten_hours.dawn, targets: copy targets, news: copy news }
}

// Returns the file's news and the live news, one of which is all of it.
fn sent(
  news: [(Duration, News)],
  is_live: Bool,
) -> (List<(Duration, News)>, List<(Duration, News)>) {
  if is_live { ([], copy news) } else { (copy news, []) }
}

fn has_logged(text: Str) -> Bool { Station.lines.any(line => line.contains(text)) }

fn Summary.counts(self) -> List<Int> { @results.map(((_, confirmed)) => confirmed) }

// Each line after the first, as its time of day and its event.
fn recorded_events() -> List<Text> {
  Station.record_file.lines()[1..].map(line => {
    parts = line.split('"').list()
    "{parts[7][11..19]} {parts[3]}"
  })
}

fn typed_frames() -> List<Int> {
  Station.type_command.calls.filter_map(call => {
    if call.args.command is :expose(frame, _) { frame } else { none }
  })
}

// --- Generated nights ---

fn targets_of(sketches: [Sketch]) -> List<Target> {
  List.filled_by(sketches.size, at => sketches[at].named("t{at}"))
}

type Lag = Int where 0 <= it <= 3000
type Gap = Int where 0 <= it <= 1200
type Stall = Int where 0 <= it <= 20  // minutes
type Pause = Int where 0 <= it < 60   // seconds
type Story = clouds | clear | urgent(Sketch) | cancel(Victim)

// An urgent request is named after its place among the stories, so it may be yet to come.
type Victim = a | listed(Few) | urgent(Few)

// Each story comes that many seconds after the one before.
fn news_of(stories: [(Gap, Story)]) -> List<(Duration, News)> {
  var news = List<(Duration, News)>(), after = 0s
  for at, (gap, story) in stories {
    after += 1s * gap
    news.push(
      (
        after,
        match story {
          :clouds => :clouds
          :clear => :clear
          :urgent(sketch) => :urgent(sketch.named("urgent{at}"))
          :cancel(:a) => cancel("a")
          :cancel(:listed(number)) => cancel("t{number - 1}")
          :cancel(:urgent(number)) => cancel("urgent{at + 2 - number}")
        },
      )
    )
  }

  news
}

// --- Whole nights, and their accounts ---

test "a clear night is logged and accounted for" {
  summary = observe([target("a", exposures: 2), target("b", from: 1h, ra: 60.0)])
  expect Station.lines.join("\n") + "\n" + summary.text() == """
    19:00:00  plan: 3 exposures, starting with a at 19:01:41
    19:00:00  moving to a
    19:00:40  exposing a for 600s, 1 of 2
    19:11:10  confirmed a, 1 of 2
    19:11:10  exposing a for 600s, 2 of 2
    19:21:40  confirmed a, 2 of 2
    19:59:19  moving to b
    20:00:00  exposing b for 600s, 1 of 1
    20:10:30  confirmed b, 1 of 1
    20:10:30  plan: nothing more to observe

    target  confirmed
    a       2 of 2
    b       1 of 1

    moving              0:01:20
    exposing            0:30:00
    reading out         0:01:30
    waiting             0:37:40
    waiting for clouds  0:00:00
    total               1:10:30

    """
}

test "whatever the console and the sky do, the rules hold and the counts are the console's" (
  sketches: [Sketch],
  stories: [(Gap, Story)],
  quirks: List<Quirk>,
  lag_ms: Lag,
  stalls: [Stall],
  is_live: Bool,
  stop_after: (Few, Gap)?,
) {
  Station.quirks = quirks
  Station.lag = 1ms * lag_ms
  Station.stop_at = stop_after.map(((times, gap)) => dusk + 1s * times * gap)
  Station.stalls = stalls.map(minutes => 1m * minutes)
  (filed, live) = sent(news_of(stories), is_live)
  summary = observe(targets_of(sketches), filed, live)
  for (wanted, confirmed) in summary.results {
    expect confirmed == Station.saved.count(name => name == wanted.name)
    expect confirmed <= wanted.exposures
  }

  expect not Station.is_reading_out()
  expect Activity.all.sum(activity => summary.ledger.spent(activity)) == Station.time - dusk
}

test "each moment is counted under what the console was doing" (
  sketches: [Sketch],
  stories: [(Gap, Story)],
  quirks: List<Quirk>,
  is_live: Bool,
) {
  Station.quirks = quirks
  (filed, live) = sent(news_of(stories), is_live)
  summary = observe(targets_of(sketches), filed, live)
  for activity in Activity.all {
    expect summary.ledger.spent(activity) == (Station.spent.get(activity) else 0s)
  }

  expect summary.discarded == summary.ledger.spent(:exposing) - Station.kept_exposing
}

test "the accounts begin at dusk, or when the run does if that's later" {
  (start, began, total) = each((-2h, 0h, 10h), (3h, 3h, 7h))
  Station.time = dusk + start
  Station.hears_news_all_night = true
  ledger = observe([target("a")]).ledger
  expect ledger.began == dusk + began
  expect Activity.all.sum(activity => ledger.spent(activity)) == total
}

// --- Stopping ---

test "a stop waits for a slew or a readout, and interrupts an exposure" {
  (after, ends, keys, saved) =
    each((10s, 40s, 0, 0), (600s, 600s, 1, 0), (639s, 670s, 0, 1), (650s, 670s, 0, 1))
  Station.stop_at = dusk + after
  summary = observe([target("a", exposures: 2)])
  expect summary.ending == :stopped and Station.time == dusk + ends
  expect Station.keys == keys and summary.counts() == [saved]
}

test "a stop waits for a readout that's slow or late, but not yet stuck" {
  Station.quirks = [:normal, each(Quirk.slow, Quirk.late)]
  Station.stop_at = dusk + 700s
  summary = observe([target("a", exposures: 2)])
  expect summary.ending == :stopped and summary.counts() == [1]
}

test "a stop waits out the minute, or interrupts the exposure that begins in it" {
  (quirk, ends, keys) = each((Quirk.ignored, 101s, 0), (Quirk.hesitant, 99s, 1))
  Station.quirks = [:normal, quirk]
  Station.stop_at = dusk + 50s
  expect observe([target("a")]).ending == :stopped
  expect Station.time == dusk + ends and Station.keys == keys
}

test "a stop doesn't wait until dawn for a stuck console" {
  Station.quirks = [:hung]
  Station.stop_at = dusk + 1h
  expect observe([target("a")]).ending == :console_failed("it stopped answering")
  expect Station.time == dusk + 1h
}
