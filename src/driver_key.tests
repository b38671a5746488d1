// Whether an exposure is finished or interrupted.
import ./mock_station { MockStation }
import ./samples { Sketch, cancel, dusk, target }

with Station = MockStation.new()

// --- Clouds ---

test "clouds interrupt an exposure, which is taken again when they clear" {
  summary = observe([target("a")], [(1h, :clear), (100s, :clouds)])
  expect has_logged("19:01:40  interrupting a: clouds would spoil it")
  expect summary.counts() == [1] and summary.discarded == 1m
  expect summary.ledger.spent(:clouded) == 1h - 100s
}

test "an exposure that's nearly done is finished under clouds" {
  summary = observe([target("a", exposures: 2)], [(600s, :clouds)])
  expect has_logged("finishing a: it's nearly done")
  expect summary.counts() == [1] and Station.keys == 0
}

test "clouds are weighed by the time since a late shutter opened" {
  (shutter, after) = each((60s, 10s), (300s, 210s))
  Station.shutter_delay = 40s
  summary = observe([target("a", shutter: shutter)], [(80s + after, :clouds)])
  expect has_logged("interrupting a: clouds would spoil it") and summary.counts() == [0]
}

test "clouds that clear while their line is written don't cost the exposure" {
  Station.disk_delays = [0s, each(500ms, 3s)]
  summary = observe([target("a")], live: [(100s, :clouds), (100.2s, :clear)], record: new_record)
  expect summary.counts() == [1] and Station.keys == 0
}

// --- Urgent requests ---

test "an urgent request interrupts, and the night then goes on" {
  summary = observe([target("a", exposures: 2)], [(100s, :urgent(target("burst", ra: 9.0)))])
  expect Station.saved == ["burst", "a", "a"] and Station.keys == 1
  expect summary.counts() == [2, 1]
}

test "no request is urgent enough to interrupt a readout, or to race one" {
  burst = target("burst", priority: 1_000_000)
  _ = observe([target("a")], [(each(639s, 640s, 641s, 669s), :urgent(burst))])
  expect has_logged("finishing a: readout is too close, or has begun")
  expect Station.saved == ["a", "burst"] and Station.keys == 0
}

// --- Cancels ---

test "a cancel interrupts its target's exposure, however far along it is, and even under clouds" {
  after = each(601s, 638s)
  clouds = if each(false, true) { [(600s, News.clouds)][..] } else { [] }
  (filed, live) = sent(clouds + [(after, cancel("a"))], is_live: each(false, true))
  summary = observe([target("a", 3)], filed, live)
  expect has_logged("{report.clock(dusk + after)}  interrupting a: it was canceled")
  expect summary.counts() == [0] and Station.keys == 1 and Station.typed_at.size == 2
}

test "a cancel doesn't interrupt a readout, or race one, and that exposure counts" {
  summary = observe([target("a", 3)], [(each(639s, 640s, 641s, 669s), cancel("a"))])
  expect has_logged("finishing a: readout is too close, or has begun")
  expect summary.text().contains("a       1 of 3 (canceled)\n") and Station.keys == 0
}

test "an exposure that's canceled before it has begun is interrupted once it does" {
  Station.quirks = [:normal, :hesitant]
  _ = observe([target("a")], [(50s, cancel("a"))])
  expect has_logged("19:01:39  interrupting a: it was canceled") and Station.saved.is_empty()
}

test "a canceled exposure is interrupted, though its shutter took longer to open than it lasts" {
  Station.shutter_delay = 40s
  _ = observe([target("a", shutter: 30s)], [(60s, cancel("a"))])
  expect has_logged("19:01:20  interrupting a: it was canceled") and Station.saved.is_empty()
}

test "a cancel doesn't interrupt another target, even if an urgent request would now gain by it" {
  better = (100s, News.urgent(target("better", priority: 9, from: 12m, until: 23m)))
  lesser = (101s, News.urgent(target("lesser", until: 16m)))
  has_better = each(false, true)
  news = if has_better { [better, lesser, (200s, cancel("better"))][..] } else { [lesser] }
  _ = observe([target("a", priority: 100)], news)
  expect Station.saved == if has_better { ["a"] } else { ["lesser", "a"] }
  expect Station.keys == if has_better { 0 } else { 1 }
}

test "a key that's held back for an urgent request isn't pressed once that's canceled" {
  Station.is_quiet.answer_next(false)
  _ = observe([target("a")], [(100s, :urgent(target("burst"))), (100.5s, cancel("burst"))])
  expect has_logged("can't interrupt a yet") and Station.keys == 0 and Station.saved == ["a"]
}

// A cancel is 1 ms off the second, so it never comes with other news.
test "when a cancel brings the key, it's for that target's own exposure" (
  sketches: [Sketch],
  stories: [(Gap, Story)],
  is_live: Bool,
) {
  news = news_of(stories)
    .map(((after, what)) => (if what is :cancel(_) { after + 1ms } else { after }, what))
    .sorted_by(((after, _)) => after)

  (filed, live) = sent(news, is_live)
  _ = observe(targets_of(sketches) + [target("a", exposures: 12, shutter: 5m)], filed, live)
  for (name, moment) in Station.interrupted {
    causes = news.filter(((after, _)) => dusk + after == moment).map(((_, what)) => what)
    expect causes.any(what => what is not :cancel(_) or what == cancel(name))
  }
}

// --- When the key is unsafe, or is ignored ---

test "an early readout that the driver has yet to read isn't interrupted" {
  Station.quirks = [:normal, :early]
  Station.lag = 3s
  _ = observe([target("a")], [(347s, :clouds)])  // It was announced at 346 s.
  expect Station.saved == ["a"] and Station.keys == 0
}

test "a key that's held back by harmless output is pressed a moment later" {
  Station.is_quiet.answer_next(false)
  _ = observe([target("a")], [(100s, :clouds)])
  expect has_logged("19:01:40  can't interrupt a yet: the console is printing")
  expect has_logged("19:01:41  interrupting a") and Station.keys == 1
}

test "a cancel's key waits while the console is printing" {
  Station.is_quiet.answer_next(false)
  _ = observe([target("a")], [(100s, cancel("a"))])
  expect has_logged("19:01:40  can't interrupt a yet: the console is printing")
  expect has_logged("19:01:41  interrupting a: it was canceled")
}

test "a key that's wanted and held back is explained at once, and once for each exposure" (
  gaps: [Gap],
  shows_meter: Bool,
) {
  Station.shows_meter = shows_meter
  var news = List<(Duration, News)>(), clouds = List<Moment>(), after = 0s
  for gap in gaps {
    after += 1s * (gap / 4 + 1)
    news += [(after, :clouds), (after + 500ms, :clear)]
    clouds.push(dusk + after)
  }

  _ = observe([target("a", exposures: 6)], news)

  // Clouds call for the key in the first eight minutes of the ten.
  wanted_at = Station.starts_of("a").filter_map(start => {
    copy clouds.first_where(moment => start < moment < start + 8m)
  })

  reasons = wanted_at.map(moment => {
    "{report.clock(moment)}  can't interrupt a yet: the console is printing"
  })

  explained = Station.lines.filter(line => line.contains("can't interrupt"))
  expect if shows_meter { explained == reasons } else { explained.is_empty() }
}

test "an exposure counts if the console ignores the key and saves it" {
  Station.quirks = [:normal, :deaf]
  summary = observe([target("a")], [(100s, :clouds), (150s, :clear), (200s, :clouds)])
  expect summary.counts() == [1] and Station.keys == 1
}

type Percent = Int where 0 <= it < 100

// The driver may take the shutter to have opened up to a quarter of a second before it did.
test "however late the shutter opens, the key goes by how much of the exposure is really left" (
  delay: Gap,
  size: Pause,
  done: Percent,
  is_cancel: Bool,
) {
  Station.shutter_delay = 230ms * delay
  shutter = 5s * (size + 1)
  left = shutter - shutter * done / 100 - 1ms
  comes = 40s + Station.shutter_delay + shutter - left
  _ = observe(
    [target("a", shutter: shutter)],
    [(comes, if is_cancel { cancel("a") } else { :clouds })],
  )
  least_left = if is_cancel { 2s } else { max(2s, shutter / 5) }
  if left < least_left { expect Station.keys == 0 }
  if left > least_left + 250ms { expect Station.keys == 1 }
}

// The mock checks at the key that two seconds are left.
test "a delay that hides when the shutter opened never brings the key near its readout" (
  delay: Pause,
  stall: Pause,
  comes: Pause,
) {
  Station.shutter_delay = 1s * delay
  Station.stalls = [0s, 0s, 1s * stall]  // The third line of the log is the exposure's.
  summary = observe([target("a", shutter: 5s)], [(41s + 1s * comes, cancel("a"))])
  expect summary.counts() == [1 - Station.keys]
}
