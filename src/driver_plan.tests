// Following the plan, and making a new one.
import ./mock_station { MockStation }
import ./planner { Request }
import ./samples { Few, Sketch, dusk, target, ten_hours }

with Station = MockStation.new()

test "the telescope doesn't move before dusk" {
  Station.time = dusk - 2h
  _ = observe([target("a", from: -1h)])
  expect has_logged("19:00:00  moving to a")
}

test "a night with no surprises gets all that was planned" (sketches: [Sketch]) {
  // The mock takes 40 s for every slew.
  timing = Timing { ..ten_hours, telescope: night.Telescope { settle: 40s } }
  targets = targets_of(sketches)
  requests = targets.map(each => Request { target: each, is_urgent: false, wanted: each.exposures })
  visits = planner.plan(timing, requests, Outset { at: dusk })
  for (wanted, confirmed) in run(night_of(targets), timing).results {
    expect confirmed >= visits.filter(visit => visit.target == wanted).sum(visit => visit.count)
  }
}

test "while news may still come, an idle night lasts until dawn" {
  Station.hears_news_all_night = true
  summary = observe([])
  expect summary.ending == :finished and summary.ledger.spent(:waiting) == 10h
}

test "a delay costs the lesser target, and not the better one that comes after it" {
  targets = [target("low", until: 20m), target("high", priority: 2, from: 5m, until: 24m)]
  is_slow = each(false, true)
  if is_slow { Station.quirks = [:slow] }
  expect observe(targets).counts() == [if is_slow { 0 } else { 1 }, 1]
}

test "a plan that's late when it's ready is made again, with time left for making it" {
  tight = target("a", exposures: 100, shutter: 29s, until: 30m)
  var driver = Driver.new(night_of([tight]), ten_hours)
  for began in [dusk, dusk + 2m] {
    expect driver.plan.visits is none
    Station.now.answer_next(began)
    Station.time = began + 2m
    driver.replan()
  }

  expect driver.plan.visits is some(visits) and visits[0].count == 22
}

test "one slow plan doesn't cost the rest of the night" {
  var driver = Driver.new(night_of([target("a")]), ten_hours)
  driver.plan.time_to_make = 6h
  expect driver.drive() == :finished and Station.saved == ["a"]
}

test "a plan that went stale while the driver was held up isn't followed" {
  Station.stalls = List.filled(7, 0s) + [5m]  // The eighth line is the plan, once the sky is clear.
  targets = [target("low", until: 30m), target("high", priority: 2, from: 10m, until: 28m)]
  expect observe(targets, [(100s, :clouds), (200s, :clear)]).counts() == [0, 1]
}

test "wherever the driver is held up, a lesser target never takes a better one's last chance" (
  minutes: Stall,
  closes: Few,
  has_clouds: Bool,
) {
  line = each(0..12)
  Station.stalls = List.filled(line, 0s) + [1m * minutes]
  high = target("high", priority: 2, from: 20m, until: 28m + 3m * closes)
  news: List<(Duration, News)> = if has_clouds { [(100s, :clouds), (200s, :clear)] } else { [] }
  _ = observe([target("low", exposures: 2, shutter: 8m, until: 35m), high], news)

  // While `high` can still be had, `low` is only exposed if that leaves time for it.
  move = 10s
  for started in Station.starts_of("low") {
    if not Station.starts_of("high").any(moment => moment < started) {
      // A plan that's made before the first slew, of 40 s, has to allow for the longest move.
      soonest = if line == 0 { started - 40s + 100s } else { started + move }
      is_hopeless = soonest + 630s + 2s > high.until
      expect is_hopeless or started + 510s + move + 630s <= high.until
    }
  }
}
