import ./samples { Few, Minutes, dusk, target, ten_hours }

test for_clouds {
  10m, 0s   => :spoiled
  10m, 479s => :spoiled
  10m, 480s => :nearly_done
  10m, 11m  => :nearly_done
}

// `current` has been exposing since dusk.
fn weigh(current: Target, elapsed: Duration, urgent: [Target]) -> Verdict {
  requests = urgent.map(each => Request { target: each, is_urgent: true, wanted: each.exposures })
  for_urgent(ten_hours, requests, current, elapsed, dusk + elapsed)
}

test "even a nearly finished exposure gives way to a request that can't wait" {
  current = target("a", priority: 9)
  expect weigh(current, 9m, [target("burst", until: 1272s)]) == :saves_request
  expect weigh(current, 9m, [target("burst", until: 1273s)]) == :worth_more
}

test "a request that can wait is weighed against the time that would be lost" {
  expect weigh(target("a"), 5m, [target("burst")]) == :speeds_request
  expect weigh(target("a"), 6m, [target("burst")]) == :worth_more
  expect weigh(target("a"), 6m, [target("burst", priority: 2)]) == :speeds_request
  expect weigh(target("a", priority: 2), 5m, [target("burst")]) == :worth_more
}

test "nothing is stopped for a request that's hopeless, or has yet to rise" {
  expect weigh(target("a"), 1m, []) == :worth_more
  expect weigh(target("a"), 1m, [target("burst", priority: 9, until: 5m)]) == :worth_more
  expect weigh(target("a"), 0s, [target("burst", priority: 9, from: 1h)]) == :worth_more
}

test "two requests that could each wait alone are weighed together" {
  pair = [target("b", until: 31m), target("c", until: 31m)]
  expect weigh(target("a"), 9m, pair[..1]) == :worth_more
  expect weigh(target("a"), 9m, pair) == :saves_request
}

test "a better request's wait still counts when a lesser one has to go first" {
  best = target("best", exposures: 5, priority: 9)
  current = target("a", priority: 5)
  expect weigh(current, 2m, [best]) == :speeds_request
  expect weigh(current, 2m, [best, target("lesser", until: 40m)]) == :speeds_request
}

test "it doesn't count against stopping that the better request can then go first" {
  pair = [target("best", exposures: 3, priority: 5), target("lesser", priority: 4, until: 46m)]
  expect weigh(target("a"), 3m, pair) == :speeds_request
}

test "one more request that's waiting is never a reason to finish" (
  priorities: (Few, Few, Few),
  exposures: Few,
  closes: Minutes,
) {
  current = target("a", priority: priorities.0)
  elapsed = 1m * each(0..10)
  first = target("first", exposures: exposures, priority: priorities.1)
  second = target("second", priority: priorities.2, until: 25m + 1m * closes)
  if weigh(current, elapsed, [first]).interrupts or weigh(current, elapsed, [second]).interrupts {
    expect weigh(current, elapsed, [first, second]).interrupts
  }
}

test "an urgent exposure gives way to a lesser request only if it can be taken again" {
  lesser = target("b", until: 15m)
  roomy = target("a", priority: 9)
  tight = target("a", priority: 9, until: 15m)
  expect weigh(roomy, 1m, [roomy, lesser]) == :saves_request
  expect weigh(tight, 1m, [tight, lesser]) == :worth_more
}

test "an exposure isn't stopped only to be started again" {
  tight = target("a", until: 15m)
  expect weigh(tight, 1s, [tight, target("b", priority: 9)]) == :worth_more
}

test "an urgent exposure that couldn't be taken again is finished, though another request waits" {
  tight = target("a", until: 15m)
  expect weigh(tight, 5m, [tight, target("b", priority: 9)]) == :worth_more
}
