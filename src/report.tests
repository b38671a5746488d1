import ./samples { Few, dusk, target }

test span {
  0s            => "0:00:00"
  499ms         => "0:00:00"
  500ms         => "0:00:01"
  59m + 59.5s   => "1:00:00"
  26h + 4m + 5s => "26:04:05"
}

test "each target is printed with its own count" (counts: [(Few, Few)]) {
  results = List.filled_by(counts.size, at => {
    (target("t{at}", exposures: counts[at].0 + counts[at].1), counts[at].0 - 1)
  })

  lines =
    summary(results, Set(), Ledger.new(dusk), 0s).lines().map(line => line.words().list().join(" "))
  expect lines.size == results.size + 9
  for at, (wanted, confirmed) in results {
    expect lines[at + 2] == "t{at} {confirmed} of {wanted.exposures}"
  }
}

test "each time is printed under its own heading" {
  var ledger = Ledger.new(dusk)
  for at, activity in Activity.all { ledger.enter(dusk + 1m * (1 << at), activity) }
  ledger.enter(dusk + 1h, :waiting)
  expect summary([], Set(), ledger, 30s) == """

    target  confirmed

    moving              0:01:00
    exposing            0:02:00  (0:00:30 discarded)
    reading out         0:04:00
    waiting             0:09:00
    waiting for clouds  0:44:00
    total               1:00:00

    """
}

test "a plan lists what it leaves out, in part or in whole" {
  (a, b, c) = (target("a", exposures: 3), target("b", exposures: 2), target("c"))
  visits = [(a, 0h), (c, 1h), (a, 2h)].map(((planned, after)) => {
    Visit { target: planned, is_urgent: false, count: 1, start: dusk + after }
  })

  expect plan(samples.ten_hours, [(a, 0), (b, 0), (c, 0)], visits).lines()[4..]
    == ["no room for 1 of 3: a", "no room for 2 of 2: b"]
}
