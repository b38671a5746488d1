import ./samples { Sketch, dusk, target, ten_hours }

fn regular(target: Target) -> Request {
  Request { target, is_urgent: false, wanted: target.exposures }
}

fn urgent(target: Target) -> Request { Request { ..regular(target), is_urgent: true } }

fn outline(requests: [Request]) -> Text {
  visits = plan(ten_hours, requests, Outset { at: dusk })
  visits.map(visit => "{visit.target.name}{visit.count}").join(" ")
}

test "nothing is planned for no targets, or for one that can't fit" {
  expect outline([]) == ""
  expect outline([regular(target("a", shutter: 11h, until: 20h))]) == ""
  expect outline([regular(target("a", from: 11h, until: 20h))]) == ""
}

test "a target gets as many exposures as fit" {
  expect outline([regular(target("a", exposures: Int.max_value(), until: 35m))]) == "a3"
}

test "the higher priority wins a contested window, and an urgent request beats both" {
  low = target("low", until: 15m)
  high = target("high", priority: 2, until: 15m)
  expect outline([regular(low), regular(high)]) == "high1"
  expect outline([urgent(low), regular(high)]) == "low1"
}

test "between equals, the window that closes first wins" {
  expect outline([regular(target("a", until: 16m)), regular(target("b", until: 15m))]) == "b1"
}

test "a target that sets early goes ahead of a better one that can wait" {
  expect outline([regular(target("a", priority: 9)), regular(target("b", until: 15m))]) == "b1 a1"
}

test "a long visit is split around a short window" {
  long = target("a", exposures: 40, priority: 9)
  short = target("b", from: 5h, until: 5h + 15m)
  expect outline([regular(long), regular(short)]) == "a28 b1 a12"
}

test "neighbors are visited together" {
  requests = [("a", 0.0), ("b", 100.0), ("c", 2.0), ("d", 102.0)].map(
    ((name, ra)) => regular(target(name, ra: ra))
  )

  expect outline(requests) == "d1 b1 c1 a1"
}

test "an urgent request is delayed only to save another urgent one" {
  first = urgent(target("a", priority: 9))
  expect outline([first, regular(target("b", until: 15m))]) == "a1"
  expect outline([first, urgent(target("b"))]) == "a1 b1"
  expect outline([first, urgent(target("b", until: 15m))]) == "b1 a1"
}

test "a plan stops fitting when the night runs late" {
  visits = plan(ten_hours, [regular(target("a", until: 20m))], Outset { at: dusk })
  expect still_fits(ten_hours, visits, Outset { at: dusk + 7m })
  expect not still_fits(ten_hours, visits, Outset { at: dusk + 8m })
}

fn requests_of(sketches: [(Sketch, Bool)]) -> List<Request> {
  List.filled_by(sketches.size, at => {
    Request { ..regular(sketches[at].0.named("t{at}")), is_urgent: sketches[at].1 }
  })
}

fn count_for(visits: [Visit], request: Request) -> Int {
  visits.filter(visit => visit.target == request.target).sum(visit => visit.count)
}

test "a plan can be carried out, and takes no more than was asked for" (
  sketches: [(Sketch, Bool)],
) {
  requests = requests_of(sketches)
  timing = Timing { ..ten_hours, dawn: dusk + 4h }
  visits = plan(timing, requests, Outset { at: dusk - 1h })
  var free_at = dusk, last: Target? = none
  for visit in visits {
    if last != visit.target {
      free_at += timing.telescope.slew_time(
        last.map(from => from.position()),
        visit.target.position(),
      )
    }

    expect visit.count > 0 and visit.start >= free_at and visit.start >= visit.target.from
    free_at = visit.start + (visit.target.shutter + 30s) * visit.count
    expect free_at <= visit.target.until and free_at <= dusk + 4h
    last = visit.target
  }

  expect requests.all(request => count_for(visits, request) <= request.wanted)
  expect still_fits(timing, visits, Outset { at: dusk })
}

test "a lesser target never takes an exposure from a better one" (sketches: [(Sketch, Bool)]) {
  var requests = ranked(requests_of(sketches))
  with_least = plan(ten_hours, requests, Outset { at: dusk })
  _ = requests.pop()
  without_least = plan(ten_hours, requests, Outset { at: dusk })
  expect requests.all(
    request => count_for(with_least, request) == count_for(without_least, request)
  )
}
