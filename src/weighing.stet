// Whether an exposure is worth finishing. Whether it's safe to interrupt is the session's business.
import ./night { Target }
import ./planner { Outset, Request, Visit }
import ./timing { Timing }

pub table Verdict | interrupts: Bool | reason: Str {
  nearly_done     | false            | "it's nearly done"
  spoiled         | true             | "clouds would spoil it"
  stopping        | true             | "the driver is stopping"
  canceled        | true             | "it was canceled"
  saves_request   | true             | "an urgent request would lose exposures"
  speeds_request  | true             | "an urgent request's wait would cost more"
  worth_more      | false            | "stopping it would cost more than it gains"
}

// An exposure can stand clouds for its last fifth.
pub fn for_clouds(shutter: Duration, elapsed: Duration) -> Verdict {
  if shutter - elapsed <= shutter / 5 { :nearly_done } else { :spoiled }
}

// Plans the urgent requests both ways, and compares. Exposures matter first, by rank. If those come
// out the same, it sets the waits that are saved against the time that's thrown away, each
// multiplied by its target's priority.
pub fn for_urgent(
  timing: Timing,
  requests: [Request],
  current: Target,
  elapsed: Duration,
  now: Moment,
) -> Verdict {
  urgent = planner.ranked(requests.filter(request => request.is_urgent))
  stopping =
    planner.plan(timing, urgent, Outset { at: now + timing.allowance(), pointing: current })
  first = stopping.first() else return :worth_more
  if first.target.name == current.name { return :worth_more }

  left_after =
    urgent.map(request => Request { ..request, wanted: request.wanted - share(request, current) })
  free_at = now - elapsed + timing.slot(current)
  finishing = planner.plan(timing, left_after, Outset { at: free_at, pointing: current })

  if_stopped = urgent.map(request => planned(stopping, request))
  if_finished = urgent.map(request => planned(finishing, request) + share(request, current))
  if if_stopped > if_finished { return :saves_request }
  if if_stopped < if_finished { return :worth_more }

  var cost_of_waiting = 0s
  for request in urgent {
    if request.target.name == current.name { continue }
    sooner = first_start(stopping, request) else continue
    later = first_start(finishing, request) else panic("both plans have the same exposures")

    // Stopping only adds room. If a request then starts later, it has given way to a better one.
    cost_of_waiting += max(later - sooner, 0s) * request.target.priority
  }

  if cost_of_waiting > elapsed * current.priority { :speeds_request } else { :worth_more }
}

// What the request gets from the current exposure, if that's finished.
fn share(request: Request, current: Target) -> Int {
  if request.target.name == current.name { 1 } else { 0 }
}

fn planned(visits: [Visit], request: Request) -> Int {
  visits.sum(visit => if visit.target.name == request.target.name { visit.count } else { 0 })
}

fn first_start(visits: [Visit], request: Request) -> Moment? {
  visits.first_where(visit => visit.target.name == request.target.name)?.start
}
