// Plans what's left of a night.
//
// Targets are placed one at a time, the most important first. Each goes where the most of its
// exposures fit. That may delay or split a visit that's already planned, but never costs it an
// exposure.
import ./night { Target }
import ./timing { Timing }

// A target, and how many exposures it still lacks.
pub data Request { target: Target, is_urgent: Bool, wanted: Int }

// Exposures of one target, back to back. `start` is when the first one begins.
pub data Visit { target: Target, is_urgent: Bool, count: Int, start: Moment }

pub fn Visit.end(self, timing: Timing) -> Moment { @start + timing.slot(@target) * @count }

spec fn is_requested(requests: [Request], name: Text) -> Bool {
  any request in requests { request.target.name == name }
}

spec fn goes_to(visits: [Visit], name: Text) -> Bool {
  any visit in visits { visit.target.name == name }
}

// When the telescope is next free, and what it then points at, if that's known.
pub data Outset { at: Moment, pointing: Target? = none }

// The most important come first. Between equals, that's the one whose window closes sooner.
pub fn ranked(requests: [Request]) -> List<Request> {
  requests.sorted_by(request => {
    (not request.is_urgent, -request.target.priority, request.target.until)
  })
}

pub fn plan(timing: Timing, requests: [Request], outset: Outset) -> List<Visit> {
  claim every name: Text {
    if goes_to(result, name) { is_requested(requests, name) }
  }

  var route = Route { timing, outset: Outset { ..outset, at: max(outset.at, timing.dusk) } }
  in_order = ranked(requests)
  for request in in_order {
    invariant every name: Text {
      if goes_to(route.visits, name) { is_requested(requests, name) }
    }

    if request.is_urgent { route.add(request) }
  }

  route.pin_urgent_visits()
  for request in in_order {
    if not request.is_urgent { route.add(request) }
  }

  route.visits
}

// Whether all of these visits can still be made in this order, however late that makes them.
pub fn still_fits(timing: Timing, visits: [Visit], outset: Outset) -> Bool {
  var route = Route { timing, outset, visits: copy visits }
  route.retime()
  route.visits.all(visit => visit.end(timing) <= timing.closes(visit.target))
}

// A plan in the making. Each visit starts as soon as it can, and `slack[i]` is how much later
// visit i could start without harm to it or to those after it.
type Route {
  timing: Timing,
  outset: Outset,
  visits: List<Visit> = [],
  slack: List<Duration> = [],
  are_urgent_visits_pinned: Bool = false,
}

// A place for a new visit: after the first `split` exposures of visit `at`.
data Place { at: Size, split: Int }

// What a place has room for, and by how much it delays what follows.
data Offer { place: Place, count: Int, start: Moment, delay: Duration }

fn Offer.beats(self, other: Offer) -> Bool {
  (-@count, @delay, @start) < (-other.count, other.delay, other.start)
}

fn Route.pin_urgent_visits(edit self) {
  claim every name: Text {
    if goes_to(@visits, name) { goes_to(old @visits, name) }
  }

  @are_urgent_visits_pinned = true
  @retime()
}

fn Route.add(edit self, request: Request) {
  claim every name: Text {
    if goes_to(@visits, name) { goes_to(old @visits, name) or name == request.target.name }
  }

  var wanted = request.wanted
  while wanted > 0 {
    offer = @best_offer(request, wanted) else return
    @accept(request, offer)
    wanted -= offer.count
  }
}

fn Route.best_offer(self, request: Request, wanted: Int) -> Offer? {
  var best: Offer? = none
  for at in 0..=@visits.size {
    if not @may_have_room(at, request.target) { continue }

    // Splitting a visit only helps near the moment when the new target rises.
    risen = @exposures_before(at, @timing.opens(request.target))
    for split in [0, risen, risen + 1] {
      if split != 0 and not (at < @visits.size and 0 < split < @visits[at].count) { continue }
      offer = @offer(request, wanted, Place { at, split }) else continue
      if best is not some(leader) or offer.beats(leader) { best = offer }
    }
  }

  best
}

// A quick test that spares most of the work on a crowded night. It leaves out the moves.
fn Route.may_have_room(self, at: Size, target: Target) -> Bool {
  next = @visits.get(at) else return true
  free_at = if at > 0 { @visits[at - 1].end(@timing) } else { @outset.at }
  next.start + @slack[at] - free_at >= target.shutter
}

// How many exposures the visit at `at` would have finished by `moment`, if it went on for ever.
fn Route.exposures_before(self, at: Size, moment: Moment) -> Int {
  visit = @visits.get(at) else return 0
  (moment - visit.start) / @timing.slot(visit.target)
}

fn Route.offer(self, request: Request, wanted: Int, place: Place) -> Offer? {
  target = request.target
  (free_at, pointing) = @state_at(place)
  start = max(free_at + @timing.move(pointing, target), @timing.opens(target))
  slot = @timing.slot(target)
  count_in_window = min(wanted, (@timing.closes(target) - start) / slot)
  if count_in_window < 1 { return none }

  next = @visits.get(place.at) else {
    // Lengthening the night costs an urgent request nothing, so it lines up behind its betters.
    delay = if request.is_urgent { 0s } else { start + slot * count_in_window - free_at }
    return Offer { place, count: count_in_window, start, delay }
  }

  next_start = next.start + @timing.slot(next.target) * place.split
  leave_by = next_start - @timing.move(target, next.target)
  count = min(count_in_window, (leave_by + @slack[place.at] - start) / slot)
  if count < 1 { return none }
  Offer { place, count, start, delay: max(start + slot * count - leave_by, 0s) }
}

// When the telescope is free at this place, and what it points at.
fn Route.state_at(self, place: Place) -> (Moment, read Target?) {
  if place.split > 0 {
    visit = @visits[place.at]
    (visit.start + @timing.slot(visit.target) * place.split, visit.target)
  } else if place.at > 0 {
    (@visits[place.at - 1].end(@timing), @visits[place.at - 1].target)
  } else {
    (@outset.at, @outset.pointing)
  }
}

fn Route.accept(edit self, request: Request, offer: Offer) {
  claim every name: Text {
    if goes_to(@visits, name) { goes_to(old @visits, name) or name == request.target.name }
  }

  var at = offer.place.at
  if offer.place.split > 0 {
    head = Visit { ..@visits[at], count: offer.place.split }
    @visits[at].count -= head.count
    @visits.insert(at, head)
    at += 1
  }

  Request { target, is_urgent, .. } = request
  @visits.insert(at, Visit { target, is_urgent, count: offer.count, start: offer.start })
  @retime()
}

fn Route.retime(edit self) {
  claim @visits.size == old @visits.size
  claim every at in 0..@visits.size { @visits[at].target.name == (old @visits)[at].target.name }

  var idle = List<Duration>()
  for at in 0..@visits.size {
    (free_at, pointing) = @state_at(Place { at, split: 0 })
    arrival = free_at + @timing.move(pointing, @visits[at].target)
    @visits[at].start = max(arrival, @timing.opens(@visits[at].target))
    idle.push(@visits[at].start - arrival)
  }

  @slack = List.filled(@visits.size, 0s)
  var room_after: Duration = forever
  for at, visit in reverse @visits {
    if not (visit.is_urgent and @are_urgent_visits_pinned) {
      @slack[at] = min(@timing.closes(visit.target) - visit.end(@timing), room_after)
    }

    room_after = @slack[at] + idle[at]
  }
}
