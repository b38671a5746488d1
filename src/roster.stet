// The night's targets, and which of them are canceled or are resting after a failure.
import ./agenda { Agenda, Notice }
import ./night { News, Night, Target }
import ./planner { Request }
import ./record { Record }
import ./session { Session }

// `pause` is how long the target will rest if it fails again.
type Listing { target: Target, is_urgent: Bool, rests_until: Moment? = none, pause: Duration = 0s }

pub type Roster { listings: Map<Text, Listing>, pub readonly canceled: Set<Text> = Set() }
  claim every name, listing in @listings { listing.target.name == name }

  // A target stays as the scripter gave it, and nothing takes back a cancel.
  claim every method { @keeps_all_of(old self) }

pub spec fn Roster.keeps_all_of(self, earlier: Roster) -> Bool {
  every name: Text {
    (if earlier.given(name) is some(target) { identical(@given(name), target) })
      and (@canceled.has(name) or not earlier.canceled.has(name))
  }
}

// Each target that's known was known before, or came in this news.
pub spec fn Roster.gains_only(self, earlier: Roster, news: [News]) -> Bool {
  every name: Text {
    if @given(name) is some(target) {
      identical(earlier.given(name), target) or any item in news { item.asks_for(target) }
    }
  }
}

// The target of this name, as the scripter gave it.
pub fn Roster.given(self, name: Str) -> Target? { @listings.get(name)?.target }

pub fn Roster.new(targets: [Target]) -> Roster {
  claim every target in targets { result.given(target.name) is not none }
  claim every name: Text {
    if result.given(name) is some(kept) {
      any target in targets { identical(target, kept) }
    }
  }

  Roster {
    listings: Map.of(targets, target => (target.name, Listing { target, is_urgent: false })),
  }
}

// The night's targets, with the urgent requests and the cancels that had come by the end of the
// record.
pub fn Roster.after(tonight: Night, past: Record) -> Roster {
  var roster = Roster.new(tonight.targets)
  var news = Agenda.new(tonight, past, past.resumes_at(tonight.dusk))
  for notice in news.take_backlog() { _ = roster.take_in(notice) }
  roster
}

// Returns false if the news is to be ignored. The weather is no concern of the roster's.
pub fn Roster.take_in(edit self, notice: Notice) -> Bool {
  match notice.news {
    :urgent(target) => @add_urgent(target)
    :cancel(cancel) => @cancel(cancel.name, is_recorded: notice.standing is :recorded)
    :clouds | :clear => true
  }
}

// Returns false if the name is taken, even by a canceled target that's no longer listed.
fn Roster.add_urgent(edit self, target: Target) -> Bool {
  claim result == ((old self).given(target.name) is none and not @canceled.has(target.name))
  claim every name: Text {
    is_added = result and name == target.name
    identical(@given(name), if is_added { target } else { (old self).given(name) })
  }

  if @listings.has(target.name) or @canceled.has(target.name) { return false }
  @listings[target.name] = Listing { target, is_urgent: true }
  true
}

// Returns false if the name isn't known, or is already canceled. A recorded cancel's name was known
// when it came, though its target may have been deleted since.
fn Roster.cancel(edit self, name: Str, is_recorded: Bool) -> Bool {
  claim result == ((is_recorded or @given(name) is not none) and not (old @canceled).has(name))
  claim every other: Text {
    @canceled.has(other) == ((old @canceled).has(other) or (result and other == name))
  }

  (is_recorded or @listings.has(name)) and @canceled.add(name)
}

pub fn Roster.targets(self) -> List<Target> {
  claim every target in result { identical(@given(target.name), target) }
  claim every name: Text {
    @given(name) is none or result.any(target => target.name == name)
  }

  claim result.all_distinct(target => target.name)

  @listings.map((_, listing) => listing.target)
}

// Each target, with its confirmed exposures over the whole night.
pub fn Roster.results(self, session: Session) -> List<(Target, Int)> {
  @targets().map(target => (target, session.total(target)))
}

// What's left to do, going by what the console has confirmed.
pub fn Roster.requests(self, session: Session) -> List<Request> {
  // A rest can only make a window open later, and a request is for just what the target lacks.
  claim every request in result {
    @given(request.target.name) is some(given)
      and given.from <= request.target.from
      and identical(request.target, Target { ..given, from: request.target.from })
      and 0 < request.wanted == given.exposures - session.total(given)
  }

  claim every request in result { not @canceled.has(request.target.name) }

  // A target that lacks exposures is only left out if it's canceled, or is resting until its window
  // has closed.
  claim every name, listing in @listings {
    session.total(listing.target) >= listing.target.exposures
      or @canceled.has(name)
      or (listing.rests_until is some(rested) and rested >= listing.target.until)
      or result.any(request => request.target.name == name)
  }

  @listings.filter_map((name, listing) => {
    if @canceled.has(name) { return none }
    wanted = listing.target.exposures - session.total(listing.target)
    from = max(listing.target.from, listing.rests_until else listing.target.from)
    if wanted <= 0 or from >= listing.target.until { return none }
    Request { target: Target { ..listing.target, from }, is_urgent: listing.is_urgent, wanted }
  })
}

// A first failure is tried again at once. After that the rests double, so that one bad target can't
// take the night, and a passing fault doesn't cost a target for good.
pub fn Roster.note_failure(edit self, name: Str, now: Moment, wasted: Duration) {
  edit listing = @listings.get(name) else panic("only the roster's targets are observed")
  listing.rests_until = now + listing.pause
  listing.pause = max(listing.pause * 2, max(wasted, 1m))
}

pub fn Roster.note_success(edit self, name: Str) {
  edit listing = @listings.get(name) else panic("only the roster's targets are observed")
  listing.pause = 0s
}
