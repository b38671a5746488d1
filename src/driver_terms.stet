// The terms that the driver's claims use. None of this runs.
part of driver

spec fn news_in(notices: [Notice]) -> [News] { notices.map(notice => notice.news) }

spec fn news_among(events: [Event]) -> [News] {
  events.filter_map(event => if event is :news(news) { news } else { none })
}

spec fn has_come_as_news(target: Target) -> Bool {
  any Station.next_events(_) returned answer {
    answer is :ok(events) and any news in news_among(events) { news.asks_for(target) }
  }
}

// Whether the scripter gave this very target, in the night's file or during this run or an earlier
// one.
spec fn is_asked_for(tonight: Night, past: Record?, target: Target) -> Bool {
  (any listed in tonight.targets { identical(listed, target) })
    or is_requested(tonight.news, target)
    or (past is some(earlier) and is_requested(earlier.news, target))
    or has_come_as_news(target)
}

// The same, for a driver that's already set up.
spec fn is_known(start: Driver, target: Target) -> Bool {
  identical(start.roster.given(target.name), target)
    or start.agenda.holds(target)
    or has_come_as_news(target)
}

// The driver makes up no target, on its roster or on its agenda.
spec fn knows_only_what_was_asked(start: Driver, later: Driver) -> Bool {
  (every name: Text {
    if later.roster.given(name) is some(target) { is_known(start, target) }
  })
    and every target: Target {
      if later.agenda.holds(target) { start.agenda.holds(target) }
    }
}

spec fn has_row(results: [(Target, Int)], name: Text) -> Bool {
  any (target, _) in results { target.name == name }
}

spec fn reports_counts(results: [(Target, Int)], session: Session) -> Bool {
  (every (target, count) in results { count == session.total(target) })
    and every name: Text { session.confirmed(name) == 0 or has_row(results, name) }
}

// Every reply that the station has delivered, in order.
spec fn replies_delivered() -> [Reply] {
  Station.next_events.calls.flat_map(call => if call.result is some(:ok(events)) {
    replies_among(events)
  } else {
    []
  })
}

spec fn loses_console(events: [Event]) -> Bool {
  any event in events { event is :console_lost(_) }
}

// If this is true of the clock's latest reading, the clock has gone backward.
spec fn has_clock_passed(moment: Moment) -> Bool {
  any Station.now returned now { now > moment }
}

// The sky is as the latest piece of news left it.
spec fn follows_news(was_cloudy: Bool, is_cloudy: Bool) -> Bool {
  if Driver.take_news called {
    last Driver.take_news(informed) returned _ and is_cloudy == informed.is_cloudy
  } else {
    is_cloudy == was_cloudy
  }
}

// The accounts keep their start, and only move on to a time that the clock has shown.
spec fn follows_clock(earlier: Ledger, later: Ledger) -> Bool {
  later.began == earlier.began
    and (later.through == earlier.through or any Station.now returned now { now == later.through })
}

spec fn is_above_all_typed(frame: Int) -> Bool {
  every Station.type_command(command) returned _ {
    if command is :expose(typed, _) { typed < frame }
  }
}

// Whether the station has kept a line for this frame, with this target's name and settings.
spec fn is_on_record(frame: Int, target: Target) -> Bool {
  any Station.add_to_record(_, entry) returned answer {
    answer is :kept
      and entry is :expose(kept)
      and (kept.frame, kept.name, kept.shutter) == (frame, target.name, target.shutter)
      and identical((kept.ra, kept.dec), (target.ra, target.dec))
  }
}

spec fn aim_of(command: Command) -> Text {
  match command {
    :slew(target) | :expose(_, target) => target.name
  }
}

spec fn has_been_canceled(name: Text) -> Bool {
  any Roster.cancel(_, named, _) returned is_taken { is_taken and named == name }
}

spec fn has_every_cancel(roster: Roster) -> Bool {
  every name: Text { roster.canceled.has(name) or not has_been_canceled(name) }
}
