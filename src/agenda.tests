import ./samples { bulletins_of, cancel, dusk, record_of, target }

// The agenda of a run that starts an hour after dusk. It carries on if it's given a record.
fn agenda_of(filed: [(Duration, News)], source: Str = "") -> Agenda {
  tonight = Night { dusk, dawn: dusk + 10h, targets: [], news: bulletins_of(filed) }
  Agenda.new(tonight, record.parse(source), dusk + 1h)
}

fn news_in(notices: [Notice]) -> List<News> { notices.map(notice => notice.news) }

test "the backlog is in order of time, with clouds last in a tie" {
  recorded = record_of([(10m, :clear), (30m, :clouds), (4h, :clouds)])
  var agenda = agenda_of([(2h, :clear), (30m, :clear), (1h, :clear)], recorded)
  expect agenda.take_backlog().map(notice => (notice.news, notice.standing)) == [
    (:clear, :recorded),
    (:clear, :unrecorded),
    (:clouds, :recorded),
    (:clear, :unrecorded),
    (:clouds, :recorded),
  ]

  expect agenda.next_due() == dusk + 2h
}

test "a tie in the file goes by the file's order, unless the run carries on" {
  is_carrying_on = each(false, true)
  filed = [(30m, News.clouds), (30m, News.clear)]
  var agenda = agenda_of(filed, if is_carrying_on { record_of() } else { "" })
  expect news_in(agenda.take_backlog()).last()
    == if is_carrying_on { News.clouds } else { News.clear }
}

test "recorded weather keeps the order of its lines, whatever their times" {
  var agenda = agenda_of([], record_of([(4h, :clear), (30m, :clouds), (30m, :clear)]))
  expect news_in(agenda.take_backlog()) == [:clear, :clouds, :clear]
}

test "the file's news that's due follows a look's live news, unless that ends in clouds" {
  (live, ahead) = each((News.clear, 0), (News.clouds, 2))
  var agenda = agenda_of([(4h, :clouds), (3h, :clouds), (2h, :clear)])
  first = agenda.take_ahead_of([:news(:clouds), :news(live)], dusk + 3h)
  expect first.size == ahead and news_in(first + agenda.take_due(dusk + 3h)) == [:clear, :clouds]
}

test "a request that's due goes ahead of its live cancel" {
  (a, b) = (News.urgent(target("a")), News.urgent(target("b")))
  var agenda = agenda_of([(2h, a), (3h, b), (4h, :urgent(target("c")))])
  expect news_in(agenda.take_ahead_of([:news(cancel("b")), :news(cancel("c"))], dusk + 3h)) == [b]
  expect news_in(agenda.take_due(dusk + 3h)) == [a]
}

test "a live clear sky is recorded, unless the file's clouds are due to overrule it" {
  agenda = agenda_of([(2h, :clouds), (3h, :clear)])
  (after, is_overruled) = each((2h - 1us, false), (2h, true), (3h, false))
  expect agenda.notice_of_live(:clear, dusk + after).standing
    == if is_overruled { Standing.unrecorded } else { Standing.to_record(dusk + after) }
}
