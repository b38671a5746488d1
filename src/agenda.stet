// The order in which a run takes in news, and which of that news it records.
//
// News comes from the night's file, from the record of earlier runs, and live. A run takes in:
//
// 1. At its start, the backlog, which is all the recorded news and the file's news that has come.
// 2. At each look, the file's news that has to go ahead of the live news, then the live news as it
//    was read, and then the rest of the file's news that's due.
//
// Each of the rules below decides one part of that. None of them changes an item's own time.
import ./night { Bulletin, News, Night, Target, is_requested }
import ./record { Record }
import ./station { Event }

// How a piece of news stands with the record.
pub type Standing =
  | recorded  // It's from an earlier run's line.
  | to_record(at: Moment)
  | unrecorded

// A piece of news whose turn has come.
pub data Notice { news: News, standing: Standing }

pub type Agenda {
  backlog: List<Notice>,
  upcoming: List<Bulletin>,  // the rest of the file's news, the next item last
  old_news_until: Moment,    // Any later run has the file's news up to then in its backlog.
  has_live_news_ended: Bool = false,
}

// The agenda of a run that starts at `now`.
pub fn Agenda.new(tonight: Night, past: Record, now: Moment) -> Agenda {
  claim every target: Target {
    if result.holds(target) {
      is_requested(tonight.news, target) or is_requested(past.news, target)
    }
  }

  old_news_until = min(now, past.resumes_at(tonight.dusk))
  recorded = place_recorded(past.news)
  canceled_at = first_cancels(recorded)
  var placed = List<Placed>(), upcoming = List<Bulletin>()
  for filed in tonight.news {
    invariant every target: Target {
      if is_placed(placed, target) or is_requested(upcoming, target) {
        is_requested(tonight.news, target)
      }
    }

    match place_filed(filed, canceled_at, now) {
      :in_backlog(place) => placed.push(Placed { place, bulletin: filed, is_recorded: false })
      :upcoming => upcoming.push(filed)
      :already_recorded => {}
    }
  }

  backlog = in_order(placed + recorded, is_carrying_on: past.opening is not none).map(item => {
    if item.is_recorded {
      Notice { news: item.bulletin.news.value, standing: :recorded }
    } else {
      notice_of(item.bulletin, old_news_until)
    }
  })

  upcoming.sort_by(filed => filed.at)
  upcoming.reverse()
  Agenda { backlog, upcoming, old_news_until }
}

// The backlog is sorted by `place`. That's the item's own time, unless the time can't be right
// because the clock was set back or the file was edited.
data Placed { place: Moment, bulletin: read Bulletin, is_recorded: Bool }

// In a tie, the file's items keep their order, and go ahead of the record's. But a run that carries
// on takes clouds last, so that they win.
fn in_order(take placed: List<Placed>, is_carrying_on: Bool) -> List<Placed> {
  claim every target: Target {
    if is_placed(result, target) { is_placed(old placed, target) }
  }

  placed.sort_by(item => (item.place, is_carrying_on and item.bulletin.news.value is :clouds))
  placed
}

// Where the order of the record's lines matters, it's kept.
fn place_recorded(recorded: [Bulletin]) -> List<Placed> {
  claim every target: Target {
    if is_placed(result, target) { is_requested(recorded, target) }
  }

  var places = recorded.map(bulletin => bulletin.at)

  // A cancel comes no earlier than the request that it canceled.
  var requested_at = Map<Text, Moment>()
  for line, bulletin in recorded {
    if bulletin.news.value is :urgent(target) { requested_at[target.name] = bulletin.at }
    if bulletin.news.value is :cancel(cancel) and requested_at.get(cancel.name) is some(request) {
      places[line] = max(bulletin.at, request)
    }
  }

  // A weather report comes before the one on any later line, so the last keeps its own time.
  var next_report: Moment? = none
  for line, bulletin in reverse recorded {
    if not bulletin.news.value.is_weather() { continue }
    if next_report is some(later) { places[line] = min(bulletin.at, later - 1us) }
    next_report = places[line]
  }

  List.filled_by(recorded.size, line => {
    Placed { place: places[line], bulletin: recorded[line], is_recorded: true }
  })
}

// The place of each name's first recorded cancel.
fn first_cancels(recorded: [Placed]) -> Map<Text, Moment> {
  var canceled_at = Map<Text, Moment>()
  for item in recorded {
    if item.bulletin.news.value is :cancel(cancel) {
      _ = canceled_at.get_or_insert(cancel.name, item.place)
    }
  }

  canceled_at
}

type Placement = in_backlog(place: Moment) | upcoming | already_recorded

fn place_filed(filed: Bulletin, canceled_at: Map<Text, Moment>, now: Moment) -> Placement {
  match filed.news.value {
    // A cancel that's ignored isn't recorded. So a request that the record cancels had come by
    // then, whatever the file or the clock now says.
    :urgent(target) if canceled_at.get(target.name) is some(canceled) =>
      :in_backlog(min(filed.at, canceled))
    _ if filed.at > now => :upcoming
    :cancel(cancel) if canceled_at.get(cancel.name) == filed.at => :already_recorded
    else => :in_backlog(filed.at)
  }
}

// Of the file's news, only a cancel is recorded. The next run might otherwise start before it, or
// take it in ahead of the live request that it canceled.
fn notice_of(filed: Bulletin, old_news_until: Moment) -> Notice {
  news = filed.news.value
  needs_line = news is :cancel(_) and filed.at > old_news_until
  Notice { news, standing: if needs_line { :to_record(filed.at) } else { :unrecorded } }
}

pub fn Agenda.take_backlog(edit self) -> List<Notice> {
  claim hands_over(old self, self, result)

  replace(edit @backlog, [])
}

// When the file's next item is due.
pub fn Agenda.next_due(self) -> Moment? { @upcoming.last()?.at }

pub fn Agenda.end_live_news(edit self) { @has_live_news_ended = true }

pub fn Agenda.may_have_more(self) -> Bool { not @has_live_news_ended or not @upcoming.is_empty() }

// Live news doesn't say when it came, so after a delay it may be older or newer than the file's
// news that's due at the same look. The safer order is taken. This returns the file's news that
// goes first.
pub fn Agenda.take_ahead_of(edit self, events: [Event], looked_at: Moment) -> List<Notice> {
  claim hands_over(old self, self, result)

  // Live clouds have the last word, so all the file's news goes first.
  last_report = events.last_where(event => event is :news(news) and news.is_weather())
  if last_report is some(:news(:clouds)) { return @take_due(looked_at) }

  // A request goes ahead of its live cancel, or that would be ignored.
  var requests = List<Notice>()
  for event in events {
    :news(:cancel(cancel)) = event else continue
    position = @upcoming.find_last_where(filed => {
      filed.at <= looked_at and filed.news.value is :urgent(target) and target.name == cancel.name
    }) else continue

    requests.push(notice_of(@upcoming.remove(position), @old_news_until))
  }

  requests
}

// Live news is recorded at the time of its look. But the file's clouds that are due at that look
// come after a live clear sky, and the next run would go by the clear sky's later time.
pub fn Agenda.notice_of_live(self, news: News, looked_at: Moment) -> Notice {
  is_overruled = news is :clear and @last_report_due(looked_at) is some(:clouds)
  Notice { news, standing: if is_overruled { :unrecorded } else { :to_record(looked_at) } }
}

fn Agenda.last_report_due(self, looked_at: Moment) -> read News? {
  @upcoming.first_where(
    filed => filed.at <= looked_at and filed.news.value.is_weather()
  )?.news.value
}

// An item that has come due since the look waits for the next, since older news may be unread.
pub fn Agenda.take_due(edit self, looked_at: Moment) -> List<Notice> {
  claim hands_over(old self, self, result)

  var due = List<Notice>()
  while @upcoming.last() is some(filed) and filed.at <= looked_at {
    due.push(notice_of(filed, @old_news_until))
    _ = @upcoming.pop()
  }

  due
}

pub spec fn asks_for(notices: [Notice], target: Target) -> Bool {
  any notice in notices { notice.news.asks_for(target) }
}

spec fn is_placed(placed: [Placed], target: Target) -> Bool {
  any item in placed { item.bulletin.news.value.asks_for(target) }
}

// Whether an urgent request for this very target has yet to be taken from the agenda.
pub spec fn Agenda.holds(self, target: Target) -> Bool {
  asks_for(@backlog, target) or is_requested(@upcoming, target)
}

pub spec fn Agenda.has_same_items_as(self, other: Agenda) -> Bool {
  identical(@backlog, other.backlog) and identical(@upcoming, other.upcoming)
}

// No request is made up. Each one that's taken, or is still held, was held before.
pub spec fn hands_over(earlier: Agenda, later: Agenda, taken: [Notice]) -> Bool {
  every target: Target {
    if later.holds(target) or asks_for(taken, target) { earlier.holds(target) }
  }
}
