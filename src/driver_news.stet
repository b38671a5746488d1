// How the driver takes in news. The order that it comes in is the agenda's business.
part of driver

fn Driver.take_all(edit self, notices: [Notice]) {
  claim @roster.gains_only(old @roster, news_in(notices))

  for notice in notices { @take_news(notice) }
}

fn Driver.take_news(edit self, notice: Notice) {
  claim @is_cloudy == (notice.news is :clouds or (notice.news is not :clear and old @is_cloudy))
  claim @roster.gains_only(old @roster, [notice.news])

  // A cancel is for its own name, if that's known or was when it was recorded, and for no other.
  claim every name: Text {
    is_named = notice.news is :cancel(cancel)
      and cancel.name == name
      and (notice.standing is :recorded or @roster.given(name) is not none)
    @roster.canceled.has(name) == (is_named or (old @roster).canceled.has(name))
  }

  // It never puts another target's exposure in question, unless it can't be recorded.
  claim if notice.news is :cancel(cancel) and (old @session.job)?.target.name != cancel.name {
    @must_weigh_exposure == old @must_weigh_exposure or Station.add_to_record returned :failed(_)
  }

  // A weather station may say the same thing every minute.
  news = notice.news
  if news == if @is_cloudy { :clouds } else { :clear } { return }
  @book()
  if not @roster.take_in(notice) { return log(report.ignored(news)) }
  if news.is_weather() { @is_cloudy = news is :clouds }
  if news is :clouds { @recorder.call_off_reservation() }
  @plan.drop()
  if notice.standing is :to_record(at) { _ = @keep(:news(news), at) }
  log(report.news(news))

  // Weighing an exposure again without another target could tip it toward an urgent request.
  if news is :cancel(cancel) and @session.job?.target.name != cancel.name { return }
  @must_weigh_exposure = true
}
