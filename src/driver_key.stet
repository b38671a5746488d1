// Whether the exposure that's under way is finished or interrupted.
part of driver

// Decides the fate of the exposure that's under way, if any. If that has to wait for another look,
// it returns when to take it.
fn Driver.weigh_exposure(edit self) -> Moment? {
  claim old @must_weigh_exposure or Station.press_interrupt never called

  if not @must_weigh_exposure or @session.stage is not :exposing | :reading_out { return none }
  job = copy (@session.job else return none)
  now = Station.now()
  if not @session.can_interrupt(@timing, now) {
    log("finishing {job.target.name}: readout is too close, or has begun")
  } else {
    // No news can take back a stop or a cancel, so those needn't wait for it.
    is_settled = @is_stopping or @roster.canceled.has(job.target.name)
    if @look.is_stale(@timing, now) and not is_settled { return now }
    verdict = @verdict_on(job)
    if verdict.interrupts and not @session.try_interrupt(@timing) {
      @report_held_key(job)
      return Station.now() + @timing.allowance()
    }

    decision = if verdict.interrupts { "interrupting" } else { "finishing" }
    log("{decision} {job.target.name}: {verdict.reason}")
  }

  @must_weigh_exposure = false
  none
}

// If readout came too close while the news was being weighed, the next look says that instead.
fn Driver.report_held_key(edit self, job: Job) {
  if @wait.has_reported_held_key or not @session.can_interrupt(@timing, Station.now()) { return }
  @wait.has_reported_held_key = true
  log("can't interrupt {job.target.name} yet: the console is printing")
}

fn Driver.verdict_on(self, job: Job) -> Verdict {
  claim (result is :canceled) == @roster.canceled.has(job.target.name)

  if @roster.canceled.has(job.target.name) { return :canceled }
  if @is_stopping { return :stopping }
  now = Station.now()
  elapsed = now - (@session.opened_at else panic("only an exposure that has begun is weighed"))
  if @is_cloudy { return weighing.for_clouds(job.target.shutter, elapsed) }
  weighing.for_urgent(@timing, @roster.requests(@session), job.target, elapsed, now)
}
