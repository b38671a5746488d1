// What the driver does while the console is free: it makes a plan, and types its next command.
part of driver

data Plan {
  visits: List<Visit>? = none,  // It's none when a new plan is needed.
  time_to_make: Duration = 0s,  // what the last one took
}

fn Plan.drop(edit self) { @visits = none }

// Plans are only made at the prompt, so the first visit is the one that the exposure was for.
fn Plan.note_confirmed(edit self) {
  if edit @visits is some(visits) {
    visits[0].count -= 1
    if visits[0].count == 0 { _ = visits.remove(0) }
    if visits.is_empty() { @drop() }  // Time that was saved may leave room for more.
  }
}

fn Driver.take_next_step(edit self) -> Next {
  claim if old @is_cloudy or old @is_stopping { Station.type_command never called }
  claim before Station.type_command(command) { not (old @roster).canceled.has(aim_of(command)) }
  claim @is_cloudy == old @is_cloudy
  claim @is_stopping == (old @is_stopping or Station.add_to_record returned :failed(_))

  // A step that has waited for the disk types nothing, so the news is looked at first.
  claim not (Station.add_to_record called and Station.type_command called)
  claim if result is :end(_) { identical(@session, old @session) }
  claim result is not :end(:console_failed(_))
  claim identical(@roster, old @roster) and @session.heard == old @session.heard

  @must_weigh_exposure = false
  if @is_stopping { return :end(:stopped) }
  now = Station.now()
  if now >= @timing.dawn { return :end(:finished) }
  if @is_cloudy { return @await_news() }
  visits = @plan.visits else {
    @replan()
    return :wait(now)  // Something may have happened while the plan was being made.
  }

  target = copy (visits.first() else return @await_news()).target
  move = @timing.move(@session.pointing, target)

  // It leaves just in time, so as not to point at something that has yet to rise.
  leave_at = max(@timing.opens(target) - move, @timing.dusk)
  if now < leave_at { return :wait(leave_at) }

  if @look.is_stale(@timing, now) { return :wait(now) }

  // Any delay may have spoiled the plan, but for one that this command's own allowance covers.
  if not planner.still_fits(@timing, visits, @outset(now - @timing.allowance())) {
    @plan.drop()
    return :wait(now)
  }

  if @session.pointing?.name == target.name { @expose(target.name) } else { @slew(target, move) }
  :wait(now)
}

// With nothing to observe, the night only goes on while news may still come.
fn Driver.await_news(self) -> Next {
  if @agenda.may_have_more() { :wait(@timing.dawn) } else { :end(:finished) }
}

// A plan for a long list takes a while to make. If it began now, it would be late when it was
// ready, and so would each plan that replaced it.
fn Driver.replan(edit self) {
  began = Station.now()
  outset = @outset(began + @plan.time_to_make * 2)
  visits = planner.plan(@timing, @roster.requests(@session), outset)
  ready = @outset(Station.now())

  // One slow plan, as when the driver was suspended, mustn't cost the next plan hours of the night.
  was_too_careful = @plan.time_to_make > (ready.at - began) * 4 + @timing.allowance()
  @plan.time_to_make = ready.at - began
  if was_too_careful or not planner.still_fits(@timing, visits, ready) { return }

  log(
    if visits.first() is some(next) {
      count = visits.sum(visit => visit.count).with_noun("exposure", "exposures")
      "plan: {count}, starting with {next.target.name} at {report.clock(next.start)}"
    } else {
      "plan: nothing more to observe"
    }
  )

  @plan.visits = visits
}

fn Driver.outset(self, at: Moment) -> Outset { Outset { at, pointing: @session.pointing } }

fn Driver.slew(edit self, target: Target, expected: Duration) {
  @book()
  @session.slew(target)
  @begin_wait(expected)
  log("moving to {target.name}")
}

// The session checks the target as the scripter gave it, and not the plan's copy.
fn Driver.expose(edit self, name: Str) {
  claim @is_stopping == (old @is_stopping or Station.add_to_record returned :failed(_))
  claim not (Station.add_to_record called and Station.type_command called)

  target = @roster.given(name) else panic("only the roster's targets are planned")
  if @recorder.is_on and not @recorder.has_reserved(target) { return @reserve_frame(target) }
  @book()
  if not @session.try_expose(@timing, target) {
    @plan.drop()
    return
  }

  @recorder.reservation = none
  @begin_wait(@timing.expected_length(target))
  number = @session.total(target) + 1
  log("exposing {name} for {target.shutter}, {number} of {target.exposures}")
}
