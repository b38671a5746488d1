// Runs the night: follows the plan, listens to the console, and plans again when things change.
part driver_record, driver_terms

import ./agenda { Agenda, Notice }
import ./ledger { Activity, Ledger }
import ./night { Night, Target, is_requested }
import ./planner { Outset, Visit }
import ./protocol { Command, Reply, is_readout_open }
import ./record { Entry, Record, Saved }
import ./report
import ./roster { Roster }
import ./session { Job, Outcome, Session }
import ./station { Event, Station, replies_among }
import ./timing { Timing }
import ./weighing { Verdict }

pub type Ending = finished | stopped | console_failed(reason: Text)

// `results` has each target with its confirmed exposures.
pub data Summary {
  ending: Ending,
  results: List<(Target, Int)>,
  canceled: Set<Text>,
  ledger: Ledger,
  discarded: Duration,
  record_failure: Text?,
}

// The summary of a night that stops before it has begun, because its record can't be written.
pub fn Summary.unbegun(tonight: Night, past: Record, record_failure: Text) -> Summary {
  roster = Roster.after(tonight, past)
  Summary {
    ending: :stopped,
    results: roster.results(Session.new(past)),
    canceled: roster.canceled,
    ledger: Ledger.new(tonight.dusk),
    discarded: 0s,
    record_failure,
  }
}

pub fn Summary.text(self) -> Text { report.summary(@results, @canceled, @ledger, @discarded) }

type Driver {
  timing: Timing,
  roster: Roster,
  session: Session,
  ledger: Ledger,
  plan: List<Visit>? = none,          // It's none when a new one is needed.
  planning_time: Duration = 0s,       // what the last plan took to make
  answer_due: Moment,                 // when the console should be back at its prompt
  looked_at: Moment,                  // It has been told all that happened up to then.
  previous_look: Moment,              // What the last look found came after this.
  has_waited_for_disk: Bool = false,  // since that look
  has_reported_delay: Bool = false,
  has_reported_held_key: Bool = false,
  has_allowed_last_readout: Bool = false,
  reads_until: Moment? = none,  // for an answer whose time was up while the console was printing
  agenda: Agenda,
  is_listening_for_news: Bool = true,
  is_stopping: Bool = false,
  is_cloudy: Bool = false,
  has_unweighed_news: Bool = false,
  exposing_before_job: Duration = 0s,
  confirmed_exposing: Duration = 0s,
  is_recording: Bool,
  record_failure: Text? = none,
  recorded_at: Moment? = none,  // the time in the last line that this run added
  reservation: Reservation? = none,
}
  // No target gets more exposures than it asked for, and nothing else gets any.
  claim every name: Text {
    if @roster.given(name) is some(target) {
      @session.past.credit(target) + @session.confirmed(name) <= target.exposures
    } else {
      @session.confirmed(name) == 0
    }
  }
  claim if @session.job is some(job) and job.frame is not none {
    identical(@roster.given(job.target.name), job.target)
  }
  claim if @reservation is some(made) { identical(@roster.given(made.target.name), made.target) }
  claim every method { identical(@session.past, old @session.past) }
  claim every method { @is_recording == old @is_recording }

  // Frame numbers only rise, and a reservation is for a line that has been kept.
  claim every method {
    @session.last_frame >= old @session.last_frame and is_above_all_typed(@session.last_frame + 1)
  }
  claim every method {
    if @reservation is some(made) {
      is_on_record(@session.last_frame + 1, made.target)
        or (identical((old @reservation)?.target, made.target)
          and @session.last_frame == old @session.last_frame)
    }
  }

  claim every method { @roster.keeps_all_of(old @roster) }
  claim every method { follows_clock(old @ledger, @ledger) }

  claim @record_failure is none or @is_stopping

  // A canceled target stays so, and is in no plan.
  claim every method { has_every_cancel(@roster) }
  claim if @plan is some(visits) {
    every visit in visits { not @roster.canceled.has(visit.target.name) }
  }

  // Only news changes the sky, and nothing takes back a stop.
  claim every method except [take_news] { follows_news(old @is_cloudy, @is_cloudy) }
  claim every method { @is_stopping or not old @is_stopping }

// What the driver does once it has acted.
type Next = wait(until: Moment) | end(Ending)

fn Driver.new(tonight: Night, timing: Timing, past: Record? = none) -> Driver {
  now = Station.now()
  earlier = past else Record.new()
  Driver {
    timing,
    roster: Roster.new(tonight.targets),
    session: Session.new(earlier),
    ledger: Ledger.new(max(now, timing.dusk)),
    answer_due: now,
    looked_at: now,
    previous_look: now,
    agenda: Agenda.new(tonight, earlier, now),
    is_recording: past is not none,
  }
}

// `past` is what the night's record held when the run began, if one is kept.
pub fn run(tonight: Night, timing: Timing, past: Record? = none) -> Summary {
  // Whatever the plan says, an exposure fits the night and the window that the scripter gave.
  claim before Station.type_command(command) {
    if command is :expose(_, target) {
      is_asked_for(tonight, past, target)
        and last Station.now returned now
        and session.lies_within_window(timing, target, now)
    }
  }

  // No frame number is typed twice, or typed at all if an earlier run recorded it.
  claim before Station.type_command(command) {
    if command is :expose(frame, _) {
      is_above_all_typed(frame)
        and if past is some(earlier) {
          every old_one in earlier.frames { old_one.exposure.frame < frame }
        }
    }
  }

  // An exposure is in the record before it's typed, so a later run knows of its number.
  claim before Station.type_command(command) {
    if command is :expose(frame, target) and past is not none { is_on_record(frame, target) }
  }

  // Once a target has been canceled, no move to it and no exposure of it is typed.
  claim before Station.type_command(command) { not has_been_canceled(aim_of(command)) }

  // Only news that has yet to be weighed can bring the key.
  claim never uses Station.press_interrupt except [Driver.weigh_news]

  // Only the step that minds the clouds and the stop can type.
  claim never uses Station.type_command except [Driver.take_next_step]

  // Only the step that stops the night at a failure can add to the record.
  claim never uses Station.add_to_record except [Driver.keep]

  // Only the step that minds the minute can give up on a command.
  claim never uses Session.give_up except [Driver.await_answer]

  // The key is never pressed during a readout that the station has told of.
  claim before Station.press_interrupt() {
    not is_readout_open(replies_delivered()) and last Station.is_quiet returned true
  }

  // Only a console that has failed is left in a readout, or with a command that may lead to one.
  claim result.ending is :console_failed(_)
    or (not is_readout_open(replies_delivered())
      and last Driver.drive(ended) returned _
      and ended.session.job is none)

  // The console isn't signaled, killed or cut off meanwhile, even by the station.
  claim never uses Net except [Net.read, Net.read_some, Net.write_some]
  claim never uses Exec except [Exec.wait_without_reaping, Exec.has_ended]
  claim never uses programs except [Exec.wait_without_reaping, Exec.has_ended]

  // It writes no output itself, even through the station, so no reader can hold it up.
  claim never uses Stdout
  claim never uses Console

  // The session hears just what was delivered, up to where the console was lost.
  claim last Driver.drive(ended) returned _
    and ended.session.heard.is_prefix_of(replies_delivered())
    and (result.ending is :console_failed(_) or ended.session.heard == replies_delivered())

  // The summary has the session's counts, and none that's above what the scripter asked for.
  claim last Driver.drive(ended) returned _ and reports_counts(result.results, ended.session)
  claim last Driver.drive(ended) returned _
    and if past is some(earlier) {
      identical(ended.session.past, earlier)
    } else {
      ended.session.past.frames.is_empty()
    }

  claim every (target, count) in result.results {
    is_asked_for(tonight, past, target) and count <= target.exposures
  }

  // It has each of the file's targets and each urgent one that was taken in, and none twice.
  claim last Driver.drive(ended) returned _ and every name: Text {
    ended.roster.given(name) is none or has_row(result.results, name)
  }

  claim every listed in tonight.targets { has_row(result.results, listed.name) }
  claim result.results.all_distinct(row => row.0.name)

  // The accounts run from the clock's first reading to its last, leaving out any time before dusk.
  claim Station.now.calls.first()?.result is some(start)
    and result.ledger.began == max(start, timing.dusk)
  claim last Station.now returned end
    and (result.ledger.through == max(end, result.ledger.began) or has_clock_passed(end))

  var driver = Driver.new(tonight, timing, past)
  ending = driver.drive()
  driver.book()

  // This step spares the proof of the accounts a long search.
  prove driver.ledger.through == driver.ledger.began
    or any Station.now returned now { now == driver.ledger.through }

  Summary {
    ending,
    results: driver.roster.results(driver.session),
    canceled: driver.roster.canceled,
    ledger: driver.ledger,
    discarded: driver.ledger.spent(:exposing) - driver.confirmed_exposing,
    record_failure: driver.record_failure,
  }
}

fn Driver.drive(edit self) -> Ending {
  proved require @reservation is none

  // The console has only failed if it was lost, or is five minutes late.
  claim result is not :console_failed(_)
    or @looked_at >= @answer_due + 5m
    or (last Station.next_events returned :ok(events) and loses_console(events))
  claim result is :console_failed(_)
    or (@session.stage is not :reading_out and @session.job is none)
  claim before Station.type_command(command) {
    if command is :expose(_, target) {
      is_known(old self, target)
        and last Station.now returned now
        and session.lies_within_window(old @timing, target, now)
    }
  }

  claim before Station.type_command(command) {
    if command is :expose(frame, target) {
      frame > old @session.last_frame
        and is_above_all_typed(frame)
        and (is_on_record(frame, target) or not old @is_recording)
    }
  }

  claim before Station.type_command(command) { not has_been_canceled(aim_of(command)) }
  claim every name: Text {
    if @roster.given(name) is some(target) { is_known(old self, target) }
  }

  claim before Station.press_interrupt() {
    not is_readout_open(old @session.heard + replies_delivered())
      and last Station.is_quiet returned true
  }

  claim @session.heard.is_prefix_of(old @session.heard + replies_delivered())
  claim result is :console_failed(_) or @session.heard == old @session.heard + replies_delivered()

  if @session.past.opening is not none { log("carrying on from frame {@session.last_frame + 1}") }
  @take_all(@agenda.take_backlog())
  loop {
    invariant follows_news(old @is_cloudy, @is_cloudy)
    invariant @session.heard == old @session.heard + replies_delivered()
    invariant @roster.keeps_all_of(old @roster) and has_every_cancel(@roster)
    invariant @session.last_frame >= old @session.last_frame
    invariant is_above_all_typed(@session.last_frame + 1)
    invariant if @reservation is some(made) { is_on_record(@session.last_frame + 1, made.target) }

    invariant every name: Text {
      if @roster.given(name) is some(target) { is_known(old self, target) }
    }

    invariant every target: Target {
      if @agenda.holds(target) { (old @agenda).holds(target) }
    }

    until = match @act() {
      :wait(moment) => moment
      :end(ending) => return ending
    }

    @book()
    wake_at = min(min(until, @next_shutter_look() else until), @agenda.next_due() else until)
    :ok(events) = Station.next_events(wake_at) else panic("nothing cancels the driver")
    @previous_look = replace(edit @looked_at, Station.looked_at())
    @has_waited_for_disk = false
    @take_all(@agenda.take_ahead_of(events, @looked_at))
    if @handle_all(events) is some(ending) { return ending }
    @take_all(@agenda.take_due(@looked_at))
    @book()
  }
}

fn Driver.act(edit self) -> Next {
  match @session.stage {
    :at_prompt => @take_next_step()
    :in_doubt(since) => :wait(@await_answer(since))
    :unanswered | :busy | :exposing | :aborting | :reading_out => @watch_console()
  }
}

// EXPOSING is dated by the look before the one that finds it, since a delay may have come between
// the two. So the looks are close together until it comes, or the console is called late.
fn Driver.next_shutter_look(self) -> Moment? {
  is_awaited = @session.job?.frame is not none and @session.opened_at is none
  if is_awaited and not @has_reported_delay { @looked_at + @timing.allowance() / 4 } else { none }
}

fn Driver.handle_all(edit self, events: [Event]) -> Ending? {
  claim result is none or (result is some(:console_failed(_)) and loses_console(events))
  claim @session.heard.is_prefix_of(old @session.heard + replies_among(events))
  claim result is not none or @session.heard == old @session.heard + replies_among(events)
  claim identical(@agenda, old @agenda)
  claim every name: Text {
    if @roster.given(name) is some(target) {
      identical((old @roster).given(name), target) or is_among(events, target)
    }
  }

  for at, event in events {
    invariant @session.heard == old @session.heard + replies_among(events[..at])
    invariant every name: Text {
      if @roster.given(name) is some(target) {
        identical((old @roster).given(name), target) or is_among(events, target)
      }
    }

    @book()
    proof station.replies_so_far(events, at)
    if @handle(event) is some(ending) { return ending }
  }

  none
}

fn Driver.take_all(edit self, notices: [Notice]) {
  claim every name: Text {
    if @roster.given(name) is some(target) {
      identical((old @roster).given(name), target) or agenda.asks_for(notices, target)
    }
  }

  for notice in notices { @take_news(notice) }
}

fn Driver.book(edit self) {
  claim last Station.now returned now and @ledger.through == max(old @ledger.through, now)

  @ledger.enter(Station.now(), @activity())
}

fn Driver.activity(self) -> Activity {
  if @session.stage is :reading_out { return :reading_out }
  job = @session.job else return if @is_cloudy { :clouded } else { :waiting }
  if job.frame is none { :moving } else { :exposing }
}

fn log(line: Str) { Station.log("{report.clock(Station.now())}  {line}") }

fn Driver.outset(self, at: Moment) -> Outset { Outset { at, pointing: @session.pointing } }

// Whether news may be waiting, because the driver has been held up since its last look.
fn Driver.is_behind(self, now: Moment) -> Bool {
  @has_waited_for_disk or now - @looked_at > @timing.allowance()
}

fn Driver.take_next_step(edit self) -> Next {
  claim if old @is_cloudy or old @is_stopping { Station.type_command never called }
  claim before Station.type_command(command) { not (old @roster).canceled.has(aim_of(command)) }
  claim @is_cloudy == old @is_cloudy
  claim @is_stopping == (old @is_stopping or Station.add_to_record returned :failed(_))

  // A step that has waited for the disk types nothing, so the news is looked at first.
  claim not (Station.add_to_record called and Station.type_command called)
  claim if result is :end(_) { identical(@session, old @session) }
  claim result is not :end(:console_failed(_))
  claim identical(@roster, old @roster) and @session.heard == old @session.heard

  @has_unweighed_news = false
  if @is_stopping { return :end(:stopped) }
  now = Station.now()
  if now >= @timing.dawn { return :end(:finished) }
  if @is_cloudy { return @await_news() }
  plan = @plan else {
    @replan()
    return :wait(now)  // Something may have happened while the plan was being made.
  }

  target = copy (plan.first() else return @await_news()).target
  move = @timing.move(@session.pointing, target)

  // It leaves just in time, so as not to point at something that has yet to rise.
  leave_at = max(@timing.opens(target) - move, @timing.dusk)
  if now < leave_at { return :wait(leave_at) }

  if @is_behind(now) { return :wait(now) }

  // Any delay may have spoiled the plan, but for one that this command's own allowance covers.
  if not planner.still_fits(@timing, plan, @outset(now - @timing.allowance())) {
    @plan = none
    return :wait(now)
  }

  if @session.pointing?.name == target.name { @expose(target.name) } else { @slew(target, move) }
  :wait(now)
}

// With nothing to observe, the night only goes on while news may still come.
fn Driver.await_news(self) -> Next {
  if @is_listening_for_news or @agenda.next_due() is not none {
    :wait(@timing.dawn)
  } else {
    :end(:finished)
  }
}

// A plan for a long list takes a while to make. If it began now, it would be late when it was
// ready, and so would each plan that replaced it.
fn Driver.replan(edit self) {
  began = Station.now()
  outset = @outset(began + @planning_time * 2)
  visits = planner.plan(@timing, @roster.requests(@session), outset)
  ready = @outset(Station.now())

  // One slow plan, as when the driver was suspended, mustn't cost the next plan hours of the night.
  was_too_careful = @planning_time > (ready.at - began) * 4 + @timing.allowance()
  @planning_time = ready.at - began
  if was_too_careful or not planner.still_fits(@timing, visits, ready) { return }

  log(
    if visits.first() is some(next) {
      count = visits.sum(visit => visit.count).with_noun("exposure", "exposures")
      "plan: {count}, starting with {next.target.name} at {report.clock(next.start)}"
    } else {
      "plan: nothing more to observe"
    }
  )

  @plan = visits
}

fn Driver.slew(edit self, target: Target, expected: Duration) {
  @book()
  @session.slew(target)
  @note_command(expected)
  log("moving to {target.name}")
}

// The session checks the target as the scripter gave it, and not the plan's copy.
fn Driver.expose(edit self, name: Str) {
  claim @is_stopping == (old @is_stopping or Station.add_to_record returned :failed(_))
  claim not (Station.add_to_record called and Station.type_command called)

  target = @roster.given(name) else panic("only the roster's targets are planned")
  if @is_recording and not @has_reserved_frame(target) { return @reserve_frame(target) }
  @book()
  if not @session.try_expose(@timing, target) {
    @plan = none
    return
  }

  @reservation = none
  @note_command(@timing.expected_length(target))
  number = @session.total(target) + 1
  log("exposing {name} for {target.shutter}, {number} of {target.exposures}")
}

fn Driver.note_command(edit self, expected: Duration) {
  @book()
  @answer_due = Station.now() + expected
  @has_reported_delay = false
  @has_reported_held_key = false
  @reads_until = none
  @exposing_before_job = @ledger.spent(:exposing)
}

// Decides the fate of the exposure that's under way, if any. If that has to wait for another look,
// it returns when to take it.
fn Driver.weigh_news(edit self) -> Moment? {
  claim old @has_unweighed_news or Station.press_interrupt never called

  if not @has_unweighed_news or @session.stage is not :exposing | :reading_out { return none }
  job = copy (@session.job else return none)
  now = Station.now()
  if not @session.can_interrupt(@timing, now) {
    log("finishing {job.target.name}: readout is too close, or has begun")
  } else {
    // No news can take back a stop or a cancel, so those needn't wait for it.
    is_settled = @is_stopping or @roster.canceled.has(job.target.name)
    if @is_behind(now) and not is_settled { return now }
    verdict = @verdict_on(job)
    if verdict.interrupts and not @session.try_interrupt(@timing) {
      @report_held_key(job)
      return Station.now() + @timing.allowance()
    }

    decision = if verdict.interrupts { "interrupting" } else { "finishing" }
    log("{decision} {job.target.name}: {verdict.reason}")
  }

  @has_unweighed_news = false
  none
}

// If readout came too close while the news was being weighed, the next look says that instead.
fn Driver.report_held_key(edit self, job: Job) {
  if @has_reported_held_key or not @session.can_interrupt(@timing, Station.now()) { return }
  @has_reported_held_key = true
  log("can't interrupt {job.target.name} yet: the console is printing")
}

fn Driver.verdict_on(self, job: Job) -> Verdict {
  claim (result is :canceled) == @roster.canceled.has(job.target.name)

  if @roster.canceled.has(job.target.name) { return :canceled }
  if @is_stopping { return :stopping }
  now = Station.now()
  elapsed = now - (@session.opened_at else panic("only an exposure that has begun is weighed"))
  if @is_cloudy { return weighing.for_clouds(job.target.shutter, elapsed) }
  weighing.for_urgent(@timing, @roster.requests(@session), job.target, elapsed, now)
}

// A refusal can't be told from a stray prompt, so the command has only failed if no answer begins
// in time. Returns when to look again.
fn Driver.await_answer(edit self, prompted_at: Moment) -> Moment {
  proved require @session.stage == :in_doubt(prompted_at)

  // The console gets its whole minute, and is given up on once that's over and it's quiet. If it
  // goes on printing, the wait is lengthened, but only once.
  claim if @session.job is none { @looked_at >= prompted_at + 1m }
  claim @session.job is none
    or (@looked_at < result
      and (result == prompted_at + @timing.answer_wait()
        or (Station.is_quiet returned false and @reads_until == result)))

  claim old @reads_until is none or @reads_until == old @reads_until

  deadline = prompted_at + @timing.answer_wait()
  if @looked_at < deadline { return deadline }

  // If the driver has been held up, the answer may be unread behind other output.
  if not Station.is_quiet() {
    until = @reads_until else (Station.now() + @timing.allowance())
    @reads_until = until
    if @looked_at < until { return until }
  }

  @settle(@session.give_up())
  Station.now()
}

// A late console may still be saving an image, and nothing can be observed without it anyway. So
// it's waited for until the night is over or the driver is told to stop.
fn Driver.watch_console(edit self) -> Next {
  claim before Station.press_interrupt() {
    not is_readout_open(old @session.heard) and last Station.is_quiet returned true
  }

  claim if result is :end(ending) {
    ending is :console_failed(_) or (@session.stage is not :reading_out and @session.job is none)
  }

  // It only gives up on a console that was still silent five minutes after its answer was due.
  claim if result is :end(:console_failed(_)) { @looked_at >= @answer_due + 5m }

  claim identical(@roster, old @roster) and @session.heard == old @session.heard

  is_occupied = @session.job is not none or @session.stage is :reading_out
  if @is_stopping and not is_occupied { return :end(:stopped) }
  if @weigh_news() is some(next_look) { return :wait(next_look) }

  // If the driver has been held up, the console's answer may just be unread.
  stuck_at = @answer_due + @timing.patience()
  if @looked_at < stuck_at { return :wait(stuck_at) }
  now = Station.now()
  if now >= @timing.dawn or @is_stopping { return :end(:console_failed("it stopped answering")) }
  if not @has_reported_delay { log("the console is {report.span(now - @answer_due)} late") }
  @has_reported_delay = true
  :wait(@timing.dawn)
}

fn Driver.handle(edit self, event: Event) -> Ending? {
  claim if event is :console_lost(_) { result is some(:console_failed(_)) } else { result is none }
  claim if event is :news(:clouds) { @is_cloudy }
  claim if event is :stop { @is_stopping }
  claim if event is :news(:cancel(cancel)) and (old @roster).given(cancel.name) is not none {
    @roster.canceled.has(cancel.name)
  }

  claim @session.heard == old @session.heard + if event is :reply(reply) { [reply] } else { [] }
  claim every name: Text {
    if @roster.given(name) is some(target) {
      identical((old @roster).given(name), target)
        or (event is :news(:urgent(asked)) and identical(asked, target))
    }
  }

  match event {
    :reply(reply) => @hear(reply)
    :console_lost(reason) => return :console_failed(reason)
    :news(news) => @take_news(@agenda.notice_of_live(news, @looked_at))
    :bad_news(reason) => log("ignored news: {reason}")
    :end_of_news => @is_listening_for_news = false
    :stop => @stop()
  }

  none
}

fn Driver.stop(edit self) {
  @is_stopping = true
  @has_unweighed_news = true
  log("stopping as soon as the console is free")
}

fn Driver.take_news(edit self, notice: Notice) {
  claim @is_cloudy == (notice.news is :clouds or (notice.news is not :clear and old @is_cloudy))
  claim every name: Text {
    if @roster.given(name) is some(target) {
      identical((old @roster).given(name), target)
        or (notice.news is :urgent(asked) and identical(asked, target))
    }
  }

  // A cancel is for its own name, if that's known or was when it was recorded, and for no other.
  claim every name: Text {
    is_named = notice.news is :cancel(cancel)
      and cancel.name == name
      and (notice.standing is :recorded or @roster.given(name) is not none)
    @roster.canceled.has(name) == (is_named or (old @roster).canceled.has(name))
  }

  // It never puts another target's exposure in question, unless it can't be recorded.
  claim if notice.news is :cancel(cancel) and (old @session.job)?.target.name != cancel.name {
    @has_unweighed_news == old @has_unweighed_news or Station.add_to_record returned :failed(_)
  }

  // A weather station may say the same thing every minute.
  news = notice.news
  if news == if @is_cloudy { :clouds } else { :clear } { return }
  @book()
  if not @roster.take_in(notice) { return log(report.ignored(news)) }
  if news.is_weather() { @is_cloudy = news is :clouds }
  if news is :clouds and edit @reservation is some(made) { made.is_called_off = true }
  @plan = none
  if notice.standing is :to_record(at) { _ = @keep(:news(news), at) }
  log(report.news(news))

  // Weighing an exposure again without another target could tip it toward an urgent request.
  if news is :cancel(cancel) and @session.job?.target.name != cancel.name { return }
  @has_unweighed_news = true
}

fn Driver.hear(edit self, reply: Reply) {
  // The record only says that a frame is saved if the console has, and it's the latest.
  claim before Station.add_to_record(_, entry) {
    entry is :saved(saved)
      and reply == :saved(saved.frame)
      and saved.frame == old @session.last_frame
  }

  // An exposure that's counted is in the record, unless that has failed.
  claim every name: Text {
    @session.confirmed(name) == (old @session).confirmed(name)
      or Station.add_to_record returned :kept
      or @record_failure is not none
      or not @is_recording
  }

  claim @session.heard == old @session.heard + [reply]
  claim every name: Text { identical(@roster.given(name), (old @roster).given(name)) }

  was_reading_out = @session.stage is :reading_out
  if @session.hear(reply, @previous_look) is some(outcome) { @settle(outcome) }
  match reply {
    :complaint(line) => log("the console says: {line}")
    :readout => if not was_reading_out { @allow_for_readout() }
    :prompt | :slewing | :tracking | :exposing(_) | :saved(_) => {}
  }
}

// After dawn or a stop, only one more readout gets its time. Otherwise a console that follows each
// prompt with another could keep the run going forever.
fn Driver.allow_for_readout(edit self) {
  if @has_allowed_last_readout { return }
  now = Station.now()
  @answer_due = max(@answer_due, now + @timing.telescope.readout)
  @has_allowed_last_readout = @is_stopping or now >= @timing.dawn
}

fn Driver.settle(edit self, outcome: Outcome) {
  claim if outcome is :confirmed(_) and @is_recording {
    Station.add_to_record returned :kept or @record_failure is not none
  }

  match outcome {
    :arrived => {}
    :confirmed(job) => @note_confirmed(job)
    :aborted(job) => {
      @plan = none
      log("aborted an exposure of {job.target.name}")
    }
    :failed(job) => @note_failed(job)
    :ignored(job) => {
      said = if Station.last_remark() is some(line) { ", after saying: {line}" } else { "" }
      @note_failed(job, ": it gave no answer{said}")
    }
  }
}

fn Driver.note_failed(edit self, job: Job, detail: Str = "") {
  @plan = none
  @roster.note_failure(job.target.name, Station.now(), wasted: Station.now() - job.typed_at)
  what = if job.frame is none { "the move to" } else { "an exposure of" }
  log("the console didn't confirm {what} {job.target.name}{detail}")
}

fn Driver.note_confirmed(edit self, job: Job) {
  // Nothing is logged until the disk has answered.
  claim before Station.log(_) {
    Station.add_to_record returned _ or old @record_failure is not none or not old @is_recording
  }

  name = job.target.name
  frame = job.frame else panic("only an exposure is confirmed")
  _ = @keep(:saved(Saved { frame }), @looked_at)
  @confirmed_exposing += @ledger.spent(:exposing) - @exposing_before_job
  @roster.note_success(name)
  log("confirmed {name}, {@session.total(job.target)} of {job.target.exposures}")

  // Plans are only made at the prompt, so the first visit is the one that this exposure was for.
  if edit @plan is some(visits) {
    visits[0].count -= 1
    if visits[0].count == 0 { _ = visits.remove(0) }
    if visits.is_empty() { @plan = none }  // Time that was saved may leave room for more.
  }
}
