// Runs the night: follows the plan, listens to the console, and plans again when things change.
part driver_console, driver_key, driver_news, driver_plan, driver_record
part driver_summary, driver_terms

import ./agenda { Agenda, Notice }
import ./ledger { Activity, Ledger }
import ./night { News, Night, Target, is_requested }
import ./planner { Outset, Visit }
import ./protocol { Command, Reply, is_readout_open }
import ./record { Entry, Record, Saved }
import ./report
import ./roster { Roster }
import ./session { Job, Outcome, Session }
import ./station { Event, Station, replies_among }
import ./timing { Timing }
import ./weighing { Verdict }

type Driver {
  timing: Timing,
  roster: Roster,
  agenda: Agenda,
  plan: Plan = Plan {},
  session: Session,
  wait: Wait,
  look: Look,
  recorder: Recorder,
  ledger: Ledger,
  confirmed_exposing: Duration = 0s,
  is_cloudy: Bool = false,
  is_stopping: Bool = false,
  must_weigh_exposure: Bool = false,  // News or a stop has put it in question.
  has_allowed_last_readout: Bool = false,
}
  // No target gets more exposures than it asked for, and nothing else gets any.
  claim every name: Text {
    if @roster.given(name) is some(target) {
      @session.past.credit(target) + @session.confirmed(name) <= target.exposures
    } else {
      @session.confirmed(name) == 0
    }
  }
  claim if @session.job is some(job) and job.frame is not none {
    identical(@roster.given(job.target.name), job.target)
  }
  claim if @recorder.reservation is some(made) {
    identical(@roster.given(made.target.name), made.target)
  }
  claim every method { identical(@session.past, old @session.past) }
  claim every method { @recorder.is_on == old @recorder.is_on }

  // Frame numbers only rise, and a reservation is for a line that has been kept.
  claim every method {
    @session.last_frame >= old @session.last_frame and is_above_all_typed(@session.last_frame + 1)
  }
  claim every method {
    if @recorder.reservation is some(made) {
      is_on_record(@session.last_frame + 1, made.target)
        or (identical((old @recorder.reservation)?.target, made.target)
          and @session.last_frame == old @session.last_frame)
    }
  }

  claim every method { @roster.keeps_all_of(old @roster) }
  claim every method { follows_clock(old @ledger, @ledger) }

  claim @recorder.failure is none or @is_stopping

  // A canceled target stays so, and is in no plan.
  claim every method { has_every_cancel(@roster) }
  claim if @plan.visits is some(visits) {
    every visit in visits { not @roster.canceled.has(visit.target.name) }
  }

  // Only news changes the sky, and nothing takes back a stop.
  claim every method except [take_news] { follows_news(old @is_cloudy, @is_cloudy) }
  claim every method { @is_stopping or not old @is_stopping }

// The driver's last look at the console and the news.
data Look {
  at: Moment,                         // It has been told all that happened up to then.
  previous_at: Moment,                // What this look found came after that.
  has_waited_for_disk: Bool = false,  // since this look
}

// Whether news may be waiting, because the driver has been held up since the look.
fn Look.is_stale(self, timing: Timing, now: Moment) -> Bool {
  @has_waited_for_disk or now - @at > timing.allowance()
}

// What the driver does once it has acted.
type Next = wait(until: Moment) | end(Ending)

fn Driver.new(tonight: Night, timing: Timing, past: Record? = none) -> Driver {
  now = Station.now()
  earlier = past else Record.new()
  Driver {
    timing,
    roster: Roster.new(tonight.targets),
    agenda: Agenda.new(tonight, earlier, now),
    session: Session.new(earlier),
    wait: Wait { answer_due: now, exposed_before: 0s },
    look: Look { at: now, previous_at: now },
    recorder: Recorder { is_on: past is not none },
    ledger: Ledger.new(max(now, timing.dusk)),
  }
}

// `past` is what the night's record held when the run began, if one is kept.
pub fn run(tonight: Night, timing: Timing, past: Record? = none) -> Summary {
  // Whatever the plan says, an exposure fits the night and the window that the scripter gave.
  claim before Station.type_command(command) {
    if command is :expose(_, target) {
      is_asked_for(tonight, past, target)
        and last Station.now returned now
        and session.lies_within_window(timing, target, now)
    }
  }

  // No frame number is typed twice, or typed at all if an earlier run recorded it.
  claim before Station.type_command(command) {
    if command is :expose(frame, _) {
      is_above_all_typed(frame)
        and if past is some(earlier) {
          every old_one in earlier.frames { old_one.exposure.frame < frame }
        }
    }
  }

  // An exposure is in the record before it's typed, so a later run knows of its number.
  claim before Station.type_command(command) {
    if command is :expose(frame, target) and past is not none { is_on_record(frame, target) }
  }

  // Once a target has been canceled, no move to it and no exposure of it is typed.
  claim before Station.type_command(command) { not has_been_canceled(aim_of(command)) }

  // Only weighing an exposure that news or a stop has put in question can bring the key.
  claim never uses Station.press_interrupt except [Driver.weigh_exposure]

  // Only the step that minds the clouds and the stop can type.
  claim never uses Station.type_command except [Driver.take_next_step]

  // Only the step that stops the night at a failure can add to the record.
  claim never uses Station.add_to_record except [Driver.keep]

  // Only the step that minds the minute can give up on a command.
  claim never uses Session.give_up except [Driver.await_answer]

  // The key is never pressed during a readout that the station has told of.
  claim before Station.press_interrupt() {
    not is_readout_open(replies_delivered()) and last Station.is_quiet returned true
  }

  // Only a console that has failed is left in a readout, or with a command that may lead to one.
  claim result.ending is :console_failed(_)
    or (not is_readout_open(replies_delivered())
      and last Driver.drive(ended) returned _
      and ended.session.job is none)

  // The console isn't signaled, killed or cut off meanwhile, even by the station.
  claim never uses Net except [Net.read, Net.read_some, Net.write_some]
  claim never uses Exec except [Exec.wait_without_reaping, Exec.has_ended]
  claim never uses programs except [Exec.wait_without_reaping, Exec.has_ended]

  // It writes no output itself, even through the station, so no reader can hold it up.
  claim never uses Stdout
  claim never uses Console

  // The session hears just what was delivered, up to where the console was lost.
  claim last Driver.drive(ended) returned _
    and ended.session.heard.is_prefix_of(replies_delivered())
    and (result.ending is :console_failed(_) or ended.session.heard == replies_delivered())

  // The summary has the session's counts, and none that's above what the scripter asked for.
  claim last Driver.drive(ended) returned _ and reports_counts(result.results, ended.session)
  claim last Driver.drive(ended) returned _
    and if past is some(earlier) {
      identical(ended.session.past, earlier)
    } else {
      ended.session.past.frames.is_empty()
    }

  claim every (target, count) in result.results {
    is_asked_for(tonight, past, target) and count <= target.exposures
  }

  // It has each of the file's targets and each urgent one that was taken in, and none twice.
  claim last Driver.drive(ended) returned _ and every name: Text {
    ended.roster.given(name) is none or has_row(result.results, name)
  }

  claim every listed in tonight.targets { has_row(result.results, listed.name) }
  claim result.results.all_distinct(row => row.0.name)

  // The accounts run from the clock's first reading to its last, leaving out any time before dusk.
  claim Station.now.calls.first()?.result is some(start)
    and result.ledger.began == max(start, timing.dusk)
  claim last Station.now returned end
    and (result.ledger.through == max(end, result.ledger.began) or has_clock_passed(end))

  var driver = Driver.new(tonight, timing, past)
  ending = driver.drive()
  driver.book()

  // This step spares the proof of the accounts a long search.
  prove driver.ledger.through == driver.ledger.began
    or any Station.now returned now { now == driver.ledger.through }

  Summary {
    ending,
    results: driver.roster.results(driver.session),
    canceled: driver.roster.canceled,
    ledger: driver.ledger,
    discarded: driver.ledger.spent(:exposing) - driver.confirmed_exposing,
    record_failure: driver.recorder.failure,
  }
}

fn Driver.drive(edit self) -> Ending {
  proved require @recorder.reservation is none

  // The console has only failed if it was lost, or is five minutes late.
  claim result is not :console_failed(_)
    or @look.at >= @wait.answer_due + 5m
    or (last Station.next_events returned :ok(events) and loses_console(events))
  claim result is :console_failed(_)
    or (@session.stage is not :reading_out and @session.job is none)
  claim before Station.type_command(command) {
    if command is :expose(_, target) {
      is_known(old self, target)
        and last Station.now returned now
        and session.lies_within_window(old @timing, target, now)
    }
  }

  claim before Station.type_command(command) {
    if command is :expose(frame, target) {
      frame > old @session.last_frame
        and is_above_all_typed(frame)
        and (is_on_record(frame, target) or not old @recorder.is_on)
    }
  }

  claim before Station.type_command(command) { not has_been_canceled(aim_of(command)) }
  claim knows_only_what_was_asked(old self, self)

  claim before Station.press_interrupt() {
    not is_readout_open(old @session.heard + replies_delivered())
      and last Station.is_quiet returned true
  }

  claim @session.heard.is_prefix_of(old @session.heard + replies_delivered())
  claim result is :console_failed(_) or @session.heard == old @session.heard + replies_delivered()

  if @session.past.opening is not none { log("carrying on from frame {@session.last_frame + 1}") }
  @take_all(@agenda.take_backlog())
  loop {
    invariant follows_news(old @is_cloudy, @is_cloudy)
    invariant @session.heard == old @session.heard + replies_delivered()
    invariant @roster.keeps_all_of(old @roster) and has_every_cancel(@roster)
    invariant @session.last_frame >= old @session.last_frame
    invariant is_above_all_typed(@session.last_frame + 1)
    invariant if @recorder.reservation is some(made) {
      is_on_record(@session.last_frame + 1, made.target)
    }

    invariant knows_only_what_was_asked(old self, self)

    until = match @act() {
      :wait(moment) => moment
      :end(ending) => return ending
    }

    @book()
    wake_at = min(min(until, @next_shutter_look() else until), @agenda.next_due() else until)
    :ok(events) = Station.next_events(wake_at) else panic("nothing cancels the driver")
    @look = Look { at: Station.looked_at(), previous_at: @look.at }
    @take_all(@agenda.take_ahead_of(events, @look.at))
    if @handle_all(events) is some(ending) { return ending }
    @take_all(@agenda.take_due(@look.at))
    @book()
  }
}

fn Driver.act(edit self) -> Next {
  match @session.stage {
    :at_prompt => @take_next_step()
    :in_doubt(since) => :wait(@await_answer(since))
    :unanswered | :busy | :exposing | :aborting | :reading_out => @watch_console()
  }
}

fn Driver.handle_all(edit self, events: [Event]) -> Ending? {
  claim result is none or (result is some(:console_failed(_)) and loses_console(events))
  claim @session.heard.is_prefix_of(old @session.heard + replies_among(events))
  claim result is not none or @session.heard == old @session.heard + replies_among(events)
  claim @agenda.has_same_items_as(old @agenda)
  claim @roster.gains_only(old @roster, news_among(events))

  for at, event in events {
    invariant @session.heard == old @session.heard + replies_among(events[..at])
    invariant @roster.gains_only(old @roster, news_among(events))

    @book()
    proof station.replies_so_far(events, at)
    if @handle(event) is some(ending) { return ending }
  }

  none
}

fn Driver.book(edit self) {
  claim last Station.now returned now and @ledger.through == max(old @ledger.through, now)

  @ledger.enter(Station.now(), @activity())
}

fn Driver.activity(self) -> Activity {
  if @session.stage is :reading_out { return :reading_out }
  job = @session.job else return if @is_cloudy { :clouded } else { :waiting }
  if job.frame is none { :moving } else { :exposing }
}

fn log(line: Str) { Station.log("{report.clock(Station.now())}  {line}") }

fn Driver.handle(edit self, event: Event) -> Ending? {
  claim if event is :console_lost(_) { result is some(:console_failed(_)) } else { result is none }
  claim if event is :news(:clouds) { @is_cloudy }
  claim if event is :stop { @is_stopping }
  claim if event is :news(:cancel(cancel)) and (old @roster).given(cancel.name) is not none {
    @roster.canceled.has(cancel.name)
  }

  claim @session.heard == old @session.heard + if event is :reply(reply) { [reply] } else { [] }
  claim @roster.gains_only(old @roster, news_among([event]))

  match event {
    :reply(reply) => @hear(reply)
    :console_lost(reason) => return :console_failed(reason)
    :news(news) => @take_news(@agenda.notice_of_live(news, @look.at))
    :bad_news(reason) => log("ignored news: {reason}")
    :end_of_news => @agenda.end_live_news()
    :stop => @stop()
  }

  none
}

fn Driver.stop(edit self) {
  @is_stopping = true
  @must_weigh_exposure = true
  log("stopping as soon as the console is free")
}
