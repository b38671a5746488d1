// How the driver waits for the console, and what it makes of the console's answers.
part of driver

// The wait for the console to be done with the last command. Each command begins a new one.
data Wait {
  answer_due: Moment,           // when the console should be back at its prompt
  exposed_before: Duration,     // the time that the ledger had under exposing when the wait began
  reads_until: Moment? = none,  // for an answer whose time was up while the console was printing
  has_reported_delay: Bool = false,
  has_reported_held_key: Bool = false,
}

fn Driver.begin_wait(edit self, expected: Duration) {
  @book()
  @wait = Wait { answer_due: Station.now() + expected, exposed_before: @ledger.spent(:exposing) }
}

// EXPOSING is dated by the look before the one that finds it, since a delay may have come between
// the two. So the looks are close together until it comes, or the console is called late.
fn Driver.next_shutter_look(self) -> Moment? {
  is_awaited = @session.job?.frame is not none and @session.opened_at is none
  if is_awaited and not @wait.has_reported_delay {
    @look.at + @timing.allowance() / 4
  } else {
    none
  }
}

// A late console may still be saving an image, and nothing can be observed without it anyway. So
// it's waited for until the night is over or the driver is told to stop.
fn Driver.watch_console(edit self) -> Next {
  claim before Station.press_interrupt() {
    not is_readout_open(old @session.heard) and last Station.is_quiet returned true
  }

  claim if result is :end(ending) {
    ending is :console_failed(_) or (@session.stage is not :reading_out and @session.job is none)
  }

  // It only gives up on a console that was still silent five minutes after its answer was due.
  claim if result is :end(:console_failed(_)) { @look.at >= @wait.answer_due + 5m }

  claim identical(@roster, old @roster) and @session.heard == old @session.heard

  is_occupied = @session.job is not none or @session.stage is :reading_out
  if @is_stopping and not is_occupied { return :end(:stopped) }
  if @weigh_exposure() is some(next_look) { return :wait(next_look) }

  // If the driver has been held up, the console's answer may just be unread.
  stuck_at = @wait.answer_due + @timing.patience()
  if @look.at < stuck_at { return :wait(stuck_at) }
  now = Station.now()
  if now >= @timing.dawn or @is_stopping { return :end(:console_failed("it stopped answering")) }
  if not @wait.has_reported_delay {
    log("the console is {report.span(now - @wait.answer_due)} late")
  }

  @wait.has_reported_delay = true
  :wait(@timing.dawn)
}

// A refusal can't be told from a stray prompt, so the command has only failed if no answer begins
// in time. Returns when to look again.
fn Driver.await_answer(edit self, prompted_at: Moment) -> Moment {
  proved require @session.stage == :in_doubt(prompted_at)

  // The console gets its whole minute, and is given up on once that's over and it's quiet. If it
  // goes on printing, the wait is lengthened, but only once.
  claim if @session.job is none { @look.at >= prompted_at + 1m }
  claim @session.job is none
    or (@look.at < result
      and (result == prompted_at + @timing.answer_wait()
        or (Station.is_quiet returned false and @wait.reads_until == result)))

  claim old @wait.reads_until is none or @wait.reads_until == old @wait.reads_until

  deadline = prompted_at + @timing.answer_wait()
  if @look.at < deadline { return deadline }

  // If the driver has been held up, the answer may be unread behind other output.
  if not Station.is_quiet() {
    until = @wait.reads_until else (Station.now() + @timing.allowance())
    @wait.reads_until = until
    if @look.at < until { return until }
  }

  @settle(@session.give_up())
  Station.now()
}

fn Driver.hear(edit self, reply: Reply) {
  // The record only says that a frame is saved if the console has, and it's the latest.
  claim before Station.add_to_record(_, entry) {
    entry is :saved(saved)
      and reply == :saved(saved.frame)
      and saved.frame == old @session.last_frame
  }

  // An exposure that's counted is in the record, unless that has failed.
  claim every name: Text {
    @session.confirmed(name) == (old @session).confirmed(name)
      or Station.add_to_record returned :kept
      or @recorder.failure is not none
      or not @recorder.is_on
  }

  claim @session.heard == old @session.heard + [reply]
  claim every name: Text { identical(@roster.given(name), (old @roster).given(name)) }

  was_reading_out = @session.stage is :reading_out
  if @session.hear(reply, @look.previous_at) is some(outcome) { @settle(outcome) }
  match reply {
    :complaint(line) => log("the console says: {line}")
    :readout => if not was_reading_out { @allow_for_readout() }
    :prompt | :slewing | :tracking | :exposing(_) | :saved(_) => {}
  }
}

// After dawn or a stop, only one more readout gets its time. Otherwise a console that follows each
// prompt with another could keep the run going forever.
fn Driver.allow_for_readout(edit self) {
  if @has_allowed_last_readout { return }
  now = Station.now()
  @wait.answer_due = max(@wait.answer_due, now + @timing.telescope.readout)
  @has_allowed_last_readout = @is_stopping or now >= @timing.dawn
}

fn Driver.settle(edit self, outcome: Outcome) {
  claim if outcome is :confirmed(_) and @recorder.is_on {
    Station.add_to_record returned :kept or @recorder.failure is not none
  }

  match outcome {
    :arrived => {}
    :confirmed(job) => @note_confirmed(job)
    :aborted(job) => {
      @plan.drop()
      log("aborted an exposure of {job.target.name}")
    }
    :failed(job) => @note_failed(job)
    :ignored(job) => {
      said = if Station.last_remark() is some(line) { ", after saying: {line}" } else { "" }
      @note_failed(job, ": it gave no answer{said}")
    }
  }
}

fn Driver.note_failed(edit self, job: Job, detail: Str = "") {
  @plan.drop()
  @roster.note_failure(job.target.name, Station.now(), wasted: Station.now() - job.typed_at)
  what = if job.frame is none { "the move to" } else { "an exposure of" }
  log("the console didn't confirm {what} {job.target.name}{detail}")
}

fn Driver.note_confirmed(edit self, job: Job) {
  // Nothing is logged until the disk has answered.
  claim before Station.log(_) {
    Station.add_to_record returned _ or old @recorder.failure is not none or not old @recorder.is_on
  }

  name = job.target.name
  frame = job.frame else panic("only an exposure is confirmed")
  _ = @keep(:saved(Saved { frame }), @look.at)
  @confirmed_exposing += @ledger.spent(:exposing) - @wait.exposed_before
  @roster.note_success(name)
  log("confirmed {name}, {@session.total(job.target)} of {job.target.exposures}")
  @plan.note_confirmed()
}
