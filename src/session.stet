// The conversation with the console. Every keystroke goes through this module, and so does every
// exposure that's counted, so the safety rules hold whatever the planner asks for.
import ./night { Target }
import ./protocol { Reply, is_readout_open }
import ./record { Record }
import ./station { Station }
import ./timing { Timing }

pub type Stage =
  | at_prompt
  | unanswered  // A command has been typed, and the console has yet to say anything about it.
  | in_doubt(since: Moment)  // A prompt came first. It may be a refusal, or a stray one.
  | busy
  | exposing
  | aborting
  | reading_out

// A command that has been typed, and not yet confirmed. An exposure has a frame number.
pub data Job { target: Target, typed_at: Moment, frame: Int? }

// A frame that has been counted for its target.
pub data Credit { number: Int, target: Text }

// How a job ended.
pub type Outcome = arrived | confirmed(Job) | aborted(Job) | failed(Job) | ignored(Job)

pub type Session {
  pub readonly past: Record,  // what earlier runs did
  pub readonly stage: Stage = :busy,
  pub readonly job: Job? = none,
  // the earliest that the last frame's EXPOSING can have come
  pub readonly opened_at: Moment? = none,
  pub readonly pointing: Target? = none,  // where the console last said that it was tracking
  has_complained: Bool = false,           // since the last slew was typed
  pub readonly last_frame: Int,
  counts: Map<Text, Int> = Map(),
  credited: ProofOnly<List<Credit>> = proof_only([]),
  pub readonly heard: ProofOnly<List<Reply>> = proof_only([]),
}
  claim (@stage is :reading_out) == is_readout_open(@heard)
  claim @stage is not :at_prompt or @job is none
  claim @stage is not :unanswered | :in_doubt(_) or @job is not none

  // A target's count is that of its frames that the console said it had saved, each taken once.
  claim every name: Text {
    (@counts.get(name) else 0) == @credited.count(frame => frame.target == name)
  }
  claim every frame in @credited { @heard.has(:saved(frame.number)) }
  claim every i in 1..@credited.size { @credited[i - 1].number < @credited[i].number }
  claim every frame in @credited { frame.number <= @last_frame }
  claim if @job is some(job) and job.frame is some(number) {
    number == @last_frame and every frame in @credited { frame.number < number }
  }

  // An exposure is only under way for a target that still lacks one.
  claim if @job is some(job) and job.frame is not none {
    @past.credit(job.target) + (@counts.get(job.target.name) else 0) < job.target.exposures
  }

  // An earlier run's frames stay as they were, and this run's are above them.
  claim @last_frame >= @past.last_frame()
  claim every method {
    identical(@past, old @past) and @last_frame >= old @last_frame
  }

pub fn Session.new(take past: Record = Record.new()) -> Session {
  Session { last_frame: past.last_frame(), past }
}

// The target's confirmed exposures over the whole night.
pub fn Session.total(self, target: Target) -> Int { @past.credit(target) + @confirmed(target.name) }

// Those that were confirmed in this run.
pub fn Session.confirmed(self, name: Str) -> Int {
  claim result == @credited.count(frame => frame.target == name)

  @counts.get(name) else 0
}

// The console printed the reply at some time after `came_after`.
pub fn Session.hear(edit self, reply: Reply, came_after: Moment) -> Outcome? {
  claim @heard == old @heard + [reply]

  // A count changes just when the console saves the frame that's being taken for that target.
  claim every name: Text {
    is_its_frame = old @job is some(job)
      and job.target.name == name
      and reply is :saved(number)
      and job.frame == number
    @confirmed(name) == (old self).confirmed(name) + if is_its_frame { 1 } else { 0 }
  }

  claim result is some(:confirmed(_))
    or every name: Text { @confirmed(name) == (old self).confirmed(name) }
  claim @job is none or identical(@job, old @job)

  // A prompt with no answer before it starts the wait for one, and nothing starts that wait again.
  claim if old @stage is :unanswered and reply is :prompt {
    last Station.now returned now and @stage == :in_doubt(now)
  }

  claim if old @stage is :in_doubt(_) and (reply is :prompt or @stage is :in_doubt(_)) {
    @stage == old @stage
  }

  // The shutter's time starts at the frame's first EXPOSING, as early as that can have come.
  claim if old @job is some(job) and reply is :exposing(number) and job.frame == number {
    @opened_at == ((old @opened_at) else max(job.typed_at, came_after))
  } else {
    @opened_at == old @opened_at
  }

  // The telescope is only taken to be on a target once the console has confirmed the slew to it.
  claim @pointing is none
    or identical(@pointing, old @pointing)
    or (reply is :tracking
      and old @job is some(job)
      and job.frame is none
      and identical(@pointing, job.target))

  before = @stage
  @stage = next_stage(before, reply, @job?.frame)
  @heard = proof_only(@heard + [reply])
  job = copy try @job
  outcome: Outcome = match reply {
    :tracking if job.frame is none => {
      @pointing = job.target
      return none  // The slew may still end in an error.
    }
    :exposing(number) if job.frame == number and @opened_at is none => {
      @opened_at = max(job.typed_at, came_after)
      return none
    }
    :complaint(_) => {
      @has_complained = true
      return none
    }
    :saved(number) if job.frame == number => {
      @counts[job.target.name] = @confirmed(job.target.name) + 1
      @credited = proof_only(@credited + [Credit { number, target: job.target.name }])
      :confirmed(job)
    }
    :prompt if @stage is :in_doubt(_) => return none
    :prompt if job.frame is none and @pointing is not none and not @has_complained => :arrived
    :prompt if before is :aborting => :aborted(job)
    :prompt => {
      @pointing = none  // The fault may have moved the telescope.
      :failed(job)
    }
    else => return none
  }

  @job = none
  outcome
}

fn next_stage(stage: Stage, reply: Reply, frame: Int?) -> Stage {
  match (stage, reply) {
    // A key that lands on the prompt brings a second one. Taking that for the end of the next
    // command would leave the driver a step ahead of the console.
    (:unanswered, :prompt) => :in_doubt(Station.now())
    (:in_doubt(_), _) if is_idle_talk(reply, frame) => stage
    (_, :prompt) => :at_prompt
    (_, :readout) => :reading_out
    (:unanswered | :in_doubt(_) | :busy | :exposing, :exposing(number)) if frame == number =>
      :exposing
    (:exposing, :slewing | :tracking) => :exposing  // The mount's status doesn't end an exposure.
    (:unanswered | :in_doubt(_) | :exposing, _) => :busy
    (:at_prompt | :busy | :aborting | :reading_out, _) => stage
  }
}

// What a console may say at its prompt without having taken up the command. No prompt need follow,
// so taking this for an answer could leave the driver waiting all night.
fn is_idle_talk(reply: Reply, frame: Int?) -> Bool {
  match reply {
    :prompt => true
    :slewing | :tracking => frame is not none
    :saved(number) => frame != number
    :exposing(_) | :readout | :complaint(_) => false
  }
}

// Takes the console to have refused the command, and to be at its prompt.
pub fn Session.give_up(edit self) -> Outcome {
  proved require @stage is :in_doubt(_)

  // With no job left, a later SAVED counts for nothing.
  claim @stage is :at_prompt and @job is none and @pointing is none

  @stage = :at_prompt
  @pointing = none
  :ignored(@job.take() else panic("only a job is in doubt"))
}

pub fn Session.slew(edit self, target: Target) {
  require @stage is :at_prompt
  claim before Station.type_command(command) { command is :slew(to) and identical(to, target) }
  claim @pointing is none
    and @job is some(job)
    and identical(job.target, target)
    and job.frame is none

  @job = Job { target, typed_at: Station.now(), frame: none }
  @stage = :unanswered
  @pointing = none
  @has_complained = false
  Station.type_command(:slew(target))
}

// Passes over the next frame's number.
pub fn Session.skip_frame(edit self) {
  require @stage is :at_prompt

  @last_frame += 1
}

// Starts an exposure, unless it isn't wanted, doesn't fit or the telescope isn't on the target. It
// reads the clock itself, since time passes while a plan is made.
pub fn Session.try_expose(edit self, timing: Timing, target: Target) -> Bool {
  require @stage is :at_prompt
  claim before Station.type_command(command) {
    command is :expose(_, exposed)
      and identical(exposed, target)
      and (old self).total(target) < target.exposures
      and (old @pointing)?.name == target.name
      and last Station.now returned now
      and lies_within_window(timing, target, now)
  }

  claim before Station.type_command(command) {
    command is :expose(frame, _) and frame == old @last_frame + 1
  }

  claim result == Station.type_command called
  claim @last_frame == old @last_frame + if result { 1 } else { 0 }
  claim Station.type_command.calls.size <= 1

  // It's refused for no other reason, and then nothing changes.
  claim result
    or (identical(self, old self)
      and last Station.now returned now
      and not (@total(target) < target.exposures
        and @pointing?.name == target.name
        and lies_within_window(timing, target, now)))

  // The job records just what was typed, and when.
  claim if result {
    @job is some(job)
      and identical(job.target, target)
      and last Station.now returned now
      and job.typed_at == now
      and @opened_at is none
      and last Station.type_command(command) returned _
      and command is :expose(frame, _)
      and job.frame == frame
  }

  now = Station.now()
  if @total(target) >= target.exposures { return false }
  if @pointing?.name != target.name or not timing.fits(target, now) { return false }
  @last_frame += 1
  @job = Job { target, typed_at: now, frame: @last_frame }
  @opened_at = none
  @stage = :unanswered
  Station.type_command(:expose(@last_frame, target))
  true
}

pub spec fn lies_within_window(timing: Timing, target: Target, start: Moment) -> Bool {
  end = start.micros() + target.shutter.micros() + timing.telescope.readout.micros()
  target.from <= start
    and timing.dusk <= start
    and end <= target.until.micros()
    and end <= timing.dawn.micros()
}

// Presses the interrupt key, if that's safe.
pub fn Session.try_interrupt(edit self, timing: Timing) -> Bool {
  claim before Station.press_interrupt() {
    not is_readout_open(old @heard) and last Station.is_quiet returned true
  }

  // An announcement can't be on its way either, unless the console closes the shutter early.
  claim before Station.press_interrupt() {
    old @job is some(job)
      and old @opened_at is some(opened_at)
      and last Station.now returned now
      and now.micros() + (2s).micros() <= opened_at.micros() + job.target.shutter.micros()
  }

  claim result == Station.press_interrupt called

  // It's withheld for no other reason.
  claim result
    or Station.is_quiet returned false
    or (last Station.now returned now and not (old self).can_interrupt(timing, now))

  if not (@can_interrupt(timing, Station.now()) and Station.is_quiet()) { return false }
  Station.press_interrupt()
  @stage = :aborting
  true
}

// A delay only makes this more careful, since the shutter is then taken to have opened earlier.
pub fn Session.can_interrupt(self, timing: Timing, now: Moment) -> Bool {
  @stage is :exposing
    and @job is some(job)
    and @opened_at is some(opened_at)
    and now - opened_at <= job.target.shutter - timing.key_margin()
}
