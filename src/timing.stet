// How long things take, and when they may happen. All times are the sky's, which in a rehearsal
// passes `speed` times faster than real time.
import ./night { Night, Positive, Target, Telescope }

pub data Timing { dusk: Moment, dawn: Moment, telescope: Telescope, speed: Positive = 1 }

pub fn Timing.of(tonight: Night, speed: Positive = 1) -> Timing {
  Timing { dusk: tonight.dusk, dawn: tonight.dawn, telescope: tonight.telescope, speed }
}

// What a plan sets aside for typing each command and reading its reply. The computer is no faster
// in a rehearsal, so this grows with the speed.
pub fn Timing.allowance(self) -> Duration { max(1s, 20ms * @speed) }

// How long before the end of an exposure the interrupt key becomes too risky.
pub fn Timing.key_margin(self) -> Duration { max(2s, 100ms * @speed) }

// How long an answer has to begin, once a prompt has come in its place.
pub fn Timing.answer_wait(self) -> Duration { max(1m, 1s * @speed) }

// How long an exposure has to start, once its line is in the record.
pub fn Timing.start_wait(self) -> Duration { max(1m, 1s * @speed) }

// How late the console may be before it's thought to be stuck.
pub fn Timing.patience(self) -> Duration { max(5m, 5s * @speed) }

pub fn Timing.opens(self, target: Target) -> Moment { max(target.from, @dusk) }

pub fn Timing.closes(self, target: Target) -> Moment { min(target.until, @dawn) }

pub fn Timing.expected_length(self, target: Target) -> Duration {
  target.shutter + @telescope.readout
}

pub fn Timing.fits(self, target: Target, start: Moment) -> Bool {
  @opens(target) <= start and @closes(target) - start - target.shutter >= @telescope.readout
}

// The time that a plan gives one exposure.
pub fn Timing.slot(self, target: Target) -> Duration { @expected_length(target) + @allowance() }

// The time that a plan gives a move. `from` is none if it isn't known where the telescope points.
pub fn Timing.move(self, from: read Target?, to: Target) -> Duration {
  if from?.name == to.name { return 0s }
  @telescope.slew_time(from.map(target => target.position()), to.position()) + @allowance()
}
