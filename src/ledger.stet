// Where the night's time went.

pub table Activity | label: Str {
  moving           | "moving"
  exposing         | "exposing"
  reading_out      | "reading out"
  waiting          | "waiting"
  clouded          | "waiting for clouds"
}

pub type Ledger {
  pub readonly began: Moment,
  pub readonly through: Moment,
  current: Activity = :waiting,
  moving: Duration = 0s,
  exposing: Duration = 0s,
  reading_out: Duration = 0s,
  waiting: Duration = 0s,
  clouded: Duration = 0s,
}
  claim min(@moving, @exposing) >= 0s and min(@reading_out, min(@waiting, @clouded)) >= 0s

  // Every moment is counted, and none twice.
  claim @moving.micros()
      + @exposing.micros()
      + @reading_out.micros()
      + @waiting.micros()
      + @clouded.micros()
    == @through.micros() - @began.micros()

pub fn Ledger.new(began: Moment) -> Ledger { Ledger { began, through: began } }

pub fn Ledger.spent(self, activity: Activity) -> Duration {
  match activity {
    :moving => @moving
    :exposing => @exposing
    :reading_out => @reading_out
    :waiting => @waiting
    :clouded => @clouded
  }
}

// Charges the time since the last entry to what was going on, and notes what goes on from now. Time
// before the ledger began isn't counted.
pub fn Ledger.enter(edit self, now: Moment, next: Activity) {
  claim @began == old @began and @through == max(old @through, now) and @current == next
  claim every activity: Activity {
    @spent(activity) - (old self).spent(activity)
      == if activity == old @current { @through - old @through } else { 0s }
  }

  elapsed = max(now, @through) - @through
  match @current {
    :moving => @moving += elapsed
    :exposing => @exposing += elapsed
    :reading_out => @reading_out += elapsed
    :waiting => @waiting += elapsed
    :clouded => @clouded += elapsed
  }

  @through += elapsed
  @current = next
}

test "time goes to what was going on, from when the ledger began" {
  dusk = Moment.epoch()
  var ledger = Ledger.new(dusk)
  ledger.enter(dusk - 1h, :waiting)
  ledger.enter(dusk + 5s, :moving)
  ledger.enter(dusk + 25s, :exposing)
  ledger.enter(dusk + 85s, :moving)
  ledger.enter(dusk + 86s, :clouded)
  expect Activity.all.map(activity => ledger.spent(activity)) == [21s, 60s, 0s, 5s, 0s]
}
