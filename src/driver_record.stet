// How the driver keeps the night's record. It waits for each line, as if it were suspended.
part of driver

data Recorder {
  is_on: Bool,  // The run was asked to keep a record.
  failure: Text? = none,
  last_line_at: Moment? = none,  // of those that this run has added
  reservation: Reservation? = none,
}

// The record has a line for the session's next frame, which has yet to be typed.
data Reservation { target: Target, good_until: Moment, is_called_off: Bool = false }

// The time for the next line. No two of a run's lines share one.
fn Recorder.stamp(edit self, moment: Moment) -> Moment {
  at = if @last_line_at is some(previous) { max(moment, previous + 1us) } else { moment }
  @last_line_at = at
  at
}

fn Recorder.has_reserved(self, target: Target) -> Bool {
  @reservation is some(made)
    and made.target.name == target.name
    and not made.is_called_off
    and Station.now() <= made.good_until
}

fn Recorder.call_off_reservation(edit self) {
  if edit @reservation is some(made) { made.is_called_off = true }
}

// Returns true once the line is safe from a power cut. If it can't be written, the night stops.
fn Driver.keep(edit self, entry: Entry, moment: Moment) -> Bool {
  claim result == Station.add_to_record returned :kept
  claim result or @recorder.failure is not none or not @recorder.is_on
  claim @is_stopping == (old @is_stopping or Station.add_to_record returned :failed(_))
  claim @must_weigh_exposure == old @must_weigh_exposure
    or Station.add_to_record returned :failed(_)

  if not @recorder.is_on or @recorder.failure is not none { return false }
  @book()
  at = @recorder.stamp(moment)
  @look.has_waited_for_disk = true
  match Station.add_to_record(at, entry) {
    :kept => true
    :failed(reason) => {
      log("the record can't be written: {reason}")
      @stop()
      @recorder.failure = reason
      false
    }
    :timed_out | :canceled | :malformed => panic("nothing cancels the driver")
  }
}

// The disk may be slow, so the exposure itself has to wait for another look at the news.
fn Driver.reserve_frame(edit self, target: Target) {
  proved require identical(@roster.given(target.name), target)

  // An earlier line has its own target and time, so its number can't go to this exposure.
  if @recorder.reservation.take() is not none { @session.skip_frame() }
  if @keep(record.exposure_of(target, @session.last_frame + 1), Station.now()) {
    @recorder.reservation = Reservation { target, good_until: Station.now() + @timing.start_wait() }
  }
}
