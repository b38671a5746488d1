// The night's log on its way to standard output. A task of its own writes it, so a reader that has
// paused holds up nothing else.
import io
import tasks

pub shared port Logbook = Backlog { add, close, failure, take_unwritten, note_failure }

pub type Backlog { unwritten: Text = "", is_closed: Bool = false, cause: io.Error? = none }

const changed = tasks.Notify.new()

pub fn Backlog.new() -> Backlog { Backlog {} }

// Runs `work` while the log is being written, and then waits for the reader to take the rest.
pub fn write_during<R>(work: fn() -> R) -> R {
  (result, _) = tasks.all(() => {
    result = work()
    Logbook.close()
    result
  }, write_until_closed)

  result
}

// One side of a race.
pub fn wait_for_failure() {
  _ = changed.wait_until(forever, () => Logbook.failure() is not none)
}

fn write_until_closed() {
  while changed.wait_for_item(() => Logbook.take_unwritten()) is :ok(text) and not text.is_empty() {
    io.write_stdout(text) catch e { return Logbook.note_failure(e) }
  }
}

fn Backlog.add(edit self, line: Str) {
  @unwritten.add("{line}\n")
  changed.wake_all()
}

fn Backlog.close(edit self) {
  @is_closed = true
  changed.wake_all()
}

// Returns none if there's nothing yet, and an empty text if there will be no more.
fn Backlog.take_unwritten(edit self) -> Text? {
  if @unwritten.is_empty() and not @is_closed { none } else { replace(edit @unwritten, "") }
}

fn Backlog.note_failure(edit self, take cause: io.Error) {
  @cause = cause
  changed.wake_all()
}

fn Backlog.failure(self) -> io.Error? { @cause }
