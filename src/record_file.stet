// Reads a record's file, or takes it up for a run.
import io
import ./record { Opening, Record }

// The file can't be used as this record. It has been left as it was.
pub data Refusal { message: Text }

// `past` is what could be read of it.
pub data Unwritable { past: Record, cause: io.Error }

// It takes no lock, so it works during a run.
pub fn read(path: Path) -> Record {
  parse(path, io.read(path) catch e { fail Refusal { message: "{e}" } })
}

pub fn read_for_night(path: Path, dusk: Moment) -> Record {
  past = read(path)
  check_dusk(path, past, dusk)
  past
}

// Returns what the record held, and the file, which is ready for its next line. Other runs are kept
// out until that's dropped, or this process dies.
pub fn take_up(path: Path, run: Opening, dawn: Moment) -> (Record, io.Appender) {
  // A run only gets a record of its own night, and of its own kind.
  claim if succeeds { result.0.opening is none or result.0.opening == run }

  // A record that's refused is left as it was.
  claim if fails Refusal(_) {
    io.Appender.cut_to never called and io.Appender.add never called
  }

  var file = io.open_appender(path, wait: 0s) catch cause {
    if cause.reason is :busy { fail refusal(path, "another run is using it") }
    past = if is_there_to_read(path) { read(path) } else { Record.new() }
    check_run(path, past, run, dawn)
    fail Unwritable { past, cause }
  }

  source = file.file.read_all() catch e { fail Refusal { message: "{e}" } }
  past = parse(path, source)
  check_run(path, past, run, dawn)
  {
    file.cut_to(record.whole_size(source))
    if past.opening is none { file.add(run.line()) }
    file.sync()
  } catch cause {
    fail Unwritable { past, cause }
  }

  (past, file)
}

// Reading a pipe or a device might never end. A path that can't be looked up has nothing to read.
fn is_there_to_read(path: Path) -> Bool {
  (io.stat(path) catch _ { none })?.kind is some(:file | :folder)
}

fn refusal(path: Path, reason: Str) -> Refusal {
  Refusal { message: "\"{path.display()}\": {reason}" }
}

fn parse(path: Path, source: [u8]) -> Record {
  record.parse(source) catch damage { fail refusal(path, "{damage}") }
}

fn check_dusk(path: Path, past: Record, dusk: Moment) {
  if past.opening is some(opening) and opening.dusk != dusk {
    fail refusal(path, "it's the record of another night, whose dusk is {opening.dusk}")
  }
}

fn check_run(path: Path, past: Record, run: Opening, dawn: Moment) {
  check_dusk(path, past, run.dusk)
  opening = past.opening else return
  if opening.is_rehearsal != run.is_rehearsal {
    kind = if opening.is_rehearsal { "a rehearsal" } else { "a real night" }
    fail refusal(path, "it's the record of {kind}, and this run isn't one")
  }

  if run.is_rehearsal and past.resumes_at(run.dusk) >= dawn {
    fail refusal(path, "it has reached dawn, so that night is over")
  }
}
