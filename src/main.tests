// Whole runs whose log or disk misbehaves. The other tests of main begin in commands.tests.
import exec { FakeExec, FakeStreams, Script, ScriptStep, Scripts }
import format
import sim
import system { FakeDisk, FakeEnv, FakeStdin }
import tasks
import unix { FakeProcess }
import server/scenarios
import ./night { Bulletin }
import ./samples { dusk, target }

// Runs `scene` on a simulated machine that has the real main, and this night.json.
pub fn with_machine(source: [u8], scene: fn()) {
  files: List<(Str, [u8])> = [("night.json", source)]
  scenarios.run(main, autostart: false, files: files, scene)
}

shared port Screen = Scrollback { show, clear }

type Scrollback { text: Text = "" }

fn Scrollback.show(edit self, text: Str) { @text.add(text) }

// Returns what was there.
fn Scrollback.clear(edit self) -> Text { replace(edit @text, "") }

// Whoever reads standard output. Each pause is from one time until another.
data LogReader { pauses: List<(MonotonicTime, MonotonicTime)> = [] }

LogReader is Stdout {
  fn write(self, _data: [u8]) { panic("this would block every task") }

  fn flush(self) -> Stdout.flush { :done }

  fn write_unbuffered(self, data: [u8], _more_ms: Int) -> Stdout.write_unbuffered {
    for (from, until) in @pauses {
      if from <= Clock.monotonic() < until { _ = tasks.sleep(until - Clock.monotonic()) }
    }

    Screen.show(data.utf8_lossy())
    :done
  }
}

fn slew_steps() -> List<ScriptStep> {
  [:read_until("slew"), :stdout("SLEWING\n"), :sleep(10s), :stdout("TRACKING\ntcs> ")]
}

fn exposure_steps(frame: Int, shutter: Duration) -> List<ScriptStep> {
  [
    :read_until("expose {frame}"),
    :stdout("EXPOSING {frame}\n"),
    :sleep(shutter),
    :stdout("READOUT {frame}\n"),
    :sleep(30s),
    :stdout("SAVED {frame}\ntcs> "),
  ]
}

// A console for a night whose first exposure is interrupted.
fn interrupted_console() -> Script {
  start: List<ScriptStep> = [:stdout("tcs> ")]
  aborted: List<ScriptStep> = [
    :read_until("expose 1"),
    :stdout("EXPOSING 1\n"),
    :read_until("\u{3}"),
    :stdout("tcs> "),
  ]
  burst = slew_steps() + exposure_steps(2, 1m)
  again = slew_steps() + exposure_steps(3, 20m)
  Script { steps: start + slew_steps() + aborted + burst + again + [ScriptStep.read_to_end] }
}

type Minute = Int where 0 <= it <= 30

test "what's typed, logged and accounted is the same whenever the log's reader pauses" (
  pauses: [(Minute, Minute)],
  stop_at: Minute?,
)
    with Exec, Scripts = FakeExec.new(),
      Net = FakeStreams.new(),
      Process = FakeProcess.new(),
      Stdin = FakeStdin.new([]),
      Signals = sockets.FakeSignals.new(),
      Screen = Scrollback {} {
  set_time_limit(120s)
  sim.set_max_delay(0ms)
  Exec.register("/proc/self/exe", interrupted_console())
  burst = target("burst", shutter: 1m, priority: 9, until: 11m + 40s, ra: 1.0)
  news = [Bulletin { at: dusk + 5m, news: format.Flat(:urgent(burst)) }]
  tonight = Night { dusk, dawn: dusk + 1h, targets: [target("a", shutter: 20m)], news }

  var runs = List<(u8, Text, Text)>()
  for run, is_paused in [false, true] {
    began = Clock.monotonic()
    var reader = LogReader {}
    if is_paused {
      reader.pauses =
        pauses.sorted().map(((from, lasts)) => (began + 1m * from, began + 1m * (from + lasts)))
    }

    Signals.timed.clear()
    if stop_at is some(minute) { Signals.after(1m * minute + 500ms, :term) }
    exit_code = with Stdout = reader {
      observe(tonight, RunOptions { rehearse: 1, console: none, record: none })
    }

    runs.push((exit_code, Exec.stdin_of(run), Screen.clear()))
  }

  expect runs[0] == runs[1]
  expect stop_at is not none or runs[0].2.contains("a       1 of 1\nburst   1 of 1")
}

test "a power cut or a failing disk loses no frame that was typed, and none logged as confirmed"
    with Exec, Scripts = FakeExec.new(),
      Net = FakeStreams.new(),
      Process = FakeProcess.new(),
      Stdin = FakeStdin.new([]),
      Signals = sockets.FakeSignals.new(),
      Fs, Disk, FileInfo, FileControl = FakeDisk.new(),
      Env = FakeEnv {
        arguments: ["--rehearse=1", "--record=record.jsonl"],
        trusts_arguments: true,
      },
      Screen = Scrollback {},
      Stdout = LogReader {} {
  exposures = exposure_steps(1, 1m) + exposure_steps(2, 1m)
  steps = [ScriptStep.stdout("tcs> ")][..] + slew_steps() + exposures + [ScriptStep.read_to_end]
  Exec.register("/proc/self/exe", Script { steps })
  tonight = Night { dusk, dawn: dusk + 1h, targets: [target("a", 2, 1m)] }

  // Beginning the record makes four changes, and each of the four lines is a write and a sync.
  changes = each(0..=13)
  if each(true, false) {
    Disk.power_loss_after = changes
  } else if changes > 0 {
    Fs.failing_changes = [changes - 1]
  } else {
    Fs.free_bytes = 0
  }

  options = cli.given<RunOptions>()
  exit_code = observe(tonight, options) catch Failure { exit_code: 3, .. } { 3 }
  output = Screen.clear()
  expect output.contains("total") and exit_code == if changes <= 12 { 3 } else { 0 }

  Disk.restart(each(0..6))
  if not output.contains("exposing a") { return }
  frames = record_file.read("record.jsonl").frames
  expect frames.size >= Exec.stdin_of(0).count("expose")
  while_writable = output.cut_text("can't be written").0
  expect frames.count(frame => frame.is_saved) >= while_writable.count("confirmed a")
}
