// These tests run the real main on a simulated machine.
import exec { FakeExec, FakeStreams, Script, ScriptStep, Scripts }
import format
import json
import sim
import system { FakeDisk, FakeEnv, FakeStdin }
import tasks
import unix { FakeProcess }
import server/scenarios {
  CommandResult, HostProcess, read_file, run_command, start_command, write_file,
}
import ./night { Bulletin, Target }
import ./samples { dusk, record_of, target }

const small_night: [u8] = embed "../test/nights/small.json"

fn with_tool(scene: fn()) {
  bad_night = small_night.replace("83.82", "400")
  files: List<(Str, [u8])> = [("night.json", small_night), ("bad.json", bad_night)]
  scenarios.run(main, autostart: false, files: files, scene)
}

test "plan prints the visits, and what has no room" with scenarios {
  expected = """
    start     end       target  exposures
    20:00:00  20:21:02  M42     2 x 600s
    no room for 1 of 3: M42

    """

  with_tool(() => {
    expect run_command("plan night.json") == CommandResult { stdout: expected }
  })
}

test "a bad file is refused with the place and the reason" with scenarios {
  with_tool(() => {
    expect run_command("plan missing.json") == CommandResult {
      exit_code: 2,
      stderr: "observe: \"missing.json\": no such file or folder\n",
    }

    expect run_command("plan bad.json") == CommandResult {
      exit_code: 2,
      stderr: "observe: \"targets[0].ra\": has to be from 0 to below 360 degrees\n",
    }
  })
}

test "the stand-in console refuses a pipe" with scenarios {
  with_tool(() => {
    expect run_command("console", input: "slew 0 0\n") == CommandResult {
      exit_code: 2,
      stderr: "observe: the console only takes commands from a terminal\n",
    }
  })
}

// Waits, and returns the console's last line that's finished.
fn last_line_after(console: HostProcess, time: Duration) -> Text {
  _ = tasks.sleep(time)
  copy (console.stdout().trim_suffix("tcs> ").trim().lines().last() else "").trim_prefix("tcs> ")
}

test "the stand-in slews, exposes and saves, at its speed" with scenarios {
  with_tool(() => {
    console = start_command("console --speed 10", has_terminal: true)
    console.type_text("slew 10 30\r")
    expect last_line_after(console, 3.9s) == "SLEWING"
    expect last_line_after(console, 0.2s) == "TRACKING"
    console.type_text("expose 1 600 M 42\r")
    expect last_line_after(console, 59.9s) == "EXPOSING 1"
    expect last_line_after(console, 0.2s) == "READOUT 1"
    expect last_line_after(console, 3s) == "SAVED 1"
    console.type_text("slew 10 91\r")
    expect last_line_after(console, 1s).starts_with("ERROR")
    console.signal(:hup)
    expect console.wait_for_exit(1s) == 0
  })
}

test "an interrupt aborts the stand-in's exposure, and ruins its readout" with scenarios {
  (delay, outcome) = each((59s, "ABORTED 1"), (61s, "LOST 1 readout was interrupted"))
  with_tool(() => {
    console = start_command("console", has_terminal: true)
    console.type_text("expose 1 60 M42\r")
    _ = tasks.sleep(delay)
    console.signal(:int)
    expect last_line_after(console, 1m) == outcome
    expect console.stdout().ends_with("tcs> ")
  })
}

test "a night that's over isn't run" with scenarios {
  with_tool(() => {
    expect run_command("run night.json") == CommandResult {
      exit_code: 2,
      stderr: "observe: that night is over, but --rehearse can play it\n",
    }
  })
}

test "a console that's missing is reported" with scenarios {
  with_tool(() => {
    Exec.only_scripts = true
    expect run_command("run night.json --rehearse 1 --console tcs") == CommandResult {
      exit_code: 1,
      stderr: "observe: the console didn't start: no such file or folder\n",
    }
  })
}

// The night runs from 19:00 to 20:00. Each weather report has its time of day.
fn with_hour(targets: [night.Target], weather: [(Str, Str)], scene: fn()) {
  news = weather.map(((at, event)) => "\{\"at\": \"2027-01-07T{at}Z\", \"event\": \"{event}\"}")
  with_news(targets, news, scene)
}

fn with_news(targets: [night.Target], news: [Text], scene: fn()) {
  source = """
    \{"dusk": "2027-01-07T19:00:00Z", "dawn": "2027-01-07T20:00:00Z",
     "targets": {json.encode(targets)}, "news": [{news.join(", ")}]}
    """

  files: List<(Str, [u8])> = [("night.json", source.bytes)]
  scenarios.run(main, autostart: false, files: files, scene)
}

test "a plan fits the readout inside the window too" with scenarios {
  expected = """
    start     end       target  exposures
    19:10:00  19:15:31  a       1 x 300s
    no room for 1 of 1: b

    """

  targets = [
    target("a", 1, 5m, from: 10m, until: 15m + 31s),
    target("b", 1, 5m, from: 20m, until: 25m + 20s),
  ]
  with_hour(targets, [], () => {
    expect run_command("plan night.json") == CommandResult { stdout: expected }
  })
}

test "a plan has as much of a target as fits" with scenarios {
  expected = """
    start     end       target  exposures
    19:10:00  19:21:02  a       2 x 300s
    no room for 3 of 5: a

    """

  with_hour([target("a", 5, 5m, from: 10m, until: 22m)], [], () => {
    expect run_command("plan night.json") == CommandResult { stdout: expected }
  })
}

const empty_summary = """

  target  confirmed
  a       0 of 3

  moving              0:00:00
  exposing            0:00:00
  reading out         0:00:00
  waiting             0:00:00
  waiting for clouds  0:00:00
  total               0:00:00

  """

test "a night that ends at once still has its whole log before the summary" with scenarios {
  log = "19:00:00  clouds have come\n19:00:00  the sky is clear\n19:00:00  clouds have come\n"
  weather: List<(Str, Str)> = [
    ("18:00:00", "clouds"),
    ("18:20:00", "clear"),
    ("18:40:00", "clouds"),
  ]
  with_hour([target("a", 3, 5m, until: 1h)], weather, () => {
    Exec.register("/proc/self/exe", Script { steps: [:stdout("tcs> "), :read_to_end] })
    expect run_command("run night.json --rehearse 1")
      == CommandResult { stdout: log + empty_summary }
  })
}

test "a night whose console exits at once still has its log and its summary" with scenarios {
  with_hour([target("a", 3, 5m, until: 1h)], [("18:00:00", "clouds")], () => {
    Exec.register("true", Script {})
    result = run_command("run night.json --rehearse 1 --console true")
    expect result.stdout == "19:00:00  clouds have come\n" + empty_summary
    expect result.exit_code == 1 and result.stderr.starts_with("observe: the console failed")
  })
}

// The last line was cut short.
const broken_off = """
  \{"event": "night", "dusk": "2027-01-07T19:00:00Z", "rehearsal": true}
  \{"at": "2027-01-07T19:00:46Z", "event": "expose", "frame": 1, "name": "a", "ra": 10, "dec": 20, "seconds": 300}
  \{"at": "2027-01-07T19:06:16Z", "event": "saved", "frame": 1}
  \{"at": "2027-01-07T19:06:16Z", "event": "expose", "frame": 2, "name": "a", "ra": 10, "dec": 20, "seconds": 300}
  \{"at": "2027-01-07T19:08:00Z", "event": "urgent", "name": "grb", "ra": 30, "dec": 20, "priority": 9, "exposures": 2, "seconds": 60, "from": "2027-01-07T19:08:00Z", "until": "2027-01-07T19:30:00Z"}
  \{"at": "2027-01-07T19:08:20Z", "event": "expose", "frame": 3, "name": "grb", "ra": 30, "dec": 20, "seconds": 60}
  \{"at": "2027-01-07T19:09:50Z", "event": "saved", "frame": 3}
  \{"at": "2027-01-07T19:09:50Z", "event": "expose", "frame": 4, "name": "grb", "ra": 30, "dec": 20, "seconds": 60}
  \{"at": "2027-01-07T19:10:45Z", "event": "clouds"}
  \{"at": "2027-01-07T19:11:20Z", "event": "saved", "frame": 4}
  """

test "frames lists each exposure, and leaves the record as it is" with scenarios {
  expected = """
    frame  start     target  shutter  result
    1      19:00:46  a       300s     saved
    2      19:06:16  a       300s     unconfirmed
    3      19:08:20  grb     60s      saved
    4      19:09:50  grb     60s      unconfirmed

    """

  with_tool(() => {
    write_file("record.jsonl", broken_off)
    expect run_command("frames record.jsonl") == CommandResult { stdout: expected }
    expect read_file("record.jsonl") == broken_off
  })
}

fn refused(reason: Str) -> CommandResult {
  CommandResult { exit_code: 2, stderr: "observe: \"record.jsonl\": {reason}\n" }
}

test "a record that's missing or damaged can't be read" with scenarios {
  command = each("frames record.jsonl", "plan night.json --record record.jsonl")
  with_tool(() => {
    expect run_command(command) == refused("no such file or folder")
    write_file("record.jsonl", broken_off.replace(`"saved", "frame": 3`, `"saved", "frame": 2`))
    expect run_command(command) == refused("line 7: frame 2 is saved, but isn't the latest")
  })
}

test "a record of another night can't be planned from" with scenarios {
  with_tool(() => {
    write_file("record.jsonl", broken_off.replace("T19:00:00Z", "T18:00:00Z"))
    expect run_command("plan night.json --record record.jsonl")
      == refused("it's the record of another night, whose dusk is 2027-01-07T18:00:00.000Z")
  })
}

fn target_at(ra: F64, dec: night.Declination, rest: Target) -> Target { Target { ..rest, ra, dec } }

fn three_of_a() -> Target { target_at(10.0, 20.0, target("a", 3, 5m, until: 1h)) }

test "a plan from a record has what's lacking, with its urgent requests and no clouds"
    with scenarios {
  expected = """
    start     end       target  exposures
    19:12:26  19:13:57  grb     1 x 60s
    19:14:18  19:25:20  a       2 x 300s

    """

  source = broken_off.replace("true", each("true", "false"))
  with_hour([three_of_a()], [], () => {
    write_file("record.jsonl", source)
    expect run_command("plan night.json --record record.jsonl")
      == CommandResult { stdout: expected }
    expect read_file("record.jsonl") == source
  })
}

const two_of_a_and_one_of_b = """
  \{"event": "night", "dusk": "2027-01-07T19:00:00Z", "rehearsal": true}
  \{"at": "2027-01-07T19:00:46Z", "event": "expose", "frame": 1, "name": "a", "ra": 10, "dec": 20, "seconds": 300}
  \{"at": "2027-01-07T19:06:16Z", "event": "saved", "frame": 1}
  \{"at": "2027-01-07T19:06:16Z", "event": "expose", "frame": 2, "name": "a", "ra": 10, "dec": 20, "seconds": 300}
  \{"at": "2027-01-07T19:11:46Z", "event": "saved", "frame": 2}
  \{"at": "2027-01-07T19:12:16Z", "event": "expose", "frame": 7, "name": "b", "ra": 50, "dec": 20, "seconds": 120}
  \{"at": "2027-01-07T19:14:46Z", "event": "saved", "frame": 7}

  """

test "a plan starts a corrected target afresh, and counts what would still be missing"
    with scenarios {
  expected = """
    start     end       target  exposures
    19:16:27  19:21:58  a       1 x 300s
    19:22:29  19:25:00  b       1 x 120s
    no room for 2 of 5: a

    """

  targets = [
    target_at(10.0, 20.0, target("a", 5, 5m, priority: 2, until: 23m)),
    target_at(50.0, 25.0, target("b", 1, 2m, until: 1h)),
  ]

  with_hour(targets, [], () => {
    write_file("record.jsonl", two_of_a_and_one_of_b)
    expect run_command("plan night.json --record record.jsonl")
      == CommandResult { stdout: expected }
  })
}

test "a plan has the file's urgent requests that had come by the end of the record" {
  news = [("early", 14m + 46s), ("late", 14m + 47s)].map(((name, after)) => {
    Bulletin { at: dusk + after, news: format.Flat(night.News.urgent(target(name))) }
  })

  tonight = Night { dusk, dawn: dusk + 1h, targets: [target("a")], news }
  roster = Roster.after(tonight, record.parse(two_of_a_and_one_of_b))
  expect roster.targets().map(listed => listed.name) == ["a", "early"]
}

const rehearsal = "run night.json --rehearse 1 --record record.jsonl"

fn idle_console() -> Script { Script { steps: [:stdout("tcs> "), :read_to_end] } }

fn summary_of(counts: Str) -> Text { empty_summary.replace("a       0 of 3", counts) }

test "a run carries on with the recorded news, and removes a line that was cut short"
    with scenarios {
  log = """
    19:10:45  carrying on from frame 5
    19:10:45  urgent request for grb
    19:10:45  clouds have come

    """

  with_hour([three_of_a()], [], () => {
    Exec.register("/proc/self/exe", idle_console())
    write_file("record.jsonl", broken_off)
    expect run_command(rehearsal)
      == CommandResult { stdout: log + summary_of("a       1 of 3\ngrb     1 of 2") }
    expect read_file("record.jsonl") == broken_off.cut_last('\n').0 + "\n"
  })
}

test "a run counts no more recorded frames than a target asks for" with scenarios {
  log = "19:14:46  carrying on from frame 8\n19:14:46  plan: nothing more to observe\n"
  targets = [
    target_at(10.0, 20.0, target("a", 1, 5m, until: 1h)),
    target_at(50.0, 20.0, target("b", 1, 2m, until: 1h)),
  ]

  with_hour(targets, [], () => {
    Exec.register("/proc/self/exe", idle_console())
    write_file("record.jsonl", two_of_a_and_one_of_b)
    expect run_command(rehearsal)
      == CommandResult { stdout: log + summary_of("a       1 of 1\nb       1 of 1") }
  })
}

test "a run that's refused starts no console, and leaves the record as it is" with scenarios {
  saved = `{"at": "2027-01-07T19:06:16Z", "event": "saved", "frame": 1}` + "\n"
  changes: List<(Str, Text, Str)> = [
    (saved, saved + saved, "line 4: frame 1 is saved twice"),
    (broken_off, broken_off[..30], "line 1: it isn't a whole night line"),
    ("true", "false", "it's the record of a real night, and this run isn't one"),
    ("19:00:00", "18:00:00", "it's the record of another night, whose dusk is {dusk - 1h}"),
    ("19:10:45", "20:00:00", "it has reached dawn, so that night is over"),
  ]

  (good, bad, reason) = changes[each(0..changes.size)]
  source = broken_off.replace(good, bad)
  with_hour([three_of_a()], [], () => {
    write_file("record.jsonl", source)
    expect run_command(rehearsal) == refused(reason)
    expect read_file("record.jsonl") == source
  })
}

test "a missing or empty record is begun, and a rehearsal's is refused in a real run"
    with scenarios {
  is_empty = each(false, true)
  with_hour([three_of_a()], [("18:00:00", "clouds")], () => {
    Exec.register("/proc/self/exe", idle_console())
    write_file("night.json", (read_file("night.json") else "").replace("2027", "2099"))
    if is_empty { write_file("record.jsonl", "") }
    log = "19:00:00  clouds have come\n" + empty_summary
    expect run_command(rehearsal) == CommandResult { stdout: log }
    expect run_command("run night.json --record record.jsonl")
      == refused("it's the record of a rehearsal, and this run isn't one")
    expect run_command(rehearsal).stdout == "19:00:00  carrying on from frame 1\n" + log
    expect read_file("record.jsonl")
      == `{"event":"night","dusk":"2099-01-07T19:00:00.000Z","rehearsal":true}` + "\n"
  })
}

test "a real night that's over begins no record" with scenarios {
  with_tool(() => {
    expect run_command("run night.json --record record.jsonl").exit_code == 2
    expect read_file("record.jsonl") is none
  })
}

test "a record that's in use can be read, and is free for another run after a kill" with scenarios {
  with_hour([three_of_a()], [], () => {
    Exec.register("/proc/self/exe", idle_console())
    write_file("record.jsonl", broken_off)
    runs = [start_command(rehearsal), start_command(rehearsal)]
    _ = tasks.sleep(1s)
    [first] = runs.filter(run => run.exit_code() is none) else panic("just one may run")
    expect run_command(rehearsal) == refused("another run is using it")
    expect run_command("frames record.jsonl").stdout.lines().size == 5
    expect run_command("plan night.json --record record.jsonl").stdout.lines().size == 3
    first.signal(:kill)
    expect run_command(rehearsal).exit_code == 0
  })
}

test "a record that can't be begun gives the summary, and starts no console" with scenarios {
  is_full = each(false, true)
  path = if is_full { "record.jsonl" } else { "missing/record.jsonl" }
  with_hour([three_of_a()], [], () => {
    if is_full {
      write_file(path, "")
      scenarios.set_disk_fault(:full)
    }

    result = run_command("run night.json --rehearse 1 --record {path}")
    expect result.exit_code == 3 and result.stdout == empty_summary
    expect result.stderr.contains("observe: the record can't be written: \"{path}\"")
  })
}

test "recorded clouds hold, though a run with a fast clock gave a clear sky a later time"
    with scenarios {
  log = """
    19:55:00  carrying on from frame 1
    19:55:00  clouds have come
    19:55:00  the sky is clear
    19:55:00  clouds have come

    """

  with_hour([three_of_a()], [], () => {
    Exec.register("/proc/self/exe", idle_console())
    write_file("record.jsonl", record_of([(50m, :clouds), (55m, :clear), (10m, :clouds)]))
    expect run_command(rehearsal) == CommandResult { stdout: log + empty_summary }
  })
}

test "a recorded clear sky holds, though a run with a fast clock gave clouds a later time"
    with scenarios {
  log = """
    19:50:00  carrying on from frame 2
    19:50:00  clouds have come
    19:50:00  the sky is clear
    19:50:00  plan: nothing more to observe

    """

  a = Target { ..three_of_a(), exposures: 1 }
  with_hour([a], [], () => {
    Exec.register("/proc/self/exe", idle_console())
    write_file("record.jsonl", record_of([(50m, :clouds), (10m, :clear)], saved: [a]))
    expect run_command(rehearsal) == CommandResult { stdout: log + summary_of("a       1 of 1") }
  })
}

test "the last recorded weather is compared with the file's by its own time" with scenarios {
  log = """
    19:50:00  carrying on from frame 1
    19:50:00  clouds have come
    19:50:00  the sky is clear
    19:50:00  clouds have come

    """

  with_hour([three_of_a()], [("19:20:00", "clouds")], () => {
    Exec.register("/proc/self/exe", idle_console())
    write_file("record.jsonl", record_of([(50m, :clouds), (10m, :clear)]))
    expect run_command(rehearsal) == CommandResult { stdout: log + empty_summary }
  })
}

fn cancel_at(time: Str, name: Str) -> Text {
  "\{\"at\": \"2027-01-07T{time}Z\", \"event\": \"cancel\", \"name\": \"{name}\"}"
}

const retracted_alert = """
  \{"event": "night", "dusk": "2027-01-07T19:00:00Z", "rehearsal": true}
  \{"at": "2027-01-07T19:00:46Z", "event": "expose", "frame": 1, "name": "a", "ra": 10, "dec": 20, "seconds": 300}
  \{"at": "2027-01-07T19:06:16Z", "event": "saved", "frame": 1}
  \{"at": "2027-01-07T19:06:16.500000Z", "event": "urgent", "name": "GRB 1", "ra": 90, "dec": 20, "priority": 1, "exposures": 3, "seconds": 300, "from": "2027-01-07T19:00:00Z", "until": "2027-01-07T20:00:00Z"}
  \{"at": "2027-01-07T19:06:40Z", "event": "cancel", "name": "GRB 1"}

  """

test "a plan from a record leaves out what had been canceled by then, there or in the file"
    with scenarios {
  expected = """
    start     end       target  exposures
    19:08:21  19:19:23  a       2 x 300s
    19:30:00  19:32:31  b       1 x 120s

    """

  targets = [
    Target { ..three_of_a(), priority: 2 },
    target_at(50.0, 20.0, target("b", 1, 2m, from: 30m, until: 1h)),
    target_at(10.0, 20.0, target("c", 99, 5m, until: 1h)),
  ]

  with_news(targets, [cancel_at("19:01:40", "c"), cancel_at("19:15:00", "b")], () => {
    write_file("record.jsonl", retracted_alert)
    expect run_command("plan night.json --record record.jsonl")
      == CommandResult { stdout: expected }
  })
}

test "a plain plan ignores a cancel" with scenarios {
  expected = "start     end       target  exposures\n19:01:41  19:18:14  a       3 x 300s\n"
  with_news([three_of_a()], [cancel_at("18:59:00", "a")], () => {
    expect run_command("plan night.json") == CommandResult { stdout: expected }
  })
}

test "a file whose cancel has no name is refused" with scenarios {
  with_hour([three_of_a()], [("19:01:00", "cancel")], () => {
    result = run_command("plan night.json")
    expect result.exit_code == 2 and result.stdout == "" and result.stderr.contains("name")
  })
}

test "the summary of a run whose record can't be written has the cancels so far" with scenarios {
  with_news([three_of_a(), one_of_b()], [cancel_at("18:59:00", "b")], () => {
    result = run_command("run night.json --rehearse 1 --record missing/record.jsonl")
    expect result.exit_code == 3 and result.stderr.contains("written")
    expect result.stdout == summary_of("a       0 of 3\nb       0 of 1 (canceled)")
  })
}

test "live cancels are logged, and those that weren't ignored are taken in again" with scenarios {
  burst = target_at(50.0, 20.0, target("GRB", 2, 2m, until: 1h))
  urgent = json.encode(night.News.urgent(burst)) + "\n"
  cancel = `{"event": "cancel", "name": "GRB"}` + "\n"
  input = (urgent + cancel + cancel + urgent).replace("GRB", "GRB 1")
    + (cancel + urgent).replace("GRB", "GRB 2")

  first_log = """
    19:00:00  clouds have come
    19:00:00  urgent request for GRB 1
    19:00:00  canceled GRB 1
    19:00:00  ignored a cancel for GRB 1
    19:00:00  ignored a second target named GRB 1
    19:00:00  ignored a cancel for GRB 2
    19:00:00  urgent request for GRB 2

    """

  second_log = """
    19:00:00  carrying on from frame 1
    19:00:00  clouds have come
    19:00:00  urgent request for GRB 1
    19:00:00  canceled GRB 1
    19:00:00  urgent request for GRB 2

    """

  summary = summary_of("a       0 of 3\nGRB 1   0 of 2 (canceled)\nGRB 2   0 of 2")
  with_hour([three_of_a()], [("18:00:00", "clouds")], () => {
    Exec.register("/proc/self/exe", idle_console())
    expect run_command(rehearsal, input: input) == CommandResult { stdout: first_log + summary }
    expect run_command(rehearsal) == CommandResult { stdout: second_log + summary }
  })
}

// The file has since been given another declination for c.
const two_canceled = """
  \{"event": "night", "dusk": "2027-01-07T19:00:00Z", "rehearsal": true}
  \{"at": "2027-01-07T19:00:46Z", "event": "expose", "frame": 1, "name": "b", "ra": 50, "dec": 20, "seconds": 120}
  \{"at": "2027-01-07T19:03:16Z", "event": "saved", "frame": 1}
  \{"at": "2027-01-07T19:03:46Z", "event": "expose", "frame": 2, "name": "c", "ra": 60, "dec": 20, "seconds": 60}
  \{"at": "2027-01-07T19:05:16Z", "event": "saved", "frame": 2}
  \{"at": "2027-01-07T19:05:16.500000Z", "event": "cancel", "name": "c"}
  \{"at": "2027-01-07T19:05:52Z", "event": "expose", "frame": 3, "name": "a", "ra": 10, "dec": 20, "seconds": 300}
  \{"at": "2027-01-07T19:11:22Z", "event": "saved", "frame": 3}
  \{"at": "2027-01-07T19:11:22Z", "event": "expose", "frame": 4, "name": "a", "ra": 10, "dec": 20, "seconds": 300}
  \{"at": "2027-01-07T19:12:00Z", "event": "cancel", "name": "a"}

  """

test "a recorded cancel goes by name alone, and confirmed exposures stay" with scenarios {
  log = """
    19:12:00  carrying on from frame 5
    19:12:00  canceled b
    19:12:00  canceled c
    19:12:00  canceled a
    19:12:00  plan: nothing more to observe

    """

  counts = "a       1 of 3 (canceled)\nb       1 of 1 (canceled)\nc       0 of 2 (canceled)"
  targets = [
    three_of_a(),
    target_at(50.0, 20.0, target("b", 1, 2m, until: 1h)),
    target_at(60.0, 25.0, target("c", 2, 1m, until: 1h)),
  ]

  with_news(targets, [cancel_at("19:05:00", "b")], () => {
    Exec.register("/proc/self/exe", idle_console())
    write_file("record.jsonl", two_canceled)
    expect run_command(rehearsal) == CommandResult { stdout: log + summary_of(counts) }
    expect read_file("record.jsonl") == two_canceled
  })
}

fn one_of_b() -> Target { target_at(10.0, 20.0, target("b", 1, 2m, until: 1h)) }

test "a canceled name stays taken once its target is deleted from the file" with scenarios {
  log = """
    19:00:30  carrying on from frame 1
    19:00:30  clouds have come
    19:00:30  canceled a
    19:00:30  ignored a second target named a

    """

  with_hour([one_of_b()], [("18:59:00", "clouds")], () => {
    Exec.register("/proc/self/exe", idle_console())
    write_file("record.jsonl", record_of([(30s, samples.cancel("a"))]))
    expect run_command(rehearsal, input: json.encode(night.News.urgent(three_of_a())) + "\n")
      == CommandResult { stdout: log + summary_of("b       0 of 1") }
  })
}

test "a plan leaves out a recorded request for a name that had been canceled" with scenarios {
  (is_requested, times) = each((false, "19:02:11  19:04:42"), (true, "19:02:41  19:05:12"))
  news = [(30s, samples.cancel("a")), (1m, night.News.urgent(three_of_a()))]
  with_hour([one_of_b()], [], () => {
    write_file("record.jsonl", record_of(news.first_items(if is_requested { 2 } else { 1 })))
    expect run_command("plan night.json --record record.jsonl").stdout
      == "start     end       target  exposures\n{times}  b       1 x 120s\n"
  })
}

test "the file's cancel that came before a recorded request still changes nothing" with scenarios {
  log = """
    19:01:00  carrying on from frame 1
    19:01:00  clouds have come
    19:01:00  ignored a cancel for a
    19:01:00  urgent request for a

    """

  clouds = `{"at": "2027-01-07T18:59:00Z", "event": "clouds"}`
  with_news([one_of_b()], [clouds, cancel_at("19:00:30", "a")], () => {
    Exec.register("/proc/self/exe", idle_console())
    write_file("record.jsonl", record_of([(1m, :urgent(three_of_a()))]))
    expect run_command(rehearsal)
      == CommandResult { stdout: log + summary_of("b       0 of 1\na       0 of 3") }
  })
}

test "a cancel interrupts its target, and the night is planned again without it" with scenarios {
  expected = """
    19:00:00  plan: 3 exposures, starting with a at 19:00:01
    19:00:00  moving to a
    19:00:00  exposing a for 300s, 1 of 3
    19:00:02  canceled a
    19:00:02  interrupting a: it was canceled
    19:00:02  aborted an exposure of a
    19:00:02  plan: nothing more to observe

    target  confirmed
    a       0 of 3 (canceled)

    moving              0:00:00
    exposing            0:00:02  (0:00:02 discarded)
    reading out         0:00:00
    waiting             0:00:00
    waiting for clouds  0:00:00
    total               0:00:02

    """

  steps: List<ScriptStep> = [
    :stdout("tcs> "),
    :read_until("slew"),
    :stdout("SLEWING\nTRACKING\ntcs> "),
    :read_until("expose 1"),
    :stdout("EXPOSING 1\n"),
    :read_until("\u{3}"),
    :stdout("ABORTED 1\ntcs> "),
    :read_to_end,
  ]

  quick = `"telescope": {"degrees_per_second": 100000, "settle_seconds": 0}, "news"`
  with_news([three_of_a()], [cancel_at("19:00:02.100000", "a")], () => {
    Exec.register("/proc/self/exe", Script { steps })
    write_file("night.json", (read_file("night.json") else "").replace(`"news"`, quick))
    expect run_command("run night.json --rehearse 1") == CommandResult { stdout: expected }
  })
}

test "a plan splits a visit for a target with a short window" with scenarios {
  expected = """
    start     end       target  exposures
    19:01:41  19:22:43  a       2 x 600s
    19:23:04  19:28:35  b       1 x 300s
    19:28:56  19:39:27  a       1 x 600s

    """

  targets = [
    target("a", 3, priority: 2, until: 1h, ra: 350.0),
    target("b", 1, 5m, from: 20m, until: 32m, ra: 10.0),
  ]

  with_hour(targets, [], () => {
    expect run_command("plan night.json") == CommandResult { stdout: expected }
  })
}

fn request_at(time: Str, wanted: Target) -> Text {
  "\{\"at\": \"2027-01-07T{time}Z\", {json.encode(night.News.urgent(wanted))[1..]}"
}

test "a file whose urgent request has a listed target's name is refused" with scenarios {
  with_news([target("M31")], [request_at("19:10:00", target("M31"))], () => {
    expect run_command("plan night.json")
      == CommandResult { exit_code: 2, stderr: "observe: two targets are named M31\n" }
  })
}

test "live news may be repeated, blank, malformed or lack its newline" with scenarios {
  input = """
    \{"event": "clouds"}

    \{"event": "cancel"}
    \{"event": "cancel", "name": "a"}
    """

  log = """
    19:00:00  clouds have come
    19:00:00  ignored news: line 3: "name": is needed
    19:00:00  canceled a

    """

  with_hour([three_of_a()], [("18:59:00", "clouds")], () => {
    Exec.register("/proc/self/exe", idle_console())
    expect run_command("run night.json --rehearse 1", input: input)
      == CommandResult { stdout: log + summary_of("a       0 of 3 (canceled)") }
  })
}

test "the file's clouds win a tie with a recorded clear sky" with scenarios {
  log = """
    19:30:00  carrying on from frame 1
    19:30:00  clouds have come
    19:30:00  the sky is clear
    19:30:00  clouds have come

    """

  with_hour([three_of_a()], [("19:30:00", "clouds")], () => {
    Exec.register("/proc/self/exe", idle_console())
    write_file("record.jsonl", record_of([(10m, :clouds), (30m, :clear)]))
    expect run_command(rehearsal) == CommandResult { stdout: log + empty_summary }
  })
}

test "the file's request comes at the start if the record cancels it, though it's for later"
    with scenarios {
  log = """
    19:10:00  carrying on from frame 1
    19:10:00  clouds have come
    19:10:00  urgent request for grb
    19:10:00  canceled grb

    """

  clouds = `{"at": "2027-01-07T18:59:00Z", "event": "clouds"}`
  with_news([three_of_a()], [clouds, request_at("19:50:00", target("grb", 2))], () => {
    Exec.register("/proc/self/exe", idle_console())
    write_file("record.jsonl", record_of([(10m, samples.cancel("grb"))]))
    expect run_command(rehearsal)
      == CommandResult { stdout: log + summary_of("a       0 of 3\ngrb     0 of 2 (canceled)") }
  })
}

test "a plan leaves out a recorded request whose cancel has an earlier time" with scenarios {
  expected = "start     end       target  exposures\n19:31:41  19:42:43  a       2 x 300s\n"
  news = [(30m, night.News.urgent(target("grb"))), (10m, samples.cancel("grb"))]
  with_hour([Target { ..three_of_a(), exposures: 2 }], [], () => {
    write_file("record.jsonl", record_of(news))
    expect run_command("plan night.json --record record.jsonl")
      == CommandResult { stdout: expected }
  })
}

test "a record whose news has reached dawn is refused" with scenarios {
  with_hour([three_of_a()], [], () => {
    write_file("record.jsonl", record_of([(1h, :clouds)]))
    expect run_command(rehearsal) == refused("it has reached dawn, so that night is over")
  })
}

shared port Screen = Scrollback { show, clear }

type Scrollback { text: Text = "" }

fn Scrollback.show(edit self, text: Str) { @text.add(text) }

// Returns what was there.
fn Scrollback.clear(edit self) -> Text { replace(edit @text, "") }

// Whoever reads standard output. Each pause is from one time until another.
data LogReader { pauses: List<(MonotonicTime, MonotonicTime)> = [] }

LogReader is Stdout {
  fn write(self, _data: [u8]) { panic("this would block every task") }

  fn flush(self) -> Stdout.flush { :done }

  fn write_unbuffered(self, data: [u8], _more_ms: Int) -> Stdout.write_unbuffered {
    for (from, until) in @pauses {
      if from <= Clock.monotonic() < until { _ = tasks.sleep(until - Clock.monotonic()) }
    }

    Screen.show(data.utf8_lossy())
    :done
  }
}

fn slew_steps() -> List<ScriptStep> {
  [:read_until("slew"), :stdout("SLEWING\n"), :sleep(10s), :stdout("TRACKING\ntcs> ")]
}

fn exposure_steps(frame: Int, shutter: Duration) -> List<ScriptStep> {
  [
    :read_until("expose {frame}"),
    :stdout("EXPOSING {frame}\n"),
    :sleep(shutter),
    :stdout("READOUT {frame}\n"),
    :sleep(30s),
    :stdout("SAVED {frame}\ntcs> "),
  ]
}

// A console for a night whose first exposure is interrupted.
fn interrupted_console() -> Script {
  start: List<ScriptStep> = [:stdout("tcs> ")]
  aborted: List<ScriptStep> = [
    :read_until("expose 1"),
    :stdout("EXPOSING 1\n"),
    :read_until("\u{3}"),
    :stdout("tcs> "),
  ]
  burst = slew_steps() + exposure_steps(2, 1m)
  again = slew_steps() + exposure_steps(3, 20m)
  Script { steps: start + slew_steps() + aborted + burst + again + [ScriptStep.read_to_end] }
}

type Minute = Int where 0 <= it <= 30

test "what's typed, logged and accounted is the same whenever the log's reader pauses" (
  pauses: [(Minute, Minute)],
  stop_at: Minute?,
)
    with Exec, Scripts = FakeExec.new(),
      Net = FakeStreams.new(),
      Process = FakeProcess.new(),
      Stdin = FakeStdin.new([]),
      Signals = sockets.FakeSignals.new(),
      Screen = Scrollback {} {
  set_time_limit(120s)
  sim.set_max_delay(0ms)
  Exec.register("/proc/self/exe", interrupted_console())
  burst = target("burst", shutter: 1m, priority: 9, until: 11m + 40s, ra: 1.0)
  news = [Bulletin { at: dusk + 5m, news: format.Flat(:urgent(burst)) }]
  tonight = Night { dusk, dawn: dusk + 1h, targets: [target("a", shutter: 20m)], news }

  var runs = List<(u8, Text, Text)>()
  for run, is_paused in [false, true] {
    began = Clock.monotonic()
    var reader = LogReader {}
    if is_paused {
      reader.pauses =
        pauses.sorted().map(((from, lasts)) => (began + 1m * from, began + 1m * (from + lasts)))
    }

    Signals.timed.clear()
    if stop_at is some(minute) { Signals.after(1m * minute + 500ms, :term) }
    exit_code = with Stdout = reader {
      observe(tonight, RunOptions { rehearse: 1, console: none, record: none })
    }

    runs.push((exit_code, Exec.stdin_of(run), Screen.clear()))
  }

  expect runs[0] == runs[1]
  expect stop_at is not none or runs[0].2.contains("a       1 of 1\nburst   1 of 1")
}

test "a power cut or a failing disk loses no frame that was typed, and none logged as confirmed"
    with Exec, Scripts = FakeExec.new(),
      Net = FakeStreams.new(),
      Process = FakeProcess.new(),
      Stdin = FakeStdin.new([]),
      Signals = sockets.FakeSignals.new(),
      Fs, Disk, FileInfo, FileControl = FakeDisk.new(),
      Env = FakeEnv {
        arguments: ["--rehearse=1", "--record=record.jsonl"],
        trusts_arguments: true,
      },
      Screen = Scrollback {},
      Stdout = LogReader {} {
  exposures = exposure_steps(1, 1m) + exposure_steps(2, 1m)
  steps = [ScriptStep.stdout("tcs> ")][..] + slew_steps() + exposures + [ScriptStep.read_to_end]
  Exec.register("/proc/self/exe", Script { steps })
  tonight = Night { dusk, dawn: dusk + 1h, targets: [target("a", 2, 1m)] }

  // Beginning the record makes four changes, and each of the four lines is a write and a sync.
  changes = each(0..=13)
  if each(true, false) {
    Disk.power_loss_after = changes
  } else if changes > 0 {
    Fs.failing_changes = [changes - 1]
  } else {
    Fs.free_bytes = 0
  }

  options = cli.given<RunOptions>()
  exit_code = observe(tonight, options) catch Failure { exit_code: 3, .. } { 3 }
  output = Screen.clear()
  expect output.contains("total") and exit_code == if changes <= 12 { 3 } else { 0 }

  Disk.restart(each(0..6))
  if not output.contains("exposing a") { return }
  frames = record_file.read("record.jsonl").frames
  expect frames.size >= Exec.stdin_of(0).count("expose")
  while_writable = output.cut_text("can't be written").0
  expect frames.count(frame => frame.is_saved) >= while_writable.count("confirmed a")
}
