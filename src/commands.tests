// The commands, run by the real main, and the helpers that all such tests share.
import exec { Script }
import json
import server/scenarios { CommandResult, run_command, write_file }
import ./main { with_machine }
import ./night { News, Target }
import ./samples { target }

with scenarios

pub const small_night: [u8] = embed "../test/nights/small.json"

// Runs `scene` on a machine that has this night.json. `console` plays the stand-in.
pub fn with_night(source: [u8], console: Script = idle_console(), scene: fn()) {
  with_machine(source, () => {
    Exec.register("/proc/self/exe", console)
    scene()
  })
}

pub fn has_started_console() -> Bool { Exec.calls.any(words => words[0] == "/proc/self/exe") }

fn idle_console() -> Script { Script { steps: [:stdout("tcs> "), :read_to_end] } }

// The file of a night that runs from 19:00 to 20:00.
pub fn hour_of(targets: [Target], news: [Text] = []) -> Text {
  """
    \{"dusk": "2027-01-07T19:00:00Z", "dawn": "2027-01-07T20:00:00Z",
     "targets": {json.encode(targets)}, "news": [{news.join(", ")}]}
    """
}

// An item of the file's news, at this time of day.
pub fn at(time: Str, news: News) -> Text {
  "\{\"at\": \"2027-01-07T{time}Z\", {json.encode(news)[1..]}"
}

pub fn target_at(ra: F64, dec: night.Declination, rest: Target) -> Target {
  Target { ..rest, ra, dec }
}

pub fn three_of_a() -> Target { target_at(10.0, 20.0, target("a", 3, 5m, until: 1h)) }

pub fn one_of_b() -> Target { target_at(10.0, 20.0, target("b", 1, 2m, until: 1h)) }

pub const empty_summary = """

  target  confirmed
  a       0 of 3

  moving              0:00:00
  exposing            0:00:00
  reading out         0:00:00
  waiting             0:00:00
  waiting for clouds  0:00:00
  total               0:00:00

  """

pub fn summary_of(counts: Str) -> Text { empty_summary.replace("a       0 of 3", counts) }

pub fn refused(reason: Str) -> CommandResult {
  CommandResult { exit_code: 2, stderr: "observe: \"record.jsonl\": {reason}\n" }
}

pub const rehearsal = "run night.json --rehearse 1 --record record.jsonl"

// The last line was cut short.
pub const broken_off = """
  \{"event": "night", "dusk": "2027-01-07T19:00:00Z", "rehearsal": true}
  \{"at": "2027-01-07T19:00:46Z", "event": "expose", "frame": 1, "name": "a", "ra": 10, "dec": 20, "seconds": 300}
  \{"at": "2027-01-07T19:06:16Z", "event": "saved", "frame": 1}
  \{"at": "2027-01-07T19:06:16Z", "event": "expose", "frame": 2, "name": "a", "ra": 10, "dec": 20, "seconds": 300}
  \{"at": "2027-01-07T19:08:00Z", "event": "urgent", "name": "grb", "ra": 30, "dec": 20, "priority": 9, "exposures": 2, "seconds": 60, "from": "2027-01-07T19:08:00Z", "until": "2027-01-07T19:30:00Z"}
  \{"at": "2027-01-07T19:08:20Z", "event": "expose", "frame": 3, "name": "grb", "ra": 30, "dec": 20, "seconds": 60}
  \{"at": "2027-01-07T19:09:50Z", "event": "saved", "frame": 3}
  \{"at": "2027-01-07T19:09:50Z", "event": "expose", "frame": 4, "name": "grb", "ra": 30, "dec": 20, "seconds": 60}
  \{"at": "2027-01-07T19:10:45Z", "event": "clouds"}
  \{"at": "2027-01-07T19:11:20Z", "event": "saved", "frame": 4}
  """

pub const two_of_a_and_one_of_b = """
  \{"event": "night", "dusk": "2027-01-07T19:00:00Z", "rehearsal": true}
  \{"at": "2027-01-07T19:00:46Z", "event": "expose", "frame": 1, "name": "a", "ra": 10, "dec": 20, "seconds": 300}
  \{"at": "2027-01-07T19:06:16Z", "event": "saved", "frame": 1}
  \{"at": "2027-01-07T19:06:16Z", "event": "expose", "frame": 2, "name": "a", "ra": 10, "dec": 20, "seconds": 300}
  \{"at": "2027-01-07T19:11:46Z", "event": "saved", "frame": 2}
  \{"at": "2027-01-07T19:12:16Z", "event": "expose", "frame": 7, "name": "b", "ra": 50, "dec": 20, "seconds": 120}
  \{"at": "2027-01-07T19:14:46Z", "event": "saved", "frame": 7}

  """

// --- The night's file ---

test "a bad file is refused with the place and the reason" {
  with_night(small_night, () => {
    expect run_command("plan missing.json") == CommandResult {
      exit_code: 2,
      stderr: "observe: \"missing.json\": no such file or folder\n",
    }

    write_file("bad.json", small_night.replace("83.82", "400"))
    expect run_command("plan bad.json") == CommandResult {
      exit_code: 2,
      stderr: "observe: \"targets[0].ra\": has to be from 0 to below 360 degrees\n",
    }
  })
}

test "a file whose urgent request has a listed target's name is refused" {
  with_night(hour_of([target("M31")], [at("19:10:00", :urgent(target("M31")))]), () => {
    expect run_command("plan night.json")
      == CommandResult { exit_code: 2, stderr: "observe: two targets are named M31\n" }
  })
}

test "a file whose cancel has no name is refused" {
  nameless = `{"at": "2027-01-07T19:01:00Z", "event": "cancel"}`
  with_night(hour_of([three_of_a()], [nameless]), () => {
    result = run_command("plan night.json")
    expect result.exit_code == 2 and result.stdout == "" and result.stderr.contains("name")
  })
}

// --- Starting and ending a run ---

test "a night that's over isn't run" {
  with_night(small_night, () => {
    expect run_command("run night.json") == CommandResult {
      exit_code: 2,
      stderr: "observe: that night is over, but --rehearse can play it\n",
    }
  })
}

test "a console that's missing is reported" {
  with_night(small_night, () => {
    Exec.only_scripts = true
    expect run_command("run night.json --rehearse 1 --console tcs") == CommandResult {
      exit_code: 1,
      stderr: "observe: the console didn't start: no such file or folder\n",
    }
  })
}

test "a night that ends at once still has its whole log before the summary" {
  log = "19:00:00  clouds have come\n19:00:00  the sky is clear\n19:00:00  clouds have come\n"
  weather = [at("18:00:00", :clouds), at("18:20:00", :clear), at("18:40:00", :clouds)]
  with_night(hour_of([three_of_a()], weather), () => {
    expect run_command("run night.json --rehearse 1")
      == CommandResult { stdout: log + empty_summary }
    expect has_started_console()
  })
}

test "a night whose console exits at once still has its log and its summary" {
  with_night(hour_of([three_of_a()], [at("18:00:00", :clouds)]), () => {
    Exec.register("true", Script {})
    result = run_command("run night.json --rehearse 1 --console true")
    expect result.stdout == "19:00:00  clouds have come\n" + empty_summary
    expect result.exit_code == 1 and result.stderr.starts_with("observe: the console failed")
  })
}
