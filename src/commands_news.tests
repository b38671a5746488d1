// The news that a run takes in, as its log shows it.
import exec { Script, ScriptStep }
import json
import server/scenarios { CommandResult, read_file, run_command, write_file }
import ./commands {
  at, empty_summary, hour_of, one_of_b, rehearsal, summary_of, target_at, three_of_a, with_night,
}
import ./night { News, Target }
import ./samples { cancel, record_of, target }

with scenarios

test "live news may be repeated, blank, malformed or lack its newline" {
  input = """
    \{"event": "clouds"}

    \{"event": "cancel"}
    \{"event": "cancel", "name": "a"}
    """

  log = """
    19:00:00  clouds have come
    19:00:00  ignored news: line 3: "name": is needed
    19:00:00  canceled a

    """

  with_night(hour_of([three_of_a()], [at("18:59:00", :clouds)]), () => {
    expect run_command("run night.json --rehearse 1", input: input)
      == CommandResult { stdout: log + summary_of("a       0 of 3 (canceled)") }
  })
}

// --- The newest weather holds ---

test "recorded clouds hold, though a run with a fast clock gave a clear sky a later time" {
  log = """
    19:55:00  carrying on from frame 1
    19:55:00  clouds have come
    19:55:00  the sky is clear
    19:55:00  clouds have come

    """

  with_night(hour_of([three_of_a()]), () => {
    write_file("record.jsonl", record_of([(50m, :clouds), (55m, :clear), (10m, :clouds)]))
    expect run_command(rehearsal) == CommandResult { stdout: log + empty_summary }
  })
}

test "a recorded clear sky holds, though a run with a fast clock gave clouds a later time" {
  log = """
    19:50:00  carrying on from frame 2
    19:50:00  clouds have come
    19:50:00  the sky is clear
    19:50:00  plan: nothing more to observe

    """

  a = Target { ..three_of_a(), exposures: 1 }
  with_night(hour_of([a]), () => {
    write_file("record.jsonl", record_of([(50m, :clouds), (10m, :clear)], saved: [a]))
    expect run_command(rehearsal) == CommandResult { stdout: log + summary_of("a       1 of 1") }
  })
}

test "the last recorded weather is compared with the file's by its own time" {
  log = """
    19:50:00  carrying on from frame 1
    19:50:00  clouds have come
    19:50:00  the sky is clear
    19:50:00  clouds have come

    """

  with_night(hour_of([three_of_a()], [at("19:20:00", :clouds)]), () => {
    write_file("record.jsonl", record_of([(50m, :clouds), (10m, :clear)]))
    expect run_command(rehearsal) == CommandResult { stdout: log + empty_summary }
  })
}

test "the file's clouds win a tie with a recorded clear sky" {
  log = """
    19:30:00  carrying on from frame 1
    19:30:00  clouds have come
    19:30:00  the sky is clear
    19:30:00  clouds have come

    """

  with_night(hour_of([three_of_a()], [at("19:30:00", :clouds)]), () => {
    write_file("record.jsonl", record_of([(10m, :clouds), (30m, :clear)]))
    expect run_command(rehearsal) == CommandResult { stdout: log + empty_summary }
  })
}

// --- Cancels ---

test "a cancel interrupts its target, and the night is planned again without it" {
  expected = """
    19:00:00  plan: 3 exposures, starting with a at 19:00:01
    19:00:00  moving to a
    19:00:00  exposing a for 300s, 1 of 3
    19:00:02  canceled a
    19:00:02  interrupting a: it was canceled
    19:00:02  aborted an exposure of a
    19:00:02  plan: nothing more to observe

    target  confirmed
    a       0 of 3 (canceled)

    moving              0:00:00
    exposing            0:00:02  (0:00:02 discarded)
    reading out         0:00:00
    waiting             0:00:00
    waiting for clouds  0:00:00
    total               0:00:02

    """

  steps: List<ScriptStep> = [
    :stdout("tcs> "),
    :read_until("slew"),
    :stdout("SLEWING\nTRACKING\ntcs> "),
    :read_until("expose 1"),
    :stdout("EXPOSING 1\n"),
    :read_until("\u{3}"),
    :stdout("ABORTED 1\ntcs> "),
    :read_to_end,
  ]

  quick = `"telescope": {"degrees_per_second": 100000, "settle_seconds": 0}, "news"`
  source = hour_of([three_of_a()], [at("19:00:02.100000", cancel("a"))]).replace(`"news"`, quick)
  with_night(source, console: Script { steps }, () => {
    expect run_command("run night.json --rehearse 1") == CommandResult { stdout: expected }
  })
}

test "live cancels are logged, and those that weren't ignored are taken in again" {
  burst = target_at(50.0, 20.0, target("GRB", 2, 2m, until: 1h))
  urgent = json.encode(News.urgent(burst)) + "\n"
  retraction = `{"event": "cancel", "name": "GRB"}` + "\n"
  input = (urgent + retraction + retraction + urgent).replace("GRB", "GRB 1")
    + (retraction + urgent).replace("GRB", "GRB 2")

  first_log = """
    19:00:00  clouds have come
    19:00:00  urgent request for GRB 1
    19:00:00  canceled GRB 1
    19:00:00  ignored a cancel for GRB 1
    19:00:00  ignored a second target named GRB 1
    19:00:00  ignored a cancel for GRB 2
    19:00:00  urgent request for GRB 2

    """

  second_log = """
    19:00:00  carrying on from frame 1
    19:00:00  clouds have come
    19:00:00  urgent request for GRB 1
    19:00:00  canceled GRB 1
    19:00:00  urgent request for GRB 2

    """

  summary = summary_of("a       0 of 3\nGRB 1   0 of 2 (canceled)\nGRB 2   0 of 2")
  with_night(hour_of([three_of_a()], [at("18:00:00", :clouds)]), () => {
    expect run_command(rehearsal, input: input) == CommandResult { stdout: first_log + summary }
    expect run_command(rehearsal) == CommandResult { stdout: second_log + summary }
  })
}

// The file has since been given another declination for c.
const two_canceled = """
  \{"event": "night", "dusk": "2027-01-07T19:00:00Z", "rehearsal": true}
  \{"at": "2027-01-07T19:00:46Z", "event": "expose", "frame": 1, "name": "b", "ra": 50, "dec": 20, "seconds": 120}
  \{"at": "2027-01-07T19:03:16Z", "event": "saved", "frame": 1}
  \{"at": "2027-01-07T19:03:46Z", "event": "expose", "frame": 2, "name": "c", "ra": 60, "dec": 20, "seconds": 60}
  \{"at": "2027-01-07T19:05:16Z", "event": "saved", "frame": 2}
  \{"at": "2027-01-07T19:05:16.500000Z", "event": "cancel", "name": "c"}
  \{"at": "2027-01-07T19:05:52Z", "event": "expose", "frame": 3, "name": "a", "ra": 10, "dec": 20, "seconds": 300}
  \{"at": "2027-01-07T19:11:22Z", "event": "saved", "frame": 3}
  \{"at": "2027-01-07T19:11:22Z", "event": "expose", "frame": 4, "name": "a", "ra": 10, "dec": 20, "seconds": 300}
  \{"at": "2027-01-07T19:12:00Z", "event": "cancel", "name": "a"}

  """

test "a recorded cancel goes by name alone, and confirmed exposures stay" {
  log = """
    19:12:00  carrying on from frame 5
    19:12:00  canceled b
    19:12:00  canceled c
    19:12:00  canceled a
    19:12:00  plan: nothing more to observe

    """

  counts = "a       1 of 3 (canceled)\nb       1 of 1 (canceled)\nc       0 of 2 (canceled)"
  targets = [
    three_of_a(),
    target_at(50.0, 20.0, target("b", 1, 2m, until: 1h)),
    target_at(60.0, 25.0, target("c", 2, 1m, until: 1h)),
  ]

  with_night(hour_of(targets, [at("19:05:00", cancel("b"))]), () => {
    write_file("record.jsonl", two_canceled)
    expect run_command(rehearsal) == CommandResult { stdout: log + summary_of(counts) }
    expect read_file("record.jsonl") == two_canceled
  })
}

test "a canceled name stays taken once its target is deleted from the file" {
  log = """
    19:00:30  carrying on from frame 1
    19:00:30  clouds have come
    19:00:30  canceled a
    19:00:30  ignored a second target named a

    """

  with_night(hour_of([one_of_b()], [at("18:59:00", :clouds)]), () => {
    write_file("record.jsonl", record_of([(30s, cancel("a"))]))
    expect run_command(rehearsal, input: json.encode(News.urgent(three_of_a())) + "\n")
      == CommandResult { stdout: log + summary_of("b       0 of 1") }
  })
}

test "the file's cancel that came before a recorded request still changes nothing" {
  log = """
    19:01:00  carrying on from frame 1
    19:01:00  clouds have come
    19:01:00  ignored a cancel for a
    19:01:00  urgent request for a

    """

  clouds = at("18:59:00", :clouds)
  with_night(hour_of([one_of_b()], [clouds, at("19:00:30", cancel("a"))]), () => {
    write_file("record.jsonl", record_of([(1m, :urgent(three_of_a()))]))
    expect run_command(rehearsal)
      == CommandResult { stdout: log + summary_of("b       0 of 1\na       0 of 3") }
  })
}

test "the file's request comes at the start if the record cancels it, though it's for later" {
  log = """
    19:10:00  carrying on from frame 1
    19:10:00  clouds have come
    19:10:00  urgent request for grb
    19:10:00  canceled grb

    """

  clouds = at("18:59:00", :clouds)
  with_night(hour_of([three_of_a()], [clouds, at("19:50:00", :urgent(target("grb", 2)))]), () => {
    write_file("record.jsonl", record_of([(10m, cancel("grb"))]))
    expect run_command(rehearsal)
      == CommandResult { stdout: log + summary_of("a       0 of 3\ngrb     0 of 2 (canceled)") }
  })
}
