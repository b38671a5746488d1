// What `plan` prints.
import server/scenarios { CommandResult, read_file, run_command, write_file }
import ./commands {
  at, broken_off, hour_of, one_of_b, small_night, target_at, three_of_a, two_of_a_and_one_of_b,
  with_night,
}
import ./night { News, Target }
import ./samples { cancel, record_of, target }

with scenarios

test "plan prints the visits, and what has no room" {
  expected = """
    start     end       target  exposures
    20:00:00  20:21:02  M42     2 x 600s
    no room for 1 of 3: M42

    """

  with_night(small_night, () => {
    expect run_command("plan night.json") == CommandResult { stdout: expected }
  })
}

test "a plan fits the readout inside the window too" {
  expected = """
    start     end       target  exposures
    19:10:00  19:15:31  a       1 x 300s
    no room for 1 of 1: b

    """

  targets = [
    target("a", 1, 5m, from: 10m, until: 15m + 31s),
    target("b", 1, 5m, from: 20m, until: 25m + 20s),
  ]
  with_night(hour_of(targets), () => {
    expect run_command("plan night.json") == CommandResult { stdout: expected }
  })
}

test "a plan has as much of a target as fits" {
  expected = """
    start     end       target  exposures
    19:10:00  19:21:02  a       2 x 300s
    no room for 3 of 5: a

    """

  with_night(hour_of([target("a", 5, 5m, from: 10m, until: 22m)]), () => {
    expect run_command("plan night.json") == CommandResult { stdout: expected }
  })
}

test "a plan splits a visit for a target with a short window" {
  expected = """
    start     end       target  exposures
    19:01:41  19:22:43  a       2 x 600s
    19:23:04  19:28:35  b       1 x 300s
    19:28:56  19:39:27  a       1 x 600s

    """

  targets = [
    target("a", 3, priority: 2, until: 1h, ra: 350.0),
    target("b", 1, 5m, from: 20m, until: 32m, ra: 10.0),
  ]

  with_night(hour_of(targets), () => {
    expect run_command("plan night.json") == CommandResult { stdout: expected }
  })
}

test "a plain plan ignores a cancel" {
  expected = "start     end       target  exposures\n19:01:41  19:18:14  a       3 x 300s\n"
  with_night(hour_of([three_of_a()], [at("18:59:00", cancel("a"))]), () => {
    expect run_command("plan night.json") == CommandResult { stdout: expected }
  })
}

// --- With a record ---

test "a plan from a record has what's lacking, with its urgent requests and no clouds" {
  expected = """
    start     end       target  exposures
    19:12:26  19:13:57  grb     1 x 60s
    19:14:18  19:25:20  a       2 x 300s

    """

  source = broken_off.replace("true", each("true", "false"))
  with_night(hour_of([three_of_a()]), () => {
    write_file("record.jsonl", source)
    expect run_command("plan night.json --record record.jsonl")
      == CommandResult { stdout: expected }
    expect read_file("record.jsonl") == source
  })
}

test "a plan starts a corrected target afresh, and counts what would still be missing" {
  expected = """
    start     end       target  exposures
    19:16:27  19:21:58  a       1 x 300s
    19:22:29  19:25:00  b       1 x 120s
    no room for 2 of 5: a

    """

  targets = [
    target_at(10.0, 20.0, target("a", 5, 5m, priority: 2, until: 23m)),
    target_at(50.0, 25.0, target("b", 1, 2m, until: 1h)),
  ]

  with_night(hour_of(targets), () => {
    write_file("record.jsonl", two_of_a_and_one_of_b)
    expect run_command("plan night.json --record record.jsonl")
      == CommandResult { stdout: expected }
  })
}

const retracted_alert = """
  \{"event": "night", "dusk": "2027-01-07T19:00:00Z", "rehearsal": true}
  \{"at": "2027-01-07T19:00:46Z", "event": "expose", "frame": 1, "name": "a", "ra": 10, "dec": 20, "seconds": 300}
  \{"at": "2027-01-07T19:06:16Z", "event": "saved", "frame": 1}
  \{"at": "2027-01-07T19:06:16.500000Z", "event": "urgent", "name": "GRB 1", "ra": 90, "dec": 20, "priority": 1, "exposures": 3, "seconds": 300, "from": "2027-01-07T19:00:00Z", "until": "2027-01-07T20:00:00Z"}
  \{"at": "2027-01-07T19:06:40Z", "event": "cancel", "name": "GRB 1"}

  """

test "a plan from a record leaves out what had been canceled by then, there or in the file" {
  expected = """
    start     end       target  exposures
    19:08:21  19:19:23  a       2 x 300s
    19:30:00  19:32:31  b       1 x 120s

    """

  targets = [
    Target { ..three_of_a(), priority: 2 },
    target_at(50.0, 20.0, target("b", 1, 2m, from: 30m, until: 1h)),
    target_at(10.0, 20.0, target("c", 99, 5m, until: 1h)),
  ]

  with_night(hour_of(targets, [at("19:01:40", cancel("c")), at("19:15:00", cancel("b"))]), () => {
    write_file("record.jsonl", retracted_alert)
    expect run_command("plan night.json --record record.jsonl")
      == CommandResult { stdout: expected }
  })
}

test "a plan leaves out a recorded request for a name that had been canceled" {
  (is_requested, times) = each((false, "19:02:11  19:04:42"), (true, "19:02:41  19:05:12"))
  news = [(30s, cancel("a")), (1m, News.urgent(three_of_a()))]
  with_night(hour_of([one_of_b()]), () => {
    write_file("record.jsonl", record_of(news.first_items(if is_requested { 2 } else { 1 })))
    expect run_command("plan night.json --record record.jsonl").stdout
      == "start     end       target  exposures\n{times}  b       1 x 120s\n"
  })
}

test "a plan leaves out a recorded request whose cancel has an earlier time" {
  expected = "start     end       target  exposures\n19:31:41  19:42:43  a       2 x 300s\n"
  news = [(30m, News.urgent(target("grb"))), (10m, cancel("grb"))]
  with_night(hour_of([Target { ..three_of_a(), exposures: 2 }]), () => {
    write_file("record.jsonl", record_of(news))
    expect run_command("plan night.json --record record.jsonl")
      == CommandResult { stdout: expected }
  })
}
