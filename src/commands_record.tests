// Reading a record, carrying on from it, and refusing it.
import tasks
import server/scenarios { CommandResult, read_file, run_command, start_command, write_file }
import ./commands {
  at, broken_off, empty_summary, has_started_console, hour_of, one_of_b, refused, rehearsal,
  small_night, summary_of, target_at, three_of_a, two_of_a_and_one_of_b, with_night,
}
import ./samples { cancel, dusk, record_of, target }

with scenarios

test "frames lists each exposure, and leaves the record as it is" {
  expected = """
    frame  start     target  shutter  result
    1      19:00:46  a       300s     saved
    2      19:06:16  a       300s     unconfirmed
    3      19:08:20  grb     60s      saved
    4      19:09:50  grb     60s      unconfirmed

    """

  with_night(small_night, () => {
    write_file("record.jsonl", broken_off)
    expect run_command("frames record.jsonl") == CommandResult { stdout: expected }
    expect read_file("record.jsonl") == broken_off
  })
}

// --- Carrying on ---

test "a run carries on with the recorded news, and removes a line that was cut short" {
  log = """
    19:10:45  carrying on from frame 5
    19:10:45  urgent request for grb
    19:10:45  clouds have come

    """

  with_night(hour_of([three_of_a()]), () => {
    write_file("record.jsonl", broken_off)
    expect run_command(rehearsal)
      == CommandResult { stdout: log + summary_of("a       1 of 3\ngrb     1 of 2") }
    expect read_file("record.jsonl") == broken_off.cut_last('\n').0 + "\n"
  })
}

test "a run counts no more recorded frames than a target asks for" {
  log = "19:14:46  carrying on from frame 8\n19:14:46  plan: nothing more to observe\n"
  targets = [
    target_at(10.0, 20.0, target("a", 1, 5m, until: 1h)),
    target_at(50.0, 20.0, target("b", 1, 2m, until: 1h)),
  ]

  with_night(hour_of(targets), () => {
    write_file("record.jsonl", two_of_a_and_one_of_b)
    expect run_command(rehearsal)
      == CommandResult { stdout: log + summary_of("a       1 of 1\nb       1 of 1") }
  })
}

test "a record that's in use can be read, and is free for another run after a kill" {
  with_night(hour_of([three_of_a()]), () => {
    write_file("record.jsonl", broken_off)
    runs = [start_command(rehearsal), start_command(rehearsal)]
    _ = tasks.sleep(1s)
    [first] = runs.filter(run => run.exit_code() is none) else panic("just one may run")
    expect run_command(rehearsal) == refused("another run is using it")
    expect run_command("frames record.jsonl").stdout.lines().size == 5
    expect run_command("plan night.json --record record.jsonl").stdout.lines().size == 3
    first.signal(:kill)
    expect run_command(rehearsal).exit_code == 0
  })
}

// --- Beginning a record ---

test "a missing or empty record is begun, and a rehearsal's is refused in a real run" {
  is_empty = each(false, true)
  source = hour_of([three_of_a()], [at("18:00:00", :clouds)]).replace("2027", "2099")
  with_night(source, () => {
    if is_empty { write_file("record.jsonl", "") }
    log = "19:00:00  clouds have come\n" + empty_summary
    expect run_command(rehearsal) == CommandResult { stdout: log }
    expect run_command("run night.json --record record.jsonl")
      == refused("it's the record of a rehearsal, and this run isn't one")
    expect run_command(rehearsal).stdout == "19:00:00  carrying on from frame 1\n" + log
    expect read_file("record.jsonl")
      == `{"event":"night","dusk":"2099-01-07T19:00:00.000Z","rehearsal":true}` + "\n"
  })
}

test "a real night that's over begins no record" {
  with_night(small_night, () => {
    expect run_command("run night.json --record record.jsonl").exit_code == 2
    expect read_file("record.jsonl") is none
  })
}

test "a record that can't be begun gives the summary, and starts no console" {
  is_full = each(false, true)
  path = if is_full { "record.jsonl" } else { "missing/record.jsonl" }
  with_night(hour_of([three_of_a()]), () => {
    if is_full {
      write_file(path, "")
      scenarios.set_disk_fault(:full)
    }

    result = run_command("run night.json --rehearse 1 --record {path}")
    expect result.exit_code == 3 and result.stdout == empty_summary and not has_started_console()
    expect result.stderr.contains("observe: the record can't be written: \"{path}\"")
  })
}

test "the summary of a run whose record can't be written has the cancels so far" {
  with_night(hour_of([three_of_a(), one_of_b()], [at("18:59:00", cancel("b"))]), () => {
    result = run_command("run night.json --rehearse 1 --record missing/record.jsonl")
    expect result.exit_code == 3 and result.stderr.contains("written")
    expect result.stdout == summary_of("a       0 of 3\nb       0 of 1 (canceled)")
  })
}

// --- Refusals ---

test "a record that's missing or damaged can't be read" {
  command = each("frames record.jsonl", "plan night.json --record record.jsonl")
  with_night(small_night, () => {
    expect run_command(command) == refused("no such file or folder")
    write_file("record.jsonl", broken_off.replace(`"saved", "frame": 3`, `"saved", "frame": 2`))
    expect run_command(command) == refused("line 7: frame 2 is saved, but isn't the latest")
  })
}

test "a record of another night can't be planned from" {
  with_night(small_night, () => {
    write_file("record.jsonl", broken_off.replace("T19:00:00Z", "T18:00:00Z"))
    expect run_command("plan night.json --record record.jsonl")
      == refused("it's the record of another night, whose dusk is 2027-01-07T18:00:00.000Z")
  })
}

test "a run that's refused starts no console, and leaves the record as it is" {
  saved = `{"at": "2027-01-07T19:06:16Z", "event": "saved", "frame": 1}` + "\n"
  changes: List<(Str, Text, Str)> = [
    (saved, saved + saved, "line 4: frame 1 is saved twice"),
    (broken_off, broken_off[..30], "line 1: it isn't a whole night line"),
    ("true", "false", "it's the record of a real night, and this run isn't one"),
    ("19:00:00", "18:00:00", "it's the record of another night, whose dusk is {dusk - 1h}"),
    ("19:10:45", "20:00:00", "it has reached dawn, so that night is over"),
  ]

  (good, bad, reason) = changes[each(0..changes.size)]
  source = broken_off.replace(good, bad)
  with_night(hour_of([three_of_a()]), () => {
    write_file("record.jsonl", source)
    expect run_command(rehearsal) == refused(reason)
    expect read_file("record.jsonl") == source and not has_started_console()
  })
}

test "a record whose news has reached dawn is refused" {
  with_night(hour_of([three_of_a()]), () => {
    write_file("record.jsonl", record_of([(1h, :clouds)]))
    expect run_command(rehearsal) == refused("it has reached dawn, so that night is over")
  })
}
