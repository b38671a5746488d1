// The stand-in console, as the `console` command runs it.
import server/scenarios { CommandResult, HostProcess, run_command, start_command }
import ./commands { small_night, with_night }

with scenarios

test "the stand-in console refuses a pipe" {
  with_night(small_night, () => {
    expect run_command("console", input: "slew 0 0\n") == CommandResult {
      exit_code: 2,
      stderr: "observe: the console only takes commands from a terminal\n",
    }
  })
}

// Waits, and returns the console's last line that's finished.
fn last_line_after(console: HostProcess, time: Duration) -> Text {
  _ = tasks.sleep(time)
  copy (console.stdout().trim_suffix("tcs> ").trim().lines().last() else "").trim_prefix("tcs> ")
}

test "the stand-in slews, exposes and saves, at its speed" {
  with_night(small_night, () => {
    console = start_command("console --speed 10", has_terminal: true)
    console.type_text("slew 10 30\r")
    expect last_line_after(console, 3.9s) == "SLEWING"
    expect last_line_after(console, 0.2s) == "TRACKING"
    console.type_text("expose 1 600 M 42\r")
    expect last_line_after(console, 59.9s) == "EXPOSING 1"
    expect last_line_after(console, 0.2s) == "READOUT 1"
    expect last_line_after(console, 3s) == "SAVED 1"
    console.type_text("slew 10 91\r")
    expect last_line_after(console, 1s).starts_with("ERROR")
    console.signal(:hup)
    expect console.wait_for_exit(1s) == 0
  })
}

test "an interrupt aborts the stand-in's exposure, and ruins its readout" {
  (delay, outcome) = each((59s, "ABORTED 1"), (61s, "LOST 1 readout was interrupted"))
  with_night(small_night, () => {
    console = start_command("console", has_terminal: true)
    console.type_text("expose 1 60 M42\r")
    _ = tasks.sleep(delay)
    console.signal(:int)
    expect last_line_after(console, 1m) == outcome
    expect console.stdout().ends_with("tcs> ")
  })
}
