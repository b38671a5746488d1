// These tests run the real main on a simulated machine.
import server/scenarios { CommandResult, run_command }

const small_night: [u8] = embed "../test/nights/small.json"

fn with_tool(scene: fn()) {
  bad_night = small_night.replace("83.82", "400")
  files: List<(Str, [u8])> = [("night.json", small_night), ("bad.json", bad_night)]
  scenarios.run(main, autostart: false, files: files, scene)
}

test "plan prints the visits, and what has no room" with scenarios {
  expected = """
    start     end       target  exposures
    20:00:00  20:21:02  M42     2 x 600s
    no room for 1 of 3: M42

    """

  with_tool(() => {
    expect run_command("plan night.json") == CommandResult { stdout: expected }
  })
}

test "a bad file is refused with the place and the reason" with scenarios {
  with_tool(() => {
    expect run_command("plan missing.json") == CommandResult {
      exit_code: 2,
      stderr: "observe: \"missing.json\": no such file or folder\n",
    }

    expect run_command("plan bad.json") == CommandResult {
      exit_code: 2,
      stderr: "observe: \"targets[0].ra\": has to be from 0 to below 360 degrees\n",
    }
  })
}
