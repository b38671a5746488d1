import exec { FakeExec, FakeStreams, Script, ScriptStep, Scripts }
import json
import sim
import system { FakeStdin }
import unix { FakeProcess }
import ./night { News }
import ./samples { dusk }

with Process = FakeProcess.new(), Stdin = FakeStdin.new([]), Logbook = logbook.Backlog.new()

type NoSignals {}

NoSignals is StopSignals {
  fn next(self, wait: Duration) -> StopSignals.next {
    _ = tasks.sleep(wait)
    :quiet
  }
}

test "the sky's clock starts at its origin, and keeps its speed" {
  speed = each(1, 1000)
  clock = SkyClock.starting_at(dusk, speed)
  expect clock.now() == dusk
  _ = tasks.sleep(90s)
  expect clock.now() == dusk + 90s * speed
  expect clock.real_time_until(dusk + 100s * speed) == 10s
}

test "the sky's clock goes on while the machine is asleep" {
  clock = SkyClock.starting_at(dusk, 1)
  Process.time_asleep += 3h
  expect clock.now() == dusk + 3h
}

test "a wait ends on time, or within a second of waking if the machine slept past it"
    with Exec, Scripts = FakeExec.new(), Net = FakeStreams.new(), StopSignals = NoSignals {} {
  sim.set_max_delay(0ms)
  (nap, awake_for) = each((0m, 5m), (2m, 3m), (3h, 1m))
  Exec.register("tcs", Script { steps: [:sleep(10h)] })
  began = Clock.monotonic()
  var station = TerminalStation.start("tcs", SkyClock.starting_at(dusk, 1))
  _ = tasks.all(
    () => while station.now() < dusk + 5m { _ = station.next_events(dusk + 5m) },
    () => {
      _ = tasks.sleep(1m)
      Process.time_asleep += nap
    },
  )

  expect awake_for <= Clock.monotonic() - began <= awake_for + 1s
}

type PieceSize = Int where 1 <= it <= 60

test "one look finds all the news that's waiting, however little each read takes" (
  reports: [Bool],
  size: PieceSize,
) with Exec, Scripts = FakeExec.new(), Net = FakeStreams.new(), StopSignals = NoSignals {} {
  news = reports.map(is_cloudy => if is_cloudy { News.clouds } else { News.clear })
  input = news.map(each => "{json.encode(each)}\n").join("")
  Stdin.stays_open = true
  for piece in input.bytes.chunks(size) { Stdin.read.answer_next(:ok(copy piece)) }
  Exec.register("tcs", Script { steps: [:sleep(10h)] })
  var station = TerminalStation.start("tcs", SkyClock.starting_at(dusk, 1))
  expect station.next_events(dusk) == :ok(news.map(each => Event.news(each)))
}

// From just before the delay ends, the console prints `size` bytes every 40 ms.
test "after a delay, a console that had filled its terminal gets up to a second for the rest"
    with Exec, Scripts = FakeExec.new(), Net = FakeStreams.new(), StopSignals = NoSignals {} {
  sim.set_max_delay(0ms)
  (delay, size, takes) = each((2s, 4095, 0s), (2.001s, 4094, 0s), (2.001s, 4095, 1s))
  var steps: List<ScriptStep> = [:sleep(delay - 1ms)]
  for _ in 0..75 { steps += [:stdout("\n".repeat(size)), :sleep(40ms)] }
  Exec.register("tcs", Script { steps })
  var station = TerminalStation.start("tcs", SkyClock.starting_at(dusk, 1))
  _ = tasks.sleep(delay)
  _ = station.next_events(dusk)
  expect station.looked_at() == dusk + delay + takes
}
