// What the driver does about a console that fails, refuses or is late.
import ./babbler { Babbler }
import ./mock_station { MockStation, Quirk }
import ./samples { dusk, target, ten_hours }

with Station = MockStation.new()

// --- Failures ---

test "an exposure that isn't confirmed is taken again" {
  Station.quirks = [:normal, each(Quirk.lost, Quirk.wrong_frame)]
  summary = observe([target("a", exposures: 2)])
  expect summary.counts() == [2] and summary.discarded == 10m
  expect summary.ledger.spent(:exposing) == 30m
}

test "a target rests for as long as its failure took, but only after two in a row" {
  is_in_a_row = each(true, false)
  Station.quirks = [:normal, :lost, :normal, :lost]
  if not is_in_a_row { Station.quirks.insert(3, :normal) }
  expect observe([target("a", exposures: 2)]).counts() == [2]

  // There are three slews and four exposures. The last slew is made during the rest.
  expect Station.time - dusk == 3 * 40s + 4 * 630s + if is_in_a_row { 630s - 40s } else { 0s }
}

test "a console that refuses everything isn't flooded with commands" {
  Station.quirks = List.filled(100, :refused)
  expect observe([target("a")]).counts() == [0]
  expect Station.type_command.calls.size == 11
}

test "what was confirmed is kept when the console crashes" {
  Station.quirks = [:normal, :normal, :crashed]
  summary = observe([target("a", exposures: 3)])
  expect summary.ending == :console_failed("it crashed")
  expect summary.counts() == [1] and summary.discarded == 1m
}

// --- Commands that get no answer ---

test "a command that only gets a prompt costs a minute, and not the night" {
  Station.quirks = List.filled(each(0, 1), Quirk.normal) + [Quirk.ignored]
  summary = observe([target("a", exposures: 3, shutter: 5m, until: 1h)])
  expect summary.ending == :finished and summary.counts() == [3]
}

test "a target whose commands only get a prompt rests as after an error" {
  Station.quirks = List.filled(100, :ignored)
  expect observe([target("a")]).ending == :finished

  // Each try takes 61 s. The rests are 0, 61, 122 and 244 s, and the move of 101 s overlaps them.
  expect Station.typed_at[..5].map(moment => moment - dusk) == [0s, 61s, 122s, 204s, 408s]
}

test "a console that refuses a command, and then never ends its line, gets one second more" {
  Station.quirks = [:ignored]
  for _ in 0..2 { Station.is_quiet.answer_next(false) }
  expect observe([target("a")]).counts() == [1]
  expect Station.typed_at[1] == dusk + 62s
}

// What a console may say at its prompt, without having taken up the command.
type IdleTalk = prompt | old_frame | mount_status

test "a refused command is tried again a minute after its first prompt, whatever idle talk follows" (
  talk: [(Pause, IdleTalk)],
  is_slew: Bool,
) {
  var after = 0s
  for (pause, what) in talk {
    after += 1s * pause
    reply: Reply = match what {
      :prompt => :prompt
      :old_frame => :saved(0)
      :mount_status if is_slew => continue  // That would be an answer.
      :mount_status => if pause % 2 == 0 { :tracking } else { :slewing }
    }

    Station.idle_talk.push((after, reply))
  }

  refused = if is_slew { 0 } else { 1 }
  Station.quirks = List.filled(refused, Quirk.normal) + [Quirk.ignored]
  summary = observe([target("a", exposures: 3)])
  expect summary.ending == :finished and summary.counts() == [3]
  expect Station.typed_at[refused + 1] - Station.typed_at[refused] == 1s + 1m
}

test "nothing is typed twice if its answer begins within the minute, even if the driver is held up" (
  hesitation: Pause,
  stalls: [Stall],
) {
  Station.quirks = List.filled(3, :hesitant)
  Station.hesitation = 1s * hesitation
  Station.stalls = stalls.first_items(8).map(minutes => 1m * minutes)
  expect observe([target("a", exposures: 2)]).counts() == [2]
  expect Station.typed_at.size == 3
}

// --- A console that is late ---

test "a stuck console is reported once, and waited for until dawn" {
  Station.quirks = [:normal, :hung]
  summary = observe([target("a")])
  expect summary.ending == :console_failed("it stopped answering")
  expect Station.lines.last() == "19:16:10  the console is 0:05:00 late"
  expect Station.time == ten_hours.dawn and Station.keys == 0
}

test "a console that answered while the driver was held up isn't taken to be stuck" {
  Station.stalls = List.filled(each(3, 4), 0s) + [1h]  // The stop, or the decision to finish.
  Station.stop_at = dusk + 650s
  summary = observe([target("a", exposures: 2)])
  expect summary.ending == :stopped and summary.counts() == [1]
}

// An exposure of a minute begins at dusk, if there's a target, and dawn is half an hour later.
fn half_hour(has_target: Bool) -> Night {
  Night { dusk, dawn: dusk + 30m, targets: if has_target { [target("a", 9, 1m)] } else { [] } }
}

test "a console that repeats READOUT is late five minutes after the first one was due to end"
    with Station = Babbler.new() {
  tonight = half_hour(has_target: each(true, false))
  end = each(tonight.dawn, dusk + 20m)
  Station.babble = [(1m, :readout)]
  Station.stop_at = if end < tonight.dawn { end } else { none }
  expect run(tonight, Timing.of(tonight)).ending == :console_failed("it stopped answering")
  expect Station.lines.has("19:06:30  the console is 0:05:00 late") and Station.time == end
}

test "a stop waits for a new readout, though the console has been late with an earlier one"
    with Station = Babbler.new() {
  Station.babble = [(10s, :readout), (20m, :prompt), (0s, :readout), (30s, :prompt)]
  Station.stop_at = dusk + 20m + each(10s, 20s)
  tonight = half_hour(has_target: false)
  expect run(tonight, Timing.of(tonight)).ending == :stopped and Station.time == dusk + 20m + 40s
}

// What a console may keep printing, about its first frame.
type Babble = prompt | tracking | exposing | readout | saved | error

// The console has five minutes past its answer, one in doubt, and five more past a last readout.
test "whatever the console prints without end, the run ends within 15 minutes of dawn or a stop" (
  first: (Pause, Babble),
  rest: [(Pause?, Babble)],
  silence: Stall,
  stop_after: Stall?,
  has_target: Bool,
) with Station = Babbler.new() {
  tonight = half_hour(has_target)
  for at, (pause, what) in [(some(first.0), first.1)][..] + rest.first_items(5) {
    reply: Reply = match what {
      :prompt => :prompt
      :tracking => :tracking
      :exposing => :exposing(1)
      :readout => :readout
      :saved => :saved(1)
      :error => :complaint("ERROR no")
    }

    Station.babble.push((5s * (pause else 0) + if at == 0 { 1s } else { 0s }, reply))
  }

  Station.babbled_at = dusk + 1m * silence
  Station.stop_at = stop_after.map(minutes => dusk + 1m * minutes)
  Station.must_end_by = (Station.stop_at else tonight.dawn) + 15m
  summary = run(tonight, Timing.of(tonight))
  expect summary.ledger.through == Station.time
}
