import ./protocol { Command }
import ./samples { dusk, target, ten_hours }

type Bench { time: Moment = dusk, has_unread_output: Bool = false }

Bench is Station {
  fn now(self) -> Moment { @time }
  fn type_command(self, _command: Command) {}
  fn is_quiet(self) -> Bool { not @has_unread_output }
  fn press_interrupt(self) {}
  fn last_remark(self) -> Text? { none }
  fn next_events(self, _until: Moment) -> Station.next_events { :ok([]) }
  fn looked_at(self) -> Moment { @time }
  fn add_to_record(self, _at: Moment, _entry: record.Entry) -> Station.add_to_record { :kept }
  fn log(self, _line: Str) {}
}

with Station = Bench {}

fn Session.hear_all(edit self, replies: [Reply]) {
  for reply in replies { _ = @hear(reply, dusk) }
}

fn tracking(target: Target) -> Session {
  var session = Session.new()
  session.hear_all([:prompt])
  session.slew(target)
  session.hear_all([:slewing, :tracking, :prompt])
  session
}

// Frame 1, of ten minutes, has been typed at dusk.
fn after_expose(replies: [Reply]) -> Session {
  var session = tracking(target("a"))
  expect session.try_expose(ten_hours, target("a"))
  session.hear_all(replies)
  session
}

test "an exposure counts once, when its own frame is saved" {
  var session = after_expose([:exposing(1), :readout, :saved(2)])
  expect session.confirmed("a") == 0
  session.hear_all([:saved(1), :saved(1), :prompt, :saved(1)])
  expect session.confirmed("a") == 1
}

test "a readout that ends with no confirmation has failed" {
  var session = after_expose([:exposing(1), :readout])
  expect session.hear(:prompt, dusk) is some(:failed(_))
  expect session.confirmed("a") == 0 and session.pointing is none
}

test "a stray prompt doesn't end a command that the console hasn't begun" {
  var session = after_expose([:prompt])
  expect session.stage == :in_doubt(dusk)
  session.hear_all([:exposing(1), :readout, :saved(1), :prompt])
  expect session.confirmed("a") == 1 and session.stage == :at_prompt
}

test "a frame that was given up on doesn't count when it's saved after all" {
  var session = after_expose([:prompt])
  expect session.give_up() is :ignored(_)
  if each(false, true) { session.slew(target("a")) }
  session.hear_all([:exposing(1), :readout, :saved(1), :prompt])
  expect session.confirmed("a") == 0 and session.pointing is none
}

test "an error after a stray prompt is an answer, and fails the command at the next prompt" {
  var session = after_expose([:prompt, :complaint("ERROR busy")])
  expect session.stage == :busy and session.hear(:prompt, dusk) is some(:failed(_))
}

test "an exposure and its readout have to fit the window and the night, to the microsecond" {
  (from, until, start, fits) = each(
    (1h, 2h, 1h - 1us, false),
    (1h, 2h, 1h, true),
    (1h, 2h, 2h - 630s, true),
    (1h, 2h, 2h - 630s + 1us, false),
    (-1h, 2h, -1us, false),
    (1h, 11h, 10h - 630s + 1us, false),
  )

  wanted = target("a", from: from, until: until)
  var session = tracking(wanted)
  Station.time = dusk + start
  expect session.try_expose(ten_hours, wanted) == fits
}

test "no exposure starts until the console is on the target" {
  var session = tracking(target("a"))
  expect not session.try_expose(ten_hours, target("b"))
  session.slew(target("b"))
  session.hear_all([:complaint("ERROR limit"), :prompt])
  expect not session.try_expose(ten_hours, target(each("a", "b")))
}

test "a slew that ends in an error isn't confirmed by a TRACKING line beside it" {
  var session = tracking(target("a"))
  session.slew(target("b"))
  session.hear_all([:tracking, :slewing, :complaint("ERROR limit"), :prompt])
  expect not session.try_expose(ten_hours, target("b"))
}

test "a slew has arrived if the console says TRACKING and has no complaint, and else has failed" (
  replies: [Reply],
) {
  answer = replies.filter(reply => reply is not :prompt)
  var session = tracking(target("a"))
  session.slew(target("b"))
  outcomes =
    ([Reply.slewing] + answer + [Reply.prompt]).filter_map(reply => session.hear(reply, dusk))
  has_arrived = answer.has(:tracking) and not answer.any(reply => reply is :complaint(_))
  expect if has_arrived { outcomes[..] is [:arrived] } else { outcomes[..] is [:failed(_)] }
  expect session.try_expose(ten_hours, target("b")) == has_arrived
}

test "a target that has all its exposures gets no more" {
  var session = after_expose([:exposing(1), :readout, :saved(1), :prompt])
  expect not session.try_expose(ten_hours, target("a"))
  expect session.try_expose(ten_hours, target("a", exposures: 2))
}

test "the key is pressed once, and the exposure is then aborted" {
  var session = after_expose([:exposing(1)])
  Station.time = dusk + 598s
  expect session.try_interrupt(ten_hours)
  expect not session.try_interrupt(ten_hours)
  expect session.hear(:prompt, dusk) is some(:aborted(_))
  expect session.confirmed("a") == 0 and session.pointing?.name == "a"
}

// Whether this says where the telescope or frame 1 is, and so ends nothing.
fn is_status(reply: Reply) -> Bool { reply is :slewing | :tracking | :exposing(1) }

test "a frame that the console says it's exposing can be interrupted, whatever else it remarks" (
  earlier: [Reply],
  later: [Reply],
) {
  var session = after_expose(earlier.filter(reply => is_status(reply) or reply is :complaint(_)))
  session.hear_all([:exposing(1)])
  session.hear_all(later.filter(is_status))
  expect session.try_interrupt(ten_hours)
}

test "the key is withheld unless this very frame is being exposed" {
  stories: List<List<Reply>> = [
    [],
    [:exposing(2)],
    [:exposing(1), :readout],
    [:exposing(1), :readout, :exposing(1)],
    [:exposing(1), :readout, :saved(1)],
    [:exposing(1), :prompt],
    [:exposing(1), :complaint("LOST 1"), :tracking],
    [:exposing(1), :exposing(2)],
    [:exposing(1), :saved(1), :exposing(1)],
  ]

  var session = after_expose(stories[each(0..stories.size)])
  expect not session.try_interrupt(ten_hours)
}

test "the key is withheld while output is unread, and just before readout is due" {
  var session = after_expose([:exposing(1)])
  if each(true, false) {
    Station.has_unread_output = true
  } else {
    Station.time = dusk + 598s + 1us
  }

  expect not session.try_interrupt(ten_hours)
}

test "the shutter's time counts from its first EXPOSING, and from no earlier than its command" {
  (came_after, opened) = each((-1m, 0s), (40s, 40s))
  var session = after_expose([])
  _ = session.hear(:exposing(1), dusk + came_after)
  _ = session.hear(:exposing(1), dusk + 5m)
  expect session.can_interrupt(ten_hours, dusk + opened + 598s)
  expect not session.can_interrupt(ten_hours, dusk + opened + 598s + 1us)
}
