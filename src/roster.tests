import ./commands
import ./samples { bulletins_of, dusk, target }

fn Roster.next_try(self) -> Duration? {
  @requests(Session.new()).first().map(request => request.target.from - dusk)
}

test "a target that keeps failing rests for longer each time, until it succeeds" {
  var roster = Roster.new([target("a")])
  for rest in [0s, 1m, 2m, 4m] {
    roster.note_failure("a", dusk + 1h, wasted: 1s)
    expect roster.next_try() == 1h + rest
  }

  roster.note_success("a")
  roster.note_failure("a", dusk + 2h, wasted: 30m)
  expect roster.next_try() == 2h
  roster.note_failure("a", dusk + 3h, wasted: 30m)
  expect roster.next_try() == 3h + 30m
}

test "a target that rests past its window is no longer asked for" {
  var roster = Roster.new([target("a", until: 1h)])
  roster.note_failure("a", dusk + 1h, wasted: 1s)
  expect roster.next_try() is none
}

test "a rest doesn't open a window that has yet to open" {
  var roster = Roster.new([target("a", from: 2h)])
  roster.note_failure("a", dusk + 1h, wasted: 1s)
  expect roster.next_try() == 2h
}

test "the roster after a record has the file's urgent requests that had come by its end" {
  news = bulletins_of([(14m + 46s, :urgent(target("early"))), (14m + 47s, :urgent(target("late")))])

  tonight = Night { dusk, dawn: dusk + 1h, targets: [target("a")], news }
  roster = Roster.after(tonight, record.parse(commands.two_of_a_and_one_of_b))
  expect roster.targets().map(listed => listed.name) == ["a", "early"]
}
