import ./samples { dusk }

test "the sky's clock starts at its origin, and keeps its speed" {
  speed = each(1, 1000)
  clock = SkyClock.starting_at(dusk, speed)
  expect clock.now() == dusk
  _ = tasks.sleep(90s)
  expect clock.now() == dusk + 90s * speed
  expect clock.real_time_until(dusk + 100s * speed) == 10s
}
