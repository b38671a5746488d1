import ./samples { ten_hours }

test "a fast rehearsal still leaves the computer some real time" {
  (speed, margins) = each((1, (1s, 2s, 5m)), (1000, (20s, 100s, 5000s)))
  timing = Timing { ..ten_hours, speed }
  expect (timing.allowance(), timing.key_margin(), timing.patience()) == margins
}

test "an answer gets a minute to begin, and at least one real second" {
  (speed, wait) = each((1, 1m), (60, 1m), (61, 61s), (1000, 1000s))
  expect Timing { ..ten_hours, speed }.answer_wait() == wait
}
