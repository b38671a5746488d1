import ./samples { ten_hours }

test "a fast rehearsal still leaves the computer some real time" {
  (speed, margins) = each((1, (1s, 2s, 5m)), (1000, (20s, 100s, 5000s)))
  timing = Timing { ..ten_hours, speed }
  expect (timing.allowance(), timing.key_margin(), timing.patience()) == margins
}
