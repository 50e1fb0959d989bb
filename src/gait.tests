fn Gait.step(edit self, lifted: Int, landed: Int) {
  @observe(Point { at: Time(lifted), value: telemetry.foot_up })
  @observe(Point { at: Time(landed), value: telemetry.foot_down })
}

// Returns where the good strides begin, if the robot is upright until it falls at `fell_at`.
fn good_starts(touchdowns: [Int], fell_at: Int) -> List<Int> {
  var gait = Gait(), balance = Balance(45), starts = List<Int>()
  for at in touchdowns { gait.step(at - 100, at) }

  for at in 0..fell_at + 10_000 by 100 {
    _ = balance.observe(Point { at: Time(at), value: if at == fell_at { 9_000 } else { 0 } })
    for stride in gait.take_passed_strides(balance) { starts.push(stride.start) }
  }

  starts
}

test "a switch that chatters makes one touchdown" {
  var gait = Gait()
  gait.step(0, 400)
  gait.step(402, 405)
  gait.step(410, 459)
  gait.step(1_000, 1_050)
  expect gait.touchdowns == [400, 1_050]
}

test "a stride is good only once five seconds have passed without a fall" {
  touchdowns = [1_000, 2_000, 3_000, 4_000, 5_000]
  expect good_starts(touchdowns, fell_at: 9_000) == [2_000]
  expect good_starts(touchdowns, fell_at: 9_100) == [2_000, 3_000]
}

test "the strides after a recovery are good, but not the one with the fall" {
  expect good_starts([1_000, 2_000, 3_000, 4_000, 5_000], fell_at: 3_500) == [4_000]
}

test "a pause isn't a good stride, and nor is the one that gets going again" {
  expect good_starts([1_000, 2_000, 3_000, 5_000, 6_000, 7_250], fell_at: 20_000) == [2_000, 6_000]
  expect good_starts([1_000, 11_001, 21_002], fell_at: 40_000).is_empty()
}

test "old touchdowns are forgotten, but for the last two" {
  var gait = Gait()
  for at in 1_000..=5_000 by 1_000 { gait.step(at - 100, at) }

  gait.forget_before(3_000)
  expect gait.touchdowns == [3_000, 4_000, 5_000]
  expect gait.on_trial.map(stride => stride.start) == [3_000, 4_000]
  gait.forget_before(60_000)
  expect gait.touchdowns == [4_000, 5_000] and gait.on_trial.is_empty()
}

test "a touchdown is doubted if the foot is then down for 150 ms at most, and under a third" {
  (stance, next_stance, is_doubted) =
    each((600, 150, true), (600, 151, false), (301, 100, true), (300, 100, false))
  var gait = Gait()
  gait.step(0, 1_000)
  gait.step(1_000 + stance, 2_000)
  gait.observe(Point { at: Time(2_000 + next_stance), value: telemetry.foot_up })
  expect gait.doubts(2_000) == is_doubted
  gait.observe(Point { at: 3_000, value: telemetry.foot_down })
  expect gait.doubts(2_000) == is_doubted and not gait.doubts(1_000) and not gait.doubts(3_000)
}

test "a touchdown is doubted if the foot was only briefly up before it, unless that was a bounce" {
  var gait = Gait()
  gait.step(0, 400)
  gait.step(402, 405)
  gait.step(1_000, 1_400)
  gait.step(1_420, 1_469)
  gait.step(1_700, 1_750)
  expect gait.touchdowns.map(at => gait.doubts(at)) == [false, false, true]
}

fn interval_of(contacts: [(Time, Bool)]) -> Int {
  foot_interval_ms(contacts.map(((at, is_down)) => Point {
    at,
    value: if is_down { 1 } else { 0 },
  }))
}

test "a foot has an interval if it's sent regularly, and a lost line doesn't change that" {
  expect interval_of([(0, true), (50, true), (150, true), (200, false), (250, false)]) == 50
  expect interval_of([(0, true), (600, false), (1_600, false), (2_000, true)]) == 0
  expect interval_of([(0, true)]) == 0
}
