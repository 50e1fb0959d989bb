// Each tilt is a time and a number of degrees. Returns the times at which falls began.
fn Balance.watch(edit self, tilts: [(Int, Int)]) -> List<Int> {
  var falls = List<Int>()
  for (at, degrees) in tilts {
    if @observe(Point { at: Time(at), value: telemetry.Angle(degrees * 100) }) { falls.push(at) }
  }

  falls
}

fn falls_in(tilts: [(Int, Int)]) -> List<Int> {
  var balance = Balance(45)
  balance.watch(tilts)
}

test "a fall begins when the tilt reaches the limit, either way" {
  expect falls_in([(0, 0), (10, 44), (20, 45), (30, 90)]) == [20]
  expect falls_in([(0, 0), (10, -44), (20, -45)]) == [20]
}

test "a bounce isn't a second fall, but falling after a second upright is" {
  expect falls_in([(0, 0), (10, 50), (20, 40), (1_010, 50)]) == [10]
  expect falls_in([(0, 0), (10, 50), (20, 40), (1_011, 50)]) == [10, 1_011]
}

test "a robot that's lying down doesn't fall" { expect falls_in([(0, 90), (3_000, 90)]).is_empty() }

test "the robot only counts as upright while it was watched" {
  var balance = Balance(45)
  _ = balance.watch([(0, 90), (100, 0), (1_100, 0)])
  expect balance.stayed_upright(100, 1_100)
  expect not balance.stayed_upright(99, 1_100)
  expect not balance.stayed_upright(100, 1_101)

  _ = balance.watch([(2_101, 0)])
  expect not balance.stayed_upright(100, 2_101)
}
