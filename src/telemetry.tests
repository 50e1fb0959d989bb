fn parsed(line: Str) -> (Channel, Int, Int)? {
  Sample { channel, point } = try parse_sample(line)
  (channel, point.at, point.value)
}

test "each kind of sample is read" {
  expect parsed("120 joint left_knee -12.5") == (Channel.joint("left_knee"), 120, -1250)
  expect parsed("0 tilt 3\r") == (Channel.tilt, 0, 300)
  expect parsed("7 foot left down") == (Channel.foot("left"), 7, foot_down)
  expect parsed("1800000000000 foot left up") == (Channel.foot("left"), 1800000000000, foot_up)
  expect parsed("5 mode stand") == (Channel.mode("stand"), 5, 0)
  expect parsed("5 fall") == (Channel.fall, 5, 0)
}

test "a name is 1 to 32 letters, digits, dots, dashes or underscores" {
  name = each("a", "azAZ09._-", "a_name_that_is_just_long_enough_")
  expect parsed("1 joint {name} 3") == (Channel.joint(name), 1, 300)
}

test "an angle is rounded to a hundredth of a degree" {
  expect parsed("1 tilt 0.28999999") == (Channel.tilt, 1, 29)
  expect parsed("1 tilt 1.2e-07") == (Channel.tilt, 1, 0)
}

test "a malformed line is refused" {
  line = each(
    "tilt 3",
    "-1 tilt 3",
    "1.5 tilt 3",
    "281474976710656 tilt 3",
    "1 tilt nan",
    "1 tilt inf",
    "1 tilt 1000000.01",
    "1 tilt 3 4",
    "1 joint a,b 3",
    "1 foot left 1",
    "fall",
    "5 fall now",
    "5 mode",
    "5 mode a b",
    "5 mode a,b",
    "5 mode a_name_that_is_just_one_too_long_",
    "1 joint a_name_that_is_just_one_too_long_ 3",
  )
  expect parse_sample(line) is none
}
