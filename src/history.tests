fn joint(name: Str, at: Time, value: telemetry.Angle = 0) -> Sample {
  Sample { channel: :joint(name), point: Point { at, value } }
}

fn History.times(self, name: Str, start: Int = 0, end: Int = 1 << 48) -> List<Int> {
  @points(:joint(name), start, end).map(point => Int(point.at))
}

test "samples come out in order and once each, however they arrived" (times: List<u8>) {
  var history = History(0)
  for at in times {
    history.add(joint("knee", Time(at))) catch :repeated {}
  }

  var expected = times.map(at => Int(at)).sorted()
  expected.dedup()
  expect history.times("knee") == expected
}

test "the first sample of a millisecond is the one that's kept" {
  var history = History(0)
  history.add(joint("knee", 5, 100))
  expect history.add(joint("knee", 5, 200)) fails :repeated
  expect history.points(:joint("knee"), 5, 6) == [Point { at: 5, value: 100 }]
  expect history.times("knee", 0, 5).is_empty()
}

test "a sample may be a second behind the newest, or ten ahead" {
  var history = History(5_000)
  expect history.add(joint("knee", 3_999)) fails :off_clock
  expect history.add(joint("knee", 15_001)) fails :off_clock
  history.add(joint("knee", 4_000))
  history.add(joint("knee", 15_000))
  expect history.times("knee") == [4_000, 15_000]
}

test "a full history still takes tilt, and has room again once a channel is forgotten" {
  var history = History(0)
  for i in 1..=shared_places { history.add(joint("joint{i}", Time(i))) }

  expect history.add(joint("extra", 200)) fails :too_many_channels
  history.add(Sample { channel: :tilt, point: Point { at: 200, value: 0 } })

  history.forget_before(2)
  history.add(joint("extra", 200))
  expect history.times("joint1").is_empty() and history.times("joint2") == [2]
}

test "traces are in the order of their names, and leave out silent channels" {
  var history = History(0)
  for sample in [joint("knee", 1), joint("hip", 2), joint("ankle", 9)] { history.add(sample) }

  expect history.traces(0, 9).map(trace => trace.channel.label()) == ["joint hip", "joint knee"]
}

fn mode(name: Str, at: Time) -> Sample {
  Sample { channel: :mode(name), point: Point { at, value: 0 } }
}

test "mode lines take no place, and need none" {
  var history = History(0)
  history.add(mode("stand", 0))
  for i in 1..=shared_places { history.add(joint("joint{i}", 0)) }

  history.add(mode("turn", 1))
  expect history.add(joint("extra", 1)) fails :too_many_channels
}

test "mode lines are one sensor's samples, whatever they name" {
  var history = History(1_005)
  for line in [mode("a", 9), mode("b", 5), mode("a", 7)] { history.add(line) }

  expect history.add(mode(each("a", "b"), 5)) fails :repeated
  expect history.add(mode("a", 4)) fails :off_clock
  expect history.mode_lines_between(5, 9) == [mode("b", 5), mode("a", 7)]
  history.forget_before(7)
  expect history.mode_lines == [mode("a", 7), mode("a", 9)]
}

test "fall lines take none of the 127 places, and need none, even once they've been forgotten" {
  var history = History(0)
  history.add(Sample { channel: :fall, point: Point { at: 0, value: 0 } })
  history.forget_before(each(0, 1))
  for i in 0..127 { history.add(joint("joint{i}", 1)) }

  expect history.add(joint("extra", 1)) fails :too_many_channels
  history.add(Sample { channel: :fall, point: Point { at: 1, value: 0 } })
}
