import ./telemetry { Angle }

// In each stride the knee starts at one of these angles, and bends a tenth of a degree each step.
fn knee_bands(offsets: [Int], mode: Str = "walk") -> List<Band>? {
  strides = offsets.map(offset => {
    shape: Shape = List.filled_by(steps + 1, step => Angle(offset + step * 10))
    Stride { foot: "left", mode, length_ms: 1_000, shapes: Map.of_pairs([("knee", shape)]) }
  })

  Normal(mode, strides, 3).bands.get("knee")
}

test "the range follows the joint through the stride, with the margin on each side" {
  bands = knee_bands([0; 5]) else panic("five strides are enough")
  expect bands[0] == Band { low: -300, high: 310 }
  expect bands[99] == Band { low: 690, high: 1_300 }
}

test "a standing joint has one range, from the lowest end to the highest" {
  expect knee_bands([0; 5], "stand") == List.filled(100, Band { low: -300, high: 1_300 })
}

test "four strides aren't enough for a range" { expect knee_bands([0; 4]) is none }

test "a joint that varies gets a wider range" {
  expect knee_bands([0, -200, 200, 0, 0])?.first() == Band { low: -700, high: 710 }
}

test "one wild stride in ten doesn't widen the range" {
  expect knee_bands([0, 0, 0, each(-5_000, 5_000), 0, 0, 0, 0, 0, 0]) == knee_bands([0; 10])
}

test "at least four in five of the good strides are in the range" (
  first: [i16; 5],
  rest: List<i16>,
) {
  offsets = first.map(offset => Int(offset)) + rest.map(offset => Int(offset))
  bands = knee_bands(offsets) else panic("five strides are enough")
  expect offsets.count(offset => bands[50].has(offset + 500)) * 5 >= offsets.size * 4
}
