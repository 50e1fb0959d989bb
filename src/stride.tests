import ./robot

// A knee that bends a tenth of a degree each millisecond.
fn knee_shape(times: [Int], start: telemetry.Time, end: telemetry.Time) -> Shape? {
  points = times.map(at => Point { at: telemetry.Time(at), value: Angle(at * 10) })
  stride = Stride("left", Span { start, end }, [Trace(:joint("knee"), points)], Timeline())
  stride.shapes.get("knee")
}

test "a stride of any length is stretched to a hundred steps" {
  times = List.filled_by(200, i => i * 7)
  length = each(250, 730, 1_200)
  expected = List.filled_by(101, step => Angle(1_000 + step * length / 10))
  expect knee_shape(times, 100, telemetry.Time(100 + length)) == expected
}

test "a joint is left out unless its samples cover the stride" {
  expect knee_shape([100, 200, 300, 400, 500], 100, 500) is not none
  expect knee_shape([100, 200, 301, 400, 500], 100, 500) is none
  expect knee_shape([101, 200, 300, 400, 500], 100, 500) is none
  expect knee_shape([100, 200, 300, 400, 499], 100, 500) is none
}

test "a joint is left out if a sample that fills in an end is from another mode" {
  named = robot.modes_of([(90, "turn"), (510, "walk"), (520, "turn")], settle_ms: 10)
  (first, last, is_kept) =
    each((100, 500, true), (90, 509, true), (89, 500, false), (100, 510, false), (100, 520, true))
  times = [80, first, 150, 250, 350, 450, last, 530]
  knee = Trace(:joint("knee"), times.map(at => Point { at: telemetry.Time(at), value: 0 }))
  stride = Stride("left", Span { start: 100, end: 500 }, [knee], named.timeline)
  expect stride.mode == "turn" and stride.shapes.has("knee") == is_kept
}
