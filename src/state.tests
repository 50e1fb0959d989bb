import ./fall { Fall }
import ./history { Trace }
import ./telemetry { Point, Time }

fn fall_at(fell_at: Time) -> Capture {
  tilt = Trace(:tilt, [Point { at: fell_at, value: 9_000 }])
  Capture(Fall(fell_at, [tilt], []), Map(), Moment.epoch())
}

// Returns whether the rules allow this edit of a State that has one capture.
fn is_allowed(make_edit: fn(edit State)) -> Bool {
  var before = State {}
  _ = before.add_capture(fall_at(100))

  var after = copy before, tx = saved_state.fake_tx("", Moment.epoch())
  make_edit(edit after)
  saved_state.run_rules(before, after, edit tx)
  tx.broken_rule is none
}

test "a capture can be added, but not replaced or removed" {
  expect is_allowed(state => { _ = state.add_capture(fall_at(200)) })
  expect not is_allowed(state => state.reports.put(1, fall_at(200).report))
  expect not is_allowed(state => state.reports.remove(1))
  expect not is_allowed(state => state.tracks.put((1, 0), fall_at(200).tracks[0]))
  expect not is_allowed(state => state.tracks.remove((1, 0)))
}

test "samples can't be added to a saved capture, or left for the next one to pick up" {
  key = each((1, 1), (2, 0))
  expect not is_allowed(state => state.tracks.insert(key, fall_at(200).tracks[0]))
}

test "a save that's tried again adds nothing" {
  var state = State {}
  expect state.add_capture(fall_at(100)) == 1
  expect state.add_capture(fall_at(100)) == 1
  expect state.add_capture(fall_at(200)) == 2
}

test "a stride that's saved again teaches once, but another just like it still counts" {
  var state = State {}
  good = Stride { foot: "left", length_ms: 500, shapes: Map() }
  batch = Batch { kept_modes: ["walk"], strides: [good] }
  for number in [1, 1, 2, 2] { state.add_batch("left", number, batch) }

  expect state.good_stride_count("left") == 2
}

test "each foot keeps its latest fifty strides" {
  var state = State {}
  state.add_stride(1, Stride { foot: "right", length_ms: 500, shapes: Map() })
  for length_ms in 1..=60 {
    state.add_stride(1 + length_ms, Stride { foot: "left", length_ms, shapes: Map() })
  }

  expect state.good_strides("left", "walk").map(good => good.length_ms)
    == List.filled_by(50, i => i + 11)
  expect state.good_stride_count("right") == 1
}

test "each mode keeps its latest fifty strides" {
  var state = State {}
  for number in 1..=90 {
    mode = if number % 3 == 0 { "walk" } else { "walk2" }
    state.add_stride(number, Stride { foot: "left", mode, length_ms: number, shapes: Map() })
  }

  expect state.good_strides("left", "walk").size == 30
  expect state.good_strides("left", "walk2").size == 50
  expect state.good_strides("left", "walk2")[0].length_ms == 16
}
