import ./robot { modes_of }

test "a run begins in walk, and only a change is followed by settling" {
  expect modes_of([(100, "walk"), (200, "turn"), (300, "turn"), (400, "walk")]).timeline.stints == [
    Stint { mode: "walk", start: 0, settled_at: 0, end: 200 },
    Stint { mode: "turn", start: 200, settled_at: 700, end: 400 },
    Stint { mode: "walk", start: 400, settled_at: 900 },
  ]
}

test "a mode is named from the first line on, even if that's no change" {
  timeline = modes_of([(100, "walk"), (200, "turn")]).timeline
  times: List<Time> = [99, 100, 199, 200]
  expect times.map(at => timeline.named_at(at) else "-") == ["-", "walk", "walk", "turn"]
}

test "the mode in force is kept, however long ago it was named" {
  var modes = modes_of([(100, "turn"), (200, "stand")])
  modes.forget_before(1_000_000)
  expect modes.timeline.stints == [Stint { mode: "stand", start: 200, settled_at: 700 }]
  expect modes.timeline.named_at(1_000_000) == "stand"
}

test "a part of the timeline doesn't depend on the lines after it" {
  expect modes_of([(100, "a"), (200, "b")]).between(150, 200)
    == modes_of([(100, "a")]).between(150, 200)
  expect modes_of([(200, "b")]).between(150, 200) == Timeline {}
}

test "once settled, standing is cut into seconds, which have to end before it does" {
  timeline = modes_of([(1_200, "stand"), (4_700, "walk")]).timeline
  expect [100, 1_699, 1_700, 2_699, 2_700, 3_700, 6_000].map(at => timeline.second_stood(at)?.end)
    == [none, none, 2_700, 2_700, 3_700, none, none]
}
