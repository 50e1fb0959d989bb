import ./run { Fall }
import ./stride { Stride }

fn Backlog.add_fall(edit self) -> Bool {
  @add(Entry { finding: :fall(Fall(0, [], [])), recorded: Moment.epoch() })
}

fn Backlog.add_stride(edit self) -> Bool {
  good = Stride { foot: "left", length_ms: 1_000, shapes: Map() }
  @add(Entry { finding: :good_stride(good), recorded: Moment.epoch() })
}

test "falls and strides each have their own room, and only a fall counts as lost" {
  var backlog = Backlog(0)
  for i in 0..150 {
    expect backlog.add_stride()
    expect backlog.add_fall() == (i < 32)
  }

  expect backlog.waiting.size == 132 and backlog.waiting_falls() == 32
  expect backlog.lost_falls() == 118
}
