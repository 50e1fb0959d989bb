fn stride_of(length_ms: Int) -> Stride { Stride { foot: "left", length_ms, shapes: Map() } }

test "falls and strides each have their own room, and only a fall counts as lost" {
  var backlog = Backlog(0)
  for i in 0..150 {
    backlog.add_stride(stride_of(1_000))
    expect backlog.add_fall(Fall(0, [], []), Moment.epoch()) == (i < 32)
  }

  sizes = backlog.waiting.filter_map(entry => if entry is :strides(all) { all.size } else { none })
  expect sizes == List.filled(32, 1) + [50]
  expect backlog.waiting_falls() == 32 and backlog.lost_falls() == 118
}

type Step = add_strides(u8) | add_fall | begin_save | end_save

test "however slow the saves, each fall has the latest fifty strides before it" (
  steps: [Step; 20],
) {
  var backlog = Backlog(0), saving: Frozen<Entry>? = none
  var added = List<Int>(), saved = List<Int>(), before_falls = Deque<List<Int>>()
  last_saves = List.filled_by(100, i => if i % 2 == 0 { Step.begin_save } else { Step.end_save })
  for step in copy steps[..] + [Step.add_fall] + last_saves {
    match step {
      :add_strides(count) => {
        for _ in 0..count {
          backlog.add_stride(stride_of(added.size))
          added.push(added.size)
        }
      }
      :add_fall => {
        expect backlog.add_fall(Fall(0, [], []), Moment.epoch())
        before_falls.push_back(added.last_items(50))
      }
      :begin_save => if saving is none { saving = backlog.oldest() }
      :end_save => {
        entry = saving.take() else continue
        expect backlog.next_stride_number() == saved.size + 1
        match entry {
          :strides(strides) => saved.append(strides.map(good => good.length_ms))
          :fall(_, _) => { expect before_falls.pop_front() == copy saved.last_items(50) }
        }

        backlog.remove_oldest()
      }
    }
  }

  expect before_falls.is_empty()
}
