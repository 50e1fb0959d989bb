import random

fn stride_of(length_ms: Int) -> Stride { Stride { foot: "left", length_ms, shapes: Map() } }

test "falls and strides each have their own room, and only a fall counts as lost" {
  var backlog = Backlog(State(), "left")
  for i in 0..150 {
    backlog.add_stride(stride_of(1_000))
    expect backlog.add_fall(Fall(0, [], []), Moment.epoch()) == (i < 32)
  }

  sizes = backlog.waiting.filter_map(entry => if entry is :strides(all) {
    all.strides.size
  } else {
    none
  })

  expect sizes == List.filled(32, 1) + [50]
  expect backlog.waiting_falls() == 32 and backlog.lost_falls() == 118
}

type Step = add_strides(u8) | add_fall | begin_save | end_save

test "however slow the saves, each fall has the latest fifty strides before it" (
  steps: [Step; 20],
) {
  var backlog = Backlog(State(), "left"), saving: Frozen<Entry>? = none
  var added = List<Int>(), saved = List<Int>(), before_falls = Deque<List<Int>>()
  last_saves = List.filled_by(100, i => if i % 2 == 0 { Step.begin_save } else { Step.end_save })
  for step in copy steps[..] + [Step.add_fall] + last_saves {
    match step {
      :add_strides(count) => {
        for _ in 0..count {
          backlog.add_stride(stride_of(added.size))
          added.push(added.size)
        }
      }
      :add_fall => {
        expect backlog.add_fall(Fall(0, [], []), Moment.epoch())
        before_falls.push_back(added.last_items(50))
      }
      :begin_save => if saving is none { saving = backlog.oldest() }
      :end_save => {
        entry = saving.take() else continue
        expect backlog.next_stride_number() == saved.size + 1
        match entry {
          :strides(batch) => saved.append(batch.strides.map(good => good.length_ms))
          :fall(_, _) => { expect before_falls.pop_front() == copy saved.last_items(50) }
        }

        backlog.remove_oldest()
      }
    }
  }

  expect before_falls.is_empty()
}

// A plain model of what's kept, if each stride is saved as it teaches.
fn model_teach(edit kept: List<Stride>, good: Stride) {
  var latest_first = List<Stride>(), counts = Map<Text, Int>()
  for each in [good] + kept.reversed() {
    if counts.size == 16 and not counts.has(each.mode) { continue }
    if counts.get(each.mode) == 50 { continue }
    counts.increment(each.mode)
    latest_first.push(each)
  }

  kept = latest_first.reversed()
}

// Saves the oldest entry twice, as a retry may. A fall has to find the strides that it should.
fn Backlog.save_oldest(edit self, edit saved: State, edit before_falls: Deque<List<Stride>>) {
  match @oldest() else return {
    :strides(batch) => for _ in 0..2 { saved.add_batch("left", @next_stride_number(), batch) }
    :fall(_, _) => {
      expected = before_falls.pop_front() else panic("each fall was noted")
      expect saved.taught_modes("left") == expected.map(good => good.mode)
      for mode in Set.of(saved.taught_modes("left")) {
        expect saved.good_strides("left", mode) == expected.filter(good => good.mode == mode)
      }
    }
  }

  @remove_oldest()
}

test "however slow the saves, and across restarts, just the latest 16 modes keep their strides" (
  seed: u64,
) {
  var rng = random.new(seed)
  var saved = State()
  var kept = List<Stride>()
  var before_falls = Deque<List<Stride>>()
  for _ in 0..3 {
    var backlog = Backlog(saved, "left")
    for step in 1..=40 {
      mode = "g{rng.below(19)}"
      for _ in 0..if rng.below(16) == 0 { 51 } else { 1 } {
        good = Stride { ..stride_of(rng.below(10_000)), mode }
        backlog.add_stride(good)
        model_teach(edit kept, good)
      }

      if rng.below(15) == 0 { backlog.save_oldest(edit saved, edit before_falls) }
      if rng.below(30) == 0 or step == 40 {
        expect backlog.add_fall(Fall(0, [], []), Moment.epoch())
        before_falls.push_back(kept)
      }
    }

    while not before_falls.is_empty() { backlog.save_oldest(edit saved, edit before_falls) }
  }
}
