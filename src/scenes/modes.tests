// Standing, turning and other gaits: what each learns, and what each is compared with.
import server/scenarios
import ../main { ask, stop_and_start, transmit, verdict, walk, with_server }
import ../robot { Joint, Robot }
import ./routine { Routine, stander }

with scenarios

const turner = Routine {
  modes: [(20_000, "turn"), (22_000, "walk")],
  knee_slips: 23_200,
  tips_at: [24_000],
}

// The times of the knee's samples that have no range in the first capture.
fn uncompared_times() -> List<Int> {
  reply = ask("samples 1")
  reply.lines().filter_map(line => {
    [at, "joint", "knee", _] = line.words().list() else return none
    at.to_int()
  })
}

fn knee_times(first: Int, last: Int) -> List<Int> {
  List.filled_by((last - first) / 20 + 1, i => first + 20 * i)
}

test "each gait learns its own strides, even if its mode lines come late and twice" {
  mode_delays: List<Int> = if each(false, true) { [900, 900] } else { [0] }
  with_server(() => {
    expect ask("modes") == "end\n"
    Routine { modes: [(10_000, "turn"), (15_500, "turn"), (20_500, "walk")], mode_delays }.send(
      0,
      30_000,
    )
    expect ask("modes")
      == "mode turn good_strides=0 waiting_strides=9\nmode walk good_strides=5 waiting_strides=4\nend\n"
    expect ask("status").contains("\ngood_strides 5\nwaiting_strides 13\n")

    stop_and_start()
    expect ask("modes")
      == "mode turn good_strides=9 waiting_strides=0\nmode walk good_strides=11 waiting_strides=0\nend\n"
    expect ask("status").contains("\ngood_strides 20\nwaiting_strides 0\n")
  })
}

test "once it has settled, each second of standing is a stride" {
  (options, taught) = each(("", 6), ("--settle 0", 7), ("--settle 2000", 5), ("--settle 5000", 2))
  with_server(() => {
    stander.perform(12_000)
    expect ask("modes") == "mode stand good_strides={taught} waiting_strides=0\nend\n"
  }, options: options.words().list())
}

test "standing always waits for the lead, and isn't one of a walk's first five" {
  with_server(() => {
    Routine { modes: [(0, "stand"), (8_000, "walk")], tips_at: [22_000] }.perform(26_000)
    expect ask("list").ends_with(" mode=walk good_strides=5\nend\n")
    expect ask("modes") == "mode walk good_strides=5 waiting_strides=0\nend\n"
  })
}

test "only the 16 modes that taught most recently keep their strides" {
  with_server(() => {
    Routine { modes: List.filled_by(17, i => (3_000 * (i + 1), "g{(i + 1).zero_pad(2)}")) }.perform(
      60_000
    )
    lines = List.filled_by(
      15,
      i => "mode g{(i + 2).zero_pad(2)} good_strides=1 waiting_strides=0\n",
    ) + ["mode g17 good_strides=3 waiting_strides=0\n"]
    expect ask("modes") == "{lines.join("")}end\n"

    stander.perform(12_000)
    expect ask("modes") == "{lines[1..].join("")}mode stand good_strides=6 waiting_strides=0\nend\n"

    transmit("5 mode\n5 mode a b")
    expect ask("status").contains("\nsamples 0\nmalformed 2\n")
  })
}

test "a heading or a departure has a mode only if one had been named by its time" {
  (named_at, in_heading, in_departure) = each(
    (15_200, " mode=walk", " mode=walk"),
    (15_201, " mode=walk", ""),
    (16_000, " mode=walk", ""),
    (16_001, "", ""),
  )
  with_server(() => {
    walker = Robot {
      joints: [Joint { name: "knee", interval: 20, breaks_at: 15_200 }],
      falls_at: 16_000,
    }

    walk(walker, 0, 16_000)
    transmit("{named_at} mode walk")
    walk(walker, 16_000, 20_000)
    expect ask("show 1").ends_with(
      " clock=16000{in_heading} good_strides=5 first=knee\n"
        + "departed knee at=-800 interval=20 angle=43.78 range=20.78..27.17{in_departure}\nend\n"
    )
  })
}

test "a robot that stops before it falls is compared with standing, once it has settled" {
  with_server(() => {
    stander.perform(12_000)
    Routine {
      modes: [(20_500, "stand")],
      knee_slips: 23_200,
      hip_slips: 23_560,
      tips_at: [24_000],
    }.perform(28_000)

    expect ask("show 1").ends_with(
      " clock=24000 mode=stand good_strides=6 first=knee\n"
        + "departed knee at=-800 interval=20 angle=30.00 range=7.00..13.00 mode=stand\n"
        + "departed hip at=-440 interval=20 angle=10.00 range=-13.00..-7.00 mode=stand\n"
        + "normal ankle through=2000\nend\n"
    )
    expect ask("samples 1").contains("\n-3500 mode stand\n")
    expect uncompared_times() == knee_times(-3_500, -3_020)
  })
}

test "standing is compared though the robot walks on, and the walk from its first touchdown" {
  with_server(() => {
    stander.perform(12_000)
    routine = Routine {
      modes: [(20_500, "stand"), (23_000, "walk")],
      ankle_twitch: (22_000, 22_300),
      hip_slips: 25_560,
      tips_at: [26_000],
    }

    routine.perform(30_000)
    expect ask("show 1").ends_with(
      " mode=walk good_strides=5 first=ankle\n"
        + "departed ankle at=-4000 interval=100 angle=20.00 range=-3.00..3.00 mode=stand\n"
        + "departed hip at=-440 interval=20 angle=29.21 range=6.20..13.63 mode=walk\n"
        + "normal knee through=2000\nend\n"
    )
    expect uncompared_times() == knee_times(-3_000, -2_020)
  })
}

test "a knee that buckles in a long stand doesn't become normal, and needs no foot to be seen" {
  with_server(() => {
    Routine {
      ..stander,
      sensors: [:tilt, :joints],
      knee_slips: 48_000,
      hip_slips: 59_560,
      tips_at: [60_000],
    }.perform(64_000)

    expect ask("show 1").ends_with(
      " mode=stand good_strides=29 first=knee\n"
        + "departed knee at=-5000 interval=20 angle=30.00 range=7.00..13.00 mode=stand\n"
        + "departed hip at=-440 interval=20 angle=10.00 range=-13.00..-7.00 mode=stand\n"
        + "normal ankle through=2000\nend\n"
    )
  })
}

test "a turn is compared with turning, so the hip is only blamed if it fails to rise" {
  rises = each(true, false)
  with_server(() => {
    Routine { modes: [(0, "turn")] }.perform(15_000)
    expect ask("modes") == "mode turn good_strides=8 waiting_strides=0\nend\n"
    Routine { ..turner, turning_hip: if rises { 15.0 } else { 0.0 } }.perform(28_000)
    capture = ask("show 1")
    if rises {
      expect capture.contains(" first=knee\n") and capture.contains("\nnormal hip ")
    } else {
      expect capture.contains(" first=hip\ndeparted hip at=-3500 ")
      expect capture.lines()[1].ends_with(" mode=turn")
    }
  })
}

test "a turn that was never taught is compared with nothing" {
  with_server(() => {
    turner.perform(28_000)
    expect ask("show 1").contains(" first=knee\n")
    expect uncompared_times() == knee_times(-4_000, -1_520)
  })
}

test "a joint that's out of range on both sides of a change of mode departs before it" {
  comes_back = each(false, true)
  with_server(() => {
    Routine {}.perform(15_000)
    stander.perform(12_000)
    routine = Routine { modes: [(3_280, "stand")], knee_slips: 3_220, fall_lines: [4_000] }
    Routine { ..routine, ankle_twitch: (3_110, if comes_back { 3_200 } else { 6_000 }) }.perform(
      6_000
    )
    capture = ask("show 1")
    if comes_back {
      expect verdict() == ["first=knee", "knee at=-780", "ankle normal", "hip normal"]
    } else {
      expect verdict() == ["first=ankle,knee", "ankle at=-800", "knee at=-780", "hip normal"]
      expect capture.contains(" mode=stand good_strides=6 first=")
      expect capture.lines()[1].ends_with(" tied=knee")
        and capture.lines()[2].ends_with(" tied=ankle")
    }
  })
}
