// Which joints a capture blames, and in what order.
import math { tau }
import server/scenarios { wait }
import ../main { ask, stop_and_start, transmit, transmit_all, verdict, walk, with_server }
import ../robot { stumbler }
import ./routine { Routine, slip }

with scenarios

const readme_joints = """
  departed knee at=-800 interval=20 angle=43.78 range=20.78..27.17
  departed hip at=-440 interval=20 angle=29.21 range=6.20..13.63 tied=ankle
  departed ankle at=-400 interval=100 angle=20.00 range=-3.00..3.00 tied=hip
  end
  """

const stumbler_joints = """
  departed knee at=-780 interval=10 angle=14.04 range=-10.47..-2.96 tied=hip
  departed hip at=-750 interval=50 angle=33.51 range=9.08..16.51 tied=knee
  departed ankle at=-300 interval=20 angle=-3.78 range=-27.17..-20.78
  normal neck through=950
  unknown tail
  end
  """

// Its three joints stay at 0 until they slip, and the second is sampled less often.
fn perform_with_names(names: [Str], last: Int, falls: Bool) {
  var lines = List<Text>()
  for at in 0..=last by 20 {
    lines.push("{at} foot left {if at % 1_000 < 600 { "down" } else { "up" }}\n{at} tilt 2")
    for index, (interval, slips_at) in [(20, 3_200), (100, 3_200), (20, 3_260)] {
      angle = if falls { slip(slips_at, at) } else { 0.0 }
      if at % interval == 0 { lines.push("{at} joint {names[index]} {angle}") }
    }

    if falls and at == 4_000 { lines.push("{at} fall") }
  }

  transmit_all(lines)
  stop_and_start()
}

test "README.md's example has the same joints, whatever the lead" {
  (options, taught) = each(("", 5), ("--lead 5", 8), ("--lead 120", 5))
  with_server(() => {
    routine = Routine {
      knee_slips: 15_200,
      hip_slips: 15_560,
      ankle_slips: 15_550,
      tips_at: [16_000],
    }

    routine.send(0, 19_980)
    expect ask("show 1")
      .ends_with(" clock=16000 good_strides={taught} first=knee\n{readme_joints}\n")
  }, options: options.words().list())
}

test "a capture lists the joints in the order they went wrong, with their ties" {
  with_server(() => {
    walk(stumbler, 0, 17_000)
    transmit("17000 joint tail 0")
    wait(6s)
    (heading, joints) = ask("show 1").cut('\n')
    expect heading.ends_with("clock=16000 good_strides=5 first=knee,hip")
    expect joints == stumbler_joints + "\n"
    expect ask("list") == "{heading}\nend\n"
    expect ask("show 2") == "error no such capture\n"
  })
}

test "the same joints are named first when two of them swap names" {
  (fast, slow, ties) = each(("b", "a", "b,c"), ("a", "b", "b"))
  with_server(() => {
    perform_with_names([fast, slow, "c"], 15_000, falls: false)
    perform_with_names([fast, slow, "c"], 6_000, falls: true)
    capture = ask("show 1")
    expect capture.contains(" first=a,b,c\ndeparted a ")
    expect capture.lines()[1].ends_with(" tied={ties}")
  })
}

test "one long stride doesn't get sound joints blamed, though each touchdown is then heard late" {
  with_server(() => {
    routine = Routine {
      foot_interval: 50,
      long_stride_at: 60_000,
      ankle_slips: 69_200,
      fall_lines: [70_000],
    }

    routine.perform(74_000)
    expect verdict() == ["first=ankle", "ankle at=-800", "hip normal", "knee normal"]
  })
}

test "a restart that moves a slow foot's samples doesn't get sound joints blamed" {
  (in_lesson, in_capture) = each((0, 25), (25, 0))
  with_server(() => {
    lesson = Routine { foot_interval: 50, foot_offset: in_lesson }
    lesson.perform(60_000)
    fall = Routine { ..lesson, foot_offset: in_capture, hip_slips: 9_200, fall_lines: [10_000] }
    fall.perform(12_000)
    expect verdict() == ["first=hip", "hip at=-800", "ankle normal", "knee normal"]
  })
}

test "a joint whose sensor dies is normal through its last sample" {
  with_server(() => {
    Routine {}.perform(15_000)
    Routine { knee_dies: 3_200, hip_slips: 3_560, fall_lines: [4_000] }.send(0, 7_000)
    expect ask("status").contains("\nmalformed 191\n")
    stop_and_start()
    expect verdict() == ["first=hip", "hip at=-440", "ankle normal", "knee normal"]
    expect ask("show 1").contains("\nnormal knee through=-820\n")
  })
}

test "a joint that slips at a capture's last sample departs, and one that slips next doesn't" {
  // README.md's swing is a little quicker than its foot, which is enough to round an angle up.
  (radians_per_stride, high) = each((tau, "4.56"), (6.2832, "4.57"))
  with_server(() => {
    lesson = Routine { radians_per_stride }
    lesson.perform(15_000)
    Routine { ..lesson, knee_slips: 6_000, hip_slips: 6_020, fall_lines: [4_000] }.perform(7_000)
    expect ask("show 1").ends_with(
      " first=knee\ndeparted knee at=2000 interval=20 angle=20.00 range=-3.00..{high}\n"
        + "normal ankle through=2000\nnormal hip through=2000\nend\n"
    )
  })
}
