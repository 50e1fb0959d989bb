// Which strides teach the normal range, and when.
import server/scenarios { kill, set_disk_fault, start, wait }
import ../main { ask, clocks, stop_and_start, transmit, transmit_all, verdict, walk, with_server }
import ../robot { Robot }
import ./routine { Routine, stander }

with scenarios

// This robot's strides take 200 ms.
fn scurry(last: Int, falls_at: Int?, ankle_at: fn(Int) -> Int) {
  var lines = List<Text>()
  for at in 0..=last by 20 {
    lines.push("{at} foot left {if at % 200 < 120 { "down" } else { "up" }}")
    lines.push("{at} tilt {if robot.has_come(falls_at, at) { 80 } else { 2 }}")
    lines.push("{at} joint ankle {ankle_at(at)}")
  }

  transmit_all(lines)
}

test "status counts the strides that are waiting, and they teach when the run ends" {
  is_stopped = each(false, true)
  with_server(() => {
    Routine { foot_rests_from: 20_000 }.send(0, 28_000)
    expect ask("status").contains("\ngood_strides 5\nwaiting_strides 13\n")
    if is_stopped { stop_and_start() } else { wait(6s) }
    expect ask("status").contains("\ngood_strides 18\nwaiting_strides 0\n")
  })
}

test "a kill loses the strides that are waiting, and keeps those that taught" {
  with_server(() => {
    Routine {}.send(0, 20_000)
    wait(1s)
    expect ask("modes") == "mode walk good_strides=5 waiting_strides=6\nend\n"
    kill()
    start([])
    expect ask("modes") == "mode walk good_strides=5 waiting_strides=0\nend\n"
  })
}

test "modes follows the strides that are waiting, even when their number stays the same" {
  with_server(() => {
    walker = Robot { joints: [] }
    walk(walker, 0, 41_000)
    expect ask("modes") == "mode walk good_strides=7 waiting_strides=25\nend\n"
    transmit("41000 mode turn")
    walk(walker, 41_000, 50_000)
    expect ask("modes").starts_with("mode turn good_strides=0 waiting_strides=1\n")
    walk(walker, 50_000, 51_000)
    expect ask("modes").starts_with("mode turn good_strides=0 waiting_strides=2\n")
  })
}

test "when many strides teach at a shutdown, the range comes from the latest, even on a slow disk" {
  is_slow = each(false, true)
  with_server(() => {
    scurry(40_000, none, at => if at < 24_000 { 0 } else { 10 })
    if is_slow { set_disk_fault(:slow(300ms)) }
    stop_and_start()
    scurry(2_000, 1_000, _ => 0)
    wait(10s)
    capture = ask("show 1")
    expect capture.contains(" good_strides=50 first=ankle\n")
    expect capture.contains(" range=7.00..13.00\n")
  })
}

test "a robot that falls often learns five strides from each walk" {
  with_server(() => {
    Routine { tips_at: [16_000, 40_000], gets_up_at: 20_000 }.send(0, 44_000)
    expect ask("show 1").contains(" clock=16000 good_strides=5\n")
    expect ask("show 2").contains(" clock=40000 good_strides=10\n")
  })
}

test "a robot that often reports a fall learns five strides from each walk" {
  with_server(() => {
    Routine { fall_lines: [16_000, 40_000] }.perform(44_000)
    expect ask("show 1").contains(" clock=16000 good_strides=5\n")
    expect ask("show 2").contains(" clock=40000 good_strides=10\n")
  })
}

test "a knee that limps for twelve seconds before a fall is named first" {
  (falls_at, taught) = each((60_000, 27), (60_020, 28))
  with_server(() => {
    Routine { knee_slips: 48_000, hip_slips: 59_560, tips_at: [falls_at] }.send(0, 64_000)
    capture = ask("show 1")
    expect capture.contains(" good_strides={taught} first=knee\ndeparted knee at=-5000 ")
    expect capture.contains("\ndeparted hip at={59_560 - falls_at} ")
    expect capture.contains("\nnormal ankle ")
    stop_and_start()
    expect ask("status").contains("good_strides {taught}\n")
  })
}

test "a limp that ends in the harness doesn't become normal" {
  (reported_at, taught) = each((60_000, 27), (60_020, 28))
  with_server(() => {
    Routine { knee_slips: 48_000, fall_lines: [reported_at] }.perform(64_000)
    expect ask("show 1").contains(" good_strides={taught} first=knee\ndeparted knee at=-5000 ")
    expect ask("modes") == "mode walk good_strides={taught} waiting_strides=0\nend\n"
  })
}

test "neither standing that ends in the harness, nor hanging there with fall lines, teaches" {
  with_server(() => {
    hanging = Routine { ..stander, fall_lines: List.filled_by(21, i => 20_000 + 1_000 * i) }
    hanging.send(0, 19_980)
    expect ask("modes") == "mode stand good_strides=0 waiting_strides=13\nend\n"
    hanging.send(20_000, 40_000)
    expect ask("modes") == "end\n"
    stop_and_start()
    expect ask("modes") == "end\n" and clocks() == [20_000]
  })
}

test "a scuff during a lesson doesn't hide which joint slipped first" {
  with_server(() => {
    Routine { wrong_contacts: [4_800] }.perform(15_000)
    Routine { knee_slips: 3_500, hip_slips: 3_700, fall_lines: [4_000] }.perform(7_000)
    expect verdict() == ["first=knee", "knee at=-500", "hip at=-300", "ankle normal"]
  })
}

test "a flicker of the foot switch during a lesson doesn't get a sound joint blamed" {
  with_server(() => {
    Routine { wrong_contacts: [4_440, 4_460, 4_480] }.perform(15_000)
    Routine { knee_slips: 3_500, fall_lines: [4_000] }.perform(7_000)
    expect verdict() == ["first=knee", "knee at=-500", "ankle normal", "hip normal"]
  })
}
