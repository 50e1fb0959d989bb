// What makes a capture: tipping over and fall lines, also as a new run begins.
import server/scenarios { wait }
import ../main { ask, clocks, stop_and_start, transmit, transmit_all, with_server }
import ./routine { Routine, stander, tilt_only }

with scenarios

const harnessed = Routine { knee_slips: 3_200, hip_slips: 3_560, fall_lines: [4_000] }

const harnessed_departures = " clock=4000 good_strides=8 first=knee\n"
  + "departed knee at=-800 interval=20 angle=43.78 range=20.78..27.17\n"
  + "departed hip at=-440 interval=20 angle=29.20 range=6.20..13.63\n"

test "the tilt that counts as a fall is 45 degrees by default" {
  with_server(() => {
    transmit("900 tilt 2\n950 tilt 44.99\n1000 tilt 45")
    wait(6s)
    expect ask("list").contains("clock=1000")
  })
}

test "a robot that tips over during a silence has a capture, unless the silence ended its run" {
  (silence_ms, expected) = each((4_000, "[8000]"), (6_000, "[]"))
  with_server(() => {
    heard_from = 4_000 + silence_ms
    routine = Routine { ..tilt_only, tips_at: [heard_from] }
    routine.send(0, 4_000)
    wait(Duration.from_ms(silence_ms))
    routine.send(heard_from, 13_000)
    stop_and_start()
    expect "{clocks()}" == expected
  })
}

test "a fall that the robot reports is saved, even if its line comes late and twice" {
  fall_delays: List<Int> = if each(false, true) { [900, 900] } else { [0] }
  with_server(() => {
    Routine {}.perform(15_000)
    Routine { ..harnessed, fall_delays }.send(0, 7_000)
    expect ask("status").contains("\nrepeated {fall_delays.size - 1}\noff_clock 0\n")
    stop_and_start()
    expect clocks() == [4_000]
    expect ask("show 1").ends_with("{harnessed_departures}normal ankle through=2000\nend\n")
    expect ask("samples 1").ends_with("\n2000 tilt 2.00\n0 fall\nend\n")
  })
}

test "a fall line that's over a second late makes no capture" {
  with_server(() => {
    Routine {}.perform(15_000)
    Routine { ..harnessed, fall_delays: [1_100] }.send(0, 7_000)
    expect ask("status").contains("\nrepeated 0\noff_clock 1\n")
    stop_and_start()
    expect ask("list") == "end\n"
  })
}

test "a fall is saved though its line is the robot's last" {
  with_server(() => {
    Routine {}.perform(15_000)
    harnessed.perform(4_000)
    expect ask("show 1").ends_with("{harnessed_departures}normal ankle through=0\nend\n")
  })
}

test "a fall line makes no capture within a second of another, even one that made none" {
  with_server(() => {
    Routine { ..tilt_only, fall_lines: [3_000, 3_900, 4_900, 5_901] }.perform(10_000)
    expect clocks() == [3_000, 5_901]
    expect ask("samples 1").ends_with(" tilt 2.00\n0 fall\n900 fall\n1900 fall\nend\n")
    expect ask("samples 2").ends_with("\n-2901 fall\n-2001 fall\n-1001 fall\n0 fall\nend\n")
  })
}

test "reporting a fall and tipping over make one capture, unless they're over a second apart" {
  (reported_at, expected) =
    each((3_000, "[3000]"), (4_000, "[4000]"), (6_000, "[4000]"), (2_999, "[2999, 4000]"))
  with_server(() => {
    Routine { ..tilt_only, fall_lines: [reported_at], tips_at: [4_000] }.perform(10_000)
    expect "{clocks()}" == expected
  })
}

test "a standing robot can report a fall" {
  with_server(() => {
    stander.perform(12_000)
    Routine { ..stander, knee_slips: 3_200, fall_lines: [4_000] }.perform(6_000)
    expect ask("list").ends_with(" clock=4000 mode=stand good_strides=6 first=knee\nend\n")
    expect ask("samples 1").ends_with("\n-4000 mode stand\n0 fall\nend\n")
  })
}

test "a robot with 127 joints can report a fall, but not by a malformed line" {
  with_server(() => {
    transmit_all(List.filled_by(127, i => "0 joint j{i} 0") + ["5 fall now", "fall"])
    expect ask("status").contains("\nsamples 127\nmalformed 2\n")
    Routine { ..tilt_only, fall_lines: [4_000] }.perform(10_000)
    expect clocks() == [4_000]
  })
}

test "a robot that sends nothing else can report a fall" {
  with_server(() => {
    transmit("0 fall")
    wait(6s)
    expect ask("show 1\nsamples 1").ends_with(" clock=0 good_strides=0\nend\n0 fall\nend\n")
  })
}

test "a fall isn't lost when a new run's first two datagrams swap places" {
  with_server(() => {
    tilt_only.send(0, 40_000)
    wait(890ms)
    transmit("100 tilt 80")
    wait(190ms)
    transmit("0 tilt 2")
    stop_and_start()
    expect clocks() == [100]
  })
}

test "a new run's only mode line isn't lost when its first two datagrams swap places" {
  with_server(() => {
    stander.perform(12_000)
    tilt_only.send(0, 40_000)
    wait(890ms)
    routine = Routine { modes: [(100, "stand")], knee_slips: 3_200, fall_lines: [4_000] }
    routine.send(20, 100)
    wait(190ms)
    routine.send(0, 0)
    routine.send(120, 6_000)
    stop_and_start()
    expect ask("list").ends_with(" clock=4000 mode=stand good_strides=6 first=knee\nend\n")
  })
}

test "a late datagram doesn't save a fall again, though it begins a run as the robot tipped" {
  knee_at = each(4_001, 4_000)
  with_server(() => {
    Routine { ..tilt_only, tips_at: [4_000] }.send(0, 6_000)
    wait(1_190ms)
    transmit("3980 tilt 2\n4000 tilt 80\n{knee_at} joint knee 1")
    stop_and_start()
    expect clocks() == [4_000]
  })
}
