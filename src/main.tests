// These tests run the real main on a simulated network, disk and clock.
import tasks
import server/scenarios {
  checkpoint, power_loss, send_sigterm, set_disk_fault, start, udp_connect_to, wait, write_bytes,
}
import ./robot { Joint, Robot }

with scenarios

const addresses: List<Str> = ["--telemetry", "127.0.0.1:8091", "--listen", "127.0.0.1:8090"]

fn with_server(scenario: fn(), options: [Str] = []) {
  scenarios.run(main, settings: addresses + options, () => {
    udp_connect_to("robot", 8091)
    scenario()
  })
}

// Sends one datagram. The server never replies to those.
fn transmit(datagram: [u8]) {
  expect write_bytes("robot", datagram, 10ms).bytes().is_empty()
}

fn transmit_all(lines: [Text]) {
  for batch in lines.chunks(200) { transmit(batch.join("\n")) }
}

// Sends a command on a new connection, and returns the reply.
fn ask(command: Str, connection: Str = "builder") -> Text {
  reply = write_bytes(connection, "{command}\n", 5s).bytes().utf8_lossy()
  scenarios.close(connection)
  reply
}

fn stop_and_start() {
  since = checkpoint()
  send_sigterm()
  expect since.exit_codes() == [0]
  start([])
  udp_connect_to("robot", 8091)
}

test "a new server has no captures" {
  with_server(() => { expect ask("list") == "end\n" })
}

test "quit, or a line that isn't a command, closes the connection" {
  with_server(() => {
    for (line, expected) in [
      ("quit", ""),
      ("dance", "error unknown command\n"),
      ("x".repeat(300), "error line too long\n"),
    ] {
      reply = write_bytes(line, "{line}\nlist\n", 1s)
      expect reply.bytes() == expected and reply.is_closed()
    }
  })
}

test "a shutdown doesn't wait for an idle client" {
  with_server(() => {
    expect write_bytes("idle", "list\n", 1s).bytes() == "end\n"
    since = checkpoint()
    send_sigterm()
    expect since.exit_codes() == [0] and checkpoint().at - since.at < 1000
  })
}

test "status counts each reason for dropping a line" {
  with_server(() => {
    transmit("5000 tilt 0\n5000 tilt 0\n1 tilt 0\n2 tilt 0")
    expect ask("status")
      == "captures 0\nunsaved_falls 0\nlost_falls 0\ngood_strides 0\nwaiting_strides 0\nsamples 1\n"
        + "malformed 0\nrepeated 1\noff_clock 2\ntoo_many_channels 0\nend\n"
  })
}

test "a bad line is counted, and doesn't spoil the rest of its datagram" {
  with_server(() => {
    transmit("1 tilt 0\nnonsense\n\n2 joint knee 5\r\n")
    transmit([0xff, 0, 0xfe])
    expect ask("status").contains("samples 2\nmalformed 2\n")
  })
}

const short_fall = "900 tilt 2\n950 joint knee -0.5\n960 foot left up\n1000 tilt 60"

const short_fall_samples =
  "-40 foot left up\n-50 joint knee -0.50\n-100 tilt 2.00\n0 tilt 60.00\nend\n"

test "a fall is saved when the robot goes dead, and survives a power failure" {
  with_server(() => {
    transmit(short_fall)
    wait(6s)
    expect ask("list").contains("clock=1000")

    power_loss()
    start([])
    expect ask("samples 1") == short_fall_samples
    expect ask("samples 2\nsamples 0") == "error no such capture\n".repeat(2)
  })
}

test "the tilt that counts as a fall is 45 degrees by default" {
  with_server(() => {
    transmit("900 tilt 2\n950 tilt 44.99\n1000 tilt 45")
    wait(6s)
    expect ask("list").contains("clock=1000")
  })
}

test "a shutdown saves a fall that's still open" {
  with_server(() => {
    transmit(short_fall)
    since = checkpoint()
    send_sigterm()
    expect since.exit_codes() == [0]
    start([])
    expect ask("samples 1") == short_fall_samples
  })
}

test "two falls that are both open when the run ends are both saved" {
  is_stopped = each(false, true)
  with_server(() => {
    var tilts = ""
    for at in 0..=8_500 by 20 {
      tilts.add("{at} tilt {if at is 6_000 | 7_200 { 80 } else { 2 }}\n")
    }

    transmit(tilts)
    if is_stopped { stop_and_start() } else { wait(6s) }
    expect ask("status").contains("captures 2\n")
    expect ask("show 1").contains(" clock=6000 ") and ask("show 2").contains(" clock=7200 ")
  })
}

test "falls wait for a full disk, and any that can't are counted" {
  with_server(() => {
    set_disk_fault(:full)
    for i in 0..33 { transmit("{i * 2_000} tilt 0\n{i * 2_000 + 1} tilt 90") }

    wait(6s)
    expect ask("status").contains("captures 0\nunsaved_falls 32\nlost_falls 1\n")
    set_disk_fault(:ok)
    wait(30s)
    expect ask("status").contains("captures 32\nunsaved_falls 0\nlost_falls 1\n")
  })
}

test "a shutdown that can't save a fall says so" {
  with_server(() => {
    set_disk_fault(:full)
    transmit(short_fall)
    since = checkpoint()
    send_sigterm()
    expect since.exit_codes() == [1] and since.was_logged("unsaved falls: 1")
  })
}

test "a shutdown tries again to save a fall" {
  with_server(() => {
    set_disk_fault(:full)
    transmit(short_fall)
    since = checkpoint()
    _ = tasks.all(
      () => send_sigterm(),
      () => {
        wait(1s)
        set_disk_fault(:ok)
      },
    )
    expect since.exit_codes() == [0]
    start([])
    expect ask("samples 1") == short_fall_samples
  })
}

test "whatever fails, a capture is saved whole or not at all, and earlier ones are untouched" {
  with_server(() => {
    transmit(short_fall)
    wait(6s)
    transmit(short_fall)
    wait(4s)
    simulate(() => wait(5s))

    expect ask("samples 1") == short_fall_samples
    second = ask("samples 2")
    expect second == short_fall_samples or second == "error no such capture\n"
    expect ask("samples 3") == "error no such capture\n"
  })
}

fn walk(walker: Robot, start_ms: Int, end_ms: Int) {
  for at in start_ms..end_ms by 1_000 { transmit(walker.lines(at, at + 1_000).join("\n")) }
}

test "good strides are remembered after a restart" {
  with_server(() => {
    walk(Robot { joints: [Joint { name: "knee", interval: 20 }] }, 0, 15_000)
    wait(6s)
    power_loss()
    start([])
    expect ask("status").contains("good_strides 7\n")

    udp_connect_to("robot", 8091)
    walk(Robot { joints: [] }, 0, 15_000)
    wait(6s)
    expect ask("status").contains("good_strides 14\n")
  })
}

test "whatever fails, no stride is learned twice and no fall is saved twice" {
  with_server(() => {
    walker = Robot { joints: [], falls_at: 9_000 }
    walk(walker, 0, 8_000)
    simulate(() => {
      _ = write_bytes("robot", walker.lines(8_000, 13_000).join("\n"), 10ms)
      wait(10s)
    })

    // That datagram has one fall and clears one stride. It may have been lost, or cut off by a
    // crash.
    wait(30s)
    status = ask("status")
    expect status.contains("captures 0\n") or status.contains("captures 1\n")
    expect status.contains("good_strides 0\n") or status.contains("good_strides 1\n")
  })
}

test "a stride whose save is cut short by a shutdown is learned once" {
  with_server(() => {
    walker = Robot { joints: [] }
    walk(walker, 0, 9_000)
    set_disk_fault(:slow(300ms))
    transmit(walker.lines(9_000, 9_500).join("\n"))
    send_sigterm()
    set_disk_fault(:ok)
    start([])
    expect ask("status").contains("good_strides 2\n")  // They end at 3 and 4 seconds.
  })
}

test "a save whose sync failed is tried again, and nothing is kept twice" {
  with_server(() => {
    walker = Robot { joints: [], falls_at: 9_000 }
    fails_from = each(8_000, 12_000)  // The first save to fail is the stride's, or the fall's.
    walk(walker, 0, fails_from)
    set_disk_fault(:error)
    walk(walker, fails_from, 13_000)
    wait(5s)
    set_disk_fault(:ok)
    wait(30s)
    expect ask("status").contains("captures 1\nunsaved_falls 0\nlost_falls 0\ngood_strides 1\n")
  })
}

// The hip breaks just before the knee, but it's sampled less often, so it's seen later.
const stumbler = Robot {
  joints: [
    Joint { name: "ankle", interval: 20, breaks_at: 15_700 },
    Joint { name: "hip", interval: 50, breaks_at: 15_205 },
    Joint { name: "knee", interval: 10, breaks_at: 15_220 },
    Joint { name: "neck", interval: 50 },
  ],
  falls_at: 16_000,
}

const stumbler_joints = """
  departed knee at=-780 interval=10 angle=14.04 range=-10.47..-2.96 tied=hip
  departed hip at=-750 interval=50 angle=33.51 range=9.08..16.51 tied=knee
  departed ankle at=-300 interval=20 angle=-3.78 range=-27.17..-20.78
  normal neck through=950
  unknown tail
  end
  """

test "a capture lists the joints in the order they went wrong, with their ties" {
  with_server(() => {
    walk(stumbler, 0, 17_000)
    transmit("17000 joint tail 0")
    wait(6s)
    (heading, joints) = ask("show 1").cut('\n')
    expect heading.ends_with("clock=16000 good_strides=5 first=knee,hip")
    expect joints == stumbler_joints + "\n"
    expect ask("list") == "{heading}\nend\n"
    expect ask("show 2") == "error no such capture\n"
  })
}

test "a capture stays the same while the history rolls on, and the robot learns and falls again" {
  with_server(() => {
    walk(stumbler, 0, 20_000)
    wait(1s)
    saved = ask("show 1\nsamples 1")
    expect saved.contains("-780 joint knee")
    walk(Robot { ..stumbler, falls_at: 45_000 }, 20_000, 49_000)
    wait(1s)
    expect ask("status").contains("captures 2\n")
    expect ask("show 1\nsamples 1") == saved
  })
}

test "builders who fetch while a capture is being saved get all of it or none" {
  with_server(() => {
    transmit(short_fall)
    set_disk_fault(:slow(100ms))
    (_, fetched) = tasks.all(
      () => transmit("5000 tilt 90"),  // This ends the fall's aftermath, so the save begins.
      () => tasks.map_index(40, i => {
        wait(50ms * i)
        ask("samples 1", "builder-{i}")
      }),
    )
    expect Set.of(fetched) == Set<Text>.of(["error no such capture\n", short_fall_samples])
  })
}

test "strides that wait for a full disk don't crowd out a fall" {
  with_server(
    () => {
      set_disk_fault(:full)
      walk(Robot { joints: [], falls_at: 20_000, stride_lengths: [130] }, 0, 24_000)
      set_disk_fault(:ok)
      wait(30s)
      expect ask("status").contains("captures 1\nunsaved_falls 0\nlost_falls 0\ngood_strides 50\n")
    },
    options: ["--lead", "5"],
  )
}

test "each option changes what's captured" {
  (option, value, expected) = each(
    ("--tilt-limit", "81", "error no such capture\n"),
    ("--foot", "right", "good_strides=0\nunknown ankle\n"),
    ("--tilt-limit", "180", "error no such capture\n"),
    ("--margin", "0", "angle=14.04 range=-7.47..-5.96"),
    ("--margin", "25.5", "good_strides=5\nnormal ankle"),
  )
  with_server(
    () => {
      walk(stumbler, 0, 17_000)
      wait(6s)
      expect ask("show 1").contains(expected)
    },
    options: [option, value],
  )
}

fn slip(from: Int?, at: Int) -> F64 {
  if robot.has_come(from, at) { 20.0 } else { 0.0 }
}

test "a knee that limps for twelve seconds before a fall is named first" {
  (falls_at, taught) = each((60_000, 27), (60_020, 28))
  with_server(() => {
    Routine { knee_slips: 48_000, hip_slips: 59_560, tips_at: [falls_at] }.send(0, 64_000)
    capture = ask("show 1")
    expect capture.contains(" good_strides={taught} first=knee\ndeparted knee at=-5000 ")
    expect capture.contains("\ndeparted hip at={59_560 - falls_at} ")
    expect capture.contains("\nnormal ankle ")
    stop_and_start()
    expect ask("status").contains("good_strides {taught}\n")
  })
}

test "status counts the strides that are waiting, and they teach when the run ends" {
  is_stopped = each(false, true)
  with_server(() => {
    Routine { foot_rests_from: 20_000 }.send(0, 28_000)
    expect ask("status").contains("\ngood_strides 5\nwaiting_strides 13\n")
    if is_stopped { stop_and_start() } else { wait(6s) }
    expect ask("status").contains("\ngood_strides 18\nwaiting_strides 0\n")
  })
}

const readme_joints = """
  departed knee at=-800 interval=20 angle=43.78 range=20.78..27.17
  departed hip at=-440 interval=20 angle=29.21 range=6.20..13.63 tied=ankle
  departed ankle at=-400 interval=100 angle=20.00 range=-3.00..3.00 tied=hip
  end
  """

test "README.md's example has the same joints, whatever the lead" {
  (options, taught) = each(("", 5), ("--lead 5", 8), ("--lead 120", 5))
  with_server(() => {
    routine = Routine {
      knee_slips: 15_200,
      hip_slips: 15_560,
      ankle_slips: 15_550,
      tips_at: [16_000],
    }

    routine.send(0, 19_980)
    expect ask("show 1")
      .ends_with(" clock=16000 good_strides={taught} first=knee\n{readme_joints}\n")
  }, options: options.words().list())
}

test "a robot that falls often learns five strides from each walk" {
  with_server(() => {
    Routine { tips_at: [16_000, 40_000], gets_up_at: 20_000 }.send(0, 44_000)
    expect ask("show 1").contains(" clock=16000 good_strides=5\n")
    expect ask("show 2").contains(" clock=40000 good_strides=10\n")
  })
}

// This robot's strides take 200 ms.
fn scurry(last: Int, falls_at: Int?, ankle_at: fn(Int) -> Int) {
  var lines = List<Text>()
  for at in 0..=last by 20 {
    lines.push("{at} foot left {if at % 200 < 120 { "down" } else { "up" }}")
    lines.push("{at} tilt {if robot.has_come(falls_at, at) { 80 } else { 2 }}")
    lines.push("{at} joint ankle {ankle_at(at)}")
  }

  transmit_all(lines)
}

test "when many strides teach at a shutdown, the range comes from the latest, even on a slow disk" {
  is_slow = each(false, true)
  with_server(() => {
    scurry(40_000, none, at => if at < 24_000 { 0 } else { 10 })
    if is_slow { set_disk_fault(:slow(300ms)) }
    stop_and_start()
    scurry(2_000, 1_000, _ => 0)
    wait(10s)
    capture = ask("show 1")
    expect capture.contains(" good_strides=50 first=ankle\n")
    expect capture.contains(" range=7.00..13.00\n")
  })
}

test "a lead that isn't a whole number from 5 to 120 is refused" {
  lead = each("4", "121", "5.5")
  scenarios.run(main, autostart: false, () => {
    ran = scenarios.run_command("{addresses.join(" ")} --lead {lead}")
    expect ran.exit_code == 2 and ran.stderr.contains("--lead")
  })
}

test "a capture's samples have the mode lines from its seconds, in order of time" {
  with_server(() => {
    transmit("999 mode a\n1000 mode turn\n2000 mode turn\n3100 mode turn\n3000 mode stand")
    transmit("5900 tilt 2\n6000 tilt 80\n8000 mode walk\n8001 mode b")
    wait(6s)
    expect ask("samples 1")
      == "-100 tilt 2.00\n0 tilt 80.00\n-5000 mode turn\n-4000 mode turn\n-3000 mode stand\n"
        + "-2900 mode turn\n2000 mode walk\nend\n"
  })
}

test "a heading or a departure has a mode only if one had been named by its time" {
  (named_at, in_heading, in_departure) = each(
    (15_200, " mode=walk", " mode=walk"),
    (15_201, " mode=walk", ""),
    (16_000, " mode=walk", ""),
    (16_001, "", ""),
  )
  with_server(() => {
    walker = Robot {
      joints: [Joint { name: "knee", interval: 20, breaks_at: 15_200 }],
      falls_at: 16_000,
    }

    walk(walker, 0, 16_000)
    transmit("{named_at} mode walk")
    walk(walker, 16_000, 20_000)
    expect ask("show 1").ends_with(
      " clock=16000{in_heading} good_strides=5 first=knee\n"
        + "departed knee at=-800 interval=20 angle=43.78 range=20.78..27.17{in_departure}\nend\n"
    )
  })
}

test "a settling time that isn't a whole number from 0 to 5000 is refused" {
  settle = each("-1", "5001", "0.5")
  scenarios.run(main, autostart: false, () => {
    ran = scenarios.run_command("{addresses.join(" ")} --settle {settle}")
    expect ran.exit_code == 2 and ran.stderr.contains("--settle")
  })
}

type Sensor = left_foot | tilt | joints

// What README.md's robot does in a run. By default, it walks soundly and stays upright.
data Routine {
  sensors: List<Sensor> = [:left_foot, :tilt, :joints],

  modes: List<(Int, Text)> = [],  // when it names each
  mode_delays: List<Int> = [0],   // Each mode line is sent this many milliseconds late.
  turning_hip: F64 = 15.0,        // how much higher its hip is in `turn`
  long_stride_at: Int? = none,    // The stride that begins then takes 1010 ms.

  tips_at: List<Int> = [],
  gets_up_at: Int? = none,
  fall_lines: List<Int> = [],
  fall_delays: List<Int> = [0],  // Each fall line is sent this many milliseconds late.

  // A joint is 20 degrees higher from the time that it slips.
  knee_slips: Int? = none,
  hip_slips: Int? = none,
  ankle_slips: Int? = none,
  ankle_twitch: (Int, Int)? = none,  // the first and last time that it's 20 degrees higher

  foot_interval: Int = 20,
  foot_offset: Int = 0,
  foot_rests_from: Int? = none,    // It stays down from then on.
  wrong_contacts: List<Int> = [],  // At these times, the foot's sample says the opposite.
}

// How many milliseconds of its usual gait it has done by this time.
fn Routine.progress(self, at: Int) -> F64 {
  start = @long_stride_at else return F64(at)
  F64(at) - 10.0 * (F64(at - start) / 1_010.0).clamp(0.0, 1.0)
}

fn Routine.is_in(self, mode: Str, at: Int) -> Bool {
  (@modes.last_where(named => named.0 <= at)?.1 else "walk") == mode
}

fn Routine.contact(self, at: Int) -> Text {
  done_ms = @progress(at).floor().to_int() else panic("a time is finite")
  is_down = done_ms % 1_000 < 600 or @is_in("stand", at) or robot.has_come(@foot_rests_from, at)
  if is_down != @wrong_contacts.has(at) { "down" } else { "up" }
}

fn Routine.tilt(self, at: Int) -> Int {
  tipped = @tips_at.last_where(time => time <= at) else return 2
  if @gets_up_at is some(up) and tipped < up <= at { 2 } else { 80 }
}

fn Routine.joint_lines(self, at: Int) -> List<Text> {
  swing = if @is_in("stand", at) { 10.0 } else { 25.0 * (@progress(at) * 6.2832 / 1_000.0).sin() }
  rise = if @is_in("turn", at) { @turning_hip } else { 0.0 }
  var lines: List<Text> = [
    "{at} joint knee {swing + slip(@knee_slips, at)}",
    "{at} joint hip {rise - swing + slip(@hip_slips, at)}",
  ]
  if at % 100 == 0 {
    is_twitching = @ankle_twitch is some((first, last)) and first <= at <= last
    lines.push("{at} joint ankle {if is_twitching { 20.0 } else { slip(@ankle_slips, at) }}")
  }

  lines
}

fn Routine.lines_at(self, at: Int) -> List<Text> {
  var lines = List<Text>()
  for delay in @mode_delays {
    for (named_at, name) in @modes {
      if named_at + delay == at { lines.push("{named_at} mode {name}") }
    }
  }

  is_foot_due = at % @foot_interval == @foot_offset
  for sensor in @sensors {
    match sensor {
      :left_foot => if is_foot_due { lines.push("{at} foot left {@contact(at)}") }
      :tilt => if at % 20 == 0 { lines.push("{at} tilt {@tilt(at)}") }
      :joints => if at % 20 == 0 { lines.append(@joint_lines(at)) }
    }
  }

  for delay in @fall_delays {
    if @fall_lines.has(at - delay) { lines.push("{at - delay} fall") }
  }

  lines
}

fn Routine.send(self, first: Int, last: Int) {
  var lines = List<Text>()
  for at in first..=last { lines.append(@lines_at(at)) }

  transmit_all(lines)
}

const tilt_only = Routine { sensors: [:tilt] }

// Makes a whole run, and then restarts the server.
fn Routine.perform(self, last: Int) {
  @send(0, last)
  stop_and_start()
}

test "each gait learns its own strides, even if its mode lines come late and twice" {
  mode_delays: List<Int> = if each(false, true) { [900, 900] } else { [0] }
  with_server(() => {
    expect ask("modes") == "end\n"
    Routine { modes: [(10_000, "turn"), (15_500, "turn"), (20_500, "walk")], mode_delays }.send(
      0,
      30_000,
    )
    expect ask("modes")
      == "mode turn good_strides=0 waiting_strides=9\nmode walk good_strides=5 waiting_strides=4\nend\n"
    expect ask("status").contains("\ngood_strides 5\nwaiting_strides 13\n")

    stop_and_start()
    expect ask("modes")
      == "mode turn good_strides=9 waiting_strides=0\nmode walk good_strides=11 waiting_strides=0\nend\n"
    expect ask("status").contains("\ngood_strides 20\nwaiting_strides 0\n")
  })
}

test "modes follows the strides that are waiting, even when their number stays the same" {
  with_server(() => {
    walker = Robot { joints: [] }
    walk(walker, 0, 41_000)
    expect ask("modes") == "mode walk good_strides=7 waiting_strides=25\nend\n"
    transmit("41000 mode turn")
    walk(walker, 41_000, 50_000)
    expect ask("modes").starts_with("mode turn good_strides=0 waiting_strides=1\n")
    walk(walker, 50_000, 51_000)
    expect ask("modes").starts_with("mode turn good_strides=0 waiting_strides=2\n")
  })
}

const stander = Routine { modes: [(0, "stand")] }

test "once it has settled, each second of standing is a stride" {
  (options, taught) = each(("", 6), ("--settle 0", 7), ("--settle 2000", 5), ("--settle 5000", 2))
  with_server(() => {
    stander.perform(12_000)
    expect ask("modes") == "mode stand good_strides={taught} waiting_strides=0\nend\n"
  }, options: options.words().list())
}

test "standing always waits for the lead, and isn't one of a walk's first five" {
  with_server(() => {
    Routine { modes: [(0, "stand"), (8_000, "walk")], tips_at: [22_000] }.perform(26_000)
    expect ask("list").ends_with(" mode=walk good_strides=5\nend\n")
    expect ask("modes") == "mode walk good_strides=5 waiting_strides=0\nend\n"
  })
}

// The times of the knee's samples that have no range in the first capture.
fn uncompared_times() -> List<Int> {
  reply = ask("samples 1")
  reply.lines().filter_map(line => {
    [at, "joint", "knee", _] = line.words().list() else return none
    at.to_int()
  })
}

fn knee_times(first: Int, last: Int) -> List<Int> {
  List.filled_by((last - first) / 20 + 1, i => first + 20 * i)
}

test "a robot that stops before it falls is compared with standing, once it has settled" {
  with_server(() => {
    stander.perform(12_000)
    Routine {
      modes: [(20_500, "stand")],
      knee_slips: 23_200,
      hip_slips: 23_560,
      tips_at: [24_000],
    }.perform(28_000)

    expect ask("show 1").ends_with(
      " clock=24000 mode=stand good_strides=6 first=knee\n"
        + "departed knee at=-800 interval=20 angle=30.00 range=7.00..13.00 mode=stand\n"
        + "departed hip at=-440 interval=20 angle=10.00 range=-13.00..-7.00 mode=stand\n"
        + "normal ankle through=2000\nend\n"
    )
    expect ask("samples 1").contains("\n-3500 mode stand\n")
    expect uncompared_times() == knee_times(-3_500, -3_020)
  })
}

test "standing is compared though the robot walks on, and the walk from its first touchdown" {
  with_server(() => {
    stander.perform(12_000)
    routine = Routine {
      modes: [(20_500, "stand"), (23_000, "walk")],
      ankle_twitch: (22_000, 22_300),
      hip_slips: 25_560,
      tips_at: [26_000],
    }

    routine.perform(30_000)
    expect ask("show 1").ends_with(
      " mode=walk good_strides=5 first=ankle\n"
        + "departed ankle at=-4000 interval=100 angle=20.00 range=-3.00..3.00 mode=stand\n"
        + "departed hip at=-440 interval=20 angle=29.21 range=6.20..13.63 mode=walk\n"
        + "normal knee through=2000\nend\n"
    )
    expect uncompared_times() == knee_times(-3_000, -2_020)
  })
}

test "a knee that buckles in a long stand doesn't become normal, and needs no foot to be seen" {
  with_server(() => {
    Routine {
      ..stander,
      sensors: [:tilt, :joints],
      knee_slips: 48_000,
      hip_slips: 59_560,
      tips_at: [60_000],
    }.perform(64_000)

    expect ask("show 1").ends_with(
      " mode=stand good_strides=29 first=knee\n"
        + "departed knee at=-5000 interval=20 angle=30.00 range=7.00..13.00 mode=stand\n"
        + "departed hip at=-440 interval=20 angle=10.00 range=-13.00..-7.00 mode=stand\n"
        + "normal ankle through=2000\nend\n"
    )
  })
}

const turner = Routine {
  modes: [(20_000, "turn"), (22_000, "walk")],
  knee_slips: 23_200,
  tips_at: [24_000],
}

test "a turn is compared with turning, so the hip is only blamed if it fails to rise" {
  rises = each(true, false)
  with_server(() => {
    Routine { modes: [(0, "turn")] }.perform(15_000)
    expect ask("modes") == "mode turn good_strides=8 waiting_strides=0\nend\n"
    Routine { ..turner, turning_hip: if rises { 15.0 } else { 0.0 } }.perform(28_000)
    capture = ask("show 1")
    if rises {
      expect capture.contains(" first=knee\n") and capture.contains("\nnormal hip ")
    } else {
      expect capture.contains(" first=hip\ndeparted hip at=-3500 ")
      expect capture.lines()[1].ends_with(" mode=turn")
    }
  })
}

test "a turn that was never taught is compared with nothing" {
  with_server(() => {
    turner.perform(28_000)
    expect ask("show 1").contains(" first=knee\n")
    expect uncompared_times() == knee_times(-4_000, -1_520)
  })
}

test "only the 16 modes that taught most recently keep their strides" {
  with_server(() => {
    Routine { modes: List.filled_by(17, i => (3_000 * (i + 1), "g{(i + 1).zero_pad(2)}")) }.perform(
      60_000
    )
    lines = List.filled_by(
      15,
      i => "mode g{(i + 2).zero_pad(2)} good_strides=1 waiting_strides=0\n",
    ) + ["mode g17 good_strides=3 waiting_strides=0\n"]
    expect ask("modes") == "{lines.join("")}end\n"

    stander.perform(12_000)
    expect ask("modes") == "{lines[1..].join("")}mode stand good_strides=6 waiting_strides=0\nend\n"

    transmit("5 mode\n5 mode a b")
    expect ask("status").contains("\nsamples 0\nmalformed 2\n")
  })
}

test "a capture's samples end with the fall lines from its seconds, in order of time" {
  with_server(() => {
    transmit(
      "5900 tilt 2\n6000 tilt 80\n7000 fall\n6500 fall\n7500 mode turn\n8001 fall\n8000 fall"
    )
    wait(6s)
    expect ask("samples 1")
      == "-100 tilt 2.00\n0 tilt 80.00\n1500 mode turn\n500 fall\n1000 fall\n2000 fall\nend\n"
  })
}

const harnessed = Routine { knee_slips: 3_200, hip_slips: 3_560, fall_lines: [4_000] }

const harnessed_departures = " clock=4000 good_strides=8 first=knee\n"
  + "departed knee at=-800 interval=20 angle=43.78 range=20.78..27.17\n"
  + "departed hip at=-440 interval=20 angle=29.20 range=6.20..13.63\n"

test "a fall that the robot reports is saved, even if its line comes late and twice" {
  fall_delays: List<Int> = if each(false, true) { [900, 900] } else { [0] }
  with_server(() => {
    Routine {}.perform(15_000)
    Routine { ..harnessed, fall_delays }.send(0, 7_000)
    expect ask("status").contains("\nrepeated {fall_delays.size - 1}\noff_clock 0\n")
    stop_and_start()
    expect clocks() == [4_000]
    expect ask("show 1").ends_with("{harnessed_departures}normal ankle through=2000\nend\n")
    expect ask("samples 1").ends_with("\n2000 tilt 2.00\n0 fall\nend\n")
  })
}

// The trigger of each capture.
fn clocks() -> List<Int> {
  reply = ask("list")
  reply.words().filter_map(word => word.strip_prefix("clock=")?.to_int())
}

test "a fall line that's over a second late makes no capture" {
  with_server(() => {
    Routine {}.perform(15_000)
    Routine { ..harnessed, fall_delays: [1_100] }.send(0, 7_000)
    expect ask("status").contains("\nrepeated 0\noff_clock 1\n")
    stop_and_start()
    expect ask("list") == "end\n"
  })
}

test "a fall is saved though its line is the robot's last" {
  with_server(() => {
    Routine {}.perform(15_000)
    harnessed.perform(4_000)
    expect ask("show 1").ends_with("{harnessed_departures}normal ankle through=0\nend\n")
  })
}

test "a fall line makes no capture within a second of another, even one that made none" {
  with_server(() => {
    Routine { ..tilt_only, fall_lines: [3_000, 3_900, 4_900, 5_901] }.perform(10_000)
    expect clocks() == [3_000, 5_901]
    expect ask("samples 1").ends_with(" tilt 2.00\n0 fall\n900 fall\n1900 fall\nend\n")
    expect ask("samples 2").ends_with("\n-2901 fall\n-2001 fall\n-1001 fall\n0 fall\nend\n")
  })
}

test "reporting a fall and tipping over make one capture, unless they're over a second apart" {
  (reported_at, expected) =
    each((3_000, "[3000]"), (4_000, "[4000]"), (6_000, "[4000]"), (2_999, "[2999, 4000]"))
  with_server(() => {
    Routine { ..tilt_only, fall_lines: [reported_at], tips_at: [4_000] }.perform(10_000)
    expect "{clocks()}" == expected
  })
}

test "a standing robot can report a fall" {
  with_server(() => {
    stander.perform(12_000)
    Routine { ..stander, knee_slips: 3_200, fall_lines: [4_000] }.perform(6_000)
    expect ask("list").ends_with(" clock=4000 mode=stand good_strides=6 first=knee\nend\n")
    expect ask("samples 1").ends_with("\n-4000 mode stand\n0 fall\nend\n")
  })
}

test "so can one with 127 joints, but not by a malformed line" {
  with_server(() => {
    transmit_all(List.filled_by(127, i => "0 joint j{i} 0") + ["5 fall now", "fall"])
    expect ask("status").contains("\nsamples 127\nmalformed 2\n")
    Routine { ..tilt_only, fall_lines: [4_000] }.perform(10_000)
    expect clocks() == [4_000]
  })
}

test "so can one that sends nothing else" {
  with_server(() => {
    transmit("0 fall")
    wait(6s)
    expect ask("show 1\nsamples 1").ends_with(" clock=0 good_strides=0\nend\n0 fall\nend\n")
  })
}

test "a limp that ends in the harness doesn't become normal" {
  (reported_at, taught) = each((60_000, 27), (60_020, 28))
  with_server(() => {
    Routine { knee_slips: 48_000, fall_lines: [reported_at] }.perform(64_000)
    expect ask("show 1").contains(" good_strides={taught} first=knee\ndeparted knee at=-5000 ")
    expect ask("modes") == "mode walk good_strides={taught} waiting_strides=0\nend\n"
  })
}

test "nor does standing that ends there, or hanging while the robot says that it's down" {
  with_server(() => {
    hanging = Routine { ..stander, fall_lines: List.filled_by(21, i => 20_000 + 1_000 * i) }
    hanging.send(0, 19_980)
    expect ask("modes") == "mode stand good_strides=0 waiting_strides=13\nend\n"
    hanging.send(20_000, 40_000)
    expect ask("modes") == "end\n"
    stop_and_start()
    expect ask("modes") == "end\n" and clocks() == [20_000]
  })
}

test "a robot that often reports a fall learns five strides from each walk" {
  with_server(() => {
    Routine { fall_lines: [16_000, 40_000] }.perform(44_000)
    expect ask("show 1").contains(" clock=16000 good_strides=5\n")
    expect ask("show 2").contains(" clock=40000 good_strides=10\n")
  })
}

// The first capture's `first`, and then each joint's state, with the time if it departed.
fn verdict() -> List<Text> {
  reply = ask("show 1")
  reply.lines().filter_map(line => match line.words().list() {
    ["capture", ..] => "{line.words().last() else ""}"
    ["departed", joint, at, ..] => "{joint} {at}"
    [state, joint, ..] => "{joint} {state}"
    else => none
  })
}

test "a scuff during a lesson doesn't hide which joint slipped first" {
  with_server(() => {
    Routine { wrong_contacts: [4_800] }.perform(15_000)
    Routine { knee_slips: 3_500, hip_slips: 3_700, fall_lines: [4_000] }.perform(7_000)
    expect verdict() == ["first=knee", "knee at=-500", "hip at=-300", "ankle normal"]
  })
}

test "a flicker of the foot switch during a lesson doesn't get a sound joint blamed" {
  with_server(() => {
    Routine { wrong_contacts: [4_440, 4_460, 4_480] }.perform(15_000)
    Routine { knee_slips: 3_500, fall_lines: [4_000] }.perform(7_000)
    expect verdict() == ["first=knee", "knee at=-500", "ankle normal", "hip normal"]
  })
}

test "one long stride doesn't get sound joints blamed, though each touchdown is then heard late" {
  with_server(() => {
    routine = Routine {
      foot_interval: 50,
      long_stride_at: 60_000,
      ankle_slips: 69_200,
      fall_lines: [70_000],
    }

    routine.perform(74_000)
    expect verdict() == ["first=ankle", "ankle at=-800", "hip normal", "knee normal"]
  })
}

test "nor does a restart that moves the foot's samples" {
  (in_lesson, in_capture) = each((0, 25), (25, 0))
  with_server(() => {
    lesson = Routine { foot_interval: 50, foot_offset: in_lesson }
    lesson.perform(60_000)
    fall = Routine { ..lesson, foot_offset: in_capture, hip_slips: 9_200, fall_lines: [10_000] }
    fall.perform(12_000)
    expect verdict() == ["first=hip", "hip at=-800", "ankle normal", "knee normal"]
  })
}

test "a joint that's out of range on both sides of a change of mode departs before it" {
  comes_back = each(false, true)
  with_server(() => {
    Routine {}.perform(15_000)
    stander.perform(12_000)
    routine = Routine { modes: [(3_280, "stand")], knee_slips: 3_220, fall_lines: [4_000] }
    Routine { ..routine, ankle_twitch: (3_110, if comes_back { 3_200 } else { 6_000 }) }.perform(
      6_000
    )
    capture = ask("show 1")
    if comes_back {
      expect verdict() == ["first=knee", "knee at=-780", "ankle normal", "hip normal"]
    } else {
      expect verdict() == ["first=ankle,knee", "ankle at=-800", "knee at=-780", "hip normal"]
      expect capture.contains(" mode=stand good_strides=6 first=")
      expect capture.lines()[1].ends_with(" tied=knee")
        and capture.lines()[2].ends_with(" tied=ankle")
    }
  })
}

test "a fall isn't lost when a new run's first two datagrams swap places" {
  with_server(() => {
    tilt_only.send(0, 40_000)
    wait(890ms)
    transmit("100 tilt 80")
    wait(190ms)
    transmit("0 tilt 2")
    stop_and_start()
    expect clocks() == [100]
  })
}

test "nor is the new run's only mode line" {
  with_server(() => {
    stander.perform(12_000)
    tilt_only.send(0, 40_000)
    wait(890ms)
    routine = Routine { modes: [(100, "stand")], knee_slips: 3_200, fall_lines: [4_000] }
    routine.send(20, 100)
    wait(190ms)
    routine.send(0, 0)
    routine.send(120, 6_000)
    stop_and_start()
    expect ask("list").ends_with(" clock=4000 mode=stand good_strides=6 first=knee\nend\n")
  })
}

test "a late datagram doesn't save a fall again, though it begins a run as the robot tipped" {
  knee_at = each(4_001, 4_000)
  with_server(() => {
    Routine { ..tilt_only, tips_at: [4_000] }.send(0, 6_000)
    wait(1_190ms)
    transmit("3980 tilt 2\n4000 tilt 80\n{knee_at} joint knee 1")
    stop_and_start()
    expect clocks() == [4_000]
  })
}

// Its three joints stay at 0 until they slip, and the second is sampled less often.
fn perform_with_names(names: [Str], last: Int, falls: Bool) {
  var lines = List<Text>()
  for at in 0..=last by 20 {
    lines.push("{at} foot left {if at % 1_000 < 600 { "down" } else { "up" }}\n{at} tilt 2")
    for index, (interval, slips_at) in [(20, 3_200), (100, 3_200), (20, 3_260)] {
      angle = if falls { slip(slips_at, at) } else { 0.0 }
      if at % interval == 0 { lines.push("{at} joint {names[index]} {angle}") }
    }

    if falls and at == 4_000 { lines.push("{at} fall") }
  }

  transmit_all(lines)
  stop_and_start()
}

test "the same joints are named first when two of them swap names" {
  (fast, slow, ties) = each(("b", "a", "b,c"), ("a", "b", "b"))
  with_server(() => {
    perform_with_names([fast, slow, "c"], 15_000, falls: false)
    perform_with_names([fast, slow, "c"], 6_000, falls: true)
    capture = ask("show 1")
    expect capture.contains(" first=a,b,c\ndeparted a ")
    expect capture.lines()[1].ends_with(" tied={ties}")
  })
}
