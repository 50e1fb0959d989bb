// Runs the largest robot through the built server, on real sockets: 128 channels at 1,000 samples a
// second each.
import exec
import net
import settings
import unix
import server/listener { Connection }

const joints = 126
const channels = joints + 2
const falls_at = 14_000
const ends_at = falls_at + 3_010

// The last joint goes wrong first, and the others follow 10 ms apart.
fn breaks_at(joint: Int) -> Int { falls_at - 10 * joint }

fn joint_name(joint: Int) -> Text { "joint_{joint.zero_pad(26)}" }

// In a harness, it stays upright, and sends a fall line in each millisecond that it's down.
fn datagram(at: Int, has_harness: Bool) -> Text {
  phase = at % 1_000
  var text = "{at} tilt {if at < falls_at or has_harness { 1 } else { 90 }}\n"
  if has_harness and at >= falls_at { text.add("{at} fall\n") }
  text.add("{at} foot left {if phase < 600 { "down" } else { "up" }}\n")
  for joint in 0..joints {
    angle = (phase - 500).abs() / 10 + if at < breaks_at(joint) { 0 } else { 20 }
    text.add("{at} joint {joint_name(joint)} {angle}\n")
  }

  text
}

// These are 10 ms apart, and six of them make a stride.
fn scurrying_datagram(index: Int) -> Text {
  at = index * 10
  var text = "{at} tilt 1\n{at} foot left {if index % 6 == 0 { "down" } else { "up" }}\n"
  for joint in 0..joints { text.add("{at} joint {joint_name(joint)} {index % 6}\n") }

  text
}

fn gait_name(gait: Int) -> Text { "gait_{gait.zero_pad(27)}" }

// The same pace with the largest angles, and a new gait every 5 seconds. Its line takes no place.
fn changing_datagram(index: Int) -> Text {
  at = index * 10
  var text = "{at} tilt 1\n{at} foot left {if index % 6 == 0 { "down" } else { "up" }}\n"
  for joint in 0..joints {
    text.add("{at} joint {joint_name(joint)} {index % 6 - 1_000_000}\n")
  }

  text + "{at} mode {gait_name(at / 5_000)}\n"
}

// Strides take 100 ms, and the foot is only sent ten times in each. With every joint out of range,
// each stride of the capture is fitted a second time.
fn sprinting_datagram(at: Int, falls: Bool) -> Text {
  var text = "{at} tilt 2\n"
  if at % 10 == 0 {
    text.add("{at} foot left {if at % 100 < 40 { "down" } else { "up" }}\n")
  }

  if falls and at == 5_500 { text.add("{at} fall\n") }
  slip = if falls and at >= 500 { 20.0 } else { 0.0 }
  for joint in 0..joints {
    angle = 25.0 * (6.2832 * F64(at) / 100.0 + F64(joint)).sin() + slip
    text.add("{at} joint {joint_name(joint)} {angle.to_fixed(2)}\n")
  }

  text
}

// Calls `on_line` with each line of the reply.
fn ask(edit builder: Connection, command: Str, on_line: fn(Str)) {
  builder.send("{command}\n")
  loop {
    line = builder.read_line(8_192).utf8_lossy()
    if line == "end" { return }
    if line.starts_with("error") { panic("the server refused a command") }
    on_line(line)
  }
}

fn wait_for_status(edit builder: Connection, expected: Str) {
  deadline = Clock.monotonic() + 30s
  var is_found = false
  while not is_found {
    if Clock.monotonic() > deadline { panic("the status never showed what was expected") }
    ask(edit builder, "status", line => {
      if line == expected { is_found = true }
    })
  }
}

// Waiting for each batch to be counted means that none is dropped, however slow the machine is.
fn stream(robot: net.Socket, edit builder: Connection, count: Int, make: fn(Int) -> Text) {
  var sent = 0
  for start in 0..count by 10 {
    for index in start..min(start + 10, count) {
      text = make(index)
      sent += text.count("\n")
      if Udp.write(robot, text) is not :sent { panic("a datagram wasn't sent") }
    }

    wait_for_status(edit builder, "samples {sent}")
  }
}

fn check_capture(edit builder: Connection, number: Int, fall_lines: Int) {
  var lines = List<Text>(), samples = 0
  ask(edit builder, "show {number}", line => lines.push(line))
  if lines.size != 1 + joints { panic("the capture doesn't list every joint") }
  for joint in 0..joints {
    line = lines[joints - joint]
    expected = "departed {joint_name(joint)} at={breaks_at(joint) - falls_at} interval=1 "
    if not line.starts_with(expected) or line.contains("tied") { panic("a departure is wrong") }
  }

  ask(edit builder, "samples {number}", _ => { samples += 1 })
  if samples != 7_001 * channels + fall_lines { panic("the capture doesn't have every sample") }
}

// Starts the server on the same data each time, and stops it after the scene.
fn with_server(scene: fn(net.Socket, edit Connection) fails listener.EndReason) {
  program = Env.get("PROGRAM") else panic("PROGRAM isn't set")
  port = settings.port("PORT") else panic("PORT isn't set")
  address = "127.0.0.1:{port}"
  command =
    exec.any_program(program, ["--telemetry", address, "--listen", address, "--lead", "120"])
  :started(server) = exec.start(command, exec.Start { output: :pipe, error: :inherit })
    else panic("the server didn't start")
  if Exec.stream(server, :output)?.next() is none { panic("the server didn't start") }

  :ok(robot) = Udp.connect("127.0.0.1", port) else panic("there's no socket for the robot")
  socket = net.connect("127.0.0.1", port)
  var builder = listener.wrap_outgoing(socket.id(), 30s)
  scene(robot, edit builder)

  // On Windows, :term is a kill.
  stopped = exec.stop(server, :term, 10s)
  if stopped is not :exited(0) and Process.system() is not :windows {
    panic("the server didn't stop cleanly")
  }
}

fn main() {
  with_server((robot, builder) => {
    stream(robot, edit builder, ends_at, at => datagram(at, has_harness: false))
    wait_for_status(edit builder, "captures 1")
    check_capture(edit builder, 1, fall_lines: 0)
  })

  with_server((robot, builder) => {
    stream(robot, edit builder, ends_at, at => datagram(at, has_harness: true))
    wait_for_status(edit builder, "captures 2")
    check_capture(edit builder, 2, fall_lines: 2_001)
  })

  // A shutdown has time for all the strides that the longest lead holds back.
  with_server((robot, builder) => {
    stream(robot, edit builder, 13_000, scurrying_datagram)
    wait_for_status(edit builder, "waiting_strides 1917")  // They end from 9 to 123.96 seconds.
  })

  with_server((_, builder) => wait_for_status(edit builder, "good_strides 50"))

  // It has time even if they're the most that every mode can keep.
  with_server((robot, builder) => stream(robot, edit builder, 9_000, changing_datagram))
  with_server((_, builder) => {
    var lines = List<Text>()
    ask(edit builder, "modes", line => lines.push(line))
    expected = List.filled_by(16, i => "mode {gait_name(i + 1)} good_strides=50 waiting_strides=0")
    if lines != expected { panic("the latest 16 modes don't have their strides") }
  })

  // It also has time for a fall that takes much fitting.
  with_server((robot, builder) => {
    stream(robot, edit builder, 10_201, at => sprinting_datagram(at, falls: false))
  })

  with_server((robot, builder) => {
    stream(robot, edit builder, 7_501, at => sprinting_datagram(at, falls: true))
  })

  with_server((_, builder) => wait_for_status(edit builder, "captures 3"))
}
