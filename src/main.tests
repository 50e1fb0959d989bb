// Runs the real main on a simulated network, disk and clock. Tests of the running server are in
// scenes/, by subject, and share these helpers.
import server/scenarios { checkpoint, send_sigterm, start, udp_connect_to, write_bytes }
import ./robot { Robot }

with scenarios

pub const addresses: List<Str> = ["--telemetry", "127.0.0.1:8091", "--listen", "127.0.0.1:8090"]

pub fn with_server(scenario: fn(), options: [Str] = []) {
  scenarios.run(main, settings: addresses + options, () => {
    udp_connect_to("robot", 8091)
    scenario()
  })
}

// The server keeps its options, unless it's given others.
pub fn stop_and_start(options: List<Str>? = none) {
  since = checkpoint()
  send_sigterm()
  expect since.exit_codes() == [0]
  start(if options is some(others) { (addresses + others).map(word => "{word}") } else { [] })
  udp_connect_to("robot", 8091)
}

// Sends one datagram. The server never replies to those.
pub fn transmit(datagram: [u8]) {
  expect write_bytes("robot", datagram, 10ms).bytes().is_empty()
}

pub fn transmit_all(lines: [Text]) {
  for batch in lines.chunks(200) { transmit(batch.join("\n")) }
}

pub fn walk(walker: Robot, start_ms: Int, end_ms: Int) {
  for at in start_ms..end_ms by 1_000 { transmit(walker.lines(at, at + 1_000).join("\n")) }
}

// Sends a command on a new connection, and returns the reply.
pub fn ask(command: Str, connection: Str = "builder") -> Text {
  reply = write_bytes(connection, "{command}\n", 5s).bytes().utf8_lossy()
  scenarios.close(connection)
  reply
}

// The trigger of each capture.
pub fn clocks() -> List<Int> {
  reply = ask("list")
  reply.words().filter_map(word => word.strip_prefix("clock=")?.to_int())
}

// The first capture's `first`, and then each joint's state, with the time if it departed.
pub fn verdict() -> List<Text> {
  reply = ask("show 1")
  reply.lines().filter_map(line => match line.words().list() {
    ["capture", ..] => "{line.words().last() else ""}"
    ["departed", joint, at, ..] => "{joint} {at}"
    [state, joint, ..] => "{joint} {state}"
    else => none
  })
}

test "a lead that isn't a whole number from 5 to 120 is refused" {
  lead = each("4", "121", "5.5")
  scenarios.run(main, autostart: false, () => {
    ran = scenarios.run_command("{addresses.join(" ")} --lead {lead}")
    expect ran.exit_code == 2 and ran.stderr.contains("--lead")
  })
}

test "a settling time that isn't a whole number from 0 to 5000 is refused" {
  settle = each("-1", "5001", "0.5")
  scenarios.run(main, autostart: false, () => {
    ran = scenarios.run_command("{addresses.join(" ")} --settle {settle}")
    expect ran.exit_code == 2 and ran.stderr.contains("--settle")
  })
}
