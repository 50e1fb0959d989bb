// These tests run the real main on a simulated network, disk and clock.
import server/scenarios { checkpoint, send_sigterm, udp_connect_to, write_bytes }

with scenarios

fn with_server(scenario: fn()) {
  scenarios.run(
    main,
    settings: ["--telemetry", "127.0.0.1:8091", "--listen", "127.0.0.1:8090"],
    () => {
      udp_connect_to("robot", 8091)
      scenario()
    },
  )
}

// Sends one datagram. The server never replies to those.
fn transmit(datagram: [u8]) {
  expect write_bytes("robot", datagram, 10ms).bytes().is_empty()
}

// Sends a command on a new connection, and returns the reply.
fn ask(command: Str, connection: Str = "builder") -> Text {
  reply = write_bytes(connection, "{command}\n", 5s).bytes().utf8_lossy()
  scenarios.close(connection)
  reply
}

test "a new server has no captures" {
  with_server(() => { expect ask("list") == "end\n" })
}

test "quit, or a line that isn't a command, closes the connection" {
  with_server(() => {
    for (line, expected) in [
      ("quit", ""),
      ("dance", "error unknown command\n"),
      ("x".repeat(300), "error line too long\n"),
    ] {
      reply = write_bytes(line, "{line}\nlist\n", 1s)
      expect reply.bytes() == expected and reply.is_closed()
    }
  })
}

test "a shutdown doesn't wait for an idle client" {
  with_server(() => {
    expect write_bytes("idle", "list\n", 1s).bytes() == "end\n"
    since = checkpoint()
    send_sigterm()
    expect since.exit_codes() == [0] and checkpoint().at - since.at < 1000
  })
}

test "a bad line is counted, and doesn't spoil the rest of its datagram" {
  with_server(() => {
    transmit("1 tilt 0\nnonsense\n\n2 joint knee 5\r\n")
    transmit([0xff, 0, 0xfe])
    expect ask("status").contains("samples 2\nmalformed 2\n")
  })
}
