// Handles one of the builder's connections. Every command only reads.
import net
import server/listener
import ./collector { Live }
import ./state { database }
import ./telemetry { Refusal }

const max_line_size = 256

pub const options: listener.Options = listener.Options { idle_timeout: 10m, shutdown_timeout: 4s }

type Command = status | list | quit

fn parse_command(line: [u8]) -> Command? {
  match (try line.utf8()).words().list() {
    ["status"] => :status
    ["list"] => :list
    ["quit"] => :quit
    else => none
  }
}

pub fn handle_connection(edit connection: listener.Connection) {
  loop {
    connection.mark_idle()  // A shutdown doesn't wait for a connection that is between requests.
    line = connection.read_line(max_line_size)

    // A bad line closes the connection, since the client may be speaking some other protocol.
    command = parse_command(line) else return connection.send("error unknown command\n")
    match command {
      :status => connection.send(status_lines())
      :list => send_list(edit connection)
      :quit => return
    }

    connection.send("end\n")
  }
}

fn status_lines() -> Text {
  counts = Live.snapshot()
  var text = "captures {database.state().reports.size()}\nsamples {counts.samples}\n"
  for reason in Refusal.all {
    text.add("{reason.name} {counts.refused.get(reason) else 0}\n")
  }

  text
}

fn send_list(edit connection: listener.Connection) {
  for number in 1..=database.state().reports.size() {
    report = database.state().reports.get(number) else panic("captures are numbered without gaps")
    connection.send("capture {number} recorded={report.recorded} clock={report.fell_at}\n")
  }
}

pub fn send_goodbye(socket: net.Conn, reason: listener.EndReason) {
  match reason {
    :full => _ = Net.write(socket, "error too many connections\n")
    :too_long => _ = Net.write(socket, "error line too long\n")
    :draining | :idle | :stopped(_) | :closed | :aborted => {}
  }
}
