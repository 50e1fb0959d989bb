// Handles one of the builder's connections. Every command only reads.
import error
import net
import server/listener
import server/store
import ./backlog { Unsaved }
import ./capture { Report }
import ./collector { Live, Status }
import ./replies
import ./state { database }
import ./telemetry { Refusal }

const max_line_size = 256

pub const options: listener.Options = listener.Options { idle_timeout: 10m, shutdown_timeout: 4s }

type Command = status | modes | list | show(Int) | samples(Int) | quit
type NoSuchCapture {}

fn parse_command(line: [u8]) -> Command? {
  match (try line.utf8()).words().list() {
    ["status"] => :status
    ["modes"] => :modes
    ["list"] => :list
    ["show", number] => :show(try number.to_int())
    ["samples", number] => :samples(try number.to_int())
    ["quit"] => :quit
    else => none
  }
}

pub fn handle_connection(edit connection: listener.Connection, foot: Str) {
  loop {
    connection.mark_idle()  // A shutdown doesn't wait for a connection that is between requests.
    line = connection.read_line(max_line_size)

    // A bad line closes the connection, since the client may be speaking some other protocol.
    command = parse_command(line) else return connection.send("error unknown command\n")
    if command is :quit { return }
    reply(edit connection, command, foot) catch e {
      match e {
        NoSuchCapture(_) => connection.send("error no such capture\n")
        error.Error(failure) => {
          Log.line("couldn't read a capture: {failure}")
          connection.send("error can't read the capture\n")
        }
        listener.EndReason(reason) => fail reason
      }
    }
  }
}

fn reply(edit connection: listener.Connection, command: Command, foot: Str) {
  match command {
    :status => connection.send(status_lines(foot))
    :modes => connection.send(
      replies.mode_lines(database.state().taught_modes(foot), Live.snapshot().waiting_modes)
    )
    :list => {
      for number in 1..=database.state().reports.size() {
        connection.send(replies.heading(number, find_report(number)))
      }
    }
    :show(number) => {
      report = find_report(number)
      connection.send(replies.heading(number, report) + replies.joint_lines(report))
    }
    :samples(number) => send_samples(edit connection, number)
    :quit => {}
  }

  connection.send("end\n")
}

fn find_report(number: Int) -> Report {
  database.state().reports.get(number) else fail NoSuchCapture {}
}

fn status_lines(foot: Str) -> Text {
  Status { counts, waiting_modes } = Live.snapshot()
  var text = "captures {database.state().reports.size()}\n"
  text.add("unsaved_falls {Unsaved.waiting_falls()}\nlost_falls {Unsaved.lost_falls()}\n")
  text.add("good_strides {database.state().good_stride_count(foot)}\n")
  text.add("waiting_strides {waiting_modes.size}\n")
  text.add("samples {counts.samples}\n")
  for reason in Refusal.all {
    text.add("{reason.name} {counts.refused.get(reason) else 0}\n")
  }

  text
}

// A capture can be large, so a connection holds just one of its tracks at a time.
fn send_samples(edit connection: listener.Connection, number: Int) {
  report = find_report(number)
  var index = 0
  while store.read_state(database.state(), state => state.tracks.get((number, index)))
      is some(track) {
    connection.send(replies.sample_lines(report, track))
    index += 1
  }
}

pub fn send_goodbye(socket: net.Conn, reason: listener.EndReason) {
  match reason {
    :full => _ = Net.write(socket, "error too many connections\n")
    :too_long => _ = Net.write(socket, "error line too long\n")
    :draining | :idle | :stopped(_) | :closed | :aborted => {}
  }
}
