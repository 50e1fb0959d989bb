// Receives the robot's datagrams, and keeps the counts that the builder sees in `status`.
import net
import ./telemetry { Refusal }

const max_datagram_size = 65_536

pub data Status { samples: Int = 0, refused: Map<Refusal, Int> = Map() }

pub shared port Live = Status { snapshot, publish }

fn Status.snapshot(self) -> Status { self }

fn Status.publish(edit self, take latest: Status) { self = latest }

// Runs until it's canceled, or the socket fails.
pub fn run(socket: net.Socket) {
  var status = Status {}, datagram = List<u8>()
  loop {
    datagram.clear()
    match Udp.receive(socket, edit datagram, max_datagram_size) {
      :ok(_, _) | :refused | :timed_out => {}
      :closed | :canceled | :malformed => return
    }

    for line in datagram.split('\n') {
      if line.trim().is_empty() { continue }
      if telemetry.parse_sample(line) is none {
        status.refused.increment(:malformed)
      } else {
        status.samples += 1
      }
    }

    Live.publish(status)
  }
}
