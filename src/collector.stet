// Receives the robot's datagrams, and passes them to the recorder.
import net
import tasks
import ./recorder { Counts, Recorder }
import ./saver
import ./settings { Settings }

const max_datagram_size = 65_536
const silence_check_interval = 500ms

// What the builder sees in `status` and `modes`.
pub data Status {
  counts: Counts = Counts {},
  waiting_modes: List<Text> = [],  // one for each stride that's waiting
}

pub shared port Live = Status { snapshot, waiting_strides, publish_counts, publish_waiting }

fn Status.snapshot(self) -> Status { self }

fn Status.waiting_strides(self) -> Int { @waiting_modes.size }

fn Status.publish_counts(edit self, take counts: Counts) { @counts = counts }

fn Status.publish_waiting(edit self, take modes: List<Text>) { @waiting_modes = modes }

// Runs until it's canceled.
pub fn collect(socket: net.Socket, settings: Settings) {
  var recording = Recorder(settings), datagram = List<u8>()
  while not tasks.is_canceled() {
    datagram.clear()
    match tasks.limit_waits(
      silence_check_interval,
      () => Udp.receive(socket, edit datagram, max_datagram_size),
    ) {
      :ok(_, _) => recording.receive(datagram, Clock.monotonic())
      :refused | :timed_out | :canceled => recording.notice_silence(Clock.monotonic())
      :closed | :malformed => panic("the telemetry socket broke")
    }

    pass_on(edit recording)
  }

  recording.end_run()
  pass_on(edit recording)
}

fn pass_on(edit recording: Recorder) {
  findings = recording.take_findings()
  Live.publish_counts(recording.counts)

  // Thousands of strides can be waiting, which is too many to list after every datagram. Others
  // can only have taken their place if some taught, or the robot fell.
  if not findings.is_empty() or recording.waiting_strides() != Live.waiting_strides() {
    Live.publish_waiting(recording.waiting_modes())
  }

  for finding in take findings { saver.submit(finding) }
}
