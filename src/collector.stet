// Receives the robot's datagrams, and passes them to the recorder.
import net
import tasks
import ./recorder { Counts, Recorder }
import ./run { Settings }
import ./saver

const max_datagram_size = 65_536
const silence_check_interval = 500ms

// What the builder sees in `status`.
pub data Status { counts: Counts = Counts {}, waiting_strides: Int = 0 }

pub shared port Live = Status { snapshot, publish }

fn Status.snapshot(self) -> Status { self }

fn Status.publish(edit self, take latest: Status) { self = latest }

// Runs until it's canceled.
pub fn collect(socket: net.Socket, settings: Settings) {
  var recording = Recorder(settings), datagram = List<u8>()
  while not tasks.is_canceled() {
    datagram.clear()
    match tasks.limit_waits(
      silence_check_interval,
      () => Udp.receive(socket, edit datagram, max_datagram_size),
    ) {
      :ok(_, _) => recording.receive(datagram, Clock.monotonic())
      :refused | :timed_out | :canceled => recording.notice_silence(Clock.monotonic())
      :closed | :malformed => panic("the telemetry socket broke")
    }

    pass_on(edit recording)
  }

  recording.end_run()
  pass_on(edit recording)
}

fn pass_on(edit recording: Recorder) {
  Live.publish(Status { counts: recording.counts, waiting_strides: recording.waiting_strides() })
  for finding in recording.take_findings() { saver.submit(finding) }
}
