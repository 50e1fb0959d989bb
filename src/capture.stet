// What's saved about a fall.
import ./history { Trace }
import ./run { Fall }
import ./telemetry { Time }

pub data Report {
  recorded: Moment,  // by the server's clock
  fell_at: Time,
}

pub data Capture { report: Report, tracks: List<Trace> }

pub fn Capture.new(fall: Fall, recorded: Moment) -> Capture {
  Capture { report: Report { recorded, fell_at: fall.at }, tracks: fall.traces }
}
