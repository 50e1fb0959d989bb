// What's saved about a fall. It's compared with the normal range once, and keeps the result, so
// later strides can't change what it says.
import ./alignment { Track }
import ./departure { Departure }
import ./normal { Normal }
import ./run { Fall }
import ./telemetry { Time }

// A joint that didn't depart. `last_compared` is none if none of its samples had a normal range.
pub data OtherJoint { joint: Text, last_compared: Time? }

pub data Report {
  recorded: Moment,  // by the server's clock
  fell_at: Time,
  good_strides: Size,
  departures: List<Departure>,
  other_joints: List<OtherJoint>,
}

pub data Capture { report: Report, tracks: List<Track> }

pub fn Capture.new(fall: Fall, learned: Normal, recorded: Moment) -> Capture {
  // The joints are in the order they went wrong.
  claim every i in 1..result.report.departures.size {
    result.report.departures[i - 1].at <= result.report.departures[i].at
  }

  tracks = alignment.align(fall, learned)
  var departures = List<Departure>(), other_joints = List<OtherJoint>()
  for track in tracks {
    :joint(joint) = track.channel else continue
    if departure.find(joint, track.readings) is some(found) {
      departures.push(found)
    } else {
      last_compared = track.readings.last_where(reading => reading.normal is not none)?.at
      other_joints.push(OtherJoint { joint, last_compared })
    }
  }

  report = Report {
    recorded,
    fell_at: fall.at,
    good_strides: learned.lengths_ms.size,
    departures: departure.in_order(departures),
    other_joints,
  }

  Capture { report, tracks }
}
