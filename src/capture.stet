// What's saved about a fall. It's compared with the normal range once, and keeps the result, so
// later strides can't change what it says.
import ./alignment { Reading, Track }
import ./departure { Departure }
import ./fall { Fall }
import ./modes
import ./normal { Normals }
import ./telemetry { Sample, Time }

// A joint that didn't depart. `last_compared` is none if none of its samples had a normal range.
pub data OtherJoint { joint: Text, last_compared: Time? }

pub data Report {
  recorded: Moment,  // by the server's clock
  fell_at: Time,
  mode: Text? = none,  // the mode then, if the run had named one
  good_strides: Size,  // how many that mode had
  departures: List<Departure>,
  other_joints: List<OtherJoint>,
}

// The tracks are in the order that `samples` prints them.
pub data Capture { report: Report, tracks: List<Track> }

spec fn times_listed(name: Text, departures: [Departure], others: [OtherJoint]) -> Int {
  departures.count(departed => departed.joint == name) + others.count(other => other.joint == name)
}

spec fn has_joint(tracks: [Track], name: Text) -> Bool {
  any track in tracks { track.channel is :joint(joint) and joint == name }
}

// The joint has a sample from `start`, and before `end`.
spec fn was_heard(tracks: [Track], name: Text, start: Int, end: Int) -> Bool {
  any track in tracks {
    track.channel is :joint(joint)
      and joint == name
      and any reading in track.readings { start <= reading.at < end }
  }
}

spec fn was_in_range(tracks: [Track], name: Text, at: Int) -> Bool {
  any track in tracks {
    track.channel is :joint(joint) and joint == name and any reading in track.readings {
      reading.at == at and reading.normal is some(band) and band.low <= reading.value <= band.high
    }
  }
}

// The joint never stayed out of its range, and `last_compared` is the last time that it had one.
spec fn OtherJoint.describes(self, readings: [Reading]) -> Bool {
  departure.never_stays_out(readings) and match @last_compared {
    some(at) => (any reading in readings { reading.at == at and reading.normal is not none })
      and every reading in readings { reading.at <= at or reading.normal is none }
    none => every reading in readings { reading.normal is none }
  }
}

pub fn Capture.new(fall: Fall, learned: Normals, recorded: Moment) -> Capture {
  // It keeps each of the fall's traces once, and any other track is of mode lines.
  claim result.report.fell_at == fall.at
  claim result.tracks.count(track => track.channel is not :mode(_))
    == fall.traces.count(trace => trace.channel is not :mode(_))
  claim every trace in fall.traces {
    any track in result.tracks { track.is_made_from(trace, fall.timeline, learned) }
  }

  claim every track in result.tracks {
    track.channel is :mode(_)
      or any trace in fall.traces { track.is_made_from(trace, fall.timeline, learned) }
  }

  // Each joint that has samples is listed once, and nothing else is.
  claim every name: Text {
    times_listed(name, result.report.departures, result.report.other_joints)
      == if has_joint(result.tracks, name) { 1 } else { 0 }
  }

  // It's listed as departed exactly when, and from when, it stayed out of its range.
  claim every departed in result.report.departures {
    any track in result.tracks {
      track.channel == :joint(departed.joint) and departed.is_first_in(track.readings)
    }
  }

  claim every other in result.report.other_joints {
    any track in result.tracks {
      track.channel == :joint(other.joint) and other.describes(track.readings)
    }
  }

  // A joint that's called normal through some time was in its range then.
  claim every other in result.report.other_joints {
    if other.last_compared is some(at) { was_in_range(result.tracks, other.joint, at) }
  }

  // The joints are in the order they went wrong.
  claim every i in 1..result.report.departures.size {
    result.report.departures[i - 1].at <= result.report.departures[i].at
  }

  // One is only put behind another, with no tie, if it was heard from between their departures.
  claim every earlier in result.report.departures {
    every later in result.report.departures {
      if earlier.at < later.at and later.at - earlier.at >= later.interval_ms {
        was_heard(result.tracks, later.joint, earlier.at, later.at)
      }
    }
  }

  tracks = alignment.align(fall, learned)
  began = earliest(tracks, fall.at)
  var departures = List<Departure>(), other_joints = List<OtherJoint>()
  for index, track in tracks {
    // A channel has just one track, so no joint is reached twice.
    invariant every name: Text {
      times_listed(name, departures, other_joints)
        == if has_joint(tracks[..index], name) { 1 } else { 0 }
    }

    invariant every departed in departures {
      began <= departed.at
        and (departed.at - departed.interval_ms < began
          or was_heard(tracks, departed.joint, departed.at - departed.interval_ms, departed.at))
    }

    :joint(joint) = track.channel else continue
    if departure.find(joint, track.readings, began) is some(found) {
      departures.push(Departure { ..found, mode: fall.timeline.named_at(found.at) })
    } else {
      last_compared = track.readings.last_where(reading => reading.normal is not none)?.at
      other_joints.push(OtherJoint { joint, last_compared })
    }
  }

  // These carry over to the tracks once they're put in order.
  prove every departed in departures {
    any track in tracks {
      track.channel == :joint(departed.joint) and departed.is_first_in(track.readings)
    }
  }

  prove every other in other_joints {
    any track in tracks {
      track.channel == :joint(other.joint) and other.describes(track.readings)
    }
  }

  prove every other in other_joints {
    if other.last_compared is some(at) { was_in_range(tracks, other.joint, at) }
  }

  mode = fall.timeline.named_at(fall.at)
  good_strides: Size = learned.get(mode else modes.walking)?.lengths_ms.size else 0
  report = Report {
    recorded,
    fell_at: fall.at,
    mode,
    good_strides,
    departures: departure.in_order(departures),
    other_joints,
  }

  printed = in_printing_order(tracks, mode_tracks(fall.mode_lines))
  prove every departed in departures {
    departed.at - departed.interval_ms < began
      or was_heard(printed, departed.joint, departed.at - departed.interval_ms, departed.at)
  }

  Capture { report, tracks: printed }
}

// The sensors keep their order, and are followed by the mode lines and then the fall lines.
fn in_printing_order(take traced: List<Track>, take named: List<Track>) -> List<Track> {
  claim is_permutation(result, old traced + old named)
  claim every track in old traced { result.has(track) }

  var tracks = traced + named
  tracks.sort_by(track => match track.channel {
    :joint(_) | :tilt | :foot(_) => 0
    :mode(_) => 1
    :fall => 2
  })

  tracks
}

// A new track begins whenever the name changes, so the lines stay in order of time.
fn mode_tracks(lines: [Sample]) -> List<Track> {
  lines.chunks_by(line => line.channel).map(alike => Track {
    channel: alike[0].channel,
    readings: alike.map(line => Reading {
      at: line.point.at,
      value: line.point.value,
      normal: none,
    }),
  })
}

// When a capture's first sample was taken.
fn earliest(tracks: [Track], trigger: Time) -> Time {
  proved require every track in tracks { alignment.is_in_order(track.readings) }
  claim every track in tracks {
    every reading in track.readings { result <= reading.at }
  }

  var at = trigger
  for track in tracks {
    if track.readings.first() is some(first) { at = min(at, first.at) }
  }

  at
}
