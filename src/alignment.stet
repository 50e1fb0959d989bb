// Lines a fall's samples up with the normal stride, to give each the range that it should be in.
import ./fall { Fall }
import ./fit { Fitter, HeardStride }
import ./gait
import ./history { Trace }
import ./modes { Stint, Timeline }
import ./normal { Band, Normal, Normals }
import ./rhythm { Rhythm, Segment }
import ./telemetry { Angle, Channel, Time }

// `normal` is none if there's nothing to compare the sample with.
pub data Reading { at: Time, value: Angle, normal: Band? }
pub data Track { channel: Channel, readings: List<Reading> }

pub spec fn is_in_order(readings: [Reading]) -> Bool {
  every j in 0..readings.size {
    every i in 0..j { readings[i].at < readings[j].at }
  }
}

// The track has the trace's samples, unchanged, and any range beside one is that joint's own, in
// the mode that the robot had settled into by then.
pub spec fn Track.is_made_from(self, trace: Trace, timeline: Timeline, learned: Normals) -> Bool {
  @channel == trace.channel
    and @readings.size == trace.points.size
    and every i, reading in @readings {
      reading.at == trace.points[i].at
        and reading.value == trace.points[i].value
        and if reading.normal is some(band) {
          any stint in timeline.stints {
            stint.settled_at <= reading.at < stint.end
              and @channel is :joint(name)
              and learned.get(stint.mode) is some(own)
              and own.bands.get(name) is some(bands)
              and bands.has(band)
          }
        }
    }
}

pub fn align(fall: Fall, learned: Normals) -> List<Track> {
  claim result.size == fall.traces.size
  claim every i, track in result {
    track.is_made_from(fall.traces[i], fall.timeline, learned) and is_in_order(track.readings)
  }

  segments = fall.timeline.stints.map(stint => find_segments(stint, fall, learned))
  fall.traces.map(trace => {
    readings = trace.points.map(point => Reading {
      at: point.at,
      value: point.value,
      normal: band_at(point.at, trace.channel, fall.timeline, segments, learned),
    })

    Track { channel: trace.channel, readings }
  })
}

// Each of the timeline's stints has its own segments.
fn band_at(
  at: Time,
  channel: Channel,
  timeline: Timeline,
  segments: [List<Segment>],
  learned: Normals,
) -> Band? {
  index = try timeline.find(at)
  stint = timeline.stints[index]
  if at < stint.settled_at { return none }

  bands = try (try learned.get(stint.mode)).bands_for(channel)
  segment = try segments[index].first_where(each => each.start <= at < each.end)
  bands[segment.rhythm.step(at)]
}

fn find_segments(stint: Stint, fall: Fall, normals: Normals) -> List<Segment> {
  learned = normals.get(stint.mode) else return []
  if learned.lengths_ms.is_empty() or stint.settled_at >= stint.end { return [] }
  if stint.mode == modes.standing { return [standing_segment(stint)] }

  fitter = Fitter(fall, stint, learned)
  var segments = List<Segment>()
  for index, touchdown in fall.touchdowns {
    if touchdown < stint.start or touchdown >= stint.end { continue }

    strides = fitter.fit(heard_stride(fall.touchdowns, index, stint), segments.last()?.rhythm)
    is_pause = looks_like_pause(fall.touchdowns[index..], fall, normals)
      and not fitter.shows_walking(strides)
    if not is_pause { segments.append(strides) }
  }

  segments
}

// A standing joint has the same range at every step, so there's no pace to find.
fn standing_segment(stint: Stint) -> Segment {
  rhythm = Rhythm { start: stint.start, length: modes.second_ms }
  Segment { start: stint.start, end: stint.end, rhythm }
}

// The stride from the touchdown at this index. Touchdowns outside its stint give it no length.
fn heard_stride(touchdowns: [Time], index: Int, stint: Stint) -> HeardStride {
  start = touchdowns[index]
  var heard = HeardStride { start }
  if touchdowns.get(index + 1) is some(next) and next <= stint.end { heard.length = next - start }
  if touchdowns.get(index - 1) is some(previous) and previous >= stint.start {
    heard.previous_length = start - previous
  }

  heard
}

// Whether, by its foot, the robot stood after the first of these touchdowns, and then walked on
// before it fell. Standing still isn't going wrong, but never getting back into stride may be.
fn looks_like_pause(touchdowns: [Time], fall: Fall, normals: Normals) -> Bool {
  [start, next, ..] = touchdowns else return false
  learned = gait_between(start, next, fall.timeline, normals) else return false
  if learned.lengths_ms.any(usual => next - start <= usual * 3 / 2) { return false }

  for index in 2..touchdowns.size {
    length = touchdowns[index] - touchdowns[index - 1]
    later =
      gait_between(touchdowns[index - 1], touchdowns[index], fall.timeline, normals) else continue
    is_usual = later.lengths_ms.any(usual => gait.is_steady(length, usual))
    if is_usual and touchdowns[index] < fall.at { return true }
  }

  false
}

// What's normal for a stride between these touchdowns, if it's of a gait and has no change in it.
fn gait_between(start: Time, end: Time, timeline: Timeline, normals: Normals) -> read Normal? {
  stint = try timeline.stint_at(start)
  if stint.mode == modes.standing or end > stint.end { return none }
  normals.get(stint.mode)
}
