// Lines a fall's samples up with the normal stride, to give each the range that it should be in.
//
// A stride can't just be stretched between its touchdowns here. The last one never ends, and one
// that a stumble cuts short would look wrong from its very start, in every joint. So each is
// matched at whichever likely pace fits its joints best.
import ./gait { max_stride_ms }
import ./history { Trace }
import ./normal { Band, Normal }
import ./run { Fall }
import ./stride { steps }
import ./telemetry { Angle, Channel, Time }

// A sample that's over five degrees out counts as no worse than that, so that a broken joint can't
// pull the pace away from the healthy ones.
const max_misfit = 500

// `normal` is none if there's nothing to compare the sample with.
pub data Reading { at: Time, value: Angle, normal: Band? }
pub data Track { channel: Channel, readings: List<Reading> }

pub spec fn is_in_order(readings: [Reading]) -> Bool {
  every j in 0..readings.size {
    every i in 0..j { readings[i].at < readings[j].at }
  }
}

// The track has the trace's samples, unchanged, and any range beside one is that joint's own.
pub spec fn Track.is_made_from(self, trace: Trace, learned: Normal) -> Bool {
  @channel == trace.channel
    and @readings.size == trace.points.size
    and every i, reading in @readings {
      reading.at == trace.points[i].at
        and reading.value == trace.points[i].value
        and if reading.normal is some(band) {
          @channel is :joint(name) and learned.bands.get(name) is some(bands) and bands.has(band)
        }
    }
}

// Strides of this length, one after another.
data Rhythm { start: Time, length: Int } where length > 0

fn Rhythm.step(self, at: Time) -> Int { (at - @start) % @length * steps / @length }

// The samples from `start`, and before `end`, follow one rhythm.
data Segment { start: Time, end: Int, rhythm: Rhythm }

pub fn align(fall: Fall, learned: Normal) -> List<Track> {
  claim result.size == fall.traces.size
  claim every i, track in result {
    track.is_made_from(fall.traces[i], learned) and is_in_order(track.readings)
  }

  segments = find_segments(fall, learned)
  fall.traces.map(trace => {
    bands = learned.bands_for(trace.channel)
    readings = trace.points.map(point => Reading {
      at: point.at,
      value: point.value,
      normal: if bands is some(known) { band_at(point.at, segments, known) } else { none },
    })

    Track { channel: trace.channel, readings }
  })
}

fn band_at(at: Time, segments: [Segment], bands: [Band]) -> Band? {
  segment = try segments.first_where(each => each.start <= at < each.end)
  bands[segment.rhythm.step(at)]
}

fn find_segments(fall: Fall, learned: Normal) -> List<Segment> {
  var segments = List<Segment>()
  for index, start in fall.touchdowns {
    if is_pause(fall.touchdowns[index..], fall.at, learned) { continue }

    // The likely paces are the stride's own, the one before it, and those of the good strides.
    var lengths = List<Int>(), end = start + max_stride_ms
    if fall.touchdowns.get(index + 1) is some(next) {
      lengths.push(next - start)
      end = min(end, next)
    }

    if fall.touchdowns.get(index - 1) is some(previous) { lengths.push_unique(start - previous) }
    for length in learned.lengths_ms { lengths.push_unique(length) }

    // If the foot only scuffed the ground, the last rhythm carries on.
    var rhythms = lengths.map(length => Rhythm { start, length })
    if segments.last() is some(last) { rhythms.push(last.rhythm) }

    candidates = rhythms.map(rhythm => Segment { start, end, rhythm })
    if candidates.min_by(each => misfit(each, fall, learned)) is some(best) { segments.push(best) }
  }

  segments
}

// Whether the robot stood after the first of these touchdowns, and then walked on before it fell.
// Standing still isn't going wrong, but never getting back into stride may be.
fn is_pause(touchdowns: [Time], fell_at: Time, learned: Normal) -> Bool {
  [start, next, ..] = touchdowns else return false
  if learned.lengths_ms.any(usual => next - start <= usual * 3 / 2) { return false }

  for index in 2..touchdowns.size {
    length = touchdowns[index] - touchdowns[index - 1]
    is_usual = learned.lengths_ms.any(usual => gait.is_steady(length, usual))
    if is_usual and touchdowns[index] < fell_at { return true }
  }

  false
}

// How far the joints are from the middle of their ranges. Each counts by its average, so that one
// which is sampled faster can't outvote the others.
fn misfit(segment: Segment, fall: Fall, learned: Normal) -> F64 {
  var total = 0.0
  for trace in fall.traces {
    bands = learned.bands_for(trace.channel) else continue
    points = history.between(trace.points, segment.start, segment.end)
    if points.is_empty() { continue }
    distance = points.sum(point => {
      band = bands[segment.rhythm.step(point.at)]
      min((point.value - (band.low + band.high) / 2).abs(), max_misfit)
    })

    total += F64(distance) / F64(points.size)
  }

  total
}
