// Lines a fall's samples up with the normal stride, to give each the range that it should be in.
//
// A stride can't just be stretched between its touchdowns here. The last one never ends, and one
// that a stumble cuts short would look wrong from its very start, in every joint. So each is
// matched at whichever likely pace fits its joints best.
import ./gait { max_stride_ms }
import ./history { Trace }
import ./modes { Stint, Timeline }
import ./normal { Band, Normal, Normals }
import ./run { Fall }
import ./stride { steps }
import ./telemetry { Angle, Channel, Time }

// A sample that's over five degrees out counts as no worse than that, so that a broken joint can't
// pull the pace away from the healthy ones.
const max_misfit = 500

// There are hundreds of rhythms to try, and this many of a joint's samples are enough to choose.
const max_fitted_samples = 40

// `normal` is none if there's nothing to compare the sample with.
pub data Reading { at: Time, value: Angle, normal: Band? }
pub data Track { channel: Channel, readings: List<Reading> }

pub spec fn is_in_order(readings: [Reading]) -> Bool {
  every j in 0..readings.size {
    every i in 0..j { readings[i].at < readings[j].at }
  }
}

// The track has the trace's samples, unchanged, and any range beside one is that joint's own, in
// the mode that the robot had settled into by then.
pub spec fn Track.is_made_from(self, trace: Trace, timeline: Timeline, learned: Normals) -> Bool {
  @channel == trace.channel
    and @readings.size == trace.points.size
    and every i, reading in @readings {
      reading.at == trace.points[i].at
        and reading.value == trace.points[i].value
        and if reading.normal is some(band) {
          any stint in timeline.stints {
            stint.settled_at <= reading.at < stint.end
              and @channel is :joint(name)
              and learned.get(stint.mode) is some(own)
              and own.bands.get(name) is some(bands)
              and bands.has(band)
          }
        }
    }
}

// Strides of this length, one after another.
data Rhythm { start: Int, length: Int } where length > 0

fn Rhythm.step(self, at: Time) -> Int { (at - @start).floor_mod(@length) * steps / @length }

// The middle of a step's range is the angle halfway through that step, so this goes between two.
fn Rhythm.usual_angle(self, at: Time, bands: [Band]) -> Int {
  scaled_time = (at - @start).floor_mod(@length) * steps - @length / 2
  step = (scaled_time / @length).clamp(0, steps - 2)
  (before, after) = (bands[step].middle(), bands[step + 1].middle())
  before + (after - before) * (scaled_time - step * @length) / @length
}

// When the first of its strides after this time begins.
fn Rhythm.next_start(self, at: Int) -> Int { at + @length - (at - @start).floor_mod(@length) }

// Itself, and then those whose first stride has either end moved by a step, or both.
fn Rhythm.neighbors(self, step: Int) -> List<Rhythm> {
  moves = [0, -step, step]
  moves.flat_map(first => moves.map(last => Rhythm {
    start: @start + first,
    length: @length - first + last,
  }))
}

// The samples from `start`, and before `end`, follow one rhythm.
data Segment { start: Int, end: Int, rhythm: Rhythm }

pub fn align(fall: Fall, learned: Normals) -> List<Track> {
  claim result.size == fall.traces.size
  claim every i, track in result {
    track.is_made_from(fall.traces[i], fall.timeline, learned) and is_in_order(track.readings)
  }

  segments = fall.timeline.stints.map(stint => find_segments(stint, fall, learned))
  fall.traces.map(trace => {
    readings = trace.points.map(point => Reading {
      at: point.at,
      value: point.value,
      normal: band_at(point.at, trace.channel, fall.timeline, segments, learned),
    })

    Track { channel: trace.channel, readings }
  })
}

// Each of the timeline's stints has its own segments.
fn band_at(
  at: Time,
  channel: Channel,
  timeline: Timeline,
  segments: [List<Segment>],
  learned: Normals,
) -> Band? {
  index = try timeline.find(at)
  stint = timeline.stints[index]
  if at < stint.settled_at { return none }

  bands = try (try learned.get(stint.mode)).bands_for(channel)
  segment = try segments[index].first_where(each => each.start <= at < each.end)
  bands[segment.rhythm.step(at)]
}

fn find_segments(stint: Stint, fall: Fall, normals: Normals) -> List<Segment> {
  learned = normals.get(stint.mode) else return []
  if learned.lengths_ms.is_empty() or stint.settled_at >= stint.end { return [] }

  // A standing joint has the same range at every step, so there's no pace to find.
  if stint.mode == modes.standing {
    rhythm = Rhythm { start: stint.start, length: modes.second_ms }
    return [Segment { start: stint.start, end: stint.end, rhythm }]
  }

  // Only the samples that are compared with this gait have a say in its pace.
  traces = fall.traces.map(trace => trace.during(stint.settled_at, stint.end))
  foot_interval_ms = max(fall.foot_interval_ms, learned.foot_interval_ms)
  var segments = List<Segment>()
  for index, start in fall.touchdowns {
    if start < stint.start or start >= stint.end { continue }

    // The likely paces are the stride's own, the one before it, and those of the good strides.
    var lengths = List<Int>(), end = start + max_stride_ms
    if fall.touchdowns.get(index + 1) is some(next) and next <= stint.end {
      lengths.push(next - start)
      end = min(end, next)
    }

    if fall.touchdowns.get(index - 1) is some(previous) and previous >= stint.start {
      lengths.push_unique(start - previous)
    }

    for length in learned.lengths_ms { lengths.push_unique(length) }

    before = segments.last()?.rhythm
    whole = fit(start, end, lengths, before, traces, learned)
    var strides = divide(whole, stint.end, before, traces, learned)
    astray = time_astray(strides, end, traces, learned)
    if astray > 0 and foot_interval_ms > 0 {
      heard = Rhythm { start, length: lengths[0] }
      allowed = allow_for_foot(whole, heard, foot_interval_ms, traces, learned)
      moved = divide(allowed, stint.end, before, traces, learned)

      // A joint that lags can fit a move as well as the sound ones fit none, so it has to help.
      if time_astray(moved, end, traces, learned) < astray { strides = moved }
    }

    if not looks_like_pause(fall.touchdowns[index..], fall, normals)
        or shows_walking(strides, traces, learned) {
      segments.append(strides)
    }
  }

  segments
}

// Finds the best rhythm for this time, at one of these paces.
fn fit(
  start: Int,
  end: Int,
  lengths: [Int],
  before: Rhythm?,
  traces: [Trace],
  learned: Normal,
) -> Segment {
  var rhythms = lengths.map(length => Rhythm { start, length }), other_starts: List<Int> = [end]
  if before is some(last) {
    rhythms.push(last)  // If the foot only scuffed the ground, the last rhythm carries on.
    other_starts.push(last.next_start(start - last.length / 2))
  }

  plain = best_of(rhythms, start, end, traces, learned)

  // The foot may have landed before it was heard to, so try counting back from the stride's end,
  // and from when it was due. Broken joints can fit those by chance, so a sound one has to agree.
  shifted = other_starts.flat_map(other => lengths.map(length => Rhythm { start: other, length }))
  best = best_of([plain.rhythm] + shifted, start, end, traces, learned)
  if shows_walking([best], traces, learned) { best } else { plain }
}

fn best_of(rhythms: [Rhythm], start: Int, end: Int, traces: [Trace], learned: Normal) -> Segment {
  candidates = rhythms.map(rhythm => Segment { start, end, rhythm })
  candidates.min_by(each => misfit(each, traces, learned)) else panic("a good stride gives a pace")
}

// If a touchdown was lost or heard late, a segment has several strides, each at a pace of its own.
// Returns those that begin before `until`.
fn divide(
  whole: Segment,
  until: Int,
  before: Rhythm?,
  traces: [Trace],
  learned: Normal,
) -> List<Segment> {
  usual = learned.lengths_ms.sorted()[learned.lengths_ms.size / 2]
  var strides = List<Segment>(), start = whole.start
  while start < min(whole.end, until) {
    end = min(start + usual, whole.end)
    own = fit(start, end, learned.lengths_ms, strides.last()?.rhythm else before, traces, learned)
    rhythm = best_of([whole.rhythm, own.rhythm], start, end, traces, learned).rhythm
    next = min(rhythm.next_start(start + usual / 2), whole.end)
    strides.push(Segment { start, end: next, rhythm })
    start = next
  }

  strides
}

// The foot may have landed up to an interval before it was heard to, in this stride or in those
// that taught. So this tries moving the ends of the stride as it was heard, and as it was fitted.
fn allow_for_foot(
  fitted: Segment,
  heard: Rhythm,
  foot_interval_ms: Int,
  traces: [Trace],
  learned: Normal,
) -> Segment {
  length = fitted.rhythm.length
  var origins: List<Rhythm> = [heard]
  origins.push_unique(Rhythm { start: fitted.rhythm.next_start(fitted.start - length / 2), length })
  rhythms = origins.map(
    rhythm => move_ends(Segment { ..fitted, rhythm }, foot_interval_ms, traces, learned)
  )
  best_of([fitted.rhythm] + rhythms, fitted.start, fitted.end, traces, learned)
}

// Moves each end of the rhythm's first stride by up to `max_ms`, and a tenth of the stride. Trying
// every pair of moves is too slow for a large robot, so this closes in on the best.
fn move_ends(segment: Segment, max_ms: Int, traces: [Trace], learned: Normal) -> Rhythm {
  Rhythm { start, length } = segment.rhythm
  reach = min(max_ms, length / 10)
  var best = segment.rhythm, step = reach
  while step > length / steps / 2 {
    rhythms = best.neighbors(step).filter(each => {
      (each.start - start).abs() <= reach
        and (each.start + each.length - start - length).abs() <= reach
    })

    closer = best_of(rhythms, segment.start, segment.end, traces, learned).rhythm
    if closer == best { step /= 2 }
    best = closer
  }

  best
}

// How long before `end` each joint is first out of its range in these strides, added up.
fn time_astray(strides: [Segment], end: Int, traces: [Trace], learned: Normal) -> Int {
  traces.sum(trace => end - (first_out_of_range(trace, strides, learned) else end))
}

fn first_out_of_range(trace: Trace, strides: [Segment], learned: Normal) -> Int? {
  bands = try learned.bands_for(trace.channel)
  for segment in strides {
    for point in history.between(trace.points, segment.start, segment.end) {
      if not bands[segment.rhythm.step(point.at)].has(point.value) { return point.at }
    }
  }

  none
}

fn shows_walking(strides: [Segment], traces: [Trace], learned: Normal) -> Bool {
  traces.any(trace => keeps_striding(trace, strides, learned))
}

// Whether a joint stayed in its range through these strides, as it couldn't have by holding still.
fn keeps_striding(trace: Trace, strides: [Segment], learned: Normal) -> Bool {
  bands = learned.bands_for(trace.channel) else return false
  var common = Band { low: Int.min_value(), high: Int.max_value() }
  for segment in strides {
    for point in history.between(trace.points, segment.start, segment.end) {
      band = bands[segment.rhythm.step(point.at)]
      if not band.has(point.value) { return false }
      common = Band { low: max(common.low, band.low), high: min(common.high, band.high) }
    }
  }

  common.low > common.high
}

// Whether, by its foot, the robot stood after the first of these touchdowns, and then walked on
// before it fell. Standing still isn't going wrong, but never getting back into stride may be.
fn looks_like_pause(touchdowns: [Time], fall: Fall, normals: Normals) -> Bool {
  [start, next, ..] = touchdowns else return false
  learned = gait_between(start, next, fall.timeline, normals) else return false
  if learned.lengths_ms.any(usual => next - start <= usual * 3 / 2) { return false }

  for index in 2..touchdowns.size {
    length = touchdowns[index] - touchdowns[index - 1]
    later =
      gait_between(touchdowns[index - 1], touchdowns[index], fall.timeline, normals) else continue
    is_usual = later.lengths_ms.any(usual => gait.is_steady(length, usual))
    if is_usual and touchdowns[index] < fall.at { return true }
  }

  false
}

// What's normal for a stride between these touchdowns, if it's of a gait and has no change in it.
fn gait_between(start: Time, end: Time, timeline: Timeline, normals: Normals) -> read Normal? {
  stint = try timeline.stint_at(start)
  if stint.mode == modes.standing or end > stint.end { return none }
  normals.get(stint.mode)
}

// How far the joints are from the middle of their ranges. Each counts by its average, so that one
// which is sampled faster can't outvote the others. The averages are whole millionths, since a sum
// of floats would depend on the order of the joints' names.
fn misfit(segment: Segment, traces: [Trace], learned: Normal) -> Int {
  var total = 0
  for trace in traces {
    bands = learned.bands_for(trace.channel) else continue
    points = history.between(trace.points, segment.start, segment.end)
    if points.is_empty() { continue }

    var distance = 0, count = 0
    for index in 0..points.size by points.size.ceil_div(max_fitted_samples) {
      point = points[index]
      distance += min((point.value - segment.rhythm.usual_angle(point.at, bands)).abs(), max_misfit)
      count += 1
    }

    total += distance * 1_000_000 / count
  }

  total
}
