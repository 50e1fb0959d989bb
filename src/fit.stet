// Finds the rhythm that a fall's joints kept in a stride.
//
// A stride can't just be stretched between its touchdowns here. The last one never ends, and one
// that a stumble cuts short would look wrong from its very start, in every joint. So each is
// matched at whichever likely pace fits its joints best.
import ./fall { Fall }
import ./gait { max_stride_ms }
import ./modes { Stint }
import ./normal { Band, Normal }
import ./rhythm { Rhythm, Segment }
import ./series
import ./statistics { median }
import ./stride { steps }
import ./telemetry { Point, Time }

// A sample that's over five degrees out counts as no worse than that, so that a broken joint can't
// pull the pace away from the healthy ones.
const max_misfit = 500

// There are hundreds of rhythms to try, and this many of a joint's samples are enough to choose.
const max_fitted_samples = 40

// What the foot says of a stride. One that never ended has no length.
pub data HeardStride { start: Time, length: Int? = none, previous_length: Int? = none }

fn HeardStride.end(self) -> Int { @start + min(@length else max_stride_ms, max_stride_ms) }

// Fits the strides of one stint to its gait's normal.
pub type Fitter {
  joints: List<Joint>,
  good_lengths: [Int],
  usual_length: Int,
  foot_interval_ms: Int,
  stint_end: Int,
}

// A joint's samples, and its range at each step.
type Joint { points: [Point], bands: [Band] }
  claim series.is_in_order(@points)

pub fn Fitter.new(fall: Fall, stint: Stint, learned: Normal) -> Fitter {
  // Only the samples that are compared with this gait have a say in its pace.
  var joints = List<Joint>()
  for trace in fall.traces {
    bands = learned.bands_for(trace.channel) else continue
    joints.push(Joint { points: series.between(trace.points, stint.settled_at, stint.end), bands })
  }

  Fitter {
    joints,
    good_lengths: learned.lengths_ms,
    usual_length: median(learned.lengths_ms) else panic("a gait is only fitted once it has taught"),
    foot_interval_ms: max(fall.foot_interval_ms, learned.foot_interval_ms),
    stint_end: stint.end,
  }
}

// Returns the strides that the joints made in what the foot took for one, given the rhythm before.
pub fn Fitter.fit(self, heard: HeardStride, before: Rhythm?) -> List<Segment> {
  whole = @fit_pace(heard.start, heard.end(), @likely_lengths(heard), before)
  strides = @divide(whole, before)
  @refit_for_slow_foot(heard, whole, strides, before) else strides
}

// The likely paces are the stride's own, the one before it, and those of the good strides.
fn Fitter.likely_lengths(self, heard: HeardStride) -> List<Int> {
  [heard.length, heard.previous_length].filter_map(length => length) + @good_lengths
}

// Finds the best rhythm for this time, at one of these paces.
fn Fitter.fit_pace(self, start: Int, end: Int, lengths: [Int], before: Rhythm?) -> Segment {
  var rhythms = lengths.map(length => Rhythm { start, length }), other_starts: List<Int> = [end]
  if before is some(last) {
    rhythms.push(last)  // If the foot only scuffed the ground, the last rhythm carries on.
    other_starts.push(last.next_start(start - last.length / 2))
  }

  plain = @best_of(rhythms, start, end)

  // The foot may have landed before it was heard to, so try counting back from the stride's end,
  // and from when it was due. Broken joints can fit those by chance, so a sound one has to agree.
  shifted = other_starts.flat_map(other => lengths.map(length => Rhythm { start: other, length }))
  best = @best_of([plain.rhythm] + shifted, start, end)
  if @shows_walking([best]) { best } else { plain }
}

// If a touchdown was lost or heard late, a segment has several strides, each at a pace of its own.
// Returns those that begin in the stint.
fn Fitter.divide(self, whole: Segment, before: Rhythm?) -> List<Segment> {
  var strides = List<Segment>(), start = whole.start
  while start < min(whole.end, @stint_end) {
    end = min(start + @usual_length, whole.end)
    own = @fit_pace(start, end, @good_lengths, strides.last()?.rhythm else before)
    rhythm = @best_of([whole.rhythm, own.rhythm], start, end).rhythm
    next = min(rhythm.next_start(start + @usual_length / 2), whole.end)
    strides.push(Segment { start, end: next, rhythm })
    start = next
  }

  strides
}

// The foot may have landed up to an interval before it was heard to, in this stride or in those
// that taught. Returns the strides with their ends moved for that, if they're better than `fitted`.
fn Fitter.refit_for_slow_foot(
  self,
  heard: HeardStride,
  whole: Segment,
  fitted: [Segment],
  before: Rhythm?,
) -> List<Segment>? {
  if @foot_interval_ms == 0 { return none }
  astray = @time_astray(fitted, whole.end)
  if astray == 0 { return none }

  moved = @best_move(heard, whole)
  if moved == whole { return none }

  // A joint that lags can fit a move as well as the sound ones fit none, so it has to help.
  strides = @divide(moved, before)
  if @time_astray(strides, whole.end) < astray { strides } else { none }
}

// Tries moving the ends of the stride as it was heard, and as it was fitted.
fn Fitter.best_move(self, heard: HeardStride, fitted: Segment) -> Segment {
  Segment { start, end, rhythm } = fitted
  as_heard = Rhythm { start, length: heard.length else heard.previous_length else @good_lengths[0] }
  as_fitted = Rhythm { ..rhythm, start: rhythm.next_start(start - rhythm.length / 2) }
  var rhythms: List<Rhythm> = [rhythm, @move_ends(Segment { ..fitted, rhythm: as_heard })]
  if as_fitted != as_heard {
    rhythms.push(@move_ends(Segment { ..fitted, rhythm: as_fitted }))
  }

  @best_of(rhythms, start, end)
}

// Moves each end of the rhythm's first stride by up to the foot's interval, and a tenth of the
// stride. Trying every pair of moves is too slow for a large robot, so this closes in on the best.
fn Fitter.move_ends(self, segment: Segment) -> Rhythm {
  Rhythm { start, length } = segment.rhythm
  reach = min(@foot_interval_ms, length / 10)
  var best = segment.rhythm, step = reach
  while step > length / steps / 2 {
    rhythms = best.neighbors(step).filter(each => {
      (each.start - start).abs() <= reach
        and (each.start + each.length - start - length).abs() <= reach
    })

    closer = @best_of(rhythms, segment.start, segment.end).rhythm
    if closer == best { step /= 2 }
    best = closer
  }

  best
}

// Finds the rhythm with the least misfit, or the first of several. Most of the time that it takes
// to save a large capture is spent here, and a shutdown only allows a few seconds for that.
fn Fitter.best_of(self, rhythms: [Rhythm], start: Int, end: Int) -> Segment {
  candidates = rhythm.without_repeats(rhythms)
  if candidates is [only] { return Segment { start, end, rhythm: only } }

  var totals = List.filled(candidates.size, 0)
  for joint in @joints {
    points = series.between(joint.points, start, end)
    if points.is_empty() { continue }
    for index, candidate in candidates { totals[index] += misfit(points, joint.bands, candidate) }
  }

  best = totals.find_min_by(total => total) else panic("a good stride gives a pace")
  Segment { start, end, rhythm: candidates[best] }
}

// How far a joint is from the middle of its ranges. It counts by its average, so that one which is
// sampled faster can't outvote the others. That's in whole millionths, since a sum of floats would
// depend on the order of the joints' names.
fn misfit(points: [Point], bands: [Band], rhythm: Rhythm) -> Int {
  var distance = 0, count = 0
  for index in 0..points.size by points.size.ceil_div(max_fitted_samples) {
    point = points[index]
    distance += min((point.value - rhythm.usual_angle(point.at, bands)).abs(), max_misfit)
    count += 1
  }

  distance * 1_000_000 / count
}

// How long before `end` each joint is first out of its range in these strides, added up.
fn Fitter.time_astray(self, strides: [Segment], end: Int) -> Int {
  @joints.sum(joint => if joint.follow(strides) is :left_range(at) { end - at } else { 0 })
}

// Whether a joint stayed in its range through these strides, as it couldn't have by holding still.
pub fn Fitter.shows_walking(self, strides: [Segment]) -> Bool {
  @joints.any(joint => joint.follow(strides) is :kept_striding)
}

type Outcome = left_range(Time) | kept_striding | may_have_held_still

// What a joint did in these strides.
fn Joint.follow(self, strides: [Segment]) -> Outcome {
  var common = Band { low: Int.min_value(), high: Int.max_value() }
  for segment in strides {
    for point in series.between(@points, segment.start, segment.end) {
      band = @bands[segment.rhythm.step(point.at)]
      if not band.has(point.value) { return :left_range(point.at) }
      common = Band { low: max(common.low, band.low), high: min(common.high, band.high) }
    }
  }

  if common.low > common.high { :kept_striding } else { :may_have_held_still }
}
