// Compares a run with a plain model, which sees all of the samples at once and forgets nothing. The
// model is written from NOTES.md, and shares no code with the run.
import random { Rng }
import ./telemetry { Angle }

const walk_ms = 80_000

// Every time is a multiple of 50 ms, so that samples often land exactly on a limit.
fn pick(edit rng: Rng, choices: [Int]) -> Int { choices[rng.below(choices.size)] }

fn sample_of(channel: Channel, at: Int, value: Int) -> Sample {
  Sample { channel, point: Point { at: Time(at), value: Angle(value) } }
}

// A walk with an uneven pace, falls, and gaps in every sensor. Each channel's samples are in order.
fn random_walk(tips_one_in: Int, edit rng: Rng) -> List<Sample> {
  var samples = List<Sample>(), at = 0
  pace = pick(edit rng, [400, 1_000, 1_000, 4_000, 10_000])
  while at < walk_ms {
    at += pace * pick(edit rng, [8, 8, 8, 8, 8, 6, 10, 10, 16]) / 8
    samples.push(sample_of(:foot("left"), at - pick(edit rng, [100, 50, 50, 50, 50, 49]), 0))
    samples.push(sample_of(:foot("left"), at, 1))
  }

  samples.retain(sample => sample.point.at < walk_ms)
  at = 0
  while at < walk_ms {
    tilt = if rng.below(tips_one_in) == 0 { pick(edit rng, [4_500, -4_500, 9_000]) } else { 4_499 }
    samples.push(sample_of(:tilt, at, tilt))
    at += if rng.below(100) == 0 {
      pick(edit rng, [1_050, 30_000])
    } else {
      pick(edit rng, [50, 100, 250, 1_000])
    }
  }

  for joint in ["hip", "knee"] {
    interval = pick(edit rng, [100, 150, pace / 4])
    for time in 50 * rng.below(10)..walk_ms by interval {
      if rng.below(100) > 0 {
        samples.push(sample_of(:joint(joint), time, rng.below(9_000)))
      }
    }
  }

  samples
}

// Sends each sample once or twice, and up to a second late.
fn findings_from(samples: [Sample], lead: Lead, edit rng: Rng) -> List<Finding> {
  var arrivals = List<(Int, Sample)>(), findings = List<Finding>()
  for sample in samples {
    for _ in 0..=rng.below(2) { arrivals.push((sample.point.at + rng.below(1_001), sample)) }
  }

  arrivals.sort_by_int(arrival => arrival.0)
  var run = Run(Settings { tilt_limit: 45, foot: "left", margin: 3, lead, settle_ms: 500 }, 0)
  for (_, sample) in arrivals {
    run.add(sample, edit findings) catch :repeated {}
  }

  _ = run.finish(edit findings)
  findings
}

fn points_of(
  samples: [Sample],
  channel: Channel,
  first: Int = 0,
  last: Int = walk_ms,
) -> List<Point> {
  samples
    .filter(each => each.channel == channel and first <= each.point.at <= last)
    .map(each => each.point)
}

fn tips(tilt: Point) -> Bool { tilt.value.abs() >= 4_500 }

fn model_fall_times(tilts: [Point]) -> List<Int> {
  var times = List<Int>()
  for index, tilt in tilts {
    if index == 0 or not tips(tilt) or tips(tilts[index - 1]) { continue }
    if not tilts[..index].any(other => tips(other) and tilt.at - other.at <= 1_000) {
      times.push(tilt.at)
    }
  }

  times
}

// The first and last time of each unbroken stretch of upright samples.
fn model_upright(tilts: [Point]) -> List<(Int, Int)> {
  var stretches = List<(Int, Int)>()
  for index, tilt in tilts {
    if tips(tilt) { continue }
    if tilts.get(index - 1) is some(previous)
        and not tips(previous)
        and tilt.at - previous.at <= 1_000 {
      stretches[stretches.size - 1].1 = tilt.at
    } else {
      stretches.push((tilt.at, tilt.at))
    }
  }

  stretches
}

fn model_touchdowns(contacts: [Point]) -> List<Int> {
  var times = List<Int>()
  for i in 1..contacts.size {
    if contacts[i].value == 1 and contacts[i].at - contacts[i - 1].at >= 50 {
      times.push(contacts[i].at)
    }
  }

  times
}

fn model_shape(points: [Point], start: Int, length: Int) -> List<Int>? {
  var shape = List<Int>()
  for step in 0..=100 {
    time = start * 100 + length * step
    before = try points.last_where(point => point.at * 100 <= time)
    after = try points.first_where(point => point.at * 100 >= time)
    gap = after.at - before.at
    if gap * 4 > length { return none }
    rise = if gap == 0 {
      0
    } else {
      (after.value - before.value) * (time - before.at * 100) / (gap * 100)
    }

    shape.push(before.value + rise)
  }

  shape
}

// Whether the good stride that ends at this time teaches, given when each one before it ended.
fn model_teaches(end: Int, earlier_ends: [Int], tilts: [Point], lead: Int) -> Bool {
  walk_began = tilts.last_where(tilt => tips(tilt) and tilt.at < end)?.at else -1
  if earlier_ends.count(earlier => earlier > walk_began) < 5 { return true }

  waits_until = tilts.first_where(tilt => tilt.at >= end + lead * 1_000)?.at else walk_ms
  not tilts.any(tilt => tips(tilt) and end <= tilt.at <= waits_until)
}

// The length of each stride that teaches, and its shapes for the hip and the knee.
fn model_strides(samples: [Sample], lead: Int) -> List<(Int, List<List<Int>?>)> {
  touchdowns = model_touchdowns(points_of(samples, :foot("left")))
  tilts = points_of(samples, :tilt)
  upright = model_upright(tilts)
  var strides = List<(Int, List<List<Int>?>)>(), good_ends = List<Int>()
  for i in 2..touchdowns.size {
    (start, end) = (touchdowns[i - 1], touchdowns[i])
    (length, previous) = (end - start, start - touchdowns[i - 2])
    if length > 10_000 or not (3 * previous <= 4 * length <= 5 * previous) { continue }
    (first, last) =
      upright.first_where(each => each.0 <= start and end + 5_000 <= each.1) else continue
    shapes = ["hip", "knee"].map(joint => {
      usable = points_of(
        samples,
        :joint(joint),
        max(first, start - length),
        min(last - 5_000, end + length),
      )
      model_shape(usable, start, length)
    })

    if model_teaches(end, good_ends, tilts, lead) { strides.push((length, shapes)) }
    good_ends.push(end)
  }

  strides
}

// Returns how many falls and good strides there were.
fn compare_with_model(seed: u64, lead: Lead, tips_one_in: Int = 60) -> (Int, Int) {
  var rng = random.new(seed), falls = List<Fall>(), strides = List<(Int, List<List<Int>?>)>()
  samples = random_walk(tips_one_in, edit rng)
  for finding in findings_from(samples, lead, edit rng) {
    match finding {
      :fall(fall) => falls.push(fall)
      :good_stride(good) => strides.push(
        (
          good.stride.length_ms,
          ["hip", "knee"].map(
            joint => good.stride.shapes.get(joint).map(shape => shape.map(angle => Int(angle)))
          ),
        )
      )
    }
  }

  expect strides == model_strides(samples, lead)
  expect falls.map(fall => Int(fall.at)) == model_fall_times(points_of(samples, :tilt))
  channels: List<Channel> = [:foot("left"), :joint("hip"), :joint("knee"), :tilt]
  touchdowns = model_touchdowns(points_of(samples, :foot("left")))
  for fall in falls {
    expected =
      channels.map(each => (each, points_of(samples, each, fall.at - 5_000, fall.at + 2_000)))
    expect fall.traces.map(trace => (trace.channel, trace.points))
      == expected.filter(each => not each.1.is_empty())
    expect fall.touchdowns.map(at => Int(at))
      == touchdowns.filter(at => fall.at - 15_000 <= at <= fall.at + 2_000)
  }

  (falls.size, strides.size)
}

test "a run finds just the falls and good strides that the model does" (
  seed: u64,
  lead: Lead,
  is_steady: Bool,
) {
  _ = compare_with_model(seed, lead, tips_one_in: if is_steady { 200 } else { 60 })
}

test "the random walks have plenty of both" {
  counts = List.filled_by(30, seed => compare_with_model(u64(seed), lead: 5))
  expect counts.sum(each => each.0) >= 30 and counts.sum(each => each.1) >= 100
}

test "each longer lead keeps more of their strides from teaching" {
  leads: List<Lead> = [5, 6, 10, 30, 120]
  taught = leads.map(
    lead => List
      .filled_by(100, seed => compare_with_model(u64(seed), lead, tips_one_in: 200).1)
      .sum()
  )
  for i in 1..leads.size { expect taught[i] < taught[i - 1] }
}
