// Compares a run with a plain model, which sees all of the samples at once and forgets nothing. The
// model is written from README.md and NOTES.md, and shares no code with the run.
import random { Rng }
import ./fall { Fall }
import ./modes { Settle }
import ./robot
import ./telemetry { Angle }
import ./walk { Lead }

const walk_ms = 80_000

// Every time is a multiple of 50 ms, so that samples often land exactly on a limit.
fn pick(edit rng: Rng, choices: [Int]) -> Int { choices[rng.below(choices.size)] }

fn sample_of(channel: Channel, at: Int, value: Int) -> Sample {
  Sample { channel, point: Point { at: Time(at), value: Angle(value) } }
}

// A walk with an uneven pace, falls, and gaps in every sensor. Each channel's samples are in order.
fn random_walk(tips_one_in: Int, edit rng: Rng) -> List<Sample> {
  var samples = List<Sample>(), at = 0
  pace = pick(edit rng, [400, 1_000, 1_000, 4_000, 10_000])
  while at < walk_ms {
    at += pace * pick(edit rng, [8, 8, 8, 8, 8, 6, 10, 10, 16]) / 8
    samples.push(sample_of(:foot("left"), at - pick(edit rng, [100, 50, 50, 50, 50, 49]), 0))
    samples.push(sample_of(:foot("left"), at, 1))
  }

  samples.retain(sample => sample.point.at < walk_ms)
  at = 0
  while at < walk_ms {
    tilt = if rng.below(tips_one_in) == 0 { pick(edit rng, [4_500, -4_500, 9_000]) } else { 4_499 }
    samples.push(sample_of(:tilt, at, tilt))
    at += if rng.below(100) == 0 {
      pick(edit rng, [1_050, 30_000])
    } else {
      pick(edit rng, [50, 100, 250, 1_000])
    }
  }

  for joint in ["hip", "knee"] {
    interval = pick(edit rng, [100, 150, pace / 4])
    for time in 50 * rng.below(10)..walk_ms by interval {
      if rng.below(100) > 0 {
        samples.push(sample_of(:joint(joint), time, rng.below(9_000)))
      }
    }
  }

  samples
}

// Splits some of the foot's times down or up in two, with a brief time of the other between.
fn random_blips(contacts: [Point], edit rng: Rng) -> List<Sample> {
  var blips = List<Sample>()
  for i in 1..contacts.size {
    start = contacts[i - 1].at + pick(edit rng, [1, 20, 50, 150, 450])
    end = start + pick(edit rng, [10, 49, 50, 100, 150, 151])
    if rng.below(4) > 0 or end >= contacts[i].at { continue }
    blips.push(sample_of(:foot("left"), start, contacts[i].value))
    blips.push(sample_of(:foot("left"), end, contacts[i - 1].value))
  }

  blips
}

// Some of these name the current mode again, and some changes are undone at once.
fn random_mode_lines(edit rng: Rng) -> List<Sample> {
  var lines = List<Sample>(), at = pick(edit rng, [0, 50, 9_000])
  while at < walk_ms {
    lines.push(sample_of(:mode(["walk", "turn", "stand"][rng.below(3)]), at, 0))
    at += pick(edit rng, [50, 50, 500, 1_500, 2_000, 4_000, 4_000, 30_000])
  }

  lines
}

// Some of these are about a second after the one before, or about a second from tipping over.
fn random_fall_lines(tilts: [Point], edit rng: Rng) -> List<Sample> {
  var times = Set<Int>(), at = 50 * rng.below(800)
  while at < walk_ms {
    times.add(at)
    at += pick(edit rng, [50, 1_000, 1_050, 12_000, 30_000, 60_000])
  }

  for tilt in tilts {
    if tips(tilt) {
      times.add(tilt.at + pick(edit rng, [-1_001, -1_000, 0, 0, 1_000, 1_001]))
    }
  }

  times
    .filter_map(time => if 0 <= time < walk_ms { sample_of(:fall, time, 0) } else { none })
    .sorted_by(line => line.point.at)
}

// Sends each sample once or twice, and up to a second late.
fn findings_from(samples: [Sample], lead: Lead, settle_ms: Settle, edit rng: Rng) -> List<Finding> {
  var arrivals = List<(Int, Sample)>(), findings = List<Finding>()
  for sample in samples {
    for _ in 0..=rng.below(2) { arrivals.push((sample.point.at + rng.below(1_001), sample)) }
  }

  arrivals.sort_by_int(arrival => arrival.0)
  var run = Run(Settings { ..robot.default_settings, lead, settle_ms }, 0)
  for (_, sample) in arrivals {
    run.add(sample, edit findings) catch :repeated {}
  }

  _ = run.finish(edit findings)
  findings
}

fn points_of(
  samples: [Sample],
  channel: Channel,
  first: Int = 0,
  last: Int = walk_ms,
) -> List<Point> {
  samples
    .filter(each => each.channel == channel and first <= each.point.at <= last)
    .map(each => each.point)
}

fn tips(tilt: Point) -> Bool { tilt.value.abs() >= 4_500 }

// Each time that the robot was down, by its tilt or by its own word.
fn model_down_times(tilts: [Point], fall_lines: [Point]) -> List<Int> {
  (tilts.filter(tips) + fall_lines).map(point => Int(point.at)).sorted()
}

fn model_fall_times(tilts: [Point], fall_lines: [Point]) -> List<Int> {
  down = model_down_times(tilts, fall_lines)
  var triggers = fall_lines.map(line => Int(line.at))
  for index, tilt in tilts {
    if index > 0 and tips(tilt) and not tips(tilts[index - 1]) { triggers.push_unique(tilt.at) }
  }

  triggers.filter(at => not down.any(other => at - 1_000 <= other < at)).sorted()
}

// The first and last time of each unbroken stretch of upright samples. A fall line breaks one too.
fn model_upright(tilts: [Point], fall_lines: [Point]) -> List<(Int, Int)> {
  var stretches = List<(Int, Int)>()
  for index, tilt in tilts {
    if tips(tilt) { continue }
    if tilts.get(index - 1) is some(previous)
        and not tips(previous)
        and tilt.at - previous.at <= 1_000 {
      stretches[stretches.size - 1].1 = tilt.at
    } else {
      stretches.push((tilt.at, tilt.at))
    }
  }

  for line in fall_lines {
    index = stretches.find_where(((first, last)) => first <= line.at <= last) else continue
    stretches.insert(index + 1, (line.at + 1, stretches[index].1))

    // Only a tilt sample can show that the robot was still upright.
    stretches[index].1 = tilts.last_where(tilt => tilt.at < line.at)?.at else -1
  }

  stretches
}

fn model_touchdowns(contacts: [Point]) -> List<Int> {
  var times = List<Int>()
  for i in 1..contacts.size {
    if contacts[i].value == 1 and contacts[i].at - contacts[i - 1].at >= 50 {
      times.push(contacts[i].at)
    }
  }

  times
}

// The touchdowns that come after a flicker, or begin a scuff.
fn model_doubted(contacts: [Point]) -> List<Int> {
  landings = model_touchdowns(contacts)
  var lifts = landings.filter_map(at => contacts.last_where(contact => contact.at < at)?.at)
  if contacts.last() is some(last) and last.value == 0 { lifts.push(last.at) }

  var doubted = List<Int>()
  for i in 1..landings.size {
    var pairs: List<(Int, Int)> = [(landings[i] - lifts[i], landings[i - 1] - lifts[i - 1])]
    if i + 1 < lifts.size {
      pairs.push((lifts[i + 1] - landings[i], lifts[i] - landings[i - 1]))
    }

    if pairs.any(((now, before)) => now <= 150 and 3 * now < before) { doubted.push(landings[i]) }
  }

  doubted
}

fn model_shape(points: [Point], start: Int, length: Int) -> List<Int>? {
  var shape = List<Int>()
  for step in 0..=100 {
    time = start * 100 + length * step
    before = try points.last_where(point => point.at * 100 <= time)
    after = try points.first_where(point => point.at * 100 >= time)
    gap = after.at - before.at
    if gap * 4 > length { return none }
    rise = if gap == 0 {
      0
    } else {
      (after.value - before.value) * (time - before.at * 100) / (gap * 100)
    }

    shape.push(before.value + rise)
  }

  shape
}

// When the mode changed, and to what.
fn model_changes(samples: [Sample]) -> List<(Int, Text)> {
  var changes = List<(Int, Text)>()
  for sample in samples {
    if sample.channel is :mode(name) and name != model_mode(changes, sample.point.at) {
      changes.push((sample.point.at, name))
    }
  }

  changes
}

fn model_mode(changes: [(Int, Text)], at: Int) -> Text {
  changes.last_where(change => change.0 <= at)?.1 else "walk"
}

// The start and end of each stride that's good if the robot stays upright, in order.
fn model_spans(samples: [Sample], changes: [(Int, Text)], settle_ms: Int) -> List<(Int, Int)> {
  touchdowns = model_touchdowns(points_of(samples, :foot("left")))
  doubted = model_doubted(points_of(samples, :foot("left")))
  var spans = List<(Int, Int)>()
  for i in 2..touchdowns.size {
    (start, end) = (touchdowns[i - 1], touchdowns[i])
    (length, previous) = (end - start, start - touchdowns[i - 2])
    if length > 10_000 or not (3 * previous <= 4 * length <= 5 * previous) { continue }
    if doubted.has(start) or doubted.has(end) { continue }
    if model_mode(changes, start) != "stand" { spans.push((start, end)) }
  }

  for (at, mode) in changes {
    if mode != "stand" { continue }
    until = changes.first_where(change => change.0 > at)?.0 else walk_ms
    for start in at + settle_ms..until by 1_000 { spans.push((start, start + 1_000)) }
  }

  spans
    .filter(((start, end)) => changes.all(((at, _)) => at + settle_ms <= start or at > end))
    .sorted()
}

// Whether the good stride that ends at this time teaches, given when each of a gait before it
// ended.
fn model_teaches(
  mode: Str,
  end: Int,
  earlier_ends: [Int],
  tilts: [Point],
  down: [Int],
  lead: Int,
) -> Bool {
  walk_began = down.last_where(at => at < end) else -1
  if mode != "stand" and earlier_ends.count(earlier => earlier > walk_began) < 5 { return true }

  waits_until = tilts.first_where(tilt => tilt.at >= end + lead * 1_000)?.at else walk_ms
  not down.any(at => end <= at <= waits_until)
}

// A stride that teaches, with its shapes for the hip and the knee.
data Taught { mode: Text, length: Int, shapes: List<List<Int>?> }

fn model_strides(samples: [Sample], lead: Int, settle_ms: Int) -> List<Taught> {
  changes = model_changes(samples)
  tilts = points_of(samples, :tilt)
  upright = model_upright(tilts, points_of(samples, :fall))
  down = model_down_times(tilts, points_of(samples, :fall))
  var strides = List<Taught>(), good_ends = List<Int>()
  for (start, end) in model_spans(samples, changes, settle_ms) {
    (mode, length) = (model_mode(changes, start), end - start)
    (first, last) =
      upright.first_where(each => each.0 <= start and end + 5_000 <= each.1) else continue
    shapes = ["hip", "knee"].map(joint => {
      usable = points_of(
        samples,
        :joint(joint),
        max(first, start - length),
        min(last - 5_000, end + length),
      )
      before = try usable.last_where(point => point.at <= start)
      after = try usable.first_where(point => point.at >= end)
      if [before, after].any(point => model_mode(changes, point.at) != mode) { return none }
      model_shape(usable, start, length)
    })

    if model_teaches(mode, end, good_ends, tilts, down, lead) {
      strides.push(Taught { mode, length, shapes })
    }

    if mode != "stand" { good_ends.push(end) }
  }

  strides
}

// Returns how many falls and good strides there were.
fn compare_with_model(seed: u64, lead: Lead, tips_one_in: Int = 60) -> (Int, Int) {
  var rng = random.new(seed)
  samples = random_walk(tips_one_in, edit rng)
  (falls, strides) = check_run(samples, lead, 500, edit rng)
  (falls, strides.size)
}

// The same for a robot that names modes. Returns the mode of each good stride.
fn compare_modes_with_model(seed: u64, lead: Lead, settle_ms: Settle) -> List<Text> {
  var rng = random.new(seed)
  samples = random_walk(200, edit rng) + random_mode_lines(edit rng)
  check_run(samples, lead, settle_ms, edit rng).1.map(taught => taught.mode)
}

fn check_run(
  samples: [Sample],
  lead: Lead,
  settle_ms: Settle,
  edit rng: Rng,
) -> (Int, List<Taught>) {
  var falls = List<Fall>(), strides = List<Taught>()
  for finding in findings_from(samples, lead, settle_ms, edit rng) {
    match finding {
      :fall(fall) => falls.push(fall)
      :good_stride(good) => strides.push(Taught {
        mode: good.stride.mode,
        length: good.stride.length_ms,
        shapes: ["hip", "knee"].map(
          joint => good.stride.shapes.get(joint).map(shape => shape.map(angle => Int(angle)))
        ),
      })
    }
  }

  // Sorting keeps the order of each mode's own strides.
  expect strides.sorted_by(each => each.mode)
    == model_strides(samples, lead, settle_ms).sorted_by(each => each.mode)
  expect falls.map(fall => Int(fall.at))
    == model_fall_times(points_of(samples, :tilt), points_of(samples, :fall))
  channels: List<Channel> = [:fall, :foot("left"), :joint("hip"), :joint("knee"), :tilt]
  touchdowns = model_touchdowns(points_of(samples, :foot("left")))
  changes = model_changes(samples)
  mode_lines = samples.filter(sample => sample.channel is :mode(_))
  for fall in falls {
    expected =
      channels.map(each => (each, points_of(samples, each, fall.at - 5_000, fall.at + 2_000)))
    expect fall.traces.map(trace => (trace.channel, trace.points))
      == expected.filter(each => not each.1.is_empty())
    expect fall.touchdowns.map(at => Int(at))
      == touchdowns.filter(at => fall.at - 15_000 <= at <= fall.at + 2_000)
    expect fall.mode_lines
      == mode_lines.filter(line => fall.at - 5_000 <= line.point.at <= fall.at + 2_000)
    for at in max(fall.at - 5_000, 0)..=fall.at + 2_000 by 50 {
      stint = fall.timeline.stint_at(at) else panic("a fall's timeline covers its seconds")
      expect stint.mode == model_mode(changes, at)
      expect (at < stint.settled_at) == changes.any(each => each.0 <= at < each.0 + settle_ms)
      expect (fall.timeline.named_at(at) is none) == mode_lines.all(line => line.point.at > at)
    }
  }

  (falls.size, strides)
}

test "a run finds just the falls and good strides that the model does" (
  seed: u64,
  lead: Lead,
  is_steady: Bool,
) {
  _ = compare_with_model(seed, lead, tips_one_in: if is_steady { 200 } else { 60 })
}

test "the random walks have plenty of falls and good strides" {
  counts = List.filled_by(30, seed => compare_with_model(u64(seed), lead: 5))
  expect counts.sum(each => each.0) >= 30 and counts.sum(each => each.1) >= 100
}

test "each longer lead keeps more of the random walks' strides from teaching" {
  leads: List<Lead> = [5, 6, 10, 30, 120]
  taught = leads.map(
    lead => List
      .filled_by(100, seed => compare_with_model(u64(seed), lead, tips_one_in: 200).1)
      .sum()
  )
  for i in 1..leads.size { expect taught[i] < taught[i - 1] }
}

test "a run that names modes agrees with the model" (seed: u64, lead: Lead, settle_ms: Settle) {
  _ = compare_modes_with_model(seed, lead, settle_ms / 50 * 50)
}

test "every mode teaches plenty in the random walks that name modes" {
  settle_ms: Settle = each(0, 500)
  taught = List
    .filled_by(40, seed => u64(seed))
    .flat_map(seed => compare_modes_with_model(seed, 10, settle_ms))
  for mode in ["walk", "turn", "stand"] { expect taught.count(each => each == mode) >= 50 }
}

test "modes teach in the same order, however the samples arrive" (seed: u64) {
  var rng = random.new(seed)
  samples = random_walk(200, edit rng) + random_mode_lines(edit rng)
  expect findings_from(samples, 8, 0, edit rng) == findings_from(samples, 8, 0, edit rng)
}

// Returns how many more falls there are for the fall lines, and how many fewer good strides.
fn compare_fall_lines_with_model(seed: u64, lead: Lead, names_modes: Bool) -> (Int, Int) {
  var rng = random.new(seed)
  var samples = random_walk(200, edit rng)
  if names_modes { samples.append(random_mode_lines(edit rng)) }
  without = check_run(samples, lead, 500, edit rng)
  samples.append(random_fall_lines(points_of(samples, :tilt), edit rng))
  (falls, strides) = check_run(samples, lead, 500, edit rng)
  (falls - without.0, without.1.size - strides.size)
}

test "a run that reports falls agrees with the model" (seed: u64, lead: Lead, names_modes: Bool) {
  _ = compare_fall_lines_with_model(seed, lead, names_modes)
}

test "the random fall lines make plenty of captures, and keep plenty of strides from teaching" {
  names_modes = each(false, true)
  changes = List.filled_by(40, seed => compare_fall_lines_with_model(u64(seed), 10, names_modes))
  expect changes.sum(each => each.0) >= 40 and changes.sum(each => each.1) >= 100
}

test "a run whose foot scuffs and flickers agrees with the model" (seed: u64, lead: Lead) {
  var rng = random.new(seed)
  var samples = random_walk(200, edit rng)
  samples.append(random_blips(points_of(samples, :foot("left")), edit rng))
  _ = check_run(samples.sorted_by(sample => sample.point.at), lead, 500, edit rng)
}
