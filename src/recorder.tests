import random
import ./fall { Fall }
import ./robot { Joint, Robot }
import ./stride { Stride }

fn new_recorder() -> Recorder { Recorder(robot.default_settings) }

// Sends the same tilt every 100 ms, from `start` and before `end`, with the knee beside it.
fn Recorder.hold(edit self, start: Int, end: Int, tilt: Int, now: MonotonicTime) {
  for at in start..end by 100 { @receive("{at} tilt {tilt}\n{at} joint knee 5", now) }
}

fn Recorder.take_falls(edit self) -> List<Fall> {
  @take_findings().filter_map(finding => if finding is :fall(fall) { fall } else { none })
}

// The times of the first tilt sample, the trigger and the last tilt sample.
fn extent(fall: Fall) -> (Int, Int, Int) {
  tilt = fall.traces.first_where(trace => trace.channel is :tilt) else panic("a fall has tilt")
  (tilt.points[0].at, fall.at, tilt.points[tilt.points.size - 1].at)
}

test "a fall is found once, with five seconds before it and two after" {
  var recorder = new_recorder()
  now = Clock.monotonic()
  fell_at = each(60_000, 60_900)
  recorder.hold(0, fell_at, 0, now)
  recorder.hold(fell_at, 120_000, 90, now)
  expect recorder.take_falls().map(extent) == [(fell_at - 5_000, fell_at, fell_at + 2_000)]
}

test "two falls whose seconds overlap are each found whole" {
  var recorder = new_recorder()
  now = Clock.monotonic()
  recorder.hold(0, 6_000, 0, now)
  recorder.hold(6_000, 6_100, 50, now)
  recorder.hold(6_100, 7_500, 0, now)
  recorder.hold(7_500, 20_000, 90, now)
  expect recorder.take_falls().map(extent) == [(1_000, 6_000, 8_000), (2_500, 7_500, 9_500)]
}

test "a fall is found even if its trigger is the last sample" {
  var recorder = new_recorder()
  now = Clock.monotonic()
  recorder.hold(0, 1_000, 0, now)
  recorder.receive("1000 tilt 45", now)
  recorder.notice_silence(now + 4_999ms)
  expect recorder.take_falls().is_empty()
  recorder.notice_silence(now + 5s)
  expect recorder.take_falls().map(extent) == [(0, 1_000, 1_000)]
}

test "datagrams with no sample in them don't keep a run from ending" {
  var recorder = new_recorder()
  now = Clock.monotonic()
  recorder.receive("900 tilt 0\n1000 tilt 45", now)
  for i in 1..=50 { recorder.receive("nonsense", now + 100ms * i) }

  expect recorder.take_falls().map(extent) == [(900, 1_000, 1_000)]
}

test "a robot that restarts begins a new run, and the old run's fall is kept" {
  var recorder = new_recorder()
  now = Clock.monotonic()
  recorder.hold(0, 4_000, 0, now)
  recorder.hold(4_000, 4_200, 90, now)
  recorder.hold(500, 3_000, 0, now + 1s)
  recorder.hold(3_000, 3_100, 90, now + 1s)
  recorder.end_run()
  expect recorder.take_falls().map(extent) == [(0, 4_000, 4_100), (500, 3_000, 3_000)]
}

test "a run that begins just as the last one did keeps those samples" {
  var recorder = new_recorder()
  now = Clock.monotonic()
  falls_at = each(2_000, 7_900, 8_100, 12_000)
  recorder.stream(0, 8_200, falls_at: 8_000, now: now)
  recorder.stream(0, 16_000, falls_at, now + 10s)
  expect recorder.take_falls().map(extent)
    == [(3_000, 8_000, 8_100), (max(falls_at - 5_000, 0), falls_at, falls_at + 2_000)]
}

test "a restart is noticed though the clock is back where the last run was" {
  var recorder = new_recorder()
  now = Clock.monotonic()
  recorder.hold(3_000, 3_800, 0, now)
  recorder.hold(3_800, 3_900, 90, now)
  recorder.stream(3_000, 8_000, falls_at: 3_700, now: now + 3s)
  expect recorder.take_falls().map(extent) == [(3_000, 3_800, 3_800), (3_000, 3_700, 5_700)]
}

test "a late copy of the latest datagram isn't a restart, so its fall is found once" {
  var recorder = new_recorder()
  now = Clock.monotonic()
  datagram = "0 tilt 0\n1000 tilt 0\n2000 tilt 90"
  recorder.receive(datagram, now)
  recorder.receive("nonsense", now)
  recorder.receive(datagram, now + each(1s, 4_999ms))
  recorder.end_run()
  expect recorder.take_falls().map(extent) == [(0, 2_000, 2_000)]
}

test "a late copy of an earlier datagram isn't a restart, so its fall is found once and whole" {
  var recorder = new_recorder()
  now = Clock.monotonic()
  recorder.hold(0, 6_000, 0, now)
  recorder.hold(6_000, 7_500, 90, now)
  recorder.receive("5900 tilt 0\n6000 tilt 90", now + 1s)
  recorder.hold(7_500, 10_000, 90, now + 1s)
  expect recorder.take_falls().map(extent) == [(1_000, 6_000, 8_000)]
}

test "after a pause, another mode for the same millisecond is a restart, but a copy isn't" {
  var recorder = new_recorder()
  now = Clock.monotonic()
  (name, falls_ended) = each(("stand", 0), ("turn", 1))
  recorder.receive("900 mode stand\n900 tilt 0\n1000 tilt 90", now)
  recorder.receive("900 mode {name}", now + 1s)
  expect recorder.take_falls().size == falls_ended
}

test "a robot that hangs, and keeps sending its last datagram, has fallen once" {
  var recorder = new_recorder()
  now = Clock.monotonic()
  for i in 0..100 {
    recorder.receive("900 tilt 0\n1000 tilt 90", now + 200ms * i)
  }

  recorder.receive("1100 tilt 90", now + 20s)  // It comes back to life, and is still down.
  recorder.end_run()
  expect recorder.take_falls().map(extent) == [(900, 1_000, 1_000)]
}

test "copies change nothing, however they're batched and however long they keep coming" (
  seed: u64,
) {
  var rng = random.new(seed), plain = new_recorder(), echoed = new_recorder()
  var now = Clock.monotonic()
  lines = Robot { ..walker, falls_at: 50 + rng.below(12_000) }.lines(0, 1_000 + rng.below(14_000))
  var sent = 0
  for batch in lines.chunks(50) {
    plain.receive(batch.join("\n"), now)
    echoed.receive(batch.join("\n"), now)
    sent += batch.size

    // The robot stalls for up to 4 seconds, and at the end for good.
    for _ in 0..if sent < lines.size { rng.below(3) } else { 20 } {
      now = now + Duration.from_ms(rng.below(2_000))
      echoed.receive(lines[rng.below(sent)..sent].first_items(200).join("\n"), now)
    }
  }

  plain.end_run()
  echoed.end_run()
  expect echoed.take_findings() == plain.take_findings()
}

test "a stray time doesn't disturb the run" {
  var recorder = new_recorder()
  now = Clock.monotonic()
  recorder.hold(0, 6_000, 0, now)
  recorder.receive("999999999 tilt 90\n50 tilt 90", now + 999ms)
  recorder.hold(6_000, 10_000, 90, now + 1s)
  expect recorder.take_falls().map(extent) == [(1_000, 6_000, 8_000)]
  expect recorder.counts.refused.get(:off_clock) == 2
}

// The same as `hold`, in real time from `now`. The robot is upright until it falls.
fn Recorder.stream(edit self, start: Int, end: Int, falls_at: Int, now: MonotonicTime) {
  for at in start..end by 100 {
    @hold(at, at + 1, if at < falls_at { 1 } else { 90 }, now + Duration.from_ms(at - start))
  }
}

test "a fall is found just after a stray time has put the clock ahead" {
  var recorder = new_recorder()
  now = Clock.monotonic()
  recorder.hold(0, 19_500, 0, now)
  recorder.receive("28500 joint knee 5", now)
  recorder.stream(19_500, 24_000, falls_at: 20_000, now: now)
  expect recorder.take_falls().map(extent) == [(19_500, 20_000, 22_000)]
  expect recorder.counts.samples == 481 and recorder.counts.refused.values().sum() == 0
}

test "when the clock jumps with no pause, a fall has all of the samples since" (
  tenths_upright: u8,
  jumps_back: Bool,
) {
  var recorder = new_recorder()
  now = Clock.monotonic()
  recorder.hold(50_000, 51_000, 0, now)
  start = if jumps_back { 0 } else { 100_000 }
  falls_at = start + 100 + 100 * Int(tenths_upright)
  recorder.stream(start, falls_at + 4_000, falls_at, now)
  expect recorder.take_falls().map(extent)
    == [(max(start, falls_at - 5_000), falls_at, falls_at + 2_000)]
}

fn findings_from(lines: [Text]) -> List<Finding> {
  var recorder = new_recorder()
  recorder.receive(lines.join("\n"), Clock.monotonic())
  recorder.end_run()
  recorder.take_findings()
}

fn strides_from(lines: [Text]) -> List<Stride> {
  findings_from(lines)
    .filter_map(finding => if finding is :good_stride(good) { good.stride } else { none })
}

const walker = Robot { joints: [Joint { name: "knee", interval: 50 }] }

test "a knee that goes wrong five seconds before a fall leaves no mark on the good strides" {
  falls_at = each(10_000, 10_050, 10_500, 10_950)
  knee = Joint { name: "knee", interval: 20, breaks_at: falls_at - 5_000 }
  strides = strides_from(Robot { joints: [knee], falls_at }.lines(0, 20_000))
  expect strides.size == if falls_at == 10_000 { 2 } else { 3 }
  expect strides.all(good => good.shapes.get("knee")?.max() == 2_495)
}

// A robot that steps each second, with its knee sampled 100 ms to either side of each touchdown.
// Returns the knee's highest angle in each good stride, or none if the stride has no shape for it.
fn highest_knees(
  end: Int,
  tilt_at: fn(Int) -> Int?,
  knee_at: fn(Int) -> Int,
  fall_line_at: Int? = none,
) -> List<Int?> {
  var lines = List<Text>()
  for at in 0..end by 10 {
    lines.push("{at} foot left {if at % 1_000 < 600 { "down" } else { "up" }}")
    if tilt_at(at) is some(tilt) { lines.push("{at} tilt {tilt}") }
    if at % 200 == 100 { lines.push("{at} joint knee {knee_at(at)}") }
    if fall_line_at == at { lines.push("{at} fall") }
  }

  strides_from(lines).map(good => good.shapes.get("knee")?.max().map(angle => Int(angle)))
}

test "a sample just after a stride doesn't shape it, if it's from the five seconds before a fall" {
  (falls_at, last) = each((12_050, none), (12_100, none), (12_110, some(2_000)))
  knees = highest_knees(
    15_000,
    at => if at < falls_at { 2 } else { 80 },
    at => if at < 7_100 { 0 } else { 40 },
  )
  expect knees == [0, 0, 0, 0, last]
}

test "a sample just after a stride doesn't shape it, if its next five seconds weren't all watched" {
  (watched_through, last) = each((12_090, none), (12_100, some(2_000)))

  // The robot goes dead, or just its tilt does, or that comes back after a gap.
  (end, back_at) = each((watched_through + 10, 60_000), (60_000, 60_000), (15_000, 13_110))
  knees = highest_knees(
    end,
    at => if watched_through < at < back_at { none } else { 2 },
    at => if at < 7_100 { 0 } else { 40 },
  )
  expect knees == [0, 0, 0, 0, last]
}

test "a sample that led into a fall doesn't shape the stride that follows the recovery" {
  (tips_at, first) = each((2_950, none), (2_900, none), (2_890, some(2_000)))
  knees = highest_knees(
    11_000,
    at => if at == tips_at { 80 } else { 2 },
    at => if at <= 2_900 { 40 } else { 0 },
  )
  expect knees == [first, 0]
}

test "a sample that led into a reported fall shapes neither the stride before nor the one after" {
  (late, last) = each((12_100, none), (12_110, some(2_000)))
  expect highest_knees(15_000, _ => 2, at => if at < 7_100 { 0 } else { 40 }, fall_line_at: late)
    == [0, 0, 0, 0, last]

  (early, first) = each((2_900, none), (2_890, some(2_000)))
  expect highest_knees(11_000, _ => 2, at => if at <= 2_900 { 40 } else { 0 }, fall_line_at: early)
    == [first, 0]
}

test "strides don't teach if the tilt after them wasn't heard" {
  lines = walker.lines(0, 12_010)
  expect strides_from(lines).size == 5
  expect strides_from(lines.filter(line => not line.contains("tilt"))).is_empty()

  blind = walker.lines(8_010, 9_100).filter(line => not line.contains("tilt"))
  expect strides_from(walker.lines(0, 8_010) + blind + walker.lines(9_100, 12_010)).size == 1
}

test "the history is long enough for the slowest stride" {
  slow = Robot { joints: [Joint { name: "knee", interval: 2_490 }], stride_lengths: [10_000] }
  strides = strides_from(slow.lines(0, 70_000))
  expect strides.size == 4 and strides.all(good => good.shapes.has("knee"))
}

test "the history still holds the slowest stride if its last sample is cleared as late as can be" {
  var lines = List<Text>()
  for at in 0..60_000 by 10 {
    lines.push("{at} foot left {if at % 10_000 < 6_000 { "down" } else { "up" }}")
    if at % 1_000 == 490 { lines.push("{at} tilt 2") }
    if at % 2_500 == 10 { lines.push("{at} joint knee 5") }
  }

  expect strides_from(lines).map(good => good.shapes.has("knee")) == [true, true, true]
}

test "a stride can be good though the one before it began before the history does" {
  slow = Robot { joints: [], stride_lengths: [10_000, 13_330] }
  expect strides_from(slow.lines(0, 40_000)).map(good => good.length_ms) == [10_000]
}

test "samples that are repeated, or up to a second late, change nothing" {
  lines = Robot { ..walker, falls_at: 10_000 }.lines(0, 14_000)
  var rng = random.new(each(1, 2, 3, 4, 5)), arrivals = List<(Int, Text)>()
  for line in lines {
    sample = telemetry.parse_sample(line) else panic("the robot sends valid lines")
    for _ in 0..=rng.below(3) { arrivals.push((sample.point.at + rng.below(1_001), line)) }
  }

  arrivals.sort_by(arrival => arrival.0)
  expect findings_from(arrivals.map(arrival => arrival.1)) == findings_from(lines)
}

test "the strides that are waiting are those that would have taught with a lead of five" {
  var patient = new_recorder(), hasty = Recorder(Settings { ..patient.settings, lead: 5 })
  for line in walker.lines(0, 45_000) {
    patient.receive(line, Clock.monotonic())
    hasty.receive(line, Clock.monotonic())
    expect hasty.waiting_strides() == 0
    expect patient.waiting_strides() == hasty.findings.size - patient.findings.size
  }

  expect patient.waiting_strides() == 25
}

test "a stride waits through a gap in the tilt, and the next sample decides" {
  (falls_at, taught) = each((55_000, 5), (55_050, 12), (70_000, 12))
  tumbler = Robot { ..walker, falls_at }
  blind = tumbler.lines(20_000, 55_000).filter(line => not line.contains("tilt"))
  expect strides_from(tumbler.lines(0, 20_000) + blind + tumbler.lines(55_000, 71_000)).size
    == taught
}

fn Recorder.take_fall_times(edit self) -> List<Int> { @take_falls().map(fall => Int(fall.at)) }

test "a reported fall is found once, in whatever order its lines arrive" (seed: u64) {
  var rng = random.new(seed), recorder = new_recorder(), now = Clock.monotonic()
  var lines: List<Text> = ["4000 fall", "4000 fall", "4300 fall", "5000 fall", "5000 fall"]
  lines += ["4000 tilt 2", "4500 tilt 2", "4600 tilt 80"]
  rng.shuffle(edit lines)
  for line in lines {
    now = now + Duration.from_ms(rng.below(1_500))
    recorder.receive(line, now)
  }

  recorder.end_run()
  expect recorder.take_falls().map(extent) == [(4_000, 4_000, 4_600)]
}

test "a robot that freezes, and keeps sending its fall line, has fallen once" {
  var recorder = new_recorder()
  now = Clock.monotonic()
  for i in 0..100 { recorder.receive("900 tilt 0\n1000 fall", now + 200ms * i) }

  revival = each(
    "1100 tilt 0",
    "1000 tilt 0",
    "1100 tilt 0\n1000 fall",
    "2000 fall",
    "1100 tilt 0\n1200 tilt 90",
  )
  recorder.receive(revival, now + 20s)
  recorder.receive("3001 fall", now + 22s)
  recorder.end_run()
  expect recorder.take_fall_times() == [1_000, 3_001]
}

test "copies of the strides that led into a reported fall don't teach in the next run" {
  var recorder = new_recorder()
  now = Clock.monotonic()
  datagram = walker.lines(0, 6_010).join("\n") + "\n6000 fall"
  for i in 0..4 { recorder.receive(datagram, now + 2s * i) }

  recorder.receive(walker.lines(6_010, 12_000).join("\n"), now + 7s)
  recorder.end_run()
  expect recorder.take_findings() is [:fall(_)]
}

test "a run that begins as the last one did, but for its fall line, keeps those samples" {
  var recorder = new_recorder()
  now = Clock.monotonic()
  recorder.hold(0, 4_000, 2, now)
  recorder.receive("4000 fall", now)
  recorder.hold(4_000, 10_000, 2, now)
  recorder.hold(0, 4_500, 2, now + 2s)
  recorder.receive("4500 fall", now + 2s)
  recorder.end_run()
  expect recorder.take_falls().map(extent) == [(0, 4_000, 6_000), (0, 4_500, 4_400)]
}

test "a robot that restarts can report a fall at about the time of its last" {
  var recorder = new_recorder()
  now = Clock.monotonic()
  again = each(3_700, 3_800, 3_900)
  recorder.hold(3_000, 3_800, 0, now)
  recorder.receive("3800 fall\n3800 fall", now)
  recorder.hold(3_000, 3_700, 1, now + 3s)
  recorder.receive("{again} fall", now + 3s)
  recorder.end_run()
  expect recorder.take_fall_times() == [3_800, again]
}

test "a fall line isn't lost for overtaking the sample that shows a restart" {
  var recorder = new_recorder()
  now = Clock.monotonic()
  recorder.hold(50_000, 51_000, 0, now)
  recorder.hold(0, 700, 0, now + 700ms)
  recorder.receive("900 fall", now + 900ms)
  recorder.hold(700, 5_000, 0, now + 1s)
  expect recorder.take_falls().map(extent) == [(0, 900, 2_900)]
}

// Returns where each stride that teaches begins and ends, for a robot with just a foot and a tilt.
fn spans_taught(last: Int, is_sent_regularly: Bool, is_down: fn(Int) -> Bool) -> List<(Int, Int)> {
  var lines = List<Text>()
  for at in 0..=last by 10 {
    if at % 500 == 0 { lines.push("{at} tilt 2") }
    if is_sent_regularly or at == 0 or is_down(at) != is_down(at - 10) {
      lines.push("{at} foot left {if is_down(at) { "down" } else { "up" }}")
    }
  }

  findings_from(lines).filter_map(finding => {
    :good_stride(good) = finding else return none
    (Int(good.span.start), Int(good.span.end))
  })
}

test "wherever the foot scuffs or flickers, only real strides teach, and those clear of it do" (
  seed: u64,
  is_sent_regularly: Bool,
) {
  var rng = random.new(seed), blips = List<(Int, Int)>(), stride = rng.below(4)
  (stance, swing) = (10 * (20 + rng.below(80)), 10 * (20 + rng.below(80)))
  pace = stance + swing
  while stride < 20 {
    // These are within README.md's limit, so a scuff ends 50 ms or more before the foot lands.
    (from, room) = if rng.below(2) == 0 { (10, stance - 20) } else { (stance + 10, swing - 60) }
    length = 10 + 10 * rng.below(min(15, (min(stance, swing) - 1) / 30))
    start = stride * pace + from + 10 * rng.below((room - length) / 10 + 1)
    blips.push((start, start + length))
    stride += 2 + rng.below(6)
  }

  taught = spans_taught(20 * pace + 5_490, is_sent_regularly, at => {
    (at % pace < stance) != blips.any(((start, end)) => start <= at < end)
  })

  expect taught.all(((start, end)) => start % pace == 0 and end == start + pace)
  for index in 2..20 {
    if blips.any(blip => (blip.0 / pace - index).abs() <= 2) { continue }
    expect taught.has((index * pace, (index + 1) * pace))
  }
}

test "steady walking teaches each stride, however briefly the foot is down or up between stands" (
  seed: u64,
  is_sent_regularly: Bool,
) {
  var rng = random.new(seed)
  stance = 10 + 10 * rng.below([5, 100][rng.below(2)])
  pace = stance + 50 + 10 * rng.below([5, 100][rng.below(2)])

  // It twice takes ten strides and then stands.
  lap = 10 * pace + 6_000
  taught = spans_taught(2 * lap, is_sent_regularly, at => {
    at % lap >= 10 * pace or at % lap % pace < stance
  })

  starts = [0, lap].flat_map(began => List.filled_by(8, i => began + (i + 2) * pace))
  expect taught == starts.map(start => (start, start + pace))
}

test "a new run finds the same, in whatever order its first datagrams arrive" (seed: u64) {
  var rng = random.new(seed), recorder = new_recorder(), arrivals = List<(Int, Text)>()
  now = Clock.monotonic()
  recorder.hold(50_000, 51_000, 0, now)

  // It's heard again within the second in which it can't yet be told from a stray.
  heard_from = rng.below(1_000)
  (tumbler, stands_at) = (Robot { ..walker, falls_at: 50 + rng.below(2_000) }, 10 * rng.below(200))
  lines = tumbler.lines(0, stands_at) + ["{stands_at} mode stand"] + tumbler.lines(stands_at, 4_000)
  for line in lines {
    sample = telemetry.parse_sample(line) else panic("the robot sends valid lines")
    arrivals.push((heard_from + sample.point.at + rng.below(1_001), line))
  }

  arrivals.sort_by(arrival => arrival.0)
  for (at, line) in arrivals { recorder.receive(line, now + Duration.from_ms(at)) }

  recorder.end_run()
  expect recorder.take_findings() == findings_from(lines)
  expect recorder.counts.refused.values().sum() == 0
}

test "copies of a fall don't save it again, in any order with a late sample from then on" (
  seed: u64,
  has_fall_line: Bool,
) {
  var rng = random.new(seed), recorder = new_recorder()
  now = Clock.monotonic()
  var lines =
    List.filled_by(60, i => "{100 * i} tilt {if i < 40 or has_fall_line { 2 } else { 80 }}")
  if has_fall_line { lines.insert(41, "4000 fall") }
  recorder.receive(lines.join("\n"), now)

  var late: List<Text> = ["{4_000 + [0, 0, 1, 100, 500][rng.below(5)]} joint knee 1"]
  for line in lines[37..44] { late.grow_by(rng.below(3), line) }

  rng.shuffle(edit late)
  recorder.receive(late.join("\n"), now + 1_200ms)
  recorder.end_run()
  expect recorder.take_fall_times() == [4_000]
}

test "a run that only differs from the last once that had tipped keeps its samples and its fall" {
  var recorder = new_recorder()
  now = Clock.monotonic()
  (first_difference, falls_at) = each(
    ("4000 tilt 81", 4_000),
    ("4000 tilt 2", 4_100),
    ("4000 joint knee 6\n4000 tilt 81", 4_000),
    ("4000 joint knee 6\n4000 tilt 2", 4_100),
  )
  recorder.hold(0, 4_000, 2, now)
  recorder.hold(4_000, 6_000, 80, now)
  recorder.hold(0, 4_000, 2, now + 2s)
  recorder.receive(first_difference, now + 2s)
  recorder.hold(4_100, 5_000, 80, now + 2s)
  recorder.end_run()
  expect recorder.take_falls().map(extent) == [(0, 4_000, 5_900), (0, falls_at, 4_900)]
}
