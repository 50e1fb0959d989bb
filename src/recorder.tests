import ./run { Fall }

fn new_recorder() -> Recorder { Recorder(Settings { tilt_limit: 45 }) }

// Sends the same tilt every 100 ms, from `start` and before `end`, with the knee beside it.
fn Recorder.hold(edit self, start: Int, end: Int, tilt: Int, now: MonotonicTime) {
  for at in start..end by 100 { @receive("{at} tilt {tilt}\n{at} joint knee 5", now) }
}

fn Recorder.take_falls(edit self) -> List<Fall> {
  @take_findings().filter_map(finding => if finding is :fall(fall) { fall } else { none })
}

// The times of the first tilt sample, the trigger and the last tilt sample.
fn extent(fall: Fall) -> (Int, Int, Int) {
  tilt = fall.traces.first_where(trace => trace.channel is :tilt) else panic("a fall has tilt")
  (tilt.points[0].at, fall.at, tilt.points[tilt.points.size - 1].at)
}

test "a fall is found once, with five seconds before it and two after" {
  var recorder = new_recorder()
  now = Clock.monotonic()
  fell_at = each(60_000, 60_900)
  recorder.hold(0, fell_at, 0, now)
  recorder.hold(fell_at, 120_000, 90, now)
  expect recorder.take_falls().map(extent) == [(fell_at - 5_000, fell_at, fell_at + 2_000)]
}

test "two falls whose seconds overlap are each found whole" {
  var recorder = new_recorder()
  now = Clock.monotonic()
  recorder.hold(0, 6_000, 0, now)
  recorder.hold(6_000, 6_100, 50, now)
  recorder.hold(6_100, 7_500, 0, now)
  recorder.hold(7_500, 20_000, 90, now)
  expect recorder.take_falls().map(extent) == [(1_000, 6_000, 8_000), (2_500, 7_500, 9_500)]
}

test "a fall is found even if its trigger is the last sample" {
  var recorder = new_recorder()
  now = Clock.monotonic()
  recorder.hold(0, 1_000, 0, now)
  recorder.receive("1000 tilt 45", now)
  recorder.notice_silence(now + 4_999ms)
  expect recorder.take_falls().is_empty()
  recorder.notice_silence(now + 5s)
  expect recorder.take_falls().map(extent) == [(0, 1_000, 1_000)]
}

test "a robot that restarts begins a new run, and the old run's fall is kept" {
  var recorder = new_recorder()
  now = Clock.monotonic()
  recorder.hold(0, 4_000, 0, now)
  recorder.hold(4_000, 4_200, 90, now)
  recorder.hold(500, 3_000, 0, now + 1s)
  recorder.hold(3_000, 3_100, 90, now + 1s)
  recorder.end_run()
  expect recorder.take_falls().map(extent) == [(0, 4_000, 4_100), (500, 3_000, 3_000)]
}

test "a stray time doesn't disturb the run" {
  var recorder = new_recorder()
  now = Clock.monotonic()
  recorder.hold(0, 6_000, 0, now)
  recorder.receive("999999999 tilt 90\n50 tilt 90", now + 999ms)
  recorder.hold(6_000, 10_000, 90, now + 1s)
  expect recorder.take_falls().map(extent) == [(1_000, 6_000, 8_000)]
  expect recorder.counts.refused.get(:off_clock) == 2
}
