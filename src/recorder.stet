// Turns datagrams into findings. It decides by the server's clock when a run of the robot is over.
import ./history { max_leap_ms }
import ./run { Finding, Run, Settings }
import ./telemetry { Refusal, Sample, Time }

// A run is over after this long without a sample.
const max_silence = 5s

// After this long without a sample, one that doesn't fit the clock means that the robot restarted.
// Any sooner, it may be a stray, so it's set aside.
const restart_pause = 1s

pub data Counts { samples: Int = 0, refused: Map<Refusal, Int> = Map() }

pub type Recorder {
  settings: Settings,
  run: Run? = none,
  last_heard: MonotonicTime? = none,
  last_datagram: List<u8> = [],  // the latest that had a sample to record

  // These were refused since the run last took a sample, and may be the start of the next run.
  set_aside: Map<Sample, Refusal> = Map(),
  findings: List<Finding> = [],
  pub readonly counts: Counts = Counts {},
}

pub fn Recorder.new(settings: Settings) -> Recorder { Recorder { settings } }

pub fn Recorder.receive(edit self, datagram: [u8], now: MonotonicTime) {
  @notice_silence(now)
  is_copy = datagram == @last_datagram
  samples_before = @counts.samples
  for line in datagram.split('\n') {
    if line.trim().is_empty() { continue }
    @record(line, now, is_copy) catch reason { @counts.refused.increment(reason) }
  }

  if @counts.samples > samples_before {
    @last_datagram.clear()
    @last_datagram.extend(datagram)
  }
}

fn Recorder.record(edit self, line: [u8], now: MonotonicTime, is_copy: Bool) fails Refusal {
  sample = telemetry.parse_sample(line) else fail :malformed
  at = sample.point.at

  // A late copy of a long datagram is behind the clock too, and would replay any fall that it has.
  if not is_copy and @run?.fits_clock(at) == false and @was_silent(restart_pause, now) {
    @end_run()
  }

  if @run is none { @start_run(at, now) }

  edit current = @run else panic("a run has just been started")
  current.add(sample, edit @findings) catch reason {
    if reason is :off_clock { @set_aside[sample] = reason }
    fail reason
  }

  @set_aside.clear()
  @last_heard = now
  @counts.samples += 1
}

// Begins a run for a sample at this time, with those that were set aside just before it.
fn Recorder.start_run(edit self, at: Time, now: MonotonicTime) {
  var earlier = replace(edit @set_aside, Map()).entry_list()
  earlier.retain(entry => at - max_leap_ms <= entry.key.point.at <= at)
  earlier.sort_by(entry => entry.key.point.at)

  var started = Run(@settings, earlier.first()?.key.point.at else at)
  for entry in earlier {
    started.add(entry.key, edit @findings) catch _ { continue }  // It's already counted as refused.
    @counts.refused.get_or_insert(entry.value, 0) -= 1
    @counts.samples += 1
  }

  @run = started
  @last_heard = now
}

// Call this regularly, since a robot that breaks as it lands sends nothing more.
pub fn Recorder.notice_silence(edit self, now: MonotonicTime) {
  if not @was_silent(max_silence, now) { return }
  @end_run()
  @set_aside.clear()
}

fn Recorder.was_silent(self, duration: Duration, now: MonotonicTime) -> Bool {
  @last_heard is some(heard) and now - heard >= duration
}

pub fn Recorder.end_run(edit self) {
  if @run.take() is some(ended) { ended.finish(edit @findings) }
}

// Returns what has been found since the last call, oldest first.
pub fn Recorder.take_findings(edit self) -> List<Finding> { replace(edit @findings, []) }
