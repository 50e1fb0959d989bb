// Turns datagrams into findings. It decides by the server's clock when a run of the robot is over.
import ./finding { Finding }
import ./history { History, max_lag_ms, max_leap_ms }
import ./old_fall { OldFall }
import ./run { Run }
import ./settings { Settings }
import ./telemetry { Refusal, Sample, Time }

// A run is over after this long without a new sample.
const max_silence = 5s

// After this long without a new sample, one that doesn't fit the run means that the robot
// restarted. Any sooner, it may be a stray, so it's set aside.
const restart_pause = 1s

pub data Counts { samples: Int = 0, refused: Map<Refusal, Int> = Map() }

pub type Recorder {
  settings: Settings,
  run: Run? = none,
  ended: History? = none,  // The last run's history is kept for as long as copies from it may come.
  last_heard: MonotonicTime? = none,
  last_recorded: MonotonicTime? = none,
  last_datagram: List<u8> = [],  // the latest that had a sample to record

  // These were refused since the run last took a sample, and may be the start of the next run.
  set_aside: Map<Sample, Refusal> = Map(),
  old_fall: OldFall? = none,  // what this run mustn't save again
  findings: List<Finding> = [],
  pub readonly counts: Counts = Counts {},
}

pub fn Recorder.new(settings: Settings) -> Recorder { Recorder { settings } }

pub fn Recorder.receive(edit self, datagram: [u8], now: MonotonicTime) {
  @notice_silence(now)
  is_resent = datagram == @last_datagram
  samples_before = @counts.samples
  for line in datagram.split('\n') {
    if line.trim().is_empty() { continue }
    @record(line, now, is_resent) catch reason { @counts.refused.increment(reason) }
  }

  if @counts.samples > samples_before {
    @last_datagram.clear()
    @last_datagram.extend(datagram)
  }
}

fn Recorder.record(edit self, line: [u8], now: MonotonicTime, is_resent: Bool) fails Refusal {
  sample = telemetry.parse_sample(line) else fail :malformed
  @last_heard = now

  // A copy never begins a run, since that would cut a capture short, or replay its fall.
  may_restart = @run is none or has_passed(restart_pause, @last_recorded, now)
  if may_restart and not is_resent and not @is_copy(sample) and not @fits_run(sample) {
    @end_run()
    @start_run(sample.point.at, now)
  }

  @add(sample, now) catch reason {
    if reason is :off_clock | :repeated { @set_aside[sample] = reason }
    fail reason
  }
}

fn Recorder.is_copy(self, sample: Sample) -> Bool {
  (@run?.history.held_for(sample) else @ended?.held_for(sample)) == sample
}

fn Recorder.fits_run(self, sample: Sample) -> Bool {
  @run is some(current)
    and current.history.fits_clock(sample.point.at)
    and current.history.held_for(sample) is none
}

fn Recorder.add(edit self, sample: Sample, now: MonotonicTime) fails Refusal {
  edit current = @run else fail :repeated  // Anything but a copy would have begun a run.
  var found = List<Finding>()
  current.add(sample, edit found)
  @keep(found)
  @set_aside.clear()
  @last_recorded = now
  @counts.samples += 1
}

fn Recorder.keep(edit self, take found: List<Finding>) {
  for finding in take found {
    is_old = finding is :fall(fall) and (@old_fall?.is_repeated_by(fall) else false)
    if not is_old { @findings.push(finding) }
  }
}

// Begins a run for a sample at this time.
fn Recorder.start_run(edit self, at: Time, now: MonotonicTime) {
  refused = replace(edit @set_aside, Map())
  @old_fall = @ended.map(past => OldFall(past, at, @settings.tilt_limit, each => refused.has(each)))
  first_samples = @first_samples(refused, at)
  @ended = none
  @run = Run(@settings, first_samples.first()?.0.point.at else at)
  for (sample, reason) in first_samples { @add_refused(sample, reason, now) }
}

// Picks the refused samples that belong to a run which begins at this time, in order.
fn Recorder.first_samples(
  self,
  refused: Map<Sample, Refusal>,
  began: Time,
) -> List<(Sample, Refusal)> {
  var picked = refused.filter_map((sample, reason) => {
    if @belongs_in_run(sample, began) { (sample, reason) } else { none }
  })

  picked.sort_by(((sample, _)) => sample.point.at)
  picked
}

fn Recorder.belongs_in_run(self, sample: Sample, began: Time) -> Bool {
  at = sample.point.at
  if at < began - max_leap_ms { return false }

  // A sample that overtook the run's first may be the only word of a fall or a mode.
  if not @is_copy(sample) { return at <= began + max_lag_ms }
  at <= began and not (@old_fall?.bars_copy(at) else false)
}

// If the run takes a sample that was refused before, it no longer counts as dropped.
fn Recorder.add_refused(edit self, sample: Sample, reason: Refusal, now: MonotonicTime) {
  @add(sample, now) catch _ { return }  // It's already counted as refused.
  @counts.refused.get_or_insert(reason, 0) -= 1
}

// Call this regularly, since a robot that breaks as it lands sends nothing more.
pub fn Recorder.notice_silence(edit self, now: MonotonicTime) {
  if has_passed(max_silence, @last_recorded, now) { @end_run() }
  if has_passed(max_silence, @last_heard, now) {
    @ended = none
    @last_datagram.clear()
    @set_aside = Map()
  }
}

fn has_passed(duration: Duration, since: MonotonicTime?, now: MonotonicTime) -> Bool {
  since is some(then) and now - then >= duration
}

pub fn Recorder.end_run(edit self) {
  over = @run.take() else return
  var found = List<Finding>()
  @ended = over.finish(edit found)
  @keep(found)
}

pub fn Recorder.waiting_strides(self) -> Int { @run?.waiting_strides() else 0 }

// The mode of each stride that's waiting.
pub fn Recorder.waiting_modes(self) -> List<Text> { @run?.waiting_modes() else [] }

// Returns what has been found since the last call, oldest first.
pub fn Recorder.take_findings(edit self) -> List<Finding> { replace(edit @findings, []) }
