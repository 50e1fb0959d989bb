// Turns datagrams into findings. It decides by the server's clock when a run of the robot is over.
import ./balance { TiltLimit }
import ./history { History, max_lag_ms, max_leap_ms }
import ./run { Fall, Finding, Run, Settings }
import ./telemetry { Channel, Refusal, Sample, Time }

// A run is over after this long without a new sample.
const max_silence = 5s

// After this long without a new sample, one that doesn't fit the run means that the robot
// restarted. Any sooner, it may be a stray, so it's set aside.
const restart_pause = 1s

pub data Counts { samples: Int = 0, refused: Map<Refusal, Int> = Map() }

pub type Recorder {
  settings: Settings,
  run: Run? = none,
  ended: History? = none,  // The last run's history is kept for as long as copies from it may come.
  last_heard: MonotonicTime? = none,
  last_recorded: MonotonicTime? = none,
  last_datagram: List<u8> = [],  // the latest that had a sample to record

  // These were refused since the run last took a sample, and may be the start of the next run.
  set_aside: Map<Sample, Refusal> = Map(),
  copied_report: Time? = none,  // the last of the old run's fall lines that this one began without
  old_fall: Set<Sample> = Set(),  // Copies of these would replay a fall from before this run began.
  findings: List<Finding> = [],
  pub readonly counts: Counts = Counts {},
}

pub fn Recorder.new(settings: Settings) -> Recorder { Recorder { settings } }

pub fn Recorder.receive(edit self, datagram: [u8], now: MonotonicTime) {
  @notice_silence(now)
  is_resent = datagram == @last_datagram
  samples_before = @counts.samples
  for line in datagram.split('\n') {
    if line.trim().is_empty() { continue }
    @record(line, now, is_resent) catch reason { @counts.refused.increment(reason) }
  }

  if @counts.samples > samples_before {
    @last_datagram.clear()
    @last_datagram.extend(datagram)
  }
}

fn Recorder.record(edit self, line: [u8], now: MonotonicTime, is_resent: Bool) fails Refusal {
  sample = telemetry.parse_sample(line) else fail :malformed
  @last_heard = now

  // A copy never begins a run, since that would cut a capture short, or replay its fall.
  may_restart = @run is none or has_passed(restart_pause, @last_recorded, now)
  if may_restart and not is_resent and not @is_copy(sample) and not @fits_run(sample) {
    @end_run()
    @start_run(sample.point.at, now)
  }

  @add(sample, now) catch reason {
    if reason is :off_clock | :repeated { @set_aside[sample] = reason }
    fail reason
  }
}

fn Recorder.is_copy(self, sample: Sample) -> Bool {
  (@run?.history.held_for(sample) else @ended?.held_for(sample)) == sample
}

fn Recorder.fits_run(self, sample: Sample) -> Bool {
  @run is some(current)
    and current.history.fits_clock(sample.point.at)
    and current.history.held_for(sample) is none
}

fn Recorder.add(edit self, sample: Sample, now: MonotonicTime) fails Refusal {
  edit current = @run else fail :repeated  // Anything but a copy would have begun a run.
  var found = List<Finding>()
  current.add(sample, edit found)
  @keep(found)
  @set_aside.clear()
  @last_recorded = now
  @counts.samples += 1
}

fn Recorder.keep(edit self, take found: List<Finding>) {
  for finding in take found {
    is_replay = finding is :fall(fall) and @is_replay(fall)
    if not is_replay { @findings.push(finding) }
  }
}

// A fall isn't a new one if the last run was already reporting it, or it's only made of copies.
fn Recorder.is_replay(self, fall: Fall) -> Bool {
  (@copied_report is some(at) and fall.at <= at + balance.same_fall_ms)
    or triggers(fall).all(sample => @old_fall.has(sample))
}

// What made the fall: its fall line, or else the tilt that tipped and the one before.
fn triggers(fall: Fall) -> List<Sample> {
  if samples_of(fall, :fall, fall.at).first() is some(report) { return [report] }
  copy samples_of(fall, :tilt, 0).last_items(2)
}

// The fall's samples of one channel, from `start` through its trigger.
fn samples_of(fall: Fall, channel: Channel, start: Int) -> List<Sample> {
  trace = fall.traces.first_where(each => each.channel == channel) else return []
  history.between(trace.points, start, fall.at + 1).map(point => Sample { channel, point })
}

// Begins a run for a sample at this time, with those that were set aside around it.
fn Recorder.start_run(edit self, at: Time, now: MonotonicTime) {
  var earlier = replace(edit @set_aside, Map()).entry_list()
  earlier.retain(entry => {
    // A sample that overtook this one may be the only word of a fall or a mode.
    at - max_leap_ms <= entry.key.point.at <= if @is_copy(entry.key) { at } else { at + max_lag_ms }
  })

  earlier.sort_by(entry => entry.key.point.at)

  // A robot may begin two runs alike, so copies belong here too, unless they'd replay a fall.
  // In the millisecond that this run begins with, only a copy shows that it tipped too.
  tilts = @ended?.points(:tilt, at - max_leap_ms, at + 1) else []
  tipped = tilts.last_where(tilt => {
    balance.reaches_limit(tilt, @settings.tilt_limit)
      and (tilt.at < at
        or earlier.any(entry => entry.key == Sample { channel: :tilt, point: tilt }))
  })?.at

  @copied_report =
    earlier.last_where(entry => entry.key.channel is :fall and @is_copy(entry.key))?.key.point.at
  for down in [tipped, @copied_report] {
    down_at = down else continue
    earlier.retain(entry => entry.key.point.at > down_at or not @is_copy(entry.key))
  }

  // Other copies may still be on their way.
  @old_fall = @ended.take().map(past => replay_triggers(past, at, @settings.tilt_limit)) else Set()
  @run = Run(@settings, earlier.first()?.key.point.at else at)
  for entry in earlier {
    @add(entry.key, now) catch _ { continue }  // It's already counted as refused.
    @counts.refused.get_or_insert(entry.value, 0) -= 1
  }
}

// The samples whose copies could trigger a fall again, if the robot had gone down by this time.
fn replay_triggers(past: History, at: Time, limit: TiltLimit) -> Set<Sample> {
  reports = past.points(:fall, at - max_lag_ms, at + 1)
  var samples = Set.of(reports.map(point => Sample { channel: :fall, point }))
  tilts = past.points(:tilt, at - max_leap_ms, at + max_lag_ms + 1)
  tipped = tilts.last_where(tilt => tilt.at <= at and balance.reaches_limit(tilt, limit))
    else return samples
  for point in tilts {
    if point.at < tipped.at or balance.reaches_limit(point, limit) {
      samples.add(Sample { channel: :tilt, point })
    }
  }

  samples
}

// Call this regularly, since a robot that breaks as it lands sends nothing more.
pub fn Recorder.notice_silence(edit self, now: MonotonicTime) {
  if has_passed(max_silence, @last_recorded, now) { @end_run() }
  if has_passed(max_silence, @last_heard, now) {
    @ended = none
    @last_datagram.clear()
    @set_aside = Map()
  }
}

fn has_passed(duration: Duration, since: MonotonicTime?, now: MonotonicTime) -> Bool {
  since is some(then) and now - then >= duration
}

pub fn Recorder.end_run(edit self) {
  over = @run.take() else return
  var found = List<Finding>()
  @ended = over.finish(edit found)
  @keep(found)
}

pub fn Recorder.waiting_strides(self) -> Int { @run?.waiting_strides() else 0 }

// The mode of each stride that's waiting.
pub fn Recorder.waiting_modes(self) -> List<Text> { @run?.waiting_modes() else [] }

// Returns what has been found since the last call, oldest first.
pub fn Recorder.take_findings(edit self) -> List<Finding> { replace(edit @findings, []) }
