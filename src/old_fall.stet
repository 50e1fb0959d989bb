// Keeps a new run from saving the last run's fall again.
//
// A robot may begin two runs alike, so a new run can't refuse every copy of the last one's samples.
// Instead, the recorder asks two questions:
// - `bars_copy`, of each copy that came before the run began. It's left out if it led into a fall.
// - `is_repeated_by`, of each fall that the run finds, since more copies may come later.
import ./balance { TiltLimit }
import ./fall { Fall }
import ./history { History, max_lag_ms, max_leap_ms }
import ./series
import ./telemetry { Channel, Point, Sample, Time }

// How the robot had gone down in the last run, by the time on its clock that the new one began.
pub type OldFall {
  tipped_at: Time?,
  fall_line_at: Time?,    // the latest one that it was still sending
  triggers: Set<Sample>,  // Copies of these could begin the fall again.
}

// `has_come` says whether a copy of a sample came before the new run began.
pub fn OldFall.new(
  past: History,
  began: Time,
  limit: TiltLimit,
  has_come: fn(Sample) -> Bool,
) -> OldFall {
  fall_lines = as_samples(:fall, past.points(:fall, began - max_leap_ms, began + 1))
  tilts = as_samples(:tilt, past.points(:tilt, began - max_leap_ms, began + max_lag_ms + 1))
  tips = tilts.filter(tilt => tilt.point.at <= began and balance.reaches_limit(tilt.point, limit))

  var triggers = Set.of(fall_lines.filter(line => line.point.at >= began - max_lag_ms))
  if tips.last() is some(last) {
    triggers.extend(tilts.filter(tilt => {
      tilt.point.at < last.point.at or balance.reaches_limit(tilt.point, limit)
    }))
  }

  OldFall {
    // In the millisecond that the new run begins with, only a copy shows that it tipped too.
    tipped_at: tips.last_where(tip => tip.point.at < began or has_come(tip))?.point.at,
    fall_line_at: fall_lines.last_where(line => has_come(line))?.point.at,
    triggers,
  }
}

// Whether the new run has to begin without a copy of a sample from this time.
pub fn OldFall.bars_copy(self, at: Time) -> Bool {
  [@tipped_at, @fall_line_at].any(down => down is some(down_at) and at <= down_at)
}

// A fall isn't a new one if it follows that fall line too closely, or it's only made of copies.
pub fn OldFall.is_repeated_by(self, fall: Fall) -> Bool {
  (@fall_line_at is some(at) and fall.at <= at + balance.same_fall_ms)
    or triggers_of(fall).all(sample => @triggers.has(sample))
}

// What made the fall: its fall line, or else the tilt that tipped and the one before.
fn triggers_of(fall: Fall) -> List<Sample> {
  if samples_of(fall, :fall, fall.at).first() is some(line) { return [line] }
  copy samples_of(fall, :tilt, 0).last_items(2)
}

// The fall's samples of one channel, from `start` through its trigger.
fn samples_of(fall: Fall, channel: Channel, start: Int) -> List<Sample> {
  trace = fall.traces.first_where(each => each.channel == channel) else return []
  as_samples(channel, series.between(trace.points, start, fall.at + 1))
}

fn as_samples(channel: Channel, points: [Point]) -> List<Sample> {
  points.map(point => Sample { channel, point })
}
