// Stretches a stride to a common length, so that quick and slow ones can be compared.
import ./gait { Span }
import ./history { Trace }
import ./modes { Timeline }
import ./telemetry { Angle, Point }

pub const steps = 100

// A joint's angle at each hundredth of a stride, including both ends.
pub type Shape = List<Angle> where it.size == steps + 1

pub data Stride {
  foot: Text,  // whose touchdowns it runs between
  mode: Text = modes.walking,
  length_ms: Int,
  shapes: Map<Text, Shape>,
  foot_interval_ms: Int = 0,  // Its touchdowns may have been heard this late.
}

// Across a longer gap between samples, a joint's shape would be a guess.
pub fn max_gap_ms(span: Span) -> Int { span.length() / 4 }

// A joint is left out if its samples don't cover the stride. That can take one from up to
// `max_gap_ms` past each end of the span, which has to be from the stride's own mode.
pub fn Stride.new(foot: Str, span: Span, traces: [Trace], timeline: Timeline) -> Stride {
  // What the robot does in one mode never teaches another.
  claim timeline.was_in(result.mode, span.start)
  claim before stretch(used, _) {
    any first in timeline.stints {
      first.start <= span.start < first.end
        and every point in used { timeline.was_in(first.mode, point.at) }
    }
  }

  stint = timeline.stint_at(span.start) else panic("the timeline reaches back to a good stride")
  var shapes = Map<Text, Shape>()
  for trace in traces {
    :joint(name) = trace.channel else continue
    points = needed_for(span, trace.points)
    if not points.all(
      point => timeline.stint_at(point.at) is some(own) and own.mode == stint.mode
    ) {
      continue
    }

    shapes[name] = stretch(points, span) else continue
  }

  contacts = traces.first_where(trace => trace.channel == :foot(foot))?.points else []
  foot_interval_ms = gait.foot_interval_ms(contacts)
  Stride { foot, mode: stint.mode, length_ms: span.length(), shapes, foot_interval_ms }
}

// The samples in the span, and the nearest one past each end that has none of its own.
fn needed_for(span: Span, points: [Point]) -> [Point] {
  from_start = points[max(points.partition_point(point => point.at <= span.start) - 1, 0)..]
  from_start.first_items(from_start.partition_point(point => point.at < span.end) + 1)
}

fn stretch(points: [Point], span: Span) -> Shape? {
  var angles = List<Angle>()
  for step in 0..=steps {
    scaled_time = span.start * steps + span.length() * step
    angles.push(try interpolate(points, scaled_time, max_gap_ms(span)))
  }

  angles
}

// The time is multiplied by `steps`, since a step needn't fall on a whole millisecond.
fn interpolate(points: [Point], scaled_time: Int, max_gap: Int) -> Angle? {
  index = points.partition_point(point => point.at * steps < scaled_time)
  after = try points.get(index)
  if after.at * steps == scaled_time { return after.value }

  before = try points.get(index - 1)
  gap = after.at - before.at
  if gap > max_gap { return none }
  rise = (after.value - before.value) * (scaled_time - before.at * steps) / (gap * steps)
  Angle(before.value + rise)
}
