// The rolling history. It puts each channel's samples in order, however the network delivered them.
import ./series { between, drop_before, is_in_order }
import ./telemetry { Channel, Point, Refusal, Sample, Time }

// Joints and feet share these places. Tilt and fall lines have one more each.
const shared_places = 127
const max_channels = shared_places + 2

// How far a sample may be behind the newest one, and how far ahead.
pub const max_lag_ms = 1_000
pub const max_leap_ms = 10_000

pub type Trace { pub readonly channel: Channel, pub readonly points: List<Point> }
  claim is_in_order(@points)

pub fn Trace.new(take channel: Channel, take points: List<Point>) -> Trace {
  proved require is_in_order(points)

  Trace { channel, points }
}

pub spec fn holds(traces: [Trace], channel: Channel, point: Point) -> Bool {
  any trace in traces { trace.channel == channel and trace.points.has(point) }
}

// No channel has two traces.
pub spec fn are_distinct(traces: [Trace]) -> Bool {
  every j in 0..traces.size {
    every i in 0..j { traces[i].channel != traces[j].channel }
  }
}

// A channel has one sample for each millisecond at most, which bounds the memory that it takes.
pub type History {
  channels: Map<Channel, List<Point>>,
  pub readonly mode_lines: List<Sample> = [],  // These are one series, whatever they name.
  pub readonly newest: Time,
}
  claim @channels.has(:tilt) and @channels.has(:fall)
  claim is_in_order(@mode_lines)
  claim every channel, _ in @channels { channel is not :mode(_) }
  claim every line in @mode_lines { line.channel is :mode(_) }
  claim every _, points in @channels { is_in_order(points) }
  claim every _, points in @channels {
    every point in points { point.at <= @newest }
  }

pub spec fn History.samples(self, channel: Channel) -> [Point] { @channels.get(channel) else [] }

pub spec fn History.has(self, sample: Sample) -> Bool {
  @samples(sample.channel).has(sample.point) or @mode_lines.has(sample)
}

// The triggers have their places from the start, so that other channels can't crowd them out.
pub fn History.new(start: Time) -> History {
  History {
    channels: Map.of_pairs([(Channel.tilt, List<Point>()), (Channel.fall, List<Point>())]),
    newest: start,
  }
}

// The history before this time is final, since a sample that old is refused.
pub fn History.settled_before(self) -> Int { @newest - max_lag_ms }

pub fn History.fits_clock(self, at: Time) -> Bool {
  @settled_before() <= at <= @newest + max_leap_ms
}

pub fn History.add(edit self, sample: Sample) fails Refusal {
  // What's settled stays settled.
  claim @settled_before() >= old @settled_before()
  claim if sample.point.at < old @newest - 1_000 { fails and identical(self, old self) }
  claim if succeeds { @newest == max(old @newest, sample.point.at) }

  // A sample is taken exactly when it fits the clock, its channel has a place, and it's no repeat.
  // A mode line needs no place, and the two triggers take none of the 127.
  claim succeeds
    == (old @newest - 1_000 <= sample.point.at <= old @newest + 10_000
      and if sample.channel is :mode(_) {
        every line in old @mode_lines { line.point.at != sample.point.at }
      } else {
        (old @channels.size - 2 < 127 or (old @channels).has(sample.channel))
          and every point in (old self).samples(sample.channel) { point.at != sample.point.at }
      })

  // It's added to its own channel, and nothing else changes.
  claim if fails { @newest == old @newest }
  claim every channel: Channel {
    every point: Point {
      @samples(channel).has(point)
        == ((old self).samples(channel).has(point)
          or (succeeds
            and channel is not :mode(_)
            and channel == sample.channel
            and point == sample.point))
    }
  }

  claim every line: Sample {
    @mode_lines.has(line)
      == ((old @mode_lines).has(line) or (succeeds and line.channel is :mode(_) and line == sample))
  }

  Sample { channel, point } = sample
  if not @fits_clock(point.at) { fail :off_clock }
  is_new = if channel is :mode(_) {
    series.insert(edit @mode_lines, sample)
  } else {
    if @channels.size >= max_channels and not @channels.has(channel) { fail :too_many_channels }
    series.insert(edit @channels.get_or_insert(channel, []), point)
  }

  if not is_new { fail :repeated }
  @newest = max(@newest, point.at)
}

// The sample that's held for this one's sensor and time.
pub fn History.held_for(self, sample: Sample) -> Sample? {
  Sample { channel, point } = sample
  if channel is :mode(_) { return @mode_lines_between(point.at, point.at + 1).first() }

  points = try @channels.get(channel)
  Sample { channel, point: try between(points, point.at, point.at + 1).first() }
}

pub fn History.mode_lines_between(self, start: Int, end: Int) -> [Sample] {
  require start <= end
  claim every line: Sample {
    result.has(line) == (@mode_lines.has(line) and start <= line.point.at < end)
  }

  between(@mode_lines, start, end)
}

// Returns a channel's samples from `start`, and before `end`.
pub fn History.points(self, channel: Channel, start: Int, end: Int) -> List<Point> {
  claim is_in_order(result)
  claim every point: Point {
    result.has(point) == (@samples(channel).has(point) and start <= point.at < end)
  }

  points = @channels.get(channel) else return []
  copy between(points, start, end)
}

// The same for every channel that has any. The order doesn't depend on which was heard first.
pub fn History.traces(self, start: Int, end: Int) -> List<Trace> {
  claim are_distinct(result)
  claim every trace in result {
    every point: Point {
      trace.points.has(point) == (@samples(trace.channel).has(point) and start <= point.at < end)
    }
  }

  claim every channel: Channel {
    if any point in @samples(channel) { start <= point.at < end } {
      any trace in result { trace.channel == channel }
    }
  }

  var traces = @channels.map((channel, _) => Trace(channel, @points(channel, start, end)))
  traces.retain(trace => not trace.points.is_empty())
  traces.sort_by(trace => trace.channel.label())
  traces
}

// A channel that's left with no samples gives up its place.
pub fn History.forget_before(edit self, time: Int) {
  claim @newest == old @newest
  claim every channel: Channel {
    every point: Point {
      @samples(channel).has(point) == ((old self).samples(channel).has(point) and point.at >= time)
    }
  }

  claim every line: Sample {
    @mode_lines.has(line) == ((old @mode_lines).has(line) and line.point.at >= time)
  }

  drop_before(edit @mode_lines, time)
  for _, edit points in @channels { drop_before(edit points, time) }
  @channels.retain((channel, points) => channel is :tilt | :fall or not points.is_empty())
}
