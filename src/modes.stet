// Follows a run's mode lines, to tell what the robot was doing at each time.
import ./gait { Span }
import ./telemetry { Sample, Time }

// Each run begins in this gait.
pub const walking = "walk"

// This means holding still. Every other mode is a gait.
pub const standing = "stand"

// How many milliseconds the robot takes to settle after a change of mode.
pub type Settle = Int where 0 <= it <= 5_000

// Standing is cut into strides of this length.
pub const second_ms = 1_000

pub const end_of_time = 1 << 48

// The robot was in this mode from `start`, and before `end`. Only a change ends a stint.
pub data Stint { mode: Text, start: Time, settled_at: Int, end: Int = end_of_time }

fn Stint.can_teach(self, span: Span) -> Bool { @settled_at <= span.start and span.end < @end }

// The stint began with the run, or with a line that names its mode. None since has named another.
pub spec fn Stint.follows(self, lines: [Sample], settle_ms: Int) -> Bool {
  ((@mode == "walk" and @start == 0 and @settled_at == 0)
      or (@settled_at == @start + settle_ms
        and any line in lines { line.channel == :mode(@mode) and line.point.at == @start }))
    and every line in lines {
      if line.channel is :mode(name) and @start <= line.point.at < @end { name == @mode }
    }
}

pub spec fn Stint.matches_before(self, time: Int, other: Stint) -> Bool {
  @mode == other.mode
    and @start == other.start
    and @settled_at == other.settled_at
    and min(@end, time) == min(other.end, time)
}

const first_stint = Stint { mode: walking, start: 0, settled_at: 0 }

// Each stint begins where the one before ends.
pub type Timeline { pub readonly stints: List<Stint> = [first_stint], first_named: Time? = none }
  // The robot is never in two modes at once.
  claim every stint in @stints { stint.start <= stint.end }
  claim every j in 0..@stints.size {
    every i in 0..j { @stints[i].end <= @stints[j].start }
  }

pub fn Timeline.new() -> Timeline { Timeline {} }

pub spec fn Timeline.was_in(self, mode: Text, at: Int) -> Bool {
  any stint in @stints { stint.mode == mode and stint.start <= at < stint.end }
}

// The index of the stint that this time is in.
pub fn Timeline.find(self, at: Int) -> Int? {
  claim match result {
    some(i) => 0 <= i < @stints.size and @stints[i].start <= at < @stints[i].end
    none => every other in @stints { at < other.start or at >= other.end }
  }

  index = @stints.partition_point(stint => stint.end <= at)
  stint = try @stints.get(index)
  if stint.start <= at < stint.end { index } else { none }
}

pub fn Timeline.stint_at(self, at: Int) -> read Stint? { @stints[try @find(at)] }

// The mode at this time, if the run had named one by then.
pub fn Timeline.named_at(self, at: Time) -> Text? {
  if at < try @first_named { none } else { @stint_at(at)?.mode }
}

// Whether the span begins once settling is over, and is in one gait from its start through its end.
pub fn Timeline.is_in_one_gait(self, span: Span) -> Bool {
  claim result == any stint in @stints {
    stint.mode != "stand"
      and max(stint.start, stint.settled_at) <= span.start
      and span.end < stint.end
  }

  @stint_at(span.start) is some(stint) and stint.mode != standing and stint.can_teach(span)
}

// The second of standing that this time is in, if the robot stood through its end.
pub fn Timeline.second_stood(self, at: Int) -> Span? {
  claim if result is some(span) {
    span.start <= at < span.end and span.end == span.start + 1_000 and any own in @stints {
      own.mode == "stand" and own.settled_at <= span.start and span.end < own.end
    }
  }

  stint = try @stint_at(at)
  start = at - (at - stint.settled_at).floor_mod(second_ms)
  second = Span { start: try Time.of(start), end: try Time.of(start + second_ms) }
  if stint.mode == standing and stint.can_teach(second) { second } else { none }
}

pub type Modes {
  pub readonly settle_ms: Settle,
  pub readonly timeline: Timeline = Timeline(),
  latest: Time? = none,
  pub readonly seen: ProofOnly<List<Sample>> = proof_only([]),
}
  claim every stint in @timeline.stints { stint.follows(@seen, @settle_ms) }
  claim every line in @seen { @latest is some(latest) and line.point.at <= latest }
  claim @timeline.stints.last() is some(last)
    and last.end == end_of_time
    and last.start <= (@latest else 0)

pub fn Modes.new(settle_ms: Settle) -> Modes { Modes { settle_ms } }

// Takes the next mode line.
pub fn Modes.observe(edit self, line: Sample) {
  require if @latest is some(latest) { line.point.at > latest }
  claim @seen == old @seen + [line] and @settle_ms == old @settle_ms

  // Naming the current mode again isn't a change.
  claim if (old @timeline.stints).last() is some(last) and line.channel == :mode(last.mode) {
    @timeline.stints == old @timeline.stints
  }

  :mode(mode) = line.channel else panic("a mode line names a mode")
  at = line.point.at
  @seen = proof_only(@seen + [line])
  @latest = at
  if @timeline.first_named is none { @timeline.first_named = at }

  edit current = @timeline.stints[@timeline.stints.size - 1]
  if mode == current.mode { return }
  current.end = at
  @timeline.stints.push(Stint { mode, start: at, settled_at: at + @settle_ms })
}

// The timeline from `start` on, as it was before any line from `end` on.
pub fn Modes.between(self, start: Int, end: Int) -> Timeline {
  claim every part in result.stints {
    any stint in @timeline.stints { part.matches_before(end, stint) }
  }

  stints = @timeline.stints
    .filter(stint => start < stint.end and stint.start < end)
    .map(stint => Stint { ..stint, end: if stint.end < end { stint.end } else { end_of_time } })
  is_named = @timeline.first_named is some(at) and at < end
  Timeline { stints, first_named: if is_named { @timeline.first_named } else { none } }
}

pub fn Modes.forget_before(edit self, time: Int) {
  proved require time < end_of_time

  @timeline.stints.retain(stint => stint.end > time)
}
