// Follows a run's mode lines, to tell what the robot was doing at each time.
import ./gait { Span }
import ./telemetry { Time }

// Each run begins in this gait.
pub const walking = "walk"

// This means holding still. Every other mode is a gait.
pub const standing = "stand"

// How many milliseconds the robot takes to settle after a change of mode.
pub type Settle = Int where 0 <= it <= 5_000

// Standing is cut into strides of this length.
pub const second_ms = 1_000

const end_of_time = 1 << 48

// The robot was in this mode from `start`, and before `end`. Only a change ends a stint.
pub data Stint { mode: Text, start: Time, settled_at: Int, end: Int = end_of_time }

fn Stint.can_teach(self, span: Span) -> Bool { @settled_at <= span.start and span.end < @end }

const first_stint = Stint { mode: walking, start: 0, settled_at: 0 }

// The stints are in order, and each begins where the one before ends.
pub data Timeline { stints: List<Stint> = [first_stint], first_named: Time? = none }

// The index of the stint that this time is in.
pub fn Timeline.find(self, at: Int) -> Int? {
  index = @stints.partition_point(stint => stint.end <= at)
  stint = try @stints.get(index)
  if stint.start <= at < stint.end { index } else { none }
}

pub fn Timeline.stint_at(self, at: Int) -> read Stint? { @stints[try @find(at)] }

// The mode at this time, if the run had named one by then.
pub fn Timeline.named_at(self, at: Time) -> Text? {
  if at < try @first_named { none } else { @stint_at(at)?.mode }
}

// Whether the span begins once settling is over, and is in one gait from its start through its end.
pub fn Timeline.is_in_one_gait(self, span: Span) -> Bool {
  @stint_at(span.start) is some(stint) and stint.mode != standing and stint.can_teach(span)
}

// The second of standing that this time is in, if the robot stood through its end.
pub fn Timeline.second_stood(self, at: Int) -> Span? {
  stint = try @stint_at(at)
  start = at - (at - stint.settled_at).floor_mod(second_ms)
  second = Span { start: try Time.of(start), end: try Time.of(start + second_ms) }
  if stint.mode == standing and stint.can_teach(second) { second } else { none }
}

pub type Modes { settle_ms: Settle, pub readonly timeline: Timeline = Timeline {} }

pub fn Modes.new(settle_ms: Settle) -> Modes { Modes { settle_ms } }

// Takes the next mode line.
pub fn Modes.observe(edit self, mode: Str, at: Time) {
  if @timeline.first_named is none { @timeline.first_named = at }

  edit current = @timeline.stints[@timeline.stints.size - 1]
  if mode == current.mode { return }
  current.end = at
  @timeline.stints.push(Stint { mode, start: at, settled_at: at + @settle_ms })
}

// The timeline from `start` on, as it was before any line from `end` on.
pub fn Modes.between(self, start: Int, end: Int) -> Timeline {
  stints = @timeline.stints
    .filter(stint => start < stint.end and stint.start < end)
    .map(stint => Stint { ..stint, end: if stint.end < end { stint.end } else { end_of_time } })
  is_named = @timeline.first_named is some(at) and at < end
  Timeline { stints, first_named: if is_named { @timeline.first_named } else { none } }
}

pub fn Modes.forget_before(edit self, time: Int) {
  @timeline.stints.retain(stint => stint.end > time)
}
