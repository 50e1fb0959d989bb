// Goes through a run's history in order of time, and cuts out its falls and its good strides.
import ./balance { Balance }
import ./fall { Fall }
import ./finding { adds_only_strides, fall_times, Finding, hand_over, teaches }
import ./gait { Gait, max_stride_ms, run_up_ms, Span }
import ./history { History }
import ./modes { Modes }
import ./settings { Settings }
import ./stride { Stride }
import ./telemetry { Channel, Point, Sample, Time }
import ./walk { GoodStride, Walk }

// A capture shows `run_up_ms` before its trigger, and this much after.
pub const aftermath_ms = 2_000

// What has been made of the history so far.
pub type Review {
  foot: Text,
  pub readonly balance: Balance,
  gait: Gait = Gait(),
  pub readonly modes: Modes,
  pub readonly walk: Walk,
  pub readonly done_before: Int,
  pub readonly open_falls: List<Time> = [],  // These are waiting for their aftermath.

  // These are good, but are waiting for the samples just after them to be cleared.
  uncut_strides: List<Span> = [],
  // These have been handed over.
  pub readonly closed_falls: ProofOnly<List<Time>> = proof_only([]),
  // These have been given to a walk.
  pub readonly cut_strides: ProofOnly<List<Span>> = proof_only([]),
  gait_strides: ProofOnly<List<Span>> = proof_only([]),         // Of those, these weren't standing.
  pub readonly taught: ProofOnly<List<Span>> = proof_only([]),  // These have been handed over.
}
  claim @balance.falls == @closed_falls + @open_falls
  claim every span in @uncut_strides { @balance.stayed_upright(span.start, span.end + 5_000) }

  // The robot has stayed up ever since each waiting stride began.
  claim every good in @walk.waiting {
    not @balance.was_down_since(good.span.start)
      and @balance.latest is some(latest)
      and latest >= good.span.end + 5_000
  }

  // The walk has counted just the good strides of its gaits since the robot was last down.
  claim 0 <= @walk.stride_count <= @gait_strides.size
  claim every i, span in @gait_strides {
    (i < @gait_strides.size - @walk.stride_count) == @balance.was_down_since(span.start)
      and @balance.latest is some(latest)
      and latest >= span.end
  }

  // Only tipping over or a fall line within its lead costs a stride.
  claim every span in @cut_strides {
    @taught.has(span)
      or @walk.holds(span)
      or @balance.went_down_before_reaching(span.end, span.end + @walk.lead * 1_000)
  }

pub fn Review.new(settings: Settings, done_before: Int) -> Review {
  Review {
    foot: settings.foot,
    balance: Balance(settings.tilt_limit),
    modes: Modes(settings.settle_ms),
    walk: Walk(settings.lead),
    done_before,
  }
}

// Reviews the history up to `end`.
pub fn Review.advance(edit self, past: History, end: Int, edit findings: List<Finding>) {
  proved require @done_before <= end
  claim (old @cut_strides).is_prefix_of(@cut_strides)
  claim @done_before == end and @balance.limit == old @balance.limit
  claim adds_between(old @balance.seen, @balance.seen, past.samples(:tilt), old @done_before, end)
  claim adds_between(
    old @balance.fall_lines,
    @balance.fall_lines,
    past.samples(:fall),
    old @done_before,
    end,
  )
  claim every line: Sample {
    @modes.seen.has(line)
      == ((old @modes.seen).has(line)
        or (past.mode_lines.has(line) and old @done_before <= line.point.at < end))
  }

  claim (old findings).is_prefix_of(findings)
  claim @closed_falls == old @closed_falls + fall_times(findings[old findings.size..])
  claim every at in @open_falls { at + 2_000 >= end }
  claim @has_none_due()
  claim every finding in findings[old findings.size..] {
    if finding is :fall(fall) {
      fall.is_cut_from(past)
        and fall.at + 2_000 < end
        and ((old @open_falls).has(fall.at) or fall.at >= old @done_before)
    }
  }

  claim @walk.lead == old @walk.lead and @has_cleared(findings[old findings.size..])
  claim @has_taught(old @taught, findings[old findings.size..])

  start = replace(edit @done_before, end)
  for contact in past.points(:foot(@foot), start, end) { @gait.observe(contact) }
  for line in past.mode_lines_between(start, end) { @modes.observe(line) }

  @follow_balance(past, start, end, edit findings)
  @advance_strides(past, edit findings, can_wait: not @balance.is_overdue(end))
  spec strides = findings[old findings.size..]
  falls = @close_falls(past)
  spec added = falls.map(fall => Finding.fall(fall))
  prove fall_times(strides).size == 0
  findings.append(falls.map(fall => Finding.fall(fall)))
  prove findings[old findings.size..] == strides + added
}

// Judges the tilt samples and fall lines from `start`, and before `end`, in order of time.
fn Review.follow_balance(
  edit self,
  past: History,
  start: Int,
  end: Int,
  edit findings: List<Finding>,
) {
  proved require start <= end
  claim adds_between(old @balance.seen, @balance.seen, past.samples(:tilt), start, end)
  claim adds_between(old @balance.fall_lines, @balance.fall_lines, past.samples(:fall), start, end)
  claim @has_moved_on(old self, old findings, findings, start)

  var reached = start
  fall_lines = past.points(:fall, start, end)
  for index, line in fall_lines {
    invariant reached == if index == 0 { start } else { fall_lines[index - 1].at }
    invariant start <= reached <= end
    invariant @balance.fall_lines == old @balance.fall_lines + fall_lines[..index]
    invariant adds_between(old @balance.seen, @balance.seen, past.samples(:tilt), start, reached)
    invariant @has_moved_on(old self, old findings, findings, start)

    @follow_tilt(past, reached, line.at, edit findings)
    @follow_fall_line(past, line, edit findings)
    reached = line.at
  }

  @follow_tilt(past, reached, end, edit findings)
}

// The same, for a time with no fall line.
fn Review.follow_tilt(
  edit self,
  past: History,
  start: Int,
  end: Int,
  edit findings: List<Finding>,
) {
  claim @balance.fall_lines == old @balance.fall_lines
  claim adds_between(old @balance.seen, @balance.seen, past.samples(:tilt), start, end)
  claim @has_moved_on(old self, old findings, findings, start)

  tilts = past.points(:tilt, start, end)
  for index, tilt in tilts {
    invariant @balance.seen == old @balance.seen + tilts[..index]
    invariant @balance.extends(old @balance)
    invariant every at in @open_falls { (old @open_falls).has(at) or at >= start }

    // Only strides are handed over here, and each has been cleared.
    invariant adds_only_strides(old findings, findings)
    invariant @walk.lead == old @walk.lead and @has_cleared(findings[old findings.size..])
    invariant @has_taught(old @taught, findings[old findings.size..])

    // A stride can teach ahead of standing that came before it. Teaching between any two samples
    // keeps that order the same however they arrived.
    @advance_strides(past, edit findings, can_wait: not @balance.is_interrupted_by(tilt))
    previous = @balance.latest
    if balance.reaches_limit(tilt, @balance.limit) { @walk = Walk(@walk.lead) }
    if @balance.observe(tilt) { @open_falls.push(tilt.at) }

    // Any stride that's still to be cut out is still good, since this sample didn't interrupt it.
    prove every span in @uncut_strides { @balance.stayed_upright(span.start, span.end + 5_000) }
    @uncut_strides.append(@newly_good(previous))
  }
}

// A fall line ends the walk, as tipping over does.
fn Review.follow_fall_line(edit self, past: History, line: Point, edit findings: List<Finding>) {
  claim @balance.fall_lines == old @balance.fall_lines + [line]
    and @balance.seen == old @balance.seen
  claim @has_moved_on(old self, old findings, findings, line.at)

  @advance_strides(past, edit findings, can_wait: false)
  @walk = Walk(@walk.lead)
  if @balance.observe_fall_line(line) { @open_falls.push(line.at) }
}

// Returns the strides that the latest tilt sample has shown to be good, in order, given the time of
// the one before. That's a second earlier at most if any is good, so only one can be of standing.
fn Review.newly_good(edit self, previous: Time?) -> List<Span> {
  // Each begins once settling is over, and is in one mode from its start through its end.
  claim every span in result {
    any stint in @modes.timeline.stints { stint.settled_at <= span.start and span.end < stint.end }
  }

  var good =
    @gait.take_passed_strides(@balance).filter(span => @modes.timeline.is_in_one_gait(span))
  if previous is some(at)
      and @modes.timeline.second_stood(at - run_up_ms) is some(second)
      and @balance.stayed_upright(second.start, second.end + run_up_ms) {
    good.insert(0, second)
  }

  good
}

// Returns the falls whose aftermath has been reviewed.
fn Review.close_falls(edit self, past: History) -> List<Fall> {
  claim @closed_falls == old @closed_falls + result.map(fall => fall.at)
  claim old @open_falls == result.map(fall => fall.at) + @open_falls
  claim every fall in result { fall.is_cut_from(past) and fall.at + 2_000 < @done_before }
  claim every at in @open_falls { at + 2_000 >= @done_before }

  var falls = List<Fall>()
  while @open_falls.first() is some(at) and at + aftermath_ms < @done_before {
    falls.push(@cut_fall(past, at))
    _ = @open_falls.remove(0)
    @closed_falls = proof_only(@closed_falls + [at])
  }

  falls
}

fn Review.cut_fall(self, past: History, at: Time) -> Fall {
  claim result.at == at and result.is_cut_from(past)
  claim every part in result.timeline.stints {
    any stint in @modes.timeline.stints { part.matches_before(at + 2_001, stint) }
  }

  start = at - run_up_ms
  end = at + aftermath_ms + 1

  // The first samples belong to a stride that began before them.
  touchdowns = @gait.touchdowns.filter(touchdown => start - max_stride_ms <= touchdown < end)
  Fall(
    at,
    past.traces(start, end),
    touchdowns,
    past.mode_lines_between(start, end),
    @modes.between(start, end),
    gait.foot_interval_ms(past.points(:foot(@foot), start, end)),
  )
}

// Cuts out the good strides that are ready, and hands over those that are due to teach.
fn Review.advance_strides(edit self, past: History, edit findings: List<Finding>, can_wait: Bool) {
  claim adds_only_strides(old findings, findings)
  claim @walk.lead == old @walk.lead and @has_cleared(findings[old findings.size..])
  claim @has_taught(old @taught, findings[old findings.size..])
  claim @has_none_due()

  // A good stride only stops waiting here by teaching.
  claim findings.size + @uncut_strides.size + @walk.waiting.size
    == old findings.size + old @uncut_strides.size + old @walk.waiting.size
  claim (old @cut_strides).is_prefix_of(@cut_strides)
  claim can_wait or @uncut_strides.is_empty()

  @cut_ready_strides(past, can_wait)
  due = @walk.take_due(@balance.latest else return)
  @taught = proof_only(@taught + due.map(good => good.span))
  hand_over(due, edit findings)
}

// A stride's ends are interpolated from samples that lie outside it, and those mustn't lead into a
// fall either. So a good stride is cut out once they're all cleared, or no more can be. The walk
// then holds it until it's due.
fn Review.cut_ready_strides(edit self, past: History, can_wait: Bool) {
  while @uncut_strides.first() is some(span) {
    last = span.end + stride.max_gap_ms(span)
    if can_wait and not @balance.stayed_upright(span.start, last + run_up_ms) { break }
    cut = @cut_stride(past, span)
    @gait_strides =
      proof_only(if cut.mode == "stand" { @gait_strides } else { @gait_strides + [span] })
    @walk.add(span, cut)
    @cut_strides = proof_only(@cut_strides + [span])
    _ = @uncut_strides.remove(0)
  }
}

fn Review.cut_stride(self, past: History, span: Span) -> Stride {
  // Strides that lead into a fall never teach the normal range.
  proved require @balance.is_clear(span.start, span.end + 5_000)

  // Nor does any sample that leads into one.
  claim before Stride.new(_, cut, traces, _) {
    cut == span and every trace in traces {
      every point in trace.points { @balance.is_clear(point.at, point.at + 5_000) }
    }
  }

  claim before Stride.new(_, _, _, timeline) { timeline.stints == @modes.timeline.stints }

  // Every other sample within a quarter of the stride's length is there to shape it.
  claim before Stride.new(_, _, traces, _) {
    every channel: Channel {
      every point in past.samples(channel) {
        if 4 * (span.start - point.at) <= span.end - span.start
            and 4 * (point.at - span.end) <= span.end - span.start
            and @balance.was_seen_upright(point.at, point.at + 5_000) {
          history.holds(traces, channel, point)
        }
      }
    }
  }

  (some(since), some(latest)) = (@balance.on_feet_since(), @balance.latest)
    else panic("a good stride is cut out before the robot stops being upright")
  reach = stride.max_gap_ms(span)
  first = max(span.start - reach, since)
  last = min(span.end + reach, latest - run_up_ms)
  Stride(@foot, span, past.traces(first, last + 1), @modes.timeline)
}

pub fn Review.forget_before(edit self, time: Int) {
  proved require time < modes.end_of_time

  @gait.forget_before(time)
  @modes.forget_before(time)
}

pub fn Review.into_waiting_strides(take self) -> List<GoodStride> {
  var last_walk = take @walk
  last_walk.take_all()
}

// Since `earlier`, falls have only been opened from `start` on, and only cleared strides handed
// over.
spec fn Review.has_moved_on(
  self,
  earlier: Review,
  before: [Finding],
  after: [Finding],
  start: Int,
) -> Bool {
  @balance.extends(earlier.balance)
    and @walk.lead == earlier.walk.lead
    and earlier.cut_strides.is_prefix_of(@cut_strides)
    and adds_only_strides(before, after)
    and @has_cleared(after[before.size..])
    and @has_taught(earlier.taught, after[before.size..])
    and every at in @open_falls { earlier.open_falls.has(at) or at >= start }
}

// Each of these strides has been followed for as long as it has to be, with the robot never down.
spec fn Review.has_cleared(self, findings: [Finding]) -> Bool {
  every finding in findings {
    if finding is :good_stride(good) {
      @balance.is_clear(good.span.start, good.suspect_through(@walk.lead))
    }
  }
}

// A stride only waits if it's not among the first five, and no tilt sample is the lead past its
// end.
pub spec fn Review.has_none_due(self) -> Bool {
  every good in @walk.waiting {
    good.has_to_wait()
      and @balance.latest is some(latest)
      and latest < good.span.end + @walk.lead * 1_000
  }
}

// Each stride that counts as having taught did so earlier, or is among these findings.
pub spec fn Review.has_taught(self, earlier: [Span], findings: [Finding]) -> Bool {
  every span in @taught { earlier.has(span) or teaches(findings, span) }
}

// `after` has just what `before` had, and the points from `start` and before `end`.
spec fn adds_between(
  before: [Point],
  after: [Point],
  points: [Point],
  start: Int,
  end: Int,
) -> Bool {
  every point: Point {
    after.has(point) == (before.has(point) or (points.has(point) and start <= point.at < end))
  }
}
