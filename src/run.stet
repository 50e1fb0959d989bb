// One run of the robot, during which its clock only goes forward. A run reviews its history as that
// settles, so it sees the samples in order, and cuts out what's worth saving.
import ./balance { Balance }
import ./fall { Fall }
import ./gait { Gait, run_up_ms, max_stride_ms, Span }
import ./history { History }
import ./modes { Modes }
import ./settings { Settings }
import ./stride { Stride }
import ./telemetry { Channel, Point, Refusal, Sample, Time }
import ./walk { GoodStride, Walk }

// A capture shows `run_up_ms` before its trigger, and this much after.
const aftermath_ms = 2_000

// This is enough to still hold the longest stride when it's cut out, with the samples around it.
// Those may be a quarter of a stride to each side, and the tilt that clears them a second late.
const history_ms = max_stride_ms + max_stride_ms / 2 + run_up_ms + 1_000

pub type Finding = fall(Fall) | good_stride(GoodStride)

pub type Run {
  pub readonly history: History,
  review: Review,
  heard: ProofOnly<List<Sample>> = proof_only([]),  // every sample that was accepted
}
  claim @review.done_before == @history.settled_before()
  claim every at in @review.open_falls { at + 2_000 >= @review.done_before }
  claim if @review.balance.latest is some(latest) { latest < @review.done_before }
  claim @review.has_none_due()

  // Each tilt sample is judged as soon as it has settled.
  claim every sample in @heard {
    if sample.channel is :tilt and sample.point.at < @history.settled_before() {
      @review.balance.seen.has(sample.point)
    }
  }

  claim every point in @review.balance.seen { @heard.has(Sample { channel: :tilt, point }) }

  // So is each fall line.
  claim every point: Point {
    @review.balance.fall_lines.has(point)
      == (@heard.has(Sample { channel: :fall, point }) and point.at < @history.settled_before())
  }

  // The timeline comes from just the mode lines that have settled.
  claim every sample: Sample {
    @review.modes.seen.has(sample)
      == (@heard.has(sample)
        and sample.channel is :mode(_)
        and sample.point.at < @history.settled_before())
  }

  // The history holds all that a fall or a stride can still need.
  claim every sample in @heard {
    if sample.point.at >= @history.settled_before() - 21_000 { @history.has(sample) }
  }

  // It holds nothing that wasn't heard, and it rolls on.
  claim every sample: Sample {
    if @history.has(sample) {
      @heard.has(sample) and sample.point.at >= @history.settled_before() / 1_000 * 1_000 - 22_000
    }
  }

// What has been made of the history so far.
type Review {
  foot: Text,
  balance: Balance,
  gait: Gait = Gait(),
  modes: Modes,
  walk: Walk,
  done_before: Int,
  open_falls: List<Time> = [],  // These are waiting for their aftermath.

  // These are good, but are waiting for the samples just after them to be cleared.
  uncut_strides: List<Span> = [],
  closed_falls: ProofOnly<List<Time>> = proof_only([]),  // These have been handed over.
  cut_strides: ProofOnly<List<Span>> = proof_only([]),   // These have been given to a walk.
  gait_strides: ProofOnly<List<Span>> = proof_only([]),  // Of those, these weren't standing.
  taught: ProofOnly<List<Span>> = proof_only([]),        // These have been handed over.
}
  claim @balance.falls == @closed_falls + @open_falls
  claim every span in @uncut_strides { @balance.stayed_upright(span.start, span.end + 5_000) }

  // The robot has stayed up ever since each waiting stride began.
  claim every good in @walk.waiting {
    not @balance.was_down_since(good.span.start)
      and @balance.latest is some(latest)
      and latest >= good.span.end + 5_000
  }

  // The walk has counted just the good strides of its gaits since the robot was last down.
  claim 0 <= @walk.stride_count <= @gait_strides.size
  claim every i, span in @gait_strides {
    (i < @gait_strides.size - @walk.stride_count) == @balance.was_down_since(span.start)
      and @balance.latest is some(latest)
      and latest >= span.end
  }

  // Only tipping over or a fall line within its lead costs a stride.
  claim every span in @cut_strides {
    @taught.has(span)
      or @walk.holds(span)
      or @balance.went_down_before_reaching(span.end, span.end + @walk.lead * 1_000)
  }

pub fn Run.new(settings: Settings, start: Time) -> Run {
  claim result.review.walk.lead == settings.lead

  empty = History(start)
  review = Review {
    foot: settings.foot,
    balance: Balance(settings.tilt_limit),
    modes: Modes(settings.settle_ms),
    walk: Walk(settings.lead),
    done_before: empty.settled_before(),
  }

  Run { history: empty, review }
}

pub fn Run.add(edit self, sample: Sample, edit findings: List<Finding>) fails Refusal {
  claim @heard == if succeeds { old @heard + [sample] } else { old @heard }
  claim if fails { History.add failed _ }
  claim @review.balance.limit == old @review.balance.limit
  claim @review.walk.lead == old @review.walk.lead

  // Each fall is handed over once, when no more of its samples can come, and it has them all.
  claim (old findings).is_prefix_of(findings)
  claim @review.closed_falls == old @review.closed_falls + fall_times(findings[old findings.size..])
  claim every finding in findings[old findings.size..] {
    if finding is :fall(fall) {
      fall.shows(@heard) and fall.at + 2_000 < @history.settled_before()
    }
  }

  // No stride that leads into a fall teaches, and no such fall can still be heard of.
  claim every finding in findings[old findings.size..] {
    if finding is :good_stride(good) {
      not @leads_into_fall(good)
        and good.suspect_through(@review.walk.lead) < @history.settled_before()
    }
  }

  claim @review.has_taught(old @review.taught, findings[old findings.size..])

  @history.add(sample)
  @heard = proof_only(@heard + [sample])
  settled = @history.settled_before()
  if settled == @review.done_before { return }

  // Forgetting moves every sample that's kept, so it's only done once a second.
  is_new_second = settled / 1_000 != @review.done_before / 1_000
  @review.advance(@history, settled, edit findings)
  if is_new_second {
    @history.forget_before(settled - history_ms)
    @review.gait.forget_before(settled - history_ms)
    @review.modes.forget_before(settled - history_ms)
  }
}

pub fn Run.waiting_strides(self) -> Int { @review.walk.waiting.size }

pub fn Run.waiting_modes(self) -> List<Text> { @review.walk.waiting.map(good => good.stride.mode) }

// No more samples will come, so a fall makes do with as much of its aftermath as there is.
// The strides that are still waiting teach. Returns the run's history.
pub fn Run.finish(take self, edit findings: List<Finding>) -> History {
  claim (old findings).is_prefix_of(findings)
  claim every finding in findings[old findings.size..] {
    if finding is :fall(fall) { fall.shows(old @heard) }
  }

  claim every finding in findings[old findings.size..] {
    if finding is :good_stride(good) { not (old self).leads_into_fall(good) }
  }

  // Each stride that was waiting teaches, unless the robot tipped over or sent a fall line since.
  claim every span in old @review.cut_strides {
    (old @review.taught).has(span)
      or teaches(findings[old findings.size..], span)
      or (any line in points_in(old @heard, :fall) { line.at >= span.end })
      or any tilt in points_in(old @heard, :tilt) {
        tilt.at >= span.end and balance.is_tipped(tilt, old @review.balance.limit)
      }
  }

  // No fall is left behind: each that began has now been handed over once, and there's no other.
  claim balance.are_the_falls(
    old @review.closed_falls + fall_times(findings[old findings.size..]),
    points_in(old @heard, :tilt),
    points_in(old @heard, :fall),
    old @review.balance.limit,
  )

  var last_review = take @review
  last_review.advance(@history, @history.newest + aftermath_ms + 1, edit findings)
  prove every tilt in last_review.balance.seen { points_in(old @heard, :tilt).has(tilt) }
  prove every line in last_review.balance.fall_lines { points_in(old @heard, :fall).has(line) }
  spec reviewed = findings
  spec last_walk = last_review.walk
  hand_over(last_review.walk.take_all(), edit findings)
  prove last_review.has_taught(old @review.taught, findings[old findings.size..])
  prove every good in last_walk.waiting { teaches(findings[old findings.size..], good.span) }
  prove every span in old @review.cut_strides { last_review.cut_strides.has(span) }
  prove fall_times(findings[reviewed.size..]).size == 0
  prove findings[old findings.size..] == reviewed[old findings.size..] + findings[reviewed.size..]
  proof balance.order_is_ignored(
    last_review.balance,
    points_in(old @heard, :tilt),
    points_in(old @heard, :fall),
  )
  take @history
}

// Reviews the history up to `end`.
fn Review.advance(edit self, past: History, end: Int, edit findings: List<Finding>) {
  proved require @done_before <= end
  claim (old @cut_strides).is_prefix_of(@cut_strides)
  claim @done_before == end and @balance.limit == old @balance.limit
  claim adds_between(old @balance.seen, @balance.seen, past.samples(:tilt), old @done_before, end)
  claim adds_between(
    old @balance.fall_lines,
    @balance.fall_lines,
    past.samples(:fall),
    old @done_before,
    end,
  )
  claim every line: Sample {
    @modes.seen.has(line)
      == ((old @modes.seen).has(line)
        or (past.mode_lines.has(line) and old @done_before <= line.point.at < end))
  }

  claim (old findings).is_prefix_of(findings)
  claim @closed_falls == old @closed_falls + fall_times(findings[old findings.size..])
  claim every at in @open_falls { at + 2_000 >= end }
  claim @has_none_due()
  claim every finding in findings[old findings.size..] {
    if finding is :fall(fall) {
      fall.is_cut_from(past)
        and fall.at + 2_000 < end
        and ((old @open_falls).has(fall.at) or fall.at >= old @done_before)
    }
  }

  claim @walk.lead == old @walk.lead and @has_cleared(findings[old findings.size..])
  claim @has_taught(old @taught, findings[old findings.size..])

  start = replace(edit @done_before, end)
  for contact in past.points(:foot(@foot), start, end) { @gait.observe(contact) }
  for line in past.mode_lines_between(start, end) { @modes.observe(line) }

  @follow_balance(past, start, end, edit findings)
  @advance_strides(past, edit findings, can_wait: not @balance.is_overdue(end))
  spec strides = findings[old findings.size..]
  falls = @close_falls(past)
  spec added = falls.map(fall => Finding.fall(fall))
  prove fall_times(strides).size == 0
  findings.append(falls.map(fall => Finding.fall(fall)))
  prove findings[old findings.size..] == strides + added
}

// Judges the tilt samples and fall lines from `start`, and before `end`, in order of time.
fn Review.follow_balance(
  edit self,
  past: History,
  start: Int,
  end: Int,
  edit findings: List<Finding>,
) {
  proved require start <= end
  claim adds_between(old @balance.seen, @balance.seen, past.samples(:tilt), start, end)
  claim adds_between(old @balance.fall_lines, @balance.fall_lines, past.samples(:fall), start, end)
  claim @has_moved_on(old self, old findings, findings, start)

  var reached = start
  fall_lines = past.points(:fall, start, end)
  for index, line in fall_lines {
    invariant reached == if index == 0 { start } else { fall_lines[index - 1].at }
    invariant start <= reached <= end
    invariant @balance.fall_lines == old @balance.fall_lines + fall_lines[..index]
    invariant adds_between(old @balance.seen, @balance.seen, past.samples(:tilt), start, reached)
    invariant @has_moved_on(old self, old findings, findings, start)

    @follow_tilt(past, reached, line.at, edit findings)
    @follow_fall_line(past, line, edit findings)
    reached = line.at
  }

  @follow_tilt(past, reached, end, edit findings)
}

// The same, for a time with no fall line.
fn Review.follow_tilt(
  edit self,
  past: History,
  start: Int,
  end: Int,
  edit findings: List<Finding>,
) {
  claim @balance.fall_lines == old @balance.fall_lines
  claim adds_between(old @balance.seen, @balance.seen, past.samples(:tilt), start, end)
  claim @has_moved_on(old self, old findings, findings, start)

  tilts = past.points(:tilt, start, end)
  for index, tilt in tilts {
    invariant @balance.seen == old @balance.seen + tilts[..index]
    invariant @balance.extends(old @balance)
    invariant every at in @open_falls { (old @open_falls).has(at) or at >= start }

    // Only strides are handed over here, and each has been cleared.
    invariant adds_only_strides(old findings, findings)
    invariant @walk.lead == old @walk.lead and @has_cleared(findings[old findings.size..])
    invariant @has_taught(old @taught, findings[old findings.size..])

    // A stride can teach ahead of standing that came before it. Teaching between any two samples
    // keeps that order the same however they arrived.
    @advance_strides(past, edit findings, can_wait: not @balance.is_interrupted_by(tilt))
    previous = @balance.latest
    if balance.reaches_limit(tilt, @balance.limit) { @walk = Walk(@walk.lead) }
    if @balance.observe(tilt) { @open_falls.push(tilt.at) }

    // Any stride that's still to be cut out is still good, since this sample didn't interrupt it.
    prove every span in @uncut_strides { @balance.stayed_upright(span.start, span.end + 5_000) }
    @uncut_strides.append(@newly_good(previous))
  }
}

// A fall line ends the walk, as tipping over does.
fn Review.follow_fall_line(edit self, past: History, line: Point, edit findings: List<Finding>) {
  claim @balance.fall_lines == old @balance.fall_lines + [line]
    and @balance.seen == old @balance.seen
  claim @has_moved_on(old self, old findings, findings, line.at)

  @advance_strides(past, edit findings, can_wait: false)
  @walk = Walk(@walk.lead)
  if @balance.observe_fall_line(line) { @open_falls.push(line.at) }
}

// Returns the strides that the latest tilt sample has shown to be good, in order, given the time of
// the one before. That's a second earlier at most if any is good, so only one can be of standing.
fn Review.newly_good(edit self, previous: Time?) -> List<Span> {
  // Each begins once settling is over, and is in one mode from its start through its end.
  claim every span in result {
    any stint in @modes.timeline.stints { stint.settled_at <= span.start and span.end < stint.end }
  }

  var good = @gait.take_good_strides(@balance).filter(span => {
    @modes.timeline.is_in_one_gait(span)
      and not @gait.doubts(span.start)
      and not @gait.doubts(span.end)
  })

  if previous is some(at)
      and @modes.timeline.second_stood(at - run_up_ms) is some(second)
      and @balance.stayed_upright(second.start, second.end + run_up_ms) {
    good.insert(0, second)
  }

  good
}

// Returns the falls whose aftermath has been reviewed.
fn Review.close_falls(edit self, past: History) -> List<Fall> {
  claim @closed_falls == old @closed_falls + result.map(fall => fall.at)
  claim old @open_falls == result.map(fall => fall.at) + @open_falls
  claim every fall in result { fall.is_cut_from(past) and fall.at + 2_000 < @done_before }
  claim every at in @open_falls { at + 2_000 >= @done_before }

  var falls = List<Fall>()
  while @open_falls.first() is some(at) and at + aftermath_ms < @done_before {
    falls.push(@cut_fall(past, at))
    _ = @open_falls.remove(0)
    @closed_falls = proof_only(@closed_falls + [at])
  }

  falls
}

fn Review.cut_fall(self, past: History, at: Time) -> Fall {
  claim result.at == at and result.is_cut_from(past)
  claim every part in result.timeline.stints {
    any stint in @modes.timeline.stints { part.matches_before(at + 2_001, stint) }
  }

  start = at - run_up_ms
  end = at + aftermath_ms + 1

  // The first samples belong to a stride that began before them.
  touchdowns = @gait.touchdowns.filter(touchdown => start - max_stride_ms <= touchdown < end)
  Fall(
    at,
    past.traces(start, end),
    touchdowns,
    past.mode_lines_between(start, end),
    @modes.between(start, end),
    gait.foot_interval_ms(past.points(:foot(@foot), start, end)),
  )
}

// Cuts out the good strides that are ready, and hands over those that are due to teach.
fn Review.advance_strides(edit self, past: History, edit findings: List<Finding>, can_wait: Bool) {
  claim adds_only_strides(old findings, findings)
  claim @walk.lead == old @walk.lead and @has_cleared(findings[old findings.size..])
  claim @has_taught(old @taught, findings[old findings.size..])
  claim @has_none_due()

  // A good stride only stops waiting here by teaching.
  claim findings.size + @uncut_strides.size + @walk.waiting.size
    == old findings.size + old @uncut_strides.size + old @walk.waiting.size
  claim (old @cut_strides).is_prefix_of(@cut_strides)
  claim can_wait or @uncut_strides.is_empty()

  @cut_ready_strides(past, can_wait)
  due = @walk.take_due(@balance.latest else return)
  @taught = proof_only(@taught + due.map(good => good.span))
  hand_over(due, edit findings)
}

// A stride's ends are interpolated from samples that lie outside it, and those mustn't lead into a
// fall either. So a good stride is cut out once they're all cleared, or no more can be. The walk
// then holds it until it's due.
fn Review.cut_ready_strides(edit self, past: History, can_wait: Bool) {
  while @uncut_strides.first() is some(span) {
    last = span.end + stride.max_gap_ms(span)
    if can_wait and not @balance.stayed_upright(span.start, last + run_up_ms) { break }
    cut = @cut_stride(past, span)
    @gait_strides =
      proof_only(if cut.mode == "stand" { @gait_strides } else { @gait_strides + [span] })
    @walk.add(span, cut)
    @cut_strides = proof_only(@cut_strides + [span])
    _ = @uncut_strides.remove(0)
  }
}

fn hand_over(take strides: List<GoodStride>, edit findings: List<Finding>) {
  claim adds_only_strides(old findings, findings)
  claim findings.size == old findings.size + old strides.size
  claim every i in old findings.size..findings.size {
    findings[i] is :good_stride(good) and identical(good, (old strides)[i - old findings.size])
  }

  for good in take strides { findings.push(:good_stride(good)) }
}

fn Review.cut_stride(self, past: History, span: Span) -> Stride {
  // Strides that lead into a fall never teach the normal range.
  proved require @balance.is_clear(span.start, span.end + 5_000)

  // Nor does any sample that leads into one.
  claim before Stride.new(_, cut, traces, _) {
    cut == span and every trace in traces {
      every point in trace.points { @balance.is_clear(point.at, point.at + 5_000) }
    }
  }

  claim before Stride.new(_, _, _, timeline) { timeline.stints == @modes.timeline.stints }

  // Every other sample within a quarter of the stride's length is there to shape it.
  claim before Stride.new(_, _, traces, _) {
    every channel: Channel {
      every point in past.samples(channel) {
        if 4 * (span.start - point.at) <= span.end - span.start
            and 4 * (point.at - span.end) <= span.end - span.start
            and @balance.was_seen_upright(point.at, point.at + 5_000) {
          history.holds(traces, channel, point)
        }
      }
    }
  }

  (some(since), some(latest)) = (@balance.on_feet_since(), @balance.latest)
    else panic("a good stride is cut out before the robot stops being upright")
  reach = stride.max_gap_ms(span)
  first = max(span.start - reach, since)
  last = min(span.end + reach, latest - run_up_ms)
  Stride(@foot, span, past.traces(first, last + 1), @modes.timeline)
}

// What the balance calls clear is clear of every sample that the run accepted, or ever will.
pub proof fn clear_means_no_fall(run: Run, start: Int, end: Int) {
  require run.review.balance.is_clear(start, end)
  claim end < run.history.settled_before()
  claim every sample in run.heard {
    if start <= sample.point.at <= end { not says_down(sample, run.review.balance.limit) }
  }
}

spec fn says_down(sample: Sample, limit: Int) -> Bool {
  sample.channel is :fall or (sample.channel is :tilt and balance.is_tipped(sample.point, limit))
}

spec fn Run.leads_into_fall(self, good: GoodStride) -> Bool {
  any sample in @heard {
    says_down(sample, @review.balance.limit)
      and good.span.start <= sample.point.at <= good.suspect_through(@review.walk.lead)
  }
}

// Since `earlier`, falls have only been opened from `start` on, and only cleared strides handed
// over.
spec fn Review.has_moved_on(
  self,
  earlier: Review,
  before: [Finding],
  after: [Finding],
  start: Int,
) -> Bool {
  @balance.extends(earlier.balance)
    and @walk.lead == earlier.walk.lead
    and earlier.cut_strides.is_prefix_of(@cut_strides)
    and adds_only_strides(before, after)
    and @has_cleared(after[before.size..])
    and @has_taught(earlier.taught, after[before.size..])
    and every at in @open_falls { earlier.open_falls.has(at) or at >= start }
}

// Each of these strides has been followed for as long as it has to be, with the robot never down.
spec fn Review.has_cleared(self, findings: [Finding]) -> Bool {
  every finding in findings {
    if finding is :good_stride(good) {
      @balance.is_clear(good.span.start, good.suspect_through(@walk.lead))
    }
  }
}

// A stride only waits if it's not among the first five, and no tilt sample is the lead past its
// end.
spec fn Review.has_none_due(self) -> Bool {
  every good in @walk.waiting {
    good.has_to_wait()
      and @balance.latest is some(latest)
      and latest < good.span.end + @walk.lead * 1_000
  }
}

spec fn teaches(findings: [Finding], span: Span) -> Bool {
  any finding in findings { finding is :good_stride(good) and good.span == span }
}

// Each stride that counts as having taught did so earlier, or is among these findings.
spec fn Review.has_taught(self, earlier: [Span], findings: [Finding]) -> Bool {
  every span in @taught { earlier.has(span) or teaches(findings, span) }
}

spec fn points_in(samples: [Sample], channel: Channel) -> [Point] {
  claim every point: Point { result.has(point) == samples.has(Sample { channel, point }) }

  samples.filter(sample => sample.channel == channel).map(sample => sample.point)
}

spec fn fall_times(findings: [Finding]) -> [Time] {
  findings.filter_map(finding => if finding is :fall(fall) { fall.at } else { none })
}

// `after` has just what `before` had, and the points from `start` and before `end`.
spec fn adds_between(
  before: [Point],
  after: [Point],
  points: [Point],
  start: Int,
  end: Int,
) -> Bool {
  every point: Point {
    after.has(point) == (before.has(point) or (points.has(point) and start <= point.at < end))
  }
}

spec fn adds_only_strides(before: [Finding], after: [Finding]) -> Bool {
  before.is_prefix_of(after) and every i in before.size..after.size { after[i] is :good_stride(_) }
}
