// One run of the robot, during which its clock only goes forward. A run reviews its history as that
// settles, so it sees the samples in order, and cuts out what's worth saving.
import ./balance { Balance, TiltLimit }
import ./gait { Gait, lead_ms, max_stride_ms, Span }
import ./history { History, Trace }
import ./normal { Margin }
import ./stride { Stride }
import ./telemetry { Channel, Point, Refusal, Sample, Time }

// A capture shows `lead_ms` before its trigger, and this much after.
const aftermath_ms = 2_000

// This is enough to still hold the longest stride when it teaches, with the samples around it.
// Those may be a quarter of a stride to each side, and the tilt that clears them a second late.
const history_ms = max_stride_ms + max_stride_ms / 2 + lead_ms + 1_000

pub data Settings { tilt_limit: TiltLimit, foot: Text, margin: Margin }

// A fall has its own copy of the samples, so the history can roll on.
pub data Fall { at: Time, traces: List<Trace>, touchdowns: List<Time> }

pub type Finding = fall(Fall) | good_stride(Stride)

pub type Run {
  history: History,
  review: Review,
  heard: ProofOnly<List<Sample>> = proof_only([]),  // every sample that was accepted
}
  claim @review.done_before == @history.settled_before()
  claim if @review.balance.latest is some(latest) { latest < @review.done_before }

  // Each tilt sample is judged as soon as it has settled.
  claim every sample in @heard {
    if sample.channel is :tilt and sample.point.at < @history.settled_before() {
      @review.balance.seen.has(sample.point)
    }
  }

  // The history holds all that a fall or a stride can still need.
  claim every sample in @heard {
    if sample.point.at >= @history.settled_before() - 21_000 {
      @history.samples(sample.channel).has(sample.point)
    }
  }

// What has been made of the history so far.
type Review {
  foot: Text,
  balance: Balance,
  gait: Gait = Gait(),
  done_before: Int,
  open_falls: List<Time> = [],  // These are waiting for their aftermath.

  // These are waiting for the samples just after them to be cleared.
  good_strides: List<Span> = [],
}
  claim every span in @good_strides { @balance.stayed_upright(span.start, span.end + 5_000) }

pub fn Run.new(settings: Settings, start: Time) -> Run {
  empty = History(start)
  review = Review {
    foot: settings.foot,
    balance: Balance(settings.tilt_limit),
    done_before: empty.settled_before(),
  }

  Run { history: empty, review }
}

pub fn Run.fits_clock(self, at: Time) -> Bool { @history.fits_clock(at) }

pub fn Run.add(edit self, sample: Sample, edit findings: List<Finding>) fails Refusal {
  claim @heard == if succeeds { old @heard + [sample] } else { old @heard }

  @history.add(sample)
  @heard = proof_only(@heard + [sample])
  settled = @history.settled_before()
  if settled == @review.done_before { return }

  // Forgetting moves every sample that's kept, so it's only done once a second.
  is_new_second = settled / 1_000 != @review.done_before / 1_000
  @review.advance(@history, settled, edit findings)
  if is_new_second {
    @history.forget_before(settled - history_ms)
    @review.gait.forget_before(settled - history_ms)
  }
}

// No more samples will come, so a fall makes do with as much of its aftermath as there is.
pub fn Run.finish(take self, edit findings: List<Finding>) {
  var last_review = take @review
  last_review.advance(@history, @history.newest + aftermath_ms + 1, edit findings)
}

// What the balance calls clear is clear of every tilt sample that the run accepted, or ever will.
pub proof fn clear_means_no_fall(run: Run, start: Int, end: Int) {
  require run.review.balance.is_clear(start, end)
  claim end < run.history.settled_before()
  claim every sample in run.heard {
    if sample.channel is :tilt and start <= sample.point.at <= end {
      not balance.is_tipped(sample.point, run.review.balance.limit)
    }
  }
}

fn Review.advance(edit self, past: History, end: Int, edit findings: List<Finding>) {
  proved require @done_before <= end
  claim @done_before == end
  claim every tilt: Point {
    @balance.seen.has(tilt)
      == ((old @balance.seen).has(tilt)
        or (past.samples(:tilt).has(tilt) and old @done_before <= tilt.at < end))
  }

  start = replace(edit @done_before, end)
  for contact in past.points(:foot(@foot), start, end) { @gait.observe(contact) }

  tilts = past.points(:tilt, start, end)
  for index, tilt in tilts {
    invariant @balance.seen == old @balance.seen + tilts[..index]

    if @balance.is_interrupted_by(tilt) { @teach(past, edit findings, can_wait: false) }
    if @balance.observe(tilt) { @open_falls.push(tilt.at) }
    @good_strides.append(@gait.take_good_strides(@balance))
  }

  @teach(past, edit findings, can_wait: not @balance.is_overdue(end))

  while @open_falls.first() is some(at) and at + aftermath_ms < end {
    findings.push(:fall(@cut_fall(past, at)))
    _ = @open_falls.remove(0)
  }
}

fn Review.cut_fall(self, past: History, at: Time) -> Fall {
  start = at - lead_ms
  end = at + aftermath_ms + 1

  // The first samples belong to a stride that began before them.
  touchdowns = @gait.touchdowns.filter(touchdown => start - max_stride_ms <= touchdown < end)
  Fall { at, traces: past.traces(start, end), touchdowns }
}

// A stride's ends are interpolated from samples that lie outside it, and those mustn't lead into a
// fall either. So a good stride waits until they're all cleared, or until no more can be.
fn Review.teach(edit self, past: History, edit findings: List<Finding>, can_wait: Bool) {
  while @good_strides.first() is some(span) {
    last = span.end + stride.max_gap_ms(span)
    if can_wait and not @balance.stayed_upright(span.start, last + lead_ms) { return }
    findings.push(:good_stride(@cut_stride(past, span)))
    _ = @good_strides.remove(0)
  }
}

fn Review.cut_stride(self, past: History, span: Span) -> Stride {
  // Strides that lead into a fall never teach the normal range.
  proved require @balance.is_clear(span.start, span.end + 5_000)

  // Nor does any sample that leads into one.
  claim before Stride.new(_, cut, traces) {
    cut == span and every trace in traces {
      every point in trace.points { @balance.is_clear(point.at, point.at + 5_000) }
    }
  }

  // Every other sample within a quarter of the stride's length is there to shape it.
  claim before Stride.new(_, _, traces) {
    every channel: Channel {
      every point in past.samples(channel) {
        if 4 * (span.start - point.at) <= span.end - span.start
            and 4 * (point.at - span.end) <= span.end - span.start
            and @balance.was_seen_upright(point.at, point.at + 5_000) {
          history.holds(traces, channel, point)
        }
      }
    }
  }

  (some(since), some(latest)) = (@balance.upright_since, @balance.latest)
    else panic("a good stride teaches before the robot stops being upright")
  reach = stride.max_gap_ms(span)
  first = max(span.start - reach, since)
  last = min(span.end + reach, latest - lead_ms)
  Stride(@foot, span, past.traces(first, last + 1))
}
