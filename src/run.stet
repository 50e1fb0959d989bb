// One run of the robot, during which its clock only goes forward. A run reviews its history as that
// settles, so it sees the samples in order, and cuts out what's worth saving.
import ./balance { Balance, TiltLimit }
import ./gait { Gait, lead_ms, max_stride_ms, Span }
import ./history { History, Trace }
import ./normal { Margin }
import ./stride { Stride }
import ./telemetry { Refusal, Sample, Time }

// A capture shows `lead_ms` before its trigger, and this much after.
const aftermath_ms = 2_000

// This is enough to still hold the longest stride when it teaches, with the samples around it.
// Those may be a quarter of a stride to each side, and the tilt that clears them a second late.
const history_ms = max_stride_ms + max_stride_ms / 2 + lead_ms + 1_000

pub data Settings { tilt_limit: TiltLimit, foot: Text, margin: Margin }

// A fall has its own copy of the samples, so the history can roll on.
pub data Fall { at: Time, traces: List<Trace>, touchdowns: List<Time> }

pub type Finding = fall(Fall) | good_stride(Stride)

pub type Run {
  foot: Text,
  history: History,
  balance: Balance,
  gait: Gait = Gait(),
  reviewed_before: Int,
  open_falls: List<Time> = [],  // These are waiting for their aftermath.
  // These are waiting for the samples just after them to be cleared.
  good_strides: List<Span> = [],
}
  claim every span in @good_strides { @balance.stayed_upright(span.start, span.end + 5_000) }

pub fn Run.new(settings: Settings, start: Time) -> Run {
  empty = History(start)
  Run {
    foot: settings.foot,
    reviewed_before: empty.settled_before(),
    history: empty,
    balance: Balance(settings.tilt_limit),
  }
}

pub fn Run.fits_clock(self, at: Time) -> Bool { @history.fits_clock(at) }

pub fn Run.add(edit self, sample: Sample, edit findings: List<Finding>) fails Refusal {
  @history.add(sample)
  settled = @history.settled_before()
  if settled == @reviewed_before { return }

  // Forgetting moves every sample that's kept, so it's only done once a second.
  is_new_second = settled / 1_000 != @reviewed_before / 1_000
  @review(settled, edit findings)
  if is_new_second {
    @history.forget_before(settled - history_ms)
    @gait.forget_before(settled - history_ms)
  }
}

// No more samples will come, so a fall makes do with as much of its aftermath as there is.
pub fn Run.finish(take self, edit findings: List<Finding>) {
  @review(@history.newest + aftermath_ms + 1, edit findings)
}

fn Run.review(edit self, end: Int, edit findings: List<Finding>) {
  start = replace(edit @reviewed_before, end)
  for contact in @history.points(:foot(@foot), start, end) { @gait.observe(contact) }

  for tilt in @history.points(:tilt, start, end) {
    if @balance.is_interrupted_by(tilt) { @teach(edit findings, can_wait: false) }
    if @balance.observe(tilt) { @open_falls.push(tilt.at) }
    @good_strides.append(@gait.take_good_strides(@balance))
  }

  @teach(edit findings, can_wait: not @balance.is_overdue(end))

  while @open_falls.first() is some(at) and at + aftermath_ms < end {
    findings.push(:fall(@cut_fall(at)))
    _ = @open_falls.remove(0)
  }
}

fn Run.cut_fall(self, at: Time) -> Fall {
  start = at - lead_ms
  end = at + aftermath_ms + 1

  // The first samples belong to a stride that began before them.
  touchdowns = @gait.touchdowns.filter(touchdown => start - max_stride_ms <= touchdown < end)
  Fall { at, traces: @history.traces(start, end), touchdowns }
}

// A stride's ends are interpolated from samples that lie outside it, and those mustn't lead into a
// fall either. So a good stride waits until they're all cleared, or until no more can be.
fn Run.teach(edit self, edit findings: List<Finding>, can_wait: Bool) {
  while @good_strides.first() is some(span) {
    last = span.end + stride.max_gap_ms(span)
    if can_wait and not @balance.stayed_upright(span.start, last + lead_ms) { return }
    findings.push(:good_stride(@cut_stride(span)))
    _ = @good_strides.remove(0)
  }
}

fn Run.cut_stride(self, span: Span) -> Stride {
  // Strides that lead into a fall never teach the normal range.
  proved require @balance.is_clear(span.start, span.end + 5_000)

  (some(since), some(latest)) = (@balance.upright_since, @balance.latest)
    else panic("a good stride teaches before the robot stops being upright")
  reach = stride.max_gap_ms(span)
  first = max(span.start - reach, since)
  last = min(span.end + reach, latest - lead_ms)
  Stride(@foot, span, @history.traces(first, last + 1))
}
