// One run of the robot, during which its clock only goes forward. A run reviews its history as that
// settles, so it sees the samples in order, and cuts out what's worth saving.
import ./balance { Balance, TiltLimit }
import ./gait { lead_ms }
import ./history { History, Trace }
import ./telemetry { Refusal, Sample, Time }

// A capture shows `lead_ms` before its trigger, and this much after.
const aftermath_ms = 2_000

const history_ms = lead_ms + aftermath_ms

pub data Settings { tilt_limit: TiltLimit }

// A fall has its own copy of the samples, so the history can roll on.
pub data Fall { at: Time, traces: List<Trace> }

pub type Finding = fall(Fall)

pub type Run {
  history: History,
  balance: Balance,
  reviewed_before: Int,
  open_falls: List<Time> = [],  // These are waiting for their aftermath.
}

pub fn Run.new(settings: Settings, start: Time) -> Run {
  empty = History(start)
  Run {
    reviewed_before: empty.settled_before(),
    history: empty,
    balance: Balance(settings.tilt_limit),
  }
}

pub fn Run.fits_clock(self, at: Time) -> Bool { @history.fits_clock(at) }

pub fn Run.add(edit self, sample: Sample, edit findings: List<Finding>) fails Refusal {
  @history.add(sample)
  settled = @history.settled_before()
  if settled == @reviewed_before { return }

  // Forgetting moves every sample that's kept, so it's only done once a second.
  is_new_second = settled / 1_000 != @reviewed_before / 1_000
  @review(settled, edit findings)
  if is_new_second { @history.forget_before(settled - history_ms) }
}

// No more samples will come, so a fall makes do with as much of its aftermath as there is.
pub fn Run.finish(take self, edit findings: List<Finding>) {
  @review(@history.newest + aftermath_ms + 1, edit findings)
}

fn Run.review(edit self, end: Int, edit findings: List<Finding>) {
  start = replace(edit @reviewed_before, end)
  for tilt in @history.points(:tilt, start, end) {
    if @balance.observe(tilt) { @open_falls.push(tilt.at) }
  }

  while @open_falls.first() is some(at) and at + aftermath_ms < end {
    findings.push(:fall(@cut_fall(at)))
    _ = @open_falls.remove(0)
  }
}

fn Run.cut_fall(self, at: Time) -> Fall {
  Fall { at, traces: @history.traces(at - lead_ms, at + aftermath_ms + 1) }
}
