// One run of the robot, during which its clock only goes forward. A run reviews its history as that
// settles, so it sees the samples in order, and cuts out what's worth saving.
import ./balance
import ./finding { fall_times, Finding, hand_over, teaches }
import ./gait { max_stride_ms, run_up_ms }
import ./history { History }
import ./review { aftermath_ms, Review }
import ./settings { Settings }
import ./telemetry { Channel, Point, Refusal, Sample, Time }
import ./walk { GoodStride }

// This is enough to still hold the longest stride when it's cut out, with the samples around it.
// Those may be a quarter of a stride to each side, and the tilt that clears them a second late.
const history_ms = max_stride_ms + max_stride_ms / 2 + run_up_ms + 1_000

pub type Run {
  pub readonly history: History,
  review: Review,
  heard: ProofOnly<List<Sample>> = proof_only([]),  // every sample that was accepted
}
  claim @review.done_before == @history.settled_before()
  claim every at in @review.open_falls { at + 2_000 >= @review.done_before }
  claim if @review.balance.latest is some(latest) { latest < @review.done_before }
  claim @review.has_none_due()

  // Each tilt sample is judged as soon as it has settled.
  claim every sample in @heard {
    if sample.channel is :tilt and sample.point.at < @history.settled_before() {
      @review.balance.seen.has(sample.point)
    }
  }

  claim every point in @review.balance.seen { @heard.has(Sample { channel: :tilt, point }) }

  // So is each fall line.
  claim every point: Point {
    @review.balance.fall_lines.has(point)
      == (@heard.has(Sample { channel: :fall, point }) and point.at < @history.settled_before())
  }

  // The timeline comes from just the mode lines that have settled.
  claim every sample: Sample {
    @review.modes.seen.has(sample)
      == (@heard.has(sample)
        and sample.channel is :mode(_)
        and sample.point.at < @history.settled_before())
  }

  // The history holds all that a fall or a stride can still need.
  claim every sample in @heard {
    if sample.point.at >= @history.settled_before() - 21_000 { @history.has(sample) }
  }

  // It holds nothing that wasn't heard, and it rolls on.
  claim every sample: Sample {
    if @history.has(sample) {
      @heard.has(sample) and sample.point.at >= @history.settled_before() / 1_000 * 1_000 - 22_000
    }
  }

pub fn Run.new(settings: Settings, start: Time) -> Run {
  claim result.review.walk.lead == settings.lead

  empty = History(start)
  review = Review(settings, empty.settled_before())
  Run { history: empty, review }
}

pub fn Run.add(edit self, sample: Sample, edit findings: List<Finding>) fails Refusal {
  claim @heard == if succeeds { old @heard + [sample] } else { old @heard }
  claim if fails { History.add failed _ }
  claim @review.balance.limit == old @review.balance.limit
  claim @review.walk.lead == old @review.walk.lead

  // Each fall is handed over once, when no more of its samples can come, and it has them all.
  claim (old findings).is_prefix_of(findings)
  claim @review.closed_falls == old @review.closed_falls + fall_times(findings[old findings.size..])
  claim every finding in findings[old findings.size..] {
    if finding is :fall(fall) {
      fall.shows(@heard) and fall.at + 2_000 < @history.settled_before()
    }
  }

  // No stride that leads into a fall teaches, and no such fall can still be heard of.
  claim every finding in findings[old findings.size..] {
    if finding is :good_stride(good) {
      not @leads_into_fall(good)
        and good.suspect_through(@review.walk.lead) < @history.settled_before()
    }
  }

  claim @review.has_taught(old @review.taught, findings[old findings.size..])

  @history.add(sample)
  @heard = proof_only(@heard + [sample])
  settled = @history.settled_before()
  if settled == @review.done_before { return }

  // Forgetting moves every sample that's kept, so it's only done once a second.
  is_new_second = settled / 1_000 != @review.done_before / 1_000
  @review.advance(@history, settled, edit findings)
  if is_new_second {
    @history.forget_before(settled - history_ms)
    @review.forget_before(settled - history_ms)
  }
}

pub fn Run.waiting_strides(self) -> Int { @review.walk.waiting.size }

pub fn Run.waiting_modes(self) -> List<Text> { @review.walk.waiting.map(good => good.stride.mode) }

// No more samples will come, so a fall makes do with as much of its aftermath as there is.
// The strides that are still waiting teach. Returns the run's history.
pub fn Run.finish(take self, edit findings: List<Finding>) -> History {
  claim (old findings).is_prefix_of(findings)
  claim every finding in findings[old findings.size..] {
    if finding is :fall(fall) { fall.shows(old @heard) }
  }

  claim every finding in findings[old findings.size..] {
    if finding is :good_stride(good) { not (old self).leads_into_fall(good) }
  }

  // Each stride that was waiting teaches, unless the robot tipped over or sent a fall line since.
  claim every span in old @review.cut_strides {
    (old @review.taught).has(span)
      or teaches(findings[old findings.size..], span)
      or (any line in points_in(old @heard, :fall) { line.at >= span.end })
      or any tilt in points_in(old @heard, :tilt) {
        tilt.at >= span.end and balance.is_tipped(tilt, old @review.balance.limit)
      }
  }

  // No fall is left behind: each that began has now been handed over once, and there's no other.
  claim balance.are_the_falls(
    old @review.closed_falls + fall_times(findings[old findings.size..]),
    points_in(old @heard, :tilt),
    points_in(old @heard, :fall),
    old @review.balance.limit,
  )

  var last_review = take @review
  last_review.advance(@history, @history.newest + aftermath_ms + 1, edit findings)
  prove every tilt in last_review.balance.seen { points_in(old @heard, :tilt).has(tilt) }
  prove every line in last_review.balance.fall_lines { points_in(old @heard, :fall).has(line) }
  spec reviewed = findings
  spec finished = last_review
  hand_over(last_review.into_waiting_strides(), edit findings)
  prove finished.has_taught(old @review.taught, findings[old findings.size..])
  prove every good in finished.walk.waiting { teaches(findings[old findings.size..], good.span) }
  prove every span in old @review.cut_strides { finished.cut_strides.has(span) }
  prove fall_times(findings[reviewed.size..]).size == 0
  prove findings[old findings.size..] == reviewed[old findings.size..] + findings[reviewed.size..]
  proof balance.order_is_ignored(
    finished.balance,
    points_in(old @heard, :tilt),
    points_in(old @heard, :fall),
  )
  take @history
}

// What the balance calls clear is clear of every sample that the run accepted, or ever will.
pub proof fn clear_means_no_fall(run: Run, start: Int, end: Int) {
  require run.review.balance.is_clear(start, end)
  claim end < run.history.settled_before()
  claim every sample in run.heard {
    if start <= sample.point.at <= end { not says_down(sample, run.review.balance.limit) }
  }
}

spec fn says_down(sample: Sample, limit: Int) -> Bool {
  sample.channel is :fall or (sample.channel is :tilt and balance.is_tipped(sample.point, limit))
}

spec fn Run.leads_into_fall(self, good: GoodStride) -> Bool {
  any sample in @heard {
    says_down(sample, @review.balance.limit)
      and good.span.start <= sample.point.at <= good.suspect_through(@review.walk.lead)
  }
}

spec fn points_in(samples: [Sample], channel: Channel) -> [Point] {
  claim every point: Point { result.has(point) == samples.has(Sample { channel, point }) }

  samples.filter(sample => sample.channel == channel).map(sample => sample.point)
}
