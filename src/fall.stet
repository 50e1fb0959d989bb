// The seconds around a fall, as they're cut out of a run.
import ./history { History, Trace }
import ./modes { Timeline }
import ./telemetry { Sample, Time }

// A fall has its own copy of the samples, so the history can roll on.
pub type Fall {
  pub readonly at: Time,
  pub readonly traces: List<Trace>,
  pub readonly touchdowns: List<Time>,
  pub readonly mode_lines: List<Sample>,
  pub readonly timeline: Timeline,
  pub readonly foot_interval_ms: Int,
}
  claim history.are_distinct(@traces)
  claim every line in @mode_lines { line.channel is :mode(_) }

pub fn Fall.new(
  at: Time,
  take traces: List<Trace>,
  take touchdowns: List<Time>,
  take mode_lines: List<Sample> = [],
  take timeline: Timeline = Timeline(),
  foot_interval_ms: Int = 0,
) -> Fall {
  proved require history.are_distinct(traces)
  proved require every line in mode_lines { line.channel is :mode(_) }

  Fall { at, traces, touchdowns, mode_lines, timeline, foot_interval_ms }
}

spec fn Fall.has(self, sample: Sample) -> Bool {
  history.holds(@traces, sample.channel, sample.point) or @mode_lines.has(sample)
}

// The fall has each of these samples from 5 seconds before it through 2 after, and no other.
pub spec fn Fall.shows(self, samples: [Sample]) -> Bool {
  every sample: Sample {
    @has(sample) == (samples.has(sample) and @at - 5_000 <= sample.point.at <= @at + 2_000)
  }
}

// The same, for the samples in a history.
pub spec fn Fall.is_cut_from(self, past: History) -> Bool {
  every sample: Sample {
    @has(sample) == (past.has(sample) and @at - 5_000 <= sample.point.at <= @at + 2_000)
  }
}
