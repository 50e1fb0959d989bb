// A simulated robot, for the other tests. Its joints swing 25 degrees each way in every stride.
import math { tau }
import ./fall { Fall }
import ./modes { Modes, Settle }
import ./normal { Normal, Normals }
import ./recorder { Recorder }
import ./settings { Settings }
import ./stride { Stride }
import ./telemetry { Point, Sample, Time }

pub const default_settings = Settings {
  tilt_limit: 45,
  foot: "left",
  margin: 3,
  lead: 30,
  settle_ms: 500,
}

// A joint that slips is 20 degrees off. One that drags moves at 85% of its speed.
pub type Fault = slips | drags

pub data Joint { name: Text, interval: Int, breaks_at: Int? = none, fault: Fault = :slips }

pub data Robot {
  joints: List<Joint>,
  falls_at: Int? = none,
  stride_lengths: List<Int> = [1_000],  // These repeat.
  foot_interval: Int = 10,
  foot_offset: Int = 0,
}

// The hip breaks just before the knee, but it's sampled less often, so it's seen later.
pub const stumbler = Robot {
  joints: [
    Joint { name: "ankle", interval: 20, breaks_at: 15_700 },
    Joint { name: "hip", interval: 50, breaks_at: 15_205 },
    Joint { name: "knee", interval: 10, breaks_at: 15_220 },
    Joint { name: "neck", interval: 50 },
  ],
  falls_at: 16_000,
}

// How far through its stride the robot is, from 0 to 1.
fn Robot.phase(self, at: Int) -> F64 {
  var left = at % @stride_lengths.sum()
  for length in @stride_lengths {
    if left < length { return F64(left) / F64(length) }
    left -= length
  }

  panic("the time left is less than the sum")
}

fn Robot.swing(self, index: Int, at: Int) -> F64 { 25.0 * (tau * @phase(at) + F64(index)).sin() }

fn Robot.angle(self, index: Int, at: Int) -> F64 {
  joint = @joints[index]
  match (joint.breaks_at, joint.fault) {
    (some(broke), :slips) if broke <= at => @swing(index, at) + 20.0
    (some(broke), :drags) if broke <= at => @swing(index, broke + (at - broke) * 85 / 100)
    else => @swing(index, at)
  }
}

// What it sends from `start`, and before `end`.
pub fn Robot.lines(self, start: Int, end: Int) -> List<Text> {
  var lines = List<Text>()
  for at in start..end by 10 {
    phase = @phase(at)
    if at % @foot_interval == @foot_offset {
      lines.push("{at} foot left {if phase < 0.6 { "down" } else { "up" }}")
    }

    if at % 50 == 0 {
      lines.push("{at} tilt {if has_come(@falls_at, at) { 80 } else { 2 }}")
    }

    for index, joint in @joints {
      if at % joint.interval != 0 { continue }
      lines.push("{at} joint {joint.name} {@angle(index, at).to_fixed(2)}")
    }
  }

  lines
}

pub fn has_come(event: Int?, now: Int) -> Bool { event is some(at) and at <= now }

// Records these lines, and returns the first fall with what had been learned by then.
pub fn replay(lines: [Text]) -> (Fall, Normals) {
  var recording = Recorder(default_settings)
  var strides = Map<Text, List<Stride>>()
  recording.receive(lines.join("\n"), Clock.monotonic())
  recording.end_run()
  for finding in recording.take_findings() {
    match finding {
      :good_stride(good) => strides.get_or_insert(good.stride.mode, []).push(good.stride)
      :fall(fall) =>
        return (fall, Map.of_pairs(strides.map((mode, own) => (mode, Normal(mode, own, 3)))))
    }
  }

  panic("the robot didn't fall")
}

// What a run makes of these mode lines.
pub fn modes_of(lines: [(Time, Str)], settle_ms: Settle = 500) -> Modes {
  var modes = Modes(settle_ms)
  for (at, mode) in lines {
    modes.observe(Sample { channel: :mode(mode), point: Point { at, value: 0 } })
  }

  modes
}
