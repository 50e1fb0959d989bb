// Works out each joint's normal range at each step of a stride, from the good strides.
import ./modes
import ./stride { Shape, steps, Stride }
import ./telemetry { Channel }

// A joint that has fewer good strides than this has no normal range yet.
const min_strides = 5

// How many degrees a joint may stray beyond what its good strides did.
pub type Margin = Decimal(2) where 0 <= it <= 180

// In hundredths of a degree.
pub data Band { low: Int, high: Int }

pub fn Band.has(self, angle: Int) -> Bool { @low <= angle <= @high }

pub fn Band.middle(self) -> Int { (@low + @high) / 2 }

pub data Normal {
  bands: Map<Text, List<Band>>,  // for each joint, one for each step
  lengths_ms: List<Int>,         // how long the good strides took
  foot_interval_ms: Int = 0,     // the longest of theirs
}

// Each mode has its own, by its name.
pub type Normals = Map<Text, Normal>

pub fn Normal.new(mode: Str, strides: [Stride], margin: Margin) -> Normal {
  var shapes = Map<Text, List<Shape>>()
  for good in strides {
    for joint, shape in good.shapes { shapes.get_or_insert(joint, []).push(shape) }
  }

  var bands = Map<Text, List<Band>>()
  for joint, examples in shapes {
    if examples.size < min_strides { continue }
    by_step = learn_bands(examples, margin)
    bands[joint] = if mode == modes.standing {
      List.filled(steps, covering(by_step))
    } else {
      by_step
    }
  }

  foot_interval_ms = strides.map(good => good.foot_interval_ms).max() else 0
  Normal { bands, lengths_ms: strides.map(good => good.length_ms), foot_interval_ms }
}

pub fn Normal.bands_for(self, channel: Channel) -> read List<Band>? {
  :joint(name) = channel else return none
  @bands.get(name)
}

// A joint moves during a step, so the step's band covers both of its ends.
fn learn_bands(shapes: [Shape], margin: Margin) -> List<Band> {
  ends = List.filled_by(steps + 1, step => usual_range(shapes.map(shape => Int(shape[step]))))
  List.filled_by(steps, step => Band {
    low: min(ends[step].low, ends[step + 1].low) - margin.units,
    high: max(ends[step].high, ends[step + 1].high) + margin.units,
  })
}

fn covering(bands: [Band]) -> Band {
  var all = bands[0]
  for band in bands {
    all = Band { low: min(all.low, band.low), high: max(all.high, band.high) }
  }

  all
}

// Drops the highest and lowest tenth, so that a stumble which the robot survived doesn't become
// normal. Then it doubles the width of the rest, so that a joint which varies more gets more room.
fn usual_range(angles: [Int]) -> Band {
  sorted = angles.sorted()
  outliers = sorted.size / 10
  low = sorted[outliers]
  high = sorted[sorted.size - 1 - outliers]
  slack = (high - low) / 2
  Band { low: low - slack, high: high + slack }
}
