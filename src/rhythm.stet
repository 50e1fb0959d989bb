// Says which step of the normal stride each time is at.
import ./normal { Band }
import ./stride { steps }
import ./telemetry { Time }

// Strides of this length, one after another.
pub data Rhythm { start: Int, length: Int } where length > 0

pub fn Rhythm.step(self, at: Time) -> Int { (at - @start).floor_mod(@length) * steps / @length }

// The middle of a step's range is the angle halfway through that step, so this goes between two.
pub fn Rhythm.usual_angle(self, at: Time, bands: [Band]) -> Int {
  scaled_time = (at - @start).floor_mod(@length) * steps - @length / 2
  step = (scaled_time / @length).clamp(0, steps - 2)
  (before, after) = (bands[step].middle(), bands[step + 1].middle())
  before + (after - before) * (scaled_time - step * @length) / @length
}

// When the first of its strides after this time begins.
pub fn Rhythm.next_start(self, at: Int) -> Int { at + @length - (at - @start).floor_mod(@length) }

// Itself, and then those whose first stride has either end moved by a step, or both.
pub fn Rhythm.neighbors(self, step: Int) -> List<Rhythm> {
  moves = [0, -step, step]
  moves.flat_map(first => moves.map(last => Rhythm {
    start: @start + first,
    length: @length - first + last,
  }))
}

// Leaves out each rhythm that's just an earlier one, counted from another of its strides.
pub fn without_repeats(rhythms: [Rhythm]) -> List<Rhythm> {
  var seen = Set<(Int, Int)>()
  rhythms.filter(each => seen.add((each.start.floor_mod(each.length), each.length)))
}

// The samples from `start`, and before `end`, follow one rhythm.
pub data Segment { start: Int, end: Int, rhythm: Rhythm }
