// Holds good strides back until the robot has stayed up for long after them, so that a limp which
// ends in a fall doesn't become normal.
import ./gait { Span }
import ./modes
import ./stride { Stride }
import ./telemetry { Time }

// A walk's first strides don't wait, so that a robot which falls often still learns.
const trusted_strides = 5

// How many seconds the later ones wait, as does all standing.
pub type Lead = Int where 5 <= it <= 120

// `place` counts the good strides of its walk, from 1. Standing isn't counted, and has none.
pub data GoodStride { span: Span, place: Int?, stride: Stride }

pub spec fn GoodStride.has_to_wait(self) -> Bool {
  @stride.mode == "stand" or if @place is some(place) { place > 5 }
}

// A fall from the stride's start through this time would be one that it led into.
pub spec fn GoodStride.suspect_through(self, lead: Int) -> Int {
  @span.end + if @has_to_wait() { lead * 1_000 } else { 5_000 }
}

// A walk begins with each run, and again after any fall line or tilt sample that reaches the limit.
pub type Walk {
  pub readonly lead: Lead,
  pub readonly stride_count: Int = 0,
  pub readonly waiting: List<GoodStride> = [],
}
  claim every good in @waiting { (good.place is none) == (good.stride.mode == "stand") }

pub fn Walk.new(lead: Lead) -> Walk { Walk { lead } }

pub spec fn Walk.holds(self, span: Span) -> Bool {
  any good in @waiting { good.span == span }
}

// Takes the walk's next good stride.
pub fn Walk.add(edit self, span: Span, take stride: Stride) {
  claim @waiting.size == old @waiting.size + 1
  claim @waiting.last() is some(good)
    and good.span == span
    and good.place == if good.stride.mode == "stand" { none } else { some(old @stride_count + 1) }

  is_counted = stride.mode != modes.standing
  if is_counted { @stride_count += 1 }
  @waiting.push(GoodStride { span, place: if is_counted { @stride_count } else { none }, stride })
}

// Returns the strides that have no more to wait for, given the time of the latest tilt sample.
pub fn Walk.take_due(edit self, latest: Time) -> List<GoodStride> {
  claim result.size + @waiting.size == old @waiting.size
  claim every good in old @waiting { result.has(good) or @waiting.has(good) }
  claim every good in result {
    (old @waiting).has(good) and (not good.has_to_wait() or latest >= good.span.end + @lead * 1_000)
  }

  claim every good in @waiting {
    (old @waiting).has(good) and good.has_to_wait() and latest < good.span.end + @lead * 1_000
  }

  lead = @lead
  due = @waiting.filter(good => good.is_due(lead, latest))
  @waiting.retain(good => not good.is_due(lead, latest))
  due
}

fn GoodStride.is_due(self, lead: Lead, latest: Time) -> Bool {
  (@place is some(place) and place <= trusted_strides) or latest >= @span.end + lead * 1_000
}

pub fn Walk.take_all(edit self) -> List<GoodStride> { @waiting.take() }
