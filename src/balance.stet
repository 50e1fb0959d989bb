// Follows the robot's tilt, to tell when it falls and when it was certainly upright.
must not panic

import ./telemetry { Point, Time }

// Tipping again this soon is a bounce, and part of the same fall.
const bounce_ms = 1_000

// A longer gap between tilt samples could hide a fall.
const max_gap_ms = 1_000

// The tilt that counts as a fall, in degrees either way.
pub type TiltLimit = Int where 1 <= it <= 180

pub type Balance {
  limit: TiltLimit,
  pub readonly latest: Time? = none,
  last_tipped: Time? = none,
  pub readonly upright_since: Time? = none,
  seen: ProofOnly<List<Point>> = proof_only([]),
}
  claim every point in @seen { @latest is some(latest) and point.at <= latest }
  claim if @upright_since is some(since) {
    every point in @seen { point.at < since or point.value.abs() < @limit * 100 }
  }

pub fn Balance.new(limit: TiltLimit) -> Balance { Balance { limit } }

// Takes the next tilt sample, and returns true if a fall begins with it.
pub fn Balance.observe(edit self, tilt: Point) -> Bool {
  require if @latest is some(latest) { tilt.at > latest }
  claim @seen == old @seen + [tilt]
  claim @latest == tilt.at and @limit == old @limit

  follows_gap = @is_overdue(tilt.at)
  @seen = proof_only(@seen + [tilt])
  @latest = tilt.at
  was_upright = @upright_since is not none
  if tilt.value.abs() < @limit * 100 {
    if follows_gap or not was_upright { @upright_since = tilt.at }
    return false
  }

  is_bounce = @last_tipped is some(at) and tilt.at - at <= bounce_ms
  @last_tipped = tilt.at
  @upright_since = none
  was_upright and not is_bounce
}

// Whether a tilt sample at this time would be too late to show that the robot stayed upright.
pub fn Balance.is_overdue(self, at: Int) -> Bool {
  @latest is some(latest) and at > latest + max_gap_ms
}

// Whether this sample, if it came next, would end the time that the robot is known to be upright.
pub fn Balance.is_interrupted_by(self, tilt: Point) -> Bool {
  @is_overdue(tilt.at) or tilt.value.abs() >= @limit * 100
}

// No tilt sample from `start` through `end` reached the limit, and none can still come.
pub spec fn Balance.is_clear(self, start: Int, end: Int) -> Bool {
  (@latest is some(latest) and latest >= end) and every point in @seen {
    if start <= point.at <= end { point.value.abs() < @limit * 100 }
  }
}

// Whether the robot was watched from `start` through `end`, and stayed upright.
pub fn Balance.stayed_upright(self, start: Int, end: Int) -> Bool {
  claim if result { @is_clear(start, end) }

  @upright_since is some(since) and since <= start and @latest is some(latest) and latest >= end
}
