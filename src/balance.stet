// Follows the robot's tilt and its fall lines, to tell when it falls and when it was certainly
// upright.
must not panic

import ./series { is_in_order }
import ./telemetry { Point, Time }

// Tipping over or a fall line this soon after either is part of the same fall.
pub const same_fall_ms = 1_000

// A longer gap between tilt samples could hide a fall.
const max_gap_ms = 1_000

// The tilt that counts as a fall, in degrees either way.
pub type TiltLimit = Int where 1 <= it <= 180

pub type Balance {
  pub readonly limit: TiltLimit,
  pub readonly latest: Time? = none,
  last_tipped: Time? = none,
  last_fall_line: Time? = none,
  upright_since: Time? = none,  // by its tilt alone
  pub readonly seen: ProofOnly<List<Point>> = proof_only([]),
  pub readonly fall_lines: ProofOnly<List<Point>> = proof_only([]),
  pub readonly falls: ProofOnly<List<Time>> = proof_only([]),  // when each one began
}
  claim is_in_order(@seen) and @latest == @seen.last()?.at
  claim match @last_tipped {
    some(at) => (any point in @seen { point.at == at and is_tipped(point, @limit) })
      and every point in @seen { point.at <= at or not is_tipped(point, @limit) }
    none => every point in @seen { not is_tipped(point, @limit) }
  }
  claim match @last_fall_line {
    some(at) => (any line in @fall_lines { line.at == at })
      and every line in @fall_lines { line.at <= at }
    none => @fall_lines.size == 0
  }
  claim are_the_falls(@falls, @seen, @fall_lines, @limit)
  claim every at in @falls {
    (@latest is some(latest) and at <= latest) or (@last_fall_line is some(last) and at <= last)
  }

  // However a fall is told of, it doesn't count twice.
  claim every i in 1..@falls.size { @falls[i] - @falls[i - 1] > 1_000 }

  // `upright_since` is as early as the samples allow.
  claim match @upright_since {
    some(since) => any first in 0..@seen.size {
      @seen[first].at == since
        and is_upright_from(@seen, first, @limit)
        and (first == 0
          or is_tipped(@seen[first - 1], @limit)
          or since - @seen[first - 1].at > 1_000)
    }
    none => if @seen.last() is some(last) { is_tipped(last, @limit) }
  }

pub spec fn is_tipped(tilt: Point, limit: Int) -> Bool {
  tilt.value >= limit * 100 or tilt.value <= -limit * 100
}

// In the second before this time, there was no fall line, and no tilt reached the limit.
spec fn follows_calm(at: Int, tilts: [Point], fall_lines: [Point], limit: Int) -> Bool {
  (every line in fall_lines { line.at < at - 1_000 or line.at >= at }) and every tilt in tilts {
    if at - 1_000 <= tilt.at < at { not is_tipped(tilt, limit) }
  }
}

// The sample reaches the limit from under it.
spec fn tips_over(tilt: Point, tilts: [Point], limit: Int) -> Bool {
  is_tipped(tilt, limit) and any upright in tilts {
    upright.at < tilt.at and every point in tilts {
      if upright.at <= point.at < tilt.at { not is_tipped(point, limit) }
    }
  }
}

// These are the times at which falls began, each once and in order. The tilts and the fall lines
// may be in any order.
pub spec fn are_the_falls(times: [Time], tilts: [Point], fall_lines: [Point], limit: Int) -> Bool {
  (every j in 0..times.size {
    every i in 0..j { times[i] < times[j] }
  })
    and (every tilt in tilts {
      if tips_over(tilt, tilts, limit) and follows_calm(tilt.at, tilts, fall_lines, limit) {
        times.has(tilt.at)
      }
    })
    and (every line in fall_lines {
      if follows_calm(line.at, tilts, fall_lines, limit) { times.has(line.at) }
    })
    and every at in times {
      follows_calm(at, tilts, fall_lines, limit)
        and ((any tilt in tilts { tilt.at == at and tips_over(tilt, tilts, limit) })
          or any line in fall_lines { line.at == at })
    }
}

pub proof fn order_is_ignored(balance: Balance, tilts: [Point], fall_lines: [Point]) {
  require every tilt: Point { tilts.has(tilt) == balance.seen.has(tilt) }
  require every line: Point { fall_lines.has(line) == balance.fall_lines.has(line) }
  claim are_the_falls(balance.falls, tilts, fall_lines, balance.limit)
}

// From this index on, no sample reaches the limit, or comes over a second after the one before.
spec fn is_upright_from(tilts: [Point], first: Int, limit: Int) -> Bool {
  every i in 0..tilts.size {
    (i < first or not is_tipped(tilts[i], limit))
      and (i <= first or i == 0 or tilts[i].at - tilts[i - 1].at <= 1_000)
  }
}

pub fn reaches_limit(tilt: Point, limit: TiltLimit) -> Bool { tilt.value.abs() >= limit * 100 }

pub fn Balance.new(limit: TiltLimit) -> Balance { Balance { limit } }

// Takes the next tilt sample, and returns true if a fall begins with it.
pub fn Balance.observe(edit self, tilt: Point) -> Bool {
  require if @latest is some(latest) { tilt.at > latest }
  require if @last_fall_line is some(last) { tilt.at >= last }
  claim @seen == old @seen + [tilt] and @fall_lines == old @fall_lines
  claim @latest == tilt.at and @limit == old @limit

  // A fall begins exactly when the robot tips from upright, and hasn't tipped or sent a fall
  // line in the last second.
  claim result
    == (is_tipped(tilt, @limit)
      and (old @seen).last() is some(previous)
      and not is_tipped(previous, @limit)
      and (every line in @fall_lines { tilt.at - line.at > 1_000 })
      and every point in old @seen { tilt.at - point.at > 1_000 or not is_tipped(point, @limit) })

  claim @falls == if result { old @falls + [tilt.at] } else { old @falls }

  follows_gap = @is_overdue(tilt.at)
  is_same_fall = @is_still_falling(tilt.at)
  @seen = proof_only(@seen + [tilt])
  @latest = tilt.at
  was_upright = @upright_since is not none
  if not reaches_limit(tilt, @limit) {
    if follows_gap or not was_upright { @upright_since = tilt.at }
    return false
  }

  @last_tipped = tilt.at
  @upright_since = none
  is_fall = was_upright and not is_same_fall
  if is_fall { @falls = proof_only(@falls + [tilt.at]) }
  is_fall
}

// Takes the next fall line, and returns true if a fall begins with it. It goes ahead of a tilt
// sample in the same millisecond.
pub fn Balance.observe_fall_line(edit self, line: Point) -> Bool {
  require if @latest is some(latest) { line.at > latest }
  require if @last_fall_line is some(last) { line.at > last }
  claim @fall_lines == old @fall_lines + [line] and @seen == old @seen and @limit == old @limit
  claim result == follows_calm(line.at, @seen, @fall_lines, @limit)
  claim @falls == if result { old @falls + [line.at] } else { old @falls }

  is_fall = not @is_still_falling(line.at)
  @fall_lines = proof_only(@fall_lines + [line])
  @last_fall_line = line.at
  if is_fall { @falls = proof_only(@falls + [line.at]) }
  is_fall
}

fn Balance.is_still_falling(self, at: Time) -> Bool {
  (@last_tipped is some(tipped) and at - tipped <= same_fall_ms)
    or (@last_fall_line is some(line_at) and at - line_at <= same_fall_ms)
}

// Whether a tilt sample at this time would be too late to show that the robot stayed upright.
pub fn Balance.is_overdue(self, at: Int) -> Bool {
  @latest is some(latest) and at > latest + max_gap_ms
}

// Whether this sample, if it came next, would end the time that the robot is known to be upright.
pub fn Balance.is_interrupted_by(self, tilt: Point) -> Bool {
  @is_overdue(tilt.at) or reaches_limit(tilt, @limit)
}

// From `start` through `end`, there's no fall line and no tilt sample that reached the limit, and
// none can still come.
pub spec fn Balance.is_clear(self, start: Int, end: Int) -> Bool {
  (@latest is some(latest) and latest >= end)
    and (every line in @fall_lines { line.at < start or line.at > end })
    and every point in @seen {
      if start <= point.at <= end { not is_tipped(point, @limit) }
    }
}

// All that it has taken since comes after the tilt that it had, so what was clear still is.
pub spec fn Balance.extends(self, earlier: Balance) -> Bool {
  @limit == earlier.limit
    and if earlier.latest is some(then) {
      (@latest is some(now) and now >= then)
        and (every point in @seen { point.at > then or earlier.seen.has(point) })
        and every line in @fall_lines { line.at > then or earlier.fall_lines.has(line) }
    }
}

// The robot is down at a fall line, and at a tilt sample that reaches the limit.
pub spec fn Balance.was_down_since(self, start: Int) -> Bool {
  claim result
    == ((any point in @seen { point.at >= start and is_tipped(point, @limit) })
      or any line in @fall_lines { line.at >= start })

  (@last_tipped is some(tipped) and tipped >= start)
    or (@last_fall_line is some(line_at) and line_at >= start)
}

// The robot went down from `start` on, before any upright sample had reached `end`.
pub spec fn Balance.went_down_before_reaching(self, start: Int, end: Int) -> Bool {
  (any line in @fall_lines {
    line.at >= start and every point in @seen { point.at >= line.at or point.at < end }
  })
    or any tipped in @seen {
      is_tipped(tipped, @limit)
        and tipped.at >= start
        and every point in @seen { point.at >= tipped.at or point.at < end }
    }
}

// The tilt samples cover `start` through `end`, and show the robot upright from then until now.
// It has sent no fall line since.
pub spec fn Balance.was_seen_upright(self, start: Int, end: Int) -> Bool {
  (@seen.last() is some(last) and last.at >= end)
    and (every line in @fall_lines { line.at < start })
    and any first in 0..@seen.size {
      @seen[first].at <= start and is_upright_from(@seen, first, @limit)
    }
}

// Whether the robot was watched from `start` through `end`, and stayed upright, with no fall line.
pub fn Balance.stayed_upright(self, start: Int, end: Int) -> Bool {
  claim result == @was_seen_upright(start, end)
  claim if result { @is_clear(start, end) }

  @on_feet_since() is some(since) and since <= start and @latest is some(latest) and latest >= end
}

// Since when the robot has been seen upright, and hasn't sent a fall line.
pub fn Balance.on_feet_since(self) -> Int? {
  since = try @upright_since
  if @last_fall_line is some(at) and at >= since { at + 1 } else { since }
}
