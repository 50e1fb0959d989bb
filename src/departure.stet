// When each joint went wrong, and which of them the samples can't tell apart.
import ./alignment { Reading }
import ./normal { Band }
import ./statistics { median }
import ./telemetry { Angle, Time }

// A joint that comes back after less than this out of range is only noisy.
const min_excursion_ms = 30

pub data Departure {
  joint: Text,
  at: Time,           // its first sample out of range
  interval_ms: Size,  // its sampling interval, or the gap before that sample if that's longer
  angle: Angle,
  normal: Band,
  mode: Text? = none,  // the mode then, if the run had named one
}

spec fn is_beyond_range(reading: Reading) -> Bool {
  reading.normal is some(band) and (reading.value < band.low or reading.value > band.high)
}

spec fn is_within_range(reading: Reading) -> Bool {
  reading.normal is some(band) and band.low <= reading.value <= band.high
}

spec fn is_last_compared(readings: [Reading], index: Int) -> Bool {
  every i, reading in readings { i <= index or reading.normal is none }
}

// From this reading on, the joint is out of its range for at least 30 ms, or as far as is known.
// Readings that aren't compared don't interrupt that.
spec fn stays_out(readings: [Reading], first: Int) -> Bool {
  0 <= first and any last in first..readings.size {
    (readings[last].at - readings[first].at >= 30 or is_last_compared(readings, last))
      and is_beyond_range(readings[first])
      and is_beyond_range(readings[last])
      and every i in first..last { not is_within_range(readings[i]) }
  }
}

pub spec fn never_stays_out(readings: [Reading]) -> Bool {
  every i in 0..readings.size { not stays_out(readings, i) }
}

// This is the first reading from which the joint stays out of its range. Its interval reaches back
// to the reading before that one, so the joint left within it.
pub spec fn Departure.is_first_in(self, readings: [Reading]) -> Bool {
  any first in 0..readings.size {
    stays_out(readings, first)
      and (every i in 0..first { not stays_out(readings, i) })
      and @at == readings[first].at
      and @angle == readings[first].value
      and readings[first].normal == @normal
      and (first == 0 or @at - @interval_ms <= readings[first - 1].at)
  }
}

// Its interval reaches back to one of these readings, or else to before the capture began.
pub spec fn Departure.reaches_back(self, readings: [Reading], began: Int) -> Bool {
  @at - @interval_ms < began or any reading in readings { @at - @interval_ms <= reading.at < @at }
}

// Finds the first time that a joint stayed out of its range, in a capture that `began` then.
pub fn find(joint: Str, readings: [Reading], began: Time) -> Departure? {
  proved require alignment.is_in_order(readings)
  claim match result {
    some(found) =>
      found.joint == joint and found.is_first_in(readings) and found.reaches_back(readings, began)
    none => never_stays_out(readings)
  }

  // A joint that's seen out of range, and never seen back, isn't listed as going wrong later.
  claim every i, reading in readings {
    if is_beyond_range(reading)
        and every j in i..readings.size { not is_within_range(readings[j]) } {
      result is some(found) and found.at <= reading.at
    }
  }

  last_compared = readings.find_last_where(reading => reading.normal is not none)
  var start = 0
  for index, reading in readings {
    invariant 0 <= start <= index
    invariant start == index or is_beyond_range(readings[start])
    invariant every i in start..index {
      readings[i].normal is none
        or (is_beyond_range(readings[i])
          and readings[i].at - readings[start].at < 30
          and not is_last_compared(readings, i))
    }

    invariant every i in 0..start { not stays_out(readings, i) }

    if start < index and reading.normal is none { continue }
    if not is_outside(reading) {
      start = index + 1
      continue
    }

    first = readings[start]
    if reading.at - first.at < min_excursion_ms and index != last_compared { continue }
    previous: Int = if start > 0 { readings[start - 1].at } else { began - 1 }
    return Departure {
      joint,
      at: first.at,
      interval_ms: max(first.at - previous, median_interval(readings)),
      angle: first.value,
      normal: first.normal else panic("a reading that's outside its range has one"),
    }
  }

  none
}

fn is_outside(reading: Reading) -> Bool {
  reading.normal is some(band) and not band.has(reading.value)
}

fn median_interval(readings: [Reading]) -> Int {
  gaps = List.filled_by(max(readings.size - 1, 0), i => readings[i + 1].at - readings[i].at)
  median(gaps) else 0
}

pub fn in_order(departures: [Departure]) -> List<Departure> {
  claim is_permutation(result, departures)
  claim every i in 1..result.size { result[i - 1].at <= result[i].at }

  departures.sorted_by(departure => departure.at)
}

fn are_tied(a: Departure, b: Departure) -> Bool {
  (a.at - b.at).abs() < max(a.interval_ms, b.interval_ms)
}

// Returns the other joints that this one is tied with.
pub fn Departure.ties(self, departures: [Departure]) -> List<Departure> {
  // Joints are tied exactly when they're closer together than either one's sampling interval.
  claim every other in departures {
    distance = (other.at - @at).abs()
    result.has(other)
      == (other.joint != @joint and (distance < @interval_ms or distance < other.interval_ms))
  }

  claim every other in result { departures.has(other) }

  departures.filter(other => other.joint != @joint and are_tied(self, other))
}

// Returns the joints that departed earliest, and those that are tied with any of them, in order.
pub fn firsts(departures: [Departure]) -> List<Departure> {
  // Neither a joint's name nor its place in the list decides whether it's among them.
  claim every one: Departure {
    result.has(one)
      == (departures.has(one) and any earliest in departures {
        (every other in departures { earliest.at <= other.at })
          and (one.at == earliest.at
            or one.at - earliest.at < max(one.interval_ms, earliest.interval_ms))
      })
  }

  at = departures.map(one => one.at).min() else return []
  departures.filter(
    one => one.at == at or departures.any(other => other.at == at and are_tied(one, other))
  )
}

// The wrong joint is never blamed for being sampled sooner. A joint may really have left its range
// at any time in the interval before its sample. Whichever times those were, an order that's
// reported with no tie is the real one.
pub proof fn untied_order_is_real(a: Departure, b: Departure, a_left: Time, b_left: Time) {
  require a.at - a.interval_ms < a_left <= a.at
  require b.at - b.interval_ms < b_left <= b.at
  claim if a.at <= b.at and not are_tied(a, b) { a_left < b_left }
}
