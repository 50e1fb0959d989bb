const band = Band { low: -100, high: 100 }

fn reading(at: Int, value: Int) -> Reading {
  Reading { at: Time(at), value: Angle(value), normal: band }
}

fn departs_at(values: [Int]) -> Int? {
  find("knee", List.filled_by(values.size, i => reading(i * 10, values[i])), 0)?.at
}

test "a joint departs when it first stays out of range for 30 ms" {
  expect departs_at([100, 100, 100, 100, -100, -100, -100, -100]) is none
  expect departs_at([0, 101, 101, 101, 0]) is none
  expect departs_at([0, 900, 0, -101, -101, -101, -101, 0, 900, 900, 900, 900]) == 30
}

test "a joint that's never seen to come back departs, however briefly it was out of range" {
  expect departs_at([0, 101, 0, 101, 101]) == 30
  expect departs_at([101]) == 0
  uncompared = Reading { at: 20, value: 0, normal: none }
  expect find("knee", [reading(0, 0), reading(10, 101), uncompared], 0)?.at == 10
  expect find("knee", [reading(10, 101), uncompared, reading(30, 0)], 0) is none
}

test "samples that aren't compared don't interrupt a time out of range, and their time counts" {
  (resumes_at, expected) = each((29, none), (30, some(0)))
  uncompared = Reading { at: 10, value: 0, normal: none }
  readings = [reading(0, 101), uncompared, reading(resumes_at, 101), reading(40, 0)]
  expect find("knee", readings, 0).map(found => Int(found.at)) == expected
}

test "a departure matches a plain search for four bad samples in a row, or all that are left" (
  is_bad: List<Bool>,
) {
  var expected: Int? = none
  for i in reverse 0..is_bad.size {
    if is_bad[i..].first_items(4).all(bad => bad) { expected = i * 10 }
  }

  expect departs_at(is_bad.map(bad => if bad { 500 } else { 0 })) == expected
}

fn interval_with(times: [Int], breaks_at: Int) -> Int? {
  find("knee", times.map(at => reading(at, if at >= breaks_at { 500 } else { 0 })), 0)?.interval_ms
}

test "lost samples widen the interval, and an early one doesn't narrow it" {
  expect interval_with([0, 20, 40, 100, 120, 140], breaks_at: 100) == 60
  expect interval_with([0, 20, 40, 45, 65, 85], breaks_at: 45) == 20
  expect interval_with([0, 20, 40], breaks_at: 0) == 20
  expect interval_with([19, 39, 59], breaks_at: 0) == 20
  expect interval_with([100, 120, 140], breaks_at: 0) == 101
}

test "a joint's interval is the median of its gaps" {
  expect interval_with([0, 50, 60, 100, 120, 150], breaks_at: 0) == 30
  expect interval_with([0, 40, 50, 80, 100], breaks_at: 0) == 30
}

fn departed(joint: Str, at: Time, interval_ms: Size) -> Departure {
  Departure { joint, at, interval_ms, angle: 500, normal: band }
}

fn tied_names(departures: [Departure]) -> List<Text> {
  departures.map(one => one.ties(departures).map(other => other.joint).join(","))
}

test "the slower joint's interval decides a tie, and a whole interval apart isn't one" {
  expect tied_names([departed("a", 100, 5), departed("b", 149, 50)]) == ["b", "a"]
  expect tied_names([departed("a", 100, 50), departed("b", 149, 5)]) == ["b", "a"]
  expect tied_names([departed("a", 100, 5), departed("b", 150, 50)]) == ["", ""]
}

test "a tie isn't passed along" {
  departures = [departed("a", 100, 20), departed("b", 115, 20), departed("c", 130, 20)]
  expect tied_names(departures) == ["b", "a,c", "b"]
}
