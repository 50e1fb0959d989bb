import random
import ./normal { Normal }
import ./recorder { Recorder }
import ./robot { Joint, Robot }

test "the joint that broke first is listed first, despite noise, loss and an uneven pace" {
  var rng = random.new(u64(each(0..12)))
  falls_at = 20_000 + 50 * rng.below(60)
  var joints: List<Joint> = [
    Joint { name: "ankle", interval: 10 },
    Joint { name: "hip", interval: 50 },
    Joint { name: "knee", interval: 20 },
  ]
  rng.shuffle(edit joints)
  for index, edit joint in joints { joint.breaks_at = falls_at - 900 + 300 * index }

  var heard = List<Text>()
  for line in Robot { joints, falls_at, stride_lengths: [950, 1_040, 1_000, 1_070] }.lines(
    0,
    falls_at + 500,
  ) {
    if rng.below(100) < 3 { continue }
    heard.push(match line.words().list() {
      [at, "joint", name, angle] => {
        exact = angle.to_float() else panic("the robot sends valid angles")
        "{at} joint {name} {exact + 3.0 * (rng.float() - 0.5)}"
      }
      else => line
    })
  }

  (fall, learned) = robot.replay(heard)
  departures = Capture(fall, learned, Moment.epoch()).report.departures
  expect departures.map(departed => departed.joint) == joints.map(joint => joint.name)
}

// The earliest joints, and those that are tied with them.
fn first_joints(lines: [Text]) -> List<Text> {
  (fall, learned) = robot.replay(lines)
  departures = Capture(fall, learned, Moment.epoch()).report.departures
  departure.firsts(departures).map(departed => departed.joint)
}

test "a joint that was silent until after another departed isn't put behind it" {
  hip = Joint { name: "hip", interval: 20, breaks_at: 17_000 }
  knee = Joint { name: "knee", interval: 20, breaks_at: 19_000 }
  walker = Robot { joints: [hip, knee], falls_at: 20_000 }
  silent_from = each(15_010, 15_000)  // just after the capture begins, or as it does
  without_hip = walker.lines(silent_from, 19_500).filter(line => not line.contains("hip"))
  expect first_joints(walker.lines(0, silent_from) + without_hip + walker.lines(19_500, 20_010))
    == ["knee", "hip"]
}

test "a slow joint that was out of range when the robot went dead isn't normal" {
  hip = Joint { name: "hip", interval: 200, breaks_at: 19_850 }
  knee = Joint { name: "knee", interval: 10, breaks_at: 20_100 }
  walker = Robot { joints: [hip, knee], falls_at: 20_150 }
  expect first_joints(walker.lines(0, 20_160)) == ["hip", "knee"]
}

test "a joint that limps for up to thirty seconds before a fall is named first" (seed: u64) {
  var rng = random.new(seed)
  pace = [400, 1_000, 1_500][rng.below(3)]
  limps_at = 8 * pace + rng.below(10_000)  // This is after the first five good strides.
  falls_at = max(limps_at + 1_000 + rng.below(29_001), 8 * pace + 5_000) / 50 * 50
  knee = Joint { name: "knee", interval: 20, breaks_at: limps_at }
  hip = Joint { name: "hip", interval: 20, breaks_at: falls_at - rng.below(500) }
  walker = Robot { joints: [hip, knee], falls_at, stride_lengths: [pace] }
  expect first_joints(walker.lines(0, falls_at + 10)) == ["knee"]
}

test "however the modes alternate, each range is just its own mode's" (seed: u64) {
  // The knee holds a different angle in each mode, and is never sampled at a touchdown.
  names: List<Text> = ["walk", "turn", "stand"]
  var rng = random.new(seed), lines = List<Text>(), mode = 0
  for at in 0..=80_000 by 50 {
    // Each mode is first taught for 9 seconds.
    if at < 27_000 { mode = at / 9_000 } else if rng.below(30) == 0 { mode = rng.below(3) }
    lines.push("{at} mode {names[mode]}\n{at} tilt {if at < 80_000 { 2 } else { 80 }}")
    lines.push("{at} foot left {if at % 1_000 < 600 { "down" } else { "up" }}")
    if at % 200 == 100 { lines.push("{at} joint knee {50 * mode}") }
  }

  (fall, learned) = robot.replay(lines)
  for index, name in names {
    own = normal.Band { low: 5_000 * index - 300, high: 5_000 * index + 300 }
    expect learned.get(name)?.bands.get("knee") == List.filled(100, own)
  }

  expect Capture(fall, learned, Moment.epoch()).report.departures.is_empty()
}

type Event =
  | upright
  | tipped
  | foot_up
  | foot_down
  | knee(i16)
  | tick(u8)
  | jump(i16)
  | silence(u16)

test "however a robot behaves, each capture has its trigger and only the seconds around it" (
  events: List<Event>,
) {
  var recording = Recorder(robot.default_settings)
  var at = 0, now = Clock.monotonic()
  for event in events {
    at += 60
    match event {
      :upright => recording.receive("{at} tilt 0", now)
      :tipped => recording.receive("{at} tilt -90", now)
      :foot_up => recording.receive("{at} foot left up", now)
      :foot_down => recording.receive("{at} foot left down", now)
      :knee(angle) => recording.receive("{at} joint knee {angle}", now)
      :tick(ms) => at += ms
      :jump(ms) => at += ms
      :silence(ms) => now = now + Duration.from_ms(ms)
    }
  }

  recording.end_run()
  bands = List.filled(100, normal.Band { low: -300, high: 300 })
  learned = Normal { bands: Map.of_pairs([("knee", bands)]), lengths_ms: [120, 1_000] }
  for finding in recording.take_findings() {
    :fall(fall) = finding else continue
    readings = Capture(fall, Map.of_pairs([("walk", learned)]), Moment.epoch()).tracks
      .flat_map(track => track.readings)
    expect readings.any(reading => reading.at == fall.at and reading.value == -9_000)
    expect readings.all(reading => fall.at - 5_000 <= reading.at <= fall.at + 2_000)
  }
}
