import ./alignment { Reading }
import ./capture { OtherJoint }
import ./normal { Band }
import ./telemetry { Time }

const band = Band { low: -150, high: 25 }

fn departed(joint: Str, at: Time, interval_ms: Size) -> Departure {
  Departure { joint, at, interval_ms, angle: 1_205, normal: band }
}

fn report_of(departures: [Departure], other_joints: [OtherJoint] = []) -> Report {
  Report { recorded: Moment.epoch(), fell_at: 1_000, good_strides: 7, departures, other_joints }
}

// The joints that a line lists under this key.
fn listed(line: Str, key: Str) -> List<Text> {
  names = line.words().filter_map(word => word.strip_prefix("{key}="))
  names.flat_map(each => each.split(',').map(name => "{name}"))
}

test "a heading names the earliest joint, and every one that's tied with it" {
  report = report_of([
    departed("knee", 100, 20),
    departed("hip", 110, 5),
    departed("ankle", 119, 5),
    departed("neck", 120, 5),
    departed("tail", 190, 100),
  ])
  expect heading(3, report)
    == "capture 3 recorded=1970-01-01T00:00:00.000Z clock=1000 good_strides=7 first=knee,hip,ankle,tail\n"
}

test "a heading names no joint if none departed" {
  expect heading(1, report_of([])).ends_with(" good_strides=7\n")
}

test "each joint's line has its time from the trigger, and all of its ties" {
  report = report_of(
    [
      departed("a", 100, 20),
      departed("b", 115, 20),
      departed("c", 130, 20),
      departed("d", 1_200, 5),
    ],
    [
      OtherJoint { joint: "e", last_compared: 1_500 },
      OtherJoint { joint: "f", last_compared: none },
    ],
  )
  expect joint_lines(report).lines() == [
    "departed a at=-900 interval=20 angle=12.05 range=-1.50..0.25 tied=b",
    "departed b at=-885 interval=20 angle=12.05 range=-1.50..0.25 tied=a,c",
    "departed c at=-870 interval=20 angle=12.05 range=-1.50..0.25 tied=b",
    "departed d at=200 interval=5 angle=12.05 range=-1.50..0.25",
    "normal e through=500",
    "unknown f",
  ]
}

test "a departure's mode ends its line, after any ties" {
  report = report_of([departed("a", 100, 20), Departure { ..departed("b", 115, 20), mode: "turn" }])
  expect joint_lines(report).lines() == [
    "departed a at=-900 interval=20 angle=12.05 range=-1.50..0.25 tied=b",
    "departed b at=-885 interval=20 angle=12.05 range=-1.50..0.25 tied=a mode=turn",
  ]
}

// When a joint really left its range, and how often it's sampled.
data Slip { at: u8, interval: u8 } where interval > 0

test "however the joints are sampled, the reply never blames the wrong one" (slips: [Slip; 5]) {
  var departures = List<Departure>()
  for index, slip in slips {
    seen_at = Time(Int(slip.at).round_up(slip.interval))
    departures.push(departed("{index}", seen_at, slip.interval))
  }

  report = report_of(departure.in_order(departures))
  first = listed(heading(1, report), "first")
  for index, slip in slips {
    if slips.all(other => slip.at <= other.at) { expect first.has("{index}") }
  }

  // A joint that's listed above another really left before it, unless each names the other as a
  // tie.
  text = joint_lines(report)
  lines = text.lines()
  for later in 0..slips.size {
    for earlier in 0..later {
      (a, b) = (report.departures[earlier].joint, report.departures[later].joint)
      is_tied = listed(lines[earlier], "tied").has(b)
      expect is_tied == listed(lines[later], "tied").has(a)
      expect is_tied or slips[a.to_int() else -1].at < slips[b.to_int() else -1].at
    }
  }
}

test "the same joints are first whatever their order within a millisecond, and in that order" (
  slips: [Slip; 5],
) {
  departures =
    List.filled_by(5, i => departed("{i}", 50 * Time(slips[i].at % 4), slips[i].interval))
  reports = [departures, departures.reversed()].map(each => report_of(departure.in_order(each)))
  first = listed(heading(1, reports[0]), "first")
  for report in reports {
    expect listed(heading(1, report), "first")
      == report.departures.map(each => each.joint).filter(joint => first.has(joint))
  }
}

test "a joint's sample is followed by the low end of its range, and then the high end" {
  readings: List<Reading> = [
    Reading { at: 900, value: -5, normal: none },
    Reading { at: 1_010, value: 1_200, normal: band },
  ]
  expect sample_lines(report_of([]), Track { channel: :joint("knee"), readings })
    == "-100 joint knee -0.05\n10 joint knee 12.00 -1.50 0.25\n"
}

test "a foot's samples are down or up" {
  readings: List<Reading> = [
    Reading { at: 900, value: telemetry.foot_down, normal: none },
    Reading { at: 1_000, value: telemetry.foot_up, normal: none },
  ]
  expect sample_lines(report_of([]), Track { channel: :foot("left"), readings })
    == "-100 foot left down\n0 foot left up\n"
}

test "a mode is listed if it has either kind of stride, in byte order" {
  expect mode_lines(["walk", "_a", "walk"], ["walk", "Z"]).lines() == [
    "mode Z good_strides=0 waiting_strides=1",
    "mode _a good_strides=1 waiting_strides=0",
    "mode walk good_strides=2 waiting_strides=1",
  ]
}
