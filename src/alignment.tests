import random
import ./departure
import ./history { Trace }
import ./robot { Fault, Joint, Robot }
import ./stride { steps }
import ./telemetry { Point }

const healthy: List<Joint> = [
  Joint { name: "ankle", interval: 10 },
  Joint { name: "hip", interval: 50 },
]

// For each joint that left its range, the first time that it was outside.
fn first_outside(lines: [Text]) -> List<(Text, Int)> {
  (fall, learned) = robot.replay(lines)
  align(fall, learned).filter_map(track => {
    outside = try track.readings.first_where(each => each.normal?.has(each.value) == false)
    (track.channel.label(), Int(outside.at))
  })
}

fn without_feet(lines: [Text]) -> List<Text> { lines.filter(line => not line.contains("foot")) }

test "only the broken joint is outside its range, whatever the pace of the unfinished stride" {
  falls_at = 20_000 + 250 * each(0..12)
  knee = Joint { name: "knee", interval: 10, breaks_at: falls_at - 200 }
  walker = Robot {
    joints: [healthy[0], healthy[1], knee],
    falls_at,
    stride_lengths: [900, 1_000, 1_100],
  }

  expect first_outside(walker.lines(0, falls_at + 10)) == [("joint knee", falls_at - 200)]
}

test "a knee that drags doesn't set the pace, though it has most of the samples" {
  var joints = ["ankle", "hip", "neck"].map(name => Joint { name, interval: 100 })
  joints.push(Joint { name: "knee", interval: 10, breaks_at: 21_000, fault: :drags })
  walker = Robot { joints, falls_at: 21_850, stride_lengths: [900, 1_000, 1_100] }
  expect first_outside(walker.lines(0, 21_860)).map(each => each.0) == ["joint knee"]
}

test "a knee that drags doesn't set the pace of a stride which has only just begun" {
  joints: List<Joint> = [
    Joint { name: "ankle", interval: 10 },
    Joint { name: "hip", interval: 10 },
    Joint { name: "knee", interval: 50, breaks_at: 15_919, fault: :drags },
    Joint { name: "neck", interval: 100 },
  ]
  walker = Robot { joints, falls_at: 16_250, stride_lengths: [900, 1_000, 1_100] }
  expect first_outside(walker.lines(0, 16_260)).map(each => each.0) == ["joint knee"]
}

test "whatever the rates, one broken joint doesn't put the healthy ones outside their range" (
  seed: u64,
  fault: Fault,
) {
  var rng = random.new(seed)
  falls_at = 16_000 + 50 * rng.below(60)
  var joints = List.filled_by(4, i => Joint { name: "{i}", interval: [10, 50, 100][rng.below(3)] })
  broken = rng.below(4)
  joints[broken].breaks_at = falls_at - rng.below(1_500)
  joints[broken].fault = fault

  walker = Robot { joints, falls_at, stride_lengths: [900, 1_000, 1_100] }
  expect first_outside(walker.lines(0, falls_at + 10)).all(each => each.0 == "joint {broken}")
}

test "a foot that lands early doesn't put healthy joints outside their range" {
  walker = Robot { joints: healthy, falls_at: 21_000 }
  lines =
    walker.lines(0, 20_800) + ["20800 foot left down"] + without_feet(walker.lines(20_800, 22_000))
  expect first_outside(lines).is_empty()
}

test "joints that have all broken don't move the start of their stride" {
  lands_at = 20_400 + 50 * each(0..10)
  breaks_at = 20_010
  joints = List.filled_by(6, i => Joint { name: "{i}", interval: 10, breaks_at })
  walker = Robot { joints, falls_at: lands_at, stride_lengths: [950, 1_050] }
  lines = walker.lines(0, 20_300)
    + ["20300 foot left up"]
    + without_feet(walker.lines(20_300, lands_at + 10))
    + ["{lands_at} foot left down"]
  expect first_outside(lines).map(each => each.1) == [breaks_at; 6]
}

test "joints are still compared when the foot never lands again" {
  knee = Joint { name: "knee", interval: 10, breaks_at: 21_300 }
  walker = Robot { joints: [healthy[0], knee], falls_at: 21_500 }
  lines = walker.lines(0, 20_800) + without_feet(walker.lines(20_800, 22_000))
  expect first_outside(lines) == [("joint knee", 21_300)]
}

// Loses what the foot sent from `start`, and before `end`.
fn Robot.lines_losing_foot(self, start: Int, end: Int) -> List<Text> {
  falls_at = @falls_at else panic("the robot falls")
  @lines(0, start) + without_feet(@lines(start, end)) + @lines(end, falls_at + 10)
}

test "a touchdown that's heard late, or never, doesn't put healthy joints outside their range" {
  walker = Robot { joints: healthy, falls_at: 21_850, stride_lengths: [900, 1_000, 1_100] }
  expect first_outside(walker.lines_losing_foot(21_000, each(21_060, 21_600))).is_empty()
}

test "a lost touchdown isn't a pause, so it doesn't hide which joint broke first" {
  knee = Joint { name: "knee", interval: 10, breaks_at: 16_500 }
  neck = Joint { name: "neck", interval: 10, breaks_at: 17_500 }
  walker = Robot { joints: [healthy[0], knee, neck], falls_at: 20_500 }
  expect first_outside(walker.lines_losing_foot(17_000, 17_600))
    == [("joint knee", 16_500), ("joint neck", 17_500)]
}

test "whichever half second of the foot is lost, only a broken joint is outside its range" (
  seed: u64,
) {
  var rng = random.new(seed)
  falls_at = 16_000 + 50 * rng.below(60)
  breaks_at = falls_at - 10 * rng.below(500)
  lost_from = falls_at - 500 - 10 * rng.below(450)
  joints = healthy + [Joint { name: "knee", interval: 10, breaks_at }]
  walker = Robot { joints, falls_at, stride_lengths: [900, 1_000, 1_100] }
  expect first_outside(walker.lines_losing_foot(lost_from, lost_from + 500))
    == [("joint knee", breaks_at)]
}

// The same robot, with its foot sampled 10 to 100 times a stride, at other moments.
fn Robot.with_random_foot(self, edit rng: random.Rng) -> Robot {
  foot_interval = [10, 20, 50, 100][rng.below(4)]
  Robot { ..self, foot_interval, foot_offset: 10 * rng.below(foot_interval / 10) }
}

// When each joint departs, for a robot that's taught as `lesson`, and goes on to fall as `since`.
// It's heard for long enough to finish a long stride, whose pace would otherwise be unknown.
fn departure_times(lesson: Robot, since: Robot) -> List<Int?> {
  falls_at = since.falls_at else panic("the robot falls")
  (fall, learned) = robot.replay(lesson.lines(0, 10_300) + since.lines(10_300, falls_at + 200))
  align(fall, learned)
    .filter(track => track.channel is :joint(_))
    .map(track => departure.find("", track.readings, 0).map(found => Int(found.at)))
}

test "whenever the foot is sampled, in the lesson or since, just the broken joints depart" (
  seed: u64,
) {
  var rng = random.new(seed), stride_lengths = List.filled(25, 1_000)
  stride_lengths[12 + rng.below(8)] += 10 * rng.below(9)
  falls_at = 20_000 + 50 * rng.below(20)
  joints = List.filled_by(3, i => Joint {
    name: "{i}",
    interval: 20,
    breaks_at: if rng.below(2) == 0 { falls_at - 20 * rng.below(100) } else { none },
  })

  walker = Robot { joints, falls_at, stride_lengths }
  (lesson, since) = (walker.with_random_foot(edit rng), walker.with_random_foot(edit rng))

  // At the slowest rate, it takes a sound joint to tell when in its interval the foot landed. So
  // times are a guess from the stride in which the last one breaks, which may be 80 ms late.
  breaks = joints.filter_map(joint => joint.breaks_at)
  is_guess = breaks.size == 3 and max(lesson.foot_interval, since.foot_interval) == 100
  guessed_from = ((breaks.max() else 0) - 80) / 1_000 * 1_000 - 100
  for index, found in departure_times(lesson, since) {
    expected = joints[index].breaks_at.map(at => at.round_up(20))
    if is_guess and expected is some(real) and real >= guessed_from {
      expect found is some(at) and at >= guessed_from
    } else {
      expect found == expected
    }
  }
}

test "a stride isn't misplaced by a move that suited the one before, or by a nearly right pace" {
  (in_lesson, in_capture, long_by) = each(((100, 80), (50, 10), 0), ((50, 40), (50, 0), 40))
  var stride_lengths = List.filled(25, 1_000)
  stride_lengths[16] += long_by
  joints = List.filled_by(3, i => Joint { name: "{i}", interval: 20 })
  walker = Robot { joints, falls_at: 20_850, stride_lengths }
  lesson = Robot { ..walker, foot_interval: in_lesson.0, foot_offset: in_lesson.1 }
  since = Robot { ..walker, foot_interval: in_capture.0, foot_offset: in_capture.1 }
  expect departure_times(lesson, since).all(at => at is none)
}

test "standing still counts against a joint only if the robot didn't walk on" {
  walker = Robot { joints: [healthy[0]], falls_at: 25_500 }
  standing = List.filled_by(300, i => "{20_000 + i * 10} joint ankle 0")
  expect first_outside(walker.lines(0, 20_010) + standing + walker.lines(23_000, 26_000)).is_empty()
  expect first_outside(walker.lines(0, 20_010) + standing + ["23000 tilt 80"])
    == [("joint ankle", 20_020)]
}

test "a usual stride only excuses a pause if it ended before the fall" {
  // The foot lands at 20 seconds, and next at 24, 25 and 26.
  (falls_at, is_excused) = each((24_500, false), (25_000, false), (25_050, true))
  walker = Robot { joints: [healthy[0]], falls_at }
  standing = List.filled_by(300, i => "{20_000 + i * 10} joint ankle 0")
  outside = first_outside(walker.lines(0, 20_010) + standing + walker.lines(23_000, 27_000))
  expect outside == if is_excused { [] } else { [("joint ankle", 20_020)] }
}

test "an unfinished stride can keep the pace of the one before, which no good stride had" {
  // The foot lands 200 ms early, and the robot hurries on at that pace until it falls.
  hurried = Robot { joints: healthy, falls_at: 21_500, stride_lengths: [800] }
  lines = Robot { joints: healthy }.lines(0, 20_800) + hurried.lines(20_800, 21_510)
  expect first_outside(lines).is_empty()
}

test "a capture's first samples are compared, though their stride began before it" {
  (length, falls_at) = each((1_000, 20_500), (10_000, 94_950))
  knee = Joint { name: "knee", interval: 50, breaks_at: falls_at - 5_000 }
  walker = Robot { joints: [healthy[1], knee], falls_at, stride_lengths: [length] }
  expect first_outside(walker.lines(0, falls_at + 10)) == [("joint knee", falls_at - 5_000)]
}

test "with no good strides, the samples are kept and none has a range" {
  (fall, learned) = robot.replay(Robot { joints: healthy, falls_at: 3_000 }.lines(0, 4_000))
  tracks = align(fall, learned)
  expect tracks.map(track => track.readings.size) == [400, 400, 80, 80]
  expect tracks.all(track => track.readings.all(reading => reading.normal is none))
}

// The knee normally bends a degree each step. Each sample is a time and an angle in degrees, and
// this returns the step that each was compared with. A good stride of `trot` takes 400 ms.
fn steps_matched(
  touchdowns: [Time],
  good_lengths: [Int],
  samples: [(Time, Int)],
  timeline: Timeline = Timeline(),
) -> List<Int?> {
  bands = List.filled_by(steps, step => Band { low: step * 100, high: step * 100 })
  walking = Normal { bands: Map.of_pairs([("knee", bands)]), lengths_ms: good_lengths }
  learned: Normals =
    Map.of_pairs([("walk", walking), ("trot", Normal { ..walking, lengths_ms: [400] })])
  points = samples.map(((at, degrees)) => Point { at, value: Angle(degrees * 100) })
  fall = Fall(5_000, [Trace(:joint("knee"), points)], touchdowns, [], timeline)
  align(fall, learned)[0].readings.map(reading => reading.normal.map(band => band.low / 100))
}

test "samples are compared from the first touchdown, until ten seconds after the latest" {
  expect steps_matched([1_000], [1_000], [(999, 99), (1_000, 0), (10_999, 99), (11_000, 0)])
    == [none, 0, 99, none]
}

test "a finished stride can be compared at its own pace, which no other had" {
  expect steps_matched([0, 700], [1_000], [(350, 50), (630, 90)]) == [50, 90]
}

test "after a scuff, the rhythm of the stride that it interrupted carries on" {
  samples: List<(Time, Int)> = [(400, 50), (1_100, 30), (1_500, 70), (1_700, 90)]
  expect steps_matched([0, 800, 1_400], [1_000], samples) == [50, 30, 70, 90]
}

test "a pause is over half as long again as every good stride, and what follows it is compared" {
  (length, expected) = each((1_500, some(0)), (1_501, none))
  touchdowns = [0, Time(length), Time(length + 1_000)]
  expect steps_matched(touchdowns, [500, 1_000], [(0, 0), (Time(length + 500), 50)])
    == [expected, 50]
}

fn changes(lines: [(Time, Str)], settle_ms: modes.Settle = 0) -> Timeline {
  robot.modes_of(lines, settle_ms).timeline
}

test "after a change to a gait, samples are compared from its first touchdown, once settled" {
  samples: List<(Time, Int)> = [(1_000, 0), (1_100, 25), (1_200, 50), (1_400, 0)]
  touchdowns: List<Time> = [0, 1_000, 1_400]
  expect steps_matched(touchdowns, [1_000], samples, changes([(1_000, "trot")], 200))
    == [none, none, 50, 0]
  expect steps_matched(touchdowns, [1_000], samples, changes([(1_001, "trot")]))
    == [0, none, none, 0]
}

test "a stride that a change cuts short has no pace of its own" {
  samples: List<(Time, Int)> = [(350, 50), (630, 90)]
  expect steps_matched([0, 700], [1_000], samples, changes([(699, "trot")])) == [35, 63]
  expect steps_matched([0, 700], [1_000], samples, changes([(700, "trot")])) == [50, 90]
}

test "a stride isn't counted back from a change of mode, as if that were a touchdown" {
  expect steps_matched([0], [1_000], [(100, 40), (600, 90)], changes([(700, "trot")])) == [10, 60]
}

test "no pace from before a change is tried after it" {
  samples: List<(Time, Int)> = [(1_100, 10), (1_300, 30)]
  expect steps_matched([0, 1_000], [1_000], samples, changes([(1_000, "trot")])) == [25, 75]
}

test "samples that are settling have no say in the pace" {
  samples: List<(Time, Int)> = [(200, 25), (320, 40), (400, 50), (600, 60)]
  timeline = changes([(0, "trot"), (1, "walk")], 499)
  expect steps_matched([1], [800, 1_000], samples, timeline) == [none, none, none, 59]
}

test "a stride with a change in it isn't a pause" {
  (changed_at, expected) = each((1_999, some(0)), (2_000, none))
  timeline = changes([(Time(changed_at), "trot")])
  expect steps_matched([0, 2_000, 2_400], [1_000], [(0, 0)], timeline) == [expected]
}

test "a stride only excuses a pause if it's usual for its own gait, and has no change in it" {
  (changed_at, mode) = each((2_000, "trot"), (2_000, "stand"), (2_500, "trot"))
  timeline = changes([(Time(changed_at), mode)])
  expect steps_matched([0, 2_000, 3_000], [1_000], [(0, 0)], timeline) == [0]
}

test "a stride is moved by up to the foot's interval, in the lesson or the capture, and a tenth" {
  (in_lesson, in_capture, moved_by) = each((0, 0, 0), (30, 0, 30), (0, 30, 30), (500, 500, 100))
  way = each(1, -1)

  // The knee bends a tenth of a degree each step, and keeps 12 steps ahead of the foot, or behind.
  bands = List.filled_by(steps, step => Band { low: step * 10 - 115, high: step * 10 + 115 })
  walking = Normal {
    bands: Map.of_pairs([("knee", bands)]),
    lengths_ms: [1_000],
    foot_interval_ms: in_lesson,
  }

  points = [200, 500, 800].map(at => Point { at: Time(at), value: Angle(at + 120 * way) })
  fall = Fall(5_000, [Trace(:joint("knee"), points)], [0], [], Timeline(), in_capture)
  readings = align(fall, Map.of_pairs([("walk", walking)]))[0].readings
  expect readings.map(reading => reading.normal?.middle())
    == [200, 500, 800].map(at => some(at + moved_by * way))
}

test "the joints' names don't choose between two paces that fit equally well" {
  var rng = random.new(1)
  bands = List.filled_by(steps, step => Band { low: step, high: step })
  names = ["a", "b", "c"]
  walking = Normal { bands: Map.of(names, name => ("{name}", bands)), lengths_ms: [1_000, 500] }
  learned: Normals = Map.of_pairs([("walk", walking)])
  for _ in 0..2_000 {
    joints = List.filled_by(3, _ => {
      List.filled_by(3, i => Point { at: Time(100 + 100 * i), value: Angle(rng.below(60)) })
    })

    ranges = [joints, joints.reversed()].map(order => {
      fall = Fall(
        5_000,
        [Trace(:joint("a"), order[0]), Trace(:joint("b"), order[1]), Trace(:joint("c"), order[2])],
        [0],
      )
      align(fall, learned)[1].readings
    })

    expect ranges[0] == ranges[1]
  }
}
