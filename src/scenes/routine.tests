// README.md's robot, which sends to the server of a scene.
import ../main { stop_and_start, transmit_all }
import ../robot

pub type Sensor = left_foot | right_foot | tilt | joints

// What README.md's robot does in a run. By default, it walks soundly and stays upright.
pub data Routine {
  sensors: List<Sensor> = [:left_foot, :tilt, :joints],

  modes: List<(Int, Text)> = [],  // when it names each
  mode_delays: List<Int> = [0],   // Each mode line is sent this many milliseconds late.
  turning_hip: F64 = 15.0,        // how much higher its hip is in `turn`
  radians_per_stride: F64 = 6.2832,
  long_stride_at: Int? = none,  // The stride that begins then takes 1010 ms.

  tips_at: List<Int> = [],
  gets_up_at: Int? = none,
  fall_lines: List<Int> = [],
  fall_delays: List<Int> = [0],  // Each fall line is sent this many milliseconds late.

  // A joint is 20 degrees higher from the time that it slips.
  knee_slips: Int? = none,
  hip_slips: Int? = none,
  ankle_slips: Int? = none,
  ankle_twitch: (Int, Int)? = none,  // the first and last time that it's 20 degrees higher
  knee_dies: Int? = none,            // Its sensor sends nan from then on.

  foot_interval: Int = 20,
  foot_offset: Int = 0,
  foot_rests_from: Int? = none,    // It stays down from then on.
  wrong_contacts: List<Int> = [],  // At these times, the foot's sample says the opposite.
}

pub const stander = Routine { modes: [(0, "stand")] }

pub const tilt_only = Routine { sensors: [:tilt] }

pub fn Routine.send(self, first: Int, last: Int) {
  var lines = List<Text>()
  for at in first..=last { lines.append(@lines_at(at)) }

  transmit_all(lines)
}

// Makes a whole run, and then restarts the server.
pub fn Routine.perform(self, last: Int) {
  @send(0, last)
  stop_and_start()
}

fn Routine.lines_at(self, at: Int) -> List<Text> {
  var lines = List<Text>()
  for delay in @mode_delays {
    for (named_at, name) in @modes {
      if named_at + delay == at { lines.push("{named_at} mode {name}") }
    }
  }

  is_foot_due = at % @foot_interval == @foot_offset
  for sensor in @sensors {
    match sensor {
      :left_foot => if is_foot_due { lines.push("{at} foot left {@contact(at)}") }
      :right_foot => if is_foot_due { lines.push("{at} foot right {@contact(at - 500)}") }
      :tilt => if at % 20 == 0 { lines.push("{at} tilt {@tilt(at)}") }
      :joints => if at % 20 == 0 { lines.append(@joint_lines(at)) }
    }
  }

  for delay in @fall_delays {
    if @fall_lines.has(at - delay) { lines.push("{at - delay} fall") }
  }

  lines
}

fn Routine.contact(self, at: Int) -> Text {
  done_ms = @progress(at).floor().to_int() else panic("a time is finite")
  is_down =
    done_ms.floor_mod(1_000) < 600 or @is_in("stand", at) or robot.has_come(@foot_rests_from, at)
  if is_down != @wrong_contacts.has(at) { "down" } else { "up" }
}

fn Routine.tilt(self, at: Int) -> Int {
  tipped = @tips_at.last_where(time => time <= at) else return 2
  if @gets_up_at is some(up) and tipped < up <= at { 2 } else { 80 }
}

fn Routine.joint_lines(self, at: Int) -> List<Text> {
  swing = if @is_in("stand", at) {
    10.0
  } else {
    25.0 * (@progress(at) * @radians_per_stride / 1_000.0).sin()
  }

  rise = if @is_in("turn", at) { @turning_hip } else { 0.0 }
  knee: Text = if robot.has_come(@knee_dies, at) {
    "nan"
  } else {
    "{swing + slip(@knee_slips, at)}"
  }

  var lines: List<Text> = [
    "{at} joint knee {knee}",
    "{at} joint hip {rise - swing + slip(@hip_slips, at)}",
  ]
  if at % 100 == 0 {
    is_twitching = @ankle_twitch is some((first, last)) and first <= at <= last
    lines.push("{at} joint ankle {if is_twitching { 20.0 } else { slip(@ankle_slips, at) }}")
  }

  lines
}

// How many milliseconds of its usual gait it has done by this time.
fn Routine.progress(self, at: Int) -> F64 {
  start = @long_stride_at else return F64(at)
  F64(at) - 10.0 * (F64(at - start) / 1_010.0).clamp(0.0, 1.0)
}

fn Routine.is_in(self, mode: Str, at: Int) -> Bool {
  (@modes.last_where(named => named.0 <= at)?.1 else "walk") == mode
}

pub fn slip(from: Int?, at: Int) -> F64 {
  if robot.has_come(from, at) { 20.0 } else { 0.0 }
}
