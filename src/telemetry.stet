// What the robot sends. A datagram is text, with a sample on each line.
must not panic

import ./series { Timed }

const max_name_size = 32
const max_angle = 100_000_000  // A million degrees leaves room for a joint that keeps turning.

// Milliseconds by the robot's clock, which may start anywhere.
pub type Time = Int where 0 <= it < 1 << 48

// Hundredths of a degree.
pub type Angle = Int where -max_angle <= it <= max_angle

pub type Name = Text
  where is_name(it), "must be 1 to 32 letters, digits, dots, dashes or underscores"

// A mode line or a fall line has all that it says in its channel, and its value is 0.
pub type Channel = joint(Text) | tilt | foot(Text) | mode(Text) | fall

pub fn Channel.label(self) -> Text {
  match self {
    :joint(name) => "joint {name}"
    :tilt => "tilt"
    :foot(name) => "foot {name}"
    :mode(name) => "mode {name}"
    :fall => "fall"
  }
}

// A foot's samples have one of these in place of an angle.
pub const foot_up = 0
pub const foot_down = 1

pub data Point { at: Time, value: Angle }
pub data Sample { channel: Channel, point: Point }

// Claims about order use `time` too, so it has claims of its own.
pub Point is Timed {
  fn time(self) -> Int {
    claim result == @at

    @at
  }
}

pub Sample is Timed {
  fn time(self) -> Int {
    claim result == @point.at

    @point.at
  }
}

// Why a line wasn't recorded.
pub type Refusal = malformed | repeated | off_clock | too_many_channels

pub fn parse_sample(line: [u8]) -> Sample? {
  match (try line.utf8()).words().list() {
    [at, "joint", name, angle] => sample(at, :joint(try parse_name(name)), try parse_angle(angle))
    [at, "tilt", angle] => sample(at, :tilt, try parse_angle(angle))
    [at, "foot", name, "up"] => sample(at, :foot(try parse_name(name)), foot_up)
    [at, "foot", name, "down"] => sample(at, :foot(try parse_name(name)), foot_down)
    [at, "mode", name] => sample(at, :mode(try parse_name(name)), 0)
    [at, "fall"] => sample(at, :fall, 0)
    else => none
  }
}

fn sample(at: Str, channel: Channel, value: Angle) -> Sample? {
  Sample { channel, point: Point { at: try Time.of(try at.to_int()), value } }
}

const name_bytes = ascii_set_where(c => c is 'a'..='z' | 'A'..='Z' | '0'..='9' | '_' | '-' | '.')

fn is_name(word: Str) -> Bool {
  1 <= word.size <= max_name_size and word.bytes.all(byte => name_bytes.has(byte))
}

fn parse_name(word: Str) -> Text? {
  if is_name(word) { word } else { none }
}

fn parse_angle(word: Str) -> Angle? {
  degrees = try word.to_float()
  Angle.of(try (degrees * 100.0).round().to_int())
}
