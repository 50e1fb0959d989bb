// Divides the walk into strides, each from one touchdown of a foot to its next, and puts them on
// trial. One passes if it's steady, has no scuff at either end, and the robot stays upright after
// it. The review then asks about its mode.
import ./balance { Balance }
import ./statistics { median }
import ./telemetry { Point, Time }

// A stride that ends this soon before a fall isn't good.
pub const run_up_ms = 5_000

// If the foot takes longer than this to land again, the robot isn't walking.
pub const max_stride_ms = 10_000

// A foot that's up for less than this has only bounced.
const min_swing_ms = 50

// A scuff, or a flicker of the foot switch, lasts no longer than this.
const max_blip_ms = 150

pub data Span { start: Time, end: Time } where start < end

pub fn Span.length(self) -> Int { @end - @start }

pub type Gait {
  lifted_at: Time? = none,
  pub readonly touchdowns: List<Time> = [],
  on_trial: List<Span> = [],  // These are steady, but may yet lead into a fall.
  swing_ms: Int = 0,          // how long the foot was up before its latest touchdown
  stance_ms: Int = 0,         // how long it was down before that
  doubtful: List<Time> = [],  // These touchdowns may have been scuffs or flickers.
}

pub fn Gait.new() -> Gait { Gait {} }

// Takes the foot's next sample.
pub fn Gait.observe(edit self, contact: Point) {
  // The foot touches down exactly when it lands after 50 ms in the air.
  spec lands = contact.value != telemetry.foot_up
    and old @lifted_at is some(lifted)
    and contact.at - lifted >= 50
  claim @touchdowns == if lands { old @touchdowns + [contact.at] } else { old @touchdowns }

  // That puts a stride on trial if it took 10 seconds at most, and was within a quarter of the
  // last.
  claim every stride: Span {
    @on_trial.has(stride)
      == ((old @on_trial).has(stride)
        or (lands
          and (old @touchdowns).last_items(2) is [earlier, start]
          and stride.start == start
          and stride.end == contact.at
          and contact.at - start <= 10_000
          and 3 * (start - earlier) <= 4 * (contact.at - start) <= 5 * (start - earlier)))
  }

  if contact.value == telemetry.foot_up {
    if @lifted_at is none { @lifted_at = contact.at }
    return
  }

  lifted_at = @lifted_at.take() else return
  if contact.at - lifted_at < min_swing_ms { return }

  @note_blips(lifted_at, contact.at)
  if @touchdowns.last_items(2) is [earlier, start] {
    stride = Span { start, end: contact.at }
    if is_steady(stride.length(), start - earlier) { @on_trial.push(stride) }
  }

  @touchdowns.push(contact.at)
}

// The foot is touching down, so its last stance and its swing can be compared with those before.
fn Gait.note_blips(edit self, lifted_at: Time, landed_at: Time) {
  if @touchdowns.last() is some(latest) {
    if is_blip(lifted_at - latest, @stance_ms) { @doubtful.push(latest) }
    @stance_ms = lifted_at - latest
  }

  if is_blip(landed_at - lifted_at, @swing_ms) { @doubtful.push(landed_at) }
  @swing_ms = landed_at - lifted_at
}

// A quick gait's foot is only briefly down or up too, but it's so in every stride.
fn is_blip(length: Int, previous_length: Int) -> Bool {
  length <= max_blip_ms and length * 3 < previous_length
}

// Whether this touchdown may have been a scuff or a flicker. The foot needn't have landed again.
fn Gait.doubts(self, touchdown: Time) -> Bool {
  @doubtful.has(touchdown)
    or (@touchdowns.last() == touchdown
      and @lifted_at is some(lifted_at)
      and is_blip(lifted_at - touchdown, @stance_ms))
}

// A pause, a scuff or a lost touchdown makes a stride much longer or shorter than the one before.
pub fn is_steady(length: Int, previous_length: Int) -> Bool {
  length <= max_stride_ms and (length - previous_length).abs() * 4 <= previous_length
}

// How long before it was heard to, the foot may have landed. That's its median sampling interval,
// or 0 if it's sent just when it changes, so that most of its samples differ from the one before.
pub fn foot_interval_ms(contacts: [Point]) -> Int {
  gaps = List.filled_by(max(contacts.size - 1, 0), i => {
    if contacts[i + 1].value == contacts[i].value { contacts[i + 1].at - contacts[i].at } else { 0 }
  })

  median(gaps) else 0
}

// Ends the trial of each stride that's old enough to judge, and returns those that pass.
pub fn Gait.take_passed_strides(edit self, balance: Balance) -> List<Span> {
  // The robot didn't tip over during any of them, or in the five seconds that followed.
  claim every stride in result { balance.is_clear(stride.start, stride.end + 5_000) }

  // No stride that deserves to teach is passed over, and no other is taken.
  claim every stride: Span {
    result.has(stride)
      == ((old @on_trial).has(stride)
        and balance.was_seen_upright(stride.start, stride.end + 5_000)
        and not (old self).doubts(stride.start)
        and not (old self).doubts(stride.end))
  }

  // A stride stays on trial exactly until a tilt sample is five seconds past its end.
  claim every stride: Span {
    @on_trial.has(stride)
      == ((old @on_trial).has(stride)
        and every tilt in balance.seen { tilt.at < stride.end + 5_000 })
  }

  latest = balance.latest else return []
  good = @on_trial.filter(stride => {
    balance.stayed_upright(stride.start, stride.end + run_up_ms)
      and not @doubts(stride.start)
      and not @doubts(stride.end)
  })

  @on_trial.retain(stride => stride.end + run_up_ms > latest)
  good
}

pub fn Gait.forget_before(edit self, time: Int) {
  // The last two touchdowns are kept however old they are, since the next stride is judged by them.
  claim @touchdowns.last_items(2) == (old @touchdowns).last_items(2)

  @touchdowns.remove_range(0, min(@touchdowns.count(at => at < time), max(@touchdowns.size - 2, 0)))
  @on_trial.retain(stride => stride.start >= time)
  @doubtful.retain(at => at >= time)
}
