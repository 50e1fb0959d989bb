// The options that decide what's recorded, and what it's compared with.
import ./balance { TiltLimit }
import ./modes { Settle }
import ./normal { Margin }
import ./walk { Lead }

pub data Settings {
  tilt_limit: TiltLimit,
  foot: Text,
  margin: Margin,
  lead: Lead,
  settle_ms: Settle,
}
