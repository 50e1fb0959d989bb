// The lines that the builder is sent about captures and modes. A capture's times count from its
// trigger.
import decimal
import ./alignment { Track }
import ./capture { Report }
import ./departure { Departure }
import ./telemetry

pub fn heading(number: Int, report: Report) -> Text {
  var line = "capture {number} recorded={report.recorded} clock={report.fell_at}"
  if report.mode is some(mode) { line.add(" mode={mode}") }
  line.add(" good_strides={report.good_strides}")
  firsts = departure.firsts(report.departures)
  if not firsts.is_empty() {
    line.add(" first={firsts.map(first => first.joint).join(",")}")
  }

  line + "\n"
}

pub fn joint_lines(report: Report) -> Text {
  var text = ""
  for departed in report.departures { text.add(departure_line(departed, report)) }

  for other in report.other_joints {
    text.add(match other.last_compared {
      some(at) => "normal {other.joint} through={at - report.fell_at}\n"
      none => "unknown {other.joint}\n"
    })
  }

  text
}

fn departure_line(departed: Departure, report: Report) -> Text {
  Departure { joint, at, interval_ms, angle, normal, mode } = departed
  var line = "departed {joint} at={at - report.fell_at} interval={interval_ms}"
  line.add(" angle={degrees(angle)} range={degrees(normal.low)}..{degrees(normal.high)}")
  ties = departed.ties(report.departures)
  if not ties.is_empty() { line.add(" tied={ties.map(other => other.joint).join(",")}") }
  if mode is some(name) { line.add(" mode={name}") }
  line + "\n"
}

// These are written as the robot sent them, followed by the normal range if there is one.
pub fn sample_lines(report: Report, track: Track) -> Text {
  label = track.channel.label()
  var text = ""
  for reading in track.readings {
    value: Text = match track.channel {
      :joint(_) | :tilt => " {degrees(reading.value)}"
      :foot(_) => if reading.value == telemetry.foot_down { " down" } else { " up" }
      :mode(_) | :fall => ""
    }

    text.add("{reading.at - report.fell_at} {label}{value}")
    if reading.normal is some(band) { text.add(" {degrees(band.low)} {degrees(band.high)}") }
    text.push('\n')
  }

  text
}

// Each list has a mode once for each of its strides.
pub fn mode_lines(taught: [Text], waiting: [Text]) -> Text {
  var modes = Set.of(taught), text = ""
  modes.extend(waiting)
  for mode in modes.keys().sorted() {
    text.add("mode {mode} good_strides={taught.count(other => other == mode)}")
    text.add(" waiting_strides={waiting.count(other => other == mode)}\n")
  }

  text
}

fn degrees(hundredths: Int) -> Text { decimal.text(hundredths, 2) }
