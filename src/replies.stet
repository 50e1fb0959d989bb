// The lines that the builder is sent about a capture. Times in them count from its trigger.
import decimal
import ./capture { Report }
import ./history { Trace }
import ./telemetry

pub fn heading(number: Int, report: Report) -> Text {
  "capture {number} recorded={report.recorded} clock={report.fell_at}\n"
}

// These are written as the robot sent them.
pub fn sample_lines(report: Report, track: Trace) -> Text {
  label = track.channel.label()
  var text = ""
  for point in track.points {
    value: Text = match track.channel {
      :joint(_) | :tilt => degrees(point.value)
      :foot(_) => if point.value == telemetry.foot_down { "down" } else { "up" }
    }

    text.add("{point.at - report.fell_at} {label} {value}\n")
  }

  text
}

fn degrees(hundredths: Int) -> Text { decimal.text(hundredths, 2) }
