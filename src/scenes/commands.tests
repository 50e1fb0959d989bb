// The builder's connection, what the replies hold, and the server's options.
import server/scenarios { checkpoint, send_sigterm, wait, write_bytes }
import ../main { ask, stop_and_start, transmit, verdict, walk, with_server }
import ../robot { stumbler }
import ./routine { Routine }

with scenarios

test "a new server has no captures" {
  with_server(() => { expect ask("list") == "end\n" })
}

test "quit, or a line that isn't a command, closes the connection" {
  with_server(() => {
    for (line, expected) in [
      ("quit", ""),
      ("dance", "error unknown command\n"),
      ("x".repeat(300), "error line too long\n"),
    ] {
      reply = write_bytes(line, "{line}\nlist\n", 1s)
      expect reply.bytes() == expected and reply.is_closed()
    }
  })
}

test "a shutdown doesn't wait for an idle client" {
  with_server(() => {
    expect write_bytes("idle", "list\n", 1s).bytes() == "end\n"
    since = checkpoint()
    send_sigterm()
    expect since.exit_codes() == [0] and checkpoint().at - since.at < 1000
  })
}

test "status counts each reason for dropping a line" {
  with_server(() => {
    transmit("5000 tilt 0\n5000 tilt 0\n1 tilt 0\n2 tilt 0")
    expect ask("status")
      == "captures 0\nunsaved_falls 0\nlost_falls 0\ngood_strides 0\nwaiting_strides 0\nsamples 1\n"
        + "malformed 0\nrepeated 1\noff_clock 2\ntoo_many_channels 0\nend\n"
  })
}

test "a bad line is counted, and doesn't spoil the rest of its datagram" {
  with_server(() => {
    transmit("1 tilt 0\nnonsense\n\n2 joint knee 5\r\n")
    transmit([0xff, 0, 0xfe])
    expect ask("status").contains("samples 2\nmalformed 2\n")
  })
}

test "a capture's samples have the mode lines from its seconds, in order of time" {
  with_server(() => {
    transmit("999 mode a\n1000 mode turn\n2000 mode turn\n3100 mode turn\n3000 mode stand")
    transmit("5900 tilt 2\n6000 tilt 80\n8000 mode walk\n8001 mode b")
    wait(6s)
    expect ask("samples 1")
      == "-100 tilt 2.00\n0 tilt 80.00\n-5000 mode turn\n-4000 mode turn\n-3000 mode stand\n"
        + "-2900 mode turn\n2000 mode walk\nend\n"
  })
}

test "a capture's samples end with the fall lines from its seconds, in order of time" {
  with_server(() => {
    transmit(
      "5900 tilt 2\n6000 tilt 80\n7000 fall\n6500 fall\n7500 mode turn\n8001 fall\n8000 fall"
    )
    wait(6s)
    expect ask("samples 1")
      == "-100 tilt 2.00\n0 tilt 80.00\n1500 mode turn\n500 fall\n1000 fall\n2000 fall\nend\n"
  })
}

test "each option changes what's captured" {
  (option, value, expected) = each(
    ("--tilt-limit", "81", "error no such capture\n"),
    ("--foot", "right", "good_strides=0\nunknown ankle\n"),
    ("--tilt-limit", "180", "error no such capture\n"),
    ("--margin", "0", "angle=14.04 range=-7.47..-5.96"),
    ("--margin", "25.5", "good_strides=5\nnormal ankle"),
  )
  with_server(
    () => {
      walk(stumbler, 0, 17_000)
      wait(6s)
      expect ask("show 1").contains(expected)
    },
    options: [option, value],
  )
}

test "strides that were taught with one --foot are only used with that foot" {
  with_server(
    () => {
      biped = Routine { sensors: [:left_foot, :right_foot, :tilt, :joints] }
      biped.send(0, 15_000)
      stop_and_start(options: [])
      expect ask("modes") == "end\n"

      stop_and_start(options: ["--foot", "right"])
      expect ask("modes") == "mode walk good_strides=8 waiting_strides=0\nend\n"
      Routine { ..biped, knee_slips: 3_200, fall_lines: [4_000] }.perform(7_000)
      expect ask("show 1").contains(" good_strides=8 first=knee\n")
      expect verdict() == ["first=knee", "knee at=-800", "ankle normal", "hip normal"]
    },
    options: ["--foot", "right"],
  )
}

test "a new --margin applies to later captures, and leaves the saved ones as they were" {
  with_server(() => {
    fall = Routine { knee_slips: 3_200, fall_lines: [4_000] }
    Routine {}.perform(15_000)
    fall.perform(7_000)
    saved = ask("show 1\nsamples 1")
    expect saved.contains("\ndeparted knee at=-800 interval=20 angle=43.78 range=20.78..27.17\n")

    stop_and_start(options: ["--margin", "25"])
    fall.perform(7_000)
    expect ask("show 1\nsamples 1") == saved
    expect ask("show 2").ends_with(
      " good_strides=8\nnormal ankle through=2000\nnormal hip through=2000\n"
        + "normal knee through=2000\nend\n"
    )
  })
}
