// What reaches the disk and stays there, through shutdowns, crashes and a failing disk.
import tasks
import server/scenarios {
  checkpoint, power_loss, send_sigterm, set_disk_fault, start, udp_connect_to, wait, write_bytes,
}
import ../main { ask, stop_and_start, transmit, walk, with_server }
import ../robot { Joint, Robot, stumbler }

with scenarios

const short_fall = "900 tilt 2\n950 joint knee -0.5\n960 foot left up\n1000 tilt 60"

const short_fall_samples =
  "-40 foot left up\n-50 joint knee -0.50\n-100 tilt 2.00\n0 tilt 60.00\nend\n"

test "a fall is saved when the robot goes dead, and survives a power failure" {
  with_server(() => {
    transmit(short_fall)
    wait(6s)
    expect ask("list").contains("clock=1000")

    power_loss()
    start([])
    expect ask("samples 1") == short_fall_samples
    expect ask("samples 2\nsamples 0") == "error no such capture\n".repeat(2)
  })
}

test "a shutdown saves a fall that's still open" {
  with_server(() => {
    transmit(short_fall)
    since = checkpoint()
    send_sigterm()
    expect since.exit_codes() == [0]
    start([])
    expect ask("samples 1") == short_fall_samples
  })
}

test "two falls that are both open when the run ends are both saved" {
  is_stopped = each(false, true)
  with_server(() => {
    var tilts = ""
    for at in 0..=8_500 by 20 {
      tilts.add("{at} tilt {if at is 6_000 | 7_200 { 80 } else { 2 }}\n")
    }

    transmit(tilts)
    if is_stopped { stop_and_start() } else { wait(6s) }
    expect ask("status").contains("captures 2\n")
    expect ask("show 1").contains(" clock=6000 ") and ask("show 2").contains(" clock=7200 ")
  })
}

test "a capture stays the same while the history rolls on, and the robot learns and falls again" {
  with_server(() => {
    walk(stumbler, 0, 20_000)
    wait(1s)
    saved = ask("show 1\nsamples 1")
    expect saved.contains("-780 joint knee")
    walk(Robot { ..stumbler, falls_at: 45_000 }, 20_000, 49_000)
    wait(1s)
    expect ask("status").contains("captures 2\n")
    expect ask("show 1\nsamples 1") == saved
  })
}

test "builders who fetch while a capture is being saved get all of it or none" {
  with_server(() => {
    transmit(short_fall)
    set_disk_fault(:slow(100ms))
    (_, fetched) = tasks.all(
      () => transmit("5000 tilt 90"),  // This ends the fall's aftermath, so the save begins.
      () => tasks.map_index(40, i => {
        wait(50ms * i)
        ask("samples 1", "builder-{i}")
      }),
    )
    expect Set.of(fetched) == Set<Text>.of(["error no such capture\n", short_fall_samples])
  })
}

test "falls wait for a full disk, and any that can't are counted" {
  with_server(() => {
    set_disk_fault(:full)
    for i in 0..33 { transmit("{i * 2_000} tilt 0\n{i * 2_000 + 1} tilt 90") }

    wait(6s)
    expect ask("status").contains("captures 0\nunsaved_falls 32\nlost_falls 1\n")
    set_disk_fault(:ok)
    wait(30s)
    expect ask("status").contains("captures 32\nunsaved_falls 0\nlost_falls 1\n")
  })
}

test "strides that wait for a full disk don't crowd out a fall" {
  with_server(
    () => {
      set_disk_fault(:full)
      walk(Robot { joints: [], falls_at: 20_000, stride_lengths: [130] }, 0, 24_000)
      set_disk_fault(:ok)
      wait(30s)
      expect ask("status").contains("captures 1\nunsaved_falls 0\nlost_falls 0\ngood_strides 50\n")
    },
    options: ["--lead", "5"],
  )
}

test "a shutdown that can't save a fall says so" {
  with_server(() => {
    set_disk_fault(:full)
    transmit(short_fall)
    since = checkpoint()
    send_sigterm()
    expect since.exit_codes() == [1] and since.was_logged("unsaved falls: 1")
  })
}

test "a shutdown tries again to save a fall" {
  with_server(() => {
    set_disk_fault(:full)
    transmit(short_fall)
    since = checkpoint()
    _ = tasks.all(
      () => send_sigterm(),
      () => {
        wait(1s)
        set_disk_fault(:ok)
      },
    )
    expect since.exit_codes() == [0]
    start([])
    expect ask("samples 1") == short_fall_samples
  })
}

test "good strides are remembered after a restart" {
  with_server(() => {
    walk(Robot { joints: [Joint { name: "knee", interval: 20 }] }, 0, 15_000)
    wait(6s)
    power_loss()
    start([])
    expect ask("status").contains("good_strides 7\n")

    udp_connect_to("robot", 8091)
    walk(Robot { joints: [] }, 0, 15_000)
    wait(6s)
    expect ask("status").contains("good_strides 14\n")
  })
}

test "a stride whose save is cut short by a shutdown is learned once" {
  with_server(() => {
    walker = Robot { joints: [] }
    walk(walker, 0, 9_000)
    set_disk_fault(:slow(300ms))
    transmit(walker.lines(9_000, 9_500).join("\n"))
    send_sigterm()
    set_disk_fault(:ok)
    start([])
    expect ask("status").contains("good_strides 2\n")  // They end at 3 and 4 seconds.
  })
}

test "a save whose sync failed is tried again, and nothing is kept twice" {
  with_server(() => {
    walker = Robot { joints: [], falls_at: 9_000 }
    fails_from = each(8_000, 12_000)  // The first save to fail is the stride's, or the fall's.
    walk(walker, 0, fails_from)
    set_disk_fault(:error)
    walk(walker, fails_from, 13_000)
    wait(5s)
    set_disk_fault(:ok)
    wait(30s)
    expect ask("status").contains("captures 1\nunsaved_falls 0\nlost_falls 0\ngood_strides 1\n")
  })
}

test "whatever fails, a capture is saved whole or not at all, and earlier ones are untouched" {
  with_server(() => {
    transmit(short_fall)
    wait(6s)
    transmit(short_fall)
    wait(4s)
    simulate(() => wait(5s))

    expect ask("samples 1") == short_fall_samples
    second = ask("samples 2")
    expect second == short_fall_samples or second == "error no such capture\n"
    expect ask("samples 3") == "error no such capture\n"
  })
}

test "whatever fails, no stride is learned twice and no fall is saved twice" {
  with_server(() => {
    walker = Robot { joints: [], falls_at: 9_000 }
    walk(walker, 0, 8_000)
    simulate(() => {
      _ = write_bytes("robot", walker.lines(8_000, 13_000).join("\n"), 10ms)
      wait(10s)
    })

    // That datagram has one fall and clears one stride. It may have been lost, or cut off by a
    // crash.
    wait(30s)
    status = ask("status")
    expect status.contains("captures 0\n") or status.contains("captures 1\n")
    expect status.contains("good_strides 0\n") or status.contains("good_strides 1\n")
  })
}
