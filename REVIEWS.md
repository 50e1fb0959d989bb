# Reviews

## 2027-01-08, at f990879
All of this was run against the built server, with fresh data and default options unless it says otherwise. The robot is TICKET.md's: README.md's, with sound joints and a tilt of 2. To *teach* it is to send a run, and then stop and start the server.

These held up: the ticket's cases; 100 random runs of tilts and `fall` lines, shuffled and repeated, against a separate model; all joints freezing at a fall, all through a stride; the last millisecond of the clock; odd lines on both ports; a run repeated exactly; a kill after a save; a second server on the same folder; a folder reached by a link; and each saved file cut short. The largest robot, falling every 1001 ms in real time with `--lead 5 --settle 0`, was kept up with, in 295 MB. A full disk wasn't tried.

### Bugs, worst first
**1. Sound joints are named first when the foot is sampled every 40 to 100 ms.** Here the foot is sampled every 50 ms, one stride takes 1010 ms, and only the ankle ever slips:

    awk 'BEGIN { for (t = 0; t <= 74000; t += 10) {
      u = t < 60000 ? t : t < 61010 ? 60000 + (t - 60000) / 1.01 : t - 10
      swing = 25 * sin(u * 6.2832 / 1000)
      if (t % 50 == 0) print t, "foot left", (u % 1000 < 600 ? "down" : "up")
      if (t % 20 == 0) { print t, "tilt 2"; print t, "joint knee", swing; print t, "joint hip", -swing }
      if (t == 70000) print t, "fall"
      if (t % 100 == 0) print t, "joint ankle", (t < 69200 ? 0 : 20)
      if (t % 500 == 0) { fflush(); system("sleep 0.01") }
    } }' > /dev/udp/127.0.0.1/9000

- Right: `first=ankle`, with the knee and hip normal, as it is with the foot every 20 ms. SPEC.md and README.md let each sensor have its own rate, and NOTES.md allows for a touchdown that's heard late.
- Seen: `first=hip,knee`, both `at=-5000`, ahead of the ankle at -800.
- Another run is enough too. Teach 60 seconds with the foot at 0, 50, 100 and so on. Then send it at 25, 75, 125 and so on, with the hip slipping at 9200 and `10000 fall`. That should be `first=hip` at -800, and is `first=hip,knee` at -5000. So is a foot every 40 ms that's moved by 30.
- It takes a regular gait, such as a timer drives. With strides that vary at random by up to 2 or 5 ms, it hit 5 of 80 robots whose foot came every 50 or 100 ms. It hit none whose foot came every 10 or 20 ms, or whose strides varied by up to 20.

**2. A sound joint is named first when it's sampled four times a stride.** Add a `toe` that swings as the knee does, and teach 60 seconds with it sampled at 0, 250, 500 and so on. In the next run sample it at 125, 375 and so on, slip the knee at 9200 and the hip at 9560, send `10000 fall`, and go on until 12000.
- Right: `first=knee`, with the toe normal, as it is if the toe keeps its times. The toe moves exactly as it was taught, and README.md says that four times a stride is enough.
- Seen: `first=toe`, and `departed toe at=-4875 interval=250 angle=17.68 range=9.00..16.00`. At five times a stride, this toe was normal.

**3. Two datagrams that swap places as a new run begins can lose a fall, or the run's mode.** Send `tilt 2` until 40000. The robot restarts, and sends `0 tilt 2` and `100 tilt 80`. They arrive swapped, 950 and 1050 ms after the old run's last sample. Stop and start the server.
- Right: one capture, with `clock=100`, as when they come in order at those moments. See rules 5 and 6 in NOTES.md.
- Seen: no capture, and `off_clock 1`.
- Whatever else is in the datagram that overtook is lost too. Teach standing, and let it hold the samples from 20 through 100, with the run's only `100 mode stand`. A knee that then slips at 3200, before `4000 fall`, should give `mode=stand good_strides=6 first=knee`. It gives no mode, and every joint is `unknown`.

**4. A robot that's switched on lying down can lose its next run's first lines.** Teach standing, as in the ticket's case 6. Send `0 mode stand` and stand until 5000, with a tilt of 90 at 0, 88 from 20, and 2 from 1000. Two seconds later do the same in real time until 6000, but with 89 for 88, the knee slipping at 3200, and `4000 fall`.
- Right: `clock=4000 mode=stand good_strides=6 first=knee`, as it is after a pause of six seconds. NOTES.md only leaves out copies that would replay a fall, and the first run had none.
- Seen: `clock=4000 good_strides=0`, with every joint `unknown`, no mode line in `samples 1`, and `off_clock 6`. This needs a robot that names its mode just once.

**5. Renaming joints changes which ones `first=` lists.** Teach three joints that stay at 0. Then `a`, sampled every 20 ms, and `b`, every 100, both slip at 3200. `c`, every 20, slips at 3260, and the robot sends `4000 fall`.
- Right: the same joints whatever they're called, since the samples are the same.
- Seen: `first=a,b`, but `first=a,b,c` if `a` and `b` swap names. The `tied=` lists are right both times.

### For the owner to decide
README.md or NOTES.md names each of these gaps, and each could hurt a builder.

A fault can be learned as normal:
- **Hanging.** Teach standing. The knee folds, the robot sends `4000 fall` once, and it hangs until 30000. When the knee next folds, ahead of the hip, the capture has `first=hip` and `normal knee`. Sending `fall` with the current time every 200 ms prevents it. The ticket only asks for copies of the line, which wouldn't.
- **An outage.** A knee limps for 22 seconds, the network is out for about 6, and the robot falls 2 later. The limp has taught, so the knee is `normal`.
- **A long limp.** The same goes for one of 45 seconds, with no outage.

A fall can be lost:
- The robot tips over during 5.6 seconds of silence, and is then heard lying down. There's no capture. After 4.5 seconds there is one.
- It restarts, sends `300 fall` three times, and goes dead, all within a second of its old run's last sample. They count as `off_clock`. The ticket says that a reported fall is saved if no line is over a second late, and none was.
- It sends one wrong time, `9000 tilt 2`, and then `4000 fall` twice, and goes dead.
- It goes dead as it falls, and the server is killed 3 seconds later.
- Falls come faster than they're saved, even on a healthy disk. A log of 445 lines, with a tilt each second and a `fall` every 10, was sent all at once. It gave `captures 32` and `lost_falls 8`. With the robot's joints in it too, all 40 were saved.
- The server is stopped while the largest robot falls every 1001 ms. It lost the last fall, and exited with 1.

A fall can be saved twice:
- A hanging robot sends `fall` every 250 ms, as README.md advises, and four in a row are lost.
- A copy of `4000 fall` comes after 5.6 seconds of silence.
- The robot tips over at 4000, and goes dead at 6000. After 1.2 seconds come copies of its tilts from 3900 through 4000, and then a first delivery of `4000 joint knee 1`. If that line is at 4020, there's just one capture.

The wrong joint can be blamed:
- If the only `3000 mode stand` is lost, the knee and hip both depart at 3100, though the hip is sound until 3400.
- If it arrives, those two slips, 300 ms apart, are tied at the end of settling.
