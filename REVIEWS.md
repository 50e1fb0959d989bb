# Reviews

## 2027-01-08, at f990879
All of this was run against the built server, with fresh data and default options unless it says otherwise. The robot is TICKET.md's: README.md's, with sound joints and a tilt of 2. To *teach* it is to send a run, and then stop and start the server.

These held up: the ticket's cases; 100 random runs of tilts and `fall` lines, shuffled and repeated, against a separate model; all joints freezing at a fall, all through a stride; the last millisecond of the clock; odd lines on both ports; a run repeated exactly; a kill after a save; a second server on the same folder; a folder reached by a link; and each saved file cut short. The largest robot, falling every 1001 ms in real time with `--lead 5 --settle 0`, was kept up with, in 295 MB. A full disk wasn't tried.

### Bugs, worst first
**1. Sound joints are named first when the foot is sampled every 40 to 100 ms.** Here the foot is sampled every 50 ms, one stride takes 1010 ms, and only the ankle ever slips:

    awk 'BEGIN { for (t = 0; t <= 74000; t += 10) {
      u = t < 60000 ? t : t < 61010 ? 60000 + (t - 60000) / 1.01 : t - 10
      swing = 25 * sin(u * 6.2832 / 1000)
      if (t % 50 == 0) print t, "foot left", (u % 1000 < 600 ? "down" : "up")
      if (t % 20 == 0) { print t, "tilt 2"; print t, "joint knee", swing; print t, "joint hip", -swing }
      if (t == 70000) print t, "fall"
      if (t % 100 == 0) print t, "joint ankle", (t < 69200 ? 0 : 20)
      if (t % 500 == 0) { fflush(); system("sleep 0.01") }
    } }' > /dev/udp/127.0.0.1/9000

- Right: `first=ankle`, with the knee and hip normal, as it is with the foot every 20 ms. SPEC.md and README.md let each sensor have its own rate, and NOTES.md allows for a touchdown that's heard late.
- Seen: `first=hip,knee`, both `at=-5000`, ahead of the ankle at -800.
- Another run is enough too. Teach 60 seconds with the foot at 0, 50, 100 and so on. Then send it at 25, 75, 125 and so on, with the hip slipping at 9200 and `10000 fall`. That should be `first=hip` at -800, and is `first=hip,knee` at -5000. So is a foot every 40 ms that's moved by 30.
- It takes a regular gait, such as a timer drives. With strides that vary at random by up to 2 or 5 ms, it hit 5 of 80 robots whose foot came every 50 or 100 ms. It hit none whose foot came every 10 or 20 ms, or whose strides varied by up to 20.

**2. A sound joint is named first when it's sampled four times a stride.** Add a `toe` that swings as the knee does, and teach 60 seconds with it sampled at 0, 250, 500 and so on. In the next run sample it at 125, 375 and so on, slip the knee at 9200 and the hip at 9560, send `10000 fall`, and go on until 12000.
- Right: `first=knee`, with the toe normal, as it is if the toe keeps its times. The toe moves exactly as it was taught, and README.md says that four times a stride is enough.
- Seen: `first=toe`, and `departed toe at=-4875 interval=250 angle=17.68 range=9.00..16.00`. At five times a stride, this toe was normal.

**3. Two datagrams that swap places as a new run begins can lose a fall, or the run's mode.** Send `tilt 2` until 40000. The robot restarts, and sends `0 tilt 2` and `100 tilt 80`. They arrive swapped, 950 and 1050 ms after the old run's last sample. Stop and start the server.
- Right: one capture, with `clock=100`, as when they come in order at those moments. See rules 5 and 6 in NOTES.md.
- Seen: no capture, and `off_clock 1`.
- Whatever else is in the datagram that overtook is lost too. Teach standing, and let it hold the samples from 20 through 100, with the run's only `100 mode stand`. A knee that then slips at 3200, before `4000 fall`, should give `mode=stand good_strides=6 first=knee`. It gives no mode, and every joint is `unknown`.

**4. A robot that's switched on lying down can lose its next run's first lines.** Teach standing, as in the ticket's case 6. Send `0 mode stand` and stand until 5000, with a tilt of 90 at 0, 88 from 20, and 2 from 1000. Two seconds later do the same in real time until 6000, but with 89 for 88, the knee slipping at 3200, and `4000 fall`.
- Right: `clock=4000 mode=stand good_strides=6 first=knee`, as it is after a pause of six seconds. NOTES.md only leaves out copies that would replay a fall, and the first run had none.
- Seen: `clock=4000 good_strides=0`, with every joint `unknown`, no mode line in `samples 1`, and `off_clock 6`. This needs a robot that names its mode just once.

**5. Renaming joints changes which ones `first=` lists.** Teach three joints that stay at 0. Then `a`, sampled every 20 ms, and `b`, every 100, both slip at 3200. `c`, every 20, slips at 3260, and the robot sends `4000 fall`.
- Right: the same joints whatever they're called, since the samples are the same.
- Seen: `first=a,b`, but `first=a,b,c` if `a` and `b` swap names. The `tied=` lists are right both times.

### For the owner to decide
README.md or NOTES.md names each of these gaps, and each could hurt a builder.

A fault can be learned as normal:
- **Hanging.** Teach standing. The knee folds, the robot sends `4000 fall` once, and it hangs until 30000. When the knee next folds, ahead of the hip, the capture has `first=hip` and `normal knee`. Sending `fall` with the current time every 200 ms prevents it. The ticket only asks for copies of the line, which wouldn't.
- **An outage.** A knee limps for 22 seconds, the network is out for about 6, and the robot falls 2 later. The limp has taught, so the knee is `normal`.
- **A long limp.** The same goes for one of 45 seconds, with no outage.

A fall can be lost:
- The robot tips over during 5.6 seconds of silence, and is then heard lying down. There's no capture. After 4.5 seconds there is one.
- It restarts, sends `300 fall` three times, and goes dead, all within a second of its old run's last sample. They count as `off_clock`. The ticket says that a reported fall is saved if no line is over a second late, and none was.
- It sends one wrong time, `9000 tilt 2`, and then `4000 fall` twice, and goes dead.
- It goes dead as it falls, and the server is killed 3 seconds later.
- Falls come faster than they're saved, even on a healthy disk. A log of 445 lines, with a tilt each second and a `fall` every 10, was sent all at once. It gave `captures 32` and `lost_falls 8`. With the robot's joints in it too, all 40 were saved.
- The server is stopped while the largest robot falls every 1001 ms. It lost the last fall, and exited with 1.

A fall can be saved twice:
- A hanging robot sends `fall` every 250 ms, as README.md advises, and four in a row are lost.
- A copy of `4000 fall` comes after 5.6 seconds of silence.
- The robot tips over at 4000, and goes dead at 6000. After 1.2 seconds come copies of its tilts from 3900 through 4000, and then a first delivery of `4000 joint knee 1`. If that line is at 4020, there's just one capture.

The wrong joint can be blamed:
- If the only `3000 mode stand` is lost, the knee and hip both depart at 3100, though the hip is sound until 3400.
- If it arrives, those two slips, 300 ms apart, are tied at the end of settling.

## 2027-01-08, at 43d88c4
This looks where the review above didn't, in the same way and with the same robot. The code hasn't changed since, so that review's bugs still stand.

These held up:
- 900 random robots with a joint that slips, freezes, lags, slows, weakens or drifts, half of them with lost datagrams. None had a sound joint in `first=` without the faulty one. Another 2,700 had scuffs, lost foot lines, a new speed or several faults. Ten of those had a joint depart before any fault, which led to bug 1.
- Telemetry in real time while captures were fetched and saved: a datagram for each of 14,000 lines a second, and the largest robot with four callers. No sample was dropped.
- Writes that fail and then work again, by a limit on file size. All five falls that waited were saved, once each. A disk that's really full still wasn't tried.
- The data folder removed or replaced while in use, and the UDP port taken. The server says so each time.
- Data saved by 25b6a9c, from before there were modes; a kill with 1,426 captures saved; and 60 wild runs with the options at their limits.

### Bugs, worst first
**1. Sound joints are named first when the foot scuffs in a stride that's 4% slow.** Teach 60 seconds. Then one stride takes 1040 ms, the foot brushes the ground for one sample in it, and only the ankle ever slips:

    awk 'BEGIN { for (t = 0; t <= 13100; t += 20) {
      u = t < 7000 ? t : t < 8040 ? 7000 + (t - 7000) / 1.04 : t - 40
      swing = 25 * sin(u * 6.2832 / 1000)
      print t, "foot left", (u % 1000 < 600 || t == 7800 ? "down" : "up")
      print t, "tilt 2"; print t, "joint knee", swing; print t, "joint hip", -swing
      if (t == 10000) print t, "fall"
      if (t % 100 == 0) { print t, "joint ankle", (t < 9200 ? 0 : 20); fflush() }
    } }' > /dev/udp/127.0.0.1/9000

- Right: `first=ankle`, with the knee and hip normal, as it is with just the scuff or just the slow stride. Stretched to a common length, they move exactly as they were taught. See rule 4 in NOTES.md.
- Seen: `first=hip,knee`, both `at=-2500`, ahead of the ankle at -800.
- One lost datagram does it too. Send the foot just when it changes, with no scuff, and let two strides from 7000 on take 1040 ms each. That's `first=ankle`, but without `8040 foot left down` it's `first=hip,knee` at -2500.
- With strides that vary at random, a scuff hit 2 of 297 robots, and a lost foot line 6 of 608. None of those had been taught 50 strides.

**2. A change of mode can put the joint that went first behind another, with no tie.** Teach 15 seconds of walking, and then standing, as in the ticket's case 6. In the next run the ankle slips at 3110 and the knee at 3220. The robot sends `3280 mode stand` and stands, sends `4000 fall`, and goes on until 6000.
- Right: `first=ankle,knee`, at -800 and -780, as it is if standing was never taught, or with `--settle 0`. `samples 1` has the ankle at 20.00 against -3.00..3.00 at -800, before the change, and it never comes back. So this isn't a fault that began while nothing was compared. See rules 3 and 4.
- Seen: `first=knee`, and `departed ankle at=-200`, untied.

**3. One flicker of the foot switch in a short lesson gets a sound joint blamed in a later run.** Teach 15 seconds, with the foot `up` at 4440, 4460 and 4480. In the next run only the knee slips, at 3500. It sends `4000 fall`, and goes on until 7000.
- Right: `first=knee` at -500, with the hip normal, as it is without the flicker. Until 3500, both joints move exactly as they did in every stride of the lesson.
- Seen: `first=hip,knee`, both `at=-760`, which is before anything went wrong.

**4. In a very slow stride, a sound joint's quick movement departs.** Let strides take 8 seconds, and sample everything every 10 ms. A `toe` is at `40 * sin(3.1416 * p / 240)` for the first 240 ms, where `p` is the time since the touchdown, and at 0 for the rest. Teach 160 seconds. In the next run slip the knee at 26200, send `27000 fall`, and go on until 29000.
- Right: `first=knee`, with the toe normal, as it is with strides of 4 seconds. The toe's samples are the same in every stride, and README.md allows strides of 10 seconds.
- Seen: `first=toe`, and `departed toe at=-2900 interval=10 angle=38.64 range=31.64..37.64`.

### For the owner to decide
Each of these follows from README.md or NOTES.md, and each could hurt a builder.

A fall can be lost, or made up:
- **A restart is missed.** A robot that takes 3 seconds to join the network is heard from 3000, tips over at 3500, and resets at 3600. Three seconds later it's heard from 3007, and at 4007 tips over or sends `fall`. That fall has no capture. The first one's mixes both runs, as in `0 tilt 80.00` and `7 tilt 2.00`, and `status` counts nothing as dropped. README.md only warns of a run that ends by mistake.
- The server gets SIGHUP, as when its terminal is closed, just after a robot went dead as it fell. There's no capture. SIGINT saves it.
- A robot is still repeating `4000 fall` at 30000, against README.md's advice, and that's its last line. It restarts, and 3 seconds later is heard from 3000. Its sound new run gets a capture at 4000.

A broken joint can be called `normal`, and the hip that follows it named first:
- **Shaking.** The knee, sampled every 5 ms, shakes 20° each way every 60 ms, for 1.8 seconds. It's never out for 30 ms on end.
- **A dead sensor.** The knee sends `nan` from 800 ms before the fall. The capture's only sign is `normal knee through=-805`.
- **Walking on after a fall.** Teach 15 seconds. The knee slips at 3200 and stays so, the hip slips at 17560, and the robot sends `4000 fall` and `18000 fall`. The five strides that teach at once make the knee normal in the second capture. A harness invites this.

Sound joints can be named first:
- The last stride, which never ends, is 4% slower than any before it. The knee and hip depart at -500, ahead of an ankle that slips at -200.
- The robot stands from 6000 until 8000 with no mode line, walks on, and falls at 10000. The knee and hip depart at -3900.

The server can learn nothing, with no word of why, so that every joint is `unknown`:
- The foot switch opens for 60 ms, from 200 ms into each stride. A minute gives `good_strides=0`. So does a foot that's called `L`, with no `--foot`.
- The tilt is sent once a second, as README.md allows, but each is 0 or 1 ms late. Two minutes give `good_strides=1`.
