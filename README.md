# Robot Stumble Recorder

A walking robot streams its joint angles, tilt and foot contacts to this server over UDP. The server learns each joint's normal range from good strides. When the robot tips over, or says that it fell, it saves the 5 seconds before and the 2 after, and tells you which joint went wrong first.

## Try it
Build it with `stet build`, and start it:

    tmp/main --telemetry 127.0.0.1:9000 --listen 127.0.0.1:9001

In bash, play a robot whose knee slips, then its hip, and which falls at 16 seconds:

    awk 'BEGIN { for (t = 0; t < 20000; t += 20) {
      swing = 25 * sin(t * 6.2832 / 1000)
      print t, "foot left", (t % 1000 < 600 ? "down" : "up")
      print t, "tilt", (t < 16000 ? 2 : 80)
      print t, "joint knee", swing + (t < 15200 ? 0 : 20)
      print t, "joint hip", -swing + (t < 15560 ? 0 : 20)
      if (t % 100 == 0) { print t, "joint ankle", (t < 15550 ? 0 : 20); fflush() }
    } }' > /dev/udp/127.0.0.1/9000

Then fetch the capture. Any TCP client will do.

    { printf 'show 1\nquit\n' >&0; cat; } <> /dev/tcp/127.0.0.1/9001

The reply is:

    capture 1 recorded=2027-01-07T20:33:11.695183Z clock=16000 good_strides=5 first=knee
    departed knee at=-800 interval=20 angle=43.78 range=20.78..27.17
    departed hip at=-440 interval=20 angle=29.21 range=6.20..13.63 tied=ankle
    departed ankle at=-400 interval=100 angle=20.00 range=-3.00..3.00 tied=hip
    end

The knee left its range 800 ms before the fall. The ankle is sampled too seldom to say whether it or the hip came next, so they're tied.

For a real robot, use `--telemetry 0.0.0.0:9000`, on a network that you trust: there's no sign-in, and a server records one robot.

| Option | Default | Meaning |
|-|-|-|
| `--data DIR` | `data` | where captures and good strides are saved |
| `--tilt-limit DEGREES` | 45 | the tilt that counts as a fall |
| `--foot NAME` | `left` | the foot whose touchdown begins each stride |
| `--margin DEGREES` | 3 | the room added to each side of the normal range |
| `--lead SECONDS` | 30 | how long a stride waits to teach, after a walk's first five. A whole number from 5 to 120 |
| `--settle MS` | 500 | how long nothing is compared after a change of mode. A whole number from 0 to 5000 |

## What the robot sends
A datagram has one or more whole lines of text, and gets no reply.

    TIME joint NAME DEGREES
    TIME tilt DEGREES
    TIME foot NAME down
    TIME foot NAME up
    TIME mode NAME
    TIME fall

- TIME is whole milliseconds by the robot's own clock, such as `millis()`. The robot may restart.
- A NAME is up to 32 letters, digits, `_`, `-` or `.`. There can be 127 joints and feet in all, and mode and `fall` lines take none of those places.
- Tilt is the lean from upright, and its sign is ignored. If you have pitch and roll, send the larger.
- Each sensor has its own rate, up to 1,000 a second. To learn, the server needs tilt at least once a second, and each joint at least four times a stride. A foot can be sent just when it changes, but sending it regularly makes a lost datagram matter less.
- Samples can be repeated or out of order, but are dropped if they're over a second behind the newest.

The robot sends no run number, so the server guesses when it has restarted. A copy of a datagram that comes after 5 seconds of silence, or a very late first delivery, can begin a new run. That can cut a capture short, or save its fall again. And a simulated robot that repeats a short run exactly needs 5 seconds of silence first to get a second capture.

A time up to 10 seconds ahead is believed. If it was wrong, real samples are dropped until the clock catches up, or after a second they begin a new run. A fall soon after then lacks the seconds before the wrong time, and is lost if the robot goes dead within that second.

Either mistake can end a run early, and then the strides that were waiting teach, limp and all.

## Reporting a fall
`TIME fall` says that the robot fell at that time, whatever its tilt, as when a harness catches it. It saves the usual capture, with TIME as the trigger. A word after `fall` makes the line malformed.

Send it more than once, in separate datagrams, since one can be lost. Copies with the same TIME keep the trigger exact, but only send those for a second, after which they're late.

Neither a `fall` line nor a tilt sample makes a capture if there was a `fall` line, or a tilt sample that reached the limit, in the 1000 ms before it, even one that made no capture itself. One of each in the same millisecond make one capture at most.

So while the robot is down, keep sending `fall` with the current time, several times a second. That makes no more captures, and nothing that it does meanwhile teaches. Otherwise a robot that hangs upright looks as if it's back on its feet, and a folded leg can be learned as standing.

## What teaches the normal range
A stride is good if it took about as long as the one before, and the robot then stayed upright for 5 seconds, with no `fall` line. Each mode's range comes from its own latest 50 good strides that taught, and a joint needs five in that mode to have one.

A walk begins with each run, and again after any `fall` line or tilt sample that reaches the limit. Its first five good strides teach at once, so a robot that falls often still learns. Each later one waits for a tilt sample 30 seconds (the lead) or more past its end, and never teaches if that sample or any between reaches the limit, or there's a `fall` line by then. When a run ends, by a restart or 5 seconds of silence, or the server is told to stop, the strides that are still waiting teach. A crash may lose them.

No recording can tell a limp from a new gait. So a limp can still teach if it outlasts the lead, is there in a walk's first strides, or is in a run that ends with no fall.

## Standing, turning and other gaits
`TIME mode NAME` sets the mode from that time until the run's next one. `stand` means holding still, and any other mode is a gait. Each run begins in `walk`, so a robot that only walks needn't name one. Send the mode at each change, and again several times a second. Naming the current mode isn't a change.

Each change is followed by 500 ms of settling. A stride is only good if it begins once that's over, and is in one gait from its start through its end. It teaches only that gait. A change doesn't begin a walk, whose first five are counted across all gaits. Only the 16 modes that taught most recently keep their strides.

Once settled, each second of standing counts as a stride of `stand`. It needs no touchdown, and always waits for the lead. To teach standing, send `mode stand`, and have the robot hold still for 12 seconds while it sends its joints and tilt. Then switch it off, or keep it upright for 30 seconds more:

    awk 'BEGIN { for (t = 0; t <= 12000; t += 100) {
      print t, "mode stand"
      print t, "tilt 2"
      print t, "joint knee 10"
      if (t % 1000 == 0) fflush()
    } }' > /dev/udp/127.0.0.1/9000

Five seconds later, `modes` has `mode stand good_strides=6 waiting_strides=0`. A standing joint has one range, which covers all that it did over the second.

In a capture, each sample is compared with the range of the mode that it was taken in. That has two limits:
- A lost line leaves the wrong mode in force until the next one, and so does a run that ends by mistake. Healthy joints can then be blamed, and the wrong mode taught.
- A fault is seen late, or missed, while nothing is compared. That's during settling, from a change to a gait until its first touchdown, and in a mode where the joint has no range.

## What the builder asks
A command is a line, over TCP. Its reply finishes with the line `end`, or with one that begins with `error`.

| Command | Reply |
|-|-|
| `list` | each capture's heading, where `first` is the earliest joint and any that are tied with it |
| `show N` | that heading, and a line for each joint |
| `samples N` | every sample, one sensor after another, then the mode lines, and then the `fall` lines, such as `0 fall`. A joint's is followed by the low and high ends of its range at that moment, if it had one |
| `modes` | `mode NAME good_strides=N waiting_strides=N` for each mode that has either, in byte order of name. `status` has the sums |
| `status` | counts of captures, falls that are unsaved or were lost, good strides that taught, strides that are waiting for the lead, samples, and lines that were dropped for each reason |
| `quit` | none, and the connection closes |

Times in a capture are milliseconds from the trigger, and `clock` is the robot's own time for it. In `show`, the joints that `departed` come first, earliest at the top. A `normal` joint didn't depart, `through` the last of its samples that could be compared. An `unknown` one had nothing to be compared with.

If the run had named a mode by the trigger, the heading has `mode=NAME` after `clock`, for the mode then, and `good_strides` counts that mode's. A `departed` line ends with `mode=NAME` if one had been named by its time.

## What's proved
The proofs cover calls that return. They start from the samples that a run of the robot is given, and end at the values that are saved. Reading datagrams and printing replies are only tested.

- **Saved captures.** No change to the store overwrites or removes a capture's report or samples, or adds samples to it. That's also checked at each change, and trusts the store itself.
- **The history.** It takes a sample exactly when that fits the clock, it's a mode line or its sensor has a place, and it isn't a repeat. Tilt and `fall` lines always have a place, outside the 127. It keeps each sensor's samples in order, for at least 22 seconds and less than 24.
- **Falls.** A fall begins exactly when there's a `fall` line, or the tilt reaches the limit from under it, and the second before had no `fall` line and no tilt that reached the limit. A run's falls are over a second apart. Every tilt sample and `fall` line that a run takes is judged, whatever order they came in. However the call that ends a run returns, the run has by then handed over each fall in those samples once, and no other. Each has exactly the samples that it took from 5 seconds before through 2 after. Deciding when a run ends, and getting the fall from there to the disk, are only tested.
- **What never teaches.** A stride only teaches once tilt has been recorded for 5 seconds past its end, and none from its start until then reached the limit, and there was no `fall` line. The same holds for each sample that's cut out to shape it, and no sample for those seconds can still arrive. No second of standing, and no stride after a walk's first five good ones, teaches if its run has a `fall` line, or a tilt sample that reaches the limit, within the lead of its end. Working out the normal range from the strides' samples is only tested.
- **What does teach.** A touchdown puts a stride on trial exactly when the stride is steady. It stays there until a tilt sample is 5 seconds past its end, and passes exactly when the samples show the robot upright from its start through that one, with no `fall` line and no gap of over a second. It also has to be in one gait, once settled. Those are proved a step at a time. That a run takes all of the steps, finds each second of standing, and forgets nothing that a good stride needs, is only tested.
- **Waiting.** A walk counts just the good strides of its gaits since the robot last tipped over or reported a fall. Once a stride is cut out, it only waits if it's standing or not among the first five, and no tilt sample that's been judged is the lead past its end. While the run lasts, it's only dropped for a `fall` line, or a sample that reaches the limit, during that wait. When the run ends, each stride that was waiting is handed over, unless the robot tipped over or reported a fall after it. That they teach once and in order, that those found in a run's last second teach too, and getting them to the disk, are only tested.
- **Modes.** A run has at most one mode at each time, which is that of its latest mode line by then, or else `walk`. Each sample that shapes a stride is from the stride's own mode. A range beside a sample is from the mode that it was taken in, and there's none while that's settling. Those are proved a step at a time. Saving strides by mode, fetching each mode's own for its range, the limit of 16, and the mode lines and names in a saved capture are only tested.
- **A capture's joints.** A capture keeps all of its fall's joint, tilt and foot samples and `fall` lines, and lists each joint that has any exactly once. A joint is listed as departed exactly when it stayed outside the range beside its samples for 30 ms, or through the last that had a range, and from the first sample of the first such time. A `normal` joint was in its range at its `through` time. Departures are in order of time. A range beside a sample is one of that joint's own, but which one it gets, and whether it gets one, is only tested.
- **Ties.** Two joints are tied exactly when their departures are closer together than the longer of their intervals, and a departure's interval reaches back at least to the joint's previous sample in the capture. A joint is only put behind another, with no tie, if it has a sample between their departures. If each left its range within an interval before it was seen to, an order with no tie is the real one. The median interval is only tested.

That tilt samples, `fall` lines and mode lines are judged in order is checked at run time.

## What's only tested
- Whole runs are compared with a plain model, on random walks, with and without modes and `fall` lines, whose samples are late and repeated. That covers which falls are found, which strides teach at each lead, their order and their shapes.
- Examples and simulated robots cover the normal range, the pace that a capture is compared at, restarts of the robot, and the text of the replies. Random robots cover limps, mixed rates, lost touchdowns, jumps of the clock and late copies.
- The strides that each mode keeps are compared with a plain model, with slow saves and restarts.
- A simulated disk and network cover captures surviving a crash, a power failure or a full disk, and being fetched while they're saved. They also check that a save which is tried again keeps no fall or stride twice.
- test/run.stet runs the largest robot through the built server, both tipping over and reporting its fall, and stops it with two minutes of strides waiting, and with all that 16 modes can keep.
