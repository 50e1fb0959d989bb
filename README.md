# Robot Stumble Recorder

A walking robot streams its joint angles, tilt and foot contacts to this server over UDP. The server learns each joint's normal range from good strides. When the robot tips over, it saves the 5 seconds before and the 2 after, and tells you which joint went wrong first.

## Try it
Build it with `stet build`, and start it:

    tmp/main --telemetry 127.0.0.1:9000 --listen 127.0.0.1:9001

In bash, play a robot whose knee slips, then its hip, and which falls at 16 seconds:

    awk 'BEGIN { for (t = 0; t < 20000; t += 20) {
      swing = 25 * sin(t * 6.2832 / 1000)
      print t, "foot left", (t % 1000 < 600 ? "down" : "up")
      print t, "tilt", (t < 16000 ? 2 : 80)
      print t, "joint knee", swing + (t < 15200 ? 0 : 20)
      print t, "joint hip", -swing + (t < 15560 ? 0 : 20)
      if (t % 100 == 0) { print t, "joint ankle", (t < 15550 ? 0 : 20); fflush() }
    } }' > /dev/udp/127.0.0.1/9000

Then fetch the capture. Any TCP client will do.

    { printf 'show 1\nquit\n' >&0; cat; } <> /dev/tcp/127.0.0.1/9001

The reply is:

    capture 1 recorded=2027-01-07T20:33:11.695183Z clock=16000 good_strides=8 first=knee
    departed knee at=-800 interval=20 angle=43.78 range=20.78..27.17
    departed hip at=-440 interval=20 angle=29.21 range=6.20..13.63 tied=ankle
    departed ankle at=-400 interval=100 angle=20.00 range=-3.00..3.00 tied=hip
    end

The knee left its range 800 ms before the fall. The ankle is sampled too seldom to say whether it or the hip came next, so they're tied.

For a real robot, use `--telemetry 0.0.0.0:9000`, on a network that you trust: there's no sign-in, and a server records one robot.

| Option | Default | Meaning |
|-|-|-|
| `--data DIR` | `data` | where captures and good strides are saved |
| `--tilt-limit DEGREES` | 45 | the tilt that counts as a fall |
| `--foot NAME` | `left` | the foot whose touchdown begins each stride |
| `--margin DEGREES` | 3 | the room added to each side of the normal range |

## What the robot sends
A datagram has one or more whole lines of text, and gets no reply.

    TIME joint NAME DEGREES
    TIME tilt DEGREES
    TIME foot NAME down
    TIME foot NAME up

- TIME is whole milliseconds by the robot's own clock, such as `millis()`. The robot may restart.
- A NAME is up to 32 letters, digits, `_`, `-` or `.`. There can be 127 joints and feet in all.
- Tilt is the lean from upright, and its sign is ignored. If you have pitch and roll, send the larger.
- Each sensor has its own rate, up to 1,000 a second. To learn, the server needs tilt at least once a second, and each joint at least four times a stride. A foot can be sent just when it changes.
- Samples can be repeated or out of order, but are dropped if they're over a second behind the newest.

A joint has a normal range after five good strides. A stride is good if it took about as long as the one before, and the robot then stayed upright for 5 seconds.

## What the builder asks
A command is a line, over TCP. Its reply finishes with the line `end`, or with one that begins with `error`.

| Command | Reply |
|-|-|
| `list` | each capture's heading, where `first` is the earliest joint and any that are tied with it |
| `show N` | that heading, and a line for each joint |
| `samples N` | every sample, one sensor after another. A joint's is followed by the low and high ends of its range at that moment, if it had one |
| `status` | counts of captures, falls that are unsaved or were lost, good strides, samples, and lines that were dropped for each reason |
| `quit` | none, and the connection closes |

Times in a capture are milliseconds from the trigger, and `clock` is the robot's own time for it. In `show`, the joints that `departed` come first, earliest at the top. A `normal` joint didn't depart, `through` the last of its samples that could be compared. An `unknown` one had nothing to be compared with.

## What's proved
- No change to the store overwrites or removes a saved capture's report or samples. This trusts the store itself.
- A stride is only cut out to teach once tilt has been recorded for 5 seconds past its end, and no recorded tilt from its start until then reached the limit. That the tilt samples are judged in order is checked at run time. That each one gets there, and that the right joint samples are cut out, is only tested.
- A capture's departures are in order of time, and sorting them loses none.
- Two joints are tied exactly when their departures are closer together than the longer of their sampling intervals. So if each left its range within an interval before it was seen to, an order with no tie is the real one. Finding the departures, measuring the intervals and printing the ties are only tested.
- The history refuses a sample that's over a second behind its newest, and is unchanged by it.

The rest is only tested. That includes the trigger, stretching strides, the normal range, restarts of the robot, repeated and reordered datagrams, and captures surviving a crash, a power failure or a full disk.
