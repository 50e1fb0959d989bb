# Robot Stumble Recorder

A walking robot can fall over too quickly for anyone to see why. This server tells you which joint went wrong first.

The robot streams its joint angles, its tilt and its foot contacts to the server over UDP. While it walks well, the server learns the range that each joint normally stays in. When it tips over, or says that it fell, the server saves a *capture* of the 5 seconds before and the 2 after. You fetch the capture over TCP, with the joints in the order that they left their ranges.

## Try it
Build the server with `stet build`, and start it. It keeps what it saves in a folder called `data`, and Ctrl-C stops it.

    tmp/main --telemetry 127.0.0.1:9000 --listen 127.0.0.1:9001

In another terminal, use bash to play a robot whose knee slips, then its hip and ankle, and which falls at 16 seconds:

    awk 'BEGIN { for (t = 0; t < 20000; t += 20) {
      swing = 25 * sin(t * 6.2832 / 1000)
      print t, "foot left", (t % 1000 < 600 ? "down" : "up")
      print t, "tilt", (t < 16000 ? 2 : 80)
      print t, "joint knee", swing + (t < 15200 ? 0 : 20)
      print t, "joint hip", -swing + (t < 15560 ? 0 : 20)
      if (t % 100 == 0) { print t, "joint ankle", (t < 15550 ? 0 : 20); fflush() }
    } }' > /dev/udp/127.0.0.1/9000

Then fetch the capture. Any TCP client will do.

    { printf 'show 1\nquit\n' >&0; cat; } <> /dev/tcp/127.0.0.1/9001

The reply is this, but with your own date and time:

    capture 1 recorded=2027-01-07T20:33:11.695183Z clock=16000 good_strides=5 first=knee
    departed knee at=-800 interval=20 angle=43.78 range=20.78..27.17
    departed hip at=-440 interval=20 angle=29.21 range=6.20..13.63 tied=ankle
    departed ankle at=-400 interval=100 angle=20.00 range=-3.00..3.00 tied=hip
    end

The knee left its range 800 ms before the fall. The ankle is sampled too seldom to say whether it or the hip came next, so they're tied.

For a real robot, use `--telemetry 0.0.0.0:9000`, on a network that you trust. Read [Limits](#limits) before you rely on an answer.

## Words used here
- A *sample* is one line from the robot, such as a joint's angle at one time.
- A *run* is all that the robot sends until it restarts, or is silent for 5 seconds, or the server is told to stop.
- The robot is *down* at a tilt sample that reaches the tilt limit, and at a `fall` line, by which it says that it fell. The one that makes a capture is that capture's *trigger*.
- A *walk* is a part of a run. One begins with each run, and another after each time that the robot is down.
- A *stride* lasts from one *touchdown*, when the chosen foot lands, until the next.
- A stride *teaches* when the server adds it to those that the normal ranges come from. A *lesson* is a run in which you let the robot walk soundly, so that its strides teach.
- A *mode* is what the robot says that it's doing, such as `walk` or `stand`. Each mode has its own ranges.
- A joint *departs* when it stays out of its normal range for 30 ms, or is never seen to come back.

## Options
| Option | Default | Meaning |
|-|-|-|
| `--data DIR` | `data` | where captures and good strides are saved |
| `--tilt-limit DEGREES` | 45 | the tilt that counts as a fall |
| `--foot NAME` | `left` | the foot whose touchdown begins each stride |
| `--margin DEGREES` | 3 | the room added to each side of the normal range |
| `--lead SECONDS` | 30 | how long a stride waits to teach, after a walk's first five. A whole number from 5 to 120 |
| `--settle MS` | 500 | how long nothing is compared after a change of mode. A whole number from 0 to 5000 |

## What the robot sends
A datagram has one or more whole lines of text, and gets no reply.

    TIME joint NAME DEGREES
    TIME tilt DEGREES
    TIME foot NAME down
    TIME foot NAME up
    TIME mode NAME
    TIME fall

- TIME is whole milliseconds by the robot's own clock, such as `millis()`. The robot may restart.
- A NAME is up to 32 letters, digits, `_`, `-` or `.`. There can be 127 joints and feet in all, and mode and `fall` lines take none of those places.
- Tilt is the lean from upright, and its sign is ignored. If you have pitch and roll, send the larger.
- Each sensor has its own rate, up to 1,000 a second. Send the tilt several times a second, and each joint as often as you can. The example sends both every 20 ms.
- A foot can be sent just when it changes, and is then taken to be on time. Sending it regularly, at least ten times a stride, makes a lost datagram matter less.
- Samples can be repeated or out of order, but are dropped if they're over a second behind the newest.

## Reporting a fall
`TIME fall` says that the robot fell at that time, whatever its tilt, as when a harness catches it. It saves the usual capture, with TIME as the trigger. A word after `fall` makes the line malformed.

Send the line more than once, in separate datagrams, since one can be lost. Copies with the same TIME keep the trigger exact, but only send those for a second, after which they're late.

Neither a `fall` line nor a tilt sample makes a capture if the robot was down in the 1000 ms before it, even if that made no capture itself. One of each in the same millisecond make one capture at most.

So while the robot is down, keep sending `fall` with the current time, several times a second. That makes no more captures, and nothing that it does meanwhile teaches.

## What teaches the normal range
Only a good stride teaches. A stride is good if it took about as long as the one before, and the robot wasn't down during it or in the next 5 seconds. Each mode's range comes from its own latest 50 good strides that taught, and a joint needs five in that mode to have one.

A stride isn't good if it begins or ends at a touchdown that may be a scuff, or a flicker of the foot switch. That's one where the foot's time up before it, or its time down after it, is 150 ms or less, and under a third of what it was at the touchdown before. Each usually costs two strides.

A walk's first five good strides teach at once, so a robot that falls often still learns. Later ones wait for the *lead*, which is 30 seconds by default, so that a limp which ends in a fall isn't learned. Each waits for a tilt sample that's at least that far past its end, and never teaches if the robot is down by then. When a run ends, the strides that are still waiting teach.

## Standing, turning and other gaits
`TIME mode NAME` sets the mode from that time until the run's next one. `stand` means holding still, and any other mode is a gait. Each run begins in `walk`, so a robot that only walks needn't name one. Send the mode at each change, and again several times a second. Naming the current mode isn't a change.

Each change is followed by 500 ms of settling. A stride is only good if it begins once that's over, and is in one gait from its start through its end. It teaches only that gait. A change doesn't begin a walk, whose first five are counted across all gaits. Only the 16 modes that taught most recently keep their strides.

Once settled, each second of standing counts as a stride of `stand`. It needs no touchdown, and always waits for the lead. To teach standing, send `mode stand`, and have the robot hold still for 12 seconds while it sends its joints and tilt. Then switch it off, or keep it upright for 30 seconds more:

    awk 'BEGIN { for (t = 0; t <= 12000; t += 100) {
      print t, "mode stand"
      print t, "tilt 2"
      print t, "joint knee 10"
      if (t % 1000 == 0) fflush()
    } }' > /dev/udp/127.0.0.1/9000

Five seconds later, `modes` has `mode stand good_strides=6 waiting_strides=0`. A standing joint has one range, which covers all that it did over the second.

In a capture, each sample is compared with the range of the mode that it was taken in.

## Fetching captures
A command is a line, over TCP. Its reply finishes with the line `end`, or with one that begins with `error`.

| Command | Reply |
|-|-|
| `list` | each capture's heading, where `first` has every joint that departed at the earliest time, and any that's tied with one of those, in the order of the `departed` lines |
| `show N` | that heading, and a line for each joint |
| `samples N` | every sample, one sensor after another, then the mode lines, and then the `fall` lines, such as `0 fall`. A joint's is followed by the low and high ends of its range at that moment, if it had one |
| `modes` | `mode NAME good_strides=N waiting_strides=N` for each mode that has either, in byte order of name. `status` has the sums |
| `status` | counts of captures, falls that are unsaved or were lost, good strides that taught, strides that are waiting for the lead, samples, and lines that were dropped for each reason |
| `quit` | none, and the connection closes |

Times in a capture are milliseconds from the trigger, and `clock` is the robot's own time for it. In `show`, the joints that `departed` come first, earliest at the top. A `normal` joint didn't depart, `through` the last of its samples that could be compared. An `unknown` one had nothing to be compared with.

If the run had named a mode by the trigger, the heading has `mode=NAME` after `clock`, for the mode then, and `good_strides` counts that mode's. A `departed` line ends with `mode=NAME` if one had been named by its time.

## Limits
A server records one robot. It has no sign-in, and no command deletes a capture.

### It can learn nothing, and not say why
Every joint is then `unknown`, so check `modes` after a lesson.
- Nothing is learned if `--foot` names no foot that's sent, or if the foot switch opens during every stride while the foot is down.
- A gap of over a second in the tilt costs the strides around it. So a tilt that's sent once a second, and is sometimes 1 ms late, teaches next to nothing.
- A joint learns nothing from a stride in which it's silent for over a quarter of the time at once.

### It can learn a fault as normal
- No recording can tell a limp from a new gait. A limp teaches if it outlasts the lead, or is in a run that ends with no fall. That includes a run which an outage of the network ends, or which ends by mistake.
- A fault in a walk's first five good strides teaches at once. So walking on with a broken joint after a fall makes that joint `normal`.
- A robot that hangs upright, and stops sending `fall`, looks as if it's back on its feet. A folded leg can then be learned as standing.
- A scuff or a flicker is missed if it lasts over 150 ms, or follows another just like it. A scuff that ends under 50 ms before the foot lands passes for an early touchdown.

### It can blame a sound joint
- Four samples a stride can be too few for a joint, which may then depart just because it's sampled at other moments than in the lesson.
- A sound joint can depart after a lost touchdown or a scuff, if the robot is walking at a pace that was never taught. It can also depart in a last stride that never ends, and is slower than any before it.
- A range has a hundred steps in a stride. So in a very slow stride, such as one of 8 seconds, a sound joint's quick movement can depart.
- A robot that stands still with no mode line, and then falls before it has made a usual stride, has its moving joints depart where it stopped.
- A lost mode line leaves the wrong mode in force until the next one, and so does a run that ends by mistake. Sound joints can then be blamed, and the wrong mode taught.
- A foot that's sent regularly may have landed at any time since its sample before. A capture allows for that by moving each end of a stride, by up to the foot's sampling interval. So a joint that only lags by about that much can be missed, or a sound one blamed for it. Once every joint has broken, the stride's pace and ends are a guess, and departures in it can be a little early or late.

### It can miss a broken joint
- A joint that shakes quickly is `normal`, if it's never out of its range for 30 ms on end.
- A joint whose sensor dies is `normal` too. The capture's only sign of that is an early `through` time.
- A fault is seen late, or missed, while nothing is compared. That's during settling, before a gait's first touchdown, in a pause that the robot walks on from, and in a mode where the joint has no range. Two joints that break at different moments in such a time can be tied when it ends.

### It can lose a fall
The robot sends no run number, so the server has to guess when it has restarted, and can guess wrong.
- A restart is missed if the robot is heard again within 5 seconds, at times that still fit its old run. The two runs are then mixed in one capture, and the second one's fall can have none.
- A robot that tips over during a silence of 5 seconds or more, and is then heard lying down, has no capture unless it sends `fall`.
- A fall is lost if the robot restarts, falls and goes dead, all within a second of its old run's last sample.
- A time up to 10 seconds ahead is believed. If it was wrong, real samples are dropped until the clock catches up, or after a second they begin a new run by mistake. A fall soon after then lacks the seconds before the wrong time, and is lost if the robot goes dead within that second.
- A robot that's switched on lying down can lose its next run's first lines, such as its only mode line. That happens if both runs begin alike, with under 5 seconds of silence between them.
- A capture is only saved once the robot's clock is 3 seconds past the trigger, or its run ends. A crash or a kill before then loses it, along with any strides that are waiting. So does SIGHUP, which the server gets when its terminal is closed. Ctrl-C and SIGTERM save them.
- Only 32 falls can wait to be saved, whether the disk is full or they all came at once. Later ones are lost, logged and counted in `status`.
- A stop has 3 seconds for its last saves, which may be too few if a large robot has just fallen several times. If it loses a fall, it says so and exits with 1.
- A simulated robot that repeats a short run exactly needs 5 seconds of silence first to get a second capture.

### It can save a fall twice
- A copy of a datagram that comes after 5 seconds of silence, or a very late first delivery, can begin a new run by mistake. That can cut a capture short, or save its fall again.
- A hanging robot gets another capture if enough of its `fall` lines are lost to leave a gap of over a second.
- A robot that's still repeating an old `fall` line's TIME when it restarts can give its new run a capture at that time.

## What's proved
The proofs are about the samples that one run of the robot is given, and the captures that are made from them. They don't rule out a crash or a hang. Every rule below also relies on these jobs, which are only tested:
- reading datagrams and options, and printing replies
- deciding when a run ends, which samples the next one begins with, and which of its falls are dropped as copies
- getting each capture, its samples and the strides to the disk
- working out the normal range, and which part of a stride each sample is compared with, if any. So it isn't proved that a joint which `departed` was really at fault, or that a `normal` one was sound.

The rules are:
- **Saved captures.** No change to the store overwrites or removes a capture's report or samples, or adds samples to it. That's also checked at each change, and trusts the store itself.
- **The history.** A run takes a sample unless it's over a second behind the newest, over 10 seconds ahead, in the same millisecond as another from its sensor, or from a joint or foot beyond the 127. It keeps each sensor's samples in order, for at least 22 seconds of the robot's clock and less than 24.
- **Falls.** A fall begins exactly when there's a `fall` line, or the tilt reaches the limit from under it, after a second with no `fall` line and no tilt that reached the limit. By the time that a run has ended, it has found each fall in the samples that it took once, and no other, whatever order they came in. Each has exactly the run's samples from 5 seconds before through 2 after.
- **What never teaches.** Only the samples that a stride's own run took count here. A stride only teaches if there's a tilt sample 5 seconds or more past its end, and the robot wasn't down from its start through those 5 seconds. Nor was it down in the 5 seconds after any sample that shapes the stride. Standing, and strides after a walk's first five good ones, never teach if it was down within the lead after their end.
- **What does teach.** A stride of a gait is considered exactly when it takes 10 seconds at most, and is within a quarter of the one before. It's judged at the first tilt sample that's 5 seconds or more past its end. It passes exactly when the tilt was heard from its start until then, with no gap of over a second, the robot was never down, and neither of its touchdowns was taken for a scuff or a flicker. It also has to be in one gait, once settled. Each of those steps is proved. That a run takes them all, tells which touchdowns may be scuffs or flickers, finds each second of standing, and forgets nothing that a good stride needs, is only tested.
- **Waiting.** A walk's first five are counted since the robot was last down, and leave out standing. Only standing and later strides wait for the lead, and they stop waiting once a tilt sample that far past their end has been judged. Each is passed on to be saved then, or when its run ends, unless the robot was down first. That they teach once and in order, and that those found in a run's last second teach too, is only tested.
- **Modes.** A run has at most one mode at each time, which is that of its latest mode line by then, or else `walk`. Each sample that shapes a stride is from the stride's own mode. A range beside a sample is that joint's own, from the mode that it was taken in, and there's none during settling. Each of those steps is proved. Saving strides by mode, fetching each mode's own for its range, the limit of 16, and the mode lines and names in a saved capture are only tested.
- **A capture's joints.** A capture is made with all of its fall's joint, tilt and foot samples and `fall` lines, and lists each joint that has any exactly once. A joint is `departed` exactly when it stayed outside the range beside its samples for 30 ms, or through the last sample that had a range. Samples with no range between two that are outside don't interrupt that. Its time is the start of the first such stretch, and departures are in order of time. A `normal` joint was in its range at its `through` time.
- **Ties.** Two joints are tied exactly when their departures are closer together than the longer of their intervals. A departure's interval reaches back at least to the joint's previous sample in the capture. So a joint is only put behind another, with no tie, if it has a sample between their departures, though that sample may have had no range. If each really left its range within an interval before it was seen to, an order with no tie is the real one. That an interval is the joint's usual one, unless that gap is longer, is only tested.
- **Which joints are first.** They're exactly those that departed at the earliest time, and those that are tied with any of them, whatever they're called. That `first` prints each once and in order is only tested.

That tilt samples, `fall` lines and mode lines are judged in order of time is checked at run time.

## What's only tested
- Whole runs are compared with a plain model, on random walks, with and without modes, scuffs and `fall` lines, whose samples are late and repeated. That covers which falls are found, which strides teach at each lead, their order and their shapes.
- Examples and simulated robots cover the normal range, the pace that a capture is compared at, restarts of the robot, and the text of the replies. Random robots cover limps, scuffs and flickers, mixed rates, slowly sampled feet, lost touchdowns, jumps of the clock, late copies, and datagrams that are out of order as a run begins.
- The strides that each mode keeps are compared with a plain model, with slow saves and restarts.
- A simulated disk and network cover captures surviving a crash, a power failure or a full disk, and being fetched while they're saved. They also check that a save which is tried again keeps no fall or stride twice.
- test/run.stet runs the largest robot through the built server, both tipping over and reporting its fall, and then tests that a stop has time to save. It does that with two minutes of strides waiting, with all that 16 modes can keep, and with a fall in which every joint slipped.
