# Notes

## Open questions
None.

## Rules that must always hold
1. Once a capture is saved, nothing overwrites or removes it.
2. Strides that lead into a fall never teach the normal range, whether the robot tips over or reports it. After a walk's first five good strides, none that ends within the lead before a fall ever teaches. No stride within 5 seconds of one does, and no sample from those seconds, even to fill in the end of a stride that's clear of them.
3. Joints whose departures are closer together than their sampling intervals are reported as tied.
4. A capture lists the joints in the order they went wrong.
5. A fall is saved once, with the seconds around it, even if the robot goes dead as it lands. One that the robot reports is saved once whatever order its lines arrive in, if none is over a second late.
6. Datagrams that come twice, or a little out of order, don't change what's recorded.
7. Waiting costs no stride in a run that ends without tipping over or reporting a fall.
8. What the robot does in one mode never teaches another, and is never compared with another's range.
9. Standing that leads into a fall never teaches.
10. A robot that names no mode is always in `walk`, with no settling, and its captures name no mode. Nor do those that were saved before there were modes.
11. A robot that sends no `fall` line is judged by its tilt alone.
12. In steady walking with a clean foot switch, no stride is lost to the rule about scuffs and flickers, however quick the gait.
13. Renaming joints changes only their names and their order within a millisecond.

## Other rules
- A server records one robot, and has no sign-in. Nothing deletes a capture.
- A `fall` line makes a capture whatever the tilt, even as a run's first sample. A tilt sample makes one if it reaches the limit and the one before didn't, so a robot that's already down when it's first heard makes none by its tilt.
- Neither makes one if its run had a `fall` line, or a tilt sample that reached the limit, in the 1000 ms before, even one that made no capture. One of each in the same millisecond make one at most.
- A robot that hangs upright is back on its feet just after its last `fall` line.
- `fall` lines are one sensor's samples, which takes none of the 127 places. They never stand in for a tilt sample.
- A capture is saved once the robot's clock is 3 seconds past the trigger, or its run ends, or the server is told to stop. A crash before then loses it.
- A run ends after 5 seconds with no new sample. It ends after 1 if the next is over 1 second behind the clock or 10 ahead, or has another value for a millisecond that has one. A copy of a sample, or of the latest datagram, never counts for that. The run's history, and the strides that hadn't yet proved good, are discarded.
- The robot sends no run number, so a restart is told from its samples. A copy of a datagram begins a new run if it comes after 5 seconds of silence. So does one that the history doesn't hold, if it's over a second late and comes after a second's pause.
- A time that's up to 10 seconds ahead is believed, since it may follow a gap. Times aren't checked against the server's clock.
- A new run begins with the samples from its last 10 seconds that were refused since the old run took one, but for copies that would replay a fall. They no longer count as dropped. It also takes such samples from up to a second ahead, unless they're copies. If a `fall` line from those 10 seconds is left out as a copy, the new run makes no capture through the 1000 ms after it.
- Copies that would replay a fall are those up to the old run's last tilt that reached the limit by the new one's beginning. A tilt in that very millisecond only counts if its copy has come. Copies that come once the new run has begun are recorded, but don't save a fall again if it had begun by then.
- While the disk is full or failing, 32 falls can wait in memory. Later ones are lost, logged and counted. Stopping with any still unsaved exits with 1. Each mode's latest 50 strides before each fall wait too, as do its latest 50 since, unless it has lost its place among the 16. Stopping with only strides unsaved loses them, and exits with 0.
- Of two samples from one sensor in the same millisecond, the first to arrive is kept. Angles are rounded to 0.01°, and may be up to a million degrees either way.
- A mode line sets the mode from its time until the run's next one. Each run begins in `walk`, and naming the current mode isn't a change. A change is followed by `--settle` ms of settling. All mode lines count as one sensor's samples, which takes none of the 127 places.
- A touchdown counts only if the foot was up for 50 ms, and a shorter time up is part of its time down. One that may be a scuff or a flicker still counts in a capture, and for the length of the stride before.
- A good stride takes 10 seconds at most, and is within a quarter of the one before. A gap of over a second in the tilt, during it or its 5 seconds, disqualifies it. So does a `fall` line, from its start through the first tilt sample that's 5 seconds or more past its end. It begins once settling is over, and is in one gait from its start through its end. The one before it may be in any mode.
- Once settled, standing is cut into seconds. Each is a stride of `stand` under the same rules, but needs no touchdown and no stride before it.
- A joint is left out of a good stride if it has a gap of over a quarter of the stride. It's also left out if its sample just before or after the stride is needed, and is from another mode or wasn't itself followed by 5 seconds upright. One from its own mode's settling will do.
- A walk begins with each run, and again after any `fall` line or tilt sample that reaches the limit, even one that makes no capture. A change of mode doesn't begin one. Its first five good strides, counted across all gaits, teach without waiting for the lead. Standing is never among them.
- Each other one waits for a tilt sample that's the lead or more past its end, and then teaches. If that sample or any between reaches the limit, or there's a `fall` line by that sample's time, it never teaches. A gap in the tilt neither begins a walk nor drops a stride that's waiting.
- When a run ends, or the server is told to stop, the strides that are still waiting teach. A crash may lose them.
- `waiting_strides` counts those that would have taught by now but for the lead. So it leaves out a stride whose own 5 seconds, or those of the samples that fill in its ends, aren't over.
- A mode's strides teach in the order they were walked. Its normal range comes from its latest 50 of the chosen foot that taught, and `good_strides` counts only those. At each hundredth of a stride, the highest and lowest tenth are dropped, the width of the rest is doubled, and the margin is added. A standing joint has one range, from the lowest of those ends to the highest.
- Only the 16 modes that taught most recently keep their strides, and one that lost them starts again from none. Each `--foot` has its own 16, and its own standing. Strides that were saved before there were modes are `walk`'s.
- A sample is compared with the range of the mode that it was taken in, and with none while settling. Standing is compared however long it lasts. After a change to a gait, nothing is compared before the first touchdown at or after the change, and no pace from before the change is tried. A stride that a change cuts short is compared up to the change, as an unfinished one. In a capture, a change at the millisecond of a touchdown is in neither stride.
- In a capture, each stride is compared at the pace that fits best: its own, the previous one's or a good stride's. Each joint has the same say in that, whatever its rate. If they all break early in a stride, its pace is a guess, and can make them depart a little early. Nothing is compared before the first touchdown, or once 10 seconds have passed since the latest.
- If a touchdown is lost, the next stride begins when it was due. If one is heard late, the stride's start is moved, as long as a moving joint then stays in its range.
- The foot's sampling interval is the median gap between its samples, in the capture or around a good stride, where a gap that ends in a change counts as 0. A mode's is the longest of its good strides'. A stride that was saved without one has 0. The move that fits best is made if it adds to the joints' total time before they first leave their ranges in that stride. Once they've all broken, the move is a guess, and with a slow foot it can make a departure in that stride a little early or late.
- A pause is a stride with no change in it, over half as long again as every good one of its gait, through which no moving joint stayed in its range. It isn't compared if the robot made a usual stride between it and the fall, so a stumble in one is missed. That stride may be of another gait, if it has no change in it and is usual for its own. Otherwise, standing still counts as departing. A lost touchdown passes for a pause if every moving joint is out of range by the next one.
- A joint departs at the start of its first 30 ms out of range in the capture, even if it comes back, or that's after the trigger. A shorter time counts if it reaches the last of the joint's samples that could be compared. Samples that aren't compared don't interrupt that time. If the joint is out on both sides of them, the time between counts, and if it's back in range after them, it doesn't.
- A joint's sampling interval is its median one in the capture, or the gap just before it departed if that's longer. Before its first sample, that gap reaches back to the capture's first.
- The longer of two joints' intervals decides whether they're tied. Ties aren't passed along: if A is tied with B, and B with C, A can still be ahead of C.
- `first` is worked out from a capture's departures each time that it's fetched, so captures that were saved earlier follow today's rule.
