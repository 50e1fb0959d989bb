# Notes

## Open questions
None.

## Rules that must always hold
README.md explains the words, and its Limits say where the program is known to fall short of these.

1. Once a capture is saved, nothing overwrites or removes it.
2. Nothing that leads into a fall teaches, whether the robot tips over or reports it. That covers each stride within 5 seconds of the fall, and each sample from those seconds, even one that would only fill in the end of an earlier stride. For standing, and for strides after a walk's first five good ones, it covers all that end within the lead before the fall.
3. A capture lists the joints in the order they went wrong, and reports as tied those whose departures are closer together than their sampling intervals. Renaming joints changes only their names and their order within a millisecond.
4. A fall is saved once, with the seconds around it, even if the robot goes dead as it lands.
5. Datagrams that come twice, or out of order by up to a second, don't change what's recorded. That includes `fall` lines.
6. Waiting for the lead costs no stride in a run that ends without the robot going down.
7. What the robot does in one mode never teaches another, and is never compared with another's range.
8. In steady walking with a clean foot switch, no stride is lost to the rule about scuffs and flickers, however quick the gait.

## Other rules

### Samples and runs
- Of two samples from one sensor in the same millisecond, the first to arrive is kept. Angles are rounded to 0.01°, and may be up to a million degrees either way.
- All mode lines count as one sensor's samples, and `fall` lines as another's. A `fall` line never stands in for a tilt sample.
- A run ends after 5 seconds with no new sample. It ends after 1 if the next is over 1 second behind the clock or 10 ahead, or has another value for a millisecond that has one. A copy of a sample, or of the latest datagram, never counts for that. The run's history, and the strides that hadn't yet proved good, are discarded. Times aren't checked against the server's clock.
- A copy that the history doesn't hold can't be told from a new sample. So it begins a new run if it's over a second late, and comes after a second's pause.
- A new run begins with the samples from its last 10 seconds that were refused since the old run took one. It also takes such samples from up to a second ahead, unless they're copies. They no longer count as dropped.
- It leaves out the copies up to the last `fall` line that's among them, and makes no capture through the 1000 ms after that line.
- It also leaves out the copies up to the old run's last tilt that reached the limit by the new one's beginning. A tilt in that very millisecond only counts if its copy has come.
- Copies that come once the new run has begun are recorded, but don't save a fall again if it had begun by then.

### Strides
- A touchdown counts only if the foot was up for 50 ms, and a shorter time up is part of its time down. One that may be a scuff or a flicker still counts in a capture, and for the length of the stride before.
- The stride before a good one may be in any mode. A second of standing needs no stride before it.
- A joint is left out of a good stride if its sample just before or after the stride is needed, and is from another mode or wasn't itself followed by 5 seconds upright. One from its own mode's settling will do.
- A robot that hangs upright is back on its feet just after its last `fall` line.
- A gap in the tilt neither begins a walk nor drops a stride that's waiting.
- `waiting_strides` counts those that would have taught by now but for the lead. So it leaves out a stride whose own 5 seconds, or those of the samples that fill in its ends, aren't over.

### The normal range
- A mode's strides teach in the order they were walked, and `good_strides` counts only the latest 50, which it keeps. A mode that lost its place among the 16 starts again from none.
- At each hundredth of a stride, the highest and lowest tenth of a joint's angles are dropped, the width of the rest is doubled, and the margin is added. A standing joint's range goes from the lowest of those ends to the highest.
- Each `--foot` has its own strides, its own 16 modes and its own standing.

### Comparing a capture
- Standing is compared however long it lasts. A gait isn't compared once 10 seconds have passed since its latest touchdown.
- Each stride is compared at the pace that fits best: its own, the previous one's or a good stride's. Each joint has the same say in that, whatever its rate.
- A gait's first touchdown may be in the millisecond of the change to it, which is then in neither stride. No pace from before a change is tried after it. A stride that a change cuts short is compared up to the change, as an unfinished one.
- If a touchdown is lost, the next stride begins when it was due. If one is heard late, the stride's start is moved, as long as a moving joint then stays in its range.
- The foot's sampling interval is the median gap between its samples, where a gap that ends in a change counts as 0. A stride's ends can move by the longest such interval in the capture or in the mode's good strides, and by a tenth of the stride at most. The move that fits best is made if it adds to the joints' total time before they first leave their ranges in that stride.
- A pause is a stride with no change in it, over half as long again as every good one of its gait, through which no moving joint stayed in its range. It isn't compared if the robot made a usual stride between it and the fall. That stride may be of another gait, if it has no change in it and is usual for its own. A lost touchdown passes for a pause if every moving joint is out of range by the next one.
- A joint that departs stays departed even if it comes back, and it can depart after the trigger.
- A joint's sampling interval is its median one in the capture, or the gap just before it departed if that's longer. Before its first sample, that gap reaches back to the capture's first.
- Ties aren't passed along: if A is tied with B, and B with C, A can still be ahead of C.

### Saving
- While the disk is full or failing, each mode's latest 50 strides before each waiting fall wait too, as do its latest 50 since, unless it has lost its place among the 16. Stopping with only strides unsaved loses them, and exits with 0.
- A capture keeps the ranges that it was compared with, whatever is taught or set later. Only `first` and `tied` are worked out each time that it's fetched, from its departures.
- In data from before there were modes, strides are `walk`'s and captures name no mode. A stride that was saved without the foot's sampling interval has 0.
