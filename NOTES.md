# Notes

## Open questions
- **Which strides "lead into" a fall?** Taken as any that reach into the 5 seconds before it, which is also what a capture shows. A limp that lasts longer than that does teach. No sample from those seconds teaches either, even to fill in the end of a stride that's clear of them.
- **Whose sampling interval decides a tie, when two joints have different ones?** The longer one, so that an order is only reported when the samples prove it.
- **Is a tie passed along?** No. If A is tied with B, and B with C, A can still be ahead of C. So each joint names the ones that it's tied with.
- **How late can a datagram come twice?** The protocol has no run number, so a very late copy looks like a restart. It's taken for one if the robot has been silent for 5 seconds, or for 1 if it's an earlier datagram with samples over a second old. If that datagram holds both an upright tilt and the trigger, the fall is saved again. A run number from the robot would settle it.
- **How many robots, and who may connect?** One robot to a server, on a network that the builder trusts. There's no sign-in.
- **May a capture be deleted?** The spec doesn't ask for it, so nothing can.

## Rules that must always hold
1. Once a capture is saved, nothing overwrites or removes it.
2. Strides that lead into a fall never teach the normal range.
3. Joints whose departures are closer together than their sampling intervals are reported as tied.
4. A capture lists the joints in the order they went wrong.
5. A fall is saved once, with the seconds around it, even if the robot goes dead as it lands.
6. Datagrams that come twice, or a little out of order, don't change what's recorded.

## Other rules
- Tipping again within a second is the same fall. A robot that's already down when it's first heard makes no capture.
- A capture is saved once the robot's clock is 3 seconds past the trigger, or its run ends, or the server is told to stop. A crash before then loses it.
- A run ends after 5 seconds of silence, or after 1 if the next sample is over 1 second behind the clock or 10 ahead, unless that's in a copy of the latest datagram. Its history, and the strides that hadn't yet proved good, are discarded.
- While the disk is full or failing, 32 falls can wait in memory. Later ones are lost, logged and counted. Stopping with any still unsaved exits with 1.
- Of two samples from one sensor in the same millisecond, the first to arrive is kept. Angles are rounded to 0.01°, and may be up to a million degrees either way.
- A touchdown counts only if the foot was up for 50 ms.
- A good stride takes 10 seconds at most, and is within a quarter of the one before. A gap of over a second in the tilt, during it or its 5 seconds, disqualifies it.
- A joint is left out of a good stride if it has a gap of over a quarter of the stride. It's also left out if its sample just before or after the stride is needed, and wasn't itself followed by 5 seconds upright.
- The normal range comes from the latest 50 good strides of the chosen foot. At each hundredth of a stride, the highest and lowest tenth are dropped, the width of the rest is doubled, and the margin is added.
- In a capture, each stride is compared at the pace that fits best: its own, the previous one's or a good stride's. Nothing is compared before the first touchdown, or once 10 seconds have passed since the latest.
- A pause is a stride over half as long again as every good one. It isn't compared if the robot made a usual stride between it and the fall. Otherwise, standing still counts as departing.
- A joint departs at the start of its first 30 ms out of range in the capture, even if it comes back, or that's after the trigger.
- A joint's sampling interval is its median one in the capture, or the gap just before it departed if that's longer.
