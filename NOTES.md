# Notes

## Open questions
- **Which strides "lead into" a fall?** Taken as any that reach into the 5 seconds before it, which is also what a capture shows. A limp that lasts longer than that does teach.
- **Whose sampling interval decides a tie, when two joints have different ones?** The longer one, so that an order is only reported when the samples prove it.
- **Is a tie passed along?** No. If A is tied with B, and B with C, A can still be ahead of C. So each joint names the ones that it's tied with.
- **How many robots, and who may connect?** One robot to a server, on a network that the builder trusts. There's no sign-in.
- **May a capture be deleted?** The spec doesn't ask for it, so nothing can.

## Rules that must always hold
1. Once a capture is saved, nothing overwrites or removes it.
2. Strides that lead into a fall never teach the normal range.
3. Joints whose departures are closer together than their sampling intervals are reported as tied.
4. A capture lists the joints in the order they went wrong.
5. A fall is saved once, with the seconds around it, even if the robot goes dead as it lands.
6. Datagrams that come twice, or a little out of order, don't change what's recorded.
