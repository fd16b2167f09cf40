# Notes

## Rules that must always hold
1. The hole gets deeper only when the bit passes the old bottom, and then it's exactly as deep as the bit. A trip never changes it.
2. A reading is logged at the depth that was being drilled one lag earlier, counted in pump strokes and never in time.
3. Nothing is guessed. If the history can't establish a reading's depth, it stays unassigned, and I can see why. No rate is given across a gap.
4. A split, repeated or garbled frame never adds, changes or removes anything in my log. If my sensor resends, in order, whatever wasn't acknowledged, my log is the one that a clean line would have given, even if it sent two values for one channel and time.
5. A frame that was acknowledged is never lost or changed, even by a power cut.
6. My log doesn't depend on which sensor was slower. Unless I change `--max-gap` or the lag table, a logged reading never moves, and an interval that's `done` changes only if a reading arrives that's older than a saved one.
7. Strokes are never counted across a rise that broke my pump limit, and my drilling limit refuses a frame just when it deepens the hole by more than the rate and the spare allow. The spare is the bottom tolerance for that frame's time, or 0.1 m if that's more.
8. In `INTERVALS`, each logged reading in my range counts in exactly one interval, unless one of its channel with the same cut time surfaced over 10 s before it. No other reading counts. Counts and metres add up the same, whatever my step.
9. `LOG`, `UNASSIGNED` and `INTERVALS` agree on when the bit was on bottom. Where it was further off than my tolerance for that moment, no reading is logged, and no millisecond counts toward a rate.

## Other rules
- Without `--hole-depth`, the hole begins as deep as the first depth frame's bit.
- A bit that rests on bottom counts as drilling that depth, so that time lowers its interval's rate.
- If several reasons are true of a reading, a fault in the count at the reading's time comes first, and then a history that doesn't reach the cut. After those the order is `stroke_gap`, `depth_gap`, `off_bottom`, `outside_table`, `ambiguous`, and last a `depth_gap` that may hide drilling.
- A query that's sent with the right checksum gets `ERR invalid`.
- After `ERR resend`, whatever the client sends is dropped until its replies have reached it. If it's still sending some seconds after that, it's reset.
- A listing whose connection is reset runs on until it has something to write, if the client had closed its sending side or had over 64 KB of requests waiting.
- A line of over 256 bytes is garbled. A channel or a value is 1 to 64 printable ASCII characters, with no space or `*`. Depths run from 0 to 100,000 m, and counts to 10^12.
- A connection is closed if it's silent for an hour, takes 30 s over one line, or leaves its replies unread for a minute.
