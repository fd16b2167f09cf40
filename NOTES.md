# Notes

## Rules that must always hold
1. The hole gets deeper only when the bit passes the old bottom, and then it's exactly as deep as the bit. A trip never changes it.
2. A reading is logged at the depth that was being drilled one lag earlier, counted in pump strokes and never in time.
3. A depth is never guessed. If the history can't establish it, the reading stays unassigned, and I can see why.
4. A split, repeated or garbled frame never adds, changes or removes anything in my log. If my sensor resends, in order, whatever wasn't acknowledged, my log is the one that a clean line would have given, even if it sent two values for one channel and time.
5. A frame that was acknowledged is never lost or changed, even by a power cut.
6. My log doesn't depend on which sensor was slower, and a logged reading never moves unless I change `--max-gap` or the lag table. Changing a rate limit never moves one.
7. Strokes are never counted across a rise that broke my pump limit, and my drilling limit refuses a frame just when it deepens the hole by more than the rate and the spare allow. The spare is the bottom tolerance for that frame's time, or 0.1 m if that's more.
8. In `INTERVALS`, each logged reading in my range counts in exactly one interval, unless one of its channel with the same cut time surfaced over 10 s before it. No other reading counts. Counts and metres add up the same, whatever my step.
9. Time off bottom never lowers a rate, and a rate is never guessed across a gap.
10. An interval that's `done` never changes, unless a reading arrives that's older than a saved one, or I change `--max-gap` or the lag table.
11. No reading is logged, and no millisecond counts toward a rate, where the bit was further off bottom than my tolerance for that moment.
12. `LOG`, `UNASSIGNED` and `INTERVALS` always agree on when the bit was on bottom.

## Other rules
- A new `--bottom-tolerance` begins just after the time of the latest saved frame, from any sensor, so a slow sensor's backlog up to then keeps the earlier one. It never judges a shift that's already saved. A reading goes by the tolerance at its cut.
- Without `--hole-depth`, the hole begins as deep as the first depth frame's bit.
- A bit that rests on bottom counts as drilling that depth, so that time lowers its interval's rate.
- A count that stands still is taken as stopped pumps, even if the hole deepens meanwhile. Readings taken while the pumps are stopped all get the depth that had surfaced when they stopped.
- If several reasons are true of a reading, a fault in the count at the reading's time comes first, and then a history that doesn't reach the cut. After those the order is `stroke_gap`, `depth_gap`, `off_bottom`, `outside_table`, `ambiguous`, and last a `depth_gap` that may hide drilling.
- A line with a `*` and no right checksum is garbled, even if it begins like a query. A query with the right checksum is invalid.
- A gap in the depths withholds an interval's rate even if the bit was off bottom at both ends of it.
- `ERR resend` comes before a frame's other verdicts, so after a garbled line even a repeat gets it.
- After `ERR resend`, whatever the client sends is dropped until its replies have reached it. If it's still sending some seconds after that, it's reset.
- A listing shows the frames that were saved when it began. It holds up no earlier reply, and shares the server's time with the other connections.
- A listing stops when its connection is reset. But if the client had closed its sending side, or had over 64 KB of requests waiting, it runs on until it has something to write.
- A line may have 256 bytes, and a longer one is garbled. A channel or a value is 1 to 64 printable ASCII characters, with no space or `*`. Depths run from 0 to 100,000 m, and counts to 10^12.
- A connection is closed if it's silent for an hour, takes 30 s over one line, or leaves its replies unread for a minute.
- The server exits with 2 if its lag table or a flag is bad, or `--hole-depth` differs from the one that the log began with.
