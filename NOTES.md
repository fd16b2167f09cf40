# Notes

## Open questions
- **Which depth's lag applies?** The hole deepens while cuttings rise. We take the lag at the depth where they were cut, since that's the distance they travel, and not at the hole's depth when they surface.
- **What if the bit was off bottom one lag earlier?** No depth was being drilled, so the reading is unassigned. It could be logged at the frozen hole depth, but that would pass off trip gas and cavings as new rock.
- **May the lag fall as the hole deepens,** as it can once casing is set? We refuse such a table, because two depths could then surface together. Give each such section its own data folder and table.
- **Should an unlikely depth or count be refused?** The spec gives no top rate, so a frame with a good checksum is believed, whoever sends it, and can't be taken back. One false, deeper bottom makes every reading `off_bottom` until the bit really gets there. One false 0 among good counts logs a whole lag's readings at nearly one depth. One frame from five minutes ahead makes five minutes of true ones late.
- **Can a sensor's silence hide something?** If the counter restarts and passes its old count without sending a frame, we can't see the reset. If the bit drills and pulls back while the depth sensor is silent, running in again looks like drilling, and its readings are logged. Only the sensors' backlogs can settle either. We could instead leave unassigned whatever is rising during a stroke gap, but that loses a lag's readings for each gap.
- **Is a cut on the very edge of a gap established?** We log it, since the frame there shows that its rock was due. But if the pumps stood still inside a stroke gap while the bit drilled, other rock surfaced with it, and the backlog would have made it `ambiguous`. That takes a stretch where the table's lag is flat, and a reading at just that count. We could make such a reading `stroke_gap`.
- **How quick must a whole-well listing be?** Each reading is searched for afresh, so at a reading a second, `UNASSIGNED` with no range takes about 25 s for each week of the well, even if it lists nothing. A client that gives up and asks again can pile these up, since a plain close isn't noticed until the second write after it. We could take a closed sending side as leaving, but that would cut off clients like `nc -N`.

## Rules that must always hold
1. The hole gets deeper only when the bit passes the old bottom, and then it's exactly as deep as the bit. A trip never changes it.
2. A reading is logged at the depth that was being drilled one lag earlier, counted in pump strokes and never in time.
3. A depth is never guessed. If the history can't establish it, the reading stays unassigned, and I can see why.
4. A split, repeated or garbled frame never adds, changes or removes anything in my log. If my sensor resends, in order, whatever wasn't acknowledged, my log is the one that a clean line would have given.
5. A frame that was acknowledged is never lost or changed, even by a power cut.
6. My log doesn't depend on which sensor was slower, and a logged reading never moves unless I change `--max-gap` or the lag table. Changing a rate limit never moves one.
7. Strokes are never counted across a rise that broke my pump limit, and no frame deepens the hole beyond my drilling limit.

## Other rules
- Without `--hole-depth`, the hole begins as deep as the first depth frame's bit.
- A bit that rests on bottom counts as drilling that depth.
- Readings taken while the pumps are stopped all get the depth that had surfaced when they stopped.
- If several reasons are true of a reading, a fault in the count at the reading's time comes first, and then a history that doesn't reach the cut. After those the order is `stroke_gap`, `depth_gap`, `off_bottom`, `outside_table`, `ambiguous`, and last a `depth_gap` that may hide drilling.
- `ERR resend` comes before a frame's other verdicts, so after a garbled line even a repeat gets it.
- After `ERR resend`, whatever the client sends is dropped until its replies have reached it. If it's still sending some seconds after that, it's reset.
- A listing shows the frames that were saved when it began. It holds up no earlier reply, and shares the server's time with the other connections.
- A listing stops when its connection is reset. But if the client had closed its sending side, or had over 64 KB of requests waiting, it runs on until it has something to write.
- A line may have 256 bytes, and a longer one is garbled. A channel or a value is 1 to 64 printable ASCII characters, with no space or `*`. Depths run from 0 to 100,000 m, and counts to 10^12.
- A connection is closed if it's silent for an hour, takes 30 s over one line, or leaves its replies unread for a minute.
- The server exits with 2 if its lag table or a flag is bad, or `--hole-depth` differs from the one that the log began with.
