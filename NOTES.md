# Notes

## Open questions
- **Which depth's lag applies?** The hole deepens while cuttings rise. We take the lag at the depth where they were cut, since that's the distance they travel, and not at the hole's depth when they surface.
- **What if the bit was off bottom one lag earlier?** No depth was being drilled, so the reading is unassigned. It could be logged at the frozen hole depth, but that would pass off trip gas and cavings as new rock.
- **May the lag fall as the hole deepens,** as it can once casing is set? We refuse such a table, because two depths could then surface together. Give each such section its own data folder and table.
- **Should an unlikely depth be refused?** The spec gives no top drilling rate, so a frame with a good checksum is believed. A depth sensor that reports a false, deeper bottom deepens the hole for good.
- **Can a sensor's silence hide something?** If the counter restarts and passes its old count without sending a frame, we can't see the reset. If the bit drills and pulls back while the depth sensor is silent, running in again looks like drilling. Only the sensors' backlogs can settle either.
- **Is a cut on the very edge of a gap established?** We log it, since the frame there shows that its rock was due. But if the pumps stood still inside a stroke gap while the bit drilled, other rock surfaced with it. We refuse it only when the stroke frames show the pumps stopped and a depth gap then deepens the hole.

## Rules that must always hold
1. The hole gets deeper only when the bit passes the old bottom, and then it's exactly as deep as the bit. A trip never changes it.
2. A reading is logged at the depth that was being drilled one lag earlier, counted in pump strokes and never in time.
3. A depth is never guessed. If the history can't establish it, the reading stays unassigned, and I can see why.
4. A split, repeated or garbled frame never adds, changes or removes anything in my log.
5. A frame that was acknowledged is never lost or changed, even by a power cut.
6. My log doesn't depend on which sensor was slower, and a logged reading never moves unless I change the settings or the lag table.

## Other rules
- Without `--hole-depth`, the hole begins as deep as the first depth frame's bit.
- A bit that rests on bottom counts as drilling that depth.
- Readings taken while the pumps are stopped all get the depth that had surfaced when they stopped.
- If several reasons are true of a reading, a fault in the count at the reading's time comes first, and then a history that doesn't reach the cut. After those the order is `stroke_gap`, `depth_gap`, `off_bottom`, `outside_table`, `ambiguous`, and last a `depth_gap` that may hide drilling.
- A garbled depth or stroke frame can be sent again until a later one is saved. After that it's late, and its neighbours are interpolated.
- A listing shows the frames that were saved when it began.
- A line may have 256 bytes, and a longer one is garbled. A channel or a value is 1 to 64 printable ASCII characters, with no space or `*`. Depths run from 0 to 100,000 m, and counts to 10^12.
- A connection is closed if it's silent for an hour, takes 30 s over one line, or leaves its replies unread for a minute.
- The server exits with 2 if its lag table or a flag is bad, or `--hole-depth` differs from the one that the log began with.
