# Reviews

## 2027-01-07, at c8ef4ae
**No bug was found.**

### What was tried
All of it was on the built server.

- The ticket's heaving rig at each tolerance, and the edges and odd spellings of flags, lag tables, frames, numbers and queries.
- About 10,000 random small wells, with extreme times, depths and counts, and a kill and a new tolerance partway. None panicked, no logged reading moved, and the listings agreed with each other. On the wells that were short enough, they also agreed with a separate count of each millisecond on bottom.
- Folders from before `--bottom-tolerance`, opened at 0, 0.3 and 2, which listed the same. The older build then refused the folder.
- Four senders at once, with conflicting frames, across eight kills and stops. None of 990,000 acknowledged frames was lost.
- Writes that fail and then recover, a second server on one folder, a folder that's linked, moved, replaced or removed, and each of its files cut short, damaged or missing.
- An HTTP client, a 5 MB line, and 45 s of writes that each end inside a line.
- A five-day well, whose whole `LOG` took 19 s, and 100,000 intervals, which added about a second.

### For the owner to decide
Each of these was seen, and could hurt a user, but follows the rules as they're written. Frames are given without checksums, and the lag is a flat 20 strokes. "The heaving rig" is the ticket's.

README.md doesn't mention these:

1. **In a heaving sea, `--max-drill-rate` refuses true frames.** Its spare 0.1 m doesn't grow with the tolerance, yet README.md advises a limit just above the rig's real rate. With `--bottom-tolerance 0.35 --max-drill-rate 22`, send `DEPTH 0 100` and `DEPTH 3000 100.167`, which is 20 m an hour plus 0.15 m of heave. The second gets `ERR unlikely`. Over 12 hours of that, with a 12.3 s swell, 34% of the depth frames were refused at one every 5 s, and none at one a second. With 0.5 m each way, 52% were refused at one a second. No reading became unassigned, and rates over 20 m stayed within about 1%, but the refused frames are lost. Should the limit allow for heave?
2. **A journal that's cut short after a crash opens without a warning.** After a kill, cutting state.1 in half left 900 of 2,000 acknowledged readings, and the server started as usual. After a clean stop it refuses to start. So a partial copy of a crashed or running server's folder can look whole.
3. **A folder that's replaced while in use takes a moment to be noticed.** Just after it was swapped for a copy, a frame got `OK` and wasn't in the copy. Three seconds later, frames got `ERR down`.
4. **One metre of `INTERVALS` can take as long as the whole log.** If the pumps stop for two days on a count whose rock is `ambiguous`, at a reading a second, the metre above took 13 s, and its `LOG` 0.01 s.

README.md or NOTES.md names these:

5. **A new tolerance doesn't reach the past,** which is the open question in NOTES.md. Send the heaving rig at 2, and restart at 0: `gas 3` stays logged, although its bit was 0.3 m off bottom. If just its stroke frames are sent before the restart, the rest is still judged at 2. So a mistyped tolerance can't be corrected, except by sending the frames to a new folder, and no query gives them back or says which tolerance a moment had.
6. **One false frame can spoil a folder for good.** A first frame of `DEPTH 0 1000` in a 100 m hole passes any limit, and the true drilling after it is `off_bottom`. A depth frame that's 290 s ahead makes the true ones `ERR late`.
7. **Without `--hole-depth`, running in looks like drilling.** `DEPTH 0 0` and `DEPTH 60000 60`, with the pumps on, logged a reading at 10 m. The flag can't be added later.
8. **A silence can hide a reset.** With `DEPTH 0 100`, `DEPTH 60000 106`, `STROKES 0 10` and `STROKES 60000 50`, a reading at 60000 is logged at 103.000. With the missing `STROKES 17000 30` and `STROKES 17001 0`, it's at 104.280.
9. **A cut on the edge of a gap is logged.** With those depths, and `STROKES` of `0 0`, `10000 10` and `71000 30`, a reading at 71000 is logged at 101.000. With the missing `STROKES 30000 10`, it's `ambiguous`.
10. **A frame that runs into a query, with its `*` damaged too, is lost.** It got `ERR invalid`, the next frame was saved, and the resend got `ERR late`.
