# Reviews

## 2027-01-07, at c8ef4ae
**No bug was found.**

### What was tried
All of it was on the built server.

- The ticket's heaving rig at each tolerance, and the edges and odd spellings of flags, lag tables, frames, numbers and queries.
- About 10,000 random small wells, with extreme times, depths and counts, and a kill and a new tolerance partway. None panicked, no logged reading moved, and the listings agreed with each other. On the wells that were short enough, they also agreed with a separate count of each millisecond on bottom.
- Folders from before `--bottom-tolerance`, opened at 0, 0.3 and 2, which listed the same. The older build then refused the folder.
- Four senders at once, with conflicting frames, across eight kills and stops. None of 990,000 acknowledged frames was lost.
- Writes that fail and then recover, a second server on one folder, a folder that's linked, moved, replaced or removed, and each of its files cut short, damaged or missing.
- An HTTP client, a 5 MB line, and 45 s of writes that each end inside a line.
- A five-day well, whose whole `LOG` took 19 s, and 100,000 intervals, which added about a second.

### For the owner to decide
Each of these was seen, and could hurt a user, but follows the rules as they're written. Frames are given without checksums, and the lag is a flat 20 strokes. "The heaving rig" is the ticket's.

README.md doesn't mention these:

1. **In a heaving sea, `--max-drill-rate` refuses true frames.** Its spare 0.1 m doesn't grow with the tolerance, yet README.md advises a limit just above the rig's real rate. With `--bottom-tolerance 0.35 --max-drill-rate 22`, send `DEPTH 0 100` and `DEPTH 3000 100.167`, which is 20 m an hour plus 0.15 m of heave. The second gets `ERR unlikely`. Over 12 hours of that, with a 12.3 s swell, 34% of the depth frames were refused at one every 5 s, and none at one a second. With 0.5 m each way, 52% were refused at one a second. No reading became unassigned, and rates over 20 m stayed within about 1%, but the refused frames are lost. Should the limit allow for heave?
2. **A journal that's cut short after a crash opens without a warning.** After a kill, cutting state.1 in half left 900 of 2,000 acknowledged readings, and the server started as usual. After a clean stop it refuses to start. So a partial copy of a crashed or running server's folder can look whole.
3. **A folder that's replaced while in use takes a moment to be noticed.** Just after it was swapped for a copy, a frame got `OK` and wasn't in the copy. Three seconds later, frames got `ERR down`.
4. **One metre of `INTERVALS` can take as long as the whole log.** If the pumps stop for two days on a count whose rock is `ambiguous`, at a reading a second, the metre above took 13 s, and its `LOG` 0.01 s.

README.md or NOTES.md names these:

5. **A new tolerance doesn't reach the past,** which is the open question in NOTES.md. Send the heaving rig at 2, and restart at 0: `gas 3` stays logged, although its bit was 0.3 m off bottom. If just its stroke frames are sent before the restart, the rest is still judged at 2. So a mistyped tolerance can't be corrected, except by sending the frames to a new folder, and no query gives them back or says which tolerance a moment had.
6. **One false frame can spoil a folder for good.** A first frame of `DEPTH 0 1000` in a 100 m hole passes any limit, and the true drilling after it is `off_bottom`. A depth frame that's 290 s ahead makes the true ones `ERR late`.
7. **Without `--hole-depth`, running in looks like drilling.** `DEPTH 0 0` and `DEPTH 60000 60`, with the pumps on, logged a reading at 10 m. The flag can't be added later.
8. **A silence can hide a reset.** With `DEPTH 0 100`, `DEPTH 60000 106`, `STROKES 0 10` and `STROKES 60000 50`, a reading at 60000 is logged at 103.000. With the missing `STROKES 17000 30` and `STROKES 17001 0`, it's at 104.280.
9. **A cut on the edge of a gap is logged.** With those depths, and `STROKES` of `0 0`, `10000 10` and `71000 30`, a reading at 71000 is logged at 101.000. With the missing `STROKES 30000 10`, it's `ambiguous`.
10. **A frame that runs into a query, with its `*` damaged too, is lost.** It got `ERR invalid`, the next frame was saved, and the resend got `ERR late`.

## 2027-01-07, at 39fad54
**One bug was found, in a narrow case.** This review looked where the one above didn't. Frames are given without checksums, the lag is a flat 20 strokes unless another is named, and "the steady rig" is `DEPTH 0 100`, `DEPTH 60000 106`, `STROKES 0 0` and `STROKES 60000 60`.

### The bug
**A garbled reading changes the log for good, if the sensor has another value for that channel and time.** A logger that reports two rocks in one sample would send that.

- **Input.** In a new folder, send the steady rig, and then these two lines on the same connection. The first is `rock shale` with one byte damaged. Then reconnect, and resend the one frame that wasn't acknowledged, `CUTTINGS 30000 rock shale*ae84a5e6`.

        CUTTINGS 30000 rock shalf*ae84a5e6
        CUTTINGS 30000 rock sand*dc3773d9

- **The right answer.** `LOG 100 106` gives `101.000 rock shale 10000 30000`. That's what it gives on a clean line, where `sand` gets `ERR conflict`. Rule 4 in NOTES.md, and README.md under "Frames", say that a sensor that resends gets a clean line's log, and make no exception.
- **What it did.** The two lines got `ERR garbled` and `OK CUTTINGS 30000 rock`, and the resend got `ERR conflict`. `LOG` gave `101.000 rock sand 10000 30000`, and `INTERVALS` counted `sand`.

The ticket that set rule 4 (d4a8b66) also asked that readings still be served after a garbled line, so two of the owner's wishes meet here. The generated test of resending gives each frame its own time, so it never has this case.

### What else was tried
All of it was on the built server, and none of it showed a bug.

- About 8,700 random wells, against a separate model written from README.md. It checked every row of `LOG` and `INTERVALS`, and which readings are unassigned, but not their reasons. They had sloping tables, odd numbers and words, and for half of them a kill and another table and `--max-gap`.
- A sync that takes 3 s, during which a repeat got no `DUP` and `STATUS` didn't show the frame. A sync that fails, and then a resend and a kill.
- Filling a 64 MB memory limit, and then listing, and restarting with new tolerances. Using up every connection, and ending the server by each common signal.
- Three million readings in random order, with a slow listing open throughout, which didn't change. No acknowledgement to another sensor took over 0.7 s. A restart after 940,000 frames that were saved one at a time took 0.6 s.
- 200,000 frames queued behind a listing, values that look like HTTP or `END`, replies sent back as requests, and a data folder with other files in it.
- Lag tables as spreadsheets write them, and one of a million rows.

### For the owner to decide
Each of these was seen, and could hurt a user, but follows the rules as they're written. The ten above still stand, since the code hasn't changed.

1. **`INTERVALS` can miss a gas peak while the pumps are running.** If stroke frames come faster than strokes, the count stands still between some of them, and those readings share a cut. Send `DEPTH` frames of `0 100`, `60000 100.5` and `120000 101`, a stroke frame each second at 30 strokes a minute, and `gas 1` each second from 40 s to 119 s, but `gas 90` at 61 s. `LOG` has all 80 readings, and `INTERVALS 100 101 1` gives `NUMBERS gas 40 1 1 1`. README.md's only example of a shared cut is stopped pumps.
2. **A stuck stroke counter gives wrong depths with no warning,** even with both limits. Send the steady rig's depths, and `STROKES` of `0 0`, `25000 25` and `60000 25`. Readings at 40000 and 60000 are both logged at 100.500, and with the true count they're at 102 and 104. It looks just like stopped pumps, except that 3.5 m was drilled meanwhile. Should that leave them unassigned?
3. **`--max-drill-rate` only delays a false depth that persists.** With a limit of 22, send `DEPTH 0 100`, and then 105 each second. It's believed at 802 s. Also, every frame gets the spare 0.1 m, so steps of 0.1 m at ten frames a second deepened the hole by 60 m in a minute, with none refused.
4. **A frame that got `ERR future` can be lost.** The connection goes on saving, so once the server's clock has caught up, the next frame makes it late. A `STROKES` reset that was 301 s ahead got `ERR future`, the frame after it got `OK` 2.5 s later, and the resend got `ERR late`. A server whose clock is slow, and is then corrected, would do the same to all that it had refused.
5. **A whole `LOG` takes minutes when there are many channels.** A week of ten channels, each read every 2 s, with a lag of 2 strokes a metre, took 248 s. `INTERVALS` by the metre covered the same readings in 17 s, and ten metres of `LOG` took 1.3 s. README.md's "quick enough" is for one reading a second.
