# Drill depth stream merger
This server tells a geologist what depth each sample of rock or gas came from. Sensors on a drilling rig connect to it over TCP, and report the depth of the bit, the strokes of the mud pumps, and readings from the cuttings, which are the rock chips that the mud carries up. The geologist connects to ask for those readings as a log by depth.

Cuttings reach the surface well after they were cut, when the bit has moved on. That delay is the *lag*. It's counted in pump strokes, so it lasts longer whenever the pumps slow or stop, and you supply a table of the strokes that each depth needs. The server logs each reading at the depth that was being drilled one lag earlier.

The bit isn't always drilling. On a *trip*, the pipe is pulled out of the hole and run back in, so the bit moves but the hole gets no deeper. If nothing was being drilled one lag earlier, or the sensors' reports can't establish the depth, the reading stays *unassigned*, and you can ask why.

## A first log
You need `stet`, bash and Python 3. In this folder, build the server, write a table that gives a lag of 20 strokes down to 2,000 m, and start it:

    stet build
    printf 'depth,strokes\n0,20\n2000,20\n' > tmp/lag.csv
    tmp/main --listen 127.0.0.1:9000 --data tmp/first-well --lag tmp/lag.csv

After some notices about the new folder and backups, it says that it's listening. Now play the sensors from a second shell. Each report is a *frame*, which is a line that ends with `*` and its checksum, and `frame` adds those. These frames drill from 100 m to 106 m in a minute, at a stroke a second, and see gas after 30 s. Their times are in milliseconds.

    frame() {
      python3 -c 'import sys, zlib; s = sys.argv[1]; print(f"{s}*{zlib.crc32(s.encode()):08x}")' "$*"
    }
    exec 3<>/dev/tcp/127.0.0.1/9000
    frame DEPTH 0 100 >&3    # This sends DEPTH 0 100*7bd60b47.
    frame DEPTH 60000 106 >&3
    frame STROKES 0 0 >&3
    frame STROKES 60000 60 >&3
    frame CUTTINGS 30000 gas 2.5 >&3
    echo LOG 100 106 >&3
    head -7 <&3

The server acknowledges each frame, and then lists the log from 100 m to 106 m:

    OK DEPTH 0
    OK DEPTH 60000
    OK STROKES 0
    OK STROKES 60000
    OK CUTTINGS 30000 gas
    101.000 gas 2.5 10000 30000
    END 1

The gas that surfaced at 30 s was cut 20 strokes earlier, at 10 s, when the hole was 101 m deep. You can also ask for a summary of each metre:

    echo INTERVALS 100 102 1 >&3
    head -4 <&3

Each metre took 10 s, which is 360 m an hour. The second has the gas, and it's `open` because more of its cuttings may come:

    100.000 101.000 DRILLED 1.000 10000 360.000 done
    101.000 102.000 DRILLED 1.000 10000 360.000 open
    101.000 102.000 NUMBERS gas 1 2.5 2.5 2.5
    END 3

Stop the server with Ctrl-C.

## Running it on a rig
Give each well its own data folder. The server saves the frames there, and works out the log from them for each query. So it doesn't matter which sensor is slower, and if you correct the lag table and restart, the whole log is corrected. It exits with 2 if a flag or the lag table is bad, or if `--hole-depth` differs from the one that the log began with.

| Flag | Meaning |
|-|-|
| `--listen HOST:PORT` | Where sensors and geologists connect. There's no sign-in, so keep it on the rig's own network. |
| `--data FOLDER` | Where one well's frames are saved. |
| `--lag FILE` | The strokes that lift cuttings from each depth, in at least two rows. Depths must rise, and strokes mustn't fall. The lag between rows is interpolated. |
| `--hole-depth METRES` | How deep the hole already is. Give it if a new log begins with the bit off bottom. It's saved, and is fixed by the first depth frame. |
| `--max-gap 60s` | The longest time between a sensor's frames that's interpolated over. The default is 60 seconds. |
| `--bottom-tolerance METRES` | The bit is on bottom when it's no more than this far above the hole's depth. It's from 0 to 2, with up to three decimal places. The default is 0.1, whatever it was last time. |
| `--max-pump-rate N` | The most strokes a minute, for all the pumps. From the last saved stroke frame, the count may rise by what this allows in the time between them, plus 10 strokes. A frame that rises more is saved and acknowledged, but counts as a reset. |
| `--max-drill-rate N` | The most metres drilled in an hour. A depth frame may deepen the hole by what this allows in the time since the last saved depth frame, plus a spare. That's the bottom tolerance for the frame's own time, or 0.1 m if that's more. One that goes deeper is refused. The first depth frame is believed, and the bit may move at any speed inside the hole. |

### Rate limits
**Give both `--max-pump-rate` and `--max-drill-rate`,** set a little above what the rig can really do. Without a flag there's no limit, and one false count or depth can put many readings at wrong depths. N is a whole number from 1 to 1,000,000.

A frame is judged once, when it arrives, exactly and by the frames' own times. So restarting with other limits, or none, changes nothing about saved frames.

### Floating rigs
**On a floating rig, set `--bottom-tolerance`** a little above the whole swing of the heave, and below how far the bit is picked up at a connection. For 0.15 m of heave each way, that might be 0.35. `--max-drill-rate` then allows for the heave too.

You can change the tolerance at any start, with any data folder. The new value applies after the time of the latest saved frame, from any sensor. Earlier moments keep the tolerance that they had, even if a slow sensor sends them later, so **a restart with another tolerance changes nothing in the log so far.** To judge a shift afresh, send its frames to a new folder.

A folder from before this flag has 0.1 for its past, and once this build has used it, don't go back to an older one.

## The protocol
Requests and replies are lines, and any connection may send any request. Times are milliseconds since 1970, on a clock that the sensors share. Depths are metres, with up to three decimal places.

### Frames
A frame ends with `*` and eight hex digits, which are the CRC-32 (as in zlib) of everything before the `*`. The first example shows how to make one.

| Frame | Meaning |
|-|-|
| `DEPTH time metres` | Where the bit is. |
| `STROKES time count` | The running total for all the pumps. A count that falls or breaks `--max-pump-rate` is a reset, so a counter that restarts has to send its 0. |
| `CUTTINGS time channel value` | A reading at the surface, such as `gas 2.5` or `rock shale`. Each is one word. |

Depth frames have to come in order of time, and so do stroke frames. Readings may come in any order. A sensor may send many frames without waiting, but it has to read the replies. After a reconnection, it should send again, in order, whatever wasn't acknowledged. The log is then the one that a clean line would have given, even if it sent two values for one channel and time.

| Reply | Meaning |
|-|-|
| `OK DEPTH 60000` | It's on disk. This and the next six name the frame's kind, its time and any channel. |
| `DUP …` | The same frame is on disk already. |
| `ERR conflict …` | A different value was saved for that time, and that one stays. |
| `ERR late …` | A later frame of that kind has been saved. |
| `ERR future …` | It's over five minutes ahead of the server's clock. |
| `ERR unlikely …` | It would deepen the hole by more than `--max-drill-rate` allows. It changes nothing, and the connection stays open. `DUP` and the other refusals come first. |
| `ERR resend …` | It's the first valid frame of any kind since `ERR garbled`, even if it's a repeat or would be refused. It isn't saved, nothing behind it is saved or answered, and the connection is closed. |
| `ERR invalid` | A field is missing, malformed or out of range. |
| `ERR garbled` | It's neither a query nor a frame with the right checksum. A line with a `*` is never a query, since a frame may have run into it. If that's a connection's first line, the connection is closed. Otherwise it still serves queries, but saves no more frames. |
| `ERR down` | Saving failed, as when the disk or memory is full. The connection is closed. |

### Queries
A query has no checksum. A range includes both ends, except in `INTERVALS`, and a listing is complete only when `END count` has arrived. It shows the frames that were saved when it began, and holds up neither an earlier reply nor the other connections. `UNASSIGNED` looks at every reading in its range, so give it one on a long well.

| Query | Reply |
|-|-|
| `LOG top bottom` | `depth channel value cut_time surface_time` for each reading, in order of depth. |
| `INTERVALS top bottom step` | Each interval's rate of drilling, and a summary of its readings, as below. |
| `UNASSIGNED`, or `UNASSIGNED start end` | `surface_time channel value reason` for each reading that has no depth, in order of time. |
| `STATUS` | One line, with `hole` and `readings`, and then `bit`, `depth_time`, `strokes` and `strokes_time` once they're known. |

| Reason | Meaning |
|-|-|
| `awaiting_strokes`, `awaiting_depth` | That sensor's frames haven't got far enough yet. |
| `before_history` | The rock was cut before the depth or the stroke frames began. |
| `counter_reset` | The count fell, or broke the pump limit, while the cuttings were rising. |
| `stroke_gap` | The cut or the reading falls between stroke frames that are over `--max-gap` apart, and the pumps ran meanwhile. |
| `depth_gap` | The cut falls between depth frames that are over `--max-gap` apart, or such a gap may hide drilling that would make it `ambiguous`. |
| `off_bottom` | One lag earlier the bit was further off bottom than `--bottom-tolerance` allowed then, so nothing was being drilled. |
| `outside_table` | The lag table doesn't cover the depth. |
| `ambiguous` | Over 0.1 m was drilled with the pumps stopped, and it all surfaced at one count. |

### Intervals
Intervals run down from `top`, each `step` metres long, and the last is cut short at `bottom`. Each includes its top and not its bottom. The reply is `ERR invalid` unless all three are valid depths, `top` is less than `bottom`, `step` isn't 0, and there are at most 100,000 intervals. They come in order of depth, with these rows:

    top bottom DRILLED metres milliseconds rate state
    top bottom NUMBERS channel count least mean greatest
    top bottom WORD channel count word

Each begins with one `DRILLED` row.

| Field | Meaning |
|-|-|
| `metres` | How much of it lies between the hole's depth at the first depth frame and at the last. |
| `milliseconds` | How long the hole's depth was in it with the bit on bottom, by each moment's `--bottom-tolerance`, from the first depth frame until the last. It's `-` if the hole's depth was ever in it strictly between depth frames that are over `--max-gap` apart. |
| `rate` | Those metres in that time, in metres an hour, with halves rounded up. It's `-` if either is 0 or `-`. |
| `state` | `done` if any reading is logged at or below its bottom, even outside the range, and otherwise `open`. One that's `done` never changes, unless a reading arrives that's older than a saved one, or you change `--max-gap` or the lag table. |

Its logged readings follow, by channel in byte order. A channel's readings share a cut time whenever the count stands still. Those that surfaced at most 10 s after the earliest of them all count, as between slow strokes. Later ones are left out, as in a long pump stop. A channel has one `NUMBERS` row if it has numbers there, and then a `WORD` row for each different word, commonest first, with ties in byte order.

A number is an optional `-`, one to twelve digits, and optionally a point with digits after it. Any other value, such as `.5` or `1e3`, is a word. Each number is rounded to six places, and so is the exact mean of those, with halves away from zero.

### Slow sensors
A reading waits for a slow sensor for as long as it takes, and holds up nothing else. If the sensor comes back with its backlog, the reading is logged as usual. If it comes back without it, a silence of up to `--max-gap` is interpolated over, and a longer one is a gap.

## Rules and limits
### How depths are assigned
- The lag is the one at the depth of the cut, and not at the hole's depth when the cuttings surface.
- If the bit was off bottom one lag earlier, the reading stays unassigned.
- Readings that are taken while the pumps are stopped all get the depth that had surfaced when they stopped.
- A table's lag mustn't fall as the hole deepens. Where it would, as once casing is set, give each section its own data folder and table.
- A new tolerance begins where the quickest sensor had got to. So a backlog that no sensor had reached gets the new one, and a clock that's ahead delays it, by up to five minutes.
- A cut on the very edge of a gap is logged, although the backlog might have made it `ambiguous`.

### What can give a wrong depth
- A stuck stroke counter looks like stopped pumps, and gives wrong depths with no warning. The readings that are taken while it's stuck all get one depth, even if the hole deepens meanwhile.
- A false frame with a good checksum is believed if it's within the limits, and can't be taken back. So is a time up to five minutes ahead, which makes the true frames before it late.
- `--max-drill-rate` only delays a false depth that persists, since it's believed once there has been time to drill that far. Every frame also gets the spare, so a wide tolerance or frequent frames loosen the limit. At a tolerance of 2, the hole may deepen by 2 m with each frame, whatever the rate.
- A frame that's never sent again is part of a silence. What a silence hides can't be seen, and can give a wrong depth: a counter that restarts and passes its old count, or a bit that drills and pulls back.

### What can lose a frame
- A depth or stroke frame that got `ERR future` is lost once a later one of its kind is saved, since sending it again gets `ERR late`. So keep the server's clock right, as well as the sensors'.
- A frame that runs into a query gets just `ERR invalid` if its `*` was damaged as well as the line ending, and no resend is asked for.
- A partial copy of a running or crashed server's folder can open with frames missing, and no warning. Stop the server cleanly before you copy its folder.
- A folder mustn't be replaced while it's in use. The server takes a moment to notice, and meanwhile acknowledges frames that aren't in the new one.

### Long listings
- A listing searches afresh for each time that has readings. At a reading a second, a whole well takes about 25 s for each week, which is quick enough. More channels at the same times add only their rows, at about 3 s a million.
- `INTERVALS` takes about as long as `LOG`, and up to a second more for each 10,000 intervals. It passes over a pump stop's unassigned readings at once, however long the stop, but `LOG` looks at each of them if their rock is in its range. It holds one interval's different words in memory, at about 110 MB a million.
- Closing the sending side isn't leaving, so a client like `nc -N` gets its whole listing.

## How far you can trust it
Some of the server's rules are *proved*, which means that the compiler has shown that they hold for every input. The rest are *tested*, on chosen and generated examples.

It's proved that the depth that the server works out for a reading is the one that was being drilled one lag earlier, by the saved frames and your lag table, and that it gives no depth when they can't establish one. It's also proved that a trip never deepens the hole, that later frames never move a logged reading, and that an interval's rate leaves out the time off bottom.

It's only tested that acknowledged frames survive a power cut, that a sensor that resends makes up for a bad line, that an interval's means and counts of words are right, and that the results are printed correctly. No check can tell whether your sensors and your lag table are telling the truth.

The rest of this page gives the details.

## What's proved
The proofs rely on the store's tables, and the other library code, working as documented. They're about calls that return, so they don't rule out a panic, which would end that connection. Where they compare two logs, or say that one never changes, that's with the same lag table and `--max-gap`.

### Frames
- A line of up to 256 bytes is parsed as a frame just when its checksum is right and its fields are valid, and the frame has the values that the line gave. A frame with any one byte changed before its `*` fails the checksum. No other frame is ever saved.
- A line that has a `*` and lacks the right checksum is parsed as garbled, however it begins.
- Once a connection has answered `ERR garbled`, it saves no frame of any kind. That each garbled line gets that answer, and that `ERR resend` and a close follow, is only tested.
- A frame that's judged is saved unless it's a repeat, a conflict, late, from the future or unlikely. One that isn't saved changes nothing.
- When frames arrive together, each one's verdict is true of it, and nothing is added but those that are reported as saved. Turning verdicts into replies is only tested.
- No change alters or removes a saved frame, puts a depth or stroke frame among older ones, or alters `--hole-depth` once there's a depth frame.
- The hole is as deep as it began, or as the deepest bit in any saved frame, so a trip never changes it. Strokes are never counted across a fall in the count. The hole's depth and the latest reset are proved right as they're saved with each frame, and aren't checked again when a data folder is opened.
- No depth frame but the first deepens the hole by more than the drilling limit that it arrived under, with the spare for its own time. A frame that's `unlikely` would have, measured from the last depth frame that was saved before it arrived.
- A stroke frame after the first is saved as a reset just when its count fell or broke the pump limit that it arrived under. Strokes are never counted across such a rise, whatever frames or limits come later. That the flags become these limits is only tested.

### The bottom tolerance
- Setting a tolerance gives it to every moment after the latest saved frame. No change alters the tolerance of a moment that a saved frame has reached, and saving frames alters none at all. That the flag sets it at each start is only tested.
- A logged reading was cut at a moment that `INTERVALS` takes as on bottom, and one that's `off_bottom` wasn't.
- A bit that's over 2 m above the hole's depth is never on bottom.

### Replies
- Sending a reply never leaves it waiting in the connection's buffer. That it's sent before the requests behind it are answered is only tested.

### The log
These claims are stated over every millisecond of the sensors' own values, in src/meaning.stet and src/moments.stet, which share no code with the merge. Between two frames, they take the bit and the pumps to move steadily, and round down to a millimetre or a thousandth of a stroke. So they say nothing of what no saved frame shows, such as a reset, a pump stop or a deeper bottom during a sensor's silence, or in a frame that was refused.

Rock is *due* at the count when it was cut, plus the table's lag at the hole's depth then. A reading's *cut* is the first millisecond whose rock is due at or after the reading's count. So it's the first millisecond at or after the exact moment, and not the nearest.

- **A reading is logged if all of these hold, and not otherwise.** Its depth is then the hole's depth at its cut.
  - The frames cover the cut, with no reset between it and the reading. They go back far enough to show rock that has already surfaced. They also go on far enough to show rock that's still rising, or to reach the reading's time.
  - The cut isn't between depth frames that are over `--max-gap` apart. Nor is the cut or the reading between such stroke frames, unless the count stood still.
  - The bit was within that moment's tolerance of bottom, at a depth that the lag table covers.
  - No rock from over 0.1 m deeper is due at the same count, as when the pumps stop during drilling, and none could be hidden in a depth gap while they're stopped.
- An unassigned reading's reason is true of it. If several are true, which one it gets is only tested.
- Later frames never move a logged reading, or make it unassigned, whatever limits they arrive under. Nor does a new tolerance.
- Two folders with the same frames, resets and `--hole-depth`, and the same tolerance at each moment, log the same readings at the same depths, whichever sensor was slower. But the moment when a new tolerance begins does depend on how far the sensors had got at the restart.
- A later reading is never logged above an earlier one.
- `LOG` makes a row for every reading that's logged in its range, although it searches only a range of times, and for no other. `UNASSIGNED` does the same for those with no depth. Each row is made from its reading's true cut or reason. Its text, and that each is sent once and in order, is only tested.
- Neither of them searches twice for the same time, however many channels were read then.

### Intervals
These are stated in the same way, in src/figures.stet. They're about how the figures are worked out. That the reply has every interval, each with its own figures, is only tested, as is the text of every row.

- The intervals fill the range, each beginning where the one before it ended.
- An interval's metres and milliseconds are just as defined above, so time further off bottom than the tolerance never counts. The milliseconds are withheld just when there's a gap, and the rate is rounded as described.
- Each logged reading in the range counts once, in its own interval, unless one of its channel with the same cut time surfaced over 10 s before it. No other reading counts. The readings that count, and the metres, add up the same whatever the step.
- An interval is `done` just when a reading is logged at or below its bottom. After that, later frames and tolerances change none of its state, metres, milliseconds or the readings that count in it, unless they include a reading that's older than a saved one.
- A mean lies between the least and the greatest that are given with it. The rest of `NUMBERS` and `WORD` is only tested: that the count, least, mean and greatest are the right ones, telling numbers from words, rounding and the order.

## What's checked as it runs
- Every write is also checked not to change or remove a saved frame.
- The lag table's rows are checked to be in order when it's read.

## What's only tested
- Against a slow model, on generated rigs: each reading's exact reason, and the text and order of every listing's rows. The rigs have trips, gaps, stopped pumps, resets to a count other than 0, a pump limit and a bottom tolerance that may change, a hole that was already there, and a lag of zero.
- That a sensor that resends gets a clean line's log, on generated streams with generated damage, including several values for one channel and time.
- That no true depth is refused, in generated heave that's within the tolerance.
- That every reading counts in `INTERVALS` while the pumps run at 7 to 240 strokes a minute, with stroke frames from 0.2 to 5 s apart.
- That a restart with other limits, or none, leaves the log as it was.
- That a reason other than `awaiting_strokes` or `awaiting_depth` never changes.
- Reading queries, flags and the lag table's file, and `STATUS`. That the default gap is exactly 60 seconds, that a bad flag or table or another `--hole-depth` exits with 2, and that a corrected table corrects the log.
- Splitting the stream into lines, a connection's limits, and damage other than one changed byte. A CRC-32 misses about one in four billion heavily damaged frames.
- That a stuck counter is taken for stopped pumps, that another `--max-gap` judges the saved frames afresh, and that channels that are read together are listed in byte order.
- On a simulated disk and network: that acknowledged frames survive crashes and power cuts, that sensors can stream at once, and that a listing ignores frames that arrive while it's being sent.
- test/busy.py checks that long listings don't hold up a sensor, that one stops when its connection is reset, and that a queue of them is dropped soon after a plain close. It also checks that a long trip doesn't slow `INTERVALS` for the depths above it.
- test/channels.py checks that ten channels cost each listing less than five times what one does. A day's `LOG` took 4 s, against 3 s for one.
- That a pump stop's unassigned readings add at most 20 steps to `INTERVALS`, on generated rigs. test/pump_stop.py checks that one metre takes under a second after a stop of two days.
- test/heave.py drills two 12-hour shifts in a heaving sea, and widens the tolerance between them. Away from their ends, the second has every reading logged and the true rate, and the first is left as it was.
- test/slow_reader.py checks that a sensor that reads slowly, and goes on sending, gets every reply up to `ERR resend`.
- test/rig.py streams a simulated well through the built server, and checks its log and its intervals. A 30-day well at a frame a second from each sensor, or 7 million frames, took about 170 MB of memory, 160 MB of disk and 2 s to restart. Ten metres of its log took 0.1 to 0.2 s, and all of it 80 to 140 s, depending on the machine.
