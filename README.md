# Drill depth stream merger
A TCP server that merges a drilling rig's bit depth, pump strokes and cuttings readings into a log by depth. It saves the frames, and works out the log from them for each query. So it doesn't matter which sensor is slower, and if you correct the lag table and restart, the whole log is corrected.

## Running it
    stet build
    printf 'depth,strokes\n0,20\n2000,20\n' > tmp/lag.csv
    tmp/main --listen 127.0.0.1:9000 --data data --lag tmp/lag.csv

| Flag | Meaning |
|-|-|
| `--listen HOST:PORT` | Where sensors and geologists connect. There's no sign-in, so keep it on the rig's own network. |
| `--data FOLDER` | Where one well's frames are saved. |
| `--lag FILE` | The strokes that lift cuttings from each depth, in at least two rows. Depths must rise, and strokes mustn't fall. The lag between rows is interpolated. |
| `--hole-depth METRES` | How deep the hole already is. Give it if a new log begins with the bit off bottom. It's saved, and is fixed by the first depth frame. |
| `--max-gap 60s` | The longest time between a sensor's frames that's interpolated over. The default is 60 seconds. |

In another shell, drill six metres in a minute, at a stroke a second, and ask for the log:

    exec 3<>/dev/tcp/127.0.0.1/9000    # This needs bash.
    cat >&3 <<END
    DEPTH 0 100*7bd60b47
    DEPTH 60000 106*07d65ab2
    STROKES 0 0*c713c4ad
    STROKES 60000 60*4a52bb9c
    CUTTINGS 30000 gas 2.5*4ac56b07
    LOG 100 106
    END
    head -7 <&3

After five `OK` lines, it says that the gas seen at 30 s was cut 20 strokes earlier, at 101 m:

    101.000 gas 2.5 10000 30000
    END 1

## The protocol
Requests and replies are lines, and any connection may send any request. Times are milliseconds since 1970, on a clock that the sensors share. Depths are metres, with up to three decimal places.

### Frames
A frame ends with `*` and eight hex digits, which are the CRC-32 (as in zlib) of everything before the `*`.

| Frame | Meaning |
|-|-|
| `DEPTH time metres` | Where the bit is. |
| `STROKES time count` | The running total for all the pumps. A count that falls is a reset, so a counter that restarts has to send its 0. |
| `CUTTINGS time channel value` | A reading at the surface, such as `gas 2.5` or `rock shale`. Each is one word. |

Depth frames have to come in order of time, and so do stroke frames. Readings may come in any order. A sensor may send many frames without waiting, but it has to read the replies. After a reconnection, it should send again whatever wasn't acknowledged.

| Reply | Meaning |
|-|-|
| `OK DEPTH 60000` | It's on disk. This and the next four name the frame's kind, its time and any channel. |
| `DUP …` | The same frame is on disk already. |
| `ERR conflict …` | A different value was saved for that time, and that one stays. |
| `ERR late …` | A later frame of that kind has been saved. |
| `ERR future …` | It's over five minutes ahead of the server's clock. |
| `ERR invalid` | A field is missing, malformed or out of range. |
| `ERR garbled` | It's neither a query nor a frame with the right checksum. If that's a connection's first line, the connection is closed. |
| `ERR down` | Saving failed, as when the disk or memory is full. The connection is closed. |

### Queries
A query has no checksum. A range includes both ends, and a listing is complete only when `END count` has arrived.

| Query | Reply |
|-|-|
| `LOG top bottom` | `depth channel value cut_time surface_time` for each reading, in order of depth. |
| `UNASSIGNED`, or `UNASSIGNED start end` | `surface_time channel value reason` for each reading that has no depth, in order of time. |
| `STATUS` | One line, with `hole` and `readings`, and then `bit`, `depth_time`, `strokes` and `strokes_time` once they're known. |

| Reason | Meaning |
|-|-|
| `awaiting_strokes`, `awaiting_depth` | That sensor's frames haven't got far enough yet. |
| `before_history` | The rock was cut before the depth or the stroke frames began. |
| `counter_reset` | The counter was reset while the cuttings were rising. |
| `stroke_gap` | The cut or the reading falls between stroke frames that are over `--max-gap` apart, and the pumps ran meanwhile. |
| `depth_gap` | The cut falls between depth frames that are over `--max-gap` apart, or such a gap may hide drilling that would make it `ambiguous`. |
| `off_bottom` | One lag earlier the bit was over 0.1 m off bottom, so nothing was being drilled. |
| `outside_table` | The lag table doesn't cover the depth. |
| `ambiguous` | Over 0.1 m was drilled with the pumps stopped, and it all surfaced at one count. |

### Slow sensors
A reading waits for a slow sensor for as long as it takes, and holds up nothing else. If the sensor comes back with its backlog, the reading is logged as usual. If it comes back without it, a silence of up to `--max-gap` is interpolated over, and a longer one is a gap.

## What's proved
These rely on the store's tables working as documented.
- Recording a frame changes the hole's depth only if the frame is saved and its bit is past the bottom. The hole is then exactly as deep as the bit.
- A frame that's recorded as saved or as a repeat is in the history. A second copy is never saved, and a repeated or refused frame changes nothing.
- No saved frame is ever changed or removed. That's also checked on every write.
- A frame with any one byte changed before its `*` fails the checksum.
- If a reading is given a depth, that's the hole's depth at a moment no later than the reading, when the bit was within 0.1 m of bottom and the lag table covered it. The count at that moment, plus the table's lag at that depth, is the count at the reading, to the nearest millisecond of drilling. Working out the count and the bit's position between two frames is only tested.

## What's only tested
- Against a slow model, on generated rigs: that every reading that can be logged is, that resets, gaps and stopped pumps never give a guessed depth, and that each reading is in just the right listings.
- That later frames never move a logged reading, and which reason an unassigned one gets.
- Parsing, the replies, split frames and other kinds of damage. A CRC-32 misses about one in four billion heavily damaged frames.
- On a simulated disk and network: that acknowledged frames survive crashes and power cuts, and that sensors can stream at once.
- test/rig.py streams a simulated well through the built server. A 30-day well at a frame a second from each sensor, or 7 million frames, took about 170 MB of memory, 160 MB of disk and 2 s to restart. Ten metres of its log took 0.1 s, and all of it 80 s.
