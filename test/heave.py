#!/usr/bin/env python3
"""Drills two 12-hour shifts at 20 m an hour, with 0.15 m of heave each way.

The first has the default tolerance, and the server is restarted with a wider one for the second.
"""
import math

from support import server, well
from support.sensor import save_over_noisy_line

SHIFT = 12 * 3600
START_METRES = 1000


def drill(seconds):
    times = [well.START_MS + 1000 * second for second in seconds]
    bits = [START_METRES + it / 180 + 0.15 * math.sin(math.tau * it / 12) for it in seconds]
    save_over_noisy_line([f"DEPTH {time} {bit:.3f}" for time, bit in zip(times, bits)])
    save_over_noisy_line([f"STROKES {time} {second}" for time, second in zip(times, seconds)])
    save_over_noisy_line([f"CUTTINGS {time} gas 1" for time in times[::7]])


def listings(shift):
    """Returns a shift's log, unassigned readings and intervals, leaving out an hour at each end."""
    top = START_METRES + 240 * shift + 20
    start = well.START_MS + 1000 * (SHIFT * shift + 3600)
    depths, times = f"{top} {top + 200}", f"{start} {start + 36_000_000}"
    queries = [f"LOG {depths}", f"UNASSIGNED {times}", f"INTERVALS {depths} 20"]
    return [server.listing(query) for query in queries]


def main():
    server.write_lag_table(well.LAG_ROWS)
    with server.running():
        drill(range(SHIFT))
        first_shift = _, unassigned, intervals = listings(0)
        assert {row[3] for row in unassigned} == {"off_bottom"}
        assert [row[6] for row in intervals if row[2] == "DRILLED"] == ["done"] * 10

    with server.running(["--bottom-tolerance", "0.35"]):
        drill(range(SHIFT, 2 * SHIFT))
        _, unassigned, intervals = listings(1)
        assert unassigned == []
        assert [row[5] for row in intervals if row[2] == "DRILLED"] == ["20.000"] * 10
        assert listings(0) == first_shift


main()
