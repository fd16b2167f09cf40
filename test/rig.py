#!/usr/bin/env python3
"""Streams a simulated well through the built server, over noisy connections, and checks its log.

Set HOURS for a longer well.
"""
import collections
import concurrent.futures
import os
import signal
import subprocess

from support import sensor, server, well
from support.server import listing, timed

SECONDS = int(os.environ.get("HOURS", "24")) * 3600


def check_intervals(log, hole, step):
    """Groups the log by hand, and compares it with the server's intervals of `step` metres.

    Returns their millimetres and milliseconds of drilling.
    """
    query = f"INTERVALS 0 {hole // 1000 + 1} {step}"
    rows = timed(query, lambda: listing(query))
    origins, first_surfaced = collections.defaultdict(list), {}
    for depth, _, origin, cut, surfaced in log:
        if int(surfaced) - first_surfaced.setdefault(cut, int(surfaced)) <= 10_000:
            origins[int(float(depth)) // step * step].append(int(origin))

    numbers = [row for row in rows if row[2] == "NUMBERS"]
    assert [(float(row[0]), int(row[4]), int(row[5]), int(row[7])) for row in numbers] == [
        (top, len(values), min(values), max(values)) for top, values in origins.items()
    ]

    drilled = [row for row in rows if row[2] == "DRILLED"]
    assert all((row[6] == "done") == (float(row[1]) <= float(log[-1][0])) for row in drilled)
    return sum(round(float(row[3]) * 1000) for row in drilled), sum(int(row[4]) for row in drilled)


def main():
    server.write_lag_table(well.LAG_ROWS)
    assert subprocess.run(server.command(well.TOP_RATES, "missing.csv"), timeout=60).returncode == 2

    depths, strokes, readings, hole = well.simulate(SECONDS)
    with server.running(well.TOP_RATES), concurrent.futures.ThreadPoolExecutor() as pool:
        streams = [depths, strokes, readings]
        timed("frames", lambda: list(pool.map(sensor.save_over_noisy_line, streams)))

    with server.running(well.TOP_RATES) as process:
        status = server.status()
        assert status.startswith(f"STATUS hole={hole / 1000:.3f} readings={len(readings)} ")

        log = timed("whole log", lambda: listing("LOG 0 100000"))
        assert len(log) == len(readings)
        for depth, _, origin, _, _ in log:
            # The simulation moves a second at a time, and a second drills 6 mm at most.
            assert abs(round(float(depth) * 1000) - int(origin)) <= 6, (depth, origin)

        part = timed("ten metres", lambda: listing("LOG 1100 1110"))
        assert part and part == [row for row in log if 1100 <= float(row[0]) <= 1110]
        assert timed("unassigned", lambda: listing("UNASSIGNED")) == []

        totals = [check_intervals(log, hole, step) for step in [1, 7, 100_000]]
        assert totals[0] == totals[1] == totals[2]
        assert totals[0][0] == hole - round(float(depths[0].split()[2]) * 1000)

        process.send_signal(signal.SIGTERM)
        assert process.wait(30) == 0


main()
