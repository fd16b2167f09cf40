#!/usr/bin/env python3
"""Streams a simulated well through the built server, over noisy connections, and checks its log.

The simulation runs forward, carrying each second's rock up the hole, and a reading's value is the
depth that its rock really came from. Set HOURS for a longer well.
"""
import collections
import concurrent.futures
import itertools
import os
import random
import signal
import socket
import subprocess
import time
import zlib

PORT = int(os.environ["PORT"])
SECONDS = int(os.environ.get("HOURS", "24")) * 3600
START_MS = 1_700_000_000_000
START_MM = 1_000_000
TOP_RATES = ["--max-pump-rate", "120", "--max-drill-rate", "22"]  # of the simulated rig


def lag(depth_mm):
    return 2 * depth_mm / 1000


def simulate(seconds=SECONDS):
    """Returns the three sensors' frames, and the hole's final depth."""
    depths, strokes, readings = [], [], []
    rising = collections.deque()
    hole = bit = START_MM
    count = 0
    for second in range(seconds):
        now = START_MS + 1000 * second
        into_day = second % 86_400
        is_tripping = 72_000 <= into_day < 79_200
        if is_tripping:
            bit = hole * abs(into_day - 75_599) // 3600
        elif second % 3600 < 3300:  # The rest of each hour is for adding pipe, with the pumps off.
            count += 1 if second % 7200 < 3600 else 2
            bit = hole = hole + 2 + second // 600 % 5
            rising.append((count + lag(hole), hole))

        depths.append(f"DEPTH {now} {bit / 1000:.3f}")
        strokes.append(f"STROKES {now} {count}")
        surfaced = None
        while rising and rising[0][0] <= count:
            _, surfaced = rising.popleft()
        if surfaced is not None:
            readings.append(f"CUTTINGS {now} origin {surfaced}")
    return depths, strokes, readings, hole


def framed(body):
    return f"{body}*{zlib.crc32(body.encode()):08x}\n".encode()


def stream(bodies):
    """Sends frames over a noisy line, and reconnects whenever it's told to resend."""
    rng = random.Random(bodies[0])
    saved = 0
    while saved < len(bodies):
        wire, expected, saved = plan_connection(bodies, saved, rng)
        with connect() as connection, concurrent.futures.ThreadPoolExecutor() as pool:
            pool.submit(write_in_pieces, connection, wire, rng)
            for reply, line in itertools.zip_longest(connection.makefile(), expected):
                assert reply == line, (reply, line)


def plan_connection(bodies, start, rng):
    """Returns what to send, with repeats and damage, its replies, and the first unsaved frame."""
    wire, expected = bytearray(), []
    for at in range(start, len(bodies)):
        frame = framed(bodies[at])
        label = bodies[at].rsplit(" ", 1)[0]
        if at > start and rng.random() < 0.002:
            damaged = bytearray(frame)
            damaged[rng.randrange(len(bodies[at]))] ^= 1
            wire += damaged
            expected.append("ERR garbled\n")
            behind = bodies[at + 1:at + 200]
            if behind:
                expected.append(f"ERR resend {behind[0].rsplit(' ', 1)[0]}\n")
            return wire + b"".join(map(framed, behind)), expected, at
        wire += frame
        expected.append(f"OK {label}\n")
        if rng.random() < 0.01:
            wire += frame
            expected.append(f"DUP {label}\n")
    return wire, expected, len(bodies)


def write_in_pieces(connection, wire, rng):
    at = 0
    while at < len(wire):
        size = rng.randint(1, 5000)
        connection.sendall(wire[at:at + size])
        at += size
    connection.shutdown(socket.SHUT_WR)


def connect():
    return socket.create_connection(("127.0.0.1", PORT), timeout=120)


def listing(query):
    with connect() as connection:
        connection.sendall(f"{query}\n".encode())
        rows = []
        for line in connection.makefile():
            if line == f"END {len(rows)}\n":
                return rows
            rows.append(line.split())
    raise AssertionError("the listing was cut off")


def status():
    with connect() as connection:
        connection.sendall(b"STATUS\n")
        return connection.makefile().readline()


def start_server(lag_file="lag.csv", settings=TOP_RATES):
    flags = ["--listen", f"127.0.0.1:{PORT}", "--data", "well", "--lag", lag_file]
    return subprocess.Popen([os.environ["PROGRAM"], *flags, *settings], stdout=subprocess.PIPE)


def cpu_seconds(server):
    with open(f"/proc/{server.pid}/stat") as stat:
        return sum(map(int, stat.read().split()[13:15])) / 100


def costed_listing(server, query):
    """Returns a listing's rows, and the CPU time that the server spent on it."""
    began = cpu_seconds(server)
    rows = timed(query, lambda: listing(query))
    return rows, cpu_seconds(server) - began


def timed(name, work):
    began = time.monotonic()
    result = work()
    print(f"{name}: {time.monotonic() - began:.2f} s", flush=True)
    return result


def check_intervals(log, hole, step):
    """Groups the log by hand, and compares it with the server's intervals of `step` metres.

    Returns their millimetres and milliseconds of drilling.
    """
    query = f"INTERVALS 0 {hole // 1000 + 1} {step}"
    rows = timed(query, lambda: listing(query))
    origins, first_surfaced = collections.defaultdict(list), {}
    for depth, _, origin, cut, surfaced in log:
        if int(surfaced) - first_surfaced.setdefault(cut, int(surfaced)) <= 10_000:
            origins[int(float(depth)) // step * step].append(int(origin))

    numbers = [row for row in rows if row[2] == "NUMBERS"]
    assert [(float(row[0]), int(row[4]), int(row[5]), int(row[7])) for row in numbers] == [
        (top, len(values), min(values), max(values)) for top, values in origins.items()
    ]

    drilled = [row for row in rows if row[2] == "DRILLED"]
    assert all((row[6] == "done") == (float(row[1]) <= float(log[-1][0])) for row in drilled)
    return sum(round(float(row[3]) * 1000) for row in drilled), sum(int(row[4]) for row in drilled)


def write_lag_table():
    with open("lag.csv", "w") as table:
        table.write("depth,strokes\n0,0\n100000,200000\n")


def main():
    write_lag_table()
    assert start_server("missing.csv").wait(60) == 2

    depths, strokes, readings, hole = simulate()
    server = start_server()
    try:
        assert server.stdout.readline()
        with concurrent.futures.ThreadPoolExecutor() as pool:
            timed("frames", lambda: list(pool.map(stream, [depths, strokes, readings])))

        server.kill()
        server.wait()
        server = start_server()
        assert timed("restart", server.stdout.readline)
        assert status().startswith(f"STATUS hole={hole / 1000:.3f} readings={len(readings)} ")

        log = timed("whole log", lambda: listing("LOG 0 100000"))
        assert len(log) == len(readings)
        for depth, _, origin, _, _ in log:
            # The simulation moves a second at a time, and a second drills 6 mm at most.
            assert abs(round(float(depth) * 1000) - int(origin)) <= 6, (depth, origin)

        part = timed("ten metres", lambda: listing("LOG 1100 1110"))
        assert part and part == [row for row in log if 1100 <= float(row[0]) <= 1110]
        assert timed("unassigned", lambda: listing("UNASSIGNED")) == []

        totals = [check_intervals(log, hole, step) for step in [1, 7, 100_000]]
        assert totals[0] == totals[1] == totals[2]
        assert totals[0][0] == hole - round(float(depths[0].split()[2]) * 1000)

        server.send_signal(signal.SIGTERM)
        assert server.wait(30) == 0
    finally:
        server.kill()


if __name__ == "__main__":
    main()
