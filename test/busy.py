#!/usr/bin/env python3
"""Checks that long listings hold up nothing else. Work takes no time in a simulated test.

Every reading in rig.py's well has a depth, so UNASSIGNED works through them all with nothing to say.
"""
import itertools
import select
import socket
import struct
import time

import rig


def work_until_idle(server):
    """Waits until the server has nothing to do, and returns the CPU time that it used meanwhile."""
    began = latest = rig.cpu_seconds(server)
    for _ in range(200):
        time.sleep(0.2)
        earlier, latest = latest, rig.cpu_seconds(server)
        if latest == earlier:
            return latest - began
    raise AssertionError("the server is still busy")


def reset(client):
    client.setsockopt(socket.SOL_SOCKET, socket.SO_LINGER, struct.pack("ii", 1, 0))
    client.close()


def cost_of_a_listing(server):
    work_until_idle(server)
    began = rig.cpu_seconds(server)
    assert rig.listing("UNASSIGNED") == []
    return rig.cpu_seconds(server) - began


def work_stops_when_the_client_has_gone(server):
    whole = cost_of_a_listing(server)
    queries = [b"UNASSIGNED\n", b"LOG 0 100000\n", b"INTERVALS 0 100000 100000\n"]

    # A reset shows at once. A plain close shows at the second write, so two listings may be wasted.
    exits = [(reset, 0.5), (socket.socket.close, 5)]
    for query, count, (leave, most) in itertools.product(queries, [1, 2000], exits):
        client = rig.connect()
        client.sendall(b"STATUS\n" + query * count)
        assert client.recv(1000)
        leave(client)
        wasted = work_until_idle(server) / whole
        assert wasted < most, f"{wasted:.1f} listings wasted: {count} of {query}, {leave.__name__}"


def a_client_may_close_its_side_and_still_read():
    with rig.connect() as client:
        replies = client.makefile()
        client.sendall(b"STATUS\nUNASSIGNED\n")
        status = replies.readline()
        client.sendall(b"STATUS\n")
        client.shutdown(socket.SHUT_WR)
        assert replies.read() == "END 0\n" + status


def replies_are_not_held():
    with rig.connect() as client:
        client.sendall(rig.framed(f"DEPTH {rig.START_MS - 1} 0") + b"UNASSIGNED\n" * 2000)
        replies = client.makefile()
        assert replies.readline() == f"ERR late DEPTH {rig.START_MS - 1}\n"
        assert replies.readline() == "END 0\n"


def newcomers_do_not_wait_for_listings(query, at):
    geologists = [rig.connect() for _ in range(100)]
    for geologist in geologists:
        geologist.sendall(f"{query}\n".encode())

    rig.stream([f"CUTTINGS {at} gas 1"])
    assert rig.listing(f"UNASSIGNED {at} {at}") == [[str(at), "gas", "1", "before_history"]]
    finished, _, _ = select.select(geologists, [], [], 0)
    assert not finished, f"a sensor waited for {len(finished)} listings"
    for geologist in geologists:
        reset(geologist)


def a_trip_does_not_slow_the_intervals_above_it(server, whole):
    """Adds a long trip, whose readings have to be ruled out before an interval is called open."""
    status = dict(field.split("=") for field in rig.status().split()[1:])
    start, count, hole = int(status["depth_time"]), int(status["strokes"]), float(status["hole"])
    seconds = range(1, 60_000)
    bits = [hole + 0.1 if second == 1 else 500 for second in seconds]
    rig.stream([f"DEPTH {start + 1000 * second} {bit:.3f}" for second, bit in zip(seconds, bits)])
    rig.stream([f"STROKES {start + 1000 * second} {count + second}" for second in seconds])
    rig.stream([f"CUTTINGS {start + 1000 * second} gas 1" for second in seconds[3000:]])

    work_until_idle(server)
    began = rig.cpu_seconds(server)
    rows = rig.listing(f"INTERVALS {hole - 0.95:.3f} {hole + 0.05:.3f} 1")
    cost = (rig.cpu_seconds(server) - began) / whole
    assert rows[0][-1] == "open"
    assert cost < 0.5, f"one metre cost {cost:.1f} listings"


def main():
    rig.write_lag_table()
    server = rig.start_server()
    try:
        assert server.stdout.readline()
        for frames in rig.simulate(8 * 3600)[:3]:
            rig.stream(frames)

        rig.timed("half closed", a_client_may_close_its_side_and_still_read)
        rig.timed("work stops", lambda: work_stops_when_the_client_has_gone(server))
        rig.timed("replies are not held", replies_are_not_held)
        work_until_idle(server)
        whole = cost_of_a_listing(server)
        queries = [f"UNASSIGNED {rig.START_MS} {2 * rig.START_MS}", "INTERVALS 0 100000 100000"]
        for at, query in enumerate(queries):
            rig.timed("newcomers", lambda: newcomers_do_not_wait_for_listings(query, at))

        rig.timed("trip", lambda: a_trip_does_not_slow_the_intervals_above_it(server, whole))
    finally:
        server.kill()


main()
