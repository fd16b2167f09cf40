#!/usr/bin/env python3
"""Checks that long listings hold up nothing else. Work takes no time in a simulated test.

Every reading in the simulated well has a depth, so UNASSIGNED looks at them all and lists nothing.
"""
import itertools
import select
import socket
import struct
import time

from support import server, well
from support.sensor import framed, save_over_noisy_line


def work_until_idle(process):
    """Waits until the server has nothing to do, and returns the CPU time that it used meanwhile."""
    began = latest = server.cpu_seconds(process)
    for _ in range(200):
        time.sleep(0.2)
        earlier, latest = latest, server.cpu_seconds(process)
        if latest == earlier:
            return latest - began
    raise AssertionError("the server is still busy")


def reset(client):
    client.setsockopt(socket.SOL_SOCKET, socket.SO_LINGER, struct.pack("ii", 1, 0))
    client.close()


def cost_of_a_listing(process):
    work_until_idle(process)
    began = server.cpu_seconds(process)
    assert server.listing("UNASSIGNED") == []
    return server.cpu_seconds(process) - began


def work_stops_when_the_client_has_gone(process):
    whole = cost_of_a_listing(process)
    queries = [b"UNASSIGNED\n", b"LOG 0 100000\n", b"INTERVALS 0 100000 100000\n"]

    # A reset shows at once. A plain close shows at the second write, so two listings may be wasted.
    exits = [(reset, 0.5), (socket.socket.close, 5)]
    for query, count, (leave, most) in itertools.product(queries, [1, 2000], exits):
        client = server.connect()
        client.sendall(b"STATUS\n" + query * count)
        assert client.recv(1000)
        leave(client)
        wasted = work_until_idle(process) / whole
        assert wasted < most, f"{wasted:.1f} listings wasted: {count} of {query}, {leave.__name__}"


def a_client_may_close_its_side_and_still_read():
    with server.connect() as client:
        replies = client.makefile()
        client.sendall(b"STATUS\nUNASSIGNED\n")
        status = replies.readline()
        client.sendall(b"STATUS\n")
        client.shutdown(socket.SHUT_WR)
        assert replies.read() == "END 0\n" + status


def replies_are_not_held():
    with server.connect() as client:
        client.sendall(framed(f"DEPTH {well.START_MS - 1} 0") + b"UNASSIGNED\n" * 2000)
        replies = client.makefile()
        assert replies.readline() == f"ERR late DEPTH {well.START_MS - 1}\n"
        assert replies.readline() == "END 0\n"


def newcomers_do_not_wait_for_listings(query, at):
    geologists = [server.connect() for _ in range(100)]
    for geologist in geologists:
        geologist.sendall(f"{query}\n".encode())

    save_over_noisy_line([f"CUTTINGS {at} gas 1"])
    assert server.listing(f"UNASSIGNED {at} {at}") == [[str(at), "gas", "1", "before_history"]]
    finished, _, _ = select.select(geologists, [], [], 0)
    assert not finished, f"a sensor waited for {len(finished)} listings"
    for geologist in geologists:
        reset(geologist)


def a_trip_does_not_slow_the_intervals_above_it(process, whole):
    """Adds a long trip, whose readings have to be ruled out before an interval is called open."""
    status = dict(field.split("=") for field in server.status().split()[1:])
    start, count, hole = int(status["depth_time"]), int(status["strokes"]), float(status["hole"])
    seconds = range(1, 60_000)
    bits = [hole + 0.1 if second == 1 else 500 for second in seconds]
    save_over_noisy_line([f"DEPTH {start + 1000 * it} {bit:.3f}" for it, bit in zip(seconds, bits)])
    save_over_noisy_line([f"STROKES {start + 1000 * it} {count + it}" for it in seconds])
    save_over_noisy_line([f"CUTTINGS {start + 1000 * second} gas 1" for second in seconds[3000:]])

    work_until_idle(process)
    began = server.cpu_seconds(process)
    rows = server.listing(f"INTERVALS {hole - 0.95:.3f} {hole + 0.05:.3f} 1")
    cost = (server.cpu_seconds(process) - began) / whole
    assert rows[0][-1] == "open"
    assert cost < 0.5, f"one metre cost {cost:.1f} listings"


def main():
    server.write_lag_table(well.LAG_ROWS)
    with server.running(well.TOP_RATES) as process:
        for frames in well.simulate(8 * 3600)[:3]:
            save_over_noisy_line(frames)

        server.timed("half closed", a_client_may_close_its_side_and_still_read)
        server.timed("work stops", lambda: work_stops_when_the_client_has_gone(process))
        server.timed("replies are not held", replies_are_not_held)
        work_until_idle(process)
        whole = cost_of_a_listing(process)
        queries = [f"UNASSIGNED {well.START_MS} {2 * well.START_MS}", "INTERVALS 0 100000 100000"]
        for at, query in enumerate(queries):
            server.timed("newcomers", lambda: newcomers_do_not_wait_for_listings(query, at))

        server.timed("trip", lambda: a_trip_does_not_slow_the_intervals_above_it(process, whole))


main()
