#!/usr/bin/env python3
"""Checks that ten channels that are read together cost a listing little more than one."""
import rig

SECONDS = range(86_401)
QUERIES = ["LOG 0 6000", "UNASSIGNED", "INTERVALS 0 6000 6000"]


def read(channels):
    rig.stream([f"CUTTINGS {1000 * it} {name} 1" for it in SECONDS[::2] for name in channels])


def main():
    with open("lag.csv", "w") as table:
        table.write("depth,strokes\n0,0\n6000,12000\n")

    server = rig.start_server(settings=[])
    try:
        assert server.stdout.readline()
        rig.stream([f"DEPTH {1000 * second} {1000 + second / 200:.3f}" for second in SECONDS])
        rig.stream([f"STROKES {1000 * second} {2 * second}" for second in SECONDS])
        channels = [f"c{at}" for at in range(10)]
        read(channels[:1])
        one = [rig.costed_listing(server, query) for query in QUERIES]
        read(channels[1:])
        ten = [rig.costed_listing(server, query) for query in QUERIES]

        (short_log, _), (log, _) = one[0], ten[0]
        assert len(log) == 427_010
        assert log == [[depth, name, *rest] for depth, _, *rest in short_log for name in channels]
        for query, (_, least), (_, cost) in zip(QUERIES, one, ten):
            assert cost < 5 * least, f"{query} took {cost:.2f} s, and {least:.2f} s for one channel"
    finally:
        server.kill()


main()
