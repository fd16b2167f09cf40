#!/usr/bin/env python3
"""Checks that ten channels that are read together cost a listing little more than one."""
from support import server
from support.sensor import save_over_noisy_line

SECONDS = range(86_401)
QUERIES = ["LOG 0 6000", "UNASSIGNED", "INTERVALS 0 6000 6000"]


def read(channels):
    readings = [f"CUTTINGS {1000 * it} {name} 1" for it in SECONDS[::2] for name in channels]
    save_over_noisy_line(readings)


def main():
    server.write_lag_table([(0, 0), (6000, 12000)])
    with server.running() as process:
        save_over_noisy_line([f"DEPTH {1000 * it} {1000 + it / 200:.3f}" for it in SECONDS])
        save_over_noisy_line([f"STROKES {1000 * second} {2 * second}" for second in SECONDS])
        channels = [f"c{at}" for at in range(10)]
        read(channels[:1])
        one = [server.costed_listing(process, query) for query in QUERIES]
        read(channels[1:])
        ten = [server.costed_listing(process, query) for query in QUERIES]

        (short_log, _), (log, _) = one[0], ten[0]
        assert len(log) == 427_010
        assert log == [[depth, name, *rest] for depth, _, *rest in short_log for name in channels]
        for query, (_, least), (_, cost) in zip(QUERIES, one, ten):
            assert cost < 5 * least, f"{query} took {cost:.2f} s, and {least:.2f} s for one channel"


main()
