#!/usr/bin/env python3
"""Checks that two days of ambiguous readings in a pump stop don't slow the metre above."""
from support import server
from support.sensor import save_over_noisy_line

SECONDS = range(172_801)


def count(second):
    """The pumps stop for ten seconds of drilling, and again just as that rock surfaces."""
    return min(second, 30) if second <= 40 else min(second - 10, 50)


def main():
    server.write_lag_table([(0, 20), (2000, 20)])
    with server.running() as process:
        save_over_noisy_line([f"DEPTH {1000 * it} {100 + min(it, 100) / 10:.1f}" for it in SECONDS])
        save_over_noisy_line([f"STROKES {1000 * second} {count(second)}" for second in SECONDS])
        save_over_noisy_line([f"CUTTINGS {1000 * second} gas 1" for second in [25, *SECONDS[60:]]])
        assert server.listing("UNASSIGNED 172800000 172800000")[0][-1] == "ambiguous"

        rows, cost = server.costed_listing(process, "INTERVALS 100 101 1")
        assert [" ".join(row) for row in rows] == [
            "100.000 101.000 DRILLED 1.000 10000 360.000 open",
            "100.000 101.000 NUMBERS gas 1 1 1 1",
        ]
        assert cost < 1, f"one metre took {cost:.2f} s"


main()
