#!/usr/bin/env python3
"""Checks that long listings hold up nothing else. Work takes no time in a simulated test.

Every reading in rig.py's well has a depth, so UNASSIGNED works through them all with nothing to say.
"""
import rig


def replies_are_not_held():
    with rig.connect() as client:
        client.sendall(rig.framed(f"DEPTH {rig.START_MS - 1} 0") + b"UNASSIGNED\n" * 2000)
        replies = client.makefile()
        assert replies.readline() == f"ERR late DEPTH {rig.START_MS - 1}\n"
        assert replies.readline() == "END 0\n"


def main():
    rig.write_lag_table()
    server = rig.start_server()
    try:
        assert server.stdout.readline()
        for frames in rig.simulate()[:3]:
            rig.stream(frames)

        rig.timed("replies are not held", replies_are_not_held)
    finally:
        server.kill()


main()
