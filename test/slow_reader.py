#!/usr/bin/env python3
"""Checks that a sensor on a slow link gets every reply up to ERR resend, while it goes on sending.

A real socket that's closed too soon is reset by the next frame, and drops what it hasn't delivered.
"""
import concurrent.futures
import socket
import time

from support import server, well
from support.sensor import framed


def read_slowly(send_every):
    """Takes 14 s over its replies, and sends a frame after every `send_every` reads."""
    labels = [f"CUTTINGS {at} gas{send_every}" for at in range(1500)]
    readings = b"".join(framed(f"{label} 1") for label in labels)
    frame = framed("STROKES 1 1")
    with socket.socket() as sensor:
        sensor.setsockopt(socket.SOL_SOCKET, socket.SO_RCVBUF, 2048)
        sensor.settimeout(120)
        sensor.connect(("127.0.0.1", server.PORT))
        sensor.sendall(readings + b"noise\n" + frame * 100)
        if not send_every:
            sensor.shutdown(socket.SHUT_WR)

        pieces = []
        while piece := sensor.recv(256):
            pieces.append(piece)
            time.sleep(0.1)
            if send_every and len(pieces) % send_every == 0:
                sensor.sendall(frame)

    expected = [f"OK {label}" for label in labels] + ["ERR garbled", "ERR resend STROKES 1"]
    assert b"".join(pieces).decode().splitlines() == expected


def never_read():
    """A sensor that ignores its replies is still cut off, so that it can tell something's wrong."""
    with server.connect() as sensor:
        sensor.sendall(b"STATUS\nnoise\n")
        try:
            for _ in range(1200):
                sensor.sendall(framed("STROKES 1 1"))
                time.sleep(0.1)
        except ConnectionError:
            return
    raise AssertionError("the connection is still open")


def main():
    server.write_lag_table(well.LAG_ROWS)
    with server.running(well.TOP_RATES):
        with concurrent.futures.ThreadPoolExecutor(4) as pool:
            readers = [pool.submit(read_slowly, send_every) for send_every in [0, 1, 30]]
            for sensor in readers + [pool.submit(never_read)]:
                sensor.result()
        assert server.status() == "STATUS hole=0.000 readings=4500\n"


main()
