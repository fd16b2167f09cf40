"""Plays a sensor on a bad line."""
import concurrent.futures
import itertools
import random
import socket
import zlib

from . import server


def framed(body):
    return f"{body}*{zlib.crc32(body.encode()):08x}\n".encode()


def save_over_noisy_line(bodies):
    """Sends frames with splits, repeats and damage, resends when told to, and checks each reply."""
    rng = random.Random(bodies[0])
    saved = 0
    while saved < len(bodies):
        wire, expected, saved = plan_connection(bodies, saved, rng)
        with server.connect() as connection, concurrent.futures.ThreadPoolExecutor() as pool:
            pool.submit(write_in_pieces, connection, wire, rng)
            for reply, line in itertools.zip_longest(connection.makefile(), expected):
                assert reply == line, (reply, line)


def plan_connection(bodies, start, rng):
    """Returns what to send, with repeats and damage, its replies, and the first unsaved frame."""
    wire, expected = bytearray(), []
    for at in range(start, len(bodies)):
        frame = framed(bodies[at])
        label = bodies[at].rsplit(" ", 1)[0]
        if at > start and rng.random() < 0.002:
            damaged = bytearray(frame)
            damaged[rng.randrange(len(bodies[at]))] ^= 1
            wire += damaged
            expected.append("ERR garbled\n")
            behind = bodies[at + 1:at + 200]
            if behind:
                expected.append(f"ERR resend {behind[0].rsplit(' ', 1)[0]}\n")
            return wire + b"".join(map(framed, behind)), expected, at
        wire += frame
        expected.append(f"OK {label}\n")
        if rng.random() < 0.01:
            wire += frame
            expected.append(f"DUP {label}\n")
    return wire, expected, len(bodies)


def write_in_pieces(connection, wire, rng):
    at = 0
    while at < len(wire):
        size = rng.randint(1, 5000)
        connection.sendall(wire[at:at + size])
        at += size
    connection.shutdown(socket.SHUT_WR)
