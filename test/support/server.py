"""Runs the built server, asks it for listings, and measures them."""
import contextlib
import os
import socket
import subprocess
import time

PORT = int(os.environ["PORT"])


def write_lag_table(rows):
    with open("lag.csv", "w") as table:
        table.write("depth,strokes\n" + "".join(f"{depth},{strokes}\n" for depth, strokes in rows))


def command(flags, lag_file="lag.csv"):
    usual = ["--listen", f"127.0.0.1:{PORT}", "--data", "well", "--lag", lag_file]
    return [os.environ["PROGRAM"], *usual, *flags]


@contextlib.contextmanager
def running(flags=()):
    """Gives the server's process once it's listening, and kills it afterwards, as in a crash."""
    with subprocess.Popen(command(flags), stdout=subprocess.PIPE) as process:
        try:
            assert timed("start", process.stdout.readline)
            yield process
        finally:
            process.kill()


def connect():
    return socket.create_connection(("127.0.0.1", PORT), timeout=120)


def listing(query):
    with connect() as connection:
        connection.sendall(f"{query}\n".encode())
        rows = []
        for line in connection.makefile():
            if line == f"END {len(rows)}\n":
                return rows
            rows.append(line.split())
    raise AssertionError("the listing was cut off")


def status():
    with connect() as connection:
        connection.sendall(b"STATUS\n")
        return connection.makefile().readline()


def cpu_seconds(process):
    with open(f"/proc/{process.pid}/stat") as stat:
        return sum(map(int, stat.read().split()[13:15])) / 100


def costed_listing(process, query):
    """Returns a listing's rows, and the CPU time that the server spent on it."""
    began = cpu_seconds(process)
    rows = timed(query, lambda: listing(query))
    return rows, cpu_seconds(process) - began


def timed(name, work):
    began = time.monotonic()
    result = work()
    print(f"{name}: {time.monotonic() - began:.2f} s", flush=True)
    return result
