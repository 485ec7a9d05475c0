#!/usr/bin/env python3
"""Runs the built server, for what a simulation can't show: real sockets, the largest tables, long
streams and a shutdown in the middle of work."""
import json
import os
import random
import socket
import subprocess
from concurrent.futures import ThreadPoolExecutor

PORT = int(os.environ["PORT"])
MINIMUM = 5
rng = random.Random(1)


def table(height, width, count, region="Elk"):
    return {
        "region": region,
        "minimum": MINIMUM,
        "rows": [f"row {r}" for r in range(height)],
        "columns": [f"column {c}" for c in range(width)],
        "counts": [[count() for _ in range(width)] for _ in range(height)],
    }


def lines(tables):
    return "".join(json.dumps(each) + "\n" for each in tables).encode()


def send(data):
    """Sends all the data, and closes the sending side, without reading anything."""
    connection = socket.create_connection(("127.0.0.1", PORT), timeout=100)
    connection.sendall(data)
    connection.shutdown(socket.SHUT_WR)
    return connection


def frames(connection):
    with connection, connection.makefile("rb") as stream:
        return [json.loads(line) for line in stream]


def check(tables, replies):
    assert [frame["frame"] for frame in replies] == ["public", "internal"] * len(tables)
    for sent, public, internal in zip(tables, replies[::2], replies[1::2]):
        assert public["region"] == internal["region"] == sent["region"]
        truth = [row + [sum(row)] for row in sent["counts"]]
        truth.append([sum(column) for column in zip(*truth)])
        cells = public["cells"]
        assert [len(row) for row in cells] == [len(row) for row in truth]
        for row, true_row in zip(cells, truth):
            for cell, count in zip(row, true_row):
                assert cell is None or (cell == count and not 0 < count < MINIMUM)
        assert all(line.count(None) != 1 for line in cells + list(zip(*cells)))
        assert len(internal["blanks"]) == sum(row.count(None) for row in cells)


def round_trip(tables):
    check(tables, frames(send(lines(tables))))


def small_table(region="Elk"):
    return table(6, 5, lambda: rng.randrange(40), region)


def slowest_table():
    return table(1000, 50, lambda: 1)


def test_largest_tables():
    largest = table(50, 1000, lambda: rng.choice([3] + [10**9] * 49))
    largest["values"] = [[10**9] * 1000] * 50
    largest["rows"] = ["r" * 500] * 50
    largest["columns"] = ["c" * 500] * 1000
    round_trip([largest])


def test_over_the_limits():
    [refusal] = frames(send(lines([table(1000, 51, lambda: 7)])))
    assert "at most 50000 counts" in refusal["message"]
    [refusal] = frames(send(b" " * ((4 << 20) + 1) + b"\n"))
    assert "at most 4194304 bytes" in refusal["message"]

    # This is the line that takes the most memory to read.
    [refusal] = frames(send(b'{"counts":[' + b"[1]," * 1_048_000 + b"[]]}\n"))
    assert refusal["frame"] == "error"


def test_long_stream_sent_before_any_reading():
    tables = [small_table(f"{i:0500}") for i in range(20_000)]
    round_trip(tables)


def test_last_line_without_an_ending():
    tables = [small_table(), small_table()]
    check(tables, frames(send(lines(tables)[:-1])))
    *replies, refusal = frames(send(lines(tables)[:-3]))
    check(tables[:1], replies)
    assert refusal["frame"] == "error"


def test_many_analysts():
    streams = [[small_table(f"{i}-{j}") for j in range(20)] for i in range(50)]
    with ThreadPoolExecutor(len(streams)) as pool:
        list(pool.map(round_trip, streams))


def test_slow_table_holds_nobody_up_and_outlasts_a_shutdown(server):
    slow = [slowest_table()]
    connection = send(lines(slow))
    for _ in range(20):
        round_trip([small_table()])

    connection.setblocking(False)
    try:
        connection.recv(1)
        raise AssertionError("the small tables waited for the slow one")
    except BlockingIOError:
        connection.settimeout(100)

    server.terminate()
    check(slow, frames(connection))
    assert server.wait(30) == 0


def main():
    command = [os.environ["PROGRAM"], "--listen", f"127.0.0.1:{PORT}"]
    server = subprocess.Popen(command, stdout=subprocess.PIPE)
    try:
        assert server.stdout.readline().startswith(b"listening on")
        test_largest_tables()
        test_over_the_limits()
        test_long_stream_sent_before_any_reading()
        test_last_line_without_an_ending()
        test_many_analysts()
        test_slow_table_holds_nobody_up_and_outlasts_a_shutdown(server)
    finally:
        server.kill()
        server.wait()


main()
