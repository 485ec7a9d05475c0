#!/usr/bin/env python3
"""Runs the built server, for what a simulation can't show: real sockets, the largest tables, long
streams, a full server and a shutdown in the middle of work."""
import json
import socket
import time
from concurrent.futures import ThreadPoolExecutor

from harness import (
    check, connect, frames, lines, rng, round_trip, running_server, send, small_table, table,
    time_answer,
)

FULL = {"frame": "error", "message": "the server is full, so try again later"}
TOO_LONG = {"frame": "error", "message": "a line can have at most 4194304 bytes"}
FEW_FILES = 128  # The server takes only as many connections as its limit on files allows.


def slowest_table():
    return table(1000, 50, lambda: 1)


def ask(connection):
    """Sends a table on a connection that stays open. Returns false if the server was full."""
    sent = small_table()
    connection.sendall(lines([sent]))
    with connection.makefile("rb") as stream:
        first = json.loads(stream.readline())
        if first == FULL:
            assert stream.read() == b""
            return False
        check([sent], [first, json.loads(stream.readline())])
        return True


def leave(connection):
    connection.shutdown(socket.SHUT_WR)
    assert frames(connection) == []


def test_largest_tables():
    largest = table(50, 1000, lambda: rng.choice([3] + [10**9] * 49))
    largest["values"] = [[10**9] * 1000] * 50
    largest["rows"] = ["r" * 500] * 50
    largest["columns"] = ["c" * 500] * 1000
    round_trip([largest, {**largest, "percent_of": "row"}, {**largest, "percent_of": "column"}])


def test_large_tables_that_are_mostly_zeros():
    """Their blanks make long cycles, and many of their totals are small."""
    for height, width, zeros in [(223, 223, 400), (223, 223, 100), (1000, 50, 60), (50, 1000, 60)]:
        counts = [0] * zeros + [1, 1, 3, 9]
        round_trip([table(height, width, lambda: rng.choice(counts))])


def test_percentages():
    """Many of these totals are blank or 0, and many of the percentages end in a half."""
    counts = [0, 0, 0, 0, 1, 3, 5, 11, 23, 57]
    for percent_of in ["row", "column"]:
        shapes = [(rng.randint(1, 5), rng.randint(1, 5)) for _ in range(1000)]
        tables = [table(*shape, lambda: rng.choice(counts)) for shape in shapes]
        round_trip([{**each, "percent_of": percent_of} for each in tables])


def test_over_the_limits():
    [refusal] = frames(send(lines([table(1000, 51, lambda: 7)])))
    assert "at most 50000 counts" in refusal["message"]
    [refusal] = frames(send(b" " * ((4 << 20) + 1) + b"\n"))
    assert "at most 4194304 bytes" in refusal["message"]

    # This is the line that takes the most memory to read.
    [refusal] = frames(send(b'{"counts":[' + b"[1]," * 1_048_000 + b"[]]}\n"))
    assert refusal["frame"] == "error"

    # Quoting a refused label takes a second reading of the whole line.
    [refusal] = frames(send(b'{"rows":["a","Totaux"],"counts":[' + b"1," * 2_097_000 + b"1]}\n"))
    assert '"rows[1]"' in refusal["message"] and '"Totaux"' in refusal["message"]


def test_long_stream_sent_before_any_reading():
    tables = [small_table(f"{i:0500}") for i in range(41_000)]
    assert 31 << 20 < len(lines(tables)) <= 32 << 20
    round_trip(tables)


def test_last_line_without_an_ending():
    tables = [small_table(), small_table()]
    check(tables, frames(send(lines(tables)[:-1])))
    *replies, refusal = frames(send(lines(tables)[:-3]))
    check(tables[:1], replies)
    assert refusal["frame"] == "error"


def test_last_line_that_is_one_byte_too_long():
    line = lines([small_table()])[:-1].ljust(4 << 20) + b"x"
    assert frames(send(line)) == [TOO_LONG]


def test_many_analysts():
    streams = [[small_table(f"{i}-{j}") for j in range(20)] for i in range(50)]
    with ThreadPoolExecutor(len(streams)) as pool:
        list(pool.map(round_trip, streams))


def test_slow_table_holds_nobody_up_and_outlasts_a_shutdown(server):
    slow = [slowest_table(), small_table(), small_table()]
    connection = send(lines(slow))
    for _ in range(20):
        round_trip([small_table()])

    connection.setblocking(False)
    try:
        connection.recv(1)
        raise AssertionError("the small tables waited for the slow one")
    except BlockingIOError:
        connection.settimeout(100)

    server.terminate()
    check(slow, frames(connection))
    assert server.wait(30) == 0


def test_many_slow_tables_hold_nobody_up():
    """They all come from one address, as they would through an office's gateway."""
    slow = lines([slowest_table()])
    crowd = [send(slow) for _ in range(100)]

    # Analysts arrive while the crowd's work is starting, and once it's under way. Taking turns with
    # it costs under half a second, and waiting behind it from 5 seconds to a minute.
    sizes = [(6, 5), (30, 30), (100, 50)] * 20
    tables = [table(height, width, lambda: rng.randrange(100)) for height, width in sizes]
    with ThreadPoolExecutor(len(tables)) as pool:
        waits = [
            pool.submit(time_answer, round_trip, [sent], delay=i * i / 1000)
            for i, sent in enumerate(tables)
        ]
        assert max(wait.result() for wait in waits) < 4, "an ordinary table waited for the slow ones"

    for connection in crowd:
        connection.close()


def test_full_server():
    analysts = []
    while ask(connection := connect()):
        analysts.append(connection)
        assert len(analysts) < FEW_FILES
    assert len(analysts) > 1

    # A newcomer gets the frame even while it's sending a lot.
    assert frames(send(lines([small_table()] * 5000))) == [FULL]

    # A place that's given up goes to the next client, who loses it by sending nothing for 5 seconds.
    leave(analysts.pop())
    silent = connect()
    time.sleep(6)
    analysts.append(connect())
    assert ask(analysts[-1])
    assert frames(silent) == [FULL]

    # Those who have sent a table keep their places, though they've been silent for as long.
    assert not ask(connect())
    assert all(ask(connection) for connection in analysts)


with running_server() as server:
    test_largest_tables()
    test_large_tables_that_are_mostly_zeros()
    test_percentages()
    test_over_the_limits()
    test_long_stream_sent_before_any_reading()
    test_last_line_without_an_ending()
    test_last_line_that_is_one_byte_too_long()
    test_many_analysts()
    test_slow_table_holds_nobody_up_and_outlasts_a_shutdown(server)

with running_server():
    test_many_slow_tables_hold_nobody_up()

with running_server(max_files=FEW_FILES):
    test_full_server()
