"""What the scripts share: starting the built server, sending it tables and checking its answers."""
import json
import os
import random
import resource
import socket
import subprocess
import time
from contextlib import contextmanager
from decimal import ROUND_HALF_UP, Decimal

PORT = int(os.environ["PORT"])
rng = random.Random(1)


@contextmanager
def running_server(max_files=None):
    def limit_files():
        if max_files:
            resource.setrlimit(resource.RLIMIT_NOFILE, (max_files, max_files))

    command = [os.environ["PROGRAM"], "--listen", f"127.0.0.1:{PORT}"]
    server = subprocess.Popen(command, stdout=subprocess.PIPE, preexec_fn=limit_files)
    try:
        assert server.stdout.readline().startswith(b"listening on")
        yield server
    finally:
        server.kill()
        server.wait()


def table(height, width, count, region="Elk", minimum=5):
    return {
        "region": region,
        "minimum": minimum,
        "rows": [f"row {r}" for r in range(height)],
        "columns": [f"column {c}" for c in range(width)],
        "counts": [[count() for _ in range(width)] for _ in range(height)],
    }


def lines(tables):
    return "".join(json.dumps(each) + "\n" for each in tables).encode()


def connect():
    return socket.create_connection(("127.0.0.1", PORT), timeout=100)


def send(data):
    """Sends all the data, and closes the sending side, without reading anything."""
    connection = connect()
    connection.sendall(data)
    connection.shutdown(socket.SHUT_WR)
    return connection


def frames(connection):
    with connection, connection.makefile("rb") as stream:
        return [json.loads(line) for line in stream]


def true_percents(truth, cells, percent_of):
    def percent(r, c):
        total_r, total_c = (r, -1) if percent_of == "row" else (-1, c)
        count, total = truth[r][c], truth[total_r][total_c]
        gives_total_away = count > 0 and cells[total_r][total_c] is None
        if cells[r][c] is None or total == 0 or gives_total_away:
            return None
        return float((Decimal(100 * count) / total).quantize(Decimal("0.1"), ROUND_HALF_UP))

    return [[percent(r, c) for c in range(len(row))] for r, row in enumerate(truth)]


def check(tables, replies):
    kinds = [frame["frame"] for frame in replies]
    assert kinds == ["public", "internal"] * len(tables), f"{len(kinds)} frames, ending {replies[-1:]}"
    for sent, public, internal in zip(tables, replies[::2], replies[1::2]):
        assert public["region"] == internal["region"] == sent["region"]
        minimum = sent["minimum"]
        truth = [row + [sum(row)] for row in sent["counts"]]
        truth.append([sum(column) for column in zip(*truth)])
        cells = public["cells"]
        assert [len(row) for row in cells] == [len(row) for row in truth]
        for row, true_row in zip(cells, truth):
            for cell, count in zip(row, true_row):
                assert count > 0 if cell is None else cell == count and not 0 < count < minimum
        assert all(line.count(None) != 1 for line in cells + list(zip(*cells)))
        for *line, total in cells + list(zip(*cells)):
            if total is not None and None in line:
                assert total - sum(filter(None, line)) >= minimum + line.count(None) - 1
        reasons = [(blank["row"], blank["column"], blank["reason"]) for blank in internal["blanks"]]
        assert sorted(reasons) == [
            (r, c, "small" if truth[r][c] < minimum else "protective")
            for r, row in enumerate(cells)
            for c, cell in enumerate(row)
            if cell is None
        ]
        if sent.get("percent_of"):
            assert public["percents"] == true_percents(truth, cells, sent["percent_of"])
        else:
            assert "percents" not in public


def round_trip(tables):
    check(tables, frames(send(lines(tables))))


def small_table(region="Elk"):
    return table(6, 5, lambda: rng.randrange(40), region)


def time_answer(ask, sent, delay=0):
    """Waits for `delay` seconds, and then returns how many `ask(sent)` takes."""
    time.sleep(delay)
    start = time.monotonic()
    ask(sent)
    return time.monotonic() - start
