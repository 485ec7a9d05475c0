#!/usr/bin/env python3
"""Sends the built server the largest sets, and checks that they don't hold up ordinary tables."""
import time
from concurrent.futures import ThreadPoolExecutor

from harness import (
    check, frames, lines, rng, round_trip, running_server, send, small_table, table, time_answer,
)


def table_set(parts, height, width, count, minimum=5):
    sent = table(height, width, count, "County", minimum)
    del sent["counts"]
    sent["parts"] = [
        {"region": f"Town {i}", "counts": table(height, width, count)["counts"]}
        for i in range(parts)
    ]
    return sent


def check_set(sent, replies):
    """Checks each table as if it had come alone, and then the lines that run through them all."""
    counts = [part["counts"] for part in sent["parts"]]
    whole = [[sum(cell) for cell in zip(*rows)] for rows in zip(*counts)]
    tables = sent["parts"] + [{"region": sent["region"], "counts": whole}]
    shared = {"minimum": sent["minimum"], "percent_of": sent.get("percent_of")}
    check([{**each, **shared} for each in tables], replies)
    for rows in zip(*(public["cells"] for public in replies[::2])):
        for *line, total in zip(*rows):
            assert line.count(None) + (total is None) != 1
            if total is not None and None in line:
                assert total - sum(filter(None, line)) >= sent["minimum"] + line.count(None) - 1


def answer(sent):
    start = time.monotonic()
    replies = frames(send(lines([sent])))
    assert time.monotonic() - start < 60, "a set took a minute, and should take seconds"
    check_set(sent, replies)
    return replies


def slowest_set():
    return table_set(1000, 10, 5, lambda: rng.choice([0, 0, 0, 1, 2, 7, 30]))


def test_largest_sets():
    mostly_zeros = [0] * 30 + [1, 1, 3, 9]
    for shape in [(2, 1000, 25), (1000, 10, 5)]:
        answer(table_set(*shape, lambda: 1))
        answer(table_set(*shape, lambda: rng.choice(mostly_zeros)))

    # These have the most totals, the most tight lines and the largest figures.
    answer(table_set(1000, 1, 50, lambda: rng.choice([1] * 20 + [2])))
    answer(table_set(2, 1000, 25, lambda: 2, minimum=4))
    answer(table_set(37, 37, 36, lambda: rng.choice([3] + [10**9] * 49)))

    [refusal] = frames(send(lines([table_set(3, 1000, 17, lambda: 1)])))
    assert "at most 50000 counts" in refusal["message"]


def test_longest_faulty_parts():
    """Naming a part takes a second reading, however many fields or levels it has."""
    for fields in [
        b'"counts":[' + b"[1]," * 1_048_000 + b'[]],"counts":1',
        b'"x":1,' * 699_000 + b'"x":1',
        b'"percent_of":1,' * 279_000 + b'"x":1',
        b'"x":' + b"[" * 2_097_000 + b"]" * 2_097_000,
    ]:
        line = b'{"parts":[{"region":"Elko","counts":[]},{' + fields + b',"region":"Fernie"}]}\n'
        [refusal] = frames(send(line))
        assert refusal["message"].startswith('"parts[1]')
        assert refusal["message"].endswith('(the part is "Fernie")')


def test_largest_sets_with_percentages():
    counts = [0] * 10 + [3, 9, 10**9]
    for shape, percent_of in [((1000, 50, 1), "column"), ((2, 1000, 25), "row")]:
        answer({**table_set(*shape, lambda: rng.choice(counts)), "percent_of": percent_of})


def test_order_of_a_set_that_uses_up_the_effort():
    sent = slowest_set()
    first = answer(sent)
    rng.shuffle(sent["parts"])
    second = answer(sent)
    assert all(frame in first[::2] for frame in second[::2])


def test_longest_reply():
    """JSON takes six bytes for each of these characters, so the reply has about 170 MB."""
    sent = table_set(1000, 1, 50, lambda: 1)
    sent["title"] = "\x01" * 500
    sent["rows"], sent["columns"] = [sent["title"]], [sent["title"]] * 50
    answer(sent)


def test_slow_sets_hold_nobody_up():
    """They all come from one address, as they would through an office's gateway."""
    slow = lines([slowest_set()])
    crowd = [send(slow) for _ in range(20)]

    ordinary = [
        (round_trip, [small_table()]),
        (round_trip, [table(100, 100, lambda: 5 + rng.randrange(100))]),
        (answer, table_set(4, 4, 3, lambda: rng.randrange(40))),
    ] * 10
    with ThreadPoolExecutor(len(ordinary)) as pool:
        waits = [pool.submit(time_answer, *each, delay=i / 10) for i, each in enumerate(ordinary)]
        assert max(wait.result() for wait in waits) < 4, "ordinary work waited for the slow sets"

    for connection in crowd:
        connection.close()


def test_set_outlasts_a_shutdown(server):
    sent = table_set(1000, 10, 5, lambda: 1)
    connection = send(lines([sent]))
    round_trip([small_table()])
    time.sleep(0.2)
    server.terminate()
    check_set(sent, frames(connection))
    assert server.wait(30) == 0


with running_server() as server:
    test_largest_sets()
    test_longest_faulty_parts()
    test_largest_sets_with_percentages()
    test_order_of_a_set_that_uses_up_the_effort()
    test_longest_reply()
    test_set_outlasts_a_shutdown(server)

with running_server():
    test_slow_sets_hold_nobody_up()
