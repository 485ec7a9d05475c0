#!/usr/bin/env python3
"""Sends the built server the largest tables whose lines would show their blanks to be small."""
from harness import rng, round_trip, running_server, table, time_answer

with running_server():
    # Hundreds of lines in each have only small counts, and a total that just reaches the minimum.
    for sent in [
        table(1000, 50, lambda: 2, minimum=100),
        table(50, 1000, lambda: rng.choice([3] * 49 + [10**9]), minimum=150),
        table(223, 223, lambda: 4_484_305, minimum=10**9),
    ]:
        assert time_answer(round_trip, [sent]) < 60, "a table took a minute, and should take seconds"
