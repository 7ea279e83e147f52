#!/usr/bin/env python3
"""Runs test/memory.py's checks with phrases that have rhythm."""
from concurrent.futures import ThreadPoolExecutor

from harness import Client, following
from memory import hoard, new_scholars, others_are_served, too_many_matches

COMMON_RHYTHM = "0 rhythm=1 +1"

# In a run of +3, this keeps about as many alignments alive as any phrase can.
WIDEST_RHYTHM = "10 rhythm=1" + " +3:*" * 55 + " +3:1/2" * 9


def with_rhythm(names):
    hoarder = Client()
    return [hoarder] if hoard(hoarder, names, COMMON_RHYTHM) is None else with_rhythm(names - 1)


def widest_rhythms(_regular):
    assert Client().ask("NOTES drone 1" + (" +3" * 55 + " +3:1/2" * 9) * 16) == "OK 1024"
    with ThreadPoolExecutor(3) as pool:
        heard = pool.map(lambda _: len(following(WIDEST_RHYTHM).hear()), range(3))
        assert list(heard) == [16] * 3


def main():
    names = too_many_matches(COMMON_RHYTHM)
    for need in [new_scholars, widest_rhythms]:
        others_are_served(names, with_rhythm, need)


main()
