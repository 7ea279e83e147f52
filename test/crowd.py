#!/usr/bin/env python3
"""Runs the built broker with quick searches in a crowd of long ones."""
import time

from harness import Client, following, fresh_broker, melody, upload, wide_phrase

PROMPTLY = 5  # README.md gives this.


def caught_up(phrase):
    scholar = following(phrase)
    assert scholar.hear() == []
    return scholar


def expect_notice(scholar, notice, since):
    scholar.socket.settimeout(PROMPTLY)
    assert scholar.lines.readline() == notice + "\n"
    assert time.monotonic() - since < PROMPTLY, "the notice was late"


def quick_phrase_beside_wide_ones():
    with fresh_broker():
        _crowd = [caught_up(wide_phrase()) for _ in range(100)]
        scholar = caught_up("0 -8")
        upload("run", melody(200_000))
        assert Client().ask("NOTES k 1 -8") == "OK 1"
        expect_notice(scholar, "MATCH p k 1-1 cost=0 rows=1", time.monotonic())

        arrival = time.monotonic()
        expect_notice(following("0 -8"), "MATCH p k 1-1 cost=0 rows=1", arrival)


def main():
    quick_phrase_beside_wide_ones()


main()
