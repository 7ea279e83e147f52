#!/usr/bin/env python3
"""Rewrites the library during long searches, which keep the notes that they began with."""
import time

from harness import Client, following, fresh_broker, upload

COMMON = 99_000  # Following "0 +7" gives this many matches, which take about 5 MB.

# In a run of 0 this never matches, but it takes 63 notes to find that out from each start.
DRONE_PHRASE = "10 missing=11 altered=11" + " 0" * 63 + " +9"


def idle_scholar_beside_a_long_search():
    with fresh_broker(memory="128M"):
        upload("big", ["+1"] * 8_000_000)
        upload("common", ["+7"] * COMMON)
        idle, searching = following("0 +7"), following(DRONE_PHRASE)
        assert len(idle.hear()) == COMMON
        assert searching.hear() == []

        upload("run", ["0"] * 2_000_000)
        time.sleep(8)
        upload("big", ["+2"] * 8_000_000, "CORRECT")
        time.sleep(5)
        assert Client().ask("NOTES common 99001 +7") == "OK 99001"
        assert idle.hear() == ["MATCH p common 99001-99001 cost=0 rows=1"]


if __name__ == "__main__":
    idle_scholar_beside_a_long_search()
