#!/usr/bin/env python3
"""Runs test/memory_search.py's check with each way to rewrite, and each kind of long search."""
import time

from harness import Client, following, fresh_broker, upload
from memory_search import COMMON, DRONE_PHRASE

BIG = 3_000_000


def correcting():
    upload("big", ["+2"] * BIG, "CORRECT")


def correcting_here_and_there():
    scribe = Client()
    for at in range(1, BIG, 512):
        assert scribe.ask(f"CORRECT big {at} +2") == f"OK {BIG}"


def retyping():
    for kept in (2_000_000, 1_000_000, 0):
        assert Client().ask(f"ERASE big {kept + 1}") == f"OK {kept}"
    upload("big", ["+2"] * BIG)


def nobody_pays_for_searches(rewrite, new, behind, run):
    """A scholar whose matches fit stays connected, even if they take more than the searches keep.

    Returns the scholars who are searching, while the broker still runs.
    """
    upload("big", ["+1"] * BIG)
    upload("common", ["+7"] * COMMON)
    idle, searching = Client(), [following(DRONE_PHRASE) for _ in range(behind)]
    assert all(scholar.hear() == [] for scholar in searching)
    for i in range(2):
        assert idle.ask(f"FOLLOW p{i} 0 +7") == "OK"
        assert len(idle.hear()) == COMMON

    upload("run", ["0"] * run + ["+9"])
    searching += [following(DRONE_PHRASE) for _ in range(new)]
    time.sleep(1)
    rewrite()
    assert Client().ask("NOTES common 99001 +7") == "OK 99001"
    assert sorted(idle.hear()) == [f"MATCH p{i} common 99001-99001 cost=0 rows=1" for i in (0, 1)]
    return searching


def main():
    with fresh_broker(memory="64M"):
        nobody_pays_for_searches(correcting, new=0, behind=2, run=500_000)
    with fresh_broker(memory="64M"):
        nobody_pays_for_searches(correcting_here_and_there, new=1, behind=0, run=500_000)

    # Nor does the scholar who is searching lose anything.
    with fresh_broker(memory="64M"):
        [scholar] = nobody_pays_for_searches(retyping, new=1, behind=0, run=100_000)
        assert scholar.hear() == ["MATCH p run 99938-100001 cost=0 rows=64"]


main()
