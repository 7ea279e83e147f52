#!/usr/bin/env python3
"""Rewrites the library during long searches, which keep the notes that they began with."""
import time

from harness import MANY, Client, caught_up, following, fresh_broker, hoarding, side_by_side, upload

# In a run of 0 this never matches, but it takes 63 notes to find that out from each start.
DRONE_PHRASE = "10 missing=11 altered=11" + " 0" * 63 + " +9"


def idle_scholar_beside_a_long_search():
    with fresh_broker(memory="128M"):
        upload("big", ["+1"] * 8_000_000)
        upload("common", ["+7"] * MANY)
        idle, searching = following("0 +7"), following(DRONE_PHRASE)
        assert len(idle.hear()) == MANY
        assert searching.hear() == []

        upload("run", ["0"] * 2_000_000)
        time.sleep(8)
        upload("big", ["+2"] * 8_000_000, "CORRECT")
        time.sleep(5)
        assert Client().ask("NOTES common 99001 +7") == "OK 99001"
        assert idle.hear() == ["MATCH p common 99001-99001 cost=0 rows=1"]


# ## Ways to rewrite the manuscript "big"

BIG = 3_000_000


def correcting():
    upload("big", ["+2"] * BIG, "CORRECT")


def correcting_here_and_there():
    scribe = Client()
    for at in range(1, BIG, 512):
        assert scribe.ask(f"CORRECT big {at} +2") == f"OK {BIG}"


def retyping():
    for kept in (2_000_000, 1_000_000, 0):
        assert Client().ask(f"ERASE big {kept + 1}") == f"OK {kept}"
    upload("big", ["+2"] * BIG)


# ## Any rewriting, beside any kind of long search


def nobody_pays_for_searches(rewrite, new, behind, run):
    """A scholar whose matches fit stays connected, even if they take more than the searches keep.

    Returns the scholars who are searching, while the broker still runs.
    """
    upload("big", ["+1"] * BIG)
    upload("common", ["+7"] * MANY)
    searching = [caught_up(DRONE_PHRASE) for _ in range(behind)]
    idle = hoarding(2, "0 +7", MANY)

    upload("run", ["0"] * run + ["+9"])
    searching += [following(DRONE_PHRASE) for _ in range(new)]
    time.sleep(1)
    rewrite()
    assert Client().ask("NOTES common 99001 +7") == "OK 99001"
    assert sorted(idle.hear()) == [f"MATCH p{i} common 99001-99001 cost=0 rows=1" for i in (0, 1)]
    return searching


def each_kind_of_rewrite():
    with fresh_broker(memory="64M"):
        nobody_pays_for_searches(correcting, new=0, behind=2, run=500_000)
    with fresh_broker(memory="64M"):
        nobody_pays_for_searches(correcting_here_and_there, new=1, behind=0, run=500_000)

    # Nor does the scholar who is searching lose anything.
    with fresh_broker(memory="64M"):
        [scholar] = nobody_pays_for_searches(retyping, new=1, behind=0, run=100_000)
        assert scholar.hear() == ["MATCH p run 99938-100001 cost=0 rows=64"]


side_by_side(idle_scholar_beside_a_long_search, each_kind_of_rewrite)
