#!/usr/bin/env python3
"""Erases long manuscripts near the memory limit, since that takes more room than they hold."""
import contextlib
import time
from concurrent.futures import ThreadPoolExecutor

from harness import Client, following, fresh_broker, hoarding, side_by_side, upload

PHRASE, RUN = "0 +7", 50_000  # The phrase has this many matches, which take about 2.5 MB.


@contextlib.contextmanager
def library(limit, name, size):
    with fresh_broker(memory=limit):
        upload(name, ["0"] * size)
        upload("run", ["+7"] * RUN)
        yield


def beside_an_idle_scholar(limit, phrases):
    with library(limit, "big", 10_000_000):
        _scholar = hoarding(phrases, PHRASE, RUN)
        assert Client().ask("ERASE big 1") == "OK 0"


def only_hoarders_pay(name, size, kept, holdings):
    """However long a manuscript and its name are, and however the matches are spread, its erasure
    works at once, and a scholar who holds little hears of it."""
    with library("128M", name, size):
        scribe, modest = Client(), following("0 -7")
        assert scribe.ask(f"CORRECT {name} {size} -7") == f"OK {size}"
        assert modest.hear() == [f"MATCH p {name} {size}-{size} cost=0 rows=1"]

        # A renamed manuscript's pages stay under the name that it began with.
        assert scribe.ask(f"RENAME {name} m") == f"OK {size}"
        assert len(modest.hear()) == 2
        _hoarders = [hoarding(phrases, PHRASE, RUN) for phrases in holdings]
        assert scribe.ask(f"ERASE m {kept + 1}") == f"OK {kept}"
        assert modest.hear() == [f"WITHDRAW p m {size}-{size}"]


def beside_growing_scholars():
    """Scholars who arrive during an erasure don't take the room that was made for it."""
    def arrive(delay):
        time.sleep(delay)
        with contextlib.suppress(ConnectionError):
            return hoarding(1, PHRASE, RUN)

    with library("128M", "big", 9_500_000), ThreadPoolExecutor(12) as pool:
        scholars = [pool.submit(arrive, i / 100) for i in range(12)]
        assert Client().ask("ERASE big 1") == "OK 0"
        for scholar in scholars:
            scholar.result()


def nobody_pays_needlessly():
    """A write that's refused, or that there's room for, resets no scholar."""
    with library("128M", "big", 8_000_000):
        scribe, scholar = Client(), hoarding(4, PHRASE, RUN)
        for request, reply in [
            ("ERASE big version=1 1", "ERR stale 4000"),
            ("ERASE big 8000002", "ERR number"),
            ("ERASE other 1", "ERR missing"),
            ("RENAME big long", "OK 8000000"),
            ("FINISH long", "OK 8000000"),
            ("ERASE long 7000001", "OK 7000000"),
        ]:
            assert scribe.ask(request) == reply
            assert scholar.hear() == []


def with_little_memory():
    beside_an_idle_scholar("128M", 4)
    only_hoarders_pay("β" * 20, 6_000_000, 100_000, [3, 2, 2, 1])
    only_hoarders_pay("β" * 64, 3_000_000, 0, [12])
    beside_growing_scholars()
    nobody_pays_needlessly()


def with_two_million_matches():
    beside_an_idle_scholar("256M", 42)


side_by_side(with_little_memory, with_two_million_matches)
