#!/usr/bin/env python3
"""Erases long manuscripts near the memory limit, since that takes more room than they hold."""
import os

from harness import Client, fresh_broker, upload

RUN = 50_000  # Following "0 +7" gives this many matches, which take about 2.5 MB.


def hoarding(phrases):
    scholar = Client()
    for i in range(phrases):
        assert scholar.ask(f"FOLLOW p{i} 0 +7") == "OK"
        assert len(scholar.hear()) == RUN
    return scholar


def beside_an_idle_scholar(limit, phrases):
    os.environ["STET_MEMORY"] = limit
    with fresh_broker():
        upload("big", ["0"] * 10_000_000)
        upload("run", ["+7"] * RUN)
        _scholar = hoarding(phrases)
        assert Client().ask("ERASE big 1") == "OK 0"


def main():
    beside_an_idle_scholar("256M", 42)
    beside_an_idle_scholar("128M", 4)


main()
