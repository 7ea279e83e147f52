#!/usr/bin/env python3
"""Runs the built broker near its memory limit, since it has none in src/main.tests."""
import contextlib
import os
import shutil
import threading
from concurrent.futures import ThreadPoolExecutor

from harness import Client, following, start_broker, stop_broker

COMMON = 99_000  # Following "0 +1" gives this many matches, which take about 5 MB.


def type_in(scribe, name, step, size):
    for at in range(0, size, 1000):
        assert scribe.ask(f"NOTES {name} {at + 1}" + f" {step}" * 1000) == f"OK {at + 1000}"


def keep_typing(scribe, scholar, is_done):
    """Each of the scribe's writes is confirmed, and the scholar is sent its match."""
    size, is_last = 0, False
    while not is_last:
        is_last = is_done.wait(0.01)
        assert scribe.ask(f"NOTES live {size + 1} +7 -7") == f"OK {size + 2}"
        assert scholar.hear() == [f"MATCH p live {size + 1}-{size + 2} cost=0 rows=2"]
        size += 2


@contextlib.contextmanager
def busy_broker():
    """A fresh broker, where a scribe and a scholar have to be served the whole time."""
    shutil.rmtree("data", ignore_errors=True)
    broker, is_done = start_broker(), threading.Event()
    try:
        scribe = Client()
        type_in(scribe, "common", "+1", COMMON)
        with ThreadPoolExecutor(1) as pool:
            typing = pool.submit(keep_typing, scribe, following("0 +7 -7"), is_done)
            try:
                yield
            finally:
                is_done.set()
            typing.result()
        stop_broker(broker)
    finally:
        broker.kill()


def hoard(scholar, names):
    """Follows the common phrase under that many names. Returns how many it had, if it's reset."""
    for i in range(names):
        try:
            assert scholar.ask(f"FOLLOW p{i} 0 +1") == "OK"
            assert len(scholar.hear()) == COMMON
        except ConnectionResetError:
            return i
    return None


def too_many_matches():
    """A scholar who needs more memory than there is gets reset. Returns how many names fit."""
    with busy_broker():
        names = hoard(Client(), 64)
        assert names is not None, "the broker didn't run short of memory"
        assert names >= 10, "the scholar was reset with plenty of memory left"
        return names


def just_short_of_the_limit(names):
    """A scholar who holds all that fits doesn't keep out one who needs far less."""
    with busy_broker():
        hoarder = Client()
        hoard(hoarder, names)
        newcomers = [following("0 +1") for _ in range(2)]
        assert [len(scholar.hear()) for scholar in newcomers] == [COMMON] * 2


def main():
    os.environ["STET_MEMORY"] = "128M"
    names = too_many_matches()
    just_short_of_the_limit(names)


main()
