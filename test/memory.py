#!/usr/bin/env python3
"""Runs the built broker near its memory limit, since it has none in src/main.tests."""
import contextlib
import itertools
import threading
from concurrent.futures import ThreadPoolExecutor

from harness import Client, following, fresh_broker, stop_broker, upload

COMMON = 99_000  # Following "0 +1" gives this many matches, which take about 5 MB.


def keep_typing(scribe, scholar, is_done):
    """Each of the scribe's writes is confirmed, and the scholar is sent its match."""
    size, is_last = 0, False
    while not is_last:
        is_last = is_done.wait(0.01)
        assert scribe.ask(f"NOTES live {size + 1} +7 -7") == f"OK {size + 2}"
        assert scholar.hear() == [f"MATCH p live {size + 1}-{size + 2} cost=0 rows=2"]
        size += 2


@contextlib.contextmanager
def busy_broker():
    """A fresh broker, where a scribe and a scholar have to be served the whole time."""
    with fresh_broker(memory="128M") as broker:
        scribe, is_done = Client(), threading.Event()
        upload("common", ["+1"] * COMMON, per_message=1000)
        with ThreadPoolExecutor(1) as pool:
            typing = pool.submit(keep_typing, scribe, following("0 +7 -7"), is_done)
            try:
                yield
            finally:
                is_done.set()
            typing.result()
        stop_broker(broker)


def hoard(scholar, names, phrase="0 +1"):
    """Follows a common phrase under that many names. Returns how many it had, if it's reset."""
    for i in range(names):
        try:
            assert scholar.ask(f"FOLLOW p{i} {phrase}") == "OK"
            assert len(scholar.hear()) == COMMON
        except ConnectionResetError:
            return i
    return None


def too_many_matches(phrase):
    """A scholar who needs more memory than there is gets reset. Returns how many names fit."""
    with busy_broker():
        names = hoard(Client(), 64, phrase)
        assert names is not None, "the broker didn't run short of memory"
        assert names >= 10, "the scholar was reset with plenty of memory left"
        return names


# ## Ways to hold all the memory that fits. Each returns its connections, to keep them open.


def on_one_connection(names):
    hoarder = Client()
    return [hoarder] if hoard(hoarder, names) is None else on_one_connection(names - 1)


def on_two_connections(names):
    return on_one_connection(names // 3) + on_one_connection(names - names // 3)


def without_reading(names):
    [hoarder] = on_one_connection(names - 1)
    with contextlib.suppress(ConnectionError):
        hoarder.send("FOLLOW unread 0 +1")
    return [hoarder]


# ## Ways for others to need some. `regular` already has COMMON matches in the manuscript "other".


def new_scholars(_regular):
    with ThreadPoolExecutor(3) as pool:
        heard = pool.map(lambda _: len(following("0 -1").hear()), range(3))
        assert list(heard) == [COMMON] * 3


def retyping(regular):
    assert Client().ask("ERASE other 1") == "OK 0"
    assert len(regular.hear()) == COMMON
    with ThreadPoolExecutor(1) as pool:
        typing = pool.submit(upload, "other", ["-1"] * COMMON, per_message=1000)
        heard = 0
        while not typing.done():
            heard += len(regular.hear())
        typing.result()
    assert heard + len(regular.hear()) == COMMON


def growing_library(_regular):
    upload("long", ["0"] * 8_000_000, per_message=4000)


def just_short_of_the_limit(names):
    """A scholar who holds all that fits doesn't keep out one who needs far less."""
    with busy_broker():
        _hoarders = on_one_connection(names)
        newcomers = [following("0 +1") for _ in range(2)]
        assert [len(scholar.hear()) for scholar in newcomers] == [COMMON] * 2


def others_are_served(names, hold, need):
    """However a scholar holds the memory, and whoever needs it, everyone else is served in full."""
    with busy_broker():
        upload("other", ["-1"] * COMMON, per_message=1000)
        regular = following("0 -1")
        assert len(regular.hear()) == COMMON

        _hoarders = hold(names - 1)
        need(regular)

        assert Client().ask("CORRECT other 1 0") == f"OK {COMMON}"
        assert regular.hear() == ["WITHDRAW p other 1-1"]


def main():
    names = too_many_matches("0 +1")
    just_short_of_the_limit(names)
    for hold, need in itertools.product(
        [on_one_connection, on_two_connections, without_reading],
        [new_scholars, retyping, growing_library],
    ):
        print(hold.__name__, need.__name__, flush=True)
        others_are_served(names, hold, need)


if __name__ == "__main__":
    main()
