#!/usr/bin/env python3
"""Runs the built broker near its memory limit, with scholars who hold many matches."""
import contextlib
import itertools
import threading
from concurrent.futures import ThreadPoolExecutor

from harness import (
    MANY, Client, WasReset, following, fresh_broker, hoarding, side_by_side, stop_broker, upload,
)

# Each of these matches every note of the manuscript "common".
PLAIN, WITH_RHYTHM = "0 +1", "0 rhythm=1 +1"

# In a run of +3, this keeps about as many alignments alive as any phrase can.
WIDEST_RHYTHM = "10 rhythm=1" + " +3:*" * 55 + " +3:1/2" * 9


def keep_typing(scribe, scholar, is_done):
    """Each of the scribe's writes is confirmed, and the scholar is sent its match."""
    size, is_last = 0, False
    while not is_last:
        is_last = is_done.wait(0.01)
        assert scribe.ask(f"NOTES live {size + 1} +7 -7") == f"OK {size + 2}"
        assert scholar.hear() == [f"MATCH p live {size + 1}-{size + 2} cost=0 rows=2"]
        size += 2


@contextlib.contextmanager
def busy_broker():
    """A fresh broker, where a scribe and a scholar have to be served the whole time."""
    with fresh_broker(memory="128M") as broker:
        scribe, is_done = Client(), threading.Event()
        upload("common", ["+1"] * MANY, per_message=1000)
        with ThreadPoolExecutor(1) as pool:
            typing = pool.submit(keep_typing, scribe, following("0 +7 -7"), is_done)
            try:
                yield
            finally:
                is_done.set()
            typing.result()
        stop_broker(broker)


def too_many_matches(phrase):
    """A scholar who needs more memory than there is gets reset. Returns how many names fit."""
    with busy_broker():
        try:
            hoarding(64, phrase, MANY)
        except WasReset as reset:
            assert reset.phrases >= 10, "the scholar was reset with plenty of memory left"
            return reset.phrases
        raise AssertionError("the broker didn't run short of memory")


# ## Ways to hold all the memory that fits. Each returns its connections, to keep them open.


def on_one_connection(names, phrase):
    while True:
        with contextlib.suppress(WasReset):
            return [hoarding(names, phrase, MANY)]
        names -= 1


def on_two_connections(names, phrase):
    return on_one_connection(names // 3, phrase) + on_one_connection(names - names // 3, phrase)


def without_reading(names, phrase):
    [hoarder] = on_one_connection(names - 1, phrase)
    with contextlib.suppress(ConnectionError):
        hoarder.send(f"FOLLOW unread {phrase}")
    return [hoarder]


# ## Ways for others to need some. `regular` already has MANY matches in the manuscript "other".


def new_scholars(_regular):
    with ThreadPoolExecutor(3) as pool:
        heard = pool.map(lambda _: len(following("0 -1").hear()), range(3))
        assert list(heard) == [MANY] * 3


def retyping(regular):
    assert Client().ask("ERASE other 1") == "OK 0"
    assert len(regular.hear()) == MANY
    with ThreadPoolExecutor(1) as pool:
        typing = pool.submit(upload, "other", ["-1"] * MANY, per_message=1000)
        heard = 0
        while not typing.done():
            heard += len(regular.hear())
        typing.result()
    assert heard + len(regular.hear()) == MANY


def growing_library(_regular):
    upload("long", ["0"] * 8_000_000, per_message=4000)


def renaming(regular):
    """A rename moves many scholars' matches at one moment."""
    scribe = Client()
    for name, new_name in [("other", "moved"), ("common", "usual"), ("moved", "other")]:
        assert scribe.ask(f"RENAME {name} {new_name}") == f"OK {MANY}"
        assert len(regular.hear()) == (0 if name == "common" else 2 * MANY)


def widest_rhythms(_regular):
    assert Client().ask("NOTES drone 1" + (" +3" * 55 + " +3:1/2" * 9) * 16) == "OK 1024"
    with ThreadPoolExecutor(3) as pool:
        heard = pool.map(lambda _: len(following(WIDEST_RHYTHM).hear()), range(3))
        assert list(heard) == [16] * 3


# ## The checks


def just_short_of_the_limit(names):
    """A scholar who holds all that fits doesn't keep out one who needs far less."""
    with busy_broker():
        _hoarders = on_one_connection(names, PLAIN)
        newcomers = [following(PLAIN) for _ in range(2)]
        assert [len(scholar.hear()) for scholar in newcomers] == [MANY] * 2


def others_are_served(names, phrase, hold, need):
    """However a scholar holds the memory, and whoever needs it, everyone else is served in full."""
    print(phrase, hold.__name__, need.__name__, flush=True)
    with busy_broker():
        upload("other", ["-1"] * MANY, per_message=1000)
        regular = following("0 -1")
        assert len(regular.hear()) == MANY

        _hoarders = hold(names - 1, phrase)
        need(regular)

        assert Client().ask("CORRECT other 1 0") == f"OK {MANY}"
        assert regular.hear() == ["WITHDRAW p other 1-1"]


def everyday_needs():
    names = too_many_matches(PLAIN)
    for hold, need in itertools.product(
        [on_one_connection, on_two_connections, without_reading],
        [new_scholars, retyping, growing_library],
    ):
        others_are_served(names, PLAIN, hold, need)


def rarer_needs():
    names = too_many_matches(PLAIN)
    just_short_of_the_limit(names)
    for hold in [on_one_connection, on_two_connections]:
        others_are_served(names, PLAIN, hold, renaming)

    names = too_many_matches(WITH_RHYTHM)
    for need in [new_scholars, widest_rhythms]:
        others_are_served(names, WITH_RHYTHM, on_one_connection, need)


side_by_side(everyday_needs, rarer_needs)
