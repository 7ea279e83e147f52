#!/usr/bin/env python3
"""Renames long manuscripts, with no memory for a second copy and no time for a second search."""
import time

from harness import (
    MAX_MATCHES, SLOW_PHRASE, Client, following, fresh_broker, running_broker, upload,
)

FIRST, SECOND = "α" * 64, "β" * 64  # Each has 128 bytes.
SIZE = 159_999 * 64 - 1  # This leaves one page, for the name that's freed.


def matches_in(name):
    return [f"MATCH p {name} {at}-{at} cost=0 rows=1" for at in range(1, MAX_MATCHES + 1)]


def rename_with_a_full_quota(scribe):
    scholar = following("0 +1")
    assert scholar.hear() == matches_in(FIRST)
    assert scribe.ask(f"RENAME {FIRST} {SECOND}") == f"OK {SIZE}"
    withdrawals = [f"WITHDRAW p {FIRST} {at}-{at}" for at in range(1, MAX_MATCHES + 1)]
    assert sorted(scholar.hear()) == sorted(withdrawals + matches_in(SECOND))


def rename_in_a_full_library(scribe):
    assert scribe.ask(f"READ {FIRST} 1") == "ERR missing"
    assert scribe.ask("NOTES third 1 0") == "ERR full"
    assert scribe.ask(f"RENAME {SECOND} third") == "ERR full"
    assert scribe.ask(f"RENAME {SECOND} {FIRST}") == f"OK {SIZE}"
    assert scribe.ask(f"READ {FIRST} {SIZE - 1}") == f"OK {SIZE} 0 -9"
    assert following("0 -9").hear() == [f"MATCH p {FIRST} {SIZE}-{SIZE} cost=0 rows=1"]


def rename_needs_no_search():
    """A scholar doesn't search a renamed manuscript again, so 20 take less than one search."""
    upload("run", ["+5"] * 50_000)
    scribe, scholar, start = Client(), following(SLOW_PHRASE), time.monotonic()
    assert scholar.hear() == []
    one_search, waited = time.monotonic() - start, 0
    for request in ["RENAME run walk", "RENAME walk run"] * 10:
        assert scribe.ask(request) == "OK 50000"
        start = time.monotonic()
        assert scholar.hear() == []
        waited += time.monotonic() - start
    assert waited < one_search, (waited, one_search)
    assert scholar.ask("UNFOLLOW p") == "OK"


def main():
    with fresh_broker(memory="256M"):
        upload(FIRST, ["+1"] * MAX_MATCHES + ["0"] * (SIZE - MAX_MATCHES))
        scribe = Client()
        assert scribe.ask(f"CORRECT {FIRST} {SIZE} -9") == f"OK {SIZE}"
        rename_with_a_full_quota(scribe)
    with running_broker(memory="256M"):
        rename_in_a_full_library(Client())
    with fresh_broker(cores=2):
        rename_needs_no_search()


main()
