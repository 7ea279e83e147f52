#!/usr/bin/env python3
"""Runs the built broker in a crowd of long searches, which take no time in a scene."""
import time

from harness import (
    SLOW_PHRASE, Client, caught_up, follow_all, following, fresh_broker, melody, stop_broker,
    upload, wide_phrase,
)

PROMPTLY = 5  # README.md gives this.


def expect_notice(scholar, notice, since):
    scholar.socket.settimeout(PROMPTLY)
    assert scholar.lines.readline() == notice + "\n"
    assert time.monotonic() - since < PROMPTLY, "the notice was late"


def quick_phrase_beside_wide_ones():
    with fresh_broker():
        _crowd = [caught_up(wide_phrase()) for _ in range(100)]
        scholar = caught_up("0 -8")
        upload("run", melody(200_000))
        assert Client().ask("NOTES k 1 -8") == "OK 1"
        expect_notice(scholar, "MATCH p k 1-1 cost=0 rows=1", time.monotonic())

        arrival = time.monotonic()
        expect_notice(following("0 -8"), "MATCH p k 1-1 cost=0 rows=1", arrival)


# ## Ways for a crowd to have a long search each. Each returns the scholars, to keep them connected.


def catching_up():
    crowd = [caught_up(SLOW_PHRASE) for _ in range(100)]
    upload("run", ["+5"] * 100_000)
    return crowd


def arriving():
    upload("run", ["+5"] * 100_000)
    return [following(SLOW_PHRASE) for _ in range(100)]


def of_every_width():
    crowd = [caught_up(f"{i % 11}" + " +5" * 50 + " +9" * 14) for i in range(100)]
    upload("run", ["+5"] * 100_000)
    return crowd + [following(f"{i % 11}" + " +5" * 50 + " +9" * 14) for i in range(22)]


def with_many_phrases():
    crowd = [caught_up(SLOW_PHRASE) for _ in range(20)]
    for scholar in crowd:
        follow_all(scholar, [SLOW_PHRASE] * 63)
    upload("run", ["+5"] * 20_000)
    return crowd


# Each has the steps of an exact match, after its tolerance and prices.
QUICK_PHRASES = [
    ("0", "-8"),
    ("1", "-7 -6 -7 -6"),
    ("0 rhythm=1", "-4:2 -3"),
    ("10 ornament=11 missing=11 altered=11", "-9"),
]


def quick_searches_are_prompt(gather):
    """Whatever keeps a crowd busy, each quick search is prompt, for a follower or a newcomer."""
    with fresh_broker():
        phrases = [f"{terms} {steps}" for terms, steps in QUICK_PHRASES]
        scribe, followers = Client(), [caught_up(phrase) for phrase in phrases]
        _crowd = gather()
        for i, (_, steps) in enumerate(QUICK_PHRASES):
            size, start = len(steps.split()), time.monotonic()
            notice = f"MATCH p k{i} 1-{size} cost=0 rows={size}"
            assert scribe.ask(f"NOTES k{i} 1 {steps}") == f"OK {size}"
            expect_notice(followers[i], notice, start)
            expect_notice(following(phrases[i]), notice, start)


def wide_phrase_with_little_to_search():
    """A phrase as wide as the crowd's is quick too, when it has only a few notes to search."""
    with fresh_broker():
        _crowd = [caught_up(SLOW_PHRASE) for _ in range(20)]
        upload("run", ["+5"] * 100_000)
        scholar = caught_up("10" + " -4" * 64)
        upload("k", ["-4"] * 64)
        expect_notice(scholar, "MATCH p k 1-64 cost=0 rows=64", time.monotonic())


def long_searches_finish():
    """Searches that have had to wait their turn find just what they would alone."""
    with fresh_broker():
        phrases, notes = [wide_phrase() for _ in range(24)], melody(20_000)
        for i, phrase in enumerate(phrases):
            notes[800 * i:800 * i + 64] = phrase.split()[1:]
        crowd = [caught_up(phrase) for phrase in phrases[:12]]
        upload("run", notes)
        crowd += [following(phrase) for phrase in phrases[12:]]
        for i, scholar in enumerate(crowd):
            assert scholar.hear() == [f"MATCH p run {800 * i + 1}-{800 * i + 64} cost=0 rows=64"]


def promptly(client):
    client.socket.settimeout(10)
    return client


def growing_crowd():
    """However many long searches there are, everyone else is served. Returns their clients."""
    listener = caught_up("10" + " +4" * 64)

    searching = []
    for size in (8, 16, 64, 128):
        while len(searching) < size:
            searching.append(Client())
            searching[-1].send(f"FOLLOW p {SLOW_PHRASE}")
        time.sleep(1)

        name, scribe, newcomer = f"live-{size}", promptly(Client()), promptly(Client())
        assert scribe.ask(f"NOTES {name} 1" + " +4" * 2560 + " -8") == "OK 2561"
        assert promptly(Client()).ask(f"READ {name} 2561") == "OK 2561 -8"
        assert len(promptly(listener).hear()) == 40

        # A new phrase that's quick to seek doesn't wait for the slow ones.
        assert newcomer.ask("FOLLOW p 0 -8") == "OK"
        assert newcomer.hear() == [f"MATCH p {name} 2561-2561 cost=0 rows=1"]

        assert scribe.ask(f"ERASE {name} 1") == "OK 0"
        assert [notice.split()[0] for notice in listener.hear()] == ["WITHDRAW"] * 40
    return searching


def others_are_served_until_a_shutdown():
    with fresh_broker(cores=2) as broker:
        upload("run", ["+5"] * 1_000_000)
        searching = growing_crowd()
        stop_broker(broker)
        assert all(scholar.lines.read() == "OK\nBYE shutdown\n" for scholar in searching)


def main():
    quick_phrase_beside_wide_ones()
    for gather in [catching_up, arriving, of_every_width, with_many_phrases]:
        print(gather.__name__, flush=True)
        quick_searches_are_prompt(gather)
    wide_phrase_with_little_to_search()
    long_searches_finish()
    others_are_served_until_a_shutdown()


main()
