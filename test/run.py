#!/usr/bin/env python3
"""Runs the built broker at its largest sizes. Tests of behavior are in src/scenes/."""
from concurrent.futures import ThreadPoolExecutor

from harness import (
    MAX_MATCHES, Client, following, fresh_broker, melody, running_broker, stop_broker, upload,
)


def many_clients():
    """Eight scribes type one melody at once, each in messages of another size."""
    notes = melody(600)
    scholars = [following("1 " + " ".join(notes[100:106])) for _ in range(100)]

    def transcribe(count):
        upload(f"by-{count}", notes, per_message=count)
        assert Client().ask(f"FINISH by-{count}") == "OK 600"

    with ThreadPoolExecutor(8) as pool:
        list(pool.map(transcribe, range(1, 9)))

    heard = set()
    for scholar in scholars:
        notices = [notice.split() for notice in scholar.hear()]
        for count in range(1, 9):
            heard.add(tuple((n[0], n[3], n[4]) for n in notices if n[2] == f"by-{count}"))
        assert scholar.ask("UNFOLLOW p") == "OK"
    assert len(heard) == 1 and ("MATCH", "101-106", "cost=0") in heard.pop()


def widest_phrase():
    """The longest phrase at the widest tolerance, where nearly every alignment survives."""
    scribe, scholar = Client(), following("10" + " 0" * 64)
    longest_line = "NOTES drone 1" + " 0" * 4089 + " "
    assert len(longest_line) == 8192
    assert scribe.ask(longest_line) == "OK 4089"
    assert len(scholar.hear()) == 4089 // 64
    assert scribe.ask("CORRECT drone 1" + " +9" * 2700) == "OK 4089"
    assert scribe.ask("ERASE drone 1") == "OK 0"
    kinds = [notice.split()[0] for notice in scholar.hear()]
    assert kinds.count("WITHDRAW") - kinds.count("MATCH") == 4089 // 64
    assert scholar.ask("UNFOLLOW p") == "OK"


def widest_rhythm():
    """The same with rhythm, where many pairs are reached both owing for a duration and not."""
    scribe, scholar = Client(), following("10 rhythm=1" + " 0:2 0:*" * 32)
    upload("beat", ["0:2", "0", "0:2", "0:3"] * 1024, per_message=1024)
    spans = [f"{at + 1}-{at + 64}" for at in range(0, 4096, 64)]
    assert scholar.hear() == [f"MATCH p beat {span} cost=0 rows=64" for span in spans]
    assert scribe.ask("CORRECT beat 1" + " 0" * 2048) == "OK 4096"
    assert scribe.ask("ERASE beat 1") == "OK 0"
    kinds = [notice.split()[0] for notice in scholar.hear()]
    assert kinds.count("WITHDRAW") - kinds.count("MATCH") == 64
    assert scholar.ask("UNFOLLOW p") == "OK"


def full_quota():
    """A phrase that's at its quota costs the scholar no other, however the notes are divided."""
    upload("common", ["+6"] * MAX_MATCHES)
    scribe = Client()
    assert scribe.ask("ERASE common 100000") == "OK 99999"

    for messages in (["1 +7 -7 +6"], ["1 +7 -7", "3 +6"]):
        scholar = following("0 +6")
        assert scholar.ask("FOLLOW rare 0 +7 -7") == "OK"
        assert len(scholar.hear()) == 99_999
        heard = []
        for message in messages:
            assert scribe.ask(f"NOTES last {message}").startswith("OK")
            heard += scholar.hear()
        assert sorted(heard) == [
            "MATCH p last 3-3 cost=0 rows=1",
            "MATCH rare last 1-2 cost=0 rows=2",
        ], heard

        assert scribe.ask("NOTES last 4 +6") == "OK 4"
        assert scholar.hear() == ["DROPPED p"]
        assert scholar.ask("UNFOLLOW rare") == "OK"
        assert scribe.ask("ERASE last 1") == "OK 0"
    assert scribe.ask("ERASE common 1") == "OK 0"


def fill_library():
    scribe, notes, size = Client(), " ".join(melody(2500)), 0
    while (reply := scribe.ask(f"NOTES long {size + 1} {notes}")).startswith("OK"):
        size += 2500
    assert reply == "ERR full" and size > 10_000_000
    assert scribe.ask("CORRECT long 5000001 +9 -9 +9 -9") == f"OK {size}"


def search_full_library():
    scholar = following("1 +9 -9 +9 -9")
    assert scholar.hear() == ["MATCH p long 5000001-5000004 cost=0 rows=4"]
    assert Client().ask("CORRECT long 5000002 0 0").startswith("OK")
    assert scholar.hear() == ["WITHDRAW p long 5000001-5000004"]
    assert following("0 +1").hear() == ["DROPPED p"]

    scholar = following("1 rhythm=1 +9 0:2 0 -9:*")
    assert scholar.hear() == ["MATCH p long 5000001-5000004 cost=1 rows=4"]
    assert Client().ask("CORRECT long 5000003 0:1/2").startswith("OK")
    assert scholar.hear() == ["WITHDRAW p long 5000001-5000004"]
    assert following("0 rhythm=1 +1").hear() == ["DROPPED p"]


def main():
    with fresh_broker() as broker:
        many_clients()
        widest_phrase()
        widest_rhythm()
        full_quota()
        fill_library()
        stop_broker(broker)
    with running_broker() as broker:
        search_full_library()
        stop_broker(broker)


main()
