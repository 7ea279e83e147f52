#!/usr/bin/env python3
"""Runs the built broker with clients that stop sending and go on reading, as a scene can't."""
from concurrent.futures import ThreadPoolExecutor

from harness import (
    SLOW_PHRASE, Client, following, fresh_broker, melody, long_rewrite, stop_broker, upload,
    wide_phrase,
)


def heard_by(client):
    """Returns the lines that come back before the broker closes, except blank ones."""
    heard = [line for line in client.lines.read().splitlines() if line]
    client.close()
    return heard


def pipe_in(text):
    client = Client()
    client.socket.sendall(text.encode())
    client.stop_sending()
    return heard_by(client)


def following_last():
    scribe = Client()
    assert scribe.ask("NOTES iviron 1 0 +3 +2 -1 -2") == "OK 5"
    assert scribe.ask("NOTES draft 1 0 +3 +2 -1") == "OK 4"
    amen = [
        "OK",
        "MATCH amen iviron 2-5 cost=0 rows=4",
        "  2 +3 +3 same 0",
        "  3 +2 +2 same 0",
        "  4 -1 -1 same 0",
        "  5 -2 -2 same 0",
    ]
    fall = ["OK", "MATCH fall iviron 4-5 cost=0 rows=2", "  4 -1 -1 same 0", "  5 -2 -2 same 0"]
    for _ in range(200):
        heard = pipe_in("FOLLOW amen 1 +3 +2 -1 -2\nFOLLOW fall 0 -1 -2\n")
        assert heard == amen + fall, heard
        heard = pipe_in("FOLLOW amen 1 +3 +2 -1 -2\n")
        assert heard == amen, heard


# Each is for a finished manuscript "m" of +1 -1 +1, or an unfinished "n" of +1, with +1 followed.
LAST_REQUESTS = [
    "FOLLOW q 0 -1",
    "FOLLOW q 1 +1 -1 +2",
    "UNFOLLOW p",
    "NOTES n 2 +1",
    "NOTES n 9 +1",
    "CORRECT m 1 -1 +1",
    "ERASE m 2",
    "FOLLOW q 1 +1 +2\nFINISH n",
    "RENAME m o",
    "READ m 1",
    "VERSION m",
    "PING",
]

# What may follow the last request, and what the broker says to it after the notices.
ENDINGS = [
    ("", []),
    ("\n", []),
    ("ERASE m 1", []),
    ("HELLO\n", ["ERR unknown"]),
    ("0" * 9000, ["BYE too_long"]),
]


def session(text):
    with fresh_broker():
        assert pipe_in("NOTES m 1 +1 -1 +1\nFINISH m\nNOTES n 1 +1\n") == ["OK 3", "OK 3", "OK 1"]
        return pipe_in(f"FOLLOW p 0 +1\n{text}")


def any_last_request():
    """However a session ends, it hears all that would have come before the reply to a PING."""
    for request in LAST_REQUESTS:
        *expected, _ = session(f"{request}\nPING\n")
        for ending, goodbye in ENDINGS:
            heard = session(f"{request}\n{ending}")
            assert heard == expected + goodbye, (request, ending[:10], heard)


def others_notes():
    """A scholar who stops sending just after a scribe's write is confirmed still hears of it."""
    scribe = Client()
    for i in range(200):
        scholar = Client()
        assert scholar.ask("FOLLOW p 0 +9") == "OK"
        assert len(scholar.hear()) == i
        assert scribe.ask(f"NOTES live {i + 1} +9") == f"OK {i + 1}"
        scholar.stop_sending()
        heard = scholar.lines.read().split()
        assert heard == f"MATCH p live {i + 1}-{i + 1} cost=0 rows=1 {i + 1} +9 +9 same 0".split()
        scholar.close()


def waiting_for_a_turn():
    """There are more clients than cores, so one has to wait for its turn to search."""
    with fresh_broker(cores=2) as broker:
        upload("run", ["+5"] * 25_000)
        clients = [Client() for _ in range(3)]
        for i, client in enumerate(clients):
            step = f"-{i + 2}"
            client.send(f"FOLLOW slow {SLOW_PHRASE}\nFOLLOW p 0 {step}\nNOTES p{i} 1 {step}\nPING")
            client.stop_sending()
        for i, client in enumerate(clients):
            match = [f"MATCH p p{i} 1-1 cost=0 rows=1", f"  1 -{i + 2} -{i + 2} same 0"]
            heard = heard_by(client)
            assert heard == ["OK", "OK", "OK 1", *match, "OK"], heard
        stop_broker(broker)


def many_writes_behind_one_search():
    with fresh_broker():
        upload("big", melody(200_000))
        upload("page", ["0"] * 3)
        client = following(wide_phrase())
        client.send(long_rewrite("page"))
        client.stop_sending()
        replies = heard_by(client)
        assert replies == [f"OK {size}" for size in range(0, 100_001, 2000)], replies
        assert Client().ask("READ page 100000") == "OK 100000 +1"


def long_upload_gets_only_replies():
    """A client that's being sent replies needs no blank lines to show that it's there."""
    with fresh_broker(), ThreadPoolExecutor(1) as pool:
        client = Client()
        heard = pool.submit(client.lines.read)
        client.send("\n".join(f"NOTES page {i + 1} 0" for i in range(10_000)))
        client.stop_sending()
        assert heard.result() == "".join(f"OK {i + 1}\n" for i in range(10_000))


def main():
    with fresh_broker():
        following_last()
        others_notes()
    any_last_request()
    waiting_for_a_turn()
    many_writes_behind_one_search()
    long_upload_gets_only_replies()


main()
