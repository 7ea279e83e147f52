#!/usr/bin/env python3
"""Runs the built broker with clients that close their connections while requests are waiting."""
import socket
import time

from harness import (
    Client, following, fresh_broker, melody, messages, upload, wait_until_idle, wide_phrase,
)

RETYPING = "\n".join(["ERASE page 1", *messages("page", ["+1"] * 100_000)])


def give_up(broker, client):
    """Once the client has left, another scribe adds to the page, and those notes have to stay."""
    time.sleep(1)
    client.close()
    scribe = Client()
    assert scribe.ask("NOTES page 4 -1 -2") == "OK 5"
    wait_until_idle(broker, 120)
    page = scribe.ask("READ page 1")
    assert page == "OK 5 0 0 0 -1 -2", page[:40]


def many_writes_behind_one_search():
    with fresh_broker() as broker:
        upload("big", melody(500_000))
        upload("page", ["0"] * 3)
        client = following(wide_phrase())
        client.send(RETYPING)
        give_up(broker, client)


def one_write_behind_many_searches():
    with fresh_broker() as broker:
        upload("page", ["0"] * 3)
        client = Client()
        for i in range(64):
            assert client.ask(f"FOLLOW p{i} {wide_phrase()}") == "OK"
        assert client.hear() == []
        upload("run", melody(4000))
        client.send("ERASE page 1")
        give_up(broker, client)


def only_stopped_sending():
    with fresh_broker():
        upload("big", melody(200_000))
        upload("page", ["0"] * 3)
        client = following(wide_phrase())
        client.send(RETYPING)
        client.socket.shutdown(socket.SHUT_WR)
        replies = [line for line in client.lines.read().splitlines() if line]
        assert replies == [f"OK {size}" for size in range(0, 100_001, 2000)], replies
        assert Client().ask("READ page 100000") == "OK 100000 +1"


def main():
    many_writes_behind_one_search()
    one_write_behind_many_searches()
    only_stopped_sending()


main()
