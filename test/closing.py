#!/usr/bin/env python3
"""Runs the built broker with clients that close their connections while requests are waiting."""
import contextlib
import itertools
import socket
import time
from concurrent.futures import ThreadPoolExecutor

from harness import (
    SLOW_PHRASE, WAYS_TO_LEAVE, Client, follow_all, following, fresh_broker, melody, messages,
    upload, wait_until_idle, wide_phrase,
)

TIME_TO_NOTICE = 2  # README.md gives this.

RETYPING = "\n".join(["ERASE page 1", *messages("page", ["+1"] * 100_000)])


def give_up(broker, client):
    """Once the client has left, another scribe adds to the page, and those notes have to stay."""
    time.sleep(1)
    client.close()
    scribe = Client()
    assert scribe.ask("NOTES page 4 -1 -2") == "OK 5"
    wait_until_idle(broker, 120)
    page = scribe.ask("READ page 1")
    assert page == "OK 5 0 0 0 -1 -2", page[:40]


def many_writes_behind_one_search():
    with fresh_broker() as broker:
        upload("big", melody(500_000))
        upload("page", ["0"] * 3)
        client = following(wide_phrase())
        client.send(RETYPING)
        give_up(broker, client)


def one_write_behind_many_searches():
    with fresh_broker() as broker:
        upload("page", ["0"] * 3)
        client = Client()
        follow_all(client, [wide_phrase() for _ in range(64)])
        assert client.hear() == []
        upload("run", melody(4000))
        client.send("ERASE page 1")
        give_up(broker, client)


def only_stopped_sending():
    with fresh_broker():
        upload("big", melody(200_000))
        upload("page", ["0"] * 3)
        client = following(wide_phrase())
        client.send(RETYPING)
        client.socket.shutdown(socket.SHUT_WR)
        replies = [line for line in client.lines.read().splitlines() if line]
        assert replies == [f"OK {size}" for size in range(0, 100_001, 2000)], replies
        assert Client().ask("READ page 100000") == "OK 100000 +1"


# ## Ways for requests to be held up for many seconds. Each returns the lines to send ahead of them.


def one_long_search(_clients):
    upload("run", ["+5"] * 400_000)
    return [f"FOLLOW p {SLOW_PHRASE}"]


def short_catch_ups(clients):
    for client in clients:
        follow_all(client, [SLOW_PHRASE] * 64)
        assert client.hear() == []
    upload("run", ["+5"] * 2000)
    return []


def short_new_phrases(_clients):
    upload("run", ["+5"] * 2000)
    return [f"FOLLOW p {SLOW_PHRASE}", "UNFOLLOW p"] * 100


def earlier_writes(_clients):
    return ["FINISH other"] * 50_000


def send_and_leave(client, lines, leave):
    """Sends as much as the broker will take, and reads all that has come, since a client that
    leaves something unread resets the connection, which is easier to notice."""
    client.socket.settimeout(0.3)
    with contextlib.suppress(TimeoutError):
        client.send("\n".join(lines))
    client.socket.setblocking(False)
    with contextlib.suppress(BlockingIOError):
        while client.socket.recv(1 << 20):
            pass
    leave(client)


def nothing_is_done_after_a_close(hold_up):
    """However many requests wait, and however a client leaves, its work stops in time."""
    cases = list(itertools.product([1, 2000, 6000, 20_000, 200_000], WAYS_TO_LEAVE))
    with fresh_broker() as broker, ThreadPoolExecutor(len(cases)) as pool:
        upload("page", ["0"] * 3)
        upload("other", ["0"])
        scribe, clients = Client(), [Client() for _ in cases]
        ahead = hold_up(clients)
        writes = ["ERASE page version=1 1", "ERASE page 1"] * 100_000
        sessions = [ahead + writes[:count] for count, _ in cases]
        list(pool.map(send_and_leave, clients, sessions, [leave for _, leave in cases]))

        # This write comes after any that was already on its way to the disk.
        time.sleep(TIME_TO_NOTICE)
        assert scribe.ask("FINISH other") == "OK 1"
        version = scribe.ask("VERSION other")
        wait_until_idle(broker, 3)
        assert scribe.ask("VERSION other") == version
        assert scribe.ask("READ page 1") == "OK 3 0 0 0"


def long_upload_gets_only_replies():
    """A client that's being sent replies needs no blank lines to show that it's there."""
    with fresh_broker(), ThreadPoolExecutor(1) as pool:
        client = Client()
        heard = pool.submit(client.lines.read)
        client.send("\n".join(f"NOTES page {i + 1} 0" for i in range(10_000)))
        client.socket.shutdown(socket.SHUT_WR)
        assert heard.result() == "".join(f"OK {i + 1}\n" for i in range(10_000))


def main():
    many_writes_behind_one_search()
    one_write_behind_many_searches()
    only_stopped_sending()
    for hold_up in [one_long_search, short_catch_ups, short_new_phrases, earlier_writes]:
        print(hold_up.__name__, flush=True)
        nothing_is_done_after_a_close(hold_up)
    long_upload_gets_only_replies()


main()
