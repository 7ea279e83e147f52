#!/usr/bin/env python3
"""Runs the built broker with clients that close their connections while requests are waiting."""
import contextlib
import itertools
import select
import socket
import struct
import time
from concurrent.futures import ThreadPoolExecutor

from harness import (
    SLOW_PHRASE, Client, caught_up, follow_all, following, fresh_broker, melody, long_rewrite,
    stop_broker, upload, wait_until_idle, wide_phrase,
)

TIME_TO_NOTICE = 2  # README.md gives this.


def reset(client):
    client.socket.setsockopt(socket.SOL_SOCKET, socket.SO_LINGER, struct.pack("ii", 1, 0))
    client.close()


def stop_sending_first(client):
    client.stop_sending()
    time.sleep(0.1)
    client.close()


WAYS_TO_LEAVE = [Client.close, reset, stop_sending_first]


# ## Writes that were waiting when their client left


def abandoned_erasure(broker):
    """A scribe gets no reply during a long search, so hangs up and sends the request again."""
    assert Client().ask("NOTES page 1 0 0 0") == "OK 3"
    before = following(SLOW_PHRASE)
    before.send("ERASE page 2")
    before.close()

    after = Client()
    assert after.ask("ERASE page 2") == "OK 1"
    assert after.ask("NOTES page 2 +1 +2") == "OK 3"
    wait_until_idle(broker, 60)
    assert after.ask("READ page 1") == "OK 3 0 +1 +2"


def abandoned_writes(broker):
    """However a client leaves, no write that was waiting for its search is made afterward."""
    writes = ["NOTES {} 4 +1", "CORRECT {} 1 +1", "ERASE {} 1", "FINISH {}"]
    cases = list(itertools.product(writes, WAYS_TO_LEAVE, [True, False]))
    scribe = Client()
    for i, (write, leave, is_pipelined) in enumerate(cases):
        assert scribe.ask(f"NOTES m{i} 1 0 0 0") == "OK 3"
        client, request = Client(), write.format(f"m{i}")
        if is_pipelined:
            assert client.ask(f"FOLLOW p {SLOW_PHRASE}\nUNFOLLOW p\n{request}") == "OK"
        else:
            assert client.ask(f"FOLLOW p {SLOW_PHRASE}") == "OK"
            client.send(request)
        leave(client)

    wait_until_idle(broker, 120)
    for i, case in enumerate(cases):
        assert scribe.ask(f"NOTES m{i} 4 -1") == "OK 4", case
        assert scribe.ask(f"READ m{i} 1") == "OK 4 0 0 0 -1", case


def abandoned_requests():
    with fresh_broker(cores=2) as broker:
        upload("run", ["+5"] * 100_000)
        abandoned_erasure(broker)
        abandoned_writes(broker)

        # None of those clients has kept its turn to search.
        assert Client().ask("ERASE run 25001") == "OK 25000"
        caught_up(SLOW_PHRASE)
        stop_broker(broker)


def give_up(broker, client):
    """Once the client has left, another scribe adds to the page, and those notes have to stay."""
    time.sleep(1)
    client.close()
    scribe = Client()
    assert scribe.ask("NOTES page 4 -1 -2") == "OK 5"
    wait_until_idle(broker, 120)
    page = scribe.ask("READ page 1")
    assert page == "OK 5 0 0 0 -1 -2", page[:40]


def many_writes_behind_one_search():
    with fresh_broker() as broker:
        upload("big", melody(500_000))
        upload("page", ["0"] * 3)
        client = following(wide_phrase())
        client.send(long_rewrite("page"))
        give_up(broker, client)


def one_write_behind_many_searches():
    with fresh_broker() as broker:
        upload("page", ["0"] * 3)
        client = Client()
        follow_all(client, [wide_phrase() for _ in range(64)])
        assert client.hear() == []
        upload("run", melody(4000))
        client.send("ERASE page 1")
        give_up(broker, client)


# ## Searches that were under way


def abandoned_searches():
    """However a client leaves, its search stops, whether its phrase is new or is catching up."""
    with fresh_broker(cores=2) as broker:
        behind = [caught_up(SLOW_PHRASE) for _ in WAYS_TO_LEAVE]
        upload("run", ["+5"] * 1_000_000)
        new = [following(SLOW_PHRASE) for _ in WAYS_TO_LEAVE]

        # This one stops sending, and only leaves after it has listened for a while.
        lingering = following(SLOW_PHRASE)
        lingering.send("PING")
        lingering.stop_sending()
        time.sleep(1)
        if select.select([lingering.socket], [], [], 0)[0]:
            lingering.socket.recv(100)
        lingering.close()

        for scholar, leave in zip(behind + new, WAYS_TO_LEAVE * 2):
            scholar.send("PING")
            leave(scholar)
        wait_until_idle(broker, 10)
        stop_broker(broker)


# ## Ways for requests to be held up for many seconds. Each returns the lines to send ahead of them.


def one_long_search(_clients):
    upload("run", ["+5"] * 400_000)
    return [f"FOLLOW p {SLOW_PHRASE}"]


def short_catch_ups(clients):
    for client in clients:
        follow_all(client, [SLOW_PHRASE] * 64)
        assert client.hear() == []
    upload("run", ["+5"] * 2000)
    return []


def short_new_phrases(_clients):
    upload("run", ["+5"] * 2000)
    return [f"FOLLOW p {SLOW_PHRASE}", "UNFOLLOW p"] * 100


def earlier_writes(_clients):
    return ["FINISH other"] * 50_000


def send_and_leave(client, lines, leave):
    """Sends as much as the broker will take, and reads all that has come, since a client that
    leaves something unread resets the connection, which is easier to notice."""
    client.socket.settimeout(0.3)
    with contextlib.suppress(TimeoutError):
        client.send("\n".join(lines))
    client.socket.setblocking(False)
    with contextlib.suppress(BlockingIOError):
        while client.socket.recv(1 << 20):
            pass
    leave(client)


def nothing_is_done_after_a_close(hold_up):
    """However many requests wait, and however a client leaves, its work stops in time."""
    cases = list(itertools.product([1, 2000, 6000, 20_000, 200_000], WAYS_TO_LEAVE))
    with fresh_broker() as broker, ThreadPoolExecutor(len(cases)) as pool:
        upload("page", ["0"] * 3)
        upload("other", ["0"])
        scribe, clients = Client(), [Client() for _ in cases]
        ahead = hold_up(clients)
        writes = ["ERASE page version=1 1", "ERASE page 1"] * 100_000
        sessions = [ahead + writes[:count] for count, _ in cases]
        list(pool.map(send_and_leave, clients, sessions, [leave for _, leave in cases]))

        # This write comes after any that was already on its way to the disk.
        time.sleep(TIME_TO_NOTICE)
        assert scribe.ask("FINISH other") == "OK 1"
        version = scribe.ask("VERSION other")
        wait_until_idle(broker, 3)
        assert scribe.ask("VERSION other") == version
        assert scribe.ask("READ page 1") == "OK 3 0 0 0"


def main():
    abandoned_requests()
    many_writes_behind_one_search()
    one_write_behind_many_searches()
    abandoned_searches()
    for hold_up in [one_long_search, short_catch_ups, short_new_phrases, earlier_writes]:
        print(hold_up.__name__, flush=True)
        nothing_is_done_after_a_close(hold_up)


main()
