#!/usr/bin/env python3
"""Runs the built broker during long searches, which take no time in src/main.tests."""
import itertools
import select
import socket
import time

from harness import (
    SLOW_PHRASE, WAYS_TO_LEAVE, Client, caught_up, following, fresh_broker, stop_broker, upload,
    wait_until_idle,
)

CORES = 2


def abandoned_erasure(broker):
    """A scribe gets no reply during a long search, so hangs up and sends the request again."""
    assert Client().ask("NOTES page 1 0 0 0") == "OK 3"
    before = following(SLOW_PHRASE)
    before.send("ERASE page 2")
    before.close()

    after = Client()
    assert after.ask("ERASE page 2") == "OK 1"
    assert after.ask("NOTES page 2 +1 +2") == "OK 3"
    wait_until_idle(broker, 60)
    assert after.ask("READ page 1") == "OK 3 0 +1 +2"


def abandoned_writes(broker):
    """However a client leaves, no write that was waiting for its search is made afterward."""
    writes = ["NOTES {} 4 +1", "CORRECT {} 1 +1", "ERASE {} 1", "FINISH {}"]
    cases = list(itertools.product(writes, WAYS_TO_LEAVE, [True, False]))
    scribe = Client()
    for i, (write, leave, is_pipelined) in enumerate(cases):
        assert scribe.ask(f"NOTES m{i} 1 0 0 0") == "OK 3"
        client, request = Client(), write.format(f"m{i}")
        if is_pipelined:
            assert client.ask(f"FOLLOW p {SLOW_PHRASE}\nUNFOLLOW p\n{request}") == "OK"
        else:
            assert client.ask(f"FOLLOW p {SLOW_PHRASE}") == "OK"
            client.send(request)
        leave(client)

    wait_until_idle(broker, 120)
    for i, case in enumerate(cases):
        assert scribe.ask(f"NOTES m{i} 4 -1") == "OK 4", case
        assert scribe.ask(f"READ m{i} 1") == "OK 4 0 0 0 -1", case


def piped_sessions():
    """A client that has only stopped sending, as one that pipes in a file does, is still served.

    There are more of them than cores, so one has to wait for its turn.
    """
    upload("run", ["+5"] * 25_000)
    clients = [Client() for _ in range(CORES + 1)]
    for i, client in enumerate(clients):
        client.send(f"FOLLOW slow {SLOW_PHRASE}\nFOLLOW p 0 -{i + 2}\nNOTES p{i} 1 -{i + 2}\nPING")
        client.socket.shutdown(socket.SHUT_WR)
    for i, client in enumerate(clients):
        match = [f"MATCH p p{i} 1-1 cost=0 rows=1", f"  1 -{i + 2} -{i + 2} same 0"]
        heard = [line for line in client.lines.read().splitlines() if line]
        assert heard == ["OK", "OK", "OK 1", *match, "OK"], heard


def renamed_run():
    """A rename doesn't make a scholar search the manuscript again, so 20 take less than a search."""
    upload("run", ["+5"] * 50_000)
    scribe, scholar, start = Client(), following(SLOW_PHRASE), time.monotonic()
    assert scholar.hear() == []
    one_search, waited = time.monotonic() - start, 0
    for request in ["RENAME run walk", "RENAME walk run"] * 10:
        assert scribe.ask(request) == "OK 50000"
        start = time.monotonic()
        assert scholar.hear() == []
        waited += time.monotonic() - start
    assert waited < one_search, (waited, one_search)
    assert scholar.ask("UNFOLLOW p") == "OK"


def abandoned_searches(broker):
    """However a client leaves, its search stops, whether its phrase is new or is catching up."""
    behind = [caught_up(SLOW_PHRASE) for _ in WAYS_TO_LEAVE]
    upload("run", ["+5"] * 1_000_000)
    new = [following(SLOW_PHRASE) for _ in WAYS_TO_LEAVE]

    # This one stops sending, and only leaves after it has listened for a while.
    lingering = following(SLOW_PHRASE)
    lingering.send("PING")
    lingering.socket.shutdown(socket.SHUT_WR)
    time.sleep(1)
    if select.select([lingering.socket], [], [], 0)[0]:
        lingering.socket.recv(100)
    lingering.close()

    for scholar, leave in zip(behind + new, WAYS_TO_LEAVE * 2):
        scholar.send("PING")
        leave(scholar)
    wait_until_idle(broker, 10)


def promptly(client):
    client.socket.settimeout(10)
    return client


def crowd():
    """However many long searches there are, everyone else is served. Returns their clients."""
    listener = caught_up("10" + " +4" * 64)

    searching = []
    for size in (8, 16, 64, 128):
        while len(searching) < size:
            searching.append(Client())
            searching[-1].send(f"FOLLOW p {SLOW_PHRASE}")
        time.sleep(1)

        name, scribe, newcomer = f"live-{size}", promptly(Client()), promptly(Client())
        assert scribe.ask(f"NOTES {name} 1" + " +4" * 2560 + " -8") == "OK 2561"
        assert promptly(Client()).ask(f"READ {name} 2561") == "OK 2561 -8"
        assert len(promptly(listener).hear()) == 40

        # A new phrase that's quick to seek doesn't wait for the slow ones.
        assert newcomer.ask("FOLLOW p 0 -8") == "OK"
        assert newcomer.hear() == [f"MATCH p {name} 2561-2561 cost=0 rows=1"]

        assert scribe.ask(f"ERASE {name} 1") == "OK 0"
        assert [notice.split()[0] for notice in listener.hear()] == ["WITHDRAW"] * 40
    return searching


def main():
    with fresh_broker(cores=CORES) as broker:
        upload("run", ["+5"] * 100_000)
        abandoned_erasure(broker)
        abandoned_writes(broker)
        assert Client().ask("ERASE run 1") == "OK 0"
        piped_sessions()
        assert Client().ask("ERASE run 1") == "OK 0"
        renamed_run()
        assert Client().ask("ERASE run 1") == "OK 0"
        abandoned_searches(broker)
        searching = crowd()
        stop_broker(broker)
        assert all(scholar.lines.read() == "OK\nBYE shutdown\n" for scholar in searching)


main()
