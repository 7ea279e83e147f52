#!/usr/bin/env python3
"""Runs the built broker during long searches, which take no time in src/main.tests."""
import time

from harness import Client, following, start_broker, stop_broker

# In a run of +5 this never matches, but it takes 50 notes to find that out from each start.
SLOW_PHRASE = "10" + " +5" * 50 + " +9" * 14


def type_run(name, size):
    scribe = Client()
    for at in range(0, size, 2500):
        assert scribe.ask(f"NOTES {name} {at + 1}" + " +5" * 2500).startswith("OK")


def wait_until_idle(broker, timeout):
    def cpu_ticks():
        with open(f"/proc/{broker.pid}/stat") as stat:
            return sum(map(int, stat.read().rsplit(")")[-1].split()[11:13]))

    deadline, ticks = time.monotonic() + timeout, None
    while ticks != (ticks := cpu_ticks()):
        assert time.monotonic() < deadline, "the broker is still busy"
        time.sleep(0.25)


def abandoned_erasure(broker):
    """A scribe gets no reply during a long search, so hangs up and sends the request again."""
    assert Client().ask("NOTES page 1 0 0 0") == "OK 3"
    before = following(SLOW_PHRASE)
    before.send("ERASE page 2")
    before.close()

    after = Client()
    assert after.ask("ERASE page 2") == "OK 1"
    assert after.ask("NOTES page 2 +1 +2") == "OK 3"
    wait_until_idle(broker, 60)
    assert after.ask("READ page 1") == "OK 3 0 +1 +2"


def main():
    broker = start_broker()
    try:
        type_run("run", 100_000)  # SLOW_PHRASE takes a few seconds over this.
        abandoned_erasure(broker)
        stop_broker(broker)
    finally:
        broker.kill()


main()
