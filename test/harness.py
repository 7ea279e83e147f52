"""Starts the built broker for a script, and talks to it."""
import contextlib
import multiprocessing
import os
import random
import shutil
import socket
import subprocess
import time

PORT = int(os.environ["PORT"])

MAX_MATCHES = 100_000  # README.md gives this quota for one phrase.
MANY = 99_000  # This many matches of one note take about 5 MB.

# In a run of +5 this never matches, but it takes 50 notes to find that out from each start. That's
# about a second for each 20,000 notes.
SLOW_PHRASE = "10" + " +5" * 50 + " +9" * 14

rng = random.Random(1)


@contextlib.contextmanager
def running_broker(memory=None, cores=None):
    """Runs the broker on whatever is saved, and kills it at the end if it's still running."""
    settings = {"STET_MEMORY": memory, "STET_CORES": cores}
    broker = subprocess.Popen(
        [os.environ["PROGRAM"], "--listen", f"127.0.0.1:{PORT}"],
        env=os.environ | {name: str(value) for name, value in settings.items() if value},
        stdout=subprocess.PIPE,
    )
    try:
        assert broker.stdout.readline().startswith(b"listening"), "the broker didn't start"
        yield broker
    finally:
        broker.kill()
        broker.wait()


def fresh_broker(memory=None, cores=None):
    shutil.rmtree("data", ignore_errors=True)
    return running_broker(memory, cores)


def stop_broker(broker):
    broker.terminate()
    assert broker.wait(20) == 0, "the broker didn't stop cleanly"


def side_by_side(*parts):
    """Runs each part with a port and a folder of its own, to keep a script under a minute."""
    def run(i, part):
        global PORT
        PORT += i
        os.mkdir(part.__name__)
        os.chdir(part.__name__)
        part()

    fork = multiprocessing.get_context("fork")
    processes = [fork.Process(target=run, args=numbered) for numbered in enumerate(parts)]
    for process in processes:
        process.start()
    for process in processes:
        process.join()
    assert all(process.exitcode == 0 for process in processes)


def wait_until_idle(broker, timeout):
    def cpu_ticks():
        with open(f"/proc/{broker.pid}/stat") as stat:
            return sum(map(int, stat.read().rsplit(")")[-1].split()[11:13]))

    deadline, ticks = time.monotonic() + timeout, None
    while ticks != (ticks := cpu_ticks()):
        assert time.monotonic() < deadline, "the broker is still busy"
        time.sleep(0.25)


class Client:
    def __init__(self):
        self.socket = socket.create_connection(("127.0.0.1", PORT), timeout=120)
        self.lines = self.socket.makefile(encoding="utf-8")
        self.notices = []

    def send(self, line):
        self.socket.sendall(line.encode() + b"\n")

    def stop_sending(self):
        self.socket.shutdown(socket.SHUT_WR)

    def close(self):
        self.lines.close()
        self.socket.close()

    def ask(self, line):
        """Returns the reply, and keeps the first line of each notice that comes before it."""
        self.send(line)
        for received in self.lines:
            if received.startswith(("OK", "ERR", "BYE")):
                return received.strip()
            if not received.startswith(" "):
                self.notices.append(received.strip())
        raise AssertionError("the broker closed the connection")

    def hear(self):
        """Returns the notices for everything that has been saved since the last call."""
        assert self.ask("PING") == "OK"
        notices, self.notices = self.notices, []
        return notices


def following(phrase):
    scholar = Client()
    assert scholar.ask(f"FOLLOW p {phrase}") == "OK"
    return scholar


def caught_up(phrase):
    """Returns a scholar who has sought the phrase everywhere, and found nothing."""
    scholar = following(phrase)
    assert scholar.hear() == []
    return scholar


def follow_all(scholar, phrases):
    for i, phrase in enumerate(phrases):
        assert scholar.ask(f"FOLLOW p{i} {phrase}") == "OK"


class WasReset(ConnectionResetError):
    def __init__(self, phrases):
        super().__init__(f"the scholar was reset after {phrases} phrases")
        self.phrases = phrases


def hoarding(count, phrase, matches):
    """Returns a scholar who follows the phrase under `count` names, and has read every notice."""
    scholar = Client()
    for i in range(count):
        try:
            assert scholar.ask(f"FOLLOW p{i} {phrase}") == "OK"
            assert len(scholar.hear()) == matches
        except ConnectionResetError as error:
            raise WasReset(i) from error
    return scholar


def long_rewrite(name):
    """Returns 300 KB of requests, which erase a manuscript and type 100,000 notes of +1."""
    return "\n".join([f"ERASE {name} 1", *messages(name, ["+1"] * 100_000)])


def melody(size):
    return rng.choices(["0", "+1", "+1", "-1", "-1", "+2", "-2"], k=size)


def wide_phrase():
    """Seeking this in a random melody takes about a second for each 80,000 notes."""
    return "10 " + " ".join(melody(64))


def messages(name, notes, command="NOTES", per_message=2000):
    """Yields the requests that type a whole manuscript, or correct all of it."""
    for at in range(0, len(notes), per_message):
        yield f"{command} {name} {at + 1} {' '.join(notes[at:at + per_message])}"


def upload(name, notes, command="NOTES", per_message=2000):
    """Sends those requests from a new scribe, and checks each reply."""
    scribe = Client()
    for count, message in enumerate(messages(name, notes, command, per_message), 1):
        size = min(count * per_message, len(notes)) if command == "NOTES" else len(notes)
        assert scribe.ask(message) == f"OK {size}"
    scribe.close()
