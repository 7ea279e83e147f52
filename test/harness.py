"""Starts the built broker for a script, and talks to it."""
import os
import socket
import subprocess

PORT = int(os.environ["PORT"])


def start_broker():
    command = [os.environ["PROGRAM"], "--listen", f"127.0.0.1:{PORT}"]
    broker = subprocess.Popen(command, stdout=subprocess.PIPE)
    assert broker.stdout.readline().startswith(b"listening"), "the broker didn't start"
    return broker


def stop_broker(broker):
    broker.terminate()
    assert broker.wait(20) == 0, "the broker didn't stop cleanly"


class Client:
    def __init__(self):
        self.socket = socket.create_connection(("127.0.0.1", PORT), timeout=120)
        self.lines = self.socket.makefile(encoding="utf-8")
        self.notices = []

    def send(self, line):
        self.socket.sendall(line.encode() + b"\n")

    def close(self):
        self.lines.close()
        self.socket.close()

    def ask(self, line):
        """Returns the reply, and keeps the first line of each notice that comes before it."""
        self.send(line)
        for received in self.lines:
            if received.startswith(("OK", "ERR", "BYE")):
                return received.strip()
            if not received.startswith(" "):
                self.notices.append(received.strip())
        raise AssertionError("the broker closed the connection")

    def hear(self):
        """Returns the notices for everything that has been saved since the last call."""
        assert self.ask("PING") == "OK"
        notices, self.notices = self.notices, []
        return notices


def following(phrase):
    scholar = Client()
    assert scholar.ask(f"FOLLOW p {phrase}") == "OK"
    return scholar
