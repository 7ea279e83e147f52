#!/usr/bin/env python3
"""Runs the built broker over real sockets. Tests of behavior are in src/main.tests."""
import os
import socket
import subprocess

PORT = int(os.environ["PORT"])


def start_broker():
    command = [os.environ["PROGRAM"], "--listen", f"127.0.0.1:{PORT}"]
    broker = subprocess.Popen(command, stdout=subprocess.PIPE)
    assert broker.stdout.readline().startswith(b"listening"), "the broker didn't start"
    return broker


def stop_broker(broker):
    broker.terminate()
    assert broker.wait(20) == 0, "the broker didn't stop cleanly"


class Client:
    def __init__(self):
        self.socket = socket.create_connection(("127.0.0.1", PORT), timeout=120)
        self.lines = self.socket.makefile(encoding="utf-8")

    def ask(self, line):
        self.socket.sendall(line.encode() + b"\n")
        return self.lines.readline().strip()


def main():
    broker = start_broker()
    try:
        assert Client().ask("NOTES a 1 0 +1:2") == "OK 2"
        stop_broker(broker)
        broker = start_broker()
        assert Client().ask("READ a 1") == "OK 2 0 +1:2"
        stop_broker(broker)
    finally:
        broker.kill()


main()
