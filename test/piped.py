#!/usr/bin/env python3
"""Runs the built broker with clients that stop sending and go on reading, as a scene can't."""
import socket

from harness import Client, fresh_broker


def pipe_in(text):
    """Returns the lines that come back before the broker closes the connection, except blank ones."""
    client = Client()
    client.socket.sendall(text.encode())
    client.socket.shutdown(socket.SHUT_WR)
    heard = [line for line in client.lines.read().splitlines() if line]
    client.close()
    return heard


def following_last():
    scribe = Client()
    assert scribe.ask("NOTES iviron 1 0 +3 +2 -1 -2") == "OK 5"
    assert scribe.ask("NOTES draft 1 0 +3 +2 -1") == "OK 4"
    amen = [
        "OK",
        "MATCH amen iviron 2-5 cost=0 rows=4",
        "  2 +3 +3 same 0",
        "  3 +2 +2 same 0",
        "  4 -1 -1 same 0",
        "  5 -2 -2 same 0",
    ]
    fall = ["OK", "MATCH fall iviron 4-5 cost=0 rows=2", "  4 -1 -1 same 0", "  5 -2 -2 same 0"]
    for _ in range(200):
        heard = pipe_in("FOLLOW amen 1 +3 +2 -1 -2\nFOLLOW fall 0 -1 -2\n")
        assert heard == amen + fall, heard
        heard = pipe_in("FOLLOW amen 1 +3 +2 -1 -2\n")
        assert heard == amen, heard


def main():
    with fresh_broker():
        following_last()


main()
