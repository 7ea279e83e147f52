#!/usr/bin/env python3
"""Runs the built broker on a folder that an earlier build saved."""
import pathlib
import tarfile

from harness import Client, running_broker, stop_broker

# It was saved after `NOTES old 1 0 +1`, `NOTES old 3 -1` and `FINISH old`.
BEFORE_VERSIONS = pathlib.Path(__file__).parent / "folders" / "before_versions.tar.xz"


def check_session(exchanges):
    with running_broker() as broker:
        scribe = Client()
        for request, reply in exchanges:
            assert scribe.ask(request) == reply, request
        stop_broker(broker)


def main():
    with tarfile.open(BEFORE_VERSIONS) as folder:
        folder.extractall()

    check_session([
        ("READ old 1", "OK 3 0 +1 -1"),
        ("VERSION old", "OK 1"),
        ("NOTES old version=1 4 0", "ERR finished"),
        ("CORRECT old version=1 1 +2", "OK 3"),
        ("VERSION old", "OK 2"),
    ])
    check_session([
        ("VERSION old", "OK 2"),
        ("READ old 1", "OK 3 +2 +1 -1"),
        ("RENAME old version=2 new", "OK 3"),
        ("NOTES old 1 -2", "OK 1"),
    ])
    check_session([
        ("READ new 1", "OK 3 +2 +1 -1"),
        ("NOTES new version=3 4 0", "ERR finished"),
        ("READ old 1", "OK 1 -2"),
    ])


main()
