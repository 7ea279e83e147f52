#!/usr/bin/env python3
"""Runs test/memory.py's checks with renames, which move many scholars' matches at one moment."""
from harness import Client
from memory import (
    COMMON, on_one_connection, on_two_connections, others_are_served, too_many_matches,
)


def renaming(regular):
    scribe = Client()
    for name, new_name in [("other", "moved"), ("common", "usual"), ("moved", "other")]:
        assert scribe.ask(f"RENAME {name} {new_name}") == f"OK {COMMON}"
        assert len(regular.hear()) == (0 if name == "common" else 2 * COMMON)


def main():
    names = too_many_matches("0 +1")
    for hold in [on_one_connection, on_two_connections]:
        others_are_served(names, hold, renaming)


main()
