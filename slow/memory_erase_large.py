#!/usr/bin/env python3
"""Runs test/memory_erase.py's first check with two million matches, which is too slow for the gate.

    stet build && cd "$(mktemp -d)" && PROGRAM=$OLDPWD/tmp/main PORT=7000 $OLDPWD/slow/memory_erase_large.py
"""
import pathlib
import sys

sys.path.insert(0, str(pathlib.Path(__file__).resolve().parent.parent / "test"))

from memory_erase import beside_an_idle_scholar

beside_an_idle_scholar("256M", 42)
