#!/usr/bin/env python3
"""Runs test/memory_erase.py's first check with two million matches, side by side with the rest."""
from memory_erase import beside_an_idle_scholar

beside_an_idle_scholar("256M", 42)
