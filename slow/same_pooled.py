#!/usr/bin/env python3
"""Runs test/same.py's crowds over pools of connections, which takes too long for the gate.

Start it in an empty folder, with the built server's path in PROGRAM and a free port in PORT.
"""
import pathlib
import sys

sys.dont_write_bytecode = True
sys.path.insert(0, str(pathlib.Path(__file__).resolve().parent.parent / "test"))
from support.crowds import POOL_SIZE, check_crowds

check_crowds(POOL_SIZE)
