#!/usr/bin/env python3
"""A job is freed when the spool gives up on an agent that has stopped reading, after a minute.

Run this in an empty folder, with PROGRAM and PORT set as test/spool.py says.
"""
import sys
import time
from pathlib import Path

sys.path.insert(0, str(Path(__file__).resolve().parent.parent / "test"))
from spool import MAX_JOB_SIZE, Agent, start, submit

server = start()
try:
    contents = b"x" * MAX_JOB_SIZE
    assert submit(b"lp", b"ldf\n", contents)
    stalled, other = Agent("printer0"), Agent("printer1")
    assert stalled.say("NEXT a4") == ["JOB", "1", "a4"]
    began = time.monotonic()
    while (parts := other.print_next("a4")) is None:
        assert time.monotonic() - began < 75
        time.sleep(0.5)
    assert parts == [contents] and time.monotonic() - began > 55
finally:
    server.kill()
