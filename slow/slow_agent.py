#!/usr/bin/env python3
"""Two printers each take 13 minutes to read a job, and keep it, though only one says BUSY.

This takes 24 minutes. Run it in an empty folder, with PROGRAM and PORT set as test/spool.py says.
"""
import sys
import time
from pathlib import Path

sys.path.insert(0, str(Path(__file__).resolve().parent.parent / "test"))
from spool import Agent, start, submit

SECONDS = 13 * 60
BYTES_PER_SECOND = 43_000

server = start()
try:
    contents = b"x" * (SECONDS * BYTES_PER_SECOND)
    busy, silent, other = Agent("printer0"), Agent("printer1"), Agent("printer2")
    for job, agent in [("1", busy), ("2", silent)]:
        assert submit(b"lp", b"ldf\n", contents)
        assert agent.say("NEXT a4") == ["JOB", job, "a4"]
        assert agent.read_words() == ["FILE", "raw", str(len(contents))]

    for second in range(1, SECONDS + 1):
        time.sleep(1)
        for agent in [busy, silent]:
            assert agent.replies.read(BYTES_PER_SECOND) == contents[:BYTES_PER_SECOND]
        if second % 120 == 0:
            busy.socket.sendall(b"BUSY 1\n")
        assert other.say("NEXT a4") == ["NONE"]

    assert busy.read_words() == silent.read_words() == ["END"]
    ended = time.monotonic()
    for _ in range(SECONDS // 120):
        assert busy.read_words() == ["OK"]
    assert busy.say("DONE 1") == ["OK"]

    while (parts := other.print_next("a4")) is None:
        assert time.monotonic() - ended < 10 * 60 + 5
        time.sleep(1)
    assert parts == [contents] and time.monotonic() - ended > 5 * 60
finally:
    server.kill()
