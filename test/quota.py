#!/usr/bin/env python3
"""A file of unknown size may begin with 960 MiB waiting from its address, and no more."""
from spool import HUGE_SIZE, MAX_JOB_SIZE, is_told_to_go_ahead, request, start, submit

server = start()
try:
    for _ in range(15):
        assert submit(b"lp", b"ldf\n", b"x" * MAX_JOB_SIZE)
    assert is_told_to_go_ahead(HUGE_SIZE) and is_told_to_go_ahead(0)

    assert submit(b"lp", b"ldf\n", b"x")
    assert not is_told_to_go_ahead(HUGE_SIZE) and not is_told_to_go_ahead(0)
    assert is_told_to_go_ahead(HUGE_SIZE, "127.0.0.2")
    assert submit(b"lp", b"fdf\n", b"hello\n")
    assert request(b"\5lp ann ann") == b"job 001pc: removed\n" * 17
finally:
    server.kill()
