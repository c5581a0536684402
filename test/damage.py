#!/usr/bin/env python3
"""Changes one byte of a stored job, and checks that the built spool goes on with the others."""
import random
import time
from pathlib import Path

from spool import MAX_JOB_SIZE, Agent, request, start, submit


def change_stored_byte(bytes_there):
    """Returns whether any of the store's tables had those bytes."""
    for table in Path("data/store").glob("*.table"):
        contents = bytearray(table.read_bytes())
        if (at := contents.find(bytes_there)) >= 0:
            contents[at] ^= 1
            table.write_bytes(contents)
            return True
    return False


pdf = b"%PDF-" + random.Random(1).randbytes(2 << 20)
largest = random.Random(2).randbytes(MAX_JOB_SIZE)
server = start()
try:
    for contents in [pdf, b"hello\n", b"hello\n", largest]:
        assert submit(b"lp", b"ldf\n", contents)

    # The largest job pushes the files out of the log, and into a table.
    deadline = time.monotonic() + 30
    while sum(table.stat().st_size for table in Path("data/store").glob("*.table")) < len(largest):
        assert time.monotonic() < deadline
        time.sleep(0.1)
    server.terminate()
    assert server.wait(30) == 0
    assert change_stored_byte(pdf[1 << 20:][:32])
    server = start()

    assert Agent("printer0").say("NEXT a4") == ["ERR", "down"]
    assert Agent("printer0").print_next("a4") == [b"hello\n"]
    assert b"ann: 1st, damaged " in request(b"\4lp")
    assert request(b"\5lp root 1") == b"job 001pc: damaged, not removed\n" + b"job 001pc: removed\n" * 2
    assert Agent("printer0").print_next("a4") is None
finally:
    server.kill()
