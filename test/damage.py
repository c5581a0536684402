#!/usr/bin/env python3
"""Changes one byte of a stored job. The built spool goes on with the others, and prints that one
once its table is put back."""
import random
import time
from pathlib import Path

from spool import MAX_JOB_SIZE, Agent, request, start, stop, submit


def change_stored_byte(bytes_there):
    """Returns the store's table that had those bytes, and its contents before the change."""
    for table in Path("data/store").glob("*.table"):
        original = table.read_bytes()
        if (at := original.find(bytes_there)) >= 0:
            contents = bytearray(original)
            contents[at] ^= 1
            table.write_bytes(contents)
            return table, original
    raise AssertionError("no table has those bytes")


pdf = b"%PDF-" + random.Random(1).randbytes(2 << 20)
largest = random.Random(2).randbytes(MAX_JOB_SIZE)
server = start()
try:
    for contents in [pdf, b"hello\n", b"hello\n", largest]:
        assert submit(b"lp", b"ldf\n", contents)

    # The largest job pushes the files out of the log, and into a table.
    deadline = time.monotonic() + 30
    while sum(table.stat().st_size for table in Path("data/store").glob("*.table")) < len(largest):
        assert time.monotonic() < deadline
        time.sleep(0.1)
    stop(server)
    table, original = change_stored_byte(pdf[1 << 20:][:32])
    server = start()

    assert Agent("printer0").say("NEXT a4") == ["ERR", "down"]
    assert Agent("printer0").print_next("a4") == [b"hello\n"]
    assert b"ann: 1st, damaged " in request(b"\4lp")
    assert request(b"\5lp root 1") == b"job 001pc: damaged, not removed\n" + b"job 001pc: removed\n" * 2
    assert Agent("printer0").print_next("a4") is None

    time.sleep(1.5)  # The spool reads a damaged job again after a second.
    assert b"ann: 1st, damaged " in request(b"\4lp")
    listing = request(b"\3lp")
    assert b"\n1st    ann " in listing and b"damaged" not in listing

    stop(server)
    server = start()
    assert b"ann: 1st, waiting for a4 (pdf) " in request(b"\4lp")
    assert Agent("printer0").say("NEXT a4") == ["ERR", "down"]
    assert b"ann: 1st, damaged " in request(b"\4lp")

    stop(server)
    table.write_bytes(original)
    server = start()
    assert Agent("printer0").print_next("a4") == [pdf]
finally:
    server.kill()
