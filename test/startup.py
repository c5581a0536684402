#!/usr/bin/env python3
"""The built spool refuses bad settings and data that's in use, and keeps its data private."""
import os
import subprocess
from pathlib import Path

from spool import ENVIRONMENT, LPD_PORT, Agent, command, start, submit


def exit_code(queues, port=LPD_PORT, env=ENVIRONMENT):
    return subprocess.run(command(queues, port), env=env, timeout=60).returncode


for queues in [[], ["lp=a4", "lp=a3"], ["lp=labels"]]:
    assert exit_code(queues) == 2
no_printers = {name: value for name, value in ENVIRONMENT.items() if name != "PRINTERS"}
assert exit_code(["lp=a4"], env=no_printers) == 2

os.umask(0)  # so that the spool has to choose its files' modes itself
server = start()
try:
    assert submit(b"lp", b"fdf\n", b"hello\n")
    for path in [Path("data"), *Path("data").rglob("*")]:
        assert path.stat().st_mode & 0o077 == 0, path

    assert exit_code(["lp=a4"], port=LPD_PORT + 2) == 3
    assert Agent("printer0").print_next("a4") == [b"hello\n"]
finally:
    server.kill()
