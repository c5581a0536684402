"""Starts the built spool, and plays its clients and printers, for the scripts in test/ and slow/.

A script runs in an empty folder, with the built program's path in PROGRAM, and the first of a few
free ports in PORT. The test runner sees to that. It doesn't run this file, which has no #! line.
"""
import os
import socket
import struct
import subprocess
import time

LPD_PORT = int(os.environ["PORT"])
AGENT_PORT = LPD_PORT + 1
MAX_JOB_SIZE = 64 << 20
HUGE_SIZE = 125_899_906_843_000
TOKENS = {f"printer{i}": f"token-{i}-0123456789abcdef" for i in range(4)}
ENVIRONMENT = {**os.environ, "PRINTERS": ",".join(f"{n}:{t}" for n, t in TOKENS.items())}


def command(queues, port=LPD_PORT):
    """The spool's command line. Agents get the port after this one."""
    return [os.environ["PROGRAM"], *(word for queue in queues for word in ["--queue", queue]),
            "--listen", f"127.0.0.1:{port}", "--agents", f"127.0.0.1:{port + 1}"]


def start():
    server = subprocess.Popen(command(["lp=a4", "wide=fanfold"]), env=ENVIRONMENT,
                              stdout=subprocess.PIPE)
    for _ in range(2):
        assert server.stdout.readline().startswith(b"listening")
    return server


def stop(server):
    server.terminate()
    assert server.wait(30) == 0


def connect(port, source="127.0.0.1"):
    return socket.create_connection(("127.0.0.1", port), timeout=60, source_address=(source, 0))


def submit(queue, lines, contents, uncounted_size=None, source="127.0.0.1"):
    """Sends a job whose data file is "df", and returns whether it was accepted.

    With `uncounted_size`, that's announced in place of its size, and a close ends the file.
    """
    control = b"Hpc\nPann\n" + lines
    with connect(LPD_PORT, source) as client:
        for message in [b"\2%s\n" % queue, b"\2%d cfA001pc\n" % len(control), control + b"\0",
                        b"\3%d df\n" % (len(contents) if uncounted_size is None else uncounted_size)]:
            client.sendall(message)
            if client.recv(1) != b"\0":
                return False
        client.sendall(contents)
        if uncounted_size is None:
            client.sendall(b"\0")
        else:
            client.shutdown(socket.SHUT_WR)
        return client.recv(1) == b"\0"


def is_told_to_go_ahead(size, source="127.0.0.1"):
    with connect(LPD_PORT, source) as client:
        client.sendall(b"\2lp\n")
        assert client.recv(1) == b"\0"
        client.sendall(b"\3%d df\n" % size)
        return {b"\0": True, b"\1": False}[client.recv(1)]


def request(line, source="127.0.0.1"):
    with connect(LPD_PORT, source) as client:
        client.sendall(line + b"\n")
        return client.makefile("rb").read()


def wait_for_status(status):
    """Gives the spool a moment to list Ann's job this way."""
    deadline = time.monotonic() + 20
    while b"ann: %s " % status not in request(b"\4lp"):
        assert time.monotonic() < deadline
        time.sleep(0.05)


class Agent:
    def __init__(self, printer):
        self.socket = connect(AGENT_PORT)
        self.replies = self.socket.makefile("rb")
        assert self.say(f"HELLO {TOKENS[printer]}") == ["OK"]

    def read_words(self):
        return self.replies.readline().decode().split()

    def say(self, line):
        self.socket.sendall(line.encode() + b"\n")
        return self.read_words()

    def read_parts(self):
        parts = []
        while (header := self.read_words()) != ["END"]:
            parts.append(self.replies.read(int(header[-1])))
        return parts

    def close(self, reset=False):
        if reset:
            self.socket.setsockopt(socket.SOL_SOCKET, socket.SO_LINGER, struct.pack("ii", 1, 0))
        self.replies.close()
        self.socket.close()

    def print_next(self, paper):
        """Collects and confirms a job, and returns its parts, or None if there's no job."""
        job = self.say(f"NEXT {paper}")
        if job == ["NONE"]:
            return None
        parts = self.read_parts()
        assert self.say(f"DONE {job[1]}") == ["OK"]
        return parts
