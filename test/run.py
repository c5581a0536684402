#!/usr/bin/env python3
"""Drives the built spool over real sockets, at its largest sizes and with many clients."""
import random
import select
import socket
import struct
import time
from concurrent.futures import ThreadPoolExecutor

from spool import (HUGE_SIZE, LPD_PORT, MAX_JOB_SIZE, TOKENS, Agent, connect, is_told_to_go_ahead,
                   request, start, stop, submit, wait_for_status)


def check_largest_jobs(raw, text):
    agent = Agent("printer0")
    for _ in range(2):
        assert agent.print_next("a4") == [raw]
    pages = agent.print_next("fanfold")
    assert b"".join(pages) == text
    assert all(page.count(b"\n") == 60 for page in pages[:-1])
    assert request(b"\3lp") == b"no entries\n"


def check_languages(raw):
    """The largest recognized file comes whole, to a printer that speaks it and hasn't rejected it."""
    contents = b"\x1b%-12345X@PJL ENTER LANGUAGE=PDF\n"
    contents += raw[len(contents):]
    assert submit(b"lp", b"fdf\nfdf\n", contents)
    first, second = Agent("printer0"), Agent("printer1")
    assert first.say("SPEAKS text raw") == ["OK"] and first.print_next("a4") is None
    assert first.say("SPEAKS pdf") == ["OK"]
    job = first.say("NEXT a4")
    assert first.read_parts() == [contents, contents]
    assert first.say(f"REJECT {job[1]} {'x' * (1 << 20)}") == ["OK"]
    assert request(b"\4lp").endswith(b" rejected by printer0: " + b"x" * 131 + b"\n")
    assert first.print_next("a4") is None
    assert second.print_next("a4") == [contents, contents]


def check_failed_collection(lines, contents, reset):
    """The largest job is freed by a close or a reset, and is next sent whole."""
    assert submit(b"lp", lines, contents)
    agent = Agent("printer0")
    job = agent.say("NEXT a4")
    wait_for_status(b"active, on printer0")
    agent.close(reset)
    wait_for_status(b"1st, waiting for a4")
    agent = Agent("printer0")
    for report in ["DONE", "BUSY"]:
        assert agent.say(f"{report} {job[1]}") == ["ERR", "not_yours"]
    assert b"".join(agent.print_next("a4")) == contents


def check_rejection_while_collecting():
    """A REJECT is lost if its agent closes before the job's end, and counts if it reads on."""
    contents = b"x" * (32 << 20)
    assert submit(b"lp", b"ldf\n", contents)
    agent = Agent("printer0")
    job = agent.say("NEXT a4")
    rejection = f"REJECT {job[1]} too big\n".encode()
    agent.socket.sendall(rejection)
    agent.close()
    wait_for_status(b"1st, waiting for a4")
    assert b"rejected" not in request(b"\4lp")

    agent = Agent("printer0")
    assert agent.say("NEXT a4") == job
    agent.socket.sendall(rejection)
    assert agent.read_parts() == [contents] and agent.read_words() == ["OK"]
    assert b"rejected by printer0: too big\n" in request(b"\4lp")
    assert agent.say("NEXT a4") == ["NONE"]
    assert request(b"\5lp ann 1") == b"job 001pc: removed\n"


def check_lost_job(raw):
    """A printer that loses the largest job during its one part gets the rest of that, but no END."""
    def begin():
        agent = Agent("printer0")
        assert agent.say("NEXT a4")[0] == "JOB"
        assert agent.read_words() == ["FILE", "raw", str(len(raw))]
        return agent

    assert submit(b"lp", b"ldf\n", raw)
    first = begin()
    begin().close()
    wait_for_status(b"1st, waiting for a4")
    assert Agent("printer1").print_next("a4") == [raw]
    assert first.replies.read(len(raw)) == raw and first.read_words() == ["ERR", "gone"]

    assert submit(b"lp", b"ldf\n", raw)
    first, second = begin(), begin()
    assert first.replies.read(len(raw)) == raw and first.read_words() == ["ERR", "not_yours"]
    assert request(b"\5lp ann 1") == b"job 001pc: removed\n"
    assert second.replies.read(len(raw)) == raw and second.read_words() == ["ERR", "gone"]
    assert second.say("NEXT a4") == ["NONE"]


def check_half_close(raw):
    """An agent that only closes its sending side, and reads through END, keeps its job."""
    assert submit(b"lp", b"ldf\n", raw)
    agent = Agent("printer0")
    agent.socket.sendall(b"NEXT a4\n")
    agent.socket.shutdown(socket.SHUT_WR)
    job = agent.read_words()
    assert agent.read_parts() == [raw] and agent.read_words() == []
    agent.close()
    assert b"ann: active, on printer0 " in request(b"\4lp")
    assert Agent("printer1").say("NEXT a4") == ["NONE"]
    assert Agent("printer0").say(f"DONE {job[1]}") == ["OK"]


def check_resending(raw):
    """The largest file can be sent again, and replaces the first."""
    with connect(LPD_PORT) as client:
        header = b"\3%d df\n" % len(raw)
        for message in [b"\2lp\n", header, bytes(len(raw) + 1), header, raw + b"\0",
                        b"\00213 cfA002pc\n", b"Hpc\nPann\nldf\n\0"]:
            client.sendall(message)
            assert client.recv(1) == b"\0"
    assert Agent("printer0").print_next("a4") == [raw]


def check_empty_files(raw):
    """An empty file is acknowledged at a close or after a silence, even in a job that's full."""
    agent = Agent("printer0")
    assert submit(b"lp", b"ldf\n", b"\0", uncounted_size=0)
    assert agent.print_next("a4") == [b""]
    with connect(LPD_PORT) as client:
        for message in [b"\2lp\n", b"\3%d df\n" % len(raw), raw + b"\0", b"\0030 no\n", b"\0",
                        b"\00217 cfA002pc\n", b"Hpc\nPann\nlno\nldf\n\0"]:
            client.sendall(message)
            assert client.recv(1) == b"\0"
    assert agent.print_next("a4") == [b"", raw]


def check_reset(size, start):
    """A file of unknown size ends at a close, but a reset means that it was cut off."""
    with connect(LPD_PORT) as client:
        for message in [b"\2lp\n", b"\00213 cfA002pc\n", b"Hpc\nPann\nfdf\n\0",
                        b"\3%d df\n" % size]:
            client.sendall(message)
            assert client.recv(1) == b"\0"
        client.sendall(start)
        client.setsockopt(socket.SOL_SOCKET, socket.SO_LINGER, struct.pack("ii", 1, 0))
    assert submit(b"lp", b"fdf\n", b"whole\n")
    agent = Agent("printer0")
    assert agent.print_next("a4") == [b"whole\n"]
    assert agent.print_next("a4") is None


def check_large_jobs_take_turns():
    """Four large jobs may arrive at once, from whatever addresses, and a fifth waits for one."""
    clients = [connect(LPD_PORT, f"127.0.0.{i}") for i in range(2, 7)]
    for client in clients:
        client.sendall(b"\2lp\n")
        assert client.recv(1) == b"\0"
    *arriving, fifth = clients
    for client in arriving:
        client.sendall(b"\0032000000 df\n")
        assert client.recv(1) == b"\0"
    fifth.sendall(b"\0032000000 df\n")
    assert select.select([fifth], [], [], 1)[0] == []
    arriving[0].close()
    assert fifth.recv(1) == b"\0"
    for client in clients:
        client.close()


def check_removal_from_elsewhere():
    """From another of this machine's addresses, the owner's name isn't enough, but root's is."""
    assert submit(b"lp", b"fdf\n", b"text\n")
    assert request(b"\5lp ann 1", "127.0.0.2") == b"job 001pc: permission denied\n"
    assert request(b"\5lp root 1", "127.0.0.2") == b"job 001pc: removed\n"


def check_removal_without_reply():
    """RFC 1179 gives a removal no reply, so a client may hang up as soon as it has asked."""
    for _ in range(10):
        assert submit(b"lp", b"fdf\n", b"text\n")
    with connect(LPD_PORT) as client:
        client.sendall(b"\5lp ann ann\n")
    deadline = time.monotonic() + 20
    while request(b"\3lp") != b"no entries\n":
        assert time.monotonic() < deadline
        time.sleep(0.05)


def check_many_clients():
    """Each of 400 jobs is printed once, by four printers that work at the same time."""
    texts = [b"job %d\n" % i for i in range(400)]

    def print_all(printer):
        agent = Agent(printer)
        return [parts[0] for parts in iter(lambda: agent.print_next("a4"), None)]

    with ThreadPoolExecutor(30) as pool:
        assert all(pool.map(lambda text: submit(b"lp", b"fdf\n", text), texts))
        assert request(b"\3lp").count(b"\n") == 1 + len(texts)
        assert sorted(sum(pool.map(print_all, TOKENS), [])) == sorted(texts)


def cpu_ticks(server, work):
    """The processor time that the server spends on 500 calls of `work`."""
    def so_far():
        with open(f"/proc/{server.pid}/stat") as stat:
            return sum(map(int, stat.read().rpartition(")")[2].split()[11:13]))

    before = so_far()
    for _ in range(500):
        work()
    return so_far() - before


def check_full_spool(server):
    """The spool takes 10,000 jobs, and the last ones aren't much more work than the first."""
    def accept(host, count=1):
        for _ in range(count):
            assert submit(b"lp", b"fdf\n", b"text\n", source=f"127.0.0.{host}")

    when_empty = cpu_ticks(server, lambda: accept(1))
    with ThreadPoolExecutor(9) as pool:
        list(pool.map(lambda host: accept(host, 1_000), range(2, 11)))
    assert not submit(b"lp", b"fdf\n", b"text\n", source="127.0.0.2")
    when_full = cpu_ticks(server, lambda: accept(1))
    assert not submit(b"lp", b"fdf\n", b"text\n", source="127.0.0.11")
    assert not is_told_to_go_ahead(HUGE_SIZE, "127.0.0.11")
    assert when_full < 4 * when_empty, (when_empty, when_full)

    agent = Agent("printer0")
    assert agent.say("SPEAKS pdf") == ["OK"] and agent.print_next("a4") is None
    assert request(b"\4lp").count(b"[job ") == 10_000


def main():
    raw = random.Random(1).randbytes(MAX_JOB_SIZE)
    text = b"".join(b"line %058d\n" % i for i in range(MAX_JOB_SIZE // 64))
    server = start()
    try:
        assert not submit(b"lp", b"ldf\n", raw + b"x")
        assert not submit(b"lp", b"ldf\n", raw + b"x", uncounted_size=0)
        assert not submit(b"lp", b"ldf\n", raw + b"x", uncounted_size=HUGE_SIZE)
        assert submit(b"lp", b"ldf\n", raw, uncounted_size=0)
        assert submit(b"lp", b"ldf\n", raw, uncounted_size=HUGE_SIZE)
        assert submit(b"wide", b"fdf\n", text)

        server.kill()
        server.wait()
        server = start()
        check_largest_jobs(raw, text)
        check_languages(raw)
        check_failed_collection(b"ldf\n", raw, reset=False)
        check_failed_collection(b"ldf\n", raw, reset=True)
        check_failed_collection(b"fdf\n", text, reset=False)
        check_rejection_while_collecting()
        check_lost_job(raw)
        check_half_close(raw)
        check_resending(raw)
        check_empty_files(raw)
        check_reset(0, b"the first half")
        check_reset(0, b"\0")
        check_reset(HUGE_SIZE, b"hello")
        check_large_jobs_take_turns()
        check_removal_from_elsewhere()
        check_removal_without_reply()
        check_many_clients()

        assert submit(b"lp", b"ldf\n", raw)
        assert request(b"\5lp ann 1") == b"job 001pc: removed\n"
        check_full_spool(server)
        stop(server)
    finally:
        server.kill()


if __name__ == "__main__":
    main()
