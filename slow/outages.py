#!/usr/bin/env python3
"""Keeps 2,000 jobs running through a real freeze, and then through a time when no file can grow.
Each is longer than a lease, so it takes eleven minutes. Keep its shell open meanwhile.

From the project's top: stet build && PROGRAM=tmp/main PORT=8080 slow/outages.py 2>&1 | tail
"""
import os
import resource
import signal
import sys
import tempfile
import time

sys.path.insert(0, os.path.join(os.path.dirname(__file__), "../test"))
from run import WORKERS, Client, encode, largest_brief, server


def send(worker, job, what, body, refusal=None):
    worker.call("POST", f"/leases/{job['lease']}/{what}", body, refusal)


def limit_files(process, size):
    resource.prlimit(process.pid, resource.RLIMIT_FSIZE, (size, resource.RLIM_INFINITY))


def main(process):
    for _ in "ab":
        Client("olga").call("POST", "/titles", largest_brief(scenes=50))
    worker = Client(WORKERS[0])
    held = list(iter(lambda: worker.call("POST", "/leases"), None))
    assert len(held) == 2000

    process.send_signal(signal.SIGSTOP)
    time.sleep(310)
    process.send_signal(signal.SIGCONT)
    last = held.pop()
    send(Client(WORKERS[0]), last, "result", encode(last))

    # Only one renewal is refused, and the other jobs hear nothing.
    time.sleep(5)
    limit_files(process, 1)
    send(Client(WORKERS[0]), held[0], "progress", {"percent": 99}, refusal=507)
    time.sleep(330)
    limit_files(process, resource.RLIM_INFINITY)

    worker = Client(WORKERS[0])
    for job in reversed(held):
        send(worker, job, "result", encode(job))
    print("every result was taken")


with tempfile.TemporaryDirectory() as os.environ["DATA"], server() as running:
    main(running)
