#!/usr/bin/env python3
"""Times a claim that has 20,000 jobs to pass over. It waits out a real minute for their retries.

From the project's top: stet build && PROGRAM=tmp/main PORT=8080 slow/broken_worker.py 2>tmp/log
"""
import os
import statistics
import sys
import tempfile
import time

sys.path.insert(0, os.path.join(os.path.dirname(__file__), "../test"))
from run import WORKERS, Client, largest_brief, server


def seconds_for_empty_claim(worker, kind):
    start = time.perf_counter()
    assert worker.call("POST", f"/leases?kind={kind}") is None
    return time.perf_counter() - start


def main():
    good, broken = WORKERS[:2]
    worker = Client(broken)
    for _ in range(20):
        Client("olga").call("POST", "/titles", largest_brief(scenes=50))

    Client(good).call("POST", "/leases")
    given_back = 0
    while job := worker.call("POST", "/leases"):
        worker.call("POST", f"/leases/{job['lease']}/failure", {"reason": "disk full"})
        given_back += 1
    assert given_back == 19_999, given_back

    time.sleep(65)

    # The two kinds take turns, since a machine's speed changes from one minute to the next.
    worker = Client(broken)
    times = [[seconds_for_empty_claim(worker, kind) for kind in ["full", "trial"]] for _ in range(500)]
    with_no_jobs, passing_over = map(statistics.median, zip(*times))
    print(f"{with_no_jobs * 1000:.2f} ms with no jobs, {passing_over * 1000:.2f} ms passing over")
    assert passing_over < 3 * with_no_jobs
    assert Client(good).call("POST", "/leases")["job"] == 2


with tempfile.TemporaryDirectory() as os.environ["DATA"], server():
    main()
