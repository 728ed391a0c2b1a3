#!/usr/bin/env python3
"""Runs the built server over real sockets, and changes every limit in the widest queue.

The test runner sets PROGRAM and PORT.
"""
import random, time

from harness import Client, Warehouses, delays, entry, server

warehouse = "w" * 128
limits, files = {warehouse: 1_000}, {f"{i:x<128}": random.randbytes(10) for i in range(100)}
entries = [entry(warehouse, name, contents) for name, contents in files.items()]
jobs = [f"{i:j>128}" for i in range(1_000)]

with server("limits", 1_000, limits) as process:
    ann = Client("ann")
    for job in jobs:
        assert ann.submit(job, entries) == "OK"

    # The newest job is made overdue well before the others, and the oldest is put back.
    began = time.monotonic()
    assert ann.ask(f"LIMIT {jobs[-1]} 0") == "OK"
    time.sleep(0.1)
    for job in jobs[1:]:
        assert ann.ask(f"LIMIT {job} 0") == "OK"
    assert ann.ask(f"LIMIT {jobs[0]} {1 << 56}") == "OK"
    print(f"changed 1,000 limits in {time.monotonic() - began:.1f} s")
    process.kill()
    process.wait()

with server("limits", 1_000, limits):
    ann = Client("ann")
    assert [ann.listing(f"STATUS {job}")[1].split()[2] for job in jobs] == ["on_time"] + ["overdue"] * 999
    assert ann.submit(jobs[-1], entries) == "OK"

    Warehouses(limits, files)
    first = ann.wait_for_release(jobs[-1])
    assert not any(cause.startswith("behind ") for cause in delays(first)), first
    assert ann.ask(f"LIMIT {jobs[-1]} 0") == "ERR not_waiting"
    ann.wait_for_release(jobs[1])
    assert ann.listing(f"STATUS {jobs[0]}")[0] == "status waiting"
