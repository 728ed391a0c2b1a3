#!/usr/bin/env python3
"""Fills the built server under a memory limit, and expects it to release every job that it accepted.

The test runner sets PROGRAM and PORT.
"""
import random

from load import Client, Warehouses, entry, server

PLANNERS = ["bo"] + [f"planner-{i}" for i in range(5)]
LIMITS = {"leeds": 100_000, "york": 100_000}


def stock(name_size):
    files = {f"{i:x>{name_size}}": random.randbytes(1_000) for i in range(100)}
    return files, [entry("leeds", name, contents) for name, contents in files.items()]


def a_full_server_carries_on():
    files, entries = stock(20)
    with server("full", 150_000, LIMITS, PLANNERS, "256M") as process:
        bo = Client("bo")
        assert bo.submit("small", [entry("york", "sales", b"x" * 100)]) == "OK"
        accepted = {}
        for name in PLANNERS[1:]:
            planner = Client(name)
            replies = {f"job-{i}": planner.submit(f"job-{i}", entries) for i in range(1_000)}
            accepted[name] = [job for job, reply in replies.items() if reply == "OK"]
            assert set(replies.values()) <= {"OK", "ERR server_full"}, set(replies.values())
            assert planner.listing("LIST") == [f"{job} waiting" for job in accepted[name]]
        assert 200 <= sum(map(len, accepted.values())) < 5_000, "it accepted every job"

        first, last = Client(PLANNERS[1]), planner
        assert first.submit("job-0", entries) == "OK"
        assert first.submit("job-0", entries[1:]) == "ERR exists"
        Warehouses({"york": LIMITS["york"]}, {"sales": b"x" * 100})
        bo.socket.settimeout(5)
        bo.wait_for_release("small")

        assert first.ask(f"DELETE {accepted[PLANNERS[1]].pop()}") == "OK"
        assert last.submit("job-999", entries) == "OK"
        accepted[PLANNERS[-1]].append("job-999")
        process.kill()
        process.wait()

    with server("full", 150_000, LIMITS, PLANNERS, "256M"):
        Warehouses(LIMITS, files)
        for name, jobs in accepted.items():
            planner = Client(name)
            for job in jobs:
                planner.wait_for_release(job)


a_full_server_carries_on()
