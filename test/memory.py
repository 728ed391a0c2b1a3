#!/usr/bin/env python3
"""Fills the built server under a memory limit, and expects it to release every job that it accepted.

The test runner sets PROGRAM and PORT.
"""
import random

from harness import Client, Warehouses, entry, server

PLANNERS = ["bo"] + [f"planner-{i}" for i in range(5)]
LIMITS = {"leeds": 100_000, "york": 100_000}


def stock(name_size):
    files = {f"{i:x>{name_size}}": random.randbytes(1_000) for i in range(100)}
    return files, [entry("leeds", name, contents) for name, contents in files.items()]


def a_full_server_carries_on():
    files, entries = stock(20)
    with server("full", 150_000, LIMITS, PLANNERS, "256M") as process:
        bo = Client("bo")
        assert bo.submit("small", [entry("york", "sales", b"x" * 100)]) == "OK"
        accepted = {}
        for name in PLANNERS[1:]:
            planner = Client(name)
            replies = {f"job-{i}": planner.submit(f"job-{i}", entries) for i in range(1_000)}
            accepted[name] = [job for job, reply in replies.items() if reply == "OK"]
            assert set(replies.values()) <= {"OK", "ERR server_full"}, set(replies.values())
            assert planner.listing("LIST") == [f"{job} waiting" for job in accepted[name]]
        assert 200 <= sum(map(len, accepted.values())) < 5_000, "it accepted every job"

        first, last = Client(PLANNERS[1]), planner
        assert first.submit("job-0", entries) == "OK"
        assert first.submit("job-0", entries[1:]) == "ERR exists"
        Warehouses({"york": LIMITS["york"]}, {"sales": b"x" * 100})
        bo.socket.settimeout(5)
        bo.wait_for_release("small")

        assert first.ask(f"DELETE {accepted[PLANNERS[1]].pop()}") == "OK"
        assert last.submit("job-999", entries) == "OK"
        accepted[PLANNERS[-1]].append("job-999")
        process.kill()
        process.wait()

    with server("full", 150_000, LIMITS, PLANNERS, "256M"):
        Warehouses(LIMITS, files)
        for name, jobs in accepted.items():
            planner = Client(name)
            for job in jobs:
                planner.wait_for_release(job)


def the_last_job_fits_exactly():
    empty = [entry("leeds", f"file-{i}", b"") for i in range(100)]
    with server("exact", 150_000, LIMITS, memory="256M"):
        ann, bo = Client("ann"), Client("bo")
        for job in range(216):
            assert ann.submit(f"job-{job}", empty) == "OK"
        assert ann.submit("last", empty[:29]) == "ERR server_full"
        assert ann.submit("last", empty[:28]) == "OK"
        assert bo.submit("small", empty[:1]) == "ERR server_full"
        assert ann.ask("DELETE last") == "OK"
        assert bo.submit("small", empty[:1]) == "OK"


def data_that_does_not_fit_still_opens():
    _, entries = stock(20)
    with server("overfull", 150_000, LIMITS, memory="4G"):
        for planner in map(Client, ["ann", "bo"]):
            for job in range(1_000):
                assert planner.submit(f"job-{job}", entries) == "OK"

    with open("log", "w") as log, server("overfull", 150_000, LIMITS, memory="256M", log=log):
        ann = Client("ann")
        assert len(ann.listing("LIST")) == 1_000
        assert ann.submit("job-0", entries) == "OK"
        assert ann.ask("DELETE job-0") == "OK"
        assert ann.submit("job-0", entries) == "ERR server_full"
    assert "warning: the saved jobs and files number 202000" in open("log").read()


def fill_and_drain(megabytes, file_count, name_size, warehouse_count, is_booked):
    """Submits such jobs until one is refused, and again once they're released. Returns how many fit."""
    data = f"{megabytes}-{file_count}-{name_size}-{warehouse_count}-{is_booked}"
    limits = {f"{i:w>{name_size}}": 1 << 30 for i in range(warehouse_count)}
    files, accepted = {}, []

    def fill():
        planners = {name: Client(name) for name in PLANNERS}
        for number in range(len(accepted), 1_000 * len(PLANNERS)):
            entries = []
            for i in range(number * file_count, (number + 1) * file_count):
                warehouse, name = list(limits)[i % warehouse_count], f"{i:x>{name_size}}"
                files[name] = random.randbytes(1_000)
                entries.append((warehouse, name, "upto", 1_000) if is_booked else entry(warehouse, name, files[name]))
            planner, job = PLANNERS[number % len(PLANNERS)], f"{number:j>{name_size}}"
            reply = planners[planner].submit(job, entries)
            if reply == "ERR server_full":
                return
            assert reply == "OK", (data, number, reply)
            accepted.append((planner, job))

    def drain():
        planners = {name: Client(name) for name in PLANNERS}
        for planner, job in accepted:
            planners[planner].wait_for_release(job)

    with server(data, 1 << 30, limits, PLANNERS, f"{megabytes}M") as process:
        fill()
        process.kill()
        process.wait()

    with server(data, 1 << 30, limits, PLANNERS, f"{megabytes}M"):
        Warehouses(limits, files)
        drain()
        fill()
        drain()
    return len(accepted)


def whatever_is_accepted_is_released():
    assert fill_and_drain(256, 100, 20, 1, False) == fill_and_drain(256, 100, 128, 1, True) >= 200
    assert fill_and_drain(64, 1, 128, 1, True) > 0
    draw = random.Random(0)
    for _ in range(4):
        shape = draw.randint(64, 128), draw.randint(2, 100), draw.randint(8, 128), draw.randint(1, 20)
        assert fill_and_drain(*shape, draw.random() < 0.5) > 0


a_full_server_carries_on()
the_last_job_fits_exactly()
data_that_does_not_fit_still_opens()
whatever_is_accepted_is_released()
