#!/usr/bin/env python3
"""Runs the built server with the demo's warehouses, one of which has 99 of a slow job's small files.

The test runner sets PROGRAM and PORT.
"""
import random, time

from harness import Client, entry, export, server, start_demo_warehouse, waited_ms


def stock(warehouse, name, size):
    export(warehouse, name, contents := random.randbytes(size))
    return entry(warehouse, name, contents)


limits = {"leeds": 100_000, "hull": 10_000}
entries = [stock("hull", "large", 3_000_000)] + [stock("leeds", f"small-{i}", 1_000) for i in range(99)]
urgent = stock("leeds", "urgent", 100)

with server("pacing", 150_000, limits):
    warehouses = [start_demo_warehouse(name, folder=name) for name in limits]
    ann, bo = Client("ann"), Client("bo")
    time.sleep(1)
    assert ann.submit("plan", entries) == "OK"
    time.sleep(25)
    assert bo.ask(f"SUBMIT urgent 0 1\n{' '.join(map(str, urgent))}") == "OK"
    report = bo.wait_for_release("urgent")
    assert waited_ms(report) < 1_000, report
    print(report[1], "and", ann.wait_for_release("plan")[1])

for warehouse in warehouses:
    assert warehouse.wait(10) == 0
