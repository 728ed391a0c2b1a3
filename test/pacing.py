#!/usr/bin/env python3
"""Runs the built server with the demo's warehouses, one of which has 99 of a slow job's small files.

The test runner sets PROGRAM and PORT.
"""
import os, random, subprocess, time

from load import PORT, Client, entry, server, token


def export(warehouse, name, size):
    os.makedirs(warehouse, exist_ok=True)
    with open(f"{warehouse}/{name}", "wb") as file:
        file.write(contents := random.randbytes(size))
    return entry(warehouse, name, contents)


limits = {"leeds": 100_000, "hull": 10_000}
entries = [export("hull", "large", 3_000_000)] + [export("leeds", f"small-{i}", 1_000) for i in range(99)]
urgent = export("leeds", "urgent", 100)
script = os.path.join(os.path.dirname(os.path.abspath(__file__)), "../demo/warehouse.sh")

with server("pacing", 150_000, limits):
    warehouses = [subprocess.Popen([script, "127.0.0.1", str(PORT), name], env={**os.environ, "TOKEN": token(name)})
                  for name in limits]
    ann, bo = Client("ann"), Client("bo")
    time.sleep(1)
    assert ann.submit("plan", entries) == "OK"
    time.sleep(25)
    assert bo.ask(f"SUBMIT urgent 0 1\n{' '.join(map(str, urgent))}") == "OK"
    report = bo.wait_for_release("urgent")
    assert int(report[1].split()[1]) < 1_000, report
    print(report[1], "and", ann.wait_for_release("plan")[1])

for warehouse in warehouses:
    assert warehouse.wait(10) == 0
