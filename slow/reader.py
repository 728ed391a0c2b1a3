#!/usr/bin/env python3
"""Runs the built server with a warehouse that reads 10,000 credits slowly, or pauses among them.

It takes about 13 minutes, so the gate leaves it out. Run it in an empty folder, with PROGRAM and PORT set.
"""
import os, sys, time

sys.path.insert(0, os.path.join(os.path.dirname(os.path.abspath(__file__)), "../test"))
from harness import MIB, Client, Warehouses, entry, server, waited_ms

files = {f"stock-2027-01-09-aisle-{i:03}.csv": b"0123456789" for i in range(100)}
limits = {"leeds": MIB, "york": 10_000}


def submit_backlog():
    ann = Client("ann")
    for job in range(100):
        assert ann.submit(f"job-{job}", [entry("leeds", name, files[name]) for name in files]) == "OK"


def answer(leeds, count, delay=0):
    for _ in range(count):
        _, _, name, offset, size = leeds.line().split()
        time.sleep(delay)
        piece = files[name][int(offset):int(offset) + int(size)]
        leeds.socket.sendall(f"DATA {name} {offset} {size}\n".encode() + piece)


def expect_all_released():
    ann = Client("ann")
    for job in range(100):
        ann.wait_for_release(f"job-{job}")


# This is longer than TCP's keepalive takes to drop a peer that has gone.
with server("pause", MIB, limits):
    submit_backlog()
    leeds = Client("leeds")
    answer(leeds, 4)
    time.sleep(240)
    Warehouses({"york": limits["york"]}, {"sales": b"123"})
    bo = Client("bo")
    assert bo.submit("other", [entry("york", "sales", b"123")]) == "OK"
    assert waited_ms(bo.wait_for_release("other")) < 1_000
    answer(leeds, 9_996)
    expect_all_released()

# The last connection is still paused when the server is told to stop.
with server("replaced", MIB, limits):
    submit_backlog()
    old = Client("leeds")
    answer(old, 4)
    time.sleep(1)
    answer(Client("leeds"), 4)
    time.sleep(1)
    try:
        old.input.read()
        raise AssertionError("the old connection was sent all of its lines")
    except ConnectionResetError:
        answer(leeds := Client("leeds"), 4)

with server("slow", MIB, limits):
    submit_backlog()
    answer(leeds := Client("leeds"), 10_000, delay=0.05)
    expect_all_released()
