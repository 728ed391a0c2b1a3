#!/usr/bin/env python3
"""Runs the built server over real sockets: the widest queues of bookings, and the demo's warehouse.

The test runner sets PROGRAM and PORT.
"""
import hashlib, random, time

from harness import MIB, Client, Warehouses, export, server, start_demo_warehouse


def the_widest_bookings_drain():
    """Two full queues book 100 files each. Ann's jobs all want the same ones, and no two of bo's do."""
    warehouse = "w" * 128
    limits = {warehouse: 1 << 30}
    files = {f"{i:x>128}": random.randbytes(1 + i % 10) for i in range(100_000)}
    names = list(files)
    bookings = [(warehouse, name, "upto", 1 << 30) for name in names]

    with server("booked", 1 << 30, limits) as process:
        ann, bo = Client("ann"), Client("bo")
        for job in range(1_000):
            assert ann.submit(f"job-{job}", bookings[:100]) == "OK"
            assert bo.submit(f"job-{job}", bookings[100 * job:100 * job + 100]) == "OK"

        silent = Client(warehouse)
        assert sorted(silent.line() for _ in names) == sorted(f"WANT {name}" for name in names)
        bo.wait_for_delay("job-999", f"not_ready {warehouse}")

        Warehouses(limits, files)
        while (shown := ann.listing("STATUS job-0")[2]).endswith("0/?"):
            time.sleep(0.02)
        process.kill()
        process.wait()

    with server("booked", 1 << 30, limits):
        ann, bo = Client("ann"), Client("bo")
        assert ann.listing("STATUS job-0")[2].split()[-1] == shown.split()[-1]
        warehouses = Warehouses(limits, files)
        for job in range(1_000):
            ann.wait_for_release(f"job-{job}")
            bo.wait_for_release(f"job-{job}")
        print(f"described and uploaded 200,000 files in {time.monotonic() - warehouses.started:.1f} s")
        assert bo.fetch("job-999", warehouse, names[-1]) == files[names[-1]]


def the_demos_warehouse_describes_a_file_that_is_exported_again():
    export("exports", "empty", b"")
    with server("demo", 10_000, {"leeds": 10_000}):
        leeds = start_demo_warehouse("leeds", "exports")
        ann = Client("ann")
        assert ann.submit("plan", [("leeds", name, "upto", 5 * MIB) for name in ["stock", "empty"]]) == "OK"
        ann.wait_for_delay("plan", "not_ready leeds")
        export("exports", "stock", random.randbytes(5 * MIB))
        ann.wait_for_delay("plan", "bottleneck uplink leeds")

        contents = random.randbytes(5_000)
        export("exports", "stock", contents)
        line = ann.wait_for_release("plan")[2]
        assert line.endswith(f" bad_copies 1 sha256 {hashlib.sha256(contents).hexdigest()}"), line
        assert ann.fetch("plan", "leeds", "stock") == contents

    assert leeds.wait(10) == 0


the_widest_bookings_drain()
the_demos_warehouse_describes_a_file_that_is_exported_again()
