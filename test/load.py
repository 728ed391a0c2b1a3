#!/usr/bin/env python3
"""Runs the built server over real sockets: large files with a kill partway, the widest queues, and a
warehouse that keeps crashing.

The test runner sets PROGRAM and PORT. Set SCALE to multiply the large files' sizes.
"""
import contextlib, os, random, socket, threading, time

from harness import MIB, Client, Warehouses, entry, server


def large_files_survive_a_kill():
    limits, server_limit = {"leeds": 4 * MIB, "york": 4 * MIB, "hull": MIB}, 6 * MIB
    sizes = {"leeds": 80 * MIB, "york": 30 * MIB + 1, "hull": 10 * MIB - 1}
    scale = int(os.environ.get("SCALE", 1))
    files = {name: random.randbytes(size) * scale for name, size in sizes.items()}

    with server("large", server_limit, limits) as process:
        ann = Client("ann")
        assert ann.submit("monday", [entry(name, name, files[name]) for name in files]) == "OK"
        Warehouses(limits, files)
        while " 0/" in ann.listing("STATUS monday")[2]:
            time.sleep(0.3)
        process.kill()
        process.wait()

    with server("large", server_limit, limits):
        ann, warehouses = Client("ann"), Warehouses(limits, files)
        print(*ann.wait_for_release("monday"), sep="\n")
        warehouses.check_limits(server_limit)
        assert sum(warehouses.credit["leeds"].values()) < len(files["leeds"]), "it started again"
        for name in files:
            assert ann.fetch("monday", name, name) == files[name]

        # A fetch that's overtaken by a delete may end early, but never has a wrong byte.
        assert ann.ask("FETCH monday leeds leeds") == f"OK {len(files['leeds'])}"
        assert Client("ann").ask("DELETE monday") == "OK"
        time.sleep(2)
        with contextlib.suppress(ConnectionResetError):
            fetched = 0
            while fetched < len(files["leeds"]) and (block := ann.input.read(MIB)):
                assert block == files["leeds"][fetched:fetched + len(block)]
                fetched += len(block)


def the_widest_queue_drains():
    """A planner's 1,000 jobs, each with 100 files with the longest names. One has the largest files."""
    limits, server_limit = {f"w{i}": 20_000 for i in range(10)}, 100_000
    files = {f"{i:x<128}": random.randbytes(1 + i % 40) for i in range(100)}
    entries = [entry(f"w{i % 9}", name, files[name]) for i, name in enumerate(files)]

    with server("wide", server_limit, limits):
        ann, began = Client("ann"), time.monotonic()
        assert ann.submit("huge", [("w9", name, 1 << 40, "0" * 64) for name in files]) == "OK"
        for job in range(999):
            assert ann.submit(f"job-{job}", entries) == "OK"
        assert ann.submit("extra", entries) == "ERR over_quota"
        print(f"submitted 1,000 jobs in {time.monotonic() - began:.1f} s")

        warehouses = Warehouses({name: limits[name] for name in limits if name != "w9"}, files)
        for job in range(999):
            ann.wait_for_release(f"job-{job}")
        print(f"uploaded 99,900 files in {time.monotonic() - warehouses.started:.1f} s")
        warehouses.check_limits(server_limit)
        assert len(ann.listing("LIST")) == 1000
        assert ann.listing("STATUS huge")[0] == "status waiting"


def two_full_queues_survive_a_restart():
    """Together, these jobs are more than the store lets one change write."""
    warehouse = "w" * 128
    limits, files = {warehouse: 1_000}, {f"{i:x<128}": random.randbytes(10) for i in range(100)}
    entries = [entry(warehouse, name, contents) for name, contents in files.items()]

    with server("full", 1_000, limits):
        for planner in map(Client, ["ann", "bo"]):
            for job in range(1_000):
                assert planner.submit(f"job-{job}", entries) == "OK"

    with server("full", 1_000, limits):
        ann, bo = Client("ann"), Client("bo")
        bo.wait_for_delay("job-999", "server_down")
        bo.wait_for_delay("job-999", f"offline {warehouse}")

        # Every job's cause changes in the same interval.
        Warehouses(limits, files)
        ann.wait_for_release("job-0")
        bo.wait_for_delay("job-999", f"behind uplink {warehouse}")


def a_crashing_warehouse_stops_no_one_else():
    limits = {"leeds": 10_000, "york": 10_000}
    files, asked = {"stock": random.randbytes(150_000)}, []

    def keep_crashing():
        with contextlib.suppress(ConnectionError, AssertionError):  # until the server stops
            while words := (leeds := Client("leeds")).line().split():
                asked.append(" ".join(words[2:]))
                leeds.socket.shutdown(socket.SHUT_RDWR)

    with server("crashing", 10_000, limits):
        ann, bo = Client("ann"), Client("bo")
        assert ann.submit("plan", [entry("leeds", "stock", files["stock"][:100_000])]) == "OK"
        assert bo.submit("other", [entry("york", "stock", files["stock"])]) == "OK"
        threading.Thread(target=keep_crashing, daemon=True).start()
        ann.wait_for_delay("plan", "awaiting leeds")

        york = Warehouses({"york": limits["york"]}, files)
        bo.wait_for_release("other")
        assert max(york.credit["york"]) - min(york.credit["york"]) < 16
        assert asked[0] == "stock 0 10000" and set(asked[1:]) == {"stock 0 1"}, asked


large_files_survive_a_kill()
the_widest_queue_drains()
two_full_queues_survive_a_restart()
a_crashing_warehouse_stops_no_one_else()
