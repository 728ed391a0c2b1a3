#!/usr/bin/env python3
"""Runs the built server over real sockets: large files with a kill partway, the widest queues, and a
warehouse that keeps crashing.

The test runner sets PROGRAM and PORT. Set SCALE to multiply the large files' sizes.
"""
import collections, contextlib, hashlib, json, os, random, socket, subprocess, threading, time

PORT = int(os.environ["PORT"])
MIB = 1 << 20


def token(name):
    return f"the-secret-token-of-{name}"


def start(data, limits, planners=("ann", "bo"), memory=None, log=None, port=PORT):
    return subprocess.Popen(
        [os.environ["PROGRAM"], "--listen", f"127.0.0.1:{port}", "--links", "links.json",
         "--quota", str(200 << 40)],
        env={**os.environ, "DATA": data, **({"STET_MEMORY": memory} if memory else {}),
             "PLANNERS": ",".join(f"{name}:{token(name)}" for name in planners),
             "WAREHOUSES": ",".join(f"{name}:{token(name)}" for name in limits)},
        stdout=subprocess.PIPE, stderr=log)


@contextlib.contextmanager
def server(data, server_limit, limits, planners=("ann", "bo"), memory=None, log=None):
    warehouses = [{"name": name, "limit": limit} for name, limit in limits.items()]
    with open("links.json", "w") as file:
        json.dump({"interval_ms": 100, "server_limit": server_limit, "warehouses": warehouses}, file)
    process = start(data, limits, planners, memory, log)
    try:
        assert process.stdout.readline().startswith(b"listening")
        yield process
        if process.poll() is None:
            process.terminate()
            assert process.wait(20) == 0, "the server didn't stop cleanly"
    finally:
        process.kill()
        process.wait()


class Client:
    def __init__(self, name):
        self.socket = socket.create_connection(("127.0.0.1", PORT), timeout=300)
        self.input = self.socket.makefile("rb")
        assert self.ask(f"HELLO {token(name)}").startswith("OK")

    def line(self):
        return self.input.readline().decode().rstrip("\n")

    def ask(self, request):
        self.socket.sendall(request.encode() + b"\n")
        return self.line()

    def listing(self, request):
        return [self.line() for _ in range(int(self.ask(request).removeprefix("OK ")))]

    def submit(self, job, entries):
        """Each entry is a warehouse, a name, and a size and a digest or "upto" and a size."""
        lines = [" ".join(map(str, entry)) for entry in entries]
        return self.ask("\n".join([f"SUBMIT {job} 3600000 {len(lines)}", *lines]))

    def fetch(self, job, warehouse, name):
        return self.input.read(int(self.ask(f"FETCH {job} {warehouse} {name}").removeprefix("OK ")))

    def wait_for_release(self, job):
        report = self.listing(f"WAIT {job}")
        assert report[0] == "status released", report
        delays = [int(line.split()[1]) for line in report if line.startswith("delay")]
        assert sum(delays) == int(report[1].split()[1]), report
        return report

    def wait_for_delay(self, job, cause):
        deadline = time.monotonic() + 30
        while not any(line.endswith(f" {cause}") for line in self.listing(f"STATUS {job}")):
            assert time.monotonic() < deadline, f"{job}'s account has no {cause}"
            time.sleep(0.1)


class Warehouses:
    """Answers each warehouse's WANTs and credit from `files`, and adds up the credit in each interval."""

    def __init__(self, limits, files):
        self.limits, self.files = limits, files
        self.credit = {name: collections.Counter() for name in limits}
        self.started = time.monotonic()
        for name in limits:
            threading.Thread(target=self.upload, args=(name,), daemon=True).start()

    def upload(self, warehouse):
        with contextlib.suppress(ConnectionError):
            client = Client(warehouse)
            while len(words := client.line().split()) in (2, 5):
                if words[0] == "WANT":
                    _, name, size, digest = entry(warehouse, words[1], self.files[words[1]])
                    client.socket.sendall(f"READY {name} {size} {digest}\n".encode())
                    continue
                _, interval, name, offset, size = words
                self.credit[warehouse][int(interval)] += int(size)
                piece = self.files[name][int(offset):int(offset) + int(size)]
                client.socket.sendall(f"DATA {name} {offset} {size}\n".encode() + piece)

    def check_limits(self, server_limit):
        for name, credit in self.credit.items():
            assert max(credit.values(), default=0) <= self.limits[name], name
        totals = sum(self.credit.values(), collections.Counter())
        assert max(totals.values()) <= server_limit
        assert max(totals) - min(totals) <= (time.monotonic() - self.started) / 0.1


def entry(warehouse, name, contents):
    return warehouse, name, len(contents), hashlib.sha256(contents).hexdigest()


def large_files_survive_a_kill():
    limits, server_limit = {"leeds": 4 * MIB, "york": 4 * MIB, "hull": MIB}, 6 * MIB
    sizes = {"leeds": 80 * MIB, "york": 30 * MIB + 1, "hull": 10 * MIB - 1}
    scale = int(os.environ.get("SCALE", 1))
    files = {name: random.randbytes(size) * scale for name, size in sizes.items()}

    with server("large", server_limit, limits) as process:
        ann = Client("ann")
        assert ann.submit("monday", [entry(name, name, files[name]) for name in files]) == "OK"
        Warehouses(limits, files)
        while " 0/" in ann.listing("STATUS monday")[2]:
            time.sleep(0.3)
        process.kill()
        process.wait()

    with server("large", server_limit, limits):
        ann, warehouses = Client("ann"), Warehouses(limits, files)
        print(*ann.wait_for_release("monday"), sep="\n")
        warehouses.check_limits(server_limit)
        assert sum(warehouses.credit["leeds"].values()) < len(files["leeds"]), "it started again"
        for name in files:
            assert ann.fetch("monday", name, name) == files[name]

        # A fetch that's overtaken by a delete may end early, but never has a wrong byte.
        assert ann.ask("FETCH monday leeds leeds") == f"OK {len(files['leeds'])}"
        assert Client("ann").ask("DELETE monday") == "OK"
        time.sleep(2)
        with contextlib.suppress(ConnectionResetError):
            fetched = 0
            while fetched < len(files["leeds"]) and (block := ann.input.read(MIB)):
                assert block == files["leeds"][fetched:fetched + len(block)]
                fetched += len(block)


def the_widest_queue_drains():
    """A planner's 1,000 jobs, each with 100 files with the longest names. One has the largest files."""
    limits, server_limit = {f"w{i}": 20_000 for i in range(10)}, 100_000
    files = {f"{i:x<128}": random.randbytes(1 + i % 40) for i in range(100)}
    entries = [entry(f"w{i % 9}", name, files[name]) for i, name in enumerate(files)]

    with server("wide", server_limit, limits):
        ann, began = Client("ann"), time.monotonic()
        assert ann.submit("huge", [("w9", name, 1 << 40, "0" * 64) for name in files]) == "OK"
        for job in range(999):
            assert ann.submit(f"job-{job}", entries) == "OK"
        assert ann.submit("extra", entries) == "ERR over_quota"
        print(f"submitted 1,000 jobs in {time.monotonic() - began:.1f} s")

        warehouses = Warehouses({name: limits[name] for name in limits if name != "w9"}, files)
        for job in range(999):
            ann.wait_for_release(f"job-{job}")
        print(f"uploaded 99,900 files in {time.monotonic() - warehouses.started:.1f} s")
        warehouses.check_limits(server_limit)
        assert len(ann.listing("LIST")) == 1000
        assert ann.listing("STATUS huge")[0] == "status waiting"


def two_full_queues_survive_a_restart():
    """Together, these jobs are more than the store lets one change write."""
    warehouse = "w" * 128
    limits, files = {warehouse: 1_000}, {f"{i:x<128}": random.randbytes(10) for i in range(100)}
    entries = [entry(warehouse, name, contents) for name, contents in files.items()]

    with server("full", 1_000, limits):
        for planner in map(Client, ["ann", "bo"]):
            for job in range(1_000):
                assert planner.submit(f"job-{job}", entries) == "OK"

    with server("full", 1_000, limits):
        ann, bo = Client("ann"), Client("bo")
        bo.wait_for_delay("job-999", "server_down")
        bo.wait_for_delay("job-999", f"offline {warehouse}")

        # Every job's cause changes in the same interval.
        Warehouses(limits, files)
        ann.wait_for_release("job-0")
        bo.wait_for_delay("job-999", f"behind uplink {warehouse}")


def a_crashing_warehouse_stops_no_one_else():
    limits = {"leeds": 10_000, "york": 10_000}
    files, asked = {"stock": random.randbytes(150_000)}, []

    def keep_crashing():
        with contextlib.suppress(ConnectionError, AssertionError):  # until the server stops
            while words := (leeds := Client("leeds")).line().split():
                asked.append(" ".join(words[2:]))
                leeds.socket.shutdown(socket.SHUT_RDWR)

    with server("crashing", 10_000, limits):
        ann, bo = Client("ann"), Client("bo")
        assert ann.submit("plan", [entry("leeds", "stock", files["stock"][:100_000])]) == "OK"
        assert bo.submit("other", [entry("york", "stock", files["stock"])]) == "OK"
        threading.Thread(target=keep_crashing, daemon=True).start()
        ann.wait_for_delay("plan", "awaiting leeds")

        york = Warehouses({"york": limits["york"]}, files)
        bo.wait_for_release("other")
        assert max(york.credit["york"]) - min(york.credit["york"]) < 16
        assert asked[0] == "stock 0 10000" and set(asked[1:]) == {"stock 0 1"}, asked


if __name__ == "__main__":
    large_files_survive_a_kill()
    the_widest_queue_drains()
    two_full_queues_survive_a_restart()
    a_crashing_warehouse_stops_no_one_else()
