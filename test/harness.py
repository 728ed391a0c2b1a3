"""Starts the built server, and plays its clients over real sockets, for the scripts in test/ and slow/.

PROGRAM and PORT have to be set. This file has no #! line, so the test runner doesn't run it.
"""
import collections, contextlib, hashlib, json, os, socket, subprocess, threading, time

PORT = int(os.environ["PORT"])
MIB = 1 << 20


def token(name):
    return f"the-secret-token-of-{name}"


def start_server(data, limits, planners=("ann", "bo"), memory=None, log=None, port=PORT):
    return subprocess.Popen(
        [os.environ["PROGRAM"], "--listen", f"127.0.0.1:{port}", "--links", "links.json",
         "--quota", str(200 << 40)],
        env={**os.environ, "DATA": data, **({"STET_MEMORY": memory} if memory else {}),
             "PLANNERS": ",".join(f"{name}:{token(name)}" for name in planners),
             "WAREHOUSES": ",".join(f"{name}:{token(name)}" for name in limits)},
        stdout=subprocess.PIPE, stderr=log)


@contextlib.contextmanager
def server(data, server_limit, limits, planners=("ann", "bo"), memory=None, log=None):
    warehouses = [{"name": name, "limit": limit} for name, limit in limits.items()]
    with open("links.json", "w") as file:
        json.dump({"interval_ms": 100, "server_limit": server_limit, "warehouses": warehouses}, file)
    process = start_server(data, limits, planners, memory, log)
    try:
        assert process.stdout.readline().startswith(b"listening")
        yield process
        if process.poll() is None:
            process.terminate()
            assert process.wait(20) == 0, "the server didn't stop cleanly"
    finally:
        process.kill()
        process.wait()


def waited_ms(report):
    return int(report[1].split()[1])


def delays(report):
    """The time for each cause."""
    lines = [line.split(" ", 2) for line in report if line.startswith("delay ")]
    return {cause: int(ms) for _, ms, cause in lines}


class Client:
    def __init__(self, name):
        self.socket = socket.create_connection(("127.0.0.1", PORT), timeout=300)
        self.input = self.socket.makefile("rb")
        assert self.ask(f"HELLO {token(name)}").startswith("OK")

    def line(self):
        return self.input.readline().decode().rstrip("\n")

    def ask(self, request):
        self.socket.sendall(request.encode() + b"\n")
        return self.line()

    def listing(self, request):
        return [self.line() for _ in range(int(self.ask(request).removeprefix("OK ")))]

    def submit(self, job, entries):
        """Each entry is a warehouse, a name, and a size and a digest or "upto" and a size."""
        lines = [" ".join(map(str, entry)) for entry in entries]
        return self.ask("\n".join([f"SUBMIT {job} 3600000 {len(lines)}", *lines]))

    def fetch(self, job, warehouse, name):
        return self.input.read(int(self.ask(f"FETCH {job} {warehouse} {name}").removeprefix("OK ")))

    def wait_for_release(self, job):
        report = self.listing(f"WAIT {job}")
        assert report[0] == "status released", report
        assert sum(delays(report).values()) == waited_ms(report), report
        return report

    def wait_for_delay(self, job, cause):
        deadline = time.monotonic() + 30
        while cause not in delays(self.listing(f"STATUS {job}")):
            assert time.monotonic() < deadline, f"{job}'s account has no {cause}"
            time.sleep(0.1)


class Warehouses:
    """Answers each warehouse's WANTs and credit from `files`, and adds up the credit in each interval."""

    def __init__(self, limits, files):
        self.limits, self.files = limits, files
        self.credit = {name: collections.Counter() for name in limits}
        self.started = time.monotonic()
        for name in limits:
            threading.Thread(target=self.upload, args=(name,), daemon=True).start()

    def upload(self, warehouse):
        with contextlib.suppress(ConnectionError):
            client = Client(warehouse)
            while len(words := client.line().split()) in (2, 5):
                if words[0] == "WANT":
                    _, name, size, digest = entry(warehouse, words[1], self.files[words[1]])
                    client.socket.sendall(f"READY {name} {size} {digest}\n".encode())
                    continue
                _, interval, name, offset, size = words
                self.credit[warehouse][int(interval)] += int(size)
                piece = self.files[name][int(offset):int(offset) + int(size)]
                client.socket.sendall(f"DATA {name} {offset} {size}\n".encode() + piece)

    def check_limits(self, server_limit):
        for name, credit in self.credit.items():
            assert max(credit.values(), default=0) <= self.limits[name], name
        totals = sum(self.credit.values(), collections.Counter())
        assert max(totals.values()) <= server_limit
        assert max(totals) - min(totals) <= (time.monotonic() - self.started) / 0.1


def start_demo_warehouse(name, folder):
    """Runs demo/warehouse.sh, which ends when the server does."""
    script = os.path.join(os.path.dirname(os.path.abspath(__file__)), "../demo/warehouse.sh")
    return subprocess.Popen([script, "127.0.0.1", str(PORT), folder], env={**os.environ, "TOKEN": token(name)})


def export(folder, name, contents):
    """Gives the file its name only once it's complete."""
    os.makedirs(folder, exist_ok=True)
    with open(f"{folder}/.partial", "wb") as file:
        file.write(contents)
    os.rename(f"{folder}/.partial", f"{folder}/{name}")


def entry(warehouse, name, contents):
    return warehouse, name, len(contents), hashlib.sha256(contents).hexdigest()
