#!/usr/bin/env python3
# Freezes copies of the built program at different points of a change, beside a healthy copy. It
# takes about three minutes, so the gate doesn't run it. After `stet build`, run it like this:
#
#   DATA=$(mktemp -d) PROGRAM=tmp/main PORT=8090 URL=http://127.0.0.1:8090 kit/bin/with-database slow/frozen.py
import contextlib, itertools, os, signal, socket, sys, threading, time, urllib.parse
from concurrent.futures import ThreadPoolExecutor
from dataclasses import dataclass

sys.path.append(os.path.join(os.path.dirname(__file__), "..", "test"))
from desk import (
    DAY, call, line, new_channel, new_source, running_server, stamp, today, upload, upload_in_full_files,
    wait_if_near_midnight,
)

wait_if_near_midnight()
DATABASE = urllib.parse.urlsplit(os.environ["DATABASE_URL"])
FIRST = today() + DAY
LINES = [line(i, f"{i:0155}", FIRST + i % 30_000, FIRST + i % 30_000 + 1) for i in range(95_000)]
ports = itertools.count(int(os.environ["PORT"]) + 1)


# A copy that reaches the database through a relay, so that it can be frozen at an exact byte.
class Copy:
    def __init__(self, stack):
        self.direction, self.bytes_left = None, 0
        self.frozen, self.resumed = threading.Event(), threading.Event()
        listener = socket.create_server(("127.0.0.1", 0))
        threading.Thread(target=self.accept, args=[listener], daemon=True).start()
        address = f"{DATABASE.netloc.rpartition('@')[0]}@127.0.0.1:{listener.getsockname()[1]}"
        settings = {"PORT": str(next(ports)), "DATABASE_URL": DATABASE._replace(netloc=address).geturl()}
        self.server = stack.enter_context(running_server(STET_CORES="1", **settings))

    def accept(self, listener):
        while True:
            near, far = listener.accept()[0], socket.create_connection((DATABASE.hostname, DATABASE.port))
            for ends in [(near, far, "sent"), (far, near, "received")]:
                threading.Thread(target=self.relay, args=ends, daemon=True).start()

    def relay(self, source, sink, direction):
        with contextlib.suppress(OSError):
            while chunk := source.recv(65_536):
                if direction == self.direction:
                    self.bytes_left -= len(chunk)
                    if self.bytes_left < 0:
                        self.freeze()
                        self.resumed.wait()
                sink.sendall(chunk)
        with contextlib.suppress(OSError):
            sink.shutdown(socket.SHUT_WR)

    def freeze_after(self, count, direction):
        self.bytes_left, self.direction = count, direction

    def freeze(self):
        self.direction = None
        self.server.send_signal(signal.SIGSTOP)
        self.frozen.set()

    def resume(self):
        self.server.send_signal(signal.SIGCONT)
        self.resumed.set()


# These two are the kinds of point at which a copy freezes. `arm` is called as its change begins.
@dataclass
class AfterBytes:
    count: int
    direction: str

    def arm(self, copy):
        copy.freeze_after(self.count, self.direction)


@dataclass
class AfterSeconds:
    seconds: float

    def arm(self, copy):
        threading.Timer(self.seconds, copy.freeze).start()


def merge(channel, source, status):
    call("POST", f"{channel}/merge", status=status)


def replace_file(channel, source, status):
    upload(source, "0.csv", LINES[:50_000], status=status, query="?replace=true")


def large_channel(name):
    channel = new_channel(name)
    source = new_source(channel, "feed")
    upload_in_full_files(source, LINES)
    return channel, source


def saved(channel, source):
    return [call("GET", path) for path in [f"{channel}/timeline", f"{source.path}/files"]]


# Has the copy frozen in the change while the block runs.
@contextlib.contextmanager
def frozen_in(copy, change, channel, source, point, status):
    url = copy.server.url
    with ThreadPoolExecutor(1) as pool:
        point.arm(copy)
        reply = pool.submit(change, url + channel, source._replace(path=url + source.path), status)
        try:
            assert copy.frozen.wait(60), point
            yield
        finally:
            copy.resume()
        reply.result()


def a_long_freeze_frees_the_channel_and_saves_nothing(copy, channel, source, change, point):
    before = saved(channel, source)
    with frozen_in(copy, change, channel, source, point, 503):
        time.sleep(120)
        began = time.monotonic()
        new_source(channel, "sports")
        assert time.monotonic() - began < 10, point
        assert saved(channel, source) == before, point
        call("POST", f"{channel}/pins", {"title": "Pin", "start": stamp(FIRST), "end": stamp(FIRST + 9)}, status=201)
        pinned = saved(channel, source)

    assert saved(channel, source) == pinned and pinned[0]["entries"][1]["title"] == "Pin", point
    merge(copy.server.url + channel, source, 200)


def a_short_pause_fails_nothing(copy, channel, source, change, point):
    with frozen_in(copy, change, channel, source, point, 200 if change is merge else 201):
        time.sleep(8)


# The second copy only gets the lock when the first has lost it, and has no two minutes of its own.
def a_copy_freezes_as_it_waits_for_another(first, second, channel, source):
    with frozen_in(first, merge, channel, source, AfterBytes(1 << 20, "received"), 503):
        time.sleep(10)
        with frozen_in(second, merge, channel, source, AfterSeconds(0.05), 503):
            time.sleep(120)
            new_source(channel, "sports")


# Reading the listings, writing the entries, reading those back, and writing an upload's listings.
POINTS = [
    (merge, AfterBytes(1 << 20, "received")),
    (merge, AfterBytes(1 << 20, "sent")),
    (merge, AfterBytes(24 << 20, "received")),
    (replace_file, AfterBytes(1 << 20, "sent")),
]

with running_server(), contextlib.ExitStack() as stack:
    early = (merge, AfterSeconds(0.05))
    cases = [(a_long_freeze_frees_the_channel_and_saves_nothing, each) for each in [early, *POINTS]]
    cases += [(a_short_pause_fails_nothing, each) for each in POINTS]
    runs = [(case, Copy(stack), *large_channel(str(at)), *each) for at, (case, each) in enumerate(cases)]
    runs.append((a_copy_freezes_as_it_waits_for_another, Copy(stack), Copy(stack), *large_channel("Queued")))
    with ThreadPoolExecutor(len(runs)) as pool:
        started = []
        for run in runs:
            started.append(pool.submit(*run))
            time.sleep(3)
    failures = [(run[0].__name__, run[-1], each.exception()) for run, each in zip(runs, started) if each.exception()]
    assert not failures, "\n".join(map(str, failures))
