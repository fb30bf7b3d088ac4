#!/usr/bin/env python3
# Freezes a copy of the built program in the middle of a change, beside another copy. It takes
# about three minutes, so the gate doesn't run it. After `stet build`, run it on an empty database:
#
#   DATA=$(mktemp -d) PROGRAM=tmp/main PORT=8090 URL=http://127.0.0.1:8090 kit/bin/with-database slow/frozen.py
import os, signal, sys, time
from concurrent.futures import ThreadPoolExecutor

sys.path.append(os.path.join(os.path.dirname(__file__), "..", "test"))
from desk import DAY, call, line, new_channel, new_source, running_server, stamp, today, upload_in_full_files

FIRST = today() + DAY
LINES = [line(i, f"{i:0155}", FIRST + i % 30_000, FIRST + i % 30_000 + 1) for i in range(95_000)]


def large_channel(name):
    channel = new_channel(name)
    upload_in_full_files(new_source(channel, "feed"), LINES)
    return channel


def a_copy_freezes_early_in_a_merge(copy):
    channel = large_channel("Early")
    with ThreadPoolExecutor(1) as pool:
        merge = pool.submit(call, "POST", f"{copy.url}{channel}/merge", status=503)
        time.sleep(0.05)
        copy.send_signal(signal.SIGSTOP)
        try:
            time.sleep(130)
            new_source(channel, "sports")
            call("POST", f"{channel}/pins", {"title": "Pin", "start": stamp(FIRST), "end": stamp(FIRST + 9)}, status=201)
        finally:
            copy.send_signal(signal.SIGCONT)
        merge.result()

    assert call("GET", f"{channel}/timeline")["entries"][1]["title"] == "Pin"
    call("POST", f"{copy.url}{channel}/merge")


with running_server(), running_server(PORT=str(int(os.environ["PORT"]) + 1)) as copy:
    a_copy_freezes_early_in_a_merge(copy)
