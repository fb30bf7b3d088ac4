#!/usr/bin/env python3
# Merges several of the slowest channels at once, on the built program with one core. Meanwhile
# editors make every kind of change to other channels, and all of it has to succeed.
import itertools, signal, time
from concurrent.futures import ThreadPoolExecutor
from desk import (
    QUOTA, WINDOW, call, line, longest, minute_of, new_channel, new_source, running_server, stamp,
    upload, upload_in_full_files,
)


def edit_in_every_way(name, first):
    channel = new_channel(name)
    source = new_source(channel, "feed")
    call("PUT", f"{channel}/ranking", {"source_ids": [source.id]})
    file = upload(source, "a.csv", [line("f", "Film", first, first + 60)])["items"][0]
    pin = {"title": "Pin", "start": stamp(first), "end": stamp(first + WINDOW)}
    call("DELETE", f"{channel}/pins/{call('POST', f'{channel}/pins', pin, status=201)['id']}", status=204)
    call("DELETE", f"{source.path}/files/{file['id']}", status=204)
    call("DELETE", source.path, status=204)
    assert call("POST", f"{channel}/merge") == {"entry_count": 1, "no_listing_minutes": WINDOW}


# A slower machine would keep the core for longer, so this finds the same faults on a fast one.
def stall(server):
    time.sleep(1.5)
    server.send_signal(signal.SIGSTOP)
    time.sleep(4)
    server.send_signal(signal.SIGCONT)


def run(server):
    large = [new_channel(f"Large {i}") for i in range(4)]
    first = minute_of(call("GET", f"{large[0]}/timeline")["start"])

    # Each program covers the window, and they differ only at the ends of their titles.
    lines = [
        line(longest("p", 100), longest(f"{i * 7919 % QUOTA:06}", 200), first, first + 2 * WINDOW)
        for i in range(QUOTA)
    ]
    for channel in large:
        upload_in_full_files(new_source(channel, "feed"), lines)

    with ThreadPoolExecutor(len(large) + 1) as pool:
        merges = [pool.submit(call, "POST", f"{channel}/merge") for channel in large]
        pool.submit(stall, server)
        names = (f"Small {i}" for i in itertools.count())
        while not all(merge.done() for merge in merges):
            edit_in_every_way(next(names), first)

        for merge in merges:
            assert merge.result() == {"entry_count": 1, "no_listing_minutes": 0}


with running_server(STET_CORES="1") as server:
    run(server)
