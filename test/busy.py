#!/usr/bin/env python3
# Merges several of the slowest channels at once, on the built program with one core.
from concurrent.futures import ThreadPoolExecutor
from desk import (
    QUOTA, WINDOW, call, line, longest, minute_of, new_channel, running_server, upload_in_full_files,
)


def new_source(channel, name):
    return f"{channel}/sources/{call('POST', f'{channel}/sources', {'name': name}, status=201)['id']}"


def run():
    large = [new_channel(f"Large {i}") for i in range(4)]
    first = minute_of(call("GET", f"{large[0]}/timeline")["start"])

    # Each program covers the window, and they differ only at the ends of their titles.
    lines = [
        line(longest("p", 100), longest(f"{i * 7919 % QUOTA:06}", 200), first, first + 2 * WINDOW)
        for i in range(QUOTA)
    ]
    with ThreadPoolExecutor(len(large)) as pool:
        for channel in large:
            upload_in_full_files(new_source(channel, "feed"), lines)

        merges = [pool.submit(call, "POST", f"{channel}/merge") for channel in large]
        for merge in merges:
            assert merge.result() == {"entry_count": 1, "no_listing_minutes": 0}


with running_server(STET_CORES="1"):
    run()
