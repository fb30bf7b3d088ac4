#!/usr/bin/env python3
# Fills a channel to its quota on the built program, and checks every minute of its timeline.
from desk import (
    MAX_BODY, QUOTA, WINDOW, call, line, longest, minute_of, new_channel, new_source, running_server, stamp,
    upload, upload_in_full_files,
)


def check_timeline(channel, title_at):
    timeline = call("GET", f"{channel}/timeline")
    minute = minute_of(timeline["start"])
    assert minute_of(timeline["end"]) == minute + WINDOW
    for entry in timeline["entries"]:
        end = minute_of(entry["end"])
        assert minute_of(entry["start"]) == minute < end, entry
        assert all(entry["title"] == title_at(each) for each in range(minute, end)), entry
        minute = end
    assert minute == minute_of(timeline["end"])


def run():
    channel = new_channel("Largest")
    high, low = (new_source(channel, longest(name, 100)) for name in "ab")

    # The programs begin tomorrow, so they all count toward the quota even if midnight passes.
    first = minute_of(call("GET", f"{channel}/timeline")["start"]) + 24 * 60
    last = first + WINDOW

    # One program for each minute gives the most entries, and the rest are the slowest to merge.
    upload_in_full_files(high, [line(longest("s", 100), longest(str(m), 200), m, m + 1) for m in range(first, last)])
    long = [
        line(longest(f"{i * 7919 % QUOTA:06}", 100), longest("long", 200), first, last) for i in range(QUOTA - WINDOW)
    ]
    upload_in_full_files(low, long[1:])
    upload(low, "one.csv", long[:1])
    assert upload(low, "over.csv", [line("x", "x", first, last)], status=409)["error"] == "quota"

    # A replacement counts in place of the file that it replaces.
    assert upload(low, "one.csv", long[:2], status=409, query="?replace=true")["error"] == "quota"
    upload(low, "one.csv", long[:1], query="?replace=true")

    # Listings that are past don't count, so a body can be full of the shortest lines.
    past = line("x", "x", 0, 1)
    upload(low, "past.csv", [past] * ((MAX_BODY - 200) // len(past)))

    def short_title(minute):
        return "No listing" if minute < first else longest(str(minute), 200)

    call("POST", f"{channel}/merge")
    check_timeline(channel, short_title)
    call("POST", f"{channel}/pins", {"title": "Pin", "start": stamp(first), "end": stamp(first + 9)}, status=201)

    call("PUT", f"{channel}/ranking", {"source_ids": [low.id, high.id]})
    call("POST", f"{channel}/merge")
    check_timeline(channel, lambda m: "No listing" if m < first else "Pin" if m < first + 9 else longest("long", 200))
    call("DELETE", low.path, status=204)


with running_server():
    run()
