#!/usr/bin/env python3
# Gives each of a channel's 100 sources a delay of its own, at the quota of listings, on the built program.
from desk import (
    DAY, QUOTA, WINDOW, call, line, minute_of, new_channel, new_source, running_server, today, upload,
    upload_in_full_files, wait_if_near_midnight,
)

SOURCES = 100


def set_delay(source, delay, status=200):
    return call("PUT", f"{source.path}/delay", {"delay_minutes": delay}, status=status)


def merged(channel):
    call("POST", f"{channel}/merge")
    return call("GET", f"{channel}/timeline")["entries"]


def run():
    channel, first = new_channel("Delayed"), today()
    sources = [new_source(channel, str(at)) for at in range(SOURCES)]
    starts = range(first, first + WINDOW, 40)[:QUOTA // SOURCES]
    for source in sources:
        upload(source, "a.csv", [line(start, "Short", start, start + 1) for start in starts])

    # These ended at 23:30 yesterday, so they only count once they're delayed by over half an hour.
    upload_in_full_files(sources[-1], [line("x", "Past", first - 60, first - 30)] * QUOTA)
    undelayed = merged(channel)
    set_delay(sources[-1], 30)
    assert set_delay(sources[-1], 31, status=409)["error"] == "quota"

    delays = [DAY - 13 * at for at in range(SOURCES - 1)] + [30]
    for source, delay in zip(sources[:-1], delays):
        set_delay(source, delay)
    assert [source["delay_minutes"] for source in call("GET", f"{channel}/sources")["items"]] == delays
    assert upload(sources[0], "over.csv", [line("x", "x", first - DAY, first - DAY + 1)], status=409)["error"] == "quota"

    # Each source is written over those that it outranks.
    winners = {start + delays[at]: (str(at), str(start)) for at in reversed(range(SOURCES)) for start in starts}
    shown = [entry for entry in merged(channel) if entry["kind"] == "feed"]
    assert all(minute_of(entry["end"]) == minute_of(entry["start"]) + 1 for entry in shown)
    assert {minute_of(entry["start"]): (entry["source"], entry["program_id"]) for entry in shown} == {
        minute: winner for minute, winner in winners.items() if minute < first + WINDOW
    }

    for source in sources:
        set_delay(source, 0)
    assert merged(channel) == undelayed


wait_if_near_midnight()
with running_server():
    run()
