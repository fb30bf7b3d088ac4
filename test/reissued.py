#!/usr/bin/env python3
# Merges channels that are at their quota and have many issues, on the built program.
import random
from desk import (
    DAY, QUOTA, WINDOW, call, line, minute_of, new_channel, new_source, part, running_server, stamp, today, upload,
    upload_in_full_files, upload_parts, wait_if_near_midnight,
)


def all_files(source):
    page = call("GET", f"{source.path}/files")
    files = page["items"]
    while page.get("next"):
        page = call("GET", f"{source.path}/files?after={page['next']}")
        files += page["items"]
    return files


def only_the_latest_of_200_issues_shows():
    channel = new_channel("Daily")
    source, first = new_source(channel, "feed"), today()
    ages = list(range(200))
    random.Random(1).shuffle(ages)
    for age in ages:
        lines = [line(f"{age}-{i}", f"{age}-{i}", first + 80 * i, first + 80 * (i + 1)) for i in range(500)]
        upload(source, "week.csv", lines, query=f"?issued={stamp(first - age * DAY)}")

    assert call("POST", f"{channel}/merge") == {"entry_count": 501, "no_listing_minutes": 320}
    entries = call("GET", f"{channel}/timeline")["entries"]
    assert [(entry["title"], minute_of(entry["start"]), entry["issued"]) for entry in entries[:500]] == [
        (f"0-{i}", first + 80 * i, stamp(first)) for i in range(500)
    ]
    assert [file["is_superseded"] for file in all_files(source)] == [age > 0 for age in ages]
    assert upload(source, "more.csv", [line("x", "x", first, first + WINDOW)], status=409)["error"] == "quota"


# The short issues cut each long program 2,000 times, so a merge can't afford to make the pieces.
def short_issues_cut_every_long_program():
    channel = new_channel("Cut")
    source, first = new_source(channel, "feed"), today()
    cuts = range(first + 1, first + 4_000, 2)
    long = [line(f"{i:06}", "Long", first, first + WINDOW) for i in range(QUOTA - len(cuts))]
    upload_in_full_files(source, long, query=f"?issued={stamp(first - DAY)}")
    for at in (0, 1_000):
        parts = [part(f"{m}.csv", [line("s", "Short", m, m + 1)]) for m in cuts[at:at + 1_000]]
        upload_parts(source, parts, query=f"?issued={stamp(first)}")

    # Files with no listings have no quota. These are all older, and each has the whole window.
    for age in range(2, 7):
        query = f"?issued={stamp(first - age * DAY)}&from={stamp(first)}&to={stamp(first + WINDOW)}"
        added = upload_parts(source, [part(f"{i}.csv", []) for i in range(1_000)], query=query)
        assert all(file["is_superseded"] for file in added["items"])

    call("POST", f"{channel}/merge")
    entries = call("GET", f"{channel}/timeline")["entries"]
    assert [(minute_of(entry["start"]), entry["program_id"]) for entry in entries] == [
        (m, "s" if m in cuts else "000000") for m in range(first, cuts[-1] + 2)
    ]


wait_if_near_midnight()
with running_server():
    only_the_latest_of_200_issues_shows()
    short_issues_cut_every_long_program()
