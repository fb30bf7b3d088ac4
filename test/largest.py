#!/usr/bin/env python3
# Fills a channel to its quota on the built program, and checks every minute of its timeline.
import datetime, json, os, subprocess, time, urllib.error, urllib.request

URL = os.environ["URL"]
QUOTA, WINDOW, MAX_BODY = 100_000, 28 * 24 * 60, 20 << 20
PASSWORD = "a password for this script"
WIDE = "\N{TELEVISION}"  # Four bytes, which is the most that a character takes.
token = ""


def call(method, path, body=None, content_type="application/json", status=200):
    if isinstance(body, dict):
        body = json.dumps(body).encode()
    headers = {"content-type": content_type}
    if token:
        headers["authorization"] = f"Bearer {token}"
    began = time.monotonic()
    try:
        reply = urllib.request.urlopen(urllib.request.Request(URL + path, body, headers, method=method))
    except urllib.error.HTTPError as refusal:
        reply = refusal
    text = reply.read()
    print(f"{time.monotonic() - began:5.1f} s  {method} {path} {reply.status}", flush=True)
    assert reply.status == status, text[:300]
    return json.loads(text) if text else None


def stamp(minute):
    return datetime.datetime.fromtimestamp(minute * 60, datetime.timezone.utc).strftime("%Y-%m-%dT%H:%M:00Z")


def minute_of(text):
    return int(datetime.datetime.fromisoformat(text.replace("Z", "+00:00")).timestamp()) // 60


def line(program_id, title, start, end):
    return f"{program_id},{title},{stamp(start)},{stamp(end)}\n".encode()


def upload(source, name, lines, status=201):
    head = f'--cut\r\ncontent-disposition: form-data; name="file"; filename="{name}"\r\n\r\nid,title,start,end\n'
    body = head.encode() + b"".join(lines) + b"\r\n--cut--\r\n"
    return call("POST", f"{source}/files", body, "multipart/form-data; boundary=cut", status)


def upload_in_full_files(source, lines):
    per_file = (MAX_BODY - 200) // max(map(len, lines))
    for at in range(0, len(lines), per_file):
        upload(source, f"{at}.csv", lines[at:at + per_file])


def check_timeline(channel, title_at):
    timeline = call("GET", f"{channel}/timeline")
    minute = minute_of(timeline["start"])
    assert minute_of(timeline["end"]) == minute + WINDOW
    for entry in timeline["entries"]:
        end = minute_of(entry["end"])
        assert minute_of(entry["start"]) == minute < end, entry
        assert all(entry["title"] == title_at(each) for each in range(minute, end)), entry
        minute = end
    assert minute == minute_of(timeline["end"])


def longest(label, chars):
    return label.rjust(chars, WIDE)


def run():
    global token
    token = call("POST", "/login", {"name": "admin", "password": PASSWORD})["token"]
    channel = f"/channels/{call('POST', '/channels', {'name': 'Largest'}, status=201)['id']}"
    ids = [call("POST", f"{channel}/sources", {"name": longest(name, 100)}, status=201)["id"] for name in "ab"]
    high, low = (f"{channel}/sources/{each}" for each in ids)

    # The programs begin tomorrow, so they all count toward the quota even if midnight passes.
    first = minute_of(call("GET", f"{channel}/timeline")["start"]) + 24 * 60
    last = first + WINDOW

    # One program for each minute gives the most entries, and the rest are the slowest to merge.
    upload_in_full_files(high, [line(longest("s", 100), longest(str(m), 200), m, m + 1) for m in range(first, last)])
    upload_in_full_files(low, [
        line(longest(f"{i * 7919 % QUOTA:06}", 100), longest("long", 200), first, last) for i in range(QUOTA - WINDOW)
    ])
    assert upload(low, "over.csv", [line("x", "x", first, last)], status=409)["error"] == "quota"

    # Listings that are past don't count, so a body can be full of the shortest lines.
    past = line("x", "x", 0, 1)
    upload(low, "past.csv", [past] * ((MAX_BODY - 200) // len(past)))

    def short_title(minute):
        return "No listing" if minute < first else longest(str(minute), 200)

    call("POST", f"{channel}/merge")
    check_timeline(channel, short_title)
    call("POST", f"{channel}/pins", {"title": "Pin", "start": stamp(first), "end": stamp(first + 9)}, status=201)

    call("PUT", f"{channel}/ranking", {"source_ids": ids[::-1]})
    call("POST", f"{channel}/merge")
    check_timeline(channel, lambda m: "No listing" if m < first else "Pin" if m < first + 9 else longest("long", 200))
    call("DELETE", low, status=204)


def wait_until_up():
    for _ in range(600):
        try:
            return urllib.request.urlopen(f"{URL}/healthz").close()
        except OSError:
            assert server.poll() is None, "the server stopped"
            time.sleep(0.1)
    raise AssertionError("the server didn't start")


server = subprocess.Popen(os.environ["PROGRAM"], env={**os.environ, "ADMIN_NAME": "admin", "ADMIN_PASSWORD": PASSWORD})
try:
    wait_until_up()
    run()
finally:
    server.terminate()
    server.wait()
