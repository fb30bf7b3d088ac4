# Helpers for the scripts that run the built program.
import collections, contextlib, datetime, json, os, signal, subprocess, time
import urllib.error, urllib.parse, urllib.request

URL = os.environ["URL"]
QUOTA, WINDOW, MAX_BODY = 100_000, 28 * 24 * 60, 20 << 20
DAY = 24 * 60
PASSWORD = "a password for this script"
WIDE = "\N{TELEVISION}"  # Four bytes, which is the most that a character takes.
token = ""

Source = collections.namedtuple("Source", "id path")


# To call another copy of the server, put its URL in front of the path.
def call(method, path, body=None, content_type="application/json", status=200):
    if isinstance(body, dict):
        body = json.dumps(body).encode()
    headers = {"content-type": content_type}
    if token:
        headers["authorization"] = f"Bearer {token}"
    began = time.monotonic()
    try:
        url = urllib.parse.urljoin(URL, path)
        reply = urllib.request.urlopen(urllib.request.Request(url, body, headers, method=method))
    except urllib.error.HTTPError as refusal:
        reply = refusal
    text = reply.read()
    print(f"{time.monotonic() - began:5.1f} s  {method} {path} {reply.status}", flush=True)
    assert reply.status == status, text[:300]
    return json.loads(text) if text else None


def stamp(minute):
    return datetime.datetime.fromtimestamp(minute * 60, datetime.timezone.utc).strftime("%Y-%m-%dT%H:%M:00Z")


def minute_of(text):
    return int(datetime.datetime.fromisoformat(text.replace("Z", "+00:00")).timestamp()) // 60


def today():
    return int(time.time()) // 60 // DAY * DAY


# The window moves at midnight, so a script that depends on its start doesn't begin just before it.
def wait_if_near_midnight():
    seconds_left = (today() + DAY) * 60 - time.time()
    if seconds_left < 120:
        time.sleep(seconds_left + 1)


def line(program_id, title, start, end):
    return f"{program_id},{title},{stamp(start)},{stamp(end)}\n".encode()


def part(name, lines):
    head = f'--cut\r\ncontent-disposition: form-data; name="file"; filename="{name}"\r\n\r\nid,title,start,end\n'
    return head.encode() + b"".join(lines) + b"\r\n"


def upload_parts(source, parts, status=201, query=""):
    body = b"".join(parts) + b"--cut--\r\n"
    return call("POST", f"{source.path}/files{query}", body, "multipart/form-data; boundary=cut", status)


def upload(source, name, lines, status=201, query=""):
    return upload_parts(source, [part(name, lines)], status, query)


def upload_in_full_files(source, lines, query=""):
    per_file = (MAX_BODY - 200) // max(map(len, lines))
    for at in range(0, len(lines), per_file):
        upload(source, f"{at}.csv", lines[at:at + per_file], query=query)


def longest(label, chars):
    return label.rjust(chars, WIDE)


def new_channel(name):
    return f"/channels/{call('POST', '/channels', {'name': name}, status=201)['id']}"


def new_source(channel, name):
    source_id = call("POST", f"{channel}/sources", {"name": name}, status=201)["id"]
    return Source(source_id, f"{channel}/sources/{source_id}")


def wait_until_up(server):
    for _ in range(600):
        try:
            return urllib.request.urlopen(f"{server.url}/healthz").close()
        except OSError:
            assert server.poll() is None, "the server stopped"
            time.sleep(0.1)
    raise AssertionError("the server didn't start")


# Runs the server, with the admin signed in.
@contextlib.contextmanager
def running_server(**settings):
    global token
    env = {**os.environ, "ADMIN_NAME": "admin", "ADMIN_PASSWORD": PASSWORD, **settings}
    server = subprocess.Popen(os.environ["PROGRAM"], env=env)
    server.url = f"http://127.0.0.1:{env['PORT']}"
    try:
        wait_until_up(server)
        token = call("POST", "/login", {"name": "admin", "password": PASSWORD})["token"]
        yield server
    finally:
        server.send_signal(signal.SIGCONT)
        server.terminate()
        server.wait()
