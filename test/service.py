"""What the scripts share: running the built server, and calling it."""
import collections
import contextlib
import datetime
import fcntl
import json
import os
import subprocess
import time
import urllib.error
import urllib.request

ADMIN = "the admin's token for this script"
MASTER_DAY = datetime.date(2024, 3, 10)
slowest = collections.defaultdict(float)

# Scripts are started side by side. They take turns here, so that none times another's load.
turn = open(__file__)
fcntl.flock(turn, fcntl.LOCK_EX)


def call(token, method, path, body=None, expect=200, label=None):
    request = urllib.request.Request(
        os.environ["URL"] + path,
        data=None if body is None else json.dumps(body).encode(),
        method=method,
        headers={"Authorization": f"Bearer {token}", "Content-Type": "application/json"},
    )
    began = time.monotonic()
    try:
        reply = urllib.request.urlopen(request, timeout=60)
    except urllib.error.HTTPError as refusal:
        reply = refusal
    text = reply.read()
    if label:
        slowest[label] = max(slowest[label], time.monotonic() - began)
    assert reply.status == expect, (method, path, reply.status, text[:300])
    return json.loads(text) if text else None


def wait_until_up():
    for _ in range(600):
        try:
            return urllib.request.urlopen(os.environ["URL"] + "/healthz", timeout=5)
        except OSError:
            time.sleep(0.1)
    raise TimeoutError("the server didn't start")


def add_account(name, role):
    account = call(ADMIN, "POST", "/accounts", {"name": name, "role": role}, 201)
    return call(ADMIN, "POST", f"/accounts/{account['id']}/token", expect=201)["token"]


def key(kind, number):
    """A key that's as long as one can be."""
    return f"{kind}-{number}-".ljust(64, "x")


def put_story(curator, name, keys, expect=204):
    call(curator, "PUT", f"/stories/{name}", {"title": name, "records": keys}, expect, "save a story")


@contextlib.contextmanager
def running():
    with open("server.log", "w") as log:
        environment = os.environ | {"ADMIN_TOKEN": ADMIN}
        server = subprocess.Popen([os.environ["PROGRAM"]], env=environment, stderr=log)
    try:
        wait_until_up()
        yield
    except BaseException:
        with open("server.log") as log:
            print("".join(log.readlines()[-20:]))
        raise
    finally:
        server.terminate()
        server.wait()
        for label, seconds in slowest.items():
            print(f"{seconds:6.2f} s  {label}")
        slowest.clear()
