"""Starts and calls the built server, for the scripts beside this file."""
import json, os, subprocess, time, urllib.error, urllib.request
from contextlib import contextmanager

HEAD = {"name": "sensei", "password": "a password for this test"}


def call(method, path, body=None, token=""):
    headers = {"content-type": "application/json"}
    if token:
        headers["authorization"] = "Bearer " + token
    data = None if body is None else json.dumps(body).encode()
    request = urllib.request.Request(os.environ["URL"] + path, data, headers, method=method)
    try:
        with urllib.request.urlopen(request, timeout=60) as reply:
            return reply.status, reply.read().decode("utf-8-sig")
    except urllib.error.HTTPError as refusal:
        return refusal.code, refusal.read().decode()


def expect(status, method, path, body=None, token=""):
    began = time.time()
    got, text = call(method, path, body, token)
    print(f"{method} {path}: {got} in {time.time() - began:.2f} s")
    assert got == status, text
    return text


def wait_until_up():
    for _ in range(600):
        try:
            return call("GET", "/healthz")
        except OSError:
            time.sleep(0.1)
    raise SystemExit("the server didn't start")


@contextmanager
def running():
    """Runs the server until the block ends, and gives the head instructor's token."""
    settings = {**os.environ, "HEAD_NAME": HEAD["name"], "HEAD_PASSWORD": HEAD["password"]}
    server = subprocess.Popen([os.environ["PROGRAM"]], env=settings)
    try:
        wait_until_up()
        yield json.loads(expect(200, "POST", "/login", HEAD))["token"]
    finally:
        server.terminate()
        server.wait()
