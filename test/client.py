"""How the scripts start the built server, and call it."""
import json
import os
import subprocess
import time
import urllib.error
import urllib.request

PASSWORD = "a long password"


def start(data="data"):
    settings = dict(os.environ, DATA=data, ADMIN_NAME="admin", ADMIN_PASSWORD=PASSWORD)
    process = subprocess.Popen([os.environ["PROGRAM"]], env=settings, stdout=subprocess.PIPE)
    assert process.stdout.readline(), "the server didn't start"
    return process


def send(token, method, path, body=None):
    """Returns the reply's status and body."""
    headers = {"content-type": "application/json"}
    if token:
        headers["authorization"] = f"Bearer {token}"
    data = None if body is None else json.dumps(body).encode()
    request = urllib.request.Request(os.environ["URL"] + path, data, headers, method=method)
    began = time.monotonic()
    try:
        reply = urllib.request.urlopen(request, timeout=330)
    except urllib.error.HTTPError as error:
        reply = error
    text = reply.read()
    if time.monotonic() - began > 0.5:
        print(f"{method} {path} took {time.monotonic() - began:.1f} s")
    return reply.status, text


def call(token, method, path, body=None, status=200):
    answered, text = send(token, method, path, body)
    assert answered == status, (method, path, answered, text[:500])
    return json.loads(text)


def log_in(name):
    return call(None, "POST", "/login", {"name": name, "password": PASSWORD})["token"]


def seated(admin, name, seat):
    token = call(None, "POST", "/join", {"name": name, "password": PASSWORD})["token"]
    call(admin, "PUT", f"/people/{name}", seat)
    return token


def file(token, changes, status=201):
    return call(token, "POST", "/requests", {"title": "t" * 2000, "changes": changes}, status)
