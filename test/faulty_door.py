#!/usr/bin/env python3
"""A reader repeats one swipe all day, as if a badge were left on it. Its door has to keep working."""
import http.client
import json
import os
import socket
import subprocess
import uuid
from concurrent.futures import ThreadPoolExecutor

SENDERS, BATCHES, BATCH_SIZE = 64, 32, 50  # 102,400 swipes are just over one a second, for a day.
ADMIN = {"name": "admin", "password": "a long password"}
PORT = int(os.environ["PORT"])


def call(caller, method, path, body=None):
    """Returns the response's headers and JSON."""
    connection = http.client.HTTPConnection("127.0.0.1", PORT, timeout=60)
    headers = caller | {"content-type": "application/json"}
    connection.request(method, path, body and json.dumps(body), headers)
    response = connection.getresponse()
    text = response.read()
    assert response.status < 300, f"{method} {path}: {response.status} {text}"
    return response.headers, json.loads(text)


def repeat_swipe(_):
    """Sends a batch at a time on a plain socket, since http.client would take most of a minute."""
    body = json.dumps({"badge": "ann", "direction": "entry"})
    head = f"POST /swipes HTTP/1.1\r\nhost: localhost\r\nauthorization: {door['authorization']}\r\n"
    rest = f"content-type: application/json\r\ncontent-length: {len(body)}\r\n\r\n{body}"
    with socket.create_connection(("127.0.0.1", PORT), timeout=60) as connection:
        for _ in range(BATCHES):
            batch = (f"{head}idempotency-key: {uuid.uuid4()}\r\n{rest}" for _ in range(BATCH_SIZE))
            connection.sendall("".join(batch).encode())
            replies = b""
            while replies.count(b"}") < BATCH_SIZE:  # One ends each reply's JSON.
                received = connection.recv(65_536)
                assert received, "the server hung up"
                replies += received
            assert replies.count(b"HTTP/1.1 200 ") == BATCH_SIZE, replies[-300:]


settings = {"ADMIN_NAME": ADMIN["name"], "ADMIN_PASSWORD": ADMIN["password"]}
with open("server.log", "w") as log:
    server = subprocess.Popen(
        [os.environ["PROGRAM"]], env=os.environ | settings, stdout=subprocess.PIPE, stderr=log
    )
try:
    assert server.stdout.readline(), "the server didn't start"
    admin = {"cookie": call({}, "POST", "/login", ADMIN)[0]["set-cookie"].split(";")[0]}
    key = call(admin, "POST", "/doors", {"name": "North"})[1]["key"]
    door = {"authorization": f"Bearer {key}"}
    for name in ["ann", "bo"]:
        call(admin, "PUT", f"/members/{name}", {"name": name, "badge": name})

    with ThreadPoolExecutor(SENDERS) as pool:
        list(pool.map(repeat_swipe, range(SENDERS)))

    # The next member is counted, and a retry still isn't a second swipe.
    retrying, swipe = door | {"idempotency-key": "bo-1"}, {"badge": "bo", "direction": "entry"}
    for _ in range(2):
        assert call(retrying, "POST", "/swipes", swipe)[1] == {"outcome": "entered"}
    assert call(admin, "GET", "/chamber")[1]["count"] == 2
finally:
    server.kill()
