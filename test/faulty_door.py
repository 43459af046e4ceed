#!/usr/bin/env python3
"""A reader repeats one swipe all day, as if a badge were left on it. Its door has to keep working."""
import json
import socket
import sys
import uuid
from concurrent.futures import ThreadPoolExecutor

sys.dont_write_bytecode = True
from service import PORT, Server, add_door, call, get_json, log_in

SENDERS, BATCHES, BATCH_SIZE = 64, 32, 50  # 102,400 swipes are just over one a second, for a day.


def repeat_swipe(_):
    """Sends a batch at a time on a plain socket, since http.client would take most of a minute."""
    body = json.dumps({"badge": "ann", "direction": "entry"})
    head = f"POST /swipes HTTP/1.1\r\nhost: localhost\r\nauthorization: {door['authorization']}\r\n"
    rest = f"content-type: application/json\r\ncontent-length: {len(body)}\r\n\r\n{body}"
    with socket.create_connection(("127.0.0.1", PORT), timeout=60) as connection:
        for _ in range(BATCHES):
            batch = (f"{head}idempotency-key: {uuid.uuid4()}\r\n{rest}" for _ in range(BATCH_SIZE))
            connection.sendall("".join(batch).encode())
            replies = b""
            while replies.count(b"}") < BATCH_SIZE:  # One ends each reply's JSON.
                received = connection.recv(65_536)
                assert received, "the server hung up"
                replies += received
            assert replies.count(b"HTTP/1.1 200 ") == BATCH_SIZE, replies[-300:]


with Server():
    admin = log_in("admin")
    door = add_door(admin, "North")
    for name in ["ann", "bo"]:
        call(admin, "PUT", f"/members/{name}", {"name": name, "badge": name})

    with ThreadPoolExecutor(SENDERS) as pool:
        list(pool.map(repeat_swipe, range(SENDERS)))

    # The next member is counted, and a retry still isn't a second swipe.
    retrying, swipe = door | {"idempotency-key": "bo-1"}, {"badge": "bo", "direction": "entry"}
    for _ in range(2):
        assert json.loads(call(retrying, "POST", "/swipes", swipe).text) == {"outcome": "entered"}
    assert get_json(admin, "/chamber")["count"] == 2
