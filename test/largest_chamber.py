#!/usr/bin/env python3
"""Runs the built server with the largest chamber that it allows, on real sockets, files and time."""
import csv
import datetime
import http.client
import io
import json
import os
import subprocess
import threading
import time
from concurrent.futures import ThreadPoolExecutor

SEATS = 10_000
ADMIN = {"name": "admin", "password": "a long password"}
PORT = int(os.environ["PORT"])
kept = threading.local()


def start():
    settings = {"ADMIN_NAME": ADMIN["name"], "ADMIN_PASSWORD": ADMIN["password"], "TIME_ZONE": "UTC"}
    with open("server.log", "a") as log:
        server = subprocess.Popen(
            [os.environ["PROGRAM"]], env=os.environ | settings, stdout=subprocess.PIPE, stderr=log
        )
    assert server.stdout.readline(), "the server didn't start"
    return server


def connect():
    return http.client.HTTPConnection("127.0.0.1", PORT, timeout=60)


def call(caller, method, path, body=None):
    """Returns the response's headers and text. Each thread keeps one connection."""
    if not getattr(kept, "connection", None):
        kept.connection = connect()
    headers = caller | {"content-type": "application/json"}
    kept.connection.request(method, path, body and json.dumps(body), headers)
    response = kept.connection.getresponse()
    text = response.read().decode("utf-8-sig")
    assert response.status < 300, f"{method} {path}: {response.status} {text}"
    return response.headers, text


def get(caller, path):
    return call(caller, "GET", path)[1]


def for_each_seat(action):
    with ThreadPoolExecutor(32) as pool:
        list(pool.map(action, range(SEATS)))


def badge(seat):
    return f"{seat:0128}"


def wait_for_change(stream):
    while (line := stream.readline()) != b"event: changed\n":
        assert line, "the stream ended"


def today():
    return datetime.datetime.now(datetime.timezone.utc).date()


first_day = today()
server = start()
try:
    admin = {"cookie": call({}, "POST", "/login", ADMIN)[0]["set-cookie"].split(";")[0]}
    key = json.loads(call(admin, "POST", "/doors", {"name": "North"})[1])["key"]
    door = {"authorization": f"Bearer {key}"}
    everyone = {"numerator": 1, "denominator": 1}
    orders = {"seats": SEATS, "vacancies": 0, "fraction": everyone, "bell_seconds": 3}
    call(admin, "PUT", "/orders", orders)

    def enroll_and_enter(seat):
        member = {"name": "Å" * 195 + f"{seat:05}", "badge": badge(seat)}
        call(admin, "PUT", f"/members/{seat:064}", member)
        call(door, "POST", "/swipes", {"badge": badge(seat), "direction": "entry"})

    for_each_seat(enroll_and_enter)
    call(admin, "POST", "/sitting/open")

    # Everything is really on the disk.
    server.kill()
    server.wait()
    server = start()
    kept.connection = None
    assert json.loads(get(admin, "/chamber"))["count"] == SEATS
    assert len(json.loads(get(admin, "/members"))["members"]) == SEATS
    for path in ["/board", "/speaker"]:
        assert get(admin, path).count("<li>") == SEATS

    # A page hears of the swipe, and then of the suspension, which takes the whole bell.
    listener = connect()
    listener.request("GET", "/events", headers=admin)
    stream = listener.getresponse()
    wait_for_change(stream)
    before_swipe = time.time()
    call(door, "POST", "/swipes", {"badge": badge(0), "direction": "exit"})
    wait_for_change(stream)
    while json.loads(get(admin, "/chamber"))["status"] == "bell":
        wait_for_change(stream)
    assert time.time() - before_swipe > 2.99
    assert "Sitting suspended" in get(admin, "/board")

    days = sorted({first_day, today()})  # Midnight may have passed.
    rows = [row for day in days for row in csv.DictReader(io.StringIO(get(admin, f"/record/{day}")))]
    assert [int(row["number"]) for row in rows] == list(range(1, 2 * SEATS + 6))
    assert [row["event"] for row in rows[-4:]] == ["opened", "left", "bell_started", "suspended"]

    server.terminate()
    assert server.wait(30) == 0, "the server didn't stop cleanly"
finally:
    server.kill()
