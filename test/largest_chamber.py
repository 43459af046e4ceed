#!/usr/bin/env python3
"""Runs the built server with the largest chamber that it allows, on real sockets, files and time."""
import sys
import time
from concurrent.futures import ThreadPoolExecutor

sys.dont_write_bytecode = True
from service import Server, add_door, call, connect, get_json, log_in, read_record

SEATS = 10_000


def get(caller, path):
    return call(caller, "GET", path).text


def for_each_seat(action):
    with ThreadPoolExecutor(32) as pool:
        list(pool.map(action, range(SEATS)))


def badge(seat):
    return f"{seat:0128}"


def count():
    return get_json(admin, "/chamber")["count"]


def close_roll_call(event, counted):
    """Closes one that moves everybody, and returns how many seconds that took."""
    began = time.monotonic()
    call(admin, "POST", "/roll-call/close")
    took = time.monotonic() - began
    print(f"closing took {took:.2f} s")
    assert took < 2 and count() == counted
    *calls, closed = read_record(admin)[-SEATS - 1 :]
    assert [row["member_id"] for row in calls] == [f"'{seat:064}" for seat in range(SEATS)]
    assert {(row["event"], row["count"], row["detail"]) for row in calls} == {(event, str(counted), "corrected")}
    assert closed["event"] == "roll_call_closed"
    return took


def swipe_everyone_by_hand(direction):
    for_each_seat(lambda seat: call(admin, "POST", f"/members/{seat:064}/swipes", {"direction": direction}))


def timed(method, path):
    began = time.monotonic()
    text = call(admin, method, path).text
    print(f"{method} {path[:20]} gave {len(text)} characters, and took {time.monotonic() - began:.3f} s")
    return text


def wait_for_change(stream):
    while (line := stream.readline()) != b"event: changed\n":
        assert line, "the stream ended"


with Server() as server:
    admin = log_in("admin")
    door = add_door(admin, "North")
    everyone = {"numerator": 1, "denominator": 1}
    orders = {"seats": SEATS, "vacancies": 0, "fraction": everyone, "bell_seconds": 3}
    call(admin, "PUT", "/orders", orders)

    def enroll_and_enter(seat):
        member = {"name": "Å" * 195 + f"{seat:05}", "badge": badge(seat)}
        call(admin, "PUT", f"/members/{seat:064}", member)
        call(door, "POST", "/swipes", {"badge": badge(seat), "direction": "entry"})

    for_each_seat(enroll_and_enter)
    call(admin, "POST", "/sitting/open")

    # Everything is really on the disk.
    server.restart()
    assert count() == SEATS
    assert len(get_json(admin, "/members")["members"]) == SEATS
    for path in ["/board", "/speaker"]:
        assert get(admin, path).count("<li>") == SEATS

    # A page hears of the swipe, and then of the suspension, which takes the whole bell.
    listener = connect()
    listener.request("GET", "/events", headers=admin)
    stream = listener.getresponse()
    wait_for_change(stream)
    before_swipe = time.time()
    call(door, "POST", "/swipes", {"badge": badge(0), "direction": "exit"})
    wait_for_change(stream)
    while get_json(admin, "/chamber")["status"] == "bell":
        wait_for_change(stream)
    assert time.time() - before_swipe > 2.99
    assert "Sitting suspended" in get(admin, "/board")

    rows = read_record(admin)
    assert [int(row["number"]) for row in rows] == list(range(1, 2 * SEATS + 6))
    assert [row["event"] for row in rows[-4:]] == ["opened", "left", "bell_started", "suspended"]

    # A roll call moves everybody out, and another moves them back in.
    call(admin, "POST", "/sitting/adjourn")
    call(door, "POST", "/swipes", {"badge": badge(0), "direction": "entry"})
    call(admin, "POST", "/roll-call")
    took = close_roll_call("called_absent", counted=0)
    call(admin, "POST", "/roll-call")
    for_each_seat(lambda seat: call(admin, "PUT", f"/roll-call/marks/{seat:064}"))
    assert len(get_json(admin, "/roll-call")["marked"]) == SEATS
    assert timed("GET", "/clerk").count(">Unmark<") == SEATS
    close_roll_call("called_present", counted=SEATS)

    # Everybody has a swipe to undo, even after a restart, until a closing or an adjournment.
    call(admin, "POST", "/sitting/open")
    call(admin, "POST", "/roll-call")
    swipe_everyone_by_hand("exit")
    server.restart()
    assert timed("GET", "/clerk").count(">Undo<") == SEATS
    timed("POST", f"/members/{0:064}/swipes/undo")
    assert count() == 1
    began = time.monotonic()
    timed("POST", "/roll-call/close")
    assert time.monotonic() - began < 2 and ">Undo<" not in get(admin, "/clerk")
    swipe_everyone_by_hand("entry")
    timed("POST", "/sitting/adjourn")
    assert count() == SEATS and ">Undo<" not in get(admin, "/clerk")

    # Everybody's swipe is refused, for a key that was used before, and one roll call accounts for them all.
    reusing = door | {"idempotency-key": "used"}
    call(reusing, "POST", "/swipes", {"badge": "nobody", "direction": "exit"})

    def refuse_exit(seat):
        swipe = {"badge": badge(seat), "direction": "exit"}
        assert call(reusing, "POST", "/swipes", swipe, allowed=[409]).status == 409

    for_each_seat(refuse_exit)
    assert timed("GET", "/clerk").split('<p id="refused">')[1].split("</p>")[0].count("(") == SEATS
    assert all('id="refused"' in timed("GET", path) for path in ["/board", "/speaker"])
    call(admin, "POST", "/roll-call")
    for_each_seat(lambda seat: call(admin, "PUT", f"/roll-call/marks/{seat:064}"))
    began = time.monotonic()
    timed("POST", "/roll-call/close")
    assert time.monotonic() - began < 2 and 'id="refused"' not in get(admin, "/clerk")

    # The server is killed later and later in a closing, which is all there or not at all.
    call(admin, "POST", "/roll-call")
    rows_before = len(read_record(admin))
    for share in [0.3, 0.6, 0.8, 0.9, 1, 1.2, 1.5]:
        closer = connect()
        closer.request("POST", "/roll-call/close", headers=admin)
        time.sleep(took * share)
        server.restart()
        chamber = get_json(admin, "/chamber")
        found = (chamber["count"], chamber["roll_call"], len(read_record(admin)) - rows_before)
        assert found in [(SEATS, True, 0), (0, False, SEATS + 1)], found
        if not chamber["roll_call"]:
            break

    server.process.terminate()
    assert server.process.wait(30) == 0, "the server didn't stop cleanly"
