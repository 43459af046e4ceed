#!/usr/bin/env python3
"""Works the built server's page for the clerk, in a stand-in for a browser."""
import http.client
import json
import os
import subprocess
import sys
import time

sys.dont_write_bytecode = True
from browser.tab import ENGINE, Tab

PORT = int(os.environ["PORT"])
PASSWORD = "a long password"
NAMES = ["Ann", "Bo", "Cy", "Di", "Ed"]
ORDERS = {"seats": 5, "vacancies": 0, "fraction": {"numerator": 3, "denominator": 5}, "bell_seconds": 240}

if not ENGINE:
    with open(os.environ["SKIP_FILE"], "w") as reason:
        reason.write("it needs libduktape, to run JavaScript")
    sys.exit()


def call(caller, method, path, body=None, allowed=()):
    connection = http.client.HTTPConnection("127.0.0.1", PORT, timeout=60)
    connection.request(method, path, body and json.dumps(body), caller | {"content-type": "application/json"})
    response = connection.getresponse()
    assert response.status < 300 or response.status in allowed, f"{method} {path}: {response.read()}"
    return response


def get(path):
    return json.load(call(admin, "GET", path))


def log_in(name):
    reply = call({}, "POST", "/login", {"name": name, "password": PASSWORD})
    return {"cookie": reply.headers["set-cookie"].split(";")[0]}


def add_clerk(name):
    call(admin, "POST", "/accounts", {"name": name, "password": PASSWORD, "role": "clerk"})
    return log_in(name)


def swipe(id, direction):
    call(admin, "POST", f"/members/{id}/swipes", {"direction": direction})


def present():
    return [member["id"] for member in get("/chamber")["present"]]


def open_tab(caller=None, path="/clerk"):
    tab = Tab(PORT, caller or first_clerk, path)
    tabs.append(tab)
    catch_up(tab)
    return tab


def catch_up(tab):
    tab.hear()
    tab.answer_all()


def refresh(tab):
    tab.wait(5_000)
    tab.answer_all()


def set_up():
    """As the ticket's cases begin: Ann, Bo and Cy are counted, in a sitting and a new roll call."""
    for path in ["/sitting/adjourn", "/roll-call/cancel"]:
        call(admin, "POST", path, allowed=[409])
    call(admin, "PUT", "/orders", ORDERS)
    for i, name in enumerate(NAMES):
        call(admin, "PUT", f"/members/{name.lower()}", {"name": name, "badge": name})
        swipe(name.lower(), "entry" if i < 3 else "exit")
    for path in ["/sitting/open", "/roll-call"]:
        call(admin, "POST", path)


def test_a_roll_call_is_run_from_the_page():
    tab = open_tab()
    tab.press("cancel")
    assert not get("/chamber")["roll_call"] and tab.focused_id() == "roll-call"
    tab.press("start")
    for id in ["ann", "bo", "di", "ed", "bo"]:
        tab.press(f"mark-{id}")
        assert tab.focused_id() == f"mark-{id}"
    assert tab.text("if-closed") == "Closing would give 3 against a quorum of 3"
    tab.press("close")
    assert present() == ["ann", "di", "ed"] and tab.focused_id() == "roll-call"
    assert tab.text("refusal") == "" and tab.script.value("fake.scrolls") == 0


def test_a_sitting_is_run_from_the_page():
    call(admin, "PUT", "/orders", ORDERS | {"bell_seconds": 1})
    tab = open_tab()
    tab.press("swipe-cy")
    assert present() == ["ann", "bo"] and tab.focused() == ["button", "Swipe in"]
    while get("/chamber")["status"] == "bell":
        time.sleep(0.1)
    tab.press("swipe-cy")
    for button, title in [("resume", "Sitting"), ("adjourn", "Not sitting"), ("open", "Sitting")]:
        tab.press(button)
        assert tab.texts("h1") == [title] and tab.focused_id() == "sitting"


def test_a_refusal_stays_until_the_next_press():  # The ticket's case 6.
    tab = open_tab()
    for button in ["adjourn", "close", "open"]:
        tab.press(button)
    words = "“Open the sitting” was refused: there's no quorum."
    assert tab.text("refusal") == words and tab.focused_id() == "open"
    refresh(tab)
    swipe("ann", "entry")
    refresh(tab)
    assert tab.text("refusal") == words and tab.texts("strong") == ["1"]
    tab.press("start")
    assert tab.text("refusal") == ""


def test_the_focus_stays_in_its_row_when_another_clerk_ends_the_roll_call():
    tab, other = open_tab(), open_tab(second_clerk)
    other.press("cancel")
    tab.press("mark-di")
    assert tab.text("refusal") == "“Mark Di (di)” was refused: no roll call is running."
    assert tab.focused_id() == "member-di"


def test_closing_never_overtakes_a_mark():
    tab = open_tab()
    for button in ["mark-ed", "mark-di", "mark-ann", "close"]:
        tab.click(button)
    assert tab.requests_waiting() == 1
    tab.answer_all()
    assert present() == ["ann", "di", "ed"]


def test_nothing_that_waits_behind_a_refused_press_is_sent():
    tab = open_tab()
    call(admin, "DELETE", "/members/ed")
    for button in ["mark-ed", "mark-di", "close"]:
        tab.click(button)
    tab.answer_all()
    assert get("/roll-call")["marked"] == []
    assert tab.text("refusal") == (
        "“Mark Ed (ed)” was refused: that member isn't on the roll. "
        "These were not sent: “Mark Di (di)”, “Close”."
    )


def test_a_press_that_is_not_confirmed_is_said_to_be_in_doubt():
    for response in [None, (0, None), (200, "<p>Back soon.</p>"), (503, {"message": "busy"})]:
        tab = open_tab()
        tab.click("mark-ann")
        if response:
            tab.deliver(*response)
        else:
            tab.wait(10_000)
        tab.answer_all()
        assert tab.text("refusal").startswith("“Mark Ann (ann)” may not have been done"), response
        tab.press("mark-bo")
        assert tab.text("refusal") == ""


def test_a_double_click_is_one_press():
    tab = open_tab()
    tab.press("cancel")
    tab.press("start")
    tab.click("close", detail=2)
    assert tab.requests_waiting() == 0

    # A touch screen may count quick taps on two rows as one double tap.
    tab.click("mark-ann")
    tab.click("mark-bo", detail=2)
    tab.answer_all()
    assert get("/roll-call")["marked"] == ["ann", "bo"]


with open("server.log", "a") as log:
    settings = {"ADMIN_NAME": "admin", "ADMIN_PASSWORD": PASSWORD}
    server = subprocess.Popen([os.environ["PROGRAM"]], env=os.environ | settings, stdout=subprocess.PIPE, stderr=log)
try:
    assert server.stdout.readline(), "the server didn't start"
    admin, tabs = log_in("admin"), []
    first_clerk, second_clerk = add_clerk("first"), add_clerk("second")
    for test in [value for name, value in globals().items() if name.startswith("test_")]:
        set_up()
        test()
        print("passed:", test.__name__)
        while tabs:
            tabs.pop().close()
finally:
    server.kill()
