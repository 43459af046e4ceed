#!/usr/bin/env python3
"""Runs src/web/live.js on the built server's own pages and events, in a stand-in for a browser."""
import re
import sys

sys.dont_write_bytecode = True
from browser.runner import open_tab, run_tests, skip_without_engine
from browser.tab import Tab
from service import Server, call, log_in


def set_bell(seconds):
    everyone = {"numerator": 1, "denominator": 1}
    orders = {"seats": 2, "vacancies": 0, "fraction": everyone, "bell_seconds": seconds}
    call(admin, "PUT", "/orders", orders)


def swipe(name, direction):
    call(admin, "POST", f"/members/{name}/swipes", {"direction": direction})


def enroll(id, name):
    call(admin, "PUT", f"/members/{id}", {"name": name, "badge": id})


def headline(tab):
    return tab.texts("h1") + tab.texts("strong")


def with_time_left(response, ms):
    """The server's clock is real, so this pins the one figure that depends on it."""
    status, page = response
    page, found = re.subn(r'(data-remaining-ms=")\d+', rf"\g<1>{ms}", page)
    assert found == 1
    return status, page


def set_up():
    """A new sitting with Ann and Bo, who are both needed, and a bell of four minutes."""
    call(admin, "POST", "/sitting/adjourn", allowed=[409])
    set_bell(240)
    for name in ["Ann", "Bo"]:
        swipe(name, "entry")
    call(admin, "POST", "/sitting/open")


def test_both_pages_follow_each_swipe_at_once():
    board, speaker = open_tab(admin, "/board"), open_tab(admin, "/speaker")
    for direction, shown, names in [
        ("exit", ["Quorum bell", "1"], ["Bo"]),
        ("entry", ["Sitting", "2"], ["Ann", "Bo"]),
    ]:
        swipe("Ann", direction)
        for tab in [board, speaker]:
            tab.catch_up()
            assert headline(tab) == shown and not tab.is_warning()
        assert board.texts("li") == names
        assert speaker.texts("h2")[0] == f"Present ({len(names)})"


def test_the_bell_counts_down_to_zero_and_no_further():
    tab = open_tab(admin, "/board")
    tab.wait(1_000)
    swipe("Ann", "exit")
    tab.hear()
    tab.deliver(*with_time_left(tab.fetch(), 70_500))
    for ms, shown in [
        (200, "1:11"),
        (400, "1:10"),
        (1_000, "1:09"),
        (10_000, "0:59"),
        (58_800, "0:01"),
        (200, "0:00"),
        (9_000, "0:00"),
    ]:
        tab.wait(ms)
        assert tab.countdown() == shown, (tab.countdown(), shown)


def test_a_slow_response_does_not_add_to_the_time_left():
    tab = open_tab(admin, "/board")
    swipe("Ann", "exit")
    tab.hear()
    response = with_time_left(tab.fetch(), 10_000)
    tab.wait(4_000)
    tab.deliver(*response)
    assert tab.countdown() == "0:06", tab.countdown()


def test_a_page_that_opens_during_a_bell_counts_down_without_an_event():
    swipe("Ann", "exit")
    tab = Tab(admin, "/board")
    minutes, seconds = map(int, tab.countdown().split(":"))
    assert 0 < minutes * 60 + seconds <= 240
    tab.wait(60_000)
    assert tab.countdown() == f"{minutes - 1}:{seconds:02}"


def test_a_suspension_shows_though_no_request_causes_it():
    set_bell(1)
    tab = open_tab(admin, "/board")
    swipe("Ann", "exit")
    tab.catch_up()
    if headline(tab) == ["Quorum bell", "1"]:  # On a slow machine, the second may be over already.
        tab.catch_up()
    assert headline(tab) == ["Sitting suspended", "1"]
    tab.wait(1_000)  # There's no countdown to draw.


def test_a_swipe_during_a_load_is_loaded_after_it():
    tab = open_tab(admin, "/board")
    swipe("Ann", "exit")
    tab.hear()
    stale = tab.fetch()
    swipe("Bo", "exit")
    tab.hear()
    assert tab.requests_waiting() == 1
    tab.deliver(*stale)
    tab.answer_all()
    assert headline(tab) == ["Quorum bell", "0"]


def test_a_lost_event_is_made_up_for_in_five_seconds():
    tab = open_tab(admin, "/board")
    swipe("Ann", "exit")
    tab.refresh()
    assert headline(tab) == ["Quorum bell", "1"]


def test_a_silent_connection_gets_a_warning_in_ten_seconds():
    tab = open_tab(admin, "/board")
    tab.wait(10_000)
    assert tab.is_warning()
    tab.answer_all()
    assert not tab.is_warning()


def test_a_page_warns_while_the_server_is_down_and_then_recovers():
    tab = open_tab(admin, "/board")
    server.kill()
    tab.catch_up()
    assert tab.is_warning() and headline(tab) == ["Sitting", "2"]
    server.start()
    swipe("Ann", "exit")
    tab.catch_up()
    assert not tab.is_warning() and headline(tab) == ["Quorum bell", "1"]


def test_a_response_that_is_not_the_page_gets_a_warning_and_does_no_damage():
    for response in [(200, "<p>Back soon.</p>"), (200, None), (502, "<main>Bad gateway</main>")]:
        tab = open_tab(admin, "/board")
        tab.wait(5_000)
        tab.deliver(*response)
        assert tab.is_warning() and headline(tab) == ["Sitting", "2"], response
        tab.refresh()
        assert not tab.is_warning() and headline(tab) == ["Sitting", "2"]


def test_a_refused_stream_is_opened_again():
    tab = open_tab(admin, "/board")
    tab.end_stream("CLOSED")
    tab.answer_all()
    tab.wait(3_000)
    swipe("Ann", "exit")
    tab.catch_up()
    assert headline(tab) == ["Quorum bell", "1"]


def test_a_screen_that_is_logged_out_reloads_to_get_the_form():
    screen = log_in("admin")
    tab = open_tab(screen, "/board")
    assert tab.script.value("fake.reloads") == 0
    call(screen, "POST", "/logout")
    tab.refresh()
    assert tab.script.value("fake.reloads") == 1 and tab.is_warning()


def test_no_refresh_moves_the_focus_or_scrolls_to_it():
    for path in ["/board", "/speaker", "/clerk"]:
        for tag in ["body", "a", "button", "input", "select", "textarea", "summary"]:
            for index in range(len(Tab(admin, path).texts(tag))):
                tab = open_tab(admin, path)
                tab.focus(tag, index)
                for direction in ["exit", "entry"]:
                    swipe("Ann", direction)
                    tab.refresh()
                    assert tab.focused() == [tag, tab.texts(tag)[index]], (path, tag, index)
                    assert tab.script.value("fake.scrolls") == 0, (path, tag, index)


def test_the_focus_stays_on_the_download_link():
    tab = open_tab(admin, "/speaker")
    link = ["a", "Download today's record"]
    tab.focus("a", tab.texts("a").index(link[1]))
    swipe("Ann", "exit")
    tab.catch_up()
    assert headline(tab) == ["Quorum bell", "1"] and tab.focused() == link, tab.focused()[0]
    tab.refresh()
    assert tab.focused() == link, tab.focused()[0]


def test_after_any_change_a_page_is_the_same_as_a_new_one():
    open_tabs = {path: open_tab(admin, path) for path in ["/board", "/speaker", "/clerk"]}
    for change in [
        lambda: call(admin, "POST", "/sitting/adjourn"),
        lambda: enroll("Cy", "Cy"),
        lambda: call(admin, "POST", "/roll-call"),
        lambda: swipe("Ann", "exit"),
        lambda: enroll("Ann", "Zoe"),
        lambda: enroll("Cy", "Al"),
        lambda: call(admin, "DELETE", "/members/Cy"),
        lambda: enroll("Ann", "Ann"),
        lambda: call(admin, "POST", "/roll-call/cancel"),
        lambda: swipe("Ann", "entry"),
        lambda: call(admin, "POST", "/sitting/open"),
    ]:
        change()
        for path, tab in open_tabs.items():
            tab.catch_up()
            assert tab.main() == Tab(admin, path).main(), path


def test_a_refresh_leaves_the_clerks_row_in_the_document():
    tab = open_tab(admin, "/clerk")
    tab.focus_on("member-Bo")
    for change in [lambda: enroll("Al", "Al"), lambda: swipe("Bo", "exit"), lambda: call(admin, "DELETE", "/members/Al")]:
        change()
        tab.catch_up()
        assert tab.focused_id() == "member-Bo" and tab.script.value("fake.focusings") == 1


def test_the_focus_follows_a_renamed_member_and_goes_beside_a_removed_one():
    for name, neighbor in [("Axel", "member-Bo"), ("Cy", "member-Bo"), ("Al", "member-Ann")]:
        enroll("new", "Zoe")
        tab = open_tab(admin, "/clerk")
        tab.focus_on("member-new")
        enroll("new", name)
        tab.refresh()
        assert tab.focused_id() == "member-new"
        call(admin, "DELETE", "/members/new")
        tab.catch_up()
        assert tab.focused_id() == neighbor and tab.script.value("fake.scrolls") == 0


skip_without_engine()
with Server() as server:
    admin = log_in("admin")
    for name in ["Ann", "Bo"]:
        enroll(name, name)
    run_tests(globals(), set_up)
