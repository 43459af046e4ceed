#!/usr/bin/env python3
"""Works the built server's page for the clerk, in a stand-in for a browser."""
import random
import sys
import time

sys.dont_write_bytecode = True
from browser.runner import open_tab, run_tests, skip_without_engine
from service import PASSWORD, Server, call, get_json, log_in, read_record

NAMES = ["Ann", "Bo", "Cy", "Di", "Ed"]
ORDERS = {"seats": 5, "vacancies": 0, "fraction": {"numerator": 3, "denominator": 5}, "bell_seconds": 240}


def get(path):
    return get_json(admin, path)


def add_clerk(name):
    call(admin, "POST", "/accounts", {"name": name, "password": PASSWORD, "role": "clerk"})
    return log_in(name)


def swipe(id, direction):
    call(admin, "POST", f"/members/{id}/swipes", {"direction": direction})


def present():
    return [member["id"] for member in get("/chamber")["present"]]


def events():
    return [row["event"] for row in read_record(admin)]


def wait_for_room():
    """The store may take a second to notice it. Saving the same figures isn't a change, so that shows when."""
    for _ in range(100):
        if call(admin, "PUT", "/orders", get("/orders")["orders"], allowed=[507]).status == 200:
            return
        time.sleep(0.1)
    raise AssertionError("the store never found room again")


def open_page(caller=None):
    return open_tab(caller or first_clerk, "/clerk")


def set_up():
    """Ann, Bo and Cy are counted, in a sitting and a new roll call."""
    for path in ["/sitting/adjourn", "/roll-call/cancel"]:
        call(admin, "POST", path, allowed=[409])
    call(admin, "PUT", "/orders", ORDERS)
    for i, name in enumerate(NAMES):
        call(admin, "PUT", f"/members/{name.lower()}", {"name": name, "badge": name})
        swipe(name.lower(), "entry" if i < 3 else "exit")
    for path in ["/sitting/open", "/roll-call"]:
        call(admin, "POST", path)


def sit_without_ed():
    """Di is counted too, no roll call is running, and there's nothing to undo."""
    swipe("di", "entry")
    call(admin, "POST", "/roll-call/cancel")


def test_a_roll_call_is_run_from_the_page():
    tab = open_page()
    tab.press("cancel")
    assert not get("/chamber")["roll_call"] and tab.focused_id() == "roll-call"
    tab.press("start")
    for id in ["ann", "bo", "di", "ed", "bo"]:
        tab.press(f"mark-{id}")
        assert tab.focused_id() == f"mark-{id}"
    assert tab.text("if-closed") == "Closing would give 3 against a quorum of 3"
    tab.press("close")
    assert present() == ["ann", "di", "ed"] and tab.focused_id() == "roll-call"
    assert tab.text("failed-press") == "" and tab.script.value("fake.scrolls") == 0


def test_a_sitting_is_run_from_the_page():
    call(admin, "PUT", "/orders", ORDERS | {"bell_seconds": 1})
    tab = open_page()
    tab.press("swipe-cy")
    assert present() == ["ann", "bo"] and tab.focused() == ["button", "Swipe in"]
    while get("/chamber")["status"] == "bell":
        time.sleep(0.1)
    tab.press("swipe-cy")
    for button, title in [("resume", "Sitting"), ("adjourn", "Not sitting"), ("open", "Sitting")]:
        tab.press(button)
        assert tab.texts("h1") == [title] and tab.focused_id() == "sitting"


def test_a_refusal_stays_until_the_next_press():
    tab = open_page()
    for button in ["adjourn", "close", "open"]:
        tab.press(button)
    words = "“Open the sitting” was refused: there's no quorum."
    assert tab.text("failed-press") == words and tab.focused_id() == "open"
    tab.refresh()
    swipe("ann", "entry")
    tab.refresh()
    assert tab.text("failed-press") == words and tab.texts("strong") == ["1"]
    tab.press("start")
    assert tab.text("failed-press") == ""


def test_the_focus_stays_in_its_row_when_another_clerk_ends_the_roll_call():
    tab, other = open_page(), open_page(second_clerk)
    other.press("cancel")
    tab.press("mark-di")
    assert tab.text("failed-press") == "“Mark Di (di)” was refused: no roll call is running."
    assert tab.focused_id() == "member-di"


def test_closing_never_overtakes_a_mark():
    tab = open_page()
    for button in ["mark-ed", "mark-di", "mark-ann", "close"]:
        tab.click(button)
    assert tab.requests_waiting() == 1
    tab.answer_all()
    assert present() == ["ann", "di", "ed"]


def test_nothing_that_waits_behind_a_refused_press_is_sent():
    tab = open_page()
    call(admin, "DELETE", "/members/ed")
    for button in ["mark-ed", "mark-di", "close"]:
        tab.click(button)
    tab.answer_all()
    assert get("/roll-call")["marked"] == []
    assert tab.text("failed-press") == (
        "“Mark Ed (ed)” was refused: that member isn't on the roll. "
        "These were not sent: “Mark Di (di)”, “Close”."
    )


def test_a_press_that_is_not_confirmed_is_said_to_be_in_doubt():
    for response in [None, (0, None), (200, "<p>Back soon.</p>"), (503, {"message": "busy"})]:
        tab = open_page()
        tab.click("mark-ann")
        if response:
            tab.deliver(*response)
        else:
            tab.wait(10_000)
        tab.answer_all()
        assert tab.text("failed-press").startswith("“Mark Ann (ann)” may not have been done"), response
        tab.press("mark-bo")
        assert tab.text("failed-press") == ""


def test_a_double_click_is_one_press():
    tab = open_page()
    tab.press("cancel")
    tab.press("start")
    tab.click("close", detail=2)
    assert tab.requests_waiting() == 0

    # A touch screen may count quick taps on two rows as one double tap.
    tab.click("mark-ann")
    tab.click("mark-bo", detail=2)
    tab.answer_all()
    assert get("/roll-call")["marked"] == ["ann", "bo"]


def test_a_double_click_saves_the_figures_once():
    tab, record = open_page(), events()
    tab.type("vacancies", "1")
    tab.click("save")
    tab.click("save", detail=2)
    tab.answer_all()
    assert events() == record + ["orders_set"] and tab.text("failed-press") == ""
    assert tab.script.value("fake.formsSent") == []

    # Enter in a box clicks the button too, with a detail of 0.
    tab.click("save", detail=0)
    tab.answer_all()
    assert events() == record + ["orders_set"] * 2


def test_every_button_takes_any_number_of_quick_clicks_as_one_press():
    def buttons():
        every = "document.querySelector('main').querySelectorAll('button')"
        return tab.script.value(every + ".map(function (button) { return button.id })")

    def presses_sent():
        sent = 0
        while methods := tab.methods_waiting():
            sent += methods[0] != "GET"
            tab.deliver(*tab.fetch())
        return sent

    rng, tab, kinds = random.Random(1), open_page(), set()
    for _ in range(150):
        button, is_quickly_answered = rng.choice(buttons()), rng.random() < 0.5
        kinds.add(button.split("-")[0])
        sent = 0
        for detail in range(1, rng.choice([3, 4])):
            if tab.has(button):
                tab.click(button, detail)
            sent += presses_sent() if is_quickly_answered else 0
        assert sent + presses_sent() == 1 and not tab.script.value("fake.formsSent"), button
    assert kinds >= {"open", "adjourn", "start", "close", "cancel", "save", "swipe", "mark", "undo"}, kinds


def test_two_clerks_see_each_others_marks_and_keep_what_they_type():
    first, second, board = open_page(), open_page(second_clerk), open_tab(first_clerk, "/board")
    for id in ["ann", "bo"]:
        first.press(f"mark-{id}")
        second.catch_up()
    assert first.focused_id() == "mark-bo"
    for tab in [first, second]:
        assert [tab.text(f"mark-{name.lower()}") for name in NAMES] == ["Unmark"] * 2 + ["Mark"] * 3
        assert tab.text("if-closed") == "Closing would give 2 against a quorum of 3"
    assert board.text("calling") == "Roll call in progress" and board.texts("strong") == ["3"]

    second.type("vacancies", "5")
    swipe("di", "entry")
    for tab in [first, second]:
        tab.catch_up()
        assert tab.texts("strong") == ["4"]
    assert second.boxes() == ["5", "5", "3", "5", "240"] and second.focused_id() == "vacancies"
    assert second.script.value("fake.focusings") == 1  # So the caret hasn't moved either.

    second.press("save")
    assert second.text("failed-press") == "“Save the figures” was refused: must have fewer vacancies than seats."
    assert first.text("failed-press") == "" and get("/orders")["orders"] == ORDERS
    assert second.text("saved") == "Saved: 5 seats, 0 vacant, quorum 3/5, bell 240 s"
    assert second.boxes()[1] == "5"


def undo_buttons(tab):
    ids = tab.script.value("document.querySelectorAll('button').map(function (button) { return button.id })")
    return [id for id, words in zip(ids, tab.texts("button")) if words == "Undo"]


def test_two_clerks_see_undo_come_and_go():
    sit_without_ed()
    first, second = open_page(), open_page(second_clerk)
    assert undo_buttons(first) == undo_buttons(second) == []
    for button, undos, di in [("swipe-di", ["undo-di"], "Swipe in"), ("undo-di", [], "Swipe out")]:
        first.press(button)
        second.catch_up()
        for tab in [first, second]:
            assert undo_buttons(tab) == undos and tab.text("swipe-di") == di
    assert present() == ["ann", "bo", "cy", "di"]
    assert first.focused_id() == "member-di" and first.text("failed-press") == ""

    for button, undos in [("swipe-ed", ["undo-ed"]), ("adjourn", [])]:
        first.press(button)
        second.catch_up()
        assert undo_buttons(first) == undo_buttons(second) == undos
    assert call(admin, "POST", "/members/ed/swipes/undo", allowed=[409]).status == 409


def test_undo_takes_the_place_of_a_gap_at_the_end_of_its_row():
    def cells():
        row = f"{tab.element('member-di')}.childNodes.filter(function (node) {{ return node.tag }})"
        return tab.script.value(row + ".map(function (cell) { return cell.id || cell.attributes.class || '' })")

    tab = open_page()
    others = ["name-di", "", "swipe-di", "", "mark-di"]
    assert cells() == others + ["gap"]
    tab.press("swipe-di")
    assert cells() == others + ["undo-di"] and tab.focused_id() == "swipe-di"
    tab.press("undo-di")
    assert cells() == others + ["gap"] and tab.script.value("fake.scrolls") == 0


def test_an_undo_that_another_clerk_has_made_is_refused_in_words():
    swipe("di", "entry")
    tab, other = open_page(), open_page(second_clerk)
    other.press("undo-di")
    tab.press("undo-di")
    assert tab.text("failed-press") == "“Undo Di (di)” was refused: there's no swipe to undo."


def test_undo_takes_back_the_latest_swipe_even_from_a_page_that_is_behind():
    sit_without_ed()
    first = open_page()
    first.press("swipe-ed")
    second = open_page(second_clerk)
    first.press("swipe-ed")
    assert second.text("swipe-ed") == "Swipe out"
    second.press("undo-ed")
    last = read_record(admin)[-1]
    assert (last["event"], last["member_id"], last["detail"]) == ("swipe_undone", "ed", "exit")
    assert len(present()) == 5 and undo_buttons(second) == []


def test_a_second_press_by_keyboard_is_a_second_swipe():
    sit_without_ed()
    tab, earlier = open_page(), len(read_record(admin))
    for _ in range(2):
        tab.click("swipe-di", detail=0)
    tab.answer_all()
    assert [(row["event"], row["flagged"]) for row in read_record(admin)[earlier:]] == [("left", ""), ("unmatched_exit", "yes")]
    assert len(present()) == 3 and undo_buttons(tab) == []


def test_a_swipe_that_there_is_no_room_for_raises_the_warning_until_it_is_pressed_again():
    def warnings():
        for page in pages:
            page.refresh()
        return [page.text("refused") for page in pages if page.has("refused")]

    sit_without_ed()
    tab = open_page()
    pages = [open_tab(first_clerk, "/board"), open_tab(first_clerk, "/speaker"), tab]
    with server.full_disk():
        tab.press("swipe-di")
        assert tab.text("failed-press") == "“Swipe out Di (di)” was refused: the service has no room to save it."
        words = "A swipe could not be saved. The count may be wrong."
        assert len(present()) == 4 and warnings() == [words, words, f"{words} Not yet accounted for: Di (di)."]
    wait_for_room()
    for button, counted in [("swipe-di", 3), ("undo-di", 4)]:
        tab.press(button)
        assert len(present()) == counted and warnings() == []


def test_figures_that_there_is_no_room_for_stay_in_their_boxes():
    sit_without_ed()
    tab = open_page()
    with server.full_disk():
        tab.type("vacancies", "2")
        tab.press("save")
        assert tab.text("failed-press") == "“Save the figures” was refused: the service has no room to save it."
        assert tab.boxes()[1] == "2" and get("/orders")["quorum"] == 3
        assert not any(open_tab(first_clerk, path).has("refused") for path in ["/board", "/speaker", "/clerk"])
    wait_for_room()
    tab.press("save")
    assert tab.text("failed-press") == "" and get("/orders")["quorum"] == 2


def test_a_box_follows_what_is_saved_unless_it_has_been_typed_in():
    tab = open_page()
    tab.type("seats", " 07")
    tab.type("vacancies", "")
    call(admin, "PUT", "/orders", ORDERS | {"seats": 6, "vacancies": 1, "bell_seconds": 60})
    tab.refresh()
    assert tab.boxes() == [" 07", "", "3", "5", "60"]

    for id, text in [("vacancies", "2"), ("numerator", "1"), ("denominator", "3")]:
        tab.type(id, text)
    tab.click("save")
    tab.type("bell-seconds", "9")  # before the reply
    tab.answer_all()
    third = {"numerator": 1, "denominator": 3}
    assert get("/orders")["orders"] == {"seats": 7, "vacancies": 2, "fraction": third, "bell_seconds": 60}

    call(admin, "PUT", "/orders", ORDERS)
    tab.refresh()
    assert tab.boxes() == ["5", "0", "3", "5", "9"]


def test_a_bad_figure_is_named():
    for id, text, why in [
        ("seats", "five", "seats: must be a whole number"),
        ("seats", "5.5", "seats: must be a whole number"),
        ("vacancies", "", "vacancies: must be a whole number"),
        ("vacancies", "-1", "vacancies: must be 0 to 9999"),
        ("numerator", "6", "fraction: can't be more than 1"),
        ("denominator", "0", "fraction denominator: must be 1 to 1000000"),
        ("bell-seconds", "0", "bell seconds: must be 1 to 86400"),
    ]:
        tab = open_page()
        tab.type(id, text)
        tab.press("save")
        assert tab.text("failed-press") == f"“Save the figures” was refused: {why}.", tab.text("failed-press")
    assert get("/orders")["orders"] == ORDERS


def test_a_page_that_is_behind_cannot_end_a_newer_roll_call():
    for button, words in [("close", "Close"), ("cancel", "Cancel the roll call")]:
        set_up()
        swipe("di", "entry")
        for id in ["ann", "bo", "cy", "di"]:
            call(admin, "PUT", f"/roll-call/marks/{id}")
        first, second = open_page(), open_page(second_clerk)
        assert second.text("if-closed") == "Closing would give 4 against a quorum of 3"
        first.press("cancel")
        first.press("start")
        record = events()
        second.press(button)
        assert len(present()) == 4 and get("/chamber")["roll_call"] and events() == record
        assert second.text("failed-press") == (
            f"“{words}” was refused: another roll call has started since the page showed that one."
        )
        second.press(button)
        assert second.text("failed-press") == "" and not get("/chamber")["roll_call"]


def test_a_page_that_is_behind_cannot_replace_newer_figures():
    first, second = open_page(), open_page(second_clerk)
    first.type("vacancies", "2")
    first.press("save")
    second.type("bell-seconds", "300")
    second.press("save")
    assert get("/orders")["orders"] == ORDERS | {"vacancies": 2}
    assert second.text("failed-press") == (
        "“Save the figures” was refused: someone else has changed the figures since the page showed them."
    )
    assert second.boxes() == ["5", "2", "3", "5", "300"]
    second.press("save")
    assert get("/orders")["orders"] == ORDERS | {"vacancies": 2, "bell_seconds": 300}
    assert get("/orders")["quorum"] == 2 and second.text("failed-press") == ""


def test_a_figure_that_is_typed_back_during_a_save_is_kept():
    tab, other = open_page(), open_page(second_clerk)
    tab.type("vacancies", "2")
    tab.click("save")
    tab.type("vacancies", "0")
    tab.answer_all()
    assert tab.boxes()[1] == "0" and tab.text("saved") == "Saved: 5 seats, 2 vacant, quorum 3/5, bell 240 s"
    tab.press("save")
    assert get("/orders")["quorum"] == 3

    other.refresh()
    other.type("vacancies", "1")
    other.press("save")
    tab.refresh()
    assert tab.boxes()[1] == "1"


def test_a_box_follows_again_once_a_save_that_was_in_doubt_is_shown():
    for text, after_another_save in [("2", "1"), ("0", "0")]:
        call(admin, "PUT", "/orders", ORDERS)
        tab = open_page()
        tab.type("vacancies", "2")
        tab.click("save")
        late = tab.script.value("fake.requests[0]")
        tab.wait(10_000)
        tab.type("vacancies", text)
        tab.answer_all()
        assert tab.send(late["method"], late["path"], late["body"], late["headers"]).status == 200
        tab.refresh()
        assert tab.boxes()[1] == text
        call(admin, "PUT", "/orders", ORDERS | {"vacancies": 1})
        tab.refresh()
        assert tab.boxes()[1] == after_another_save


def test_a_figure_that_is_typed_again_to_answer_another_clerk_is_kept():
    for is_typed_again, kept in [(True, "2"), (False, "1")]:
        call(admin, "PUT", "/orders", ORDERS)
        tab = open_page()
        tab.type("vacancies", "2")
        tab.click("save")
        slow_reply = tab.fetch()
        call(admin, "PUT", "/orders", ORDERS | {"vacancies": 1})
        tab.wait(5_000)
        tab.deliver(*tab.fetch(1), 1)
        if is_typed_again:
            tab.type("vacancies", "2")
        tab.deliver(*slow_reply)
        tab.answer_all()
        assert tab.boxes()[1] == kept


def test_a_second_save_may_be_pressed_before_the_first_is_answered():
    tab = open_page()
    for text in ["2", "0"]:
        tab.type("vacancies", text)
        tab.click("save")
    tab.answer_all()
    assert events()[-2:] == ["orders_set"] * 2 and get("/orders")["quorum"] == 3
    assert tab.text("failed-press") == "" and tab.boxes()[1] == "0"


BOXES = {"seats": "5 6", "vacancies": "0 1 2", "numerator": "3", "denominator": "5", "bell-seconds": "240 300"}


def figures_of(orders):
    fraction = orders["fraction"]
    numbers = [orders["seats"], orders["vacancies"], fraction["numerator"], fraction["denominator"]]
    return [str(number) for number in numbers + [orders["bell_seconds"]]]


class Chamber:
    """What the service should hold, by the rules alone."""

    def __init__(self):
        self.saves = [(None, figures_of(ORDERS))]  # Each one that was taken, with the desk that made it.
        self.roll_calls_started, self.is_calling = 1, True
        self.seen = set()  # The kinds of thing that have happened, to show that the draws reach them.

    def view(self):
        return {"save": len(self.saves) - 1, "roll_call": self.roll_calls_started}

    def take(self, desk, button, view, boxes):
        """Returns whether a press should be taken, if its page was showing this view and these boxes."""
        if button == "save":
            unseen = self.saves[view["save"] :]
            authors = {by for (_, was), (by, figures) in zip(unseen, unseen[1:]) if figures != was}
            if authors - {desk}:
                self.seen.add("save behind another")
                return False
            self.seen.add("save behind its own" if authors else "save")
            self.saves.append((desk, boxes))
        elif button == "start":
            if self.is_calling:
                return False
            self.roll_calls_started, self.is_calling = self.roll_calls_started + 1, True
        else:
            if not self.is_calling:
                return False
            if view["roll_call"] != self.roll_calls_started:
                self.seen.add(f"{button} behind another")
                return False
            self.seen.add(button)
            self.is_calling = False
        return True

    def check(self):
        assert figures_of(get("/orders")["orders"]) == self.saves[-1][1]
        assert get("/chamber")["roll_call"] == self.is_calling


class Typing:
    """What a clerk has typed in one box."""

    def __init__(self, first_save):
        self.first_save = first_save  # None of the chamber's saves before this one can have saved it.
        self.loads_left = None  # Once its save is confirmed, the loads until the box has to follow again.


class Desk:
    """A clerk's page on a bad connection. A request reaches the service, and is answered, only when told."""

    def __init__(self, chamber, caller):
        self.chamber, self.tab, self.view = chamber, open_page(caller), chamber.view()
        self.presses, self.reply, self.page = [], None, None
        self.typings, self.latest_save = {}, 0

    def waiting(self, is_load):
        places = [i for i, method in enumerate(self.tab.methods_waiting()) if (method == "GET") == is_load]
        return places[0] if places else None

    def type(self, id, text):
        self.tab.type(id, text)
        self.typings[id] = Typing(max(self.view["save"], self.latest_save))

    def click(self, button):
        if self.tab.has(button):
            typings = list(self.typings.values()) if button == "save" else []
            for typing in typings:
                typing.loads_left = None
            self.presses.append((button, self.view, self.tab.boxes(), typings))
            self.tab.click(button)

    def advance_press(self, is_reply_lost=False):
        index = self.waiting(is_load=False)
        assert (index is None) == (not self.presses)
        if self.presses and not self.reply:
            self.reply = self.tab.fetch(index)
            button, view, boxes, typings = self.presses[0]
            is_taken = self.chamber.take(self, button, view, boxes)
            assert self.reply[0] in ([200, 204] if is_taken else [409]), (button, view, self.reply)
            self.chamber.check()
            if is_taken and button == "save":
                self.latest_save = self.chamber.view()["save"]
                for later in set(self.typings.values()) - set(typings):
                    later.first_save = self.latest_save
        elif self.presses:
            is_done = self.reply[0] < 300 and not is_reply_lost
            self.tab.deliver(*((0, None) if is_reply_lost else self.reply), index)
            assert is_done or self.tab.text("failed-press")
            if is_done and not any(press[0] == "save" for press in self.presses[1:]):
                for typing in self.presses[0][3]:
                    typing.loads_left = 2  # The first may have been asked for already.
            self.presses, self.reply = self.presses[1:] if is_done else [], None

    def advance_load(self):
        index = self.waiting(is_load=True)
        if index is None:
            self.tab.script.run("fake.signal('OPEN', 'changed')")
        elif not self.page:
            self.page = (self.tab.fetch(index), self.chamber.view())
        else:
            (response, self.view), self.page = self.page, None
            boxes = self.tab.boxes()
            self.tab.deliver(*response, index)
            self.check_boxes(boxes)

    def check_boxes(self, before):
        """A box keeps what was typed until that has been saved, and then follows what's saved."""
        saves = [figures for _, figures in self.chamber.saves[: self.view["save"] + 1]]
        for i, (id, was, text) in enumerate(zip(BOXES, before, self.tab.boxes())):
            typing = self.typings.get(id)
            if typing and typing.loads_left:
                typing.loads_left -= 1
            if typing and typing.loads_left != 0:
                if text == was:
                    continue
                assert was in [figures[i] for figures in saves[typing.first_save :]], f"{id} lost its {was}"
            self.typings.pop(id, None)
            assert text == saves[-1][i], f"{id} has {text}, and doesn't follow"


def test_two_clerks_work_at_once_on_bad_connections():
    rng, chamber = random.Random(1), Chamber()
    desks = [Desk(chamber, first_clerk), Desk(chamber, first_clerk)]  # They may even share an account.
    for _ in range(4_000):
        desk, draw = rng.choice(desks), rng.randrange(40)
        if draw < 4:
            id = rng.choice(["seats", "vacancies", "vacancies", "bell-seconds"])
            desk.type(id, rng.choice(BOXES[id].split()))
        elif draw < 7:
            desk.click("save")
        elif draw < 13:
            desk.click(rng.choice(["start", "start", "close", "cancel"]))
        elif draw < 29:
            desk.advance_press(is_reply_lost=draw == 28)
        else:
            desk.advance_load()
    kinds = {f"{button}{when}" for button in ["save", "close", "cancel"] for when in ["", " behind another"]}
    assert chamber.seen >= kinds | {"save behind its own"}, chamber.seen


def test_only_the_form_for_logging_out_leaves_the_page():
    tab = open_page()
    tab.press("save")
    tab.script.run(f"fake.click({tab.element('log-out')}.querySelector('button'), 1)")
    assert tab.script.value("fake.formsSent") == ["log-out"] and tab.requests_waiting() == 0


skip_without_engine()
with Server() as server:
    admin = log_in("admin")
    first_clerk, second_clerk = add_clerk("first"), add_clerk("second")
    run_tests(globals(), set_up)
