import tasks
import server/scenarios
import ./scenes { add_account, enroll, mark_all, send_swipe, sit_in_roll_call, with_server }

with scenarios

// The words of each element with this tag.
fn texts(html: Str, tag: Str) -> List<Text> {
  html.split_text("<{tag} ").list()[1..].map(rest => {
    words = rest.cut_text("</{tag}>").0.split('<').map(part => part.cut('>').1 else "")
    words.join("").trim().replace("\n", " ")
  })
}

test "the clerk sees the bell, and every member in order of name with their mark" {
  with_server(() => {
    (_, clerk, door) = sit_in_roll_call()
    _ = enroll(clerk, "ann", "<Zoe>", "ANN")
    _ = enroll(clerk, "bo", "de Vries", "BO")
    _ = send_swipe(door, "CY", "exit")
    mark_all(clerk, ["bo", "ed"])
    shown = clerk.get("/clerk").body
    expect shown.contains("<h1>Quorum bell</h1>") and shown.contains(">4:00<")
    expect shown.contains("<strong>2</strong> present<br>1 short of a quorum of 3")
    expect texts(shown, "li") == [
      "&lt;Zoe&gt; (ann) In Swipe out Not marked Mark",
      "Cy (cy) Out Swipe in Not marked Mark",
      "de Vries (bo) In Swipe out Marked Unmark",
      "Di (di) Out Swipe in Not marked Mark",
      "Ed (ed) Out Swipe in Marked Unmark",
    ]
  })
}

test "a row has Undo just while there's a swipe to undo" {
  with_server(() => {
    (_, clerk, door) = sit_in_roll_call()
    for id in ["ann", "di", "ed"] { _ = scenes.swipe_by_hand(clerk, id, "entry") }
    _ = scenes.swipe_by_hand(clerk, "bo", "exit")
    for badge in ["CY", "ED"] { _ = send_swipe(door, badge, "exit") }
    expect texts(clerk.get("/clerk").body, "li") == [
      "Ann (ann) In Swipe out Marked Unmark",
      "Bo (bo) Out Swipe in Not marked Mark Undo",
      "Cy (cy) Out Swipe in Not marked Mark",
      "Di (di) In Swipe out Marked Unmark Undo",
      "Ed (ed) Out Swipe in Not marked Mark",
    ]
  })
}

test "the page says what closing would give, even before there are figures" {
  with_server(() => {
    admin = scenes.log_in("admin")
    _ = enroll(admin, "ann", "Ann", "ANN")
    expect not admin.get("/clerk").contains("Closing")
    expect admin.get("/clerk").body.contains(`<input id="seats" inputmode="numeric" value="">`)
    _ = admin.post("/roll-call", "")
    expect admin.get("/clerk").contains("Closing would give 0 with no quorum set")
    _ = scenes.set_seats(admin, 4, 0)
    mark_all(admin, ["ann"])
    expect admin.get("/clerk").contains("Closing would give 1 against a quorum of 2")
  })
}

test "the clerk is offered just what fits the status" {
  with_server(() => {
    (_, clerk, door) = sit_in_roll_call()
    expect offers(clerk) == ["Adjourn"]
    _ = send_swipe(door, "CY", "exit")
    expect offers(clerk) == ["Adjourn"]
    scenarios.wait(5m)
    expect offers(clerk) == ["Resume", "Adjourn"]
    _ = clerk.post("/sitting/adjourn", "")
    expect offers(clerk) == ["Open the sitting"]
  })
}

fn offers(clerk: scenarios.TestClient) -> List<Text> {
  texts(clerk.get("/clerk").body.cut_text("</section>").0, "button")
}

test "all three pages say when a roll call is in progress" {
  with_server(() => {
    (_, clerk, _) = sit_in_roll_call()
    paths = ["/board", "/speaker", "/clerk"]
    for path in paths { expect clerk.get(path).contains("Roll call in progress") }
    _ = clerk.post("/roll-call/cancel", "")
    for path in paths { expect not clerk.get(path).contains("Roll call in progress") }
  })
}

test "the other pages link to it just for those who may use it" {
  with_server(() => {
    admin = scenes.log_in("admin")
    for role in ["board", "officer", "clerk", "admin"] {
      client = add_account(admin, "some-{role}", role)
      may = role == "clerk" or role == "admin"
      expect client.get("/clerk").status() == if may { 200 } else { 403 }
      for path in ["/board", "/speaker"] {
        expect client.get(path).body.contains(`href="/clerk"`) == may
      }
    }
  })
}

test "only the clerks are told of a mark, and everyone of a roll call's end" {
  with_server(() => {
    (admin, clerk, _) = sit_in_roll_call()
    (other_clerk, speaker) =
      (admin.stream("/events"), add_account(admin, "speaker", "officer").stream("/events"))
    _ = (other_clerk.read_for(1s), speaker.read_for(1s))
    for method in ["PUT", "DELETE"] {
      _ = clerk.call(method, "/roll-call/marks/ed", "")
      expect other_clerk.read_for(1s).size == 1 and speaker.read_for(1s).is_empty()
    }

    _ = clerk.post("/roll-call/cancel", "")
    expect other_clerk.read_for(1s).size == 1 and speaker.read_for(1s).size == 1
  })
}

fn attribute(clerk: scenarios.TestClient, id: Str, name: Str) -> Text {
  page = clerk.get("/clerk").body
  element = page.cut_text("id=\"{id}\"").1 else panic("the page has that element")
  copy (element.cut_text("{name}=\"").1 else panic("it has that attribute")).cut('"').0
}

// Returns the reply's status.
fn save(clerk: scenarios.TestClient, query: Str, bell_seconds: Int) -> Int {
  rest = `"seats":5,"vacancies":0,"fraction":{"numerator":3,"denominator":5}`
  clerk.put("/orders?{query}", "\{{rest},\"bell_seconds\":{bell_seconds}}").status()
}

test "a save that's behind is refused just for someone else's change, even after a restart" {
  with_server(() => {
    (admin, clerk, _) = sit_in_roll_call()
    query = "shown={attribute(clerk, "figures", "data-revision")}&page=1"
    expect save(admin, "", 240) == 200  // It changes nothing.
    expect save(clerk, query, 100) == 200
    scenarios.power_loss()
    scenarios.start([])
    expect save(clerk, query, 200) == 200

    for bell_seconds in [300, 200] { expect save(admin, "", bell_seconds) == 200 }
    expect save(clerk, query, 400) == 409 and save(clerk, "shown=", 400) == 400
    expect clerk.get("/orders").int_at("orders.bell_seconds") == 200
  })
}

test "of pages that save at once from the same figures, just one is taken" {
  set_time_limit(120s)
  with_server(() => {
    clerk = scenes.log_in("admin")
    shown = attribute(clerk, "figures", "data-revision")
    statuses = simulate(
      only: [],
      () => tasks.map_index(3, i => save(clerk, "shown={shown}&page={i}", i + 1)),
    )
    expect statuses.sorted() == [200, 409, 409]
    expect statuses.find(200) == clerk.get("/orders").int_at("orders.bell_seconds") - 1
  })
}

test "a page's press ends its own roll call after a restart, and never one that races it" {
  set_time_limit(120s)
  button = each("close", "cancel")
  with_server(() => {
    clerk = scenes.log_in("admin")
    _ = clerk.post("/roll-call", "")
    path = attribute(clerk, button, "data-path")
    _ = simulate(
      only: [],
      () => tasks.all(
        () => clerk.post(path, "").status(),
        () => {
          _ = clerk.post("/roll-call/cancel", "")
          clerk.post("/roll-call", "").status()
        },
      ),
    )

    newer_path = attribute(clerk, button, "data-path")
    scenarios.kill()
    scenarios.start([])
    expect clerk.post(path, "").text_at("error") == "other_roll_call"
    expect clerk.post(newer_path, "").status() == 204
  })
}
