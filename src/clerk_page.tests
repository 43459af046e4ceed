import server/scenarios
import ./scenes { add_account, enroll, mark_all, send_swipe, sit_in_roll_call, with_server }

with scenarios

// The words of each element with this tag.
fn texts(html: Str, tag: Str) -> List<Text> {
  html.split_text("<{tag} ").list()[1..].map(rest => {
    words = rest.cut_text("</{tag}>").0.split('<').map(part => part.cut('>').1 else "")
    words.join("").trim().replace("\n", " ")
  })
}

test "the clerk sees the bell, and every member in order of name with their mark" {
  with_server(() => {
    (_, clerk, door) = sit_in_roll_call()
    _ = enroll(clerk, "ann", "<Zoe>", "ANN")
    _ = enroll(clerk, "bo", "de Vries", "BO")
    _ = send_swipe(door, "CY", "exit")
    mark_all(clerk, ["bo", "ed"])
    shown = clerk.get("/clerk").body
    expect shown.contains("<h1>Quorum bell</h1>") and shown.contains(">4:00<")
    expect shown.contains("<strong>2</strong> present<br>1 short of a quorum of 3")
    expect texts(shown, "li") == [
      "&lt;Zoe&gt; (ann) In Swipe out Not marked Mark",
      "Cy (cy) Out Swipe in Not marked Mark",
      "de Vries (bo) In Swipe out Marked Unmark",
      "Di (di) Out Swipe in Not marked Mark",
      "Ed (ed) Out Swipe in Marked Unmark",
    ]
  })
}

test "a row has Undo just while there's a swipe to undo" {
  with_server(() => {
    (_, clerk, door) = sit_in_roll_call()
    for id in ["ann", "di", "ed"] { _ = scenes.swipe_by_hand(clerk, id, "entry") }
    _ = scenes.swipe_by_hand(clerk, "bo", "exit")
    for badge in ["CY", "ED"] { _ = send_swipe(door, badge, "exit") }
    expect texts(clerk.get("/clerk").body, "li") == [
      "Ann (ann) In Swipe out Marked Unmark",
      "Bo (bo) Out Swipe in Not marked Mark Undo",
      "Cy (cy) Out Swipe in Not marked Mark",
      "Di (di) In Swipe out Marked Unmark Undo",
      "Ed (ed) Out Swipe in Not marked Mark",
    ]
  })
}

test "the page says what closing would give, even before there are figures" {
  with_server(() => {
    admin = scenes.log_in("admin")
    _ = enroll(admin, "ann", "Ann", "ANN")
    expect not admin.get("/clerk").contains("Closing")
    expect admin.get("/clerk").body.contains(`<input id="seats" inputmode="numeric" value="">`)
    _ = admin.post("/roll-call", "")
    expect admin.get("/clerk").contains("Closing would give 0 with no quorum set")
    _ = scenes.set_seats(admin, 4, 0)
    mark_all(admin, ["ann"])
    expect admin.get("/clerk").contains("Closing would give 1 against a quorum of 2")
  })
}

test "the clerk is offered just what fits the status" {
  with_server(() => {
    (_, clerk, door) = sit_in_roll_call()
    expect offers(clerk) == ["Adjourn"]
    _ = send_swipe(door, "CY", "exit")
    expect offers(clerk) == ["Adjourn"]
    scenarios.wait(5m)
    expect offers(clerk) == ["Resume", "Adjourn"]
    _ = clerk.post("/sitting/adjourn", "")
    expect offers(clerk) == ["Open the sitting"]
  })
}

fn offers(clerk: scenarios.TestClient) -> List<Text> {
  texts(clerk.get("/clerk").body.cut_text("</section>").0, "button")
}

test "all three pages say when a roll call is in progress" {
  with_server(() => {
    (_, clerk, _) = sit_in_roll_call()
    paths = ["/board", "/speaker", "/clerk"]
    for path in paths { expect clerk.get(path).contains("Roll call in progress") }
    _ = clerk.post("/roll-call/cancel", "")
    for path in paths { expect not clerk.get(path).contains("Roll call in progress") }
  })
}

test "the other pages link to it just for those who may use it" {
  with_server(() => {
    admin = scenes.log_in("admin")
    for role in ["board", "officer", "clerk", "admin"] {
      client = add_account(admin, "some-{role}", role)
      may = role == "clerk" or role == "admin"
      expect client.get("/clerk").status() == if may { 200 } else { 403 }
      for path in ["/board", "/speaker"] {
        expect client.get(path).body.contains(`href="/clerk"`) == may
      }
    }
  })
}
