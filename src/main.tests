// Tests that try every route.
import server/access_test { Customer }
import server/request_search
import server/scenarios { Reply, TestClient, anonymous }
import server/two_worlds
import ./scenes { add_account, add_door, enroll, log_in, open_sitting, send_swipe, with_server }

with scenarios

// Each route that needs an account, with the least role that may use it.
const least_roles: List<(Text, Text, Role)> = [
  ("GET", "/board", :board),
  ("GET", "/chamber", :board),
  ("GET", "/speaker", :officer),
  ("GET", "/record/2027-03-01", :officer),
  ("GET", "/clerk", :clerk),
  ("GET", "/orders", :clerk),
  ("PUT", "/orders", :clerk),
  ("GET", "/members", :clerk),
  ("PUT", "/members/eve", :clerk),
  ("DELETE", "/members/eve", :clerk),
  ("POST", "/members/eve/swipes", :clerk),
  ("POST", "/members/eve/swipes/undo", :clerk),
  ("POST", "/sitting/open", :clerk),
  ("POST", "/sitting/resume", :clerk),
  ("POST", "/sitting/adjourn", :clerk),
  ("POST", "/roll-call", :clerk),
  ("GET", "/roll-call", :clerk),
  ("PUT", "/roll-call/marks/ann", :clerk),
  ("DELETE", "/roll-call/marks/ann", :clerk),
  ("POST", "/roll-call/close", :clerk),
  ("POST", "/roll-call/cancel", :clerk),
  ("GET", "/accounts", :admin),
  ("POST", "/accounts", :admin),
  ("DELETE", "/accounts/eve", :admin),
  ("GET", "/doors", :admin),
  ("POST", "/doors", :admin),
  ("DELETE", "/doors/eve", :admin),
]

test "each route refuses strangers, doors and the roles below its own" {
  with_server(() => {
    (admin, door) = open_sitting()
    clients = Role.all.map(role => (role, add_account(admin, "some-{role.name}", role.name)))
    for (method, path, least) in least_roles {
      for outsider in [anonymous(), door] { expect outsider.call(method, path, "").status() == 401 }
      for (role, client) in clients {
        status = client.call(method, path, "").status()
        expect status != 401 and status < 500 and (status == 403) == (role.rank < least.rank)
      }
    }

    for outsider in [anonymous(), door] { expect outsider.get("/events").status() == 401 }
    expect send_swipe(anonymous(), "ANN", "exit").status() == 401
    for (_, client) in clients { expect send_swipe(client, "ANN", "exit").status() == 401 }
  })
}

// There's one chamber, so each "customer" is just another set of people in it. The set-up passes
// through a bell, a suspension and a roll call, so that the search can reach those.
fn set_up(name: Str) -> Customer {
  admin = log_in("admin")
  clerk = add_account(admin, "{name}-clerk", "clerk")
  officer = add_account(admin, "{name}-officer", "officer")
  screen = add_account(admin, "{name}-screen", "board")
  door = add_door(admin, "{name}-door")

  _ = scenes.set_seats(clerk, 2, 0, bell_seconds: 1)
  _ = enroll(clerk, name, name, "{name}-badge")
  _ = send_swipe(door, "{name}-badge", "entry")
  _ = clerk.post("/sitting/open", "")
  _ = scenes.swipe_by_hand(clerk, name, "exit")
  _ = clerk.post("/members/{name}/swipes/undo", "")
  _ = scenes.swipe_by_hand(clerk, name, "exit")
  scenarios.wait(1s)
  _ = send_swipe(door, "{name}-badge", "entry")
  _ = clerk.post("/sitting/resume", "")
  _ = clerk.post("/sitting/adjourn", "")
  _ = send_swipe(door, "{name}-badge", "exit")
  _ = clerk.post("/roll-call", "")
  _ = clerk.put("/roll-call/marks/{name}", "")
  _ = clerk.delete("/roll-call/marks/{name}")
  _ = clerk.post("/roll-call/close", "")
  _ = officer.get("/record/2027-03-01")

  Customer {
    people: [admin, clerk, officer, screen, door],
    refused: [
      (officer, "POST PUT PATCH DELETE /* except /login /logout /password"),
      (screen, "POST PUT PATCH DELETE /* except /login /logout /password"),
    ],
  }
}

// This finds each route by itself, including any that's added later.
test "no route shows a stranger the chamber, or lets an onlooker change it" {
  set_time_limit(5m)
  access_test.run(with_server, set_up, [:shared("/*")])
}

test "no sequence of requests breaks a rule, panics or gets a 500" (seed: request_search.Seed) {
  set_time_limit(5m)
  request_search.run(with_server, seed, set_up)
}

// Whoever knows a member's badge could copy it, and move the count.
test "only the clerks can tell which badge a member has" {
  set_time_limit(120s)
  two_worlds.run(with_server, worlds => {
    (admin, door) = open_sitting()
    onlookers = [
      add_account(admin, "speaker", "officer"),
      add_account(admin, "screen", "board"),
      anonymous(),
    ]
    _ = worlds.secretly_either(
      owner: admin,
      outsiders: onlookers,
      () => issue_and_use_badge(admin, door, "FIRST-BADGE"),
      () => issue_and_use_badge(admin, door, "OTHER-BADGE"),
    )

    for onlooker in onlookers {
      _ = onlooker.post("/sitting/resume", "")
      try_marking(onlooker)
    }

    worlds.also_get(["/record/2027-03-01"])
  })
}

fn try_marking(client: TestClient) {
  for method in ["PUT", "DELETE"] { _ = client.call(method, "/roll-call/marks/ann", "") }
}

test "only the clerks can tell who is marked" {
  set_time_limit(120s)
  two_worlds.run(with_server, worlds => {
    (admin, clerk, _) = scenes.sit_in_roll_call()
    onlookers = [add_account(admin, "speaker", "officer"), add_account(admin, "screen", "board")]
    _ = worlds.secretly(
      owner: clerk,
      outsiders: onlookers,
      () => clerk.put("/roll-call/marks/ann", ""),
    )

    for onlooker in onlookers {
      for path in ["/accounts/eve", "/doors/eve"] { _ = onlooker.delete(path) }
      for path in ["/sitting/resume", "/members/ann/swipes/undo"] { _ = onlooker.post(path, "") }
      try_marking(onlooker)
    }

    worlds.also_get(["/record/2027-03-01"])
  })
}

// This swipes the badge at each stage of its life, and so puts it through each kind of entry in the
// record that could show it.
fn issue_and_use_badge(admin: TestClient, door: TestClient, badge: Str) -> Reply {
  _ = send_swipe(door, badge, "entry")
  _ = enroll(admin, "eve", "Eve", badge)
  for direction in ["exit", "entry", "entry", "exit", "entry"] {
    _ = send_swipe(door, badge, direction)
  }

  _ = enroll(admin, "eve", "Eve", "STAND-IN")
  _ = send_swipe(door, badge, "exit")
  _ = enroll(admin, "eve", "Eve Ek", badge)
  _ = admin.delete("/members/eve")
  _ = send_swipe(door, badge, "entry")
  enroll(admin, "fay", "Fay", badge)
}

// There's no door here, since two_worlds would send a door's swipes again as the stranger's, with
// the door's key still on them.
test "a stranger can't tell who is in the chamber, or that the bell is ringing" {
  set_time_limit(120s)
  two_worlds.run(with_server, worlds => {
    admin = log_in("admin")
    _ = scenes.set_seats(admin, 1, 0)
    _ = enroll(admin, "ann", "Ann", "ANN")
    _ = scenes.swipe_by_hand(admin, "ann", "entry")
    expect admin.post("/sitting/open", "").status() == 204

    strangers = [anonymous(), anonymous().with_header("accept", "text/html")]
    _ = worlds.secretly(
      owner: admin,
      outsiders: strangers,
      () => admin.post("/members/ann/swipes", `{"direction":"exit"}`),
    )

    for stranger in strangers {
      _ = send_swipe(stranger, "ANN", "exit")
      _ = stranger.post("/sitting/resume", "")
      try_marking(stranger)
    }

    worlds.also_get(["/record/2027-03-01"])
  })
}
