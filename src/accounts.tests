import server/scenarios { anonymous }
import ./scenes { add_account, enroll, with_server }

with scenarios

test "only a clerk or an admin keeps the roll, and only an admin the accounts" {
  with_server(() => {
    admin = scenes.log_in("admin")
    for role in ["board", "officer", "clerk"] {
      client = add_account(admin, role, role)
      expect enroll(client, "ann", "Ann", "B1").status() == if role == "clerk" { 200 } else { 403 }
      expect client.get("/accounts").status() == 403
      expect client.post("/accounts", `{"name":"eve","password":"eve password","role":"admin"}`)
          .status()
        == 403
    }

    expect admin.get("/accounts").int_at("accounts.size") == 4
  })
}

test "a removed account is signed out, and the last admin stays" {
  with_server(() => {
    first = scenes.log_in("admin")
    first_id = first.get("/accounts").text_at("accounts.0.id")
    expect first.delete("/accounts/{first_id}").text_at("error") == "own_account"

    second = add_account(first, "second", "admin")
    expect second.delete("/accounts/{first_id}").status() == 204
    expect first.get("/accounts").status() == 401
    expect second.delete("/accounts/{first_id}").status() == 404
  })
}

test "a new password replaces the old one" {
  with_server(() => {
    admin = scenes.log_in("admin")
    change = `{"password":"admin password","new_password":"a better password"}`
    expect admin.post("/password", change).status() == 204
    for (password, status) in [("admin+password", 401), ("a+better+password", 200)] {
      expect anonymous().post("/login", "name=admin&password={password}", :form).status() == status
    }
  })
}

fn browser_of(name: Str) -> scenarios.BrowserClient {
  var browser = anonymous().with_header("accept", "text/html,*/*;q=0.8").with_cookies()
  expect browser.post("/login", "name={name}&password={name}+password").status() == 200
  browser
}

const log_out_form =
  `<form id="log-out" method="post" action="/logout"><button>Log out</button></form>`

test "a page's button ends that login alone, and leads to the form for logging in" {
  path = each("/speaker", "/board")
  with_server(() => {
    (admin, door) = scenes.open_sitting()
    elsewhere = add_account(admin, "speaker", "officer")
    live = elsewhere.stream("/events")
    var browser = browser_of("speaker")
    old_cookie = copy browser
    expect browser.get(path).body.contains(log_out_form)

    form = browser.post("/logout", "")
    expect form.contains("Please log in.") and not form.contains("Log out")
    var thief = old_cookie
    expect thief.get("/chamber").status() == 401

    _ = live.read_for(1s)
    _ = scenes.send_swipe(door, "CY", "entry")
    expect live.read_for(1s).size == 1 and elsewhere.get(path).body.contains("<strong>3</strong>")
  })
}

test "a program that logs out gets 204" {
  with_server(() => {
    for accept in [
      none,
      some("*/*"),
      "application/json",
      "application/json, text/html",
      "text/plain",
      "a;;q=/",
    ] {
      program = scenes.log_in("admin")
      sender = if accept is some(types) { program.with_header("accept", types) } else { program }
      expect sender.post("/logout", "").status() == 204 and program.get("/chamber").status() == 401
    }
  })
}
