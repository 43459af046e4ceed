import server/scenarios { anonymous }
import ./scenes { add_account, enroll, with_server }

with scenarios

test "only a clerk or an admin keeps the roll, and only an admin the accounts" {
  with_server(() => {
    admin = scenes.log_in("admin")
    for role in ["board", "officer", "clerk"] {
      client = add_account(admin, role, role)
      expect enroll(client, "ann", "Ann", "B1").status() == if role == "clerk" { 200 } else { 403 }
      expect client.get("/accounts").status() == 403
      expect client.post("/accounts", `{"name":"eve","password":"eve password","role":"admin"}`)
          .status()
        == 403
    }

    expect admin.get("/accounts").int_at("accounts.size") == 4
  })
}

test "a removed account is signed out, and the last admin stays" {
  with_server(() => {
    first = scenes.log_in("admin")
    first_id = first.get("/accounts").text_at("accounts.0.id")
    expect first.delete("/accounts/{first_id}").text_at("error") == "own_account"

    second = add_account(first, "second", "admin")
    expect second.delete("/accounts/{first_id}").status() == 204
    expect first.get("/accounts").status() == 401
    expect second.delete("/accounts/{first_id}").status() == 404
  })
}

test "a new password replaces the old one" {
  with_server(() => {
    admin = scenes.log_in("admin")
    change = `{"password":"admin password","new_password":"a better password"}`
    expect admin.post("/password", change).status() == 204
    for (password, status) in [("admin+password", 401), ("a+better+password", 200)] {
      expect anonymous().post("/login", "name=admin&password={password}", :form).status() == status
    }
  })
}
