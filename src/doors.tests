import server/scenarios
import ./scenes { add_account, add_door, count, enroll, log_in, send_swipe, with_server }

with scenarios

test "a door's key only sends swipes, and only until it's removed" {
  with_server(() => {
    admin = log_in("admin")
    door = add_door(admin, "North")
    expect door.get("/chamber").status() == 401
    expect send_swipe(admin, "B1", "entry").status() == 401

    id = admin.get("/doors").text_at("doors.0.id")
    expect admin.delete("/doors/{id}").status() == 204
    expect send_swipe(door, "B1", "entry").status() == 401
  })
}

test "each door says when it was made, and by whom until that account is removed" {
  with_server(() => {
    admin = log_in("admin")
    _ = add_door(admin, "North")
    scenarios.wait(1m)
    kari = add_account(admin, "kari", "admin")
    south = add_door(kari, "South")
    listed = admin.get("/doors")
    for (i, name, maker, at) in [
      (0, "North", "admin", "09:00:00"),
      (1, "South", "kari", "09:01:00"),
    ] {
      expect listed.text_at("doors.{i}.name") == name
        and listed.text_at("doors.{i}.made_by") == maker
      expect listed.text_at("doors.{i}.made_at").starts_with("2027-03-01T{at}")
    }

    expect admin.get("/accounts").text_at("accounts.1.name") == "kari"
    expect admin.delete("/accounts/{admin.get("/accounts").text_at("accounts.1.id")}").status()
      == 204
    orphaned = admin.get("/doors").body
    expect orphaned == listed.body.replace(`"made_by":"kari"`, `"made_by":null`)
    expect send_swipe(south, "B1", "entry").status() == 200

    _ = add_account(admin, "kari", "admin")
    scenarios.kill()
    scenarios.start([])
    expect admin.get("/doors").body == orphaned
  })
}

test "a door is replaced as README.md says, and no swipe is lost" {
  with_server(() => {
    admin = log_in("admin")
    for id in ["ann", "bo"] { _ = enroll(admin, id, id, id) }
    old_key = add_door(admin, "North")
    new_key = add_door(admin, "North")
    expect send_swipe(old_key, "ann", "entry").text_at("outcome") == "entered"
    expect send_swipe(new_key, "bo", "entry").text_at("outcome") == "entered"

    expect admin.delete("/doors/{admin.get("/doors").text_at("doors.0.id")}").status() == 204
    expect send_swipe(old_key, "ann", "exit").status() == 401
    expect send_swipe(new_key, "bo", "exit").text_at("outcome") == "left" and count(admin) == 1
  })
}
