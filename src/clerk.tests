import server/scenarios { anonymous, kill, start }
import ./scenes { log_in, enroll, with_server }

with scenarios

test "a badge belongs to one member, even after a crash" {
  with_server(() => {
    clerk = log_in("admin")
    expect enroll(clerk, "ann", "Ann", "B1").status() == 200
    kill()
    start([])
    expect enroll(clerk, "bo", "Bo", "B1").text_at("error") == "badge_taken"

    // Replacing a badge frees the old one.
    expect enroll(clerk, "ann", "Ann", "B2").status() == 200
    expect enroll(clerk, "bo", "Bo", "B1").status() == 200
  })
}

test "a member needs an id, a name and a badge, from someone who is signed in" {
  with_server(() => {
    clerk = log_in("admin")
    expect enroll(clerk, "a%20b", "Ann", "B1").status() == 404
    expect enroll(clerk, "ann", " ", "B1").status() == 400
    expect enroll(clerk, "ann", "Ann", "").status() == 400
    expect enroll(clerk, "ann", "Ann", "B1\n").status() == 400
    expect enroll(anonymous(), "ann", "Ann", "B1").status() == 401
  })
}
