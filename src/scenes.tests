// Helpers for the tests that run the real server, on a simulated network, disk and clock.
import csv
import json
import server/scenarios { Reply, TestClient, anonymous, as_user }
import ./main

pub fn with_server(scene: fn()) {
  scenarios.run(main.main, settings: ["ADMIN_NAME=admin", "ADMIN_PASSWORD=admin password"], scene)
}

pub fn log_in(name: Str) -> TestClient {
  login = json.object().put("name", name).put("password", "{name} password").finish()
  as_user(name).with_login(anonymous().post("/login", login))
}

pub fn enroll(clerk: TestClient, id: Str, name: Str, badge: Str) -> Reply {
  clerk.put("/members/{id}", json.object().put("name", name).put("badge", badge).finish())
}

// Returns a client who is signed in to the new account.
pub fn add_account(admin: TestClient, name: Str, role: Str) -> TestClient {
  form = json.object().put("name", name).put("password", "{name} password").put("role", role)
  expect admin.post("/accounts", form.finish()).status() == 201
  log_in(name)
}

// Enters a quorum of half of the filled seats.
pub fn set_seats(clerk: TestClient, seats: Int, vacancies: Int, bell_seconds: Int = 240) -> Reply {
  half = json.object().put("numerator", 1).put("denominator", 2)
  orders = json.object().put("seats", seats).put("vacancies", vacancies).object("fraction", half)
  clerk.put("/orders", orders.put("bell_seconds", bell_seconds).finish())
}

// Returns the swipe's outcome.
pub fn swipe_by_hand(clerk: TestClient, id: Str, direction: Str) -> Text {
  form = json.object().put("direction", direction).finish()
  clerk.post("/members/{id}/swipes", form).text_at("outcome")
}

pub fn count(client: TestClient) -> Int { client.get("/chamber").int_at("count") }

// Returns a client that has the new door's key.
pub fn add_door(admin: TestClient, name: Str) -> TestClient {
  key = admin.post("/doors", json.object().put("name", name).finish()).text_at("key")
  as_user(name).with_header("authorization", "Bearer {key}")
}

pub fn send_swipe(door: TestClient, badge: Str, direction: Str) -> Reply {
  door.post("/swipes", json.object().put("badge", badge).put("direction", direction).finish())
}

// The store goes on refusing for up to a second after a full disk has room again, so this retries,
// as a door would.
pub fn once_there_is_room(call: fn() -> Reply) -> Reply {
  for _ in 0..20 {
    reply = call()
    if reply.status() != 507 { return reply }
    scenarios.wait(50ms)
  }

  call()
}

pub fn status(client: TestClient) -> Text { client.get("/chamber").text_at("status") }

// Enrolls these members, lets the first few in, and opens a sitting. Each one's badge is their id
// in capitals.
fn enroll_and_open(clerk: TestClient, door: TestClient, names: [Str], inside: Size) {
  for name in names {
    _ = enroll(clerk, name.lower_ascii(), name, name.upper_ascii())
  }

  for name in names[..inside] { _ = send_swipe(door, name.upper_ascii(), "entry") }
  expect clerk.post("/sitting/open", "").status() == 204
}

// Opens a sitting of four seats, so the quorum is two. Ann and Bo are in, and Cy and Di are out.
// Returns the admin and a door.
pub fn open_sitting() -> (TestClient, TestClient) {
  admin = log_in("admin")
  door = add_door(admin, "North")
  _ = set_seats(admin, 4, 0)
  enroll_and_open(admin, door, ["Ann", "Bo", "Cy", "Di"], inside: 2)
  (admin, door)
}

// Opens a sitting of five seats, whose quorum is three. Returns the admin, a clerk and a door.
fn open_sitting_of_five(inside: Size) -> (TestClient, TestClient, TestClient) {
  admin = log_in("admin")
  (clerk, door) = (add_account(admin, "clerk", "clerk"), add_door(admin, "North"))
  orders = `{"seats":5,"vacancies":0,"fraction":{"numerator":3,"denominator":5},"bell_seconds":240}`
  expect clerk.put("/orders", orders).int_at("quorum") == 3
  enroll_and_open(clerk, door, ["Ann", "Bo", "Cy", "Di", "Ed"], inside)
  (admin, clerk, door)
}

// That sitting, with all but Ed in.
pub fn sit_without_ed() -> (TestClient, TestClient, TestClient) { open_sitting_of_five(inside: 4) }

// That sitting, with Ann, Bo and Cy in, once the clerk has started a roll call.
pub fn sit_in_roll_call() -> (TestClient, TestClient, TestClient) {
  (admin, clerk, door) = open_sitting_of_five(inside: 3)
  expect clerk.post("/roll-call", "").status() == 204
  (admin, clerk, door)
}

pub fn mark_all(clerk: TestClient, ids: [Str]) {
  for id in ids {
    expect clerk.put("/roll-call/marks/{id}", "").status() == 204
  }
}

pub fn marked(clerk: TestClient) -> List<Text> {
  json.decode<List<Text>>(clerk.get("/roll-call").json_at("marked"))
}

// The ids of those who are counted.
pub fn present(client: TestClient) -> List<Text> {
  chamber = client.get("/chamber")
  List.filled_by(chamber.int_at("count"), i => chamber.text_at("present.{i}.id"))
}

// ## The pages

pub fn clerk_page_attribute(clerk: TestClient, id: Str, name: Str) -> Text {
  page = clerk.get("/clerk").body
  element = page.cut_text("id=\"{id}\"").1 else panic("the page has that element")
  copy (element.cut_text("{name}=\"").1 else panic("it has that attribute")).cut('"').0
}

// The words of a page's warning of a refused swipe, if it has one.
fn warning_on(client: TestClient, path: Str) -> Text? {
  page = client.get(path)
  expect page.status() == 200
  copy (try page.body.cut_text(`<p id="refused">`).1).cut_text("</p>").0
}

// Expects all three pages to warn if there are any of these members, and the clerk's alone to name
// them. Each is given as on that page, as in "Di (di)".
pub fn expect_warning_of(clerk: TestClient, members: [Text]) {
  words = "A swipe could not be saved. The count may be wrong."
  for path in ["/board", "/speaker"] {
    expect warning_on(clerk, path) == if members.is_empty() { none } else { some(words) }
  }

  named = "{words} Not yet accounted for: {members.join(", ")}."
  expect warning_on(clerk, "/clerk") == if members.is_empty() { none } else { some(named) }
}

// ## The record

// Its fields are the record's columns, and each but `number` is just as it's written there.
pub data Row is csv.Csv {
  number: Int,
  time: Text,
  event: Text,
  flagged: Text,
  member_id: Text,
  member: Text,
  by: Text,
  count: Text,
  quorum: Text,
  detail: Text,
}

// The cells after the time, joined by bars.
pub fn Row.summary(self) -> Text {
  [@event, @flagged, @member_id, @member, @by, @count, @quorum, @detail].join("|")
}

pub fn time_of_day(timestamp: Str) -> Text { timestamp[11..19] }

// A day's record, by default that of the day on which every scene starts.
pub fn rows(client: TestClient, day: Str = "2027-03-01") -> List<Row> {
  reply = client.get("/record/{day}")
  expect reply.status() == 200 and reply.header("content-type") == "text/csv; charset=utf-8"
  expect reply.header("content-disposition").contains("record-{day}.csv")
  headings = "number,time,event,flagged,member_id,member,by,count,quorum,detail"
  expect reply.body.starts_with("\u{feff}{headings}\r\n")
  csv.decode<Row>(reply.body, ',')
}

// The end of the first day's record. Each row has its time of day, and then its summary.
pub fn last_rows(client: TestClient, n: Size) -> List<Text> {
  rows(client).last_items(n).map(row => "{time_of_day(row.time)}|{row.summary()}")
}
