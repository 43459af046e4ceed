// Compares the server with a plain model, which is written from the spec and calls none of its
// code.
import csv
import server/scenarios { TestClient, move_clock, power_loss, start }
import ./scenes { open_sitting, send_swipe, set_seats, with_server }

type Who = ann | bo | cy
type Seats = Int where 1 <= it <= 6

// The bell lasts 240 s, so it outlasts one pause and not two.
type Step = enter(Who) | leave(Who) | pause | seats(Seats) | open | resume | adjourn | power_cut
type Steps = List<Step> where it.size <= 24

const pause_seconds = 150

// It starts as `open_sitting` leaves the server. `events` is what the record should gain.
data Model {
  inside: List<Who> = [:ann, :bo],
  seats: Int = 4,
  status: Text = "sitting",
  seconds_rung: Int = 0,
  events: List<Text> = [],
}

fn Model.is_quorate(self) -> Bool { @inside.size * 2 >= @seats }

fn Model.become(edit self, status: Str, event: Str) {
  @status = status
  @seconds_rung = 0
  @events.push(event)
}

fn Model.apply(edit self, step: Step) {
  was_quorate = @is_quorate()
  match step {
    :enter(who) => {
      @events.push(if @inside.has(who) { "already_in" } else { "entered" })
      @inside.push_unique(who)
    }
    :leave(who) => {
      @events.push(if @inside.has(who) { "left" } else { "unmatched_exit" })
      @inside.retain(other => other != who)
    }
    :pause => @seconds_rung += pause_seconds
    :seats(seats) => {
      @events.push("orders_set")
      @seats = seats
    }
    :open => if @status == "adjourned" and was_quorate { @become("sitting", "opened") }
    :resume => if @status == "suspended" and was_quorate { @become("sitting", "resumed") }
    :adjourn => if @status != "adjourned" { @become("adjourned", "adjourned") }
    :power_cut => {}
  }

  if @status == "sitting" and was_quorate and not @is_quorate() { @become("bell", "bell_started") }
  if @status == "bell" and @is_quorate() { @become("sitting", "quorum_restored") }
  if @status == "bell" and @seconds_rung >= 240 { @become("suspended", "suspended") }
}

fn perform(admin: TestClient, door: TestClient, step: Step) {
  match step {
    :enter(who) => expect send_swipe(door, who.name.upper_ascii(), "entry").status() == 200
    :leave(who) => expect send_swipe(door, who.name.upper_ascii(), "exit").status() == 200
    :pause => move_clock(Duration.from_seconds(pause_seconds))  // The timer hasn't noticed yet.
    :seats(seats) => expect set_seats(admin, seats, 0).status() == 200
    :open => _ = admin.post("/sitting/open", "")
    :resume => _ = admin.post("/sitting/resume", "")
    :adjourn => _ = admin.post("/sitting/adjourn", "")
    :power_cut => {
      power_loss()
      start([])
    }
  }
}

fn recorded_events(admin: TestClient) -> List<Text> {
  csv.rows(admin.get("/record/2027-03-01").body, ',').map(cells => cells[2])
}

test "the server agrees with a plain model of the chamber" (steps: Steps) with scenarios {
  set_time_limit(120s)
  with_server(() => {
    (admin, door) = open_sitting()
    earlier = recorded_events(admin)
    var model = Model {}
    for step in steps {
      perform(admin, door, step)
      model.apply(step)

      chamber = admin.get("/chamber")
      expect chamber.text_at("status") == model.status
      expect chamber.int_at("count") == model.inside.size
      expect chamber.json_at("has_quorum") == "{model.is_quorate()}"
      for i, who in model.inside.sorted_by(who => who.name) {
        expect chamber.text_at("present.{i}.id") == who.name
      }
    }

    scenarios.wait(3s)  // for the timer
    expect recorded_events(admin) == earlier + model.events
  })
}
