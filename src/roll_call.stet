// The clerk's routes for a roll call.
import json { Json }
import server/http { Request, Response }
import server/verbs { Verbs }
import ./access { Clerk }
import ./changes
import ./refusals
import ./roll { MemberId }
import ./state { database }

pub fn add_routes(edit router: http.Router<Text>) {
  router.read("GET /roll-call", show)
  router.write("POST /roll-call", start)
  router.write("PUT /roll-call/marks/:id", mark)
  router.write("DELETE /roll-call/marks/:id", unmark)
  router.write("POST /roll-call/cancel", cancel)

  // Closing the largest roll takes about 100 ms, which is too near the usual limit for a slow
  // machine.
  router.with(http.Options { cpu: 2s }, group => group.write("POST /roll-call/close", close))
}

data RollCallReply is Json { started_at: Moment, marked: List<Text> }

fn show(_: Clerk, request: Request) -> RollCallReply {
  database.read(request, state => {
    RollCallReply {
      started_at: state.running_roll_call().started_at,
      marked: state.marks.all().keys(),
    }
  })
}

fn start(clerk: Clerk, request: Request) -> Response {
  refusals.track_roll_call_start(() => changes.by_clerk(clerk, request, (state, stamp) => {
    state.start_roll_call(stamp)
    http.empty(204)
  }))
}

fn mark(clerk: Clerk, request: Request, id: MemberId) -> Response {
  save_mark(clerk, request, id, is_marked: true)
}

fn unmark(clerk: Clerk, request: Request, id: MemberId) -> Response {
  save_mark(clerk, request, id, is_marked: false)
}

fn save_mark(clerk: Clerk, request: Request, id: MemberId, is_marked: Bool) -> Response {
  changes.by_clerk(clerk, request, (state, _) => {
    state.mark(id, is_marked)
    http.empty(204)
  })
}

// The clerk's page gives the number of the roll call that it's showing.
data Ending { shown: Int? }
Ending is http.Query { null_is_none = false }

fn close(clerk: Clerk, request: Request, ending: Ending) -> Response {
  refusals.track_roll_call_close(() => changes.by_clerk(clerk, request, (state, stamp) => {
    state.close_roll_call(stamp, ending.shown)
    http.empty(204)
  }))
}

fn cancel(clerk: Clerk, request: Request, ending: Ending) -> Response {
  changes.by_clerk(clerk, request, (state, stamp) => {
    state.cancel_roll_call(stamp, ending.shown)
    http.empty(204)
  })
}
