// The clerk's routes for a sitting.
import server/http { Request, Response }
import server/verbs { Verbs }
import ./access { Clerk }
import ./clerk { stamp }
import ./state { database }
import ./stopwatch { Timekeeper }

pub fn add_routes(edit router: http.Router<Text>) {
  router.write("POST /sitting/open", open)
  router.write("POST /sitting/resume", resume)
  router.write("POST /sitting/adjourn", adjourn)
}

fn open(clerk: Clerk, request: Request) -> Response {
  watch = Timekeeper.stopwatch()
  database.write(request, clerk.caller, (state, tx) => {
    state.open(stamp(tx, watch))
    http.empty(204)
  })
}

fn resume(clerk: Clerk, request: Request) -> Response {
  watch = Timekeeper.stopwatch()
  database.write(request, clerk.caller, (state, tx) => {
    state.resume(stamp(tx, watch))
    http.empty(204)
  })
}

fn adjourn(clerk: Clerk, request: Request) -> Response {
  watch = Timekeeper.stopwatch()
  database.write(request, clerk.caller, (state, tx) => {
    state.adjourn(stamp(tx, watch))
    http.empty(204)
  })
}
