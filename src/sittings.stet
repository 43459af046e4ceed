// The clerk's routes for a sitting, and the timer that suspends one.
import server/http { Request, Response }
import server/jobs
import server/saved_state { Tx }
import server/verbs { Verbs }
import ./access { Clerk }
import ./clerk { stamp }
import ./state { State, database }

pub fn add_routes(edit router: http.Router<Text>) {
  router.write("POST /sitting/open", open)
  router.write("POST /sitting/resume", resume)
  router.write("POST /sitting/adjourn", adjourn)
  router.background(() => {
    jobs.when_due(database, state => state.statuses.times(it => it.bell_ends), end_bell)
  })
}

fn open(clerk: Clerk, request: Request) -> Response {
  database.write(request, clerk.caller, (state, tx) => {
    state.open(stamp(tx))
    http.empty(204)
  })
}

fn resume(clerk: Clerk, request: Request) -> Response {
  database.write(request, clerk.caller, (state, tx) => {
    state.resume(stamp(tx))
    http.empty(204)
  })
}

fn adjourn(clerk: Clerk, request: Request) -> Response {
  database.write(request, clerk.caller, (state, tx) => {
    state.adjourn(stamp(tx))
    http.empty(204)
  })
}

fn end_bell(edit state: State, edit tx: Tx, _key: Int) {
  tx.allow_when_full()
  state.suspend_if_due(tx.now)
}
