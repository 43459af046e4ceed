// The clerk's routes for a sitting.
import server/http { Request, Response }
import server/verbs { Verbs }
import ./access { Clerk }
import ./changes

pub fn add_routes(edit router: http.Router<Text>) {
  router.write("POST /sitting/open", open)
  router.write("POST /sitting/resume", resume)
  router.write("POST /sitting/adjourn", adjourn)
}

fn open(clerk: Clerk, request: Request) -> Response {
  changes.by_clerk(clerk, request, (state, stamp) => {
    state.open(stamp)
    http.empty(204)
  })
}

fn resume(clerk: Clerk, request: Request) -> Response {
  changes.by_clerk(clerk, request, (state, stamp) => {
    state.resume(stamp)
    http.empty(204)
  })
}

fn adjourn(clerk: Clerk, request: Request) -> Response {
  changes.by_clerk(clerk, request, (state, stamp) => {
    state.adjourn(stamp)
    http.empty(204)
  })
}
