// The routes that show how the chamber stands.
import server/http { Request, SignedIn }
import server/verbs { Verbs }
import ./snapshot { Snapshot }
import ./state { database }

pub fn add_routes(edit router: http.Router<Text>) { router.read("GET /chamber", show_chamber) }

fn show_chamber(_: SignedIn<Text>, request: Request) -> Snapshot {
  now = Clock.now()
  database.read(request, state => snapshot.of(state, now))
}
