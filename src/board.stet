// The routes that show how the chamber stands.
import server/http { Anyone, Request, Response, SignedIn }
import server/updates
import server/verbs { Verbs }
import ./access
import ./pages { LivePage }
import ./refusals
import ./snapshot { Snapshot }
import ./state { database }
import ./stopwatch

pub fn add_routes(edit router: http.Router<Text>) {
  router.read("GET /chamber", show_chamber)
  router.read("GET /", (_: Anyone) => http.redirect("/board"))
  router.read("GET /board", show_board)
  router.stream("GET /events", send_changes)
}

fn show_chamber(_: SignedIn<Text>, request: Request) -> Snapshot {
  now = stopwatch.now()
  database.read(request, state => snapshot.of(state, now))
}

fn show_board(caller: SignedIn<Text>, request: Request) -> Response {
  pages.show_live(request, (state, now, _) => draw(snapshot.of(state, now), caller.role))
}

fn draw(chamber: Snapshot, rank: Int) -> LivePage {
  names = chamber.present.map(attendee => pages.item(attendee.name))
  LivePage {
    title: "Chamber board",
    links: pages.links_for(rank),
    content: "{pages.headline(chamber)}<h2>Present</h2><ul>{names}</ul>",
  }
}

// Every swipe and every change of the bell adds to the journal, so its last number stands for all
// that a page shows of the saved data, except for the marks. Only the clerks hear of those.
fn send_changes(caller: SignedIn<Text>, edit out: http.Stream, request: Request) {
  updates.notify_on_change(request, caller.id, edit out, () => {
    state = database.state()
    marked = if access.is_clerk(caller.role) { state.marks.all().keys() } else { [] }
    (state.last_entry_number, refusals.change_count(), marked)
  })
}
