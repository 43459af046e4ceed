// The routes for a swipe, from a door or by hand, and for undoing one.
import json { Json }
import server/http { Request, Response, SignedIn }
import server/verbs { Verbs }
import ./access { Clerk }
import ./changes
import ./journal { Direction, Outcome }
import ./refusals
import ./roll { Badge, MemberId }
import ./state { database }

pub fn add_routes(edit router: http.Router<Text>) {
  // Only a door's key works here, and it works nowhere else. A door may not wait for the reply, and
  // its swipe still has to count.
  door_options = http.Options { caller_kinds: ["team_key"], slow: :finish }
  router.with(door_options, group => group.write("POST /swipes", from_door))

  router.write("POST /members/:id/swipes", by_hand)
  router.write("POST /members/:id/swipes/undo", undo)
}

data DoorSwipe is Json { badge: Badge, direction: Direction }
data HandSwipe is Json { direction: Direction }
data SwipeReply is Json { outcome: Outcome }

fn from_door(door: SignedIn<Text>, request: Request, form: DoorSwipe) -> Response {
  refusals.track_swipe(
    () => holder_of(form.badge),
    () => changes.by_door(door, request, (state, stamp) => {
      outcome = state.swipe_badge(stamp, form.badge, form.direction)
      http.json_of(200, SwipeReply { outcome })
    }),
  )
}

fn holder_of(badge: Str) -> Text? {
  (id, _) = try database.state().roll.find(it => it.badge, badge)
  id
}

// For a member who has no badge with them, or went through a door without swiping.
fn by_hand(clerk: Clerk, request: Request, id: MemberId, form: HandSwipe) -> Response {
  refusals.track_swipe(
    () => if database.state().roll.has(id) { some(id) } else { none },
    () => changes.by_clerk(clerk, request, (state, stamp) => {
      outcome = state.swipe(stamp, id, form.direction, is_by_hand: true)
      http.json_of(200, SwipeReply { outcome })
    }),
  )
}

fn undo(clerk: Clerk, request: Request, id: MemberId) -> Response {
  changes.by_clerk(clerk, request, (state, stamp) => {
    state.undo_swipe(stamp, id)
    http.empty(204)
  })
}
