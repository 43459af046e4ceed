// The members whose swipes were refused, so that the pages can warn of a wrong count until each is
// accounted for. It's kept in memory, since the usual cause is that nothing can be saved.
import error
import markup
import server/http { Request, Response }
import server/marks
import ./state { State, database }

// ## Reading the warning

// This is `database.read`, with the ids of the members who aren't accounted for.
pub fn read_with_unaccounted(
  request: Request,
  draw: pure fn(State, [Text]) -> Html allowing marks.Rows,
) -> Html {
  // These are read before the State, or a page could show an old count with no warning.
  ids = Refusals.ids()

  // A member who has been removed is accounted for, even if that hasn't been reported.
  database.read(request, state => draw(state, ids.filter(id => state.roll.has(id))))
}

// It rises whenever a member is refused who wasn't already, or is accounted for.
pub fn change_count() -> Int { Refusals.change_count() }

// ## The requests that raise it or end it
//
// Each of these calls `save`, and reports how it went. A repeat of an earlier request is answered
// without a save, so it accounts for nobody.

pub type Save = fn() -> Response fails error.Error

// `member` says whose swipe it is, if anyone's. It's asked again afterward, since a badge may
// change hands while its swipe waits to be saved.
pub fn track_swipe(member: fn() -> Text?, save: Save) -> Response {
  (turn, swiper) = (Refusals.next_turn(), member())
  response = save() catch e {
    is_bad_request = e.status is 400 | 401 | 403
    if not is_bad_request and (member() else swiper) is some(id) { Refusals.refuse(id, turn) }
    fail e
  }

  if not response.is_repeat and swiper is some(id) and member() == swiper {
    Refusals.account_for(id, turn)
  }

  response
}

pub fn track_removal(id: Str, save: Save) -> Response {
  response = save()

  // The turn is taken last, to cover a swipe that was refused while this was being saved.
  if not response.is_repeat { Refusals.account_for(id, Refusals.next_turn()) }
  response
}

pub fn track_roll_call_start(save: Save) -> Response {
  turn = Refusals.next_turn()
  response = save()
  if not response.is_repeat { Refusals.start_roll_call(turn) }
  response
}

pub fn track_roll_call_close(save: Save) -> Response {
  // This is read first, since another roll call may start as soon as this one is closed.
  started = Refusals.latest_roll_call()
  response = save()
  if not response.is_repeat { Refusals.account_for_all(started) }
  response
}

// ## The ledger

pub locked port Refusals = Ledger {
  next_turn,
  refuse,
  account_for,
  start_roll_call,
  latest_roll_call,
  account_for_all,
  ids,
  change_count,
}

// A request takes a turn as it arrives, and reports once it's saved or refused. Reports can come in
// any order, so it's the turns that say which was later.
pub type Ledger {
  last_turn: Int = 0,
  refused: Map<Text, Int> = Map(),    // by member id, the latest refusal that isn't accounted for
  accounted: Map<Text, Int> = Map(),  // by member id, the turn that they're accounted for up to
  all_accounted: Int = 0,             // the same for everyone
  roll_call_turn: Int = 0,            // 0 unless one has started in this run
  changes: Int = 0,                   // to the ids in `refused`
}

pub fn Ledger.new() -> Ledger { Ledger {} }

fn Ledger.next_turn(edit self) -> Int {
  @last_turn += 1
  @last_turn
}

fn Ledger.refuse(edit self, id: Str, turn: Int) {
  if turn < @all_accounted or turn < (@accounted.get(id) else 0) { return }
  if not @refused.has(id) { @changes += 1 }
  @refused[id] = max(turn, @refused.get(id) else 0)
}

fn Ledger.account_for(edit self, id: Str, turn: Int) {
  @accounted[id] = max(turn, @accounted.get(id) else 0)
  if @refused.get(id) is some(refusal) and refusal < turn {
    _ = @refused.swap_remove(id)
    @changes += 1
  }
}

fn Ledger.start_roll_call(edit self, turn: Int) { @roll_call_turn = max(turn, @roll_call_turn) }
fn Ledger.latest_roll_call(self) -> Int { @roll_call_turn }

fn Ledger.account_for_all(edit self, turn: Int) {
  @all_accounted = max(turn, @all_accounted)
  size = @refused.size
  @refused.retain((_, refusal) => refusal > turn)
  @changes += size - @refused.size
}

fn Ledger.ids(self) -> List<Text> { @refused.keys() }
fn Ledger.change_count(self) -> Int { @changes }
