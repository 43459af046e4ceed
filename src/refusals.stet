// The members whose swipes were refused, so that the pages can warn of a wrong count until each is
// accounted for. It's kept in memory, since the usual cause is that nothing can be saved.
import error
import server/http { Response }
import ./state { State }

pub locked port Refusals = Ledger {
  next_turn,
  refuse,
  account_for,
  start_roll_call,
  latest_roll_call,
  account_for_all,
  ids,
  revision,
}

// A request takes a turn as it arrives, and reports once it's saved or refused. Reports can come in
// any order, so it's the turns that say which was later.
pub type Ledger {
  last_turn: Int = 0,
  refused: Map<Text, Int> = Map(),    // by member id, the latest refusal that isn't accounted for
  accounted: Map<Text, Int> = Map(),  // by member id, the turn that they're accounted for up to
  all_accounted: Int = 0,             // the same for everyone
  roll_call_turn: Int = 0,            // 0 unless one has started in this run
  changes: Int = 0,
}

pub fn Ledger.new() -> Ledger { Ledger {} }

pub fn Ledger.next_turn(edit self) -> Int {
  @last_turn += 1
  @last_turn
}

pub fn Ledger.refuse(edit self, id: Str, turn: Int) {
  if turn < @all_accounted or turn < (@accounted.get(id) else 0) { return }
  if not @refused.has(id) { @changes += 1 }
  @refused[id] = max(turn, @refused.get(id) else 0)
}

pub fn Ledger.account_for(edit self, id: Str, turn: Int) {
  @accounted[id] = max(turn, @accounted.get(id) else 0)
  if @refused.get(id) is some(refusal) and refusal < turn {
    _ = @refused.swap_remove(id)
    @changes += 1
  }
}

pub fn Ledger.start_roll_call(edit self, turn: Int) { @roll_call_turn = max(turn, @roll_call_turn) }
pub fn Ledger.latest_roll_call(self) -> Int { @roll_call_turn }

pub fn Ledger.account_for_all(edit self, turn: Int) {
  @all_accounted = max(turn, @all_accounted)
  size = @refused.size
  @refused.retain((_, refusal) => refusal > turn)
  @changes += size - @refused.size
}

// A page has to read these before the State, or it could show an old count with no warning.
pub fn Ledger.ids(self) -> List<Text> { @refused.keys() }

// It rises whenever `ids` changes.
pub fn Ledger.revision(self) -> Int { @changes }

// A member who has been removed is accounted for, even if that hasn't been reported.
pub fn unaccounted(state: State, ids: [Text]) -> List<Text> { ids.filter(id => state.roll.has(id)) }

// Calls `save` for a swipe, and reports how it went. `member` says whose swipe it is, if anyone's.
// It's asked again afterward, since a badge may change hands while its swipe waits to be saved.
pub fn track_swipe(member: fn() -> Text?, save: fn() -> Response fails error.Error) -> Response {
  (turn, swiper) = (Refusals.next_turn(), member())
  response = save() catch e {
    is_bad_request = e.status is 400 | 401 | 403
    if not is_bad_request and (member() else swiper) is some(id) { Refusals.refuse(id, turn) }
    fail e
  }

  // A repeat is answered without a save, so it isn't a later swipe.
  if not response.is_repeat and swiper is some(id) and member() == swiper {
    Refusals.account_for(id, turn)
  }

  response
}
