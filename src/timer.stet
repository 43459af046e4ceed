// Watches a ringing bell, to save its suspension or a change of the clock when no request does.
import server/http
import server/rules
import ./state { database }
import ./status { Bell }
import ./stopwatch { Now, Timekeeper }

// No bell is shorter, and a change of the clock is saved within about this long.
const interval = 1s

pub fn add_tasks(edit router: http.Router<Text>) {
  // These are apart, so that the clock is read at the bell's end even while a save is stuck.
  router.background(() => watch_bell((bell, now) => Timekeeper.keep(bell.reading_for_end(now))))
  router.background(() => watch_bell(save_news))
}

// Calls `look` at each interval while a bell rings, and at its very end.
fn watch_bell(look: fn(Bell, Now)) {
  loop {
    (status, now) = (database.state().status(), stopwatch.now())
    var pause = interval
    if status is :ringing(bell) {
      look(bell, now)
      if not bell.has_run_out(now.reading) {
        pause = min(pause, bell.time_left(stopwatch.now().reading))
      }
    }

    if Timer.sleep(pause) is not :woke { return }
  }
}

fn save_news(bell: Bell, now: Now) {
  if not bell.has_run_out(now.reading) and bell.end_by(now.reading) == bell.ends { return }
  watch = Timekeeper.stopwatch()
  database.change(rules.no_caller(), (state, tx) => {
    tx.allow_when_full()
    state.keep_time(watch.read(tx.now))
  }) catch _ {}  // The store logs why, and the next look tries again.
}
