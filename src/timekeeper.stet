// Keeps the saved state up with the clock. Every change to it goes through here.
import tasks
import server/rules
import ./site_map { SiteMap }
import ./state { State, database }

// Settles all the time that has passed, and then makes a change. The past is therefore always
// settled on the reports that were known then. Each hour of a backlog is saved by itself.
pub fn change<T: Copy + Owned>(
  map: SiteMap,
  apply: pure fn(edit State, Moment) -> T uses nothing,
) -> T {
  loop {
    outcome: T? = database.change(rules.no_caller(), (state, tx) => {
      if state.settle_toward(map, tx.now) { some(apply(edit state, tx.now)) } else { none }
    })

    if outcome is some(value) { return value }
  }
}

pub fn catch_up(map: SiteMap) { _ = change(map, (_, _) => true) }

pub fn run(map: SiteMap) {
  loop {
    catch_up(map) catch e { Log.line("can't settle the time that has passed: {e}") }
    if tasks.sleep(1m) is not :woke { return }
  }
}
