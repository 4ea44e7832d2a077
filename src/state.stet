// The stored data, and the changes that can be made to it. Nothing here waits or reads the clock.
import server/saved_state
import server/store
import ./evidence { Evidence, Report }
import ./senders { Sender }

pub type State {
  evidence: store.Table<Text, Evidence> = store.Table(),  // by obstacle
}

pub State is store.Tables

pub State is saved_state.Stored {
  fn rules(_before: State, _after: State, edit _tx: saved_state.Tx) {}
}

pub const database = saved_state.Database<State>.new()

pub fn State.evidence_on(self, obstacle: Str) -> Evidence {
  @evidence.get(obstacle) else Evidence()
}

// Returns how many witnesses the obstacle now has.
pub fn State.hear(edit self, obstacle: Str, sender: Sender, report: Report, now: Moment) -> Int {
  var heard = @evidence_on(obstacle)
  heard.forget_expired(now)
  heard.hear(sender, report, now)
  witnesses = heard.reports.size
  @evidence.put(obstacle, heard)
  witnesses
}
