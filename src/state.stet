// The stored data, and the changes that can be made to it. Nothing here waits or reads the clock.
import server/saved_state
import server/store
import ./evidence { Evidence, Report }
import ./records { newcomer_trust }
import ./senders { Sender }
import ./site_map { SiteMap }
import ./weighing { Verdict, Witness }

pub type State {
  evidence: store.Table<Text, Evidence> = store.Table(),  // by obstacle
}

pub State is store.Tables

pub State is saved_state.Stored {
  fn rules(_before: State, _after: State, edit _tx: saved_state.Tx) {}
}

pub const database = saved_state.Database<State>.new()

pub fn State.evidence_on(self, obstacle: Str) -> Evidence {
  @evidence.get(obstacle) else Evidence()
}

pub fn State.witnesses(self, obstacle: Str) -> List<Witness> {
  @evidence_on(obstacle).reports.map((_, report) => Witness { report, trust: newcomer_trust })
}

// Returns the verdict on each of the map's obstacles.
pub fn State.verdicts(self, map: SiteMap, now: Moment) -> List<Verdict> {
  map.obstacles.map(obstacle => weighing.verdict(@witnesses(obstacle.name), now))
}

pub fn State.hear(edit self, obstacle: Str, sender: Sender, report: Report, now: Moment) {
  var heard = @evidence_on(obstacle)
  heard.forget_expired(now)
  heard.hear(sender, report, now)
  @evidence.put(obstacle, heard)
}
