// Proves that no reply to a reader depends on which phone numbers reported. Nothing calls this.
import ./protocol { Query }
import ./replies
import ./site_map { SiteMap }
import ./state { State }

// The reply to a REPORT, which the gateway may pass on, is the reply to STATUS.
pub fn public_replies_hide_senders(
  state: State,
  other: State,
  map: SiteMap,
  query: Query,
  now: Moment,
) -> ProofOnly<Bool> fails nothing {
  claim result

  if not query.is_public() { return proof_only(true) }
  spec are_alike = state.differs_only_in_senders(other)
  prove if are_alike {
    every name: Text { state.testimony_on(name) == other.testimony_on(name) }
  }

  ours = replies.to_query(state, map, query.as_asked_by(:reader), now)
  theirs = replies.to_query(other, map, query.as_asked_by(:reader), now)
  proof_only(if state.differs_only_in_senders(other) { ours == theirs })
}
