# Notes

## Open questions
- **How recent is recent?** SPEC.md gives no times. A report that something works confirms it for
  24 hours, and any report is forgotten after 72. An outage that nobody reports again therefore
  stops adding lost hours after three days, so the figures are a lower bound.
- **Do nights and weekends count as lost hours?** The map has no opening hours, so they do.
- **Does an office that only ever had stairs lose hours?** No, since no outage is responsible.
  Readers are told that it has stairs only.
- **Who is charged when several obstacles are broken?** Those in a smallest set of repairs that
  would reopen the office, in equal shares. A broken one on a way round that needs more repairs
  isn't charged.

## Rules that must always hold
1. I'm told that an office is reachable only if there's a route to it with no stairs, on which
   every elevator and ramp was recently reported working.
2. However often one sender repeats a report, they count as one witness.
3. However many outages overlap, an office's lost hour is counted once, and what's charged to the
   obstacles adds up to exactly what was lost.
4. An obstacle is charged only for time when it was broken and in the way.
5. A report that was acknowledged survives a crash.
6. Only the gateway can report, and readers never learn who reported.
