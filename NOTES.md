# Notes

## Open questions
None.

## Rules that must always hold
Rules 1 and 4 to 9 need a right clock, and README.md says what a wrong one can cost. In rules 7 and 8,
"before" goes by the reports' dates.

1. An office is called reachable only if there's a route to it with no stairs, on which every
   elevator and ramp has a report of working that's under 24 hours old at the time asked about. No
   route that's given, confirmed or not, has a place on it that's closed at that time.
2. However often one sender repeats a report, they count as one witness.
3. However many outages overlap, an office's lost hour is counted once, and what's charged to the
   obstacles adds up to exactly what was lost.
4. An obstacle is charged only for time when it was broken and in the way of an office that was open.
   It's charged nothing while credible witnesses have seen it work since it was last reported broken.
5. No obstacle turns broken without a new report or a change in someone's trust.
6. A report with no TIME is later than every report saved before it on that obstacle, unless that one
   is dated over five minutes ahead.
7. An alarm is never contradicted by what people saw before it.
8. No report of working from before the last credible alarm helps to make an obstacle `working`.
9. A report that was acknowledged survives a crash.
10. Only the gateway can report, and readers never learn who reported.
11. `NEEDED` without a PHONE lists every obstacle that's `disputed` or `unknown`. Asking it, with a
    PHONE or without, changes no report, record or figure.

## Other rules
### Reports
- A sender is a phone number. 0712345678, 254712345678 and +254712345678 are one sender, and a number
  from abroad needs its plus sign. One person with two phones is two witnesses.
- A report is refused if it's 72 hours old, or dated over five minutes ahead. One that's older than
  the same sender's last is acknowledged and changes nothing. In a tie, "broken" wins.
- Where rule 6 puts a report ahead of the clock, it's dated a microsecond after the newest.
- A sender whose report is pushed out or forgotten is no longer a witness of that obstacle, isn't
  judged for that report, and may be sent back there by `NEEDED`.
- An alarm that changes nothing, such as one that's forwarded again, forgets no report of working. A
  report that its sender had already replaced isn't forgotten by an alarm, and is still judged.
- A report that's 72 hours or more ahead of the clock doesn't count. It's forgotten when its obstacle
  is next reported, or when an hour is next settled.

### Verdicts
- Whether a repair came after an outage goes by the dates of each sender's latest report. A repair
  that takes several witnesses dates from the first of those it needs.
- If an obstacle would turn broken only because a report expired, or was pushed out by one of working,
  it takes a new alarm to make it so. A line that's forwarded again isn't new, and a rise in a
  witness's trust isn't enough. An outage that was already found goes on.

### Trust
- Trust is 100 × (upheld + 2) / (marks + 4), over the last 20 marks. A change in it applies to the
  sender's standing reports too, whether of an outage or of a repair.
- A sender is judged at the first whole hour that's at least an hour after their report arrived, once
  for all that they've said of that obstacle meanwhile. They answer for their latest report, and for
  each of those meanwhile that said the same (the first in each minute), but not for a side that
  they've left. The worst outcome is their mark.
- A report is compared with what other senders say now, if their trust is 40 or more and they said it
  within an hour of that report, with no change of mind since. Against an alarm, they must have said
  it at the alarm's date or in the hour after. Each counts once. It's upheld if more of them agree
  than disagree, and contradicted if those who disagree lead by two or more.
- A sender gets the same mark again on an obstacle only if the side that calls for it has a report
  that's newer than any it had the last time. So two people who keep sending new reports may keep
  upholding each other.

### Questions
- A route has as few obstacles in doubt as it can, and may pass through an office that's open.
- `opens=` goes by the place's own hours, so it may still be `locked_out` or `cut_off` then.
- WHEN has no seconds or offset, and its midnight is `00:00`, never `24:00`. The 30 days are 720 hours.
- For `NEEDED`, a report that's dated ahead of the clock is fresh, and `seen=` shows its date. A
  PHONE leaves out what that sender has a fresh report on, whatever their trust.

### Lost time
- Time is lost in whole minutes, each judged by what's open during it and by the verdicts at its end.
  A report that arrives late counts from its arrival, and never rewrites the past, even if it's of a
  repair.
- An outage that nobody reports again stops adding hours 72 hours after its report, however many of
  those the office was closed for.
- Lost time is charged, in equal shares, to the obstacles in a smallest set of repairs that would
  reopen the office by a route that's open in that minute. A broken one on a way round that needs more
  repairs isn't charged.
- After a change of map, what was already counted keeps the names that it had, and stays even if the
  new map says that the office was closed then. `LOST` still lists an office that has left the map,
  but can't be asked about it by name.
- If the clock is set back, nobody is judged until the count goes on. If a report arrives while the
  clock is over a week behind, it's taken to have run fast, and counting starts again from then.
- A total is in office-hours, so an hour that cuts off three offices is three. Each printed figure is
  rounded to a hundredth of an hour, so the printed lines may not add up exactly.

### The map
- A map needs no office, so a file that was cut short may be accepted.
- An `hours` or `closed` line is refused if it names a place twice, and so is a range like `mon-mon`.
  A `closed` day may be in the past, and may be given more than once.

### Connections
- A reader's address may ask 50 questions at once, and five a second after that.
- A wrong token closes the connection. So does a reader's unknown command or overlong line, or a
  minute of silence. A connection that has signed in survives those, and a day of silence.
