# Reviews

## 2027-01-08, second review, at 55e3186
**One bug was found.** Four more things that could hurt a user follow it, for the owner to decide.

### Bug: a repair that's forwarded straight after an alarm doesn't end the outage
**Input.** On the built server, with example.map, fresh data and a right clock, the gateway sends these
with no pause, as it would when it empties a queue:

    REPORT 0712000001 lift-a broken
    REPORT 0712000002 lift-a broken
    REPORT 0712000003 lift-a working

**The right answer** to the third is `OK elevator lift-a disputed working=1 broken=2`, with pensions
`unconfirmed` and nothing charged from then on. A report with no TIME is dated when it's saved
(NOTES.md), and the repair was saved last. So the outage has ended (README.md), and rule 7 applies.

**The program** mostly replied `OK elevator lift-a broken working=1 broken=2`:

| How the lines were sent | Wrong replies |
|-|-|
| In one write | 21 of 30 |
| Each after the last one's `OK` | 19 of 30 |
| 10 ms apart | 0 of 30 |

Three minutes after a wrong reply, `ROUTE pensions` gave `cut_off`, `LOST` charged lift-a 0.05 hours,
and `NEEDED` didn't list it. Likewise, one `front-ramp blocked` and then two members' `clear` should
give `working`, and gave `disputed` in 24 of the 60 runs with no pause.

On the simulated clock, the three lines alone get the right reply. The wrong one appears there if the
clock is set back 30 s after the second line, and the third is sent 11 s later. With no further
report, `LOST` then ends at 72 hours.

### For the owner to decide
Worst first. Each was seen on example.map, and 1 to 3 follow rules that are written down.

1. **Being first to report a real blockage costs trust, until the alarm is ignored.** Two members report
   front-ramp clear at 08:00, and a third finds it blocked at 08:50. The third is contradicted. When
   the same happens the next day, their trust falls to 33 at 10:00. Enquiries then goes from
   `unconfirmed` to `reachable`, and the ramp leaves `NEEDED`, though nobody has seen it since the alarm.
   Should reports from before an alarm be able to contradict it?
2. **A sender who isn't believed can stop the count.** A member reports lift-a broken at 08:00. At 09:00,
   a sender with trust 33 reports it working. That's no repair, but the lift is `disputed` from then
   on, and `LOST` ends at 1 hour where it would have been 72. Should such a report weigh against an outage?
3. **A true report can shield a false one.** A sender reports lift-a working at 08:58, and three others
   report it broken at 09:05. The sender is contradicted. But if they also reported it broken at 07:58,
   they're judged at 09:00 and get no mark. Should a change of sides get its own hour?
4. **Swapping the data folder under a running server loses an acknowledged report.** The folder was moved
   away, and a copy put in its place. The next report got `OK`, and was missing after a restart. Three
   seconds later, the store was refusing reports and had logged why. Should README.md say to stop the
   server first?

### What was tried, where the first review didn't look
- `ROUTE` on the built server, against a brute-force model: 17,680 questions on 400 drawn maps with
  opening hours. The access, `opens=`, each leg, the fewest doubts and the obstacles blamed all matched.
  A route of 9,999 legs takes 50 ms.
- Data saved by builds of 4bfa106, 5f08949, 054d30b and eedef85, after a stop or a kill. It opens, gives
  the same answers, and goes on counting.
- Writes that fail and then work again, and a data folder that's removed or moved while in use. A report
  that got `ERR try_later` for a failed write didn't count, and the server recovered without a restart.
- Eight readers flooding with good or refused questions (reports still took under 5 ms), 900 idle
  connections, 3,000 lines and then a half-close, HTTP and TLS bytes on the gateway's connection, and
  lines around the limit with their endings split between packets.

## 2027-01-08, at 528241d
**No bug was found.** Six things that could hurt a user are listed below, for the owner to decide.

### What was tried
- A separate model, written from README.md and NOTES.md, against the real `main` on a simulated clock.
  It had 100 drawn maps with opening hours, and about 40,000 requests: `REPORT` (late and early too),
  `RECORD`, `NEEDED`, `OFFICES` now and ahead, and `LOST`. They ran over power cuts, a year's end and a
  leap day. Every reply matched.
- The built server, with odd times, dates and phone numbers, bytes that aren't text, lines at and over
  the limit, a line cut short, 60 lines at once, 40 gateways at once, and each role out of its place.
- A kill, a second server on the same data, data behind a link, and a map that was replaced while in
  use, doubled, or had a BOM or CRLF. Data that's cut short is refused after a clean stop. After a kill,
  the server keeps what's whole and logs the cut.
- A restart after 71 hours on a map of 10,000 places and 1,000 obstacles. Readers are answered at once.
  The first report waits 3 s with 3 witnesses each, and 26 s with 100. With 3,000 offices behind the
  same 100 broken ramps, catching up took 6 s and left 96 MB on disk.
- Slips in a copy of the code, to see which the proofs let through. They all passed with a report
  acknowledged and not saved, `ROUTE` always saying reachable, `STATUS` printing phone numbers, and the
  hourly judgment's result not saved. The program has none of these, but README.md promised too much.

### For the owner to decide
Worst first. Each was seen on example.map, and follows a rule or a gap that's written down or tested.

1. **A map that's cut short can add hours, for good.** NOTES.md says only that it can lose some. Lift-a
   is reported broken, and the server is down for 71 hours. It restarts on a file that ends before
   lift-b's line. `LOST` gives 142 hours where the whole map gives 71, and still does once the map is
   put right. Should a map need a last line that marks its end?
2. **One repeat can overrule three newer alarms.** Six members report lift-a working. Half an hour
   later three report it broken, and it's `disputed`. One of the six sends "working" again. It's now
   `working`, pensions is `reachable`, and `NEEDED` doesn't list the lift. The other five reports still
   count towards the 60%, though they're older than the alarms. README.md's "those witnesses must have
   seen it … later" can be read as saying that they don't. Should they?
3. **A report from someone who isn't believed hides a lift from `NEEDED`.** A member reports lift-a
   working on Friday at 09:00, and it's listed at 22:00. A sender with trust 33 then reports it working.
   On Saturday at 08:58 it isn't listed, and at 09:01 pensions is `unconfirmed`. That's the surprise
   that the ticket wanted to end. Should only reports that could confirm it count as fresh?
4. **`NEEDED PHONE` is either ignored or revealing** (the open question in NOTES.md). 0712000051 disputes
   lift-b. A reader's `NEEDED 0712000051` lists it, with no sign that the number was ignored, though the
   ticket lets anyone ask. The gateway's leaves it out, which shows where that member has been to
   anyone whose typed number is forwarded.
5. **An alarm can be acknowledged and dropped.** 100 members report lift-a working. A report of broken
   arrives, dated a minute before theirs. The reply is `OK elevator lift-a working working=100 broken=0`,
   so the gateway can't tell that it wasn't kept.
6. **A clock that jumps ahead invents hours** (already accepted by the owner). Lift-a is reported broken
   at 08:00, and the clock jumps four days and is put right. At 08:10, `LOST` gives 72 hours, and the
   lift is `unknown`.
