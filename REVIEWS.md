# Reviews

## 2027-01-08, at 528241d
**No bug was found.** Six things that could hurt a user are listed below, for the owner to decide.

### What was tried
- A separate model, written from README.md and NOTES.md, against the real `main` on a simulated clock.
  It had 100 drawn maps with opening hours, and about 40,000 requests: `REPORT` (late and early too),
  `RECORD`, `NEEDED`, `OFFICES` now and ahead, and `LOST`. They ran over power cuts, a year's end and a
  leap day. Every reply matched.
- The built server, with odd times, dates and phone numbers, bytes that aren't text, lines at and over
  the limit, a line cut short, 60 lines at once, 40 gateways at once, and each role out of its place.
- A kill, a second server on the same data, data behind a link, and a map that was replaced while in
  use, doubled, or had a BOM or CRLF. Data that's cut short is refused after a clean stop. After a kill,
  the server keeps what's whole and logs the cut.
- A restart after 71 hours on a map of 10,000 places and 1,000 obstacles. Readers are answered at once.
  The first report waits 3 s with 3 witnesses each, and 26 s with 100. With 3,000 offices behind the
  same 100 broken ramps, catching up took 6 s and left 96 MB on disk.
- Slips in a copy of the code, to see which the proofs let through. They all passed with a report
  acknowledged and not saved, `ROUTE` always saying reachable, `STATUS` printing phone numbers, and the
  hourly judgment's result not saved. The program has none of these, but README.md promised too much.

### For the owner to decide
Worst first. Each was seen on example.map, and follows a rule or a gap that's written down or tested.

1. **A map that's cut short can add hours, for good.** NOTES.md says only that it can lose some. Lift-a
   is reported broken, and the server is down for 71 hours. It restarts on a file that ends before
   lift-b's line. `LOST` gives 142 hours where the whole map gives 71, and still does once the map is
   put right. Should a map need a last line that marks its end?
2. **One repeat can overrule three newer alarms.** Six members report lift-a working. Half an hour
   later three report it broken, and it's `disputed`. One of the six sends "working" again. It's now
   `working`, pensions is `reachable`, and `NEEDED` doesn't list the lift. The other five reports still
   count towards the 60%, though they're older than the alarms. README.md's "those witnesses must have
   seen it … later" can be read as saying that they don't. Should they?
3. **A report from someone who isn't believed hides a lift from `NEEDED`.** A member reports lift-a
   working on Friday at 09:00, and it's listed at 22:00. A sender with trust 33 then reports it working.
   On Saturday at 08:58 it isn't listed, and at 09:01 pensions is `unconfirmed`. That's the surprise
   that the ticket wanted to end. Should only reports that could confirm it count as fresh?
4. **`NEEDED PHONE` is either ignored or revealing** (the open question in NOTES.md). 0712000051 disputes
   lift-b. A reader's `NEEDED 0712000051` lists it, with no sign that the number was ignored, though the
   ticket lets anyone ask. The gateway's leaves it out, which shows where that member has been to
   anyone whose typed number is forwarded.
5. **An alarm can be acknowledged and dropped.** 100 members report lift-a working. A report of broken
   arrives, dated a minute before theirs. The reply is `OK elevator lift-a working working=100 broken=0`,
   so the gateway can't tell that it wasn't kept.
6. **A clock that jumps ahead invents hours** (already accepted by the owner). Lift-a is reported broken
   at 08:00, and the clock jumps four days and is put right. At 08:10, `LOST` gives 72 hours, and the
   lift is `unknown`.
