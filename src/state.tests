import random
import time
import ./evidence { Condition }
import ./ledger { Summary }
import ./map_file
import ./replies

const two_floors = """
  entrance street 0
  place lobby 0
  office desk 0
  office upstairs 1
  ramp ramp street lobby
  corridor lobby desk
  elevator east lobby upstairs
  elevator west lobby upstairs
  """

const building = map_file.parse(two_floors) catch _ { panic("the map is sound") }

const evening = Moment.from_seconds(1_800_043_200)  // 23:00 in Nairobi

type OneOfThree = Int where 0 <= it < 3
type Pause = none_at_all | seconds | minutes | hours | day
data Event { pause: Pause, member: OneOfThree, obstacle: OneOfThree, condition: Condition }
type Story = List<Event> where it.size <= 10

table length_of(pause: Pause) -> Duration {
  :none_at_all => 0s
  :seconds     => 40s
  :minutes     => 25m
  :hours       => 3h
  :day         => 25h
}

// Senders are numbered members, and this is a member's phone number.
fn phone(member: Int) -> Sender { Sender("254712{member.zero_pad(6)}") }

fn State.settle(edit self, now: Moment, map: SiteMap = building) {
  while not @settle_toward(map, now) {}
}

// A member's report arrives at `now`, with `sent` as its TIME. The time before that is settled
// first, as in the server, unless there's no map to settle it on.
fn State.tell(
  edit self,
  member: Int,
  condition: Condition,
  sent: Moment?,
  now: Moment,
  obstacle: Str = "east",
  settle_on: SiteMap? = building,
) {
  if settle_on is some(map) { @settle(now, map) }
  @hear(obstacle, phone(member), Message { condition, sent }, now)
}

// Gives the member a trust of 33.
fn State.doubt(edit self, member: Int) {
  var record = Record()
  for _ in 0..2 { record.add(:contradicted) }
  @records.put(phone(member), record)
}

fn State.all_losses(self) -> Summary {
  first = time.Date { year: 2027, month: 1, day: 1 }
  @ledger.summary(first, time.Date { year: 2027, month: 12, day: 31 }, none)
}

// ## Lost time

// The story starts on Friday the 15th. The ramp is only in the way while the side door is locked.
const some_hours = """
  entrance side 0
  corridor side lobby
  hours fri-sat 00:20-02:10 side
  hours mon-sun 00:00-23:25 lobby
  hours mon-sun 23:26-24:00 lobby
  hours mon-sat 02:05-23:40 upstairs
  hours sat 00:00-03:01 upstairs
  closed 2027-01-17 desk
  closed 2027-01-18
  """

// One server is awake throughout, and a reader counts the minutes in which it calls each office cut
// off. The other only wakes for each report.
fn expect_losses_to_match_a_count(map: SiteMap, story: Story) {
  var awake = State {}, sleepy = State {}, now = evening, minute = evening
  var counted = Map<Text, Int>()
  for event in story {
    now += length_of(event.pause)
    while minute + 1m <= now {
      open = map.open_places(minute + 30s)
      minute += 1m
      survey = Survey(map, map.obstacles.map(it => awake.verdict_on(it.name, minute)), open)
      for number, place in map.places {
        if place.kind is :office and survey.access(number) is :cut_off {
          counted.get_or_insert(place.name, 0) += 60_000
        }
      }

      awake.settle(minute, map)
    }

    obstacle = map.obstacles[event.obstacle].name
    awake.tell(event.member, event.condition, now, now, obstacle, map)
    sleepy.tell(event.member, event.condition, now, now, obstacle, map)
  }

  summary = sleepy.all_losses()
  expect summary.by_office == counted and summary == awake.all_losses()
  expect summary.by_obstacle.values().sum() == summary.total
  expect counted.values().sum() == summary.total
}

test "an office loses just the minutes in which readers were told it was cut off" (story: Story) {
  set_time_limit(120s)
  expect_losses_to_match_a_count(building, story)
}

test "with opening hours, an office loses just the minutes in which it's cut off" (story: Story) {
  set_time_limit(120s)
  expect_losses_to_match_a_count(map_file.parse("{two_floors}\n{some_hours}"), story)
}

// In a replay of the past, a report that has been replaced since would be missing, and a sender's
// trust might have changed.
test "setting the clock back and putting it right changes nothing" (story: Story, back: [Pause]) {
  var steady = State {}, upset = State {}, now = evening
  for at, event in story {
    now += length_of(event.pause)
    obstacle = building.obstacles[event.obstacle].name
    steady.tell(event.member, event.condition, now, now, obstacle)
    upset.tell(event.member, event.condition, now, now, obstacle)
    if back.get(at) is some(pause) { upset.settle(now - length_of(pause) * 2) }
  }

  steady.settle(now + 2h)
  upset.settle(now + 2h)
  expect upset.all_losses() == steady.all_losses()
  expect upset.records.all().to_list() == steady.records.all().to_list()
}

test "a report isn't charged for time before it was made, even if that time is still unsettled" {
  var state = State {}
  state.tell(0, :broken, evening, evening, "ramp")

  // An earlier version followed the clock back, and saved this.
  state.settled_until = evening - 48h
  state.settle(evening + 2h)

  // A report may be dated five minutes ahead, and a minute is judged at its end.
  expect state.all_losses().by_office["desk"] == (2h + 6m).ms()
}

test "an outage that nobody reports again is charged for 72 hours, and then forgotten" {
  var state = State {}
  state.tell(0, :broken, evening + 1s, evening + 1s, "ramp")
  state.settle(evening + 24h * 300)
  expect state.all_losses().by_office["desk"] == 72h.ms()
  expect state.evidence.size() == 0
}

test "a minute goes by what's open during it, and by the verdicts at its end" {
  map = map_file.parse("{two_floors}\nhours fri 23:10-23:20 desk\nhours fri 23:15-23:16 upstairs")
  var state = State {}
  alarm = evening + 12m + 30s
  state.tell(0, :broken, alarm, alarm, "ramp", map)
  state.settle(evening + 2h, map)
  expect state.all_losses().by_office == Map.of_pairs([("desk", 8m.ms()), ("upstairs", 1m.ms())])
}

test "a new map changes nothing that was lost under the old one" {
  var state = State {}
  state.tell(0, :broken, evening, evening, "ramp")
  state.settle(evening + 2h)
  before = state.all_losses()
  expect before.by_obstacle["ramp"] == 4h.ms()

  new_map = map_file.parse("entrance street 0\noffice desk 0\ncorridor street desk")
  state.settle(evening + 80h, new_map)
  expect state.all_losses() == before
  expect state.evidence.size() == 0
}

// ## Dating

// The clock stands still, so only their dates can keep these in order.
test "reports with no time are dated in the order that they're saved" (
  lines: [(OneOfThree, Condition, Pause?)],
) {
  var state = State {}
  for (member, condition, ahead) in lines {
    earlier = state.evidence_on("east").reports.values().map(report => report.seen)
    sent = ahead.map(pause => evening + length_of(pause))
    state.tell(member, condition, sent, evening, settle_on: none)
    if sent is not none { continue }
    saved = state.evidence_on("east").reports[phone(member)]
    expect saved.condition == condition and evening <= saved.seen < evening + 41s
    expect earlier.all(seen => seen < saved.seen or seen > evening + 5m)
  }
}

// Each of the story's reports is dated by a clock that's fast by that event's pause.
test "however fast the clock was, nothing said before an alarm makes an obstacle working after it" (
  story: Story,
  alarmed: OneOfThree,
) {
  var state = State {}
  for event in story {
    clock = evening + length_of(event.pause)
    state.tell(event.member, event.condition, none, clock, settle_on: none)
  }

  state.tell(alarmed, :broken, none, evening, settle_on: none)
  for pause in Pause.all {
    expect state.verdict_on("east", evening + length_of(pause)) is not :working
  }
}

// ## Repeats

type NearTheFirst = Int where -90 <= it <= 90
data Repeat { pause: Pause, minutes: NearTheFirst, condition: Condition }
type Repeats = List<Repeat> where it.size <= 12

// How often the member has been upheld and contradicted by then.
fn State.marks_of(edit self, member: Int, now: Moment) -> (Size, Size) {
  @settle(now)
  record = @record_of(phone(member))
  (record.count(:upheld), record.count(:contradicted))
}

test "a repeat isn't upheld by a report that has upheld the sender already, but is by a new one" {
  var state = State {}
  state.tell(1, :working, evening, evening)
  state.tell(2, :working, evening + 30m, evening + 30m)
  state.tell(1, :working, evening + 65m, evening + 65m)
  expect state.marks_of(1, evening + 4h) == (1, 0)

  state.tell(1, :working, evening + 24h, evening + 24h)
  state.tell(2, :working, evening + 24h, evening + 24h)
  expect state.marks_of(1, evening + 26h) == (2, 0)
}

test "hourly repeats that are dated just after the first earn no more trust" {
  var state = State {}
  state.tell(1, :working, evening, evening)
  state.tell(2, :working, evening + 30m, evening + 30m)
  for hours in 1..72 {
    state.tell(1, :working, evening + 1s * hours, evening + 1h * hours)
  }

  expect state.marks_of(1, evening + 80h) == (1, 0) and state.record_of(phone(1)).trust() == 60
}

test "two reports contradict a sender once, and an earlier good mark is no shield" {
  var state = State {}
  state.tell(1, :broken, evening, evening)
  for member in [2, 3] { state.tell(member, :broken, evening + 30m, evening + 30m) }
  expect state.marks_of(1, evening + 1h) == (1, 0)
  for hours in 1..5 {
    state.tell(1, :working, evening + 1h + 1s * hours, evening + 1h * hours + 1m)
  }

  expect state.marks_of(1, evening + 8h) == (1, 1)
}

test "whatever a sender says, and whenever, one other report upholds them once at most" (
  repeats: Repeats,
) {
  var state = State {}, arrives = 90m
  state.tell(2, :working, evening, evening + arrives)
  for repeat in repeats {
    arrives += length_of(repeat.pause)
    if arrives - 1m * repeat.minutes >= 72h { continue }  // The server refuses it as too old.
    state.tell(1, repeat.condition, evening + 1m * repeat.minutes, evening + arrives)
  }

  (upheld, contradicted) = state.marks_of(1, evening + arrives + 2h)
  expect upheld <= 1 and contradicted == 0
}

// ## Forgetting

// What the reports that stand would say, if there had never been any others.
fn State.looks_broken(self, now: Moment) -> Bool {
  standing = @evidence_on("east").reports.entry_list().filter(entry => entry.value.stands(now))
  witnesses = standing.map(it => Witness { report: it.value, trust: @record_of(it.key).trust() })
  weighing.verdict(Testimony { witnesses }, now) is :broken
}

fn State.is_broken(self, now: Moment) -> Bool { @verdict_on("east", now) is :broken }

// Reports are made in the first three hours. Three days later, as those are forgotten, more of them
// arrive late or are forwarded again.
test "an outage starts only at a new alarm or a change in trust, and lasts while it looks broken" (
  seed: u32,
) {
  var rng = random.new(seed), state = State {}, was_broken = false
  for member in 0..each(0, 3) { state.doubt(member) }
  for step in 0..=76 * 6 {
    if 3 * 6 < step < 71 * 6 { continue }
    now = evening + 10m * step
    records = state.records.all().to_list()
    is_broken_unsettled = state.is_broken(now)
    state.settle(now)
    if state.records.all().to_list() == records {
      expect state.is_broken(now) == (was_broken and state.looks_broken(now))
      expect state.is_broken(now) == is_broken_unsettled
    }

    was_broken = state.is_broken(now)
    seen = evening + 10m * rng.below(min(step, 18) + 1)
    if now - seen >= 72h or rng.below(2) == 0 { continue }
    member = rng.below(6)
    report = Report { condition: Condition.all[rng.below(2)], seen }
    last = state.evidence_on("east").reports.get(phone(member))
    state.tell(member, report.condition, seen, now)
    is_old_news = last is some(kept) and (kept.seen > seen or kept == report)
    is_new_alarm = report.condition is :broken and not is_old_news
    expect state.is_broken(now) == ((was_broken or is_new_alarm) and state.looks_broken(now))
    was_broken = state.is_broken(now)
  }
}

test "a report of working doesn't start an outage by pushing out a weightier one" {
  var state = State {}, trusted = Record(), doubted = Record()
  for _ in 0..20 {
    trusted.add(:upheld)
    doubted.add(:contradicted)
  }

  state.records.put(phone(1), trusted)
  state.records.put(phone(2), doubted)
  state.tell(1, :working, evening - 1s, evening)
  for number in 0..99 {
    state.tell(100 + number, if number < 39 { :working } else { :broken }, evening, evening)
  }

  expect state.verdict_on("east", evening) == :disputed
  state.tell(2, :working, evening, evening)
  expect state.looks_broken(evening) and state.verdict_on("east", evening) == :disputed
}

// ## What needs a look

// The map's order isn't that of the names.
const three_ramps = """
  entrance street 0
  office desk 0
  ramp west street desk
  ramp east street desk
  ramp north street desk
  """

const midnight = evening + 1h

// Times on both sides of each limit, and in the same minute. A clock that was set back leaves
// reports that are dated ahead of it.
const ages: List<Duration> = [
  -72h,
  -72h + 1us,
  -1h,
  -5m,
  0s,
  1us,
  2h,
  12h - 1us,
  12h,
  12h + 10s,
  12h + 50s,
  13h,
  24h,
  72h - 1us,
  72h,
]

type Age = Int where 0 <= it < 15
data Sighting { member: OneOfThree, obstacle: OneOfThree, condition: Condition, age: Age }
type Sightings = List<Sighting> where it.size <= 8

// Works out NEEDED's listing from the lines of OBSTACLES, and the saved reports and records.
fn plain_listing(state: State, map: SiteMap, member: Sender?, now: Moment) -> List<Text> {
  statuses = replies.obstacles(state, map, now)
  var unseen = List<Text>(), by_minute = Map<Text, List<Text>>()
  for at, status in statuses.lines()[1..] {
    reports = state.evidence_on(map.obstacles[at].name).reports.entry_list()
    counted = reports.filter(entry => now - 72h < entry.value.seen < now + 72h)
    fresh = counted.filter(entry => entry.value.seen > now - 12h)
    agreeing = fresh.filter(entry => status.contains(" {entry.value.condition.name} "))
    trust = agreeing.sum(entry => Int(state.record_of(entry.key).trust()))
    if trust >= 40 or fresh.any(entry => entry.key == member) { continue }
    if counted.map(entry => time.format(entry.value.seen + 3h)).max() is some(newest) {
      minute = newest.first_bytes("2027-03-05T08:00".size)
      by_minute.get_or_insert(minute, []).push("{status} seen={minute}")
    } else {
      unseen.push("{status} seen=none")
    }
  }

  unseen + by_minute.keys().sorted().flat_map(minute => by_minute[minute])
}

test "NEEDED lists what a plain reading of the rules would" (
  sightings: Sightings,
  asker: OneOfThree?,
) {
  map = map_file.parse(three_ramps)
  var state = State {}
  for member in 0..each(0..=3) { state.doubt(member) }
  for sighting in sightings {
    seen = midnight - ages[sighting.age]
    obstacle = map.obstacles[sighting.obstacle].name
    state.tell(sighting.member, sighting.condition, seen, seen, obstacle, settle_on: none)
  }

  member = asker.map(number => phone(number))
  lines = plain_listing(state, map, member, midnight)
  expect replies.needed(state, map, member, midnight) == (["OK {lines.size}"] + lines).join("\n")
}
