// These tests run the real main on a simulated network, disk and clock.
import sim
import tasks
import time
import server/scenarios {
  checkpoint, close, move_clock, power_loss, send_sigterm, set_disk_fault, start, wait, write_bytes,
  write_file,
}

with scenarios

const example_map: [u8] = embed "../example.map"
const gateway_token = "0123456789abcdef-gateway"
const group_token = "0123456789abcdef-group"

// Unless a test says otherwise, it takes place on this Friday.
const friday = "2027-03-05"
const saturday = "2027-03-06"
const sunday = "2027-03-07"
const monday = "2027-03-08"

// Periods to ask LOST about.
const today = "{friday} {friday}"
const march = "2027-03-01 2027-03-31"
const this_year = "2027-01-01 2027-12-31"

// Runs `scene` at 08:00, against a server that started on fresh data at midnight. The gateway is
// signed in.
fn with_server(map: [u8] = example_map, day: Str = friday, scene: fn()) {
  with_no_server_yet(() => {
    set_clock("00:00", day)
    start_on(map)
    set_clock("08:00", day)
    sign_in_gateway("gateway")
    scene()
  })
}

fn with_no_server_yet(scene: fn()) {
  gateway_tokens = "GATEWAY_TOKENS=sms:{gateway_token}"
  group_tokens = "GROUP_TOKENS=office:{group_token}"
  settings: List<Str> = [
    "--listen",
    "127.0.0.1:8090",
    "--map",
    "site.map",
    gateway_tokens,
    group_tokens,
  ]
  scenarios.run(main, autostart: false, settings: settings, scene)
}

fn start_on(map: [u8]) {
  write_file("site.map", map)
  start([])
}

// Starts a server that has stopped, on the data that it left, and signs the gateway in again.
fn restart_on(map: [u8]) {
  start_on(map)
  close("gateway")
  sign_in_gateway("gateway")
}

// Cuts the power, and starts again on example.map.
fn crash_and_restart() {
  power_loss()
  restart_on(example_map)
}

// Expects a server that isn't running to refuse this map, and to log why.
fn expect_no_start_on(map: [u8], reason: Str) {
  since = checkpoint()
  start_on(map)
  expect since.exit_codes() == [2] and since.was_logged(reason)
}

// Takes a time in Nairobi, as in 08:00 or 08:00:40.
fn set_clock(at: Str, day: Str = friday) {
  seconds = if at.size == "HH:MM".size { ":00" } else { "" }
  moment = time.parse("{day}T{at}{seconds}+03:00") else panic("that's a valid time")
  move_clock(moment - Moment.from_ms(checkpoint().at))
}

// Sends a request on the named connection, which stays open. Returns the reply, which is empty if
// there wasn't one.
fn send(connection: Str, request: Str) -> Text {
  write_bytes(connection, "{request}\n", 10s).bytes().utf8_lossy().trim_end()
}

fn sign_in_gateway(connection: Str) {
  expect send(connection, "AUTH gateway {gateway_token}") == "OK"
}

// A sender is a capital letter. A's number is 0712000001, B's is 0712000002, and so on.
fn phone(sender: Str) -> Text { "0712{(Int(sender.bytes[0] - 'A') + 1).zero_pad(6)}" }

// The sender at this place in the alphabet, counting from 0.
fn letter(at: Int) -> Text { "{Char(u8('A' + at))}" }

// The senders, as in "ABC", each report the same in that order. Returns the last reply.
fn report(senders: Str, words: Str, connection: Str = "gateway") -> Text {
  var reply = ""
  for sender in senders.chars {
    reply = report_by_phone(phone("{sender}"), words, connection)
  }

  reply
}

// This is for tests of the numbers themselves, and for crowds.
fn report_by_phone(number: Str, words: Str, connection: Str = "gateway") -> Text {
  send(connection, "REPORT {number} {words}")
}

fn lift_a_broken(witnesses: Int) -> Text {
  "OK elevator lift-a broken working=0 broken={witnesses}"
}

// Asks as a reader who hasn't signed in, on a new connection.
fn ask(request: Str) -> Text {
  reply = send("reader", request)
  close("reader")
  reply
}

fn ask_as_group(request: Str) -> Text {
  expect send("group", "AUTH group {group_token}") == "OK"
  reply = send("group", request)
  close("group")
  reply
}

fn record_of(sender: Str) -> Text { ask_as_group("RECORD {phone(sender)}") }

// Leaves one or two senders with a trust of 33, which takes two hours. They raise false alarms on
// lift-b and front-ramp, which P, Q and R then find working.
fn discredit(senders: Str) {
  for obstacle in ["lift-b", "front-ramp"] {
    _ = report(senders, "{obstacle} broken")
    _ = report("PQR", "{obstacle} working")
  }

  move_clock(2h)
  for sender in senders.chars {
    expect record_of("{sender}") == "OK trust=33 upheld=0 contradicted=2"
  }
}

// ## Reports

test "a sender is one witness, however they repeat themselves" {
  with_server(() => {
    for number in ["0712000001", "0712000001", "+254712000001", "254712000001"] {
      expect report_by_phone(number, "lift-a broken") == lift_a_broken(1)
    }

    expect report("A", " LIFT-A Blocked") == lift_a_broken(1)
    expect report("B", "lift-a broken") == lift_a_broken(2)
  })
}

test "a report that's malformed or badly dated is refused, and isn't kept" {
  with_server(() => {
    expect report("A", "lift-a") == "ERR bad_arguments"
    expect report_by_phone("wanjiku", "lift-a broken") == "ERR bad_sender"
    expect report("A", "lift-z broken") == "ERR unknown_obstacle"
    expect report("A", "lift-a slow") == "ERR bad_condition"
    expect report("A", "lift-a broken yesterday") == "ERR bad_time"
    expect report("A", "lift-a broken 2027-03-02T08:00:00+03:00") == "ERR too_old"
    expect report("A", "lift-a broken {friday}T08:06:00+03:00") == "ERR in_the_future"
    expect report("A", "lift-a broken 9999-12-31T23:59:59Z") == "ERR in_the_future"
    expect report("B", "lift-a broken {friday}T08:04:00+03:00") == lift_a_broken(1)
  })
}

test "reports that arrive at once are all kept, and a repeat among them counts once" {
  with_server(() => {
    for i in 0..4 { sign_in_gateway("gateway-{i}") }
    simulate(only: [], () => {
      _ = tasks.map_index(4, i => report(letter(i % 3), "lift-a broken", "gateway-{i}"))
      expect report("I", "lift-a broken") == lift_a_broken(4)
    })
  })
}

test "a report with no TIME replaces the sender's last, even if a fast clock dated that one" {
  with_server(() => {
    _ = report("A", "front-ramp clear {friday}T08:04:00+03:00")
    expect report("A", "front-ramp blocked") == "OK ramp front-ramp broken working=0 broken=1"

    _ = report("A", "lift-a working")
    move_clock(-30s)
    expect report("A", "lift-a broken") == lift_a_broken(1)
  })
}

test "an alarm with no TIME casts doubt on reports that a fast clock dated after it" {
  with_server(() => {
    _ = report("AB", "lift-a working {friday}T08:04:00+03:00")

    expect report("C", "lift-a broken") == "OK elevator lift-a disputed working=2 broken=1"
  })
}

test "an alarm forgets a report of working that's dated over five minutes ahead" {
  restarts = each(false, true)
  with_server(() => {
    set_clock("11:00")
    _ = report("A", "front-ramp clear")
    set_clock("08:10")
    expect report("B", "front-ramp blocked") == "OK ramp front-ramp broken working=0 broken=1"
    if restarts { crash_and_restart() }

    set_clock("11:00")
    expect ask("OFFICES").contains("\nenquiries cut_off ")
  })
}

test "an alarm keeps a report of working that's dated just five minutes ahead" {
  with_server(() => {
    set_clock("11:00")
    _ = report("A", "front-ramp clear")
    set_clock("10:55")
    expect report("B", "front-ramp blocked") == "OK ramp front-ramp disputed working=1 broken=1"
  })
}

test "a line with no TIME is dated after one that's ahead, and so after an alarm that's sent next" {
  (when, verdict) = each(("{friday}T08:04:00+03:00", "working"), ("", "disputed"))
  with_server(() => {
    set_clock("08:00")
    _ = report("A", "lift-a working {when}")
    _ = report("B", "lift-a working")
    set_clock("08:02")
    expect report("C", "lift-a broken {friday}T08:02:00+03:00")
      == "OK elevator lift-a {verdict} working=2 broken=1"
  })
}

test "a new sender's report that's older than all 100 witnesses' is acknowledged and not kept" {
  with_server(() => {
    set_clock("08:00")
    for number in 0..100 {
      _ = report_by_phone("0733{number.zero_pad(6)}", "lift-a working")
    }

    expect report("A", "lift-a broken {friday}T07:59:00+03:00")
      == "OK elevator lift-a working working=100 broken=0"
    expect report("A", "lift-a broken") == "OK elevator lift-a disputed working=99 broken=1"
  })
}

type Member = Int where 0 <= it < 4
type SecondsAhead = Int where -240 <= it <= 240
data Line { member: Member, is_broken: Bool, ahead: SecondsAhead? }
type Lines = List<Line> where it.size <= 6

test "however earlier lines were dated, one with no TIME is the latest word" (
  earlier: Lines,
  steps_back: Bool,
  find_it_broken: [Bool; 4],
) {
  set_time_limit(120s)
  with_server(() => {
    for line in earlier {
      now = Moment.from_ms(checkpoint().at)
      when = if line.ahead is some(seconds) { time.format(now + 1s * seconds) } else { "" }
      condition = if line.is_broken { "broken" } else { "working" }
      for obstacle in ["lift-a", "lift-b"] {
        expect report(letter(line.member), "{obstacle} {condition} {when}").starts_with("OK")
      }
    }

    if steps_back { move_clock(-30s) }

    // Each member is counted for what they said last.
    for member, is_broken in find_it_broken {
      _ = report(letter(member), "lift-a {if is_broken { "broken" } else { "working" }}")
    }

    broken = find_it_broken.count(it => it)
    expect ask("STATUS lift-a").ends_with(" working={4 - broken} broken={broken}")

    // Nobody is sent to an elevator that hasn't been seen to work since the last alarm.
    _ = report("I", "lift-b broken")
    for _ in 0..2 {
      expect not ask("STATUS lift-b").starts_with("OK elevator lift-b working")
      move_clock(10m)
    }
  })
}

// ## Verdicts

test "one sender can't shout down another" {
  with_server(() => {
    _ = report("A", "lift-a broken")
    for _ in 0..10 {
      expect report("B", "lift-a working") == "OK elevator lift-a disputed working=1 broken=1"
    }

    expect report("C", "lift-a working") == "OK elevator lift-a working working=2 broken=1"
  })
}

test "one repeat doesn't overrule three newer alarms" {
  with_server(() => {
    set_clock("08:00")
    _ = report("A", "front-ramp clear")
    _ = report("ABCDEF", "lift-a working")
    set_clock("08:30")
    _ = report("GHI", "lift-a broken")
    set_clock("08:31")
    for sender in ["A", "B", "C", "D"] {
      status = "elevator lift-a disputed working=6 broken=3"
      expect report(sender, "lift-a working") == "OK {status}"
      expect ask("OFFICES").contains("\npensions unconfirmed ")
      expect ask("NEEDED").contains("\n{status} ")
    }

    expect report("E", "lift-a working") == "OK elevator lift-a working working=6 broken=3"
  })
}

test "a report is as old as the gateway says, and forwarding it again doesn't renew it" {
  with_server(() => {
    line = "front-ramp clear 2027-03-04T09:00:00+03:00"
    expect report("A", line) == "OK ramp front-ramp working working=1 broken=0"
    move_clock(1h)
    expect report("A", line) == "OK ramp front-ramp unknown working=1 broken=0"
    move_clock(48h)
    expect ask("STATUS front-ramp") == "OK ramp front-ramp unknown working=0 broken=0"
  })
}

test "anyone can list the obstacles" {
  with_server(() => {
    _ = report("A", "lift-b broken")
    expect ask("obstacles") == """
      OK 3
      ramp front-ramp unknown working=0 broken=0
      elevator lift-a unknown working=0 broken=0
      elevator lift-b broken working=0 broken=1
      """
    expect ask("STATUS lobby") == "ERR unknown_obstacle"
    expect ask("STATUS") == "ERR bad_arguments" and ask("OBSTACLES all") == "ERR bad_arguments"
  })
}

// ## Records

test "a sender whom others keep contradicting stops being believed" {
  with_server(() => {
    for obstacle in ["lift-a", "lift-b"] {
      _ = report("AB", "{obstacle} broken")
      _ = report("X", "{obstacle} working")
    }

    expect report("X", "front-ramp clear") == "OK ramp front-ramp working working=1 broken=0"

    // Nobody asks for anything here, so it's the server's own clock that marks the records.
    move_clock(2h)
    wait(1m)
    expect ask("STATUS front-ramp") == "OK ramp front-ramp unknown working=1 broken=0"
    expect record_of("X") == "OK trust=33 upheld=0 contradicted=2"
  })
}

test "a sender with trust of exactly 40 raises a credible alarm" {
  with_server(() => {
    set_clock("08:00")
    _ = report("A", "lift-b broken")
    _ = report("BC", "lift-b working")

    set_clock("10:00")
    expect record_of("A") == "OK trust=40 upheld=0 contradicted=1"
    _ = report("DE", "front-ramp clear")

    set_clock("10:10")
    expect report("A", "front-ramp blocked") == "OK ramp front-ramp disputed working=2 broken=1"
    expect ask("OFFICES").contains("\nenquiries unconfirmed ")
  })
}

test "senders who aren't believed don't judge others" {
  with_server(() => {
    discredit("XY")
    set_clock("10:00")
    _ = report("A", "lift-a broken")
    _ = report("XY", "lift-a working")
    set_clock("12:00")
    expect record_of("A") == "OK trust=50 upheld=0 contradicted=0"
  })
}

test "a sender who isn't believed can't bring back an outage that was repaired" {
  with_server(() => {
    _ = report("C", "lift-a broken")
    discredit("X")
    move_clock(2h)
    expect report("D", "lift-a working") == "OK elevator lift-a working working=1 broken=1"
    expect record_of("X") == "OK trust=33 upheld=0 contradicted=2"

    move_clock(6h)
    expect report("X", "lift-a broken") == "OK elevator lift-a disputed working=1 broken=2"
    move_clock(80h)
    expect ask_as_group("LOST {this_year}").starts_with("OK 2 hours=4.00\n")
  })
}

test "repeating a report earns no more marks, and doesn't put off its judgment" {
  with_server(() => {
    _ = report("AAABBBCCC", "lift-a broken")
    for _ in 0..12 {
      _ = report("X", "lift-a working")
      move_clock(5m)
    }

    move_clock(1h)
    expect record_of("X") == "OK trust=40 upheld=0 contradicted=1"
    move_clock(5h)
    expect record_of("A") == "OK trust=60 upheld=1 contradicted=0"
  })
}

test "a repeat doesn't save a sender from being contradicted" {
  repeats = each(false, true)
  with_server(() => {
    _ = report("ABC", "lift-a broken")

    set_clock("08:10")
    _ = report("X", "lift-a working")
    set_clock("09:30")
    if repeats { _ = report("X", "lift-a working") }
    crash_and_restart()
    set_clock("13:00")
    expect record_of("X") == "OK trust=40 upheld=0 contradicted=1"
  })
}

test "a witness who repeats a report still counts for the time of the first" {
  repeats = each(false, true)
  with_server(() => {
    set_clock("08:05")
    for obstacle in ["lift-a", "lift-b"] { _ = report("AB", "{obstacle} broken") }

    _ = report("CD", "lift-a working")
    _ = report("X", "lift-b working")
    set_clock("09:30")
    if repeats {
      for obstacle in ["lift-a", "lift-b"] { _ = report("B", "{obstacle} broken") }
    }

    crash_and_restart()
    set_clock("13:00")
    expect record_of("A") == "OK trust=50 upheld=0 contradicted=0"
    expect record_of("X") == "OK trust=40 upheld=0 contradicted=1"
  })
}

test "one report upholds a sender once, even across a restart" {
  with_server(() => {
    _ = report("B", "lift-a working")
    for hours in 1..=4 {
      _ = report("A", "lift-a working {friday}T08:00:0{hours}+03:00")
      move_clock(2h)
      expect record_of("A") == "OK trust=60 upheld=1 contradicted=0"
      crash_and_restart()
    }
  })
}

test "being first to report a blockage costs no trust" {
  with_server(() => {
    for day in [friday, saturday] {
      set_clock("08:00", day)
      _ = report("AB", "front-ramp clear")
      set_clock("08:50", day)
      _ = report("C", "front-ramp blocked")
    }

    set_clock("10:00", saturday)
    expect record_of("C") == "OK trust=50 upheld=0 contradicted=0"
    expect ask("OFFICES").contains("\nenquiries unconfirmed ")
    expect ask("NEEDED").contains("\nramp front-ramp disputed working=2 broken=1 ")
  })
}

test "an alarm is contradicted by those who look in the hour after it, even between their repeats" {
  (look_at_nine, record) = each(
    (true, "OK trust=40 upheld=0 contradicted=1"),
    (false, "OK trust=50 upheld=0 contradicted=0"),
  )

  with_server(() => {
    set_clock("08:00")
    _ = report("AB", "front-ramp clear")
    set_clock("08:30")
    _ = report("C", "front-ramp blocked")
    set_clock("09:00")
    if look_at_nine { _ = report("AB", "front-ramp clear") }
    set_clock("09:55")
    _ = report("AB", "front-ramp clear")
    set_clock("10:00")
    expect record_of("C") == record
  })
}

test "two who find a new blockage uphold each other" {
  with_server(() => {
    set_clock("08:00")
    _ = report("AB", "front-ramp clear")
    set_clock("08:50")
    _ = report("C", "front-ramp blocked")
    set_clock("08:55")
    _ = report("D", "front-ramp blocked")
    set_clock("10:00")
    expect record_of(each("C", "D")) == "OK trust=60 upheld=1 contradicted=0"
  })
}

test "a report of working is contradicted by alarms in the hour before it" {
  with_server(() => {
    set_clock("08:00")
    _ = report("AB", "front-ramp blocked")
    set_clock("08:50")
    _ = report("C", "front-ramp clear")
    set_clock("10:00")
    expect record_of("C") == "OK trust=40 upheld=0 contradicted=1"
  })
}

test "a change of sides is judged when the sender's earlier report is due" {
  (changes_sides, record) = each(
    (true, "OK trust=50 upheld=0 contradicted=0"),
    (false, "OK trust=40 upheld=0 contradicted=1"),
  )

  with_server(() => {
    set_clock("07:58")
    if changes_sides { _ = report("A", "lift-a broken") }
    set_clock("08:58")
    _ = report("A", "lift-a working")
    set_clock("09:05")
    _ = report("BCD", "lift-a broken")
    set_clock("12:00")
    expect record_of("A") == record
  })
}

// ## Routes

test "an office is reachable only while everything on a route to it is confirmed" {
  with_server(() => {
    _ = report("A", "lift-b working")
    expect ask("ROUTE registry") == """
      OK 3 unconfirmed
      street to lobby by ramp front-ramp unknown
      lobby to landing-1 by elevator lift-b working
      landing-1 to registry by corridor
      """

    _ = report("A", "front-ramp clear")
    expect ask("ROUTE registry") == """
      OK 3 reachable
      street to lobby by ramp front-ramp working
      lobby to landing-1 by elevator lift-b working
      landing-1 to registry by corridor
      """

    _ = report("A", "lift-a broken")
    expect ask("OFFICES") == """
      OK 4
      enquiries reachable floor=0
      registry reachable floor=1
      pensions cut_off floor=2
      archive stairs_only floor=3
      """

    move_clock(24h)
    expect not ask("OFFICES").contains(" reachable")
    expect ask("ROUTE archive") == "OK 0 stairs_only"
    expect ask("ROUTE lift-a") == "ERR unknown_place"
  })
}

test "a reader is told what has cut an office off" {
  with_server(() => {
    for obstacle in ["lift-a", "lift-b", "front-ramp"] { _ = report("A", "{obstacle} broken") }

    expect ask("ROUTE pensions") == "OK 2 cut_off\nramp front-ramp broken\nelevator lift-a broken"
  })
}

// ## Lost hours

test "overlapping outages cost an office each hour once, and share the charge" {
  with_server(() => {
    _ = report("A", "lift-a broken")
    move_clock(1h)
    _ = report("A", "front-ramp blocked")
    move_clock(2h)
    _ = report("A", "lift-a working")
    move_clock(30m)
    _ = report("A", "front-ramp clear")
    move_clock(3h)

    expect ask_as_group("LOST {today} pensions") == """
      OK 3 hours=3.50
      office pensions hours=3.50
      obstacle lift-a hours=2.00
      obstacle front-ramp hours=1.50
      """

    // Since lift-b also serves the registry, lift-a isn't charged for that.
    expect ask_as_group("LOST {today}") == """
      OK 5 hours=8.50
      office pensions hours=3.50
      office enquiries hours=2.50
      office registry hours=2.50
      obstacle front-ramp hours=6.50
      obstacle lift-a hours=2.00
      """
  })
}

test "each figure is rounded by itself, so the lines may not add up" {
  with_server(() => {
    set_clock("08:00")
    for obstacle in ["front-ramp", "lift-a", "lift-b"] { _ = report("A", "{obstacle} broken") }

    set_clock("09:00")
    expect ask_as_group("LOST {march} registry") == """
      OK 4 hours=1.00
      office registry hours=1.00
      obstacle front-ramp hours=0.33
      obstacle lift-a hours=0.33
      obstacle lift-b hours=0.33
      """
  })
}

test "days are Nairobi's, and an outage goes on counting while the server is down" {
  with_server(() => {
    _ = report("A", "lift-a broken")
    power_loss()
    move_clock(20h)
    restart_on(example_map)
    expect ask_as_group("LOST {today}").starts_with("OK 2 hours=16.00\n")
    expect ask_as_group("LOST 2027-03-06 9999-12-31").starts_with("OK 2 hours=4.00\n")
    expect ask_as_group("LOST 0000-01-01 2027-03-04") == "OK 0 hours=0.00"
  })
}

test "a restart on a map that lacks a line adds hours for good" {
  with_server(() => {
    set_clock("08:00")
    _ = report("A", "lift-a broken")
    send_sigterm()
    set_clock("07:00", monday)
    whole = example_map.utf8_lossy()
    for map in [whole.replace("elevator lift-b lobby landing-1\n", ""), whole] {
      restart_on(map)
      expect ask_as_group("LOST {march}") == """
        OK 3 hours=142.00
        office pensions hours=71.00
        office registry hours=71.00
        obstacle lift-a hours=142.00
        """
      send_sigterm()
    }
  })
}

test "an office that's renamed keeps its old hours under its old name, which can't be asked about" {
  with_server(() => {
    set_clock("08:00")
    _ = report("A", "lift-a broken")
    set_clock("10:00")
    _ = ask_as_group("LOST {march}")
    send_sigterm()
    restart_on(example_map.utf8_lossy().replace("pensions", "benefits"))
    set_clock("11:00")
    expect ask_as_group("LOST {march}") == """
      OK 3 hours=3.00
      office pensions hours=2.00
      office benefits hours=1.00
      obstacle lift-a hours=3.00
      """
    expect ask_as_group("LOST {march} pensions") == "ERR unknown_place"
  })
}

test "an hour isn't lost twice when the clock is set back" {
  with_server(() => {
    _ = report("A", "lift-a broken")
    move_clock(3h)
    expect ask_as_group("LOST {today}").starts_with("OK 2 hours=3.00\n")
    move_clock(-2h)
    expect ask_as_group("LOST {today}").starts_with("OK 2 hours=3.00\n")
    move_clock(3h)
    expect ask_as_group("LOST {today}").starts_with("OK 2 hours=4.00\n")
  })
}

test "nothing is charged for the days before a report, when the clock goes back and is put right" {
  (wrong_time, wrong_day) = each(
    ("08:00", "2027-03-03"),
    ("09:30", "2027-03-02"),
    ("08:00", "2027-02-01"),
    ("00:00", "2000-01-01"),
  )

  with_server(() => {
    set_clock("08:00")
    _ = report("A", "lift-a broken")
    set_clock("10:00")
    expect ask_as_group("LOST {this_year}").starts_with("OK 2 hours=2.00\n")
    set_clock(wrong_time, wrong_day)
    expect ask_as_group("LOST {this_year}").starts_with("OK 2 hours=2.00\n")
    set_clock("10:00")
    expect ask_as_group("LOST {this_year}").starts_with("OK 2 hours=2.00\n")

    // The report is still there, and its outage goes on counting.
    set_clock("11:00")
    expect ask_as_group("LOST 0000-01-01 9999-12-31").starts_with("OK 2 hours=3.00\n")
  })
}

test "a report that arrives while the clock is set back isn't charged for the time between" {
  with_server(() => {
    _ = report("A", "lift-b working")
    set_clock("08:00", "2027-03-03")
    expect report("A", "lift-a broken") == lift_a_broken(1)
    set_clock("09:00")
    expect ask_as_group("LOST {this_year}").starts_with("OK 2 hours=1.00\n")
  })
}

test "a clock that ran a year fast doesn't stop the count once it's put right" {
  with_server(() => {
    set_clock("08:00", "2028-03-05")
    _ = report("A", "front-ramp blocked")
    set_clock("09:00")
    _ = report("B", "lift-a broken")
    set_clock("11:00")
    expect ask_as_group("LOST {this_year}")
      == "OK 2 hours=2.00\noffice pensions hours=2.00\nobstacle lift-a hours=2.00"
  })
}

test "clients that find the same backlog at once settle it once" {
  with_server(() => {
    _ = report("A", "lift-a broken")
    for i in 0..3 { sign_in_gateway("gateway-{i}") }
    simulate(only: [], () => {
      move_clock(3h)
      _ = tasks.map_index(3, i => report("A", "lift-a working", "gateway-{i}"))
      expect ask_as_group("LOST {today}").starts_with("OK 2 hours=3.00\n")
    })
  })
}

test "a period or an office that makes no sense is refused" {
  with_server(() => {
    expect ask_as_group("LOST 2027-03-05") == "ERR bad_arguments"
    expect ask_as_group("LOST 2027-02-30 2027-03-01") == "ERR bad_date"
    expect ask_as_group("LOST 2027-03-06 2027-03-05") == "ERR bad_date"
    expect ask_as_group("LOST {today} moon") == "ERR unknown_place"
    expect ask_as_group("LOST {today} lobby") == "ERR not_an_office"
  })
}

// ## The start and end of an outage

fn report_outage_and_repair() {
  set_clock("08:00")
  _ = report("AB", "lift-a broken")
  set_clock("09:30")
  expect report("C", "lift-a working") == "OK elevator lift-a disputed working=1 broken=2"
}

test "a repair stops the count, though the reports of the outage outweigh it" {
  with_server(() => {
    report_outage_and_repair()
    expect ask("OFFICES").contains("\npensions unconfirmed ")
    set_clock("08:00", "2027-03-10")
    expect ask_as_group("LOST {march}")
      == "OK 2 hours=1.50\noffice pensions hours=1.50\nobstacle lift-a hours=1.50"
  })
}

type Pace = one_write | clock_stands_still | clock_set_back

// Forwards three members' reports with no TIME at 08:00:40 on Friday, and returns the last reply.
fn forward_three(obstacle: Str, conditions: [Str], pace: Pace) -> Text {
  lines = List.filled_by(3, at => "REPORT {phone(letter(at))} {obstacle} {conditions[at]}")
  set_clock("08:00:40")
  if pace is :one_write { return send("gateway", lines.join("\n")).lines()[2] }
  for line in lines[..2] {
    _ = send("gateway", line)
    set_clock("08:00:40")
  }

  if pace is :clock_set_back { move_clock(-30s) }
  send("gateway", lines[2])
}

test "a repair that's forwarded straight after an alarm ends the outage" {
  sim.set_max_delay(0ms)  // No time may pass between the lines.
  pace = each(Pace.all)
  with_server(() => {
    expect forward_three("lift-a", ["broken", "broken", "working"], pace)
      == "OK elevator lift-a disputed working=1 broken=2"
    expect forward_three("front-ramp", ["blocked", "clear", "clear"], pace)
      == "OK ramp front-ramp working working=2 broken=1"

    crash_and_restart()
    set_clock("12:00")
    expect ask_as_group("LOST {today}") == "OK 0 hours=0.00"
  })
}

test "a repair comes after alarms that are dated ahead, unless it has an earlier TIME" {
  (when, verdict) = each(("", "disputed"), ("{friday}T08:00:00+03:00", "broken"))
  with_server(() => {
    set_clock("08:00")
    _ = report("AB", "lift-a broken {friday}T08:04:00+03:00")

    expect report("C", "lift-a working {when}") == "OK elevator lift-a {verdict} working=1 broken=2"
  })
}

test "a report of broken after a repair starts the count again" {
  with_server(() => {
    report_outage_and_repair()
    set_clock("11:30")
    expect report("A", "lift-a broken") == "OK elevator lift-a broken working=1 broken=2"
    set_clock("12:30")
    expect ask_as_group("LOST {march}").starts_with("OK 2 hours=2.50\n")
  })
}

test "a sender who isn't believed doesn't stop the count, but two of them are a repair" {
  with_server(day: "2027-03-01", () => {
    discredit("XY")
    set_clock("20:00", "2027-03-04")
    _ = report("B", "lift-a working")
    set_clock("08:00")
    _ = report("A", "lift-a broken")
    set_clock("09:00")
    expect report("X", "lift-a working") == "OK elevator lift-a broken working=2 broken=1"
    set_clock("12:00")
    expect ask_as_group("LOST {today}").starts_with("OK 2 hours=4.00\n")
    expect report("Y", "lift-a working") == "OK elevator lift-a working working=3 broken=1"
  })
}

// At 09:30, the report of broken outlasts the hourly review that follows the other's end.
test "an outage doesn't start when the report that disputed it is forgotten" {
  (reported, asked) = each(("09:00", "08:30"), ("09:30", "09:15"))
  restarts = each(false, true)
  with_server(() => {
    set_clock("08:00")
    _ = report("A", "lift-a working")
    set_clock(reported)
    expect report("B", "lift-a broken") == "OK elevator lift-a disputed working=1 broken=1"

    set_clock(asked, monday)
    unknown = "OK elevator lift-a unknown working=0 broken=1"
    expect ask("STATUS lift-a") == unknown
    expect ask_as_group("LOST {march}") == "OK 0 hours=0.00"
    if restarts { crash_and_restart() }

    expect ask("STATUS lift-a") == unknown
    expect report("B", "lift-a broken") == lift_a_broken(1)
  })
}

test "an alarm that's forwarded again starts no outage, once what disputed it is forgotten" {
  with_server(() => {
    alarm = "lift-a broken {friday}T09:00:00+03:00"
    set_clock("08:00")
    _ = report("A", "lift-a working")
    set_clock("09:00")
    _ = report("B", alarm)

    set_clock("08:30", monday)
    expect report("B", alarm) == "OK elevator lift-a unknown working=0 broken=1"
    set_clock("08:45", monday)
    expect ask_as_group("LOST {march}") == "OK 0 hours=0.00"
    expect report("B", "lift-a broken") == lift_a_broken(1)
  })
}

// ## Opening hours

const opening_hours = """
  entrance side-gate 0
  corridor side-gate lobby
  hours mon-fri 08:00-13:00 enquiries registry pensions archive side-gate
  hours mon-fri 14:00-17:00 enquiries registry pensions archive
  hours sat 09:00-12:00 registry
  closed 2027-03-10
  closed 2027-03-11 landing-1
  """

fn map_with_hours(more_lines: Str = "") -> Text {
  "{example_map.utf8_lossy()}{opening_hours}\n{more_lines}"
}

test "the server doesn't start on a mistake in the opening hours, and names its line" {
  map = map_with_hours(
    each(
      "hours fri-mon 08:00-17:00 pensions",
      "hours mon 17:00-08:00 pensions",
      "hours mon 08:00-24:01 pensions",
      "hours mon 08:00-17:00",
      "hours mon 08:00-17:00 lift-a",
      "closed 2027-02-30",
    )
  )

  with_no_server_yet(() => expect_no_start_on(map, "line {map.lines().size} of the map"))
}

test "a route goes by what's open, to the minute" {
  with_server(map_with_hours(), () => {
    set_clock("08:00")
    _ = report("A", "front-ramp blocked")
    set_clock("12:59")
    expect ask("ROUTE enquiries")
      == "OK 2 reachable\nside-gate to lobby by corridor\nlobby to enquiries by corridor"
    set_clock("13:00")
    expect ask("ROUTE enquiries") == "OK 0 closed opens=2027-03-05T14:00"
    expect ask("ROUTE side-gate") == "OK 0 closed opens=2027-03-08T08:00"
    set_clock("14:00")
    expect ask("ROUTE enquiries") == "OK 1 cut_off\nramp front-ramp broken"
  })
}

test "a reader is told when a closed office next opens" {
  with_server(map_with_hours(), () => {
    set_clock("17:00")
    expect ask("OFFICES") == """
      OK 4
      enquiries closed floor=0 opens=2027-03-08T08:00
      registry closed floor=1 opens=2027-03-06T09:00
      pensions closed floor=2 opens=2027-03-08T08:00
      archive stairs_only floor=3
      """

    set_clock("17:00", "2027-03-09")
    expect ask("ROUTE pensions") == "OK 0 closed opens=2027-03-11T08:00"
  })
}

test "an outage over a weekend costs only the hours when the office was open" {
  with_server(map_with_hours(), () => {
    set_clock("16:00")
    _ = report("A", "lift-a broken")
    set_clock("08:30", monday)
    _ = report("B", "lift-a working")
    expect ask_as_group("LOST {march}")
      == "OK 2 hours=1.50\noffice pensions hours=1.50\nobstacle lift-a hours=1.50"
  })
}

test "a blocked ramp costs nothing until the way round it is locked" {
  with_server(map_with_hours(), () => {
    set_clock("08:00")
    _ = report("A", "front-ramp blocked")
    set_clock("12:00", sunday)
    expect ask_as_group("LOST {march}") == """
      OK 4 hours=12.00
      office registry hours=6.00
      office enquiries hours=3.00
      office pensions hours=3.00
      obstacle front-ramp hours=12.00
      """
  })
}

test "an office behind a closed landing loses nothing, and an elevator goes past the landing" {
  with_server(map_with_hours(), () => {
    set_clock("08:00", "2027-03-11")
    _ = report("A", "lift-a working")
    expect ask("ROUTE registry") == "OK 0 locked_out"
    expect ask("OFFICES").contains("\nregistry locked_out floor=1\n")
    expect ask("ROUTE landing-1") == "OK 0 closed opens=2027-03-12T00:00"
    expect ask("ROUTE pensions") == """
      OK 3 reachable
      side-gate to lobby by corridor
      lobby to landing-2 by elevator lift-a working
      landing-2 to pensions by corridor
      """

    set_clock("09:00", "2027-03-11")
    for obstacle in ["lift-a", "lift-b"] { _ = report("BC", "{obstacle} broken") }

    set_clock("18:00", "2027-03-11")
    expect ask_as_group("LOST {march}")
      == "OK 2 hours=7.00\noffice pensions hours=7.00\nobstacle lift-a hours=7.00"
  })
}

test "new opening hours apply to the time that's still to be counted, and no other" {
  with_server(() => {
    set_clock("08:00")
    _ = report("A", "lift-a broken")
    set_clock("14:00")
    expect ask_as_group("LOST {march}").starts_with("OK 2 hours=6.00\n")
    send_sigterm()
    set_clock("12:00", saturday)
    restart_on(map_with_hours())
    expect ask_as_group("LOST {march}").starts_with("OK 2 hours=9.00\n")
  })
}

test "hours that overlap count once, and those around midnight go to their own days" {
  more = "hours fri 12:00-24:00 pensions\nhours sat 00:00-01:00 pensions"
  with_server(map_with_hours(more), () => {
    set_clock("08:00")
    _ = report("A", "lift-a broken")
    set_clock("12:00", sunday)
    expect ask_as_group("LOST {today}").starts_with("OK 2 hours=16.00\n")
    expect ask_as_group("LOST {saturday} {saturday}").starts_with("OK 2 hours=1.00\n")
  })
}

// ## Asking ahead

test "a reader can ask up to 30 days ahead, which changes nothing" {
  with_server(map_with_hours(), () => {
    set_clock("18:00")
    for words in ["front-ramp clear", "lift-b working", "lift-a broken"] {
      _ = report("A", "{words}")
    }

    obstacles = ask("OBSTACLES")
    expect ask("ROUTE registry 2027-03-06T09:00") == """
      OK 3 reachable
      street to lobby by ramp front-ramp working
      lobby to landing-1 by elevator lift-b working
      landing-1 to registry by corridor
      """

    expect ask("OFFICES 2027-03-09T14:00") == """
      OK 4
      enquiries unconfirmed floor=0
      registry unconfirmed floor=1
      pensions cut_off floor=2
      archive stairs_only floor=3
      """

    expect ask_as_group("LOST {march}") == "OK 0 hours=0.00"
    expect ask("ROUTE pensions 2027-04-04T18:00") == "OK 0 closed opens=2027-04-05T08:00"
    for when in ["2027-04-04T18:01", "2027-03-05T18:00", "2027-03-08"] {
      expect ask("ROUTE pensions {when}") == "ERR bad_time"
    }

    expect ask("OBSTACLES") == obstacles
  })
}

test "a plan's route is one that's open then, on evidence that's still recent then" {
  with_server(map_with_hours(), () => {
    set_clock("14:30", monday)
    _ = report("A", "front-ramp clear 2027-03-08T14:30:00+03:00")
    expect ask("ROUTE enquiries 2027-03-09T14:29").starts_with("OK 2 reachable\nstreet to ")
    expect ask("ROUTE enquiries 2027-03-09T14:30") == """
      OK 2 unconfirmed
      street to lobby by ramp front-ramp unknown
      lobby to enquiries by corridor
      """

    expect ask("ROUTE enquiries 2027-03-11T08:00").starts_with("OK 2 reachable\nside-gate to ")
    expect ask("ROUTE registry 2027-03-11T08:00") == "OK 0 locked_out"
    expect ask("OFFICES 2027-03-10T09:00")
      .contains("\nregistry closed floor=1 opens=2027-03-11T08:00\n")
  })
}

test "readers who ask ahead while reports arrive cost no report and no hour" {
  with_server(map_with_hours(), () => {
    set_clock("16:00")
    _ = report("A", "lift-a broken")
    for i in 0..2 { sign_in_gateway("gateway-{i}") }
    simulate(only: [], () => {
      _ = tasks.map_index(4, i => {
        if i < 2 {
          expect report(letter(i + 1), "lift-a broken", "gateway-{i}").starts_with("OK")
        } else {
          expect send("reader-{i}", "ROUTE pensions 2027-03-19T09:00")
            == "OK 1 cut_off\nelevator lift-a broken"
        }
      })

      set_clock("18:00")
      expect ask("STATUS lift-a") == lift_a_broken(3)
      expect ask_as_group("LOST {march}").starts_with("OK 2 hours=1.00\n")
    })
  })
}

// ## What needs a look

const unseen_ramp = "ramp front-ramp unknown working=0 broken=0 seen=none"
const unseen_lift_a = "elevator lift-a unknown working=0 broken=0 seen=none"
const unseen_lift_b = "elevator lift-b unknown working=0 broken=0 seen=none"

fn listing(lines: [Str]) -> Text { "OK {lines.size}" + lines.map(line => "\n{line}").join("") }

test "with no reports, every obstacle needs a look" {
  with_server(() => {
    expect ask("NEEDED") == listing([unseen_ramp, unseen_lift_a, unseen_lift_b])
  })
}

test "an obstacle needs a look once its newest report is 12 hours old, and the oldest come first" {
  sim.set_max_delay(0ms)  // A question has to be answered within its second.
  with_server(() => {
    set_clock("08:00")
    _ = report("A", "lift-b working {friday}T08:00:00+03:00")
    set_clock("09:00:30")
    _ = report("B", "lift-a broken")
    set_clock("10:00")
    _ = report("C", "front-ramp clear")

    set_clock("19:59:59")
    expect send("gateway", "NEEDED") == "OK 0"
    set_clock("20:00")
    expect send("gateway", "NEEDED")
      == "OK 1\nelevator lift-b working working=1 broken=0 seen=2027-03-05T08:00"
    set_clock("22:00")
    expect send("gateway", "NEEDED") == """
      OK 3
      elevator lift-b working working=1 broken=0 seen=2027-03-05T08:00
      elevator lift-a broken working=0 broken=1 seen=2027-03-05T09:00
      ramp front-ramp working working=1 broken=0 seen=2027-03-05T10:00
      """
  })
}

const disputed_lift_a = "elevator lift-a disputed working=1 broken=1 seen=2027-03-05T09:00"

fn dispute_lift_a() {
  set_clock("08:00")
  _ = report("A", "lift-a working {friday}T08:00:00+03:00")
  set_clock("09:00")
  _ = report("B", "lift-a broken")
  set_clock("10:00")
}

test "a disputed obstacle needs a look, however fresh its reports are" {
  with_server(() => {
    dispute_lift_a()
    expect send("gateway", "NEEDED") == listing([unseen_ramp, unseen_lift_b, disputed_lift_a])
  })
}

test "a member isn't sent back to what they've seen in the last 12 hours" {
  with_server(() => {
    dispute_lift_a()
    whole = listing([unseen_ramp, unseen_lift_b, disputed_lift_a])
    without_lift_a = listing([unseen_ramp, unseen_lift_b])
    expect send("gateway", "NEEDED {phone("C")}") == whole
    for number in ["+254712000001", "254712000001", "0712000002"] {
      expect send("gateway", "NEEDED {number}") == without_lift_a
      expect ask_as_group("needed {number}") == without_lift_a
    }

    set_clock("20:00")
    expect send("gateway", "NEEDED {phone("A")}") == whole
    expect send("gateway", "NEEDED {phone("B")}") == without_lift_a
  })
}

test "a report is fresh by its date and not its arrival, and isn't seen once it has expired" {
  with_server(() => {
    set_clock("14:00")
    _ = report("A", "lift-a broken 2027-03-04T22:00:00Z")
    stale = "elevator lift-a broken working=0 broken=1 seen=2027-03-05T01:00"
    expect send("gateway", "NEEDED {phone("A")}") == listing([unseen_ramp, unseen_lift_b, stale])
    set_clock("01:00", monday)
    expect send("gateway", "NEEDED {phone("A")}")
      == listing([unseen_ramp, unseen_lift_a, unseen_lift_b])
  })
}

test "a sender who isn't believed doesn't hide a lift from NEEDED, but two of them are a look" {
  with_server(day: "2027-03-01", () => {
    discredit("XY")
    set_clock("09:00")
    _ = report("A", "lift-a working")
    set_clock("22:00")
    _ = report("X", "lift-a working")

    set_clock("08:58", saturday)
    lift_a = "elevator lift-a working working=2 broken=0 seen=2027-03-05T22:00"
    expect ask("NEEDED") == listing([unseen_ramp, unseen_lift_b, lift_a])
    expect send("gateway", "NEEDED {phone("X")}") == listing([unseen_ramp, unseen_lift_b])
    _ = report("Y", "lift-a working")
    expect ask("NEEDED") == listing([unseen_ramp, unseen_lift_b])
  })
}

test "NEEDED takes a phone number or nothing" {
  connection = each("gateway", "reader")
  with_server(() => {
    expect send(connection, "NEEDED lift-a") == "ERR bad_sender"
    expect send(connection, "NEEDED {phone("A")} lift-a") == "ERR bad_arguments"
  })
}

test "obstacles that were seen in the same minute keep the map's order, whatever is closed" {
  with_server(() => {
    set_clock("08:00:10")
    _ = report("A", "lift-b working")
    set_clock("08:00:50")
    _ = report("A", "lift-a working")
    set_clock("21:00")
    expected = """
      OK 3
      {unseen_ramp}
      elevator lift-a working working=1 broken=0 seen=2027-03-05T08:00
      elevator lift-b working working=1 broken=0 seen=2027-03-05T08:00
      """
    expect send("gateway", "NEEDED") == expected

    send_sigterm()
    restart_on("{example_map.utf8_lossy()}closed {friday} lobby\n")
    expect send("gateway", "ROUTE registry") == "OK 0 locked_out"
    expect send("gateway", "NEEDED") == expected
  })
}

test "members who ask what's needed while reports arrive change no report, record or figure" {
  with_server(() => {
    set_clock("08:00")
    _ = report("A", "lift-a broken")
    for i in 0..4 { sign_in_gateway("gateway-{i}") }
    simulate(only: [], () => {
      _ = tasks.map_index(4, i => {
        if i < 2 {
          expect report(letter(i + 1), "lift-a broken", "gateway-{i}").starts_with("OK")
        } else {
          expect send("gateway-{i}", "NEEDED {phone(letter(i - 1))}")
            == listing([unseen_ramp, unseen_lift_b])
        }
      })

      set_clock("11:00")
      expect ask("STATUS lift-a") == lift_a_broken(3)
      expect record_of("B") == "OK trust=60 upheld=1 contradicted=0"
      expect ask_as_group("LOST {march}").starts_with("OK 2 hours=3.00\n")
    })
  })
}

// ## Who may do what

test "only the gateway can report" {
  with_server(() => {
    expect report("A", "lift-a broken", "stranger") == "ERR not_allowed"
    expect send("group", "AUTH group {group_token}") == "OK"
    expect report("B", "lift-a broken", "group") == "ERR not_allowed"
    expect report("C", "lift-a broken") == lift_a_broken(1)
  })
}

test "only the group can see lost hours or a sender's record" {
  with_server(() => {
    expect ask("LOST {today}") == "ERR not_allowed"
    expect ask("RECORD {phone("A")}") == "ERR not_allowed"
    expect send("gateway", "RECORD {phone("A")}") == "ERR not_allowed"
    expect record_of("A") == "OK trust=50 upheld=0 contradicted=0"
  })
}

test "a stranger's flood of questions is slowed, and the gateway's isn't" {
  with_server(() => {
    flood = "STATUS lift-a\n".repeat(59) + "STATUS lift-a"
    expect send("stranger", flood).count("ERR slow_down") == 10
    expect send("gateway", flood).count("OK elevator") == 60
    wait(1s)
    expect send("stranger", "STATUS lift-a").starts_with("OK elevator")
  })
}

test "a wrong token, or another role's, closes the connection" {
  with_server(() => {
    for token in ["guess", group_token] {
      reply = write_bytes(token, "AUTH gateway {token}\nREPORT {phone("A")} lift-a broken\n", 1s)
      expect reply.bytes() == "ERR bad_token\n" and reply.is_closed()
    }
  })
}

test "the gateway keeps its connection through junk and a quiet night" {
  with_server(() => {
    expect send("gateway", "habari") == "ERR unknown_command"
    expect send("gateway", "AUTH group guess") == "ERR not_allowed"
    expect send("gateway", "x".repeat(5_000)) == "ERR too_long"
    wait(12h, jumps: 10)
    expect report("A", "lift-a broken") == lift_a_broken(1)
  })
}

test "a stranger's long line closes the connection" {
  with_server(() => {
    reply = write_bytes("stranger", "x".repeat(5_000), 1s)
    expect reply.bytes() == "ERR too_long\n" and reply.is_closed()
  })
}

test "a stranger's line that isn't a command closes the connection" {
  with_server(() => {
    reply = write_bytes("stranger", "HELLO\nREPORT {phone("A")} lift-a broken\n", 1s)
    expect reply.bytes() == "ERR unknown_command\n" and reply.is_closed()
  })
}

// ## Privacy

// Runs a scene twice, with numbers that differ in their country, their length and their order.
fn expect_same_with_other_phones(scene: fn(fn(Int) -> Text) -> List<Text>) {
  var ours = List<Text>(), theirs = List<Text>()
  with_server(() => ours = scene(number => "0712{number.zero_pad(6)}"))
  with_server(() => theirs = scene(number => "+4477009{999 - number}"))
  expect ours == theirs and ours.all(reply => reply.starts_with("OK"))
}

data Sighting { member: Member, is_ramp: Bool, is_broken: Bool, is_later: Bool }
type Sightings = List<Sighting> where it.size <= 8

test "a reader is told the same, whichever numbers reported" (sightings: Sightings) {
  set_time_limit(120s)
  expect_same_with_other_phones(number_of => {
    var replies = List<Text>()
    for sighting in sightings {
      if sighting.is_later { move_clock(2h) }
      obstacle = if sighting.is_ramp { "front-ramp" } else { "lift-a" }
      condition = if sighting.is_broken { "broken" } else { "working" }
      replies.push(report_by_phone(number_of(sighting.member), "{obstacle} {condition}"))
      replies.push(ask("OBSTACLES\nOFFICES\nROUTE pensions\nSTATUS {obstacle}"))
      replies.push(ask("NEEDED\nNEEDED 0712000000\nNEEDED 0712000001"))
      replies.push(ask("OFFICES 2027-03-06T11:00\nROUTE pensions 2027-03-06T11:00"))
      wait(2s)  // A reader may only keep up five questions a second.
    }

    replies
  })
}

test "a number doesn't decide who makes way when an obstacle has too many witnesses" {
  expect_same_with_other_phones(number_of => {
    List.filled_by(110, at => {
      condition = if at < 30 { "broken" } else { "working" }
      report_by_phone(number_of(at), "lift-a {condition} 2027-03-05T07:00:00+03:00")
    })
  })
}

test "a reader can't find out what a number reported by giving it to NEEDED" {
  with_server(() => {
    dispute_lift_a()
    for number in ["0712000001", "+254712000002", "0712000003"] {
      expect ask("NEEDED {number}") == listing([unseen_ramp, unseen_lift_b, disputed_lift_a])
    }
  })
}

test "a reader's refusal is the same for a number that has reported as for one that hasn't" {
  request = each("RECORD PHONE", "REPORT PHONE lift-a broken", "STATUS PHONE", "ROUTE PHONE")
  with_server(() => {
    _ = report("A", "lift-a broken")
    refusal = ask(request.replace("PHONE", phone("A")))
    expect refusal.starts_with("ERR") and refusal == ask(request.replace("PHONE", phone("B")))
  })
}

// ## Failures

test "the server doesn't start on a map with a mistake" {
  map = "entrance door 0\ncorridor door hall\n"
  with_no_server_yet(() => expect_no_start_on(map, "line 2 of the map"))
}

test "a map with no entrance is refused, and costs no hours" {
  with_server(() => {
    set_clock("08:00")
    _ = report("A", "lift-a broken")
    set_clock("09:00")
    send_sigterm()
    set_clock("13:00")
    for map in ["", example_map.utf8_lossy().replace("entrance street 0", "place street 0")] {
      expect_no_start_on(map, "the map has no entrance")
    }

    restart_on(example_map)
    expect ask_as_group("LOST {march}").starts_with("OK 2 hours=5.00\n")
  })
}

// Every office is behind the same gates, which have the longest names that a map allows.
test "reports are still taken after an outage whose charges run to 75 MB" {
  set_time_limit(120s)
  names = List.filled_by(120, number => "gate-{number.zero_pad(59)}")
  map = "entrance street 0\nplace yard 0\n"
    + names.map(name => "ramp {name} street yard\n").join("")
    + List.filled_by(9_000, number => "office o{number} 0\ncorridor yard o{number}\n").join("")

  with_server(map, () => {
    for name in names { _ = report("A", "{name} blocked") }
    move_clock(1m)
    expect report("A", "{names[0]} clear") == "OK ramp {names[0]} working working=1 broken=0"
    expect ask_as_group("LOST {today} o0").starts_with("OK 121 hours=0.02\n")
  })
}

test "a report that can't be saved isn't acknowledged" {
  with_server(() => {
    expect report("A", "lift-a broken") == lift_a_broken(1)
    set_disk_fault(:full)
    expect report("B", "lift-a broken") == "ERR try_later"
    set_disk_fault(:ok)
    expect report("C", "lift-a broken") == lift_a_broken(2)
  })
}

test "whatever fails, an acknowledged report is kept" {
  with_server(() => {
    reply = simulate(() => report("A", "lift-a broken"))
    crash_and_restart()
    later = report("B", "lift-a broken")
    expect later == lift_a_broken(2) or (later == lift_a_broken(1) and not reply.starts_with("OK"))
  })
}

test "whatever fails while a backlog is settled, no hour is lost twice or left out" {
  with_server(() => {
    _ = report("A", "lift-a broken")
    move_clock(2h)
    _ = simulate(() => report("B", "lift-a broken"))
    power_loss()

    // The faults took some time, so the question is about a day that has ended.
    move_clock(16h)
    restart_on(example_map)
    expect ask_as_group("LOST {today}")
      == "OK 2 hours=16.00\noffice pensions hours=16.00\nobstacle lift-a hours=16.00"
  })
}
