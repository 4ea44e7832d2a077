// What the scenes share. A scene runs the real main on a simulated network, disk and clock.
import time
import server/scenarios {
  checkpoint, close, move_clock, power_loss, start, write_bytes, write_file,
}
import ../main

pub const example_map: [u8] = embed "../../example.map"
const gateway_token = "0123456789abcdef-gateway"
pub const group_token = "0123456789abcdef-group"

// Unless a test says otherwise, it takes place on this Friday.
pub const friday = "2027-03-05"
pub const saturday = "2027-03-06"
pub const sunday = "2027-03-07"
pub const monday = "2027-03-08"

// Periods to ask LOST about.
pub const today = "{friday} {friday}"
pub const march = "2027-03-01 2027-03-31"
pub const this_year = "2027-01-01 2027-12-31"

// ## The server and its clock

// Runs `scene` at 08:00, against a server that started on fresh data at midnight. The gateway is
// signed in.
pub fn with_server(map: [u8] = example_map, day: Str = friday, scene: fn()) {
  with_no_server_yet(() => {
    set_clock("00:00", day)
    start_on(map)
    set_clock("08:00", day)
    sign_in_gateway("gateway")
    scene()
  })
}

pub fn with_no_server_yet(scene: fn()) {
  gateway_tokens = "GATEWAY_TOKENS=sms:{gateway_token}"
  group_tokens = "GROUP_TOKENS=office:{group_token}"
  settings: List<Str> = [
    "--listen",
    "127.0.0.1:8090",
    "--map",
    "site.map",
    gateway_tokens,
    group_tokens,
  ]
  scenarios.run(main.main, autostart: false, settings: settings, scene)
}

fn start_on(map: [u8]) {
  write_file("site.map", map)
  start([])
}

// Starts a server that has stopped, on the data that it left, and signs the gateway in again.
pub fn restart_on(map: [u8]) {
  start_on(map)
  close("gateway")
  sign_in_gateway("gateway")
}

// Cuts the power, and starts again on example.map.
pub fn crash_and_restart() {
  power_loss()
  restart_on(example_map)
}

// Expects a server that isn't running to refuse this map, and to log why.
pub fn expect_no_start_on(map: [u8], reason: Str) {
  since = checkpoint()
  start_on(map)
  expect since.exit_codes() == [2] and since.was_logged(reason)
}

// Takes a time in Nairobi, as in 08:00 or 08:00:40.
pub fn set_clock(at: Str, day: Str = friday) {
  seconds = if at.size == "HH:MM".size { ":00" } else { "" }
  moment = time.parse("{day}T{at}{seconds}+03:00") else panic("that's a valid time")
  move_clock(moment - Moment.from_ms(checkpoint().at))
}

// ## Requests

// Sends a request on the named connection, which stays open. Returns the reply, which is empty if
// there wasn't one.
pub fn send(connection: Str, request: Str) -> Text {
  write_bytes(connection, "{request}\n", 10s).bytes().utf8_lossy().trim_end()
}

pub fn sign_in_gateway(connection: Str) {
  expect send(connection, "AUTH gateway {gateway_token}") == "OK"
}

// Asks as a reader who hasn't signed in, on a new connection.
pub fn ask(request: Str) -> Text {
  reply = send("reader", request)
  close("reader")
  reply
}

pub fn ask_as_group(request: Str) -> Text {
  expect send("group", "AUTH group {group_token}") == "OK"
  reply = send("group", request)
  close("group")
  reply
}

// ## Senders and their reports

// A sender is a capital letter. A's number is 0712000001, B's is 0712000002, and so on.
pub fn phone(sender: Str) -> Text { "0712{(Int(sender.bytes[0] - 'A') + 1).zero_pad(6)}" }

pub type Member = Int where 0 <= it < 4  // for drawing one of A to D

// The sender at this place in the alphabet, counting from 0.
pub fn letter(at: Int) -> Text { "{Char(u8('A' + at))}" }

// The senders, as in "ABC", each report the same in that order. Returns the last reply.
pub fn report(senders: Str, words: Str, connection: Str = "gateway") -> Text {
  var reply = ""
  for sender in senders.chars {
    reply = report_by_phone(phone("{sender}"), words, connection)
  }

  reply
}

// This is for tests of the numbers themselves, and for crowds.
pub fn report_by_phone(number: Str, words: Str, connection: Str = "gateway") -> Text {
  send(connection, "REPORT {number} {words}")
}

pub fn lift_a_broken(witnesses: Int) -> Text {
  "OK elevator lift-a broken working=0 broken={witnesses}"
}

pub fn record_of(sender: Str) -> Text { ask_as_group("RECORD {phone(sender)}") }

// Leaves one or two senders with a trust of 33, which takes two hours. They raise false alarms on
// lift-b and front-ramp, which P, Q and R then find working.
pub fn discredit(senders: Str) {
  for obstacle in ["lift-b", "front-ramp"] {
    _ = report(senders, "{obstacle} broken")
    _ = report("PQR", "{obstacle} working")
  }

  move_clock(2h)
  for sender in senders.chars {
    expect record_of("{sender}") == "OK trust=33 upheld=0 contradicted=2"
  }
}
