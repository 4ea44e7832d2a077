// When an outage starts, and when it ends.
import sim
import server/scenarios { move_clock }
import ./helpers {
  ask, ask_as_group, crash_and_restart, discredit, friday, letter, lift_a_broken, march, monday,
  phone, report, send, set_clock, today, with_server,
}

with scenarios

fn report_outage_and_repair() {
  set_clock("08:00")
  _ = report("AB", "lift-a broken")
  set_clock("09:30")
  expect report("C", "lift-a working") == "OK elevator lift-a disputed working=1 broken=2"
}

type Pace = one_write | clock_stands_still | clock_set_back

// Forwards three members' reports with no TIME at 08:00:40 on Friday, and returns the last reply.
fn forward_three(obstacle: Str, conditions: [Str], pace: Pace) -> Text {
  lines = List.filled_by(3, at => "REPORT {phone(letter(at))} {obstacle} {conditions[at]}")
  set_clock("08:00:40")
  if pace is :one_write { return send("gateway", lines.join("\n")).lines()[2] }
  for line in lines[..2] {
    _ = send("gateway", line)
    set_clock("08:00:40")
  }

  if pace is :clock_set_back { move_clock(-30s) }
  send("gateway", lines[2])
}

test "a repair stops the count, though the reports of the outage outweigh it" {
  with_server(() => {
    report_outage_and_repair()
    expect ask("OFFICES").contains("\npensions unconfirmed ")
    set_clock("08:00", "2027-03-10")
    expect ask_as_group("LOST {march}")
      == "OK 2 hours=1.50\noffice pensions hours=1.50\nobstacle lift-a hours=1.50"
  })
}

test "a repair that's forwarded straight after an alarm ends the outage" {
  sim.set_max_delay(0ms)  // No time may pass between the lines.
  pace = each(Pace.all)
  with_server(() => {
    expect forward_three("lift-a", ["broken", "broken", "working"], pace)
      == "OK elevator lift-a disputed working=1 broken=2"
    expect forward_three("front-ramp", ["blocked", "clear", "clear"], pace)
      == "OK ramp front-ramp working working=2 broken=1"

    crash_and_restart()
    set_clock("12:00")
    expect ask_as_group("LOST {today}") == "OK 0 hours=0.00"
  })
}

test "a repair comes after alarms that are dated ahead, unless it has an earlier TIME" {
  (when, verdict) = each(("", "disputed"), ("{friday}T08:00:00+03:00", "broken"))
  with_server(() => {
    set_clock("08:00")
    _ = report("AB", "lift-a broken {friday}T08:04:00+03:00")

    expect report("C", "lift-a working {when}") == "OK elevator lift-a {verdict} working=1 broken=2"
  })
}

test "a report of broken after a repair starts the count again" {
  with_server(() => {
    report_outage_and_repair()
    set_clock("11:30")
    expect report("A", "lift-a broken") == "OK elevator lift-a broken working=1 broken=2"
    set_clock("12:30")
    expect ask_as_group("LOST {march}").starts_with("OK 2 hours=2.50\n")
  })
}

test "a sender who isn't believed doesn't stop the count, but two of them are a repair" {
  with_server(day: "2027-03-01", () => {
    discredit("XY")
    set_clock("20:00", "2027-03-04")
    _ = report("B", "lift-a working")
    set_clock("08:00")
    _ = report("A", "lift-a broken")
    set_clock("09:00")
    expect report("X", "lift-a working") == "OK elevator lift-a broken working=2 broken=1"
    set_clock("12:00")
    expect ask_as_group("LOST {today}").starts_with("OK 2 hours=4.00\n")
    expect report("Y", "lift-a working") == "OK elevator lift-a working working=3 broken=1"
  })
}

// At 09:30, the report of broken outlasts the hourly review that follows the other's end.
test "an outage doesn't start when the report that disputed it is forgotten" {
  (reported, asked) = each(("09:00", "08:30"), ("09:30", "09:15"))
  restarts = each(false, true)
  with_server(() => {
    set_clock("08:00")
    _ = report("A", "lift-a working")
    set_clock(reported)
    expect report("B", "lift-a broken") == "OK elevator lift-a disputed working=1 broken=1"

    set_clock(asked, monday)
    unknown = "OK elevator lift-a unknown working=0 broken=1"
    expect ask("STATUS lift-a") == unknown
    expect ask_as_group("LOST {march}") == "OK 0 hours=0.00"
    if restarts { crash_and_restart() }

    expect ask("STATUS lift-a") == unknown
    expect report("B", "lift-a broken") == lift_a_broken(1)
  })
}

test "an alarm that's forwarded again starts no outage, once what disputed it is forgotten" {
  with_server(() => {
    alarm = "lift-a broken {friday}T09:00:00+03:00"
    set_clock("08:00")
    _ = report("A", "lift-a working")
    set_clock("09:00")
    _ = report("B", alarm)

    set_clock("08:30", monday)
    expect report("B", alarm) == "OK elevator lift-a unknown working=0 broken=1"
    set_clock("08:45", monday)
    expect ask_as_group("LOST {march}") == "OK 0 hours=0.00"
    expect report("B", "lift-a broken") == lift_a_broken(1)
  })
}
