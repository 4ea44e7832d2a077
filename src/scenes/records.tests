// Judging senders, and what their records change.
import server/scenarios { move_clock, wait }
import ./helpers {
  ask, ask_as_group, crash_and_restart, discredit, friday, record_of, report, saturday, set_clock,
  this_year, with_server,
}

with scenarios

test "a sender whom others keep contradicting stops being believed" {
  with_server(() => {
    for obstacle in ["lift-a", "lift-b"] {
      _ = report("AB", "{obstacle} broken")
      _ = report("X", "{obstacle} working")
    }

    expect report("X", "front-ramp clear") == "OK ramp front-ramp working working=1 broken=0"

    // Nobody asks for anything here, so it's the server's own clock that marks the records.
    move_clock(2h)
    wait(1m)
    expect ask("STATUS front-ramp") == "OK ramp front-ramp unknown working=1 broken=0"
    expect record_of("X") == "OK trust=33 upheld=0 contradicted=2"
  })
}

test "a sender with trust of exactly 40 raises a credible alarm" {
  with_server(() => {
    set_clock("08:00")
    _ = report("A", "lift-b broken")
    _ = report("BC", "lift-b working")

    set_clock("10:00")
    expect record_of("A") == "OK trust=40 upheld=0 contradicted=1"
    _ = report("DE", "front-ramp clear")

    set_clock("10:10")
    expect report("A", "front-ramp blocked") == "OK ramp front-ramp disputed working=2 broken=1"
    expect ask("OFFICES").contains("\nenquiries unconfirmed ")
  })
}

test "senders who aren't believed don't judge others" {
  with_server(() => {
    discredit("XY")
    set_clock("10:00")
    _ = report("A", "lift-a broken")
    _ = report("XY", "lift-a working")
    set_clock("12:00")
    expect record_of("A") == "OK trust=50 upheld=0 contradicted=0"
  })
}

test "a sender who isn't believed can't bring back an outage that was repaired" {
  with_server(() => {
    _ = report("C", "lift-a broken")
    discredit("X")
    move_clock(2h)
    expect report("D", "lift-a working") == "OK elevator lift-a working working=1 broken=1"
    expect record_of("X") == "OK trust=33 upheld=0 contradicted=2"

    move_clock(6h)
    expect report("X", "lift-a broken") == "OK elevator lift-a disputed working=1 broken=2"
    move_clock(80h)
    expect ask_as_group("LOST {this_year}").starts_with("OK 2 hours=4.00\n")
  })
}

test "repeating a report earns no more marks, and doesn't put off its judgment" {
  with_server(() => {
    _ = report("AAABBBCCC", "lift-a broken")
    for _ in 0..12 {
      _ = report("X", "lift-a working")
      move_clock(5m)
    }

    move_clock(1h)
    expect record_of("X") == "OK trust=40 upheld=0 contradicted=1"
    move_clock(5h)
    expect record_of("A") == "OK trust=60 upheld=1 contradicted=0"
  })
}

test "a repeat doesn't save a sender from being contradicted" {
  repeats = each(false, true)
  with_server(() => {
    _ = report("ABC", "lift-a broken")

    set_clock("08:10")
    _ = report("X", "lift-a working")
    set_clock("09:30")
    if repeats { _ = report("X", "lift-a working") }
    crash_and_restart()
    set_clock("13:00")
    expect record_of("X") == "OK trust=40 upheld=0 contradicted=1"
  })
}

test "a witness who repeats a report still counts for the time of the first" {
  repeats = each(false, true)
  with_server(() => {
    set_clock("08:05")
    for obstacle in ["lift-a", "lift-b"] { _ = report("AB", "{obstacle} broken") }

    _ = report("CD", "lift-a working")
    _ = report("X", "lift-b working")
    set_clock("09:30")
    if repeats {
      for obstacle in ["lift-a", "lift-b"] { _ = report("B", "{obstacle} broken") }
    }

    crash_and_restart()
    set_clock("13:00")
    expect record_of("A") == "OK trust=50 upheld=0 contradicted=0"
    expect record_of("X") == "OK trust=40 upheld=0 contradicted=1"
  })
}

test "one report upholds a sender once, even across a restart" {
  with_server(() => {
    _ = report("B", "lift-a working")
    for hours in 1..=4 {
      _ = report("A", "lift-a working {friday}T08:00:0{hours}+03:00")
      move_clock(2h)
      expect record_of("A") == "OK trust=60 upheld=1 contradicted=0"
      crash_and_restart()
    }
  })
}

test "being first to report a blockage costs no trust" {
  with_server(() => {
    for day in [friday, saturday] {
      set_clock("08:00", day)
      _ = report("AB", "front-ramp clear")
      set_clock("08:50", day)
      _ = report("C", "front-ramp blocked")
    }

    set_clock("10:00", saturday)
    expect record_of("C") == "OK trust=50 upheld=0 contradicted=0"
    expect ask("OFFICES").contains("\nenquiries unconfirmed ")
    expect ask("NEEDED").contains("\nramp front-ramp disputed working=2 broken=1 ")
  })
}

test "an alarm is contradicted by those who look in the hour after it, even between their repeats" {
  (look_at_nine, record) = each(
    (true, "OK trust=40 upheld=0 contradicted=1"),
    (false, "OK trust=50 upheld=0 contradicted=0"),
  )

  with_server(() => {
    set_clock("08:00")
    _ = report("AB", "front-ramp clear")
    set_clock("08:30")
    _ = report("C", "front-ramp blocked")
    set_clock("09:00")
    if look_at_nine { _ = report("AB", "front-ramp clear") }
    set_clock("09:55")
    _ = report("AB", "front-ramp clear")
    set_clock("10:00")
    expect record_of("C") == record
  })
}

test "two who find a new blockage uphold each other" {
  with_server(() => {
    set_clock("08:00")
    _ = report("AB", "front-ramp clear")
    set_clock("08:50")
    _ = report("C", "front-ramp blocked")
    set_clock("08:55")
    _ = report("D", "front-ramp blocked")
    set_clock("10:00")
    expect record_of(each("C", "D")) == "OK trust=60 upheld=1 contradicted=0"
  })
}

test "a report of working is contradicted by alarms in the hour before it" {
  with_server(() => {
    set_clock("08:00")
    _ = report("AB", "front-ramp blocked")
    set_clock("08:50")
    _ = report("C", "front-ramp clear")
    set_clock("10:00")
    expect record_of("C") == "OK trust=40 upheld=0 contradicted=1"
  })
}

test "a change of sides is judged when the sender's earlier report is due" {
  (changes_sides, record) = each(
    (true, "OK trust=50 upheld=0 contradicted=0"),
    (false, "OK trust=40 upheld=0 contradicted=1"),
  )

  with_server(() => {
    set_clock("07:58")
    if changes_sides { _ = report("A", "lift-a broken") }
    set_clock("08:58")
    _ = report("A", "lift-a working")
    set_clock("09:05")
    _ = report("BCD", "lift-a broken")
    set_clock("12:00")
    expect record_of("A") == record
  })
}
