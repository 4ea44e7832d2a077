// Which obstacles need a fresh look.
import sim
import tasks
import server/scenarios { send_sigterm }
import ./helpers {
  ask, ask_as_group, discredit, example_map, friday, letter, lift_a_broken, march, monday, phone,
  record_of, report, restart_on, saturday, send, set_clock, sign_in_gateway, with_server,
}

with scenarios

const unseen_ramp = "ramp front-ramp unknown working=0 broken=0 seen=none"
const unseen_lift_a = "elevator lift-a unknown working=0 broken=0 seen=none"
const unseen_lift_b = "elevator lift-b unknown working=0 broken=0 seen=none"

fn listing(lines: [Str]) -> Text { "OK {lines.size}" + lines.map(line => "\n{line}").join("") }

const disputed_lift_a = "elevator lift-a disputed working=1 broken=1 seen=2027-03-05T09:00"

fn dispute_lift_a() {
  set_clock("08:00")
  _ = report("A", "lift-a working {friday}T08:00:00+03:00")
  set_clock("09:00")
  _ = report("B", "lift-a broken")
  set_clock("10:00")
}

test "with no reports, every obstacle needs a look" {
  with_server(() => {
    expect ask("NEEDED") == listing([unseen_ramp, unseen_lift_a, unseen_lift_b])
  })
}

test "an obstacle needs a look once its newest report is 12 hours old, and the oldest come first" {
  sim.set_max_delay(0ms)  // A question has to be answered within its second.
  with_server(() => {
    set_clock("08:00")
    _ = report("A", "lift-b working {friday}T08:00:00+03:00")
    set_clock("09:00:30")
    _ = report("B", "lift-a broken")
    set_clock("10:00")
    _ = report("C", "front-ramp clear")

    set_clock("19:59:59")
    expect send("gateway", "NEEDED") == "OK 0"
    set_clock("20:00")
    expect send("gateway", "NEEDED")
      == "OK 1\nelevator lift-b working working=1 broken=0 seen=2027-03-05T08:00"
    set_clock("22:00")
    expect send("gateway", "NEEDED") == """
      OK 3
      elevator lift-b working working=1 broken=0 seen=2027-03-05T08:00
      elevator lift-a broken working=0 broken=1 seen=2027-03-05T09:00
      ramp front-ramp working working=1 broken=0 seen=2027-03-05T10:00
      """
  })
}

test "a disputed obstacle needs a look, however fresh its reports are" {
  with_server(() => {
    dispute_lift_a()
    expect send("gateway", "NEEDED") == listing([unseen_ramp, unseen_lift_b, disputed_lift_a])
  })
}

test "a member isn't sent back to what they've seen in the last 12 hours" {
  with_server(() => {
    dispute_lift_a()
    whole = listing([unseen_ramp, unseen_lift_b, disputed_lift_a])
    without_lift_a = listing([unseen_ramp, unseen_lift_b])
    expect send("gateway", "NEEDED {phone("C")}") == whole
    for number in ["+254712000001", "254712000001", "0712000002"] {
      expect send("gateway", "NEEDED {number}") == without_lift_a
      expect ask_as_group("needed {number}") == without_lift_a
    }

    set_clock("20:00")
    expect send("gateway", "NEEDED {phone("A")}") == whole
    expect send("gateway", "NEEDED {phone("B")}") == without_lift_a
  })
}

test "a report is fresh by its date and not its arrival, and isn't seen once it has expired" {
  with_server(() => {
    set_clock("14:00")
    _ = report("A", "lift-a broken 2027-03-04T22:00:00Z")
    stale = "elevator lift-a broken working=0 broken=1 seen=2027-03-05T01:00"
    expect send("gateway", "NEEDED {phone("A")}") == listing([unseen_ramp, unseen_lift_b, stale])
    set_clock("01:00", monday)
    expect send("gateway", "NEEDED {phone("A")}")
      == listing([unseen_ramp, unseen_lift_a, unseen_lift_b])
  })
}

test "a sender who isn't believed doesn't hide a lift from NEEDED, but two of them are a look" {
  with_server(day: "2027-03-01", () => {
    discredit("XY")
    set_clock("09:00")
    _ = report("A", "lift-a working")
    set_clock("22:00")
    _ = report("X", "lift-a working")

    set_clock("08:58", saturday)
    lift_a = "elevator lift-a working working=2 broken=0 seen=2027-03-05T22:00"
    expect ask("NEEDED") == listing([unseen_ramp, unseen_lift_b, lift_a])
    expect send("gateway", "NEEDED {phone("X")}") == listing([unseen_ramp, unseen_lift_b])
    _ = report("Y", "lift-a working")
    expect ask("NEEDED") == listing([unseen_ramp, unseen_lift_b])
  })
}

test "a reader can't find out what a number reported by giving it to NEEDED" {
  with_server(() => {
    dispute_lift_a()
    for number in ["0712000001", "+254712000002", "0712000003"] {
      expect ask("NEEDED {number}") == listing([unseen_ramp, unseen_lift_b, disputed_lift_a])
    }
  })
}

test "NEEDED takes a phone number or nothing" {
  connection = each("gateway", "reader")
  with_server(() => {
    expect send(connection, "NEEDED lift-a") == "ERR bad_sender"
    expect send(connection, "NEEDED {phone("A")} lift-a") == "ERR bad_arguments"
  })
}

test "obstacles that were seen in the same minute keep the map's order, whatever is closed" {
  with_server(() => {
    set_clock("08:00:10")
    _ = report("A", "lift-b working")
    set_clock("08:00:50")
    _ = report("A", "lift-a working")
    set_clock("21:00")
    expected = """
      OK 3
      {unseen_ramp}
      elevator lift-a working working=1 broken=0 seen=2027-03-05T08:00
      elevator lift-b working working=1 broken=0 seen=2027-03-05T08:00
      """
    expect send("gateway", "NEEDED") == expected

    send_sigterm()
    restart_on("{example_map.utf8_lossy()}closed {friday} lobby\n")
    expect send("gateway", "ROUTE registry") == "OK 0 locked_out"
    expect send("gateway", "NEEDED") == expected
  })
}

test "members who ask what's needed while reports arrive change no report, record or figure" {
  with_server(() => {
    set_clock("08:00")
    _ = report("A", "lift-a broken")
    for i in 0..4 { sign_in_gateway("gateway-{i}") }
    simulate(only: [], () => {
      _ = tasks.map_index(4, i => {
        if i < 2 {
          expect report(letter(i + 1), "lift-a broken", "gateway-{i}").starts_with("OK")
        } else {
          expect send("gateway-{i}", "NEEDED {phone(letter(i - 1))}")
            == listing([unseen_ramp, unseen_lift_b])
        }
      })

      set_clock("11:00")
      expect ask("STATUS lift-a") == lift_a_broken(3)
      expect record_of("B") == "OK trust=60 upheld=1 contradicted=0"
      expect ask_as_group("LOST {march}").starts_with("OK 2 hours=3.00\n")
    })
  })
}
