// Routes and lost hours on a map whose places open and close.
import tasks
import server/scenarios { send_sigterm }
import ./helpers {
  ask, ask_as_group, example_map, expect_no_start_on, letter, lift_a_broken, march, monday, report,
  restart_on, saturday, send, set_clock, sign_in_gateway, sunday, today, with_no_server_yet,
  with_server,
}

with scenarios

const opening_hours = """
  entrance side-gate 0
  corridor side-gate lobby
  hours mon-fri 08:00-13:00 enquiries registry pensions archive side-gate
  hours mon-fri 14:00-17:00 enquiries registry pensions archive
  hours sat 09:00-12:00 registry
  closed 2027-03-10
  closed 2027-03-11 landing-1
  """

fn map_with_hours(more_lines: Str = "") -> Text {
  "{example_map.utf8_lossy()}{opening_hours}\n{more_lines}"
}

// ## Opening hours

test "the server doesn't start on a mistake in the opening hours, and names its line" {
  map = map_with_hours(
    each(
      "hours fri-mon 08:00-17:00 pensions",
      "hours mon 17:00-08:00 pensions",
      "hours mon 08:00-24:01 pensions",
      "hours mon 08:00-17:00",
      "hours mon 08:00-17:00 lift-a",
      "closed 2027-02-30",
    )
  )

  with_no_server_yet(() => expect_no_start_on(map, "line {map.lines().size} of the map"))
}

test "a route goes by what's open, to the minute" {
  with_server(map_with_hours(), () => {
    set_clock("08:00")
    _ = report("A", "front-ramp blocked")
    set_clock("12:59")
    expect ask("ROUTE enquiries")
      == "OK 2 reachable\nside-gate to lobby by corridor\nlobby to enquiries by corridor"
    set_clock("13:00")
    expect ask("ROUTE enquiries") == "OK 0 closed opens=2027-03-05T14:00"
    expect ask("ROUTE side-gate") == "OK 0 closed opens=2027-03-08T08:00"
    set_clock("14:00")
    expect ask("ROUTE enquiries") == "OK 1 cut_off\nramp front-ramp broken"
  })
}

test "a reader is told when a closed office next opens" {
  with_server(map_with_hours(), () => {
    set_clock("17:00")
    expect ask("OFFICES") == """
      OK 4
      enquiries closed floor=0 opens=2027-03-08T08:00
      registry closed floor=1 opens=2027-03-06T09:00
      pensions closed floor=2 opens=2027-03-08T08:00
      archive stairs_only floor=3
      """

    set_clock("17:00", "2027-03-09")
    expect ask("ROUTE pensions") == "OK 0 closed opens=2027-03-11T08:00"
  })
}

test "an outage over a weekend costs only the hours when the office was open" {
  with_server(map_with_hours(), () => {
    set_clock("16:00")
    _ = report("A", "lift-a broken")
    set_clock("08:30", monday)
    _ = report("B", "lift-a working")
    expect ask_as_group("LOST {march}")
      == "OK 2 hours=1.50\noffice pensions hours=1.50\nobstacle lift-a hours=1.50"
  })
}

test "a blocked ramp costs nothing until the way round it is locked" {
  with_server(map_with_hours(), () => {
    set_clock("08:00")
    _ = report("A", "front-ramp blocked")
    set_clock("12:00", sunday)
    expect ask_as_group("LOST {march}") == """
      OK 4 hours=12.00
      office registry hours=6.00
      office enquiries hours=3.00
      office pensions hours=3.00
      obstacle front-ramp hours=12.00
      """
  })
}

test "an office behind a closed landing loses nothing, and an elevator goes past the landing" {
  with_server(map_with_hours(), () => {
    set_clock("08:00", "2027-03-11")
    _ = report("A", "lift-a working")
    expect ask("ROUTE registry") == "OK 0 locked_out"
    expect ask("OFFICES").contains("\nregistry locked_out floor=1\n")
    expect ask("ROUTE landing-1") == "OK 0 closed opens=2027-03-12T00:00"
    expect ask("ROUTE pensions") == """
      OK 3 reachable
      side-gate to lobby by corridor
      lobby to landing-2 by elevator lift-a working
      landing-2 to pensions by corridor
      """

    set_clock("09:00", "2027-03-11")
    for obstacle in ["lift-a", "lift-b"] { _ = report("BC", "{obstacle} broken") }

    set_clock("18:00", "2027-03-11")
    expect ask_as_group("LOST {march}")
      == "OK 2 hours=7.00\noffice pensions hours=7.00\nobstacle lift-a hours=7.00"
  })
}

test "new opening hours apply to the time that's still to be counted, and no other" {
  with_server(() => {
    set_clock("08:00")
    _ = report("A", "lift-a broken")
    set_clock("14:00")
    expect ask_as_group("LOST {march}").starts_with("OK 2 hours=6.00\n")
    send_sigterm()
    set_clock("12:00", saturday)
    restart_on(map_with_hours())
    expect ask_as_group("LOST {march}").starts_with("OK 2 hours=9.00\n")
  })
}

test "hours that overlap count once, and those around midnight go to their own days" {
  more = "hours fri 12:00-24:00 pensions\nhours sat 00:00-01:00 pensions"
  with_server(map_with_hours(more), () => {
    set_clock("08:00")
    _ = report("A", "lift-a broken")
    set_clock("12:00", sunday)
    expect ask_as_group("LOST {today}").starts_with("OK 2 hours=16.00\n")
    expect ask_as_group("LOST {saturday} {saturday}").starts_with("OK 2 hours=1.00\n")
  })
}

// ## Asking ahead

test "a reader can ask up to 30 days ahead, which changes nothing" {
  with_server(map_with_hours(), () => {
    set_clock("18:00")
    for words in ["front-ramp clear", "lift-b working", "lift-a broken"] {
      _ = report("A", "{words}")
    }

    obstacles = ask("OBSTACLES")
    expect ask("ROUTE registry 2027-03-06T09:00") == """
      OK 3 reachable
      street to lobby by ramp front-ramp working
      lobby to landing-1 by elevator lift-b working
      landing-1 to registry by corridor
      """

    expect ask("OFFICES 2027-03-09T14:00") == """
      OK 4
      enquiries unconfirmed floor=0
      registry unconfirmed floor=1
      pensions cut_off floor=2
      archive stairs_only floor=3
      """

    expect ask_as_group("LOST {march}") == "OK 0 hours=0.00"
    expect ask("ROUTE pensions 2027-04-04T18:00") == "OK 0 closed opens=2027-04-05T08:00"
    for when in ["2027-04-04T18:01", "2027-03-05T18:00", "2027-03-08"] {
      expect ask("ROUTE pensions {when}") == "ERR bad_time"
    }

    expect ask("OBSTACLES") == obstacles
  })
}

test "a plan's route is one that's open then, on evidence that's still recent then" {
  with_server(map_with_hours(), () => {
    set_clock("14:30", monday)
    _ = report("A", "front-ramp clear 2027-03-08T14:30:00+03:00")
    expect ask("ROUTE enquiries 2027-03-09T14:29").starts_with("OK 2 reachable\nstreet to ")
    expect ask("ROUTE enquiries 2027-03-09T14:30") == """
      OK 2 unconfirmed
      street to lobby by ramp front-ramp unknown
      lobby to enquiries by corridor
      """

    expect ask("ROUTE enquiries 2027-03-11T08:00").starts_with("OK 2 reachable\nside-gate to ")
    expect ask("ROUTE registry 2027-03-11T08:00") == "OK 0 locked_out"
    expect ask("OFFICES 2027-03-10T09:00")
      .contains("\nregistry closed floor=1 opens=2027-03-11T08:00\n")
  })
}

test "readers who ask ahead while reports arrive cost no report and no hour" {
  with_server(map_with_hours(), () => {
    set_clock("16:00")
    _ = report("A", "lift-a broken")
    for i in 0..2 { sign_in_gateway("gateway-{i}") }
    simulate(only: [], () => {
      _ = tasks.map_index(4, i => {
        if i < 2 {
          expect report(letter(i + 1), "lift-a broken", "gateway-{i}").starts_with("OK")
        } else {
          expect send("reader-{i}", "ROUTE pensions 2027-03-19T09:00")
            == "OK 1 cut_off\nelevator lift-a broken"
        }
      })

      set_clock("18:00")
      expect ask("STATUS lift-a") == lift_a_broken(3)
      expect ask_as_group("LOST {march}").starts_with("OK 2 hours=1.00\n")
    })
  })
}
