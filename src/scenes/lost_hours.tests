// Counting the hours lost, and charging them to obstacles.
import tasks
import server/scenarios { move_clock, power_loss, send_sigterm }
import ./helpers {
  ask_as_group, example_map, lift_a_broken, march, monday, report, restart_on, set_clock,
  sign_in_gateway, this_year, today, with_server,
}

with scenarios

test "overlapping outages cost an office each hour once, and share the charge" {
  with_server(() => {
    _ = report("A", "lift-a broken")
    move_clock(1h)
    _ = report("A", "front-ramp blocked")
    move_clock(2h)
    _ = report("A", "lift-a working")
    move_clock(30m)
    _ = report("A", "front-ramp clear")
    move_clock(3h)

    expect ask_as_group("LOST {today} pensions") == """
      OK 3 hours=3.50
      office pensions hours=3.50
      obstacle lift-a hours=2.00
      obstacle front-ramp hours=1.50
      """

    // Since lift-b also serves the registry, lift-a isn't charged for that.
    expect ask_as_group("LOST {today}") == """
      OK 5 hours=8.50
      office pensions hours=3.50
      office enquiries hours=2.50
      office registry hours=2.50
      obstacle front-ramp hours=6.50
      obstacle lift-a hours=2.00
      """
  })
}

test "each figure is rounded by itself, so the lines may not add up" {
  with_server(() => {
    set_clock("08:00")
    for obstacle in ["front-ramp", "lift-a", "lift-b"] { _ = report("A", "{obstacle} broken") }

    set_clock("09:00")
    expect ask_as_group("LOST {march} registry") == """
      OK 4 hours=1.00
      office registry hours=1.00
      obstacle front-ramp hours=0.33
      obstacle lift-a hours=0.33
      obstacle lift-b hours=0.33
      """
  })
}

test "days are Nairobi's, and an outage goes on counting while the server is down" {
  with_server(() => {
    _ = report("A", "lift-a broken")
    power_loss()
    move_clock(20h)
    restart_on(example_map)
    expect ask_as_group("LOST {today}").starts_with("OK 2 hours=16.00\n")
    expect ask_as_group("LOST 2027-03-06 9999-12-31").starts_with("OK 2 hours=4.00\n")
    expect ask_as_group("LOST 0000-01-01 2027-03-04") == "OK 0 hours=0.00"
  })
}

test "a restart on a map that lacks a line adds hours for good" {
  with_server(() => {
    set_clock("08:00")
    _ = report("A", "lift-a broken")
    send_sigterm()
    set_clock("07:00", monday)
    whole = example_map.utf8_lossy()
    for map in [whole.replace("elevator lift-b lobby landing-1\n", ""), whole] {
      restart_on(map)
      expect ask_as_group("LOST {march}") == """
        OK 3 hours=142.00
        office pensions hours=71.00
        office registry hours=71.00
        obstacle lift-a hours=142.00
        """
      send_sigterm()
    }
  })
}

test "an office that's renamed keeps its old hours under its old name, which can't be asked about" {
  with_server(() => {
    set_clock("08:00")
    _ = report("A", "lift-a broken")
    set_clock("10:00")
    _ = ask_as_group("LOST {march}")
    send_sigterm()
    restart_on(example_map.utf8_lossy().replace("pensions", "benefits"))
    set_clock("11:00")
    expect ask_as_group("LOST {march}") == """
      OK 3 hours=3.00
      office pensions hours=2.00
      office benefits hours=1.00
      obstacle lift-a hours=3.00
      """
    expect ask_as_group("LOST {march} pensions") == "ERR unknown_place"
  })
}

test "an hour isn't lost twice when the clock is set back" {
  with_server(() => {
    _ = report("A", "lift-a broken")
    move_clock(3h)
    expect ask_as_group("LOST {today}").starts_with("OK 2 hours=3.00\n")
    move_clock(-2h)
    expect ask_as_group("LOST {today}").starts_with("OK 2 hours=3.00\n")
    move_clock(3h)
    expect ask_as_group("LOST {today}").starts_with("OK 2 hours=4.00\n")
  })
}

test "nothing is charged for the days before a report, when the clock goes back and is put right" {
  (wrong_time, wrong_day) = each(
    ("08:00", "2027-03-03"),
    ("09:30", "2027-03-02"),
    ("08:00", "2027-02-01"),
    ("00:00", "2000-01-01"),
  )

  with_server(() => {
    set_clock("08:00")
    _ = report("A", "lift-a broken")
    set_clock("10:00")
    expect ask_as_group("LOST {this_year}").starts_with("OK 2 hours=2.00\n")
    set_clock(wrong_time, wrong_day)
    expect ask_as_group("LOST {this_year}").starts_with("OK 2 hours=2.00\n")
    set_clock("10:00")
    expect ask_as_group("LOST {this_year}").starts_with("OK 2 hours=2.00\n")

    // The report is still there, and its outage goes on counting.
    set_clock("11:00")
    expect ask_as_group("LOST 0000-01-01 9999-12-31").starts_with("OK 2 hours=3.00\n")
  })
}

test "a report that arrives while the clock is set back isn't charged for the time between" {
  with_server(() => {
    _ = report("A", "lift-b working")
    set_clock("08:00", "2027-03-03")
    expect report("A", "lift-a broken") == lift_a_broken(1)
    set_clock("09:00")
    expect ask_as_group("LOST {this_year}").starts_with("OK 2 hours=1.00\n")
  })
}

test "a clock that ran a year fast doesn't stop the count once it's put right" {
  with_server(() => {
    set_clock("08:00", "2028-03-05")
    _ = report("A", "front-ramp blocked")
    set_clock("09:00")
    _ = report("B", "lift-a broken")
    set_clock("11:00")
    expect ask_as_group("LOST {this_year}")
      == "OK 2 hours=2.00\noffice pensions hours=2.00\nobstacle lift-a hours=2.00"
  })
}

test "clients that find the same backlog at once settle it once" {
  with_server(() => {
    _ = report("A", "lift-a broken")
    for i in 0..3 { sign_in_gateway("gateway-{i}") }
    simulate(only: [], () => {
      move_clock(3h)
      _ = tasks.map_index(3, i => report("A", "lift-a working", "gateway-{i}"))
      expect ask_as_group("LOST {today}").starts_with("OK 2 hours=3.00\n")
    })
  })
}

test "a period or an office that makes no sense is refused" {
  with_server(() => {
    expect ask_as_group("LOST 2027-03-05") == "ERR bad_arguments"
    expect ask_as_group("LOST 2027-02-30 2027-03-01") == "ERR bad_date"
    expect ask_as_group("LOST 2027-03-06 2027-03-05") == "ERR bad_date"
    expect ask_as_group("LOST {today} moon") == "ERR unknown_place"
    expect ask_as_group("LOST {today} lobby") == "ERR not_an_office"
  })
}
