// Bad maps, a full disk and crashes.
import server/scenarios { move_clock, power_loss, send_sigterm, set_disk_fault }
import ./helpers {
  ask_as_group, crash_and_restart, example_map, expect_no_start_on, lift_a_broken, march, report,
  restart_on, set_clock, today, with_no_server_yet, with_server,
}

with scenarios

test "the server doesn't start on a map with a mistake" {
  map = "entrance door 0\ncorridor door hall\n"
  with_no_server_yet(() => expect_no_start_on(map, "line 2 of the map"))
}

test "a map with no entrance is refused, and costs no hours" {
  with_server(() => {
    set_clock("08:00")
    _ = report("A", "lift-a broken")
    set_clock("09:00")
    send_sigterm()
    set_clock("13:00")
    for map in ["", example_map.utf8_lossy().replace("entrance street 0", "place street 0")] {
      expect_no_start_on(map, "the map has no entrance")
    }

    restart_on(example_map)
    expect ask_as_group("LOST {march}").starts_with("OK 2 hours=5.00\n")
  })
}

// Every office is behind the same gates, which have the longest names that a map allows.
test "reports are still taken after an outage whose charges run to 75 MB" {
  set_time_limit(120s)
  names = List.filled_by(120, number => "gate-{number.zero_pad(59)}")
  map = "entrance street 0\nplace yard 0\n"
    + names.map(name => "ramp {name} street yard\n").join("")
    + List.filled_by(9_000, number => "office o{number} 0\ncorridor yard o{number}\n").join("")

  with_server(map, () => {
    for name in names { _ = report("A", "{name} blocked") }
    move_clock(1m)
    expect report("A", "{names[0]} clear") == "OK ramp {names[0]} working working=1 broken=0"
    expect ask_as_group("LOST {today} o0").starts_with("OK 121 hours=0.02\n")
  })
}

test "a report that can't be saved isn't acknowledged" {
  with_server(() => {
    expect report("A", "lift-a broken") == lift_a_broken(1)
    set_disk_fault(:full)
    expect report("B", "lift-a broken") == "ERR try_later"
    set_disk_fault(:ok)
    expect report("C", "lift-a broken") == lift_a_broken(2)
  })
}

test "whatever fails, an acknowledged report is kept" {
  with_server(() => {
    reply = simulate(() => report("A", "lift-a broken"))
    crash_and_restart()
    later = report("B", "lift-a broken")
    expect later == lift_a_broken(2) or (later == lift_a_broken(1) and not reply.starts_with("OK"))
  })
}

test "whatever fails while a backlog is settled, no hour is lost twice or left out" {
  with_server(() => {
    _ = report("A", "lift-a broken")
    move_clock(2h)
    _ = simulate(() => report("B", "lift-a broken"))
    power_loss()

    // The faults took some time, so the question is about a day that has ended.
    move_clock(16h)
    restart_on(example_map)
    expect ask_as_group("LOST {today}")
      == "OK 2 hours=16.00\noffice pensions hours=16.00\nobstacle lift-a hours=16.00"
  })
}
