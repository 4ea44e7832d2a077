// What readers are told about getting to an office.
import server/scenarios { move_clock }
import ./helpers { ask, report, with_server }

with scenarios

test "an office is reachable only while everything on a route to it is confirmed" {
  with_server(() => {
    _ = report("A", "lift-b working")
    expect ask("ROUTE registry") == """
      OK 3 unconfirmed
      street to lobby by ramp front-ramp unknown
      lobby to landing-1 by elevator lift-b working
      landing-1 to registry by corridor
      """

    _ = report("A", "front-ramp clear")
    expect ask("ROUTE registry") == """
      OK 3 reachable
      street to lobby by ramp front-ramp working
      lobby to landing-1 by elevator lift-b working
      landing-1 to registry by corridor
      """

    _ = report("A", "lift-a broken")
    expect ask("OFFICES") == """
      OK 4
      enquiries reachable floor=0
      registry reachable floor=1
      pensions cut_off floor=2
      archive stairs_only floor=3
      """

    move_clock(24h)
    expect not ask("OFFICES").contains(" reachable")
    expect ask("ROUTE archive") == "OK 0 stairs_only"
    expect ask("ROUTE lift-a") == "ERR unknown_place"
  })
}

test "a reader is told what has cut an office off" {
  with_server(() => {
    for obstacle in ["lift-a", "lift-b", "front-ramp"] { _ = report("A", "{obstacle} broken") }

    expect ask("ROUTE pensions") == "OK 2 cut_off\nramp front-ramp broken\nelevator lift-a broken"
  })
}
