// Taking reports, dating them, and the verdicts that they lead to.
import tasks
import time
import server/scenarios { checkpoint, move_clock }
import ./helpers {
  Member, ask, crash_and_restart, friday, letter, lift_a_broken, report, report_by_phone, set_clock,
  sign_in_gateway, with_server,
}

with scenarios

type SecondsAhead = Int where -240 <= it <= 240
data Line { member: Member, is_broken: Bool, ahead: SecondsAhead? }
type Lines = List<Line> where it.size <= 6

// ## Reports

test "a sender is one witness, however they repeat themselves" {
  with_server(() => {
    for number in ["0712000001", "0712000001", "+254712000001", "254712000001"] {
      expect report_by_phone(number, "lift-a broken") == lift_a_broken(1)
    }

    expect report("A", " LIFT-A Blocked") == lift_a_broken(1)
    expect report("B", "lift-a broken") == lift_a_broken(2)
  })
}

test "a report that's malformed or badly dated is refused, and isn't kept" {
  with_server(() => {
    expect report("A", "lift-a") == "ERR bad_arguments"
    expect report_by_phone("wanjiku", "lift-a broken") == "ERR bad_sender"
    expect report("A", "lift-z broken") == "ERR unknown_obstacle"
    expect report("A", "lift-a slow") == "ERR bad_condition"
    expect report("A", "lift-a broken yesterday") == "ERR bad_time"
    expect report("A", "lift-a broken 2027-03-02T08:00:00+03:00") == "ERR too_old"
    expect report("A", "lift-a broken {friday}T08:06:00+03:00") == "ERR in_the_future"
    expect report("A", "lift-a broken 9999-12-31T23:59:59Z") == "ERR in_the_future"
    expect report("B", "lift-a broken {friday}T08:04:00+03:00") == lift_a_broken(1)
  })
}

test "reports that arrive at once are all kept, and a repeat among them counts once" {
  with_server(() => {
    for i in 0..4 { sign_in_gateway("gateway-{i}") }
    simulate(only: [], () => {
      _ = tasks.map_index(4, i => report(letter(i % 3), "lift-a broken", "gateway-{i}"))
      expect report("I", "lift-a broken") == lift_a_broken(4)
    })
  })
}

test "a report with no TIME replaces the sender's last, even if a fast clock dated that one" {
  with_server(() => {
    _ = report("A", "front-ramp clear {friday}T08:04:00+03:00")
    expect report("A", "front-ramp blocked") == "OK ramp front-ramp broken working=0 broken=1"

    _ = report("A", "lift-a working")
    move_clock(-30s)
    expect report("A", "lift-a broken") == lift_a_broken(1)
  })
}

test "an alarm with no TIME casts doubt on reports that a fast clock dated after it" {
  with_server(() => {
    _ = report("AB", "lift-a working {friday}T08:04:00+03:00")

    expect report("C", "lift-a broken") == "OK elevator lift-a disputed working=2 broken=1"
  })
}

test "an alarm forgets a report of working that's dated over five minutes ahead" {
  restarts = each(false, true)
  with_server(() => {
    set_clock("11:00")
    _ = report("A", "front-ramp clear")
    set_clock("08:10")
    expect report("B", "front-ramp blocked") == "OK ramp front-ramp broken working=0 broken=1"
    if restarts { crash_and_restart() }

    set_clock("11:00")
    expect ask("OFFICES").contains("\nenquiries cut_off ")
  })
}

test "an alarm keeps a report of working that's dated just five minutes ahead" {
  with_server(() => {
    set_clock("11:00")
    _ = report("A", "front-ramp clear")
    set_clock("10:55")
    expect report("B", "front-ramp blocked") == "OK ramp front-ramp disputed working=1 broken=1"
  })
}

test "a line with no TIME is dated after one that's ahead, and so after an alarm that's sent next" {
  (when, verdict) = each(("{friday}T08:04:00+03:00", "working"), ("", "disputed"))
  with_server(() => {
    set_clock("08:00")
    _ = report("A", "lift-a working {when}")
    _ = report("B", "lift-a working")
    set_clock("08:02")
    expect report("C", "lift-a broken {friday}T08:02:00+03:00")
      == "OK elevator lift-a {verdict} working=2 broken=1"
  })
}

test "a new sender's report that's older than all 100 witnesses' is acknowledged and not kept" {
  with_server(() => {
    set_clock("08:00")
    for number in 0..100 {
      _ = report_by_phone("0733{number.zero_pad(6)}", "lift-a working")
    }

    expect report("A", "lift-a broken {friday}T07:59:00+03:00")
      == "OK elevator lift-a working working=100 broken=0"
    expect report("A", "lift-a broken") == "OK elevator lift-a disputed working=99 broken=1"
  })
}

test "however earlier lines were dated, one with no TIME is the latest word" (
  earlier: Lines,
  steps_back: Bool,
  find_it_broken: [Bool; 4],
) {
  set_time_limit(120s)
  with_server(() => {
    for line in earlier {
      now = Moment.from_ms(checkpoint().at)
      when = if line.ahead is some(seconds) { time.format(now + 1s * seconds) } else { "" }
      condition = if line.is_broken { "broken" } else { "working" }
      for obstacle in ["lift-a", "lift-b"] {
        expect report(letter(line.member), "{obstacle} {condition} {when}").starts_with("OK")
      }
    }

    if steps_back { move_clock(-30s) }

    // Each member is counted for what they said last.
    for member, is_broken in find_it_broken {
      _ = report(letter(member), "lift-a {if is_broken { "broken" } else { "working" }}")
    }

    broken = find_it_broken.count(it => it)
    expect ask("STATUS lift-a").ends_with(" working={4 - broken} broken={broken}")

    // Nobody is sent to an elevator that hasn't been seen to work since the last alarm.
    _ = report("I", "lift-b broken")
    for _ in 0..2 {
      expect not ask("STATUS lift-b").starts_with("OK elevator lift-b working")
      move_clock(10m)
    }
  })
}

// ## Verdicts

test "one sender can't shout down another" {
  with_server(() => {
    _ = report("A", "lift-a broken")
    for _ in 0..10 {
      expect report("B", "lift-a working") == "OK elevator lift-a disputed working=1 broken=1"
    }

    expect report("C", "lift-a working") == "OK elevator lift-a working working=2 broken=1"
  })
}

test "one repeat doesn't overrule three newer alarms" {
  with_server(() => {
    set_clock("08:00")
    _ = report("A", "front-ramp clear")
    _ = report("ABCDEF", "lift-a working")
    set_clock("08:30")
    _ = report("GHI", "lift-a broken")
    set_clock("08:31")
    for sender in ["A", "B", "C", "D"] {
      status = "elevator lift-a disputed working=6 broken=3"
      expect report(sender, "lift-a working") == "OK {status}"
      expect ask("OFFICES").contains("\npensions unconfirmed ")
      expect ask("NEEDED").contains("\n{status} ")
    }

    expect report("E", "lift-a working") == "OK elevator lift-a working working=6 broken=3"
  })
}

test "a report is as old as the gateway says, and forwarding it again doesn't renew it" {
  with_server(() => {
    line = "front-ramp clear 2027-03-04T09:00:00+03:00"
    expect report("A", line) == "OK ramp front-ramp working working=1 broken=0"
    move_clock(1h)
    expect report("A", line) == "OK ramp front-ramp unknown working=1 broken=0"
    move_clock(48h)
    expect ask("STATUS front-ramp") == "OK ramp front-ramp unknown working=0 broken=0"
  })
}

test "anyone can list the obstacles" {
  with_server(() => {
    _ = report("A", "lift-b broken")
    expect ask("obstacles") == """
      OK 3
      ramp front-ramp unknown working=0 broken=0
      elevator lift-a unknown working=0 broken=0
      elevator lift-b broken working=0 broken=1
      """
    expect ask("STATUS lobby") == "ERR unknown_obstacle"
    expect ask("STATUS") == "ERR bad_arguments" and ask("OBSTACLES all") == "ERR bad_arguments"
  })
}
