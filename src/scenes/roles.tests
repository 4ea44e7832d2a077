// Who may do what, and what a reader can learn about senders.
import server/scenarios { move_clock, wait, write_bytes }
import ./helpers {
  Member, ask, group_token, lift_a_broken, phone, record_of, report, report_by_phone, send, today,
  with_server,
}

with scenarios

// Runs a scene twice, with numbers that differ in their country, their length and their order.
fn expect_same_with_other_phones(scene: fn(fn(Int) -> Text) -> List<Text>) {
  var ours = List<Text>(), theirs = List<Text>()
  with_server(() => ours = scene(number => "0712{number.zero_pad(6)}"))
  with_server(() => theirs = scene(number => "+4477009{999 - number}"))
  expect ours == theirs and ours.all(reply => reply.starts_with("OK"))
}

data Sighting { member: Member, is_ramp: Bool, is_broken: Bool, is_later: Bool }
type Sightings = List<Sighting> where it.size <= 8

// ## Who may do what

test "only the gateway can report" {
  with_server(() => {
    expect report("A", "lift-a broken", "stranger") == "ERR not_allowed"
    expect send("group", "AUTH group {group_token}") == "OK"
    expect report("B", "lift-a broken", "group") == "ERR not_allowed"
    expect report("C", "lift-a broken") == lift_a_broken(1)
  })
}

test "only the group can see lost hours or a sender's record" {
  with_server(() => {
    expect ask("LOST {today}") == "ERR not_allowed"
    expect ask("RECORD {phone("A")}") == "ERR not_allowed"
    expect send("gateway", "RECORD {phone("A")}") == "ERR not_allowed"
    expect record_of("A") == "OK trust=50 upheld=0 contradicted=0"
  })
}

test "a stranger's flood of questions is slowed, and the gateway's isn't" {
  with_server(() => {
    flood = "STATUS lift-a\n".repeat(59) + "STATUS lift-a"
    expect send("stranger", flood).count("ERR slow_down") == 10
    expect send("gateway", flood).count("OK elevator") == 60
    wait(1s)
    expect send("stranger", "STATUS lift-a").starts_with("OK elevator")
  })
}

test "a wrong token, or another role's, closes the connection" {
  with_server(() => {
    for token in ["guess", group_token] {
      reply = write_bytes(token, "AUTH gateway {token}\nREPORT {phone("A")} lift-a broken\n", 1s)
      expect reply.bytes() == "ERR bad_token\n" and reply.is_closed()
    }
  })
}

test "the gateway keeps its connection through junk and a quiet night" {
  with_server(() => {
    expect send("gateway", "habari") == "ERR unknown_command"
    expect send("gateway", "AUTH group guess") == "ERR not_allowed"
    expect send("gateway", "x".repeat(5_000)) == "ERR too_long"
    wait(12h, jumps: 10)
    expect report("A", "lift-a broken") == lift_a_broken(1)
  })
}

test "a stranger's long line closes the connection" {
  with_server(() => {
    reply = write_bytes("stranger", "x".repeat(5_000), 1s)
    expect reply.bytes() == "ERR too_long\n" and reply.is_closed()
  })
}

test "a stranger's line that isn't a command closes the connection" {
  with_server(() => {
    reply = write_bytes("stranger", "HELLO\nREPORT {phone("A")} lift-a broken\n", 1s)
    expect reply.bytes() == "ERR unknown_command\n" and reply.is_closed()
  })
}

// ## Privacy

test "a reader is told the same, whichever numbers reported" (sightings: Sightings) {
  set_time_limit(120s)
  expect_same_with_other_phones(number_of => {
    var replies = List<Text>()
    for sighting in sightings {
      if sighting.is_later { move_clock(2h) }
      obstacle = if sighting.is_ramp { "front-ramp" } else { "lift-a" }
      condition = if sighting.is_broken { "broken" } else { "working" }
      replies.push(report_by_phone(number_of(sighting.member), "{obstacle} {condition}"))
      replies.push(ask("OBSTACLES\nOFFICES\nROUTE pensions\nSTATUS {obstacle}"))
      replies.push(ask("NEEDED\nNEEDED 0712000000\nNEEDED 0712000001"))
      replies.push(ask("OFFICES 2027-03-06T11:00\nROUTE pensions 2027-03-06T11:00"))
      wait(2s)  // A reader may only keep up five questions a second.
    }

    replies
  })
}

test "a number doesn't decide who makes way when an obstacle has too many witnesses" {
  expect_same_with_other_phones(number_of => {
    List.filled_by(110, at => {
      condition = if at < 30 { "broken" } else { "working" }
      report_by_phone(number_of(at), "lift-a {condition} 2027-03-05T07:00:00+03:00")
    })
  })
}

test "a reader's refusal is the same for a number that has reported as for one that hasn't" {
  request = each("RECORD PHONE", "REPORT PHONE lift-a broken", "STATUS PHONE", "ROUTE PHONE")
  with_server(() => {
    _ = report("A", "lift-a broken")
    refusal = ask(request.replace("PHONE", phone("A")))
    expect refusal.starts_with("ERR") and refusal == ask(request.replace("PHONE", phone("B")))
  })
}
