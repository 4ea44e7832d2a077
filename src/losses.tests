test "a minute that's shared unevenly still adds up, however it's batched" {
  obstacles = List.filled_by(7, i => "lift-{i}")
  var at_once = DayLoss(), by_minute = DayLoss()
  at_once.add(0, 60, obstacles)
  for minute in 0..60 { by_minute.add(minute, minute + 1, obstacles) }

  expect at_once == by_minute and at_once.minutes == 60
  expect at_once.charged_ms.values().sum() == 3_600_000
  expect at_once.charged_ms.values().all(ms => ms == 8_571 * 60 or ms == 8_572 * 60)
}

test "minutes that come round again aren't counted again" {
  var loss = DayLoss()
  loss.add(60, 120, ["ramp"])
  loss.add(90, 100, ["lift"])
  loss.add(100, 130, ["lift"])
  expect loss.minutes == 70
  expect loss.charged_ms["ramp"] == 60 * 60_000 and loss.charged_ms["lift"] == 10 * 60_000
}
