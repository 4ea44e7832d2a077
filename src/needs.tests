import ./evidence { Condition }

const noon = Moment.from_seconds(1_800_000_000)

test "a fresh report from a sender who isn't believed leaves an obstacle in need of a look" {
  obstacle = Obstacle { name: "lift", kind: :elevator }
  report = Report { condition: each(Condition.all), seen: noon }
  (trust, is_needed) = each((39, true), (40, false))
  sightings = Sightings { obstacle, witnesses: [Witness { report, trust }], own: none }
  expect sightings.needs_look(noon) == is_needed
}
