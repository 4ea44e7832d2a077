import ./evidence { Condition }
import ./weighing { Witness }

const noon = Moment.from_seconds(1_800_000_000)

test "a fresh report from a sender who isn't believed leaves an obstacle in need of a look" {
  obstacle = Obstacle { name: "lift", kind: :elevator }
  report = Report { condition: each(Condition.all), seen: noon }
  (trust, is_needed) = each((39, true), (40, false))
  testimony = Testimony { witnesses: [Witness { report, trust }] }
  expect Sightings { obstacle, testimony, own: none }.needs_look(noon) == is_needed
}

test "only fresh reports that agree with the verdict spare a look, once their trust adds up to 40" {
  (condition, other) = each((Condition.working, Condition.broken), (:broken, :working))
  (trust, is_needed) = each((19, true), (20, false))
  witnesses = [
    Witness { report: Report { condition, seen: noon - 12h }, trust: 91 },
    Witness { report: Report { condition: other, seen: noon - 11h }, trust: 39 },
    Witness { report: Report { condition, seen: noon - 1h }, trust: 20 },
    Witness { report: Report { condition, seen: noon }, trust },
  ]

  testimony = Testimony { witnesses }
  expect weighing.verdict(testimony, noon).name == condition.name
  obstacle = Obstacle { name: "lift", kind: :elevator }
  expect Sightings { obstacle, testimony, own: none }.needs_look(noon) == is_needed
}
