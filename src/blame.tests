import ./drawn_maps { Drawing, can_reach }
import ./map_file

// Tries every set of repairs, as a mask of obstacles, and returns the members of the smallest ones
// that work.
fn plain_blame(map: SiteMap, verdicts: [Verdict], open: [Bool], place: Size) -> List<Int> {
  numbers = List.filled_by(verdicts.size, number => number)
  var best = Int.max_value(), blamed = Set<Int>()
  for mask in 0..(1 << verdicts.size) {
    repaired = numbers.filter(number => ((mask >> number) & 1) == 1)
    if repaired.size > best { continue }
    if not can_reach(map, open, place, it => verdicts[it] is not :broken or repaired.has(it)) {
      continue
    }

    if repaired.size < best { blamed.clear() }
    best = repaired.size
    blamed.extend(repaired)
  }

  blamed.keys().sorted()
}

test "the obstacles that are blamed are those in the smallest sets of repairs" (drawing: Drawing) {
  (map, verdicts) = drawing.build()
  for open in drawing.openings() {
    found = outages(map, verdicts, open)
    for place in 0..map.places.size {
      expected = plain_blame(map, verdicts, open, place)
      here = found.filter(outage => outage.places.has(place))
      expect here.size == if expected.is_empty() { 0 } else { 1 }
      expect here.flat_map(outage => outage.obstacles.map(it => Int(it))).sorted() == expected
    }
  }
}

const campus = """
  entrance street 0
  place lobby 0
  place yard 0
  place shed 0
  office desk 1
  ramp front street lobby
  ramp side street yard
  ramp back yard lobby
  ramp dead-end lobby shed
  elevator east lobby desk
  elevator west lobby desk
  """

fn blamed_for_desk(broken: [Str], closed: Str = "") -> Text {
  map = map_file.parse(campus) catch _ { panic("the campus is a valid map") }
  verdicts = map.obstacles.map(it => if broken.has(it.name) { Verdict.broken } else { :unknown })
  open = map.places.map(place => place.name != closed)
  outage = outages(map, verdicts, open).first_where(it => it.places.has(4)) else return ""
  outage.obstacles.keys().sorted().map(number => map.obstacles[number].name).join(" ")
}

expect blamed_for_desk(["east", "front"]) == ""
expect blamed_for_desk(["east", "west", "front", "dead-end"]) == "east west"
expect blamed_for_desk(["east", "west", "front", "back"]) == "front back east west"
expect blamed_for_desk(["front", "side", "back"]) == "front"
expect blamed_for_desk(["front"], closed: "yard") == "front"
expect blamed_for_desk(["front", "back"], closed: "yard") == "front"
expect blamed_for_desk(["east", "west"], closed: "lobby") == ""
expect blamed_for_desk(["east", "west"], closed: "desk") == ""
