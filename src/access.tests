import ./drawn_maps { Drawing, can_reach }

fn plain_access(map: SiteMap, verdicts: [Verdict], open: [Bool], place: Size) -> Access {
  if not can_reach(map, map.places.map(_ => true), place, _ => true) { return :stairs_only }
  if not open[place] { return :closed }
  if not can_reach(map, open, place, _ => true) { return :locked_out }
  if can_reach(map, open, place, it => verdicts[it] is :working) { return :reachable }
  if can_reach(map, open, place, it => verdicts[it] is not :broken) { return :unconfirmed }
  :cut_off
}

test "each place's access is what a plain flood of the map says" (drawing: Drawing) {
  (map, verdicts) = drawing.build()
  for open in drawing.openings() {
    survey = Survey(map, verdicts, open)
    for place in 0..map.places.size {
      expect survey.access(place) == plain_access(map, verdicts, open, place)
    }
  }
}

test "a route leads from an entrance to the place, past no stairs and nothing broken" (
  drawing: Drawing,
) {
  (map, verdicts) = drawing.build()
  for open in drawing.openings() {
    survey = Survey(map, verdicts, open)
    for place in 0..map.places.size { expect_usable_route(survey, place) }
  }
}

fn expect_usable_route(survey: Survey, place: Size) {
  legs = survey.route_to(place)
  if survey.access(place) is :cut_off | :locked_out | :closed | :stairs_only {
    expect legs.is_empty()
    return
  }

  var at = place
  for leg in legs.reversed() {
    link = survey.map.links[leg.link]
    expect leg.to == at and link.places.has(leg.from) and link.places.has(leg.to)
    expect link.way is not :stairs and survey.open[at]
    if link.way is :obstacle(number) {
      expect survey.verdicts[number] is not :broken
      expect survey.verdicts[number] is :working or survey.access(place) is :unconfirmed
    }

    at = leg.from
  }

  expect survey.map.places[at].kind is :entrance and survey.open[at]
}
