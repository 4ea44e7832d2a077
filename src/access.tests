import ./drawn_maps { Drawing, can_reach }

test "each place's access is what a plain flood of the map says" (drawing: Drawing) {
  (map, verdicts) = drawing.build()
  survey = Survey(map, verdicts)
  for place in 0..map.places.size {
    expected: Access = if can_reach(
      map,
      map.everything_open(),
      place,
      it => verdicts[it] is :working,
    ) {
      :reachable
    } else if can_reach(map, map.everything_open(), place, it => verdicts[it] is not :broken) {
      :unconfirmed
    } else if can_reach(map, map.everything_open(), place, _ => true) {
      :cut_off
    } else {
      :stairs_only
    }

    expect survey.access(place) == expected
  }
}

test "a route leads from an entrance to the place, past no stairs and nothing broken" (
  drawing: Drawing,
) {
  (map, verdicts) = drawing.build()
  survey = Survey(map, verdicts)
  for place in 0..map.places.size {
    if survey.access(place) is :cut_off | :stairs_only { continue }
    var at = place
    for leg in survey.route_to(place).reversed() {
      link = map.links[leg.link]
      expect leg.to == at and link.places.has(leg.from) and link.places.has(leg.to)
      expect link.way is not :stairs
      if link.way is :obstacle(number) {
        expect verdicts[number] is not :broken
        expect verdicts[number] is :working or survey.access(place) is :unconfirmed
      }

      at = leg.from
    }

    expect map.places[at].kind is :entrance
  }
}
