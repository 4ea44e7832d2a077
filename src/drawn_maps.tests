// Small generated maps, and a slow, plain way to tell what can be reached on one.
import ./site_map { SiteMap }
import ./weighing { Verdict }

pub const place_count = 7

pub type PlaceNumber = Int where 0 <= it < place_count
pub type DrawnWay = corridor | stairs | broken | obstacle(Verdict)
pub data DrawnLink { way: DrawnWay, first: PlaceNumber, second: PlaceNumber, third: PlaceNumber? }

// Place 0 is an entrance, and place 1 may be. The rest are offices.
pub data Drawing { has_second_entrance: Bool, links: List<DrawnLink>, closed: List<PlaceNumber> }
  where links.size <= 9 and closed.size <= 3

pub fn Drawing.build(self) -> (SiteMap, List<Verdict>) {
  var map = SiteMap(), verdicts = List<Verdict>()
  for number in 0..place_count {
    is_entrance = number == 0 or (number == 1 and @has_second_entrance)
    map.add_place("p{number}", if is_entrance { :entrance } else { :office }, 0)
  }

  for link in @links {
    var places: List<Size> = [link.first]
    places.push_unique(link.second)
    if link.third is some(third) { places.push_unique(third) }
    match link.way {
      :corridor => map.add_link(:corridor, places)
      :stairs => map.add_link(:stairs, places)
      :broken | :obstacle(_) => {
        map.add_obstacle("o{verdicts.size}", :elevator, places)
        verdicts.push(if link.way is :obstacle(verdict) { verdict } else { :broken })
      }
    }
  }

  (map, verdicts)
}

// Each map is tried with everything open, and then with the drawn places closed.
pub fn Drawing.openings(self) -> List<List<Bool>> {
  [List.filled(place_count, true), List.filled_by(place_count, place => not @closed.has(place))]
}

// Whether corridors and the usable obstacles lead to `goal`, from one open place to another.
pub fn can_reach(map: SiteMap, open: [Bool], goal: Size, is_usable: fn(Size) -> Bool) -> Bool {
  var reached =
    List.filled_by(map.places.size, place => map.places[place].kind is :entrance and open[place])
  for _ in 0..map.places.size {
    for link in map.links {
      is_passable = link.way is :corridor or (link.way is :obstacle(number) and is_usable(number))
      if is_passable and link.places.any(place => reached[place]) {
        for place in link.places { reached[place] = open[place] }
      }
    }
  }

  reached[goal]
}
