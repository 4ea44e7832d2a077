import ./site_map { Link }

const places = "entrance door 0\nplace hall 0\noffice desk 1\n"

test "places and links are read, and comments and blank lines are skipped" {
  map = parse("{places}\n# links\ncorridor door hall  # level\r\nelevator lift hall desk\n")
  expect map.places.map(place => place.kind) == [:entrance, :other, :office]
  expect map.places.map(place => place.links) == [[0], [0, 1], [1]]
  expect map.links
    == [Link { way: :corridor, places: [0, 1] }, Link { way: :obstacle(0), places: [1, 2] }]
  expect map.find_obstacle("lift") == 0 and map.find_place("desk") == 2
}

fn problem_with(line: Str) -> Problem? {
  _ = parse("{places}{line}") catch bad {
    expect bad.line_number == 4
    return bad.problem
  }

  none
}

expect problem_with("escalator up hall desk") == :unknown_line
expect problem_with("ramp slope door hall desk") == :unknown_line
expect problem_with("elevator lift hall") == :unknown_line
expect problem_with("office Tax 1") == :bad_name
expect problem_with("office {"x".repeat(65)} 1") == :bad_name
expect problem_with("office {"x".repeat(64)} -1") is none
expect problem_with("office desk 2") == :name_taken
expect problem_with("ramp hall door desk") == :name_taken
expect problem_with("office tax first") == :bad_floor
expect problem_with("stairs hall roof") == :unknown_place
expect problem_with("stairs hall hall") == :repeated_place
expect problem_with("corridor door hall desk") == :changes_floor
expect problem_with("hours mon-sun 00:00-24:00 door hall desk") is none
expect problem_with("hours mon 08:00-17:00") == :unknown_line
expect problem_with("hours mon 08:00-17:00 roof") == :unknown_place
expect problem_with("hours mon 08:00-17:00 desk desk") == :repeated_place
expect problem_with("closed") == :unknown_line
expect problem_with("closed desk") == :bad_date
expect problem_with("closed 2027-02-29 desk") == :bad_date
expect problem_with("closed 2028-02-29 roof") == :unknown_place

test "days are one day, or a range that runs forward" {
  days = each("fri-mon", "mon-mon", "mon-", "-fri", "mon-wed-fri", "mon,tue", "Mon", "monday")
  expect problem_with("hours {days} 08:00-17:00 desk") == :bad_days
}

test "times are HH:MM, and the second is later" {
  times = each(
    "17:00-08:00",
    "08:00-08:00",
    "24:00-24:00",
    "08:00-00:00",
    "08:00-24:01",
    "08:60-17:00",
    "8:00-17:00",
    "+8:00-17:00",
    "08:00-17:00:00",
    "08:00",
    "08:00-",
    "08:00-12:00-17:00",
  )
  expect problem_with("hours mon {times} desk") == :bad_times
}

test "a map needs an entrance, on any line" {
  text = each("", "\n \n", "# entrance door 0\n", "office desk 0\nplace entrance 0\n")
  expect parse(text) fails BadMap { line_number: none, problem: :no_entrance }
  expect parse("{text}entrance door 0").places.last()?.name == "door"
}

test "a map with too many obstacles is refused" {
  ramps = List.filled_by(max_obstacles + 1, i => "ramp r{i} door hall\n").join("")
  expect parse(places + ramps) fails BadMap { line_number: 1004, problem: :too_large }
}
