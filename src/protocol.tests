import ./map_file

const words: List<Text> = [
  "AUTH", "REPORT", "STATUS", "OBSTACLES", "OFFICES", "ROUTE", "RECORD", "LOST", "gateway", "group",
  "0712000001", "+", "slope", "desk", "broken", "clear", "0000-01-01", "9999-12-31",
  "1970-01-01T00:00:00Z", "0000-01-01T00:00:00+23:59", "mteremko-ü",
]

type Word = known(u8) | junk(List<u8>)

test "any line is parsed or refused, without a panic" (drawn: [Word]) {
  map = map_file.parse("entrance door 0\noffice desk 0\nramp slope door desk")
  var line = List<u8>()
  for word in drawn {
    match word {
      :known(number) => line.extend(words[Int(number) % words.size])
      :junk(bytes) => line.extend(bytes)
    }

    line.push(' ')
  }

  _ = parse(line, map, Moment.epoch()) catch _ { return }
}
