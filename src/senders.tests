test "every spelling of a Kenyan number is the same sender" {
  expect Sender.read(each("+254712345678", "254712345678", "0712345678")) == Sender("254712345678")
}

test "a number from abroad is accepted with its plus sign" {
  expect Sender.read("+447700900123") == Sender("447700900123")
}

test "a spelling that could give one phone a second name is refused" {
  word = each("712345678", "+2540712345678", "00254712345678", "+0712345678", "0712-345678")
  expect Sender.read(word) is none
}

test "a word that isn't a phone number is refused" {
  expect Sender.read(each("", "+", "0", "wanjiku", "07123456789", "+1234567890123456")) is none
}
