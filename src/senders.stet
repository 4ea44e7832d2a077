// Who sends reports. A sender is a phone number, which has one spelling here, so that one phone
// can't pass for several witnesses.

// A number in international form, without its plus sign.
pub type Sender = distinct Text where is_international_number(it)

const kenya = "254"

fn is_international_number(number: Str) -> Bool {
  if number.starts_with("0") or not number.bytes.all(byte => byte.is_digit()) { return false }
  if number.strip_prefix(kenya) is some(local) {
    return local.size == 9 and not local.starts_with("0")
  }

  7 <= number.size <= 15
}

// Accepts +254712345678, 254712345678 and 0712345678. A number from abroad needs its plus sign,
// or it could be mistaken for a Kenyan one that has lost its zero.
pub fn Sender.read(word: Str) -> Sender? {
  if word.strip_prefix("+") is some(number) { return Sender.of(number) }
  if word.strip_prefix("0") is some(local) { return Sender.of("{kenya}{local}") }
  if word.starts_with(kenya) { Sender.of(word) } else { none }
}
