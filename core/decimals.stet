// Writes fractions as decimals. A unit is one in the last place, so -1.25 is -125 units.
part proofs/decimals

import big { Integer }
import ./pair { Pair }

const max_places = 1_000

pub type Places = Int where 0 <= it <= max_places

// Holds the number that's out of range.
pub data InvalidPlaces { places: Int }

pub InvalidPlaces is Shown {
  fn text(self) -> Text { "a decimal has 0 to {max_places} places, not {@places}" }
}

pub fn check_places(places: Int) -> Places fails InvalidPlaces {
  claim if 0 <= places <= 1_000 { succeeds and result == places } else { fails }
  claim never panics

  Places.of(places) else fail InvalidPlaces { places }
}

spec fn has_minus(text: [u8]) -> Bool { text.size > 0 and text[0] == '-' }

// The text without its sign and its point.
spec fn digits_of(text: [u8], places: Int) -> [u8] {
  start = if has_minus(text) { 1 } else { 0 }
  point = text.size - places - 1
  if start <= point < text.size - 1 {
    text[start..point] + text[point + 1..]
  } else {
    text[start..]
  }
}

// The text is written as a decimal with just these places. It has no needless sign or leading zero.
pub spec fn is_decimal(text: [u8], places: Int) -> Bool {
  digits = digits_of(text, places)
  (every digit in digits { '0' <= digit <= '9' })
    and 0 <= places < digits.size <= text.size
    and (places == 0 or text[text.size - places - 1] == '.')
    and (digits[0] != '0' or digits.size == places + 1)
    and not (has_minus(text) and value_of_digits(digits, 10) == 0)
}

// The fraction that a decimal stands for. Its top counts units.
pub spec fn decimal_value(text: [u8], places: Int) -> Pair {
  size = value_of_digits(digits_of(text, places), 10)
  Pair { top: if has_minus(text) { -size } else { size }, bottom: big.power(10, places) }
}

pub fn decimal_text(units: Integer, places: Places) -> Text {
  claim is_decimal(result, places) and decimal_value(result, places).top == units.value()

  sign = if units.negative { "-" } else { "" }
  digits = units.magnitude.decimal().pad_start(places + 1, '0')
  spec unpadded = decimal(units.magnitude.value())
  proof digits_are_chars(unpadded)
  proof zeros_add_nothing(places + 1 - unpadded.size, unpadded)

  point = digits.size - places
  text = if places == 0 { "{sign}{digits}" } else { "{sign}{digits[..point]}.{digits[point..]}" }
  prove has_minus(text) == units.negative
  prove digits_of(text, places) == digits
  text
}
