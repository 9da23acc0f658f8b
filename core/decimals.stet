// Writes fractions as decimals. A unit is one in the last place, so -1.25 is -125 units.
import big { Integer }

const max_places = 1_000

pub type Places = Int where 0 <= it <= max_places

// Holds the number that's out of range.
pub data InvalidPlaces { places: Int }

pub InvalidPlaces is Shown {
  fn text(self) -> Text { "a decimal has 0 to {max_places} places, not {@places}" }
}

pub fn check_places(places: Int) -> Places fails InvalidPlaces {
  Places.of(places) else fail InvalidPlaces { places }
}

pub fn decimal_text(units: Integer, places: Places) -> Text {
  sign = if units.negative { "-" } else { "" }
  digits = units.magnitude.decimal().pad_start(places + 1, '0')
  point = digits.size - places
  if places == 0 { "{sign}{digits}" } else { "{sign}{digits[..point]}.{digits[point..]}" }
}
