// Reads generated decimals back as schoolbook fractions, and holds them against what they stand
// for.
import big { Integer }
import confrac { Bounds, Ratio }
import ./support/fraction { Fraction }

// A bottom with many twos and fives makes halves, and values that just fit the places.
type Exponent = Int where 0 <= it <= 4
type Factor = Int where 1 <= it <= 7
type Places = Int where 0 <= it <= 1000
type Sample = small(i8, Factor, Exponent, Exponent) | large(Int, u64, Exponent)

fn ratio_of(sample: Sample) -> Ratio {
  match sample {
    :small(top, factor, twos, fives) => Ratio(top, factor * Int(2).pow(twos) * Int(5).pow(fives))
    :large(top, bottom, exponent) =>
      Ratio.from_big(Integer.from_int(top).pow(exponent), Integer.from_i128(i128(bottom) + 1))
  }
}

fn unit(places: Places) -> Fraction {
  Fraction { top: Integer.from_int(1), bottom: Integer.from_int(10).pow(places) }
}

// Returns none unless the text is written just as the rules for a decimal say.
fn read(text: Str, places: Places) -> Fraction? {
  (whole, after_point) = text.trim_prefix("-").cut('.')
  fraction = after_point else ""
  if (after_point is none) != (places == 0) or fraction.size != places { return none }
  if whole.is_empty() or (whole.size > 1 and whole.starts_with("0")) { return none }

  digits = (try big.Nat.parse_decimal(whole + fraction)).to_integer()
  if text.starts_with("-") and digits.is_zero() { return none }
  Fraction.whole(if text.starts_with("-") { digits.neg() } else { digits }).mul(unit(places))
}

fn read_between(text: Str, places: Places) -> (Fraction, Fraction)? {
  ["between", low, "and", high] = text.split(' ').list() else return none
  (try read(low, places), try read(high, places))
}

// `high` isn't below `low`, and is less than one unit above it.
fn are_close(low: Fraction, high: Fraction, places: Places) -> Bool {
  low.compare(high) <= 0 and high.sub(low).compare(unit(places)) < 0
}

test "a ratio's decimal is the nearest, and a half goes away from zero" (
  sample: Sample,
  many: Places,
) {
  places = each(0, 1, 2, 3, many)
  ratio = ratio_of(sample)
  value = Fraction.of(ratio)
  shown = read(ratio.to_decimal(places), places) else panic("not a decimal")
  error = shown.distance(value)
  versus_half = error.add(error).compare(unit(places))
  expect versus_half < 0 or (versus_half == 0 and shown.compare(value) == value.top.sign())
}

test "each end moves outward, by less than a unit" (a: Sample, b: Sample, many: Places) {
  places = each(0, 1, 2, 3, many)
  (x, y) = (ratio_of(a), ratio_of(b))
  (low, high) = if x.compare(y) < 0 { (x, y) } else { (y, x) }
  text = Bounds.between(low, high).to_decimal(places)
  (least, most) = read_between(text, places) else panic("not between two decimals")
  expect are_close(least, Fraction.of(low), places) and are_close(Fraction.of(high), most, places)
}

test "an exact value is shown exactly, or is between its neighbors" (sample: Sample, many: Places) {
  places = each(0, 1, 2, 3, many)
  ratio = ratio_of(sample)
  value = Fraction.of(ratio)
  text = Bounds.exactly(ratio).to_decimal(places)
  if text.strip_prefix("exactly ") is some(rest) {
    expect read(rest, places) is some(shown) and shown.compare(value) == 0
  } else {
    (least, most) = read_between(text, places) else panic("not between two decimals")
    expect least.compare(value) < 0 < most.compare(value)
    expect most.sub(least).compare(unit(places)) == 0
  }
}
