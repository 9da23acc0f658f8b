import big { Integer }
import confrac { Bounds, InvalidPlaces, Number, Ratio, Unsettled }
import ./helpers { hidden_two, hidden_zero, root_two, root_two_up_to, steps }

fn ratio_text(top: Int, bottom: Int, places: Int) -> Text { Ratio(top, bottom).to_decimal(places) }

test ratio_text {
  1246, 713, 6          => "1.747546"
  1246, 713, 1          => "1.7"
  1246, 713, 0          => "2"
  1, 25_400, 8          => "0.00003937"
  7, 4, 4               => "1.7500"
  1, 8, 2               => "0.13"
  -1, 8, 2              => "-0.13"
  1999, 2000, 2         => "1.00"
  -1, 3000, 2           => "0.00"
  -5, 2, 0              => "-3"
  40, 127, 30           => "0.314960629921259842519685039370"
  0, 1, 0               => "0"
  -1, 3, 0              => "0"
  -1, 200, 2            => "-0.01"
  -19_999, 200, 2       => "-100.00"
  Int.min_value(), 1, 1 => "-9223372036854775808.0"
}

test "every digit counts, in a large ratio or at many places" {
  large = Ratio.from_big(Integer.from_int(10).pow(30), Integer.from_int(3))
  expect large.to_decimal(2) == "333333333333333333333333333333.33"
  expect Ratio(2, 3).to_decimal(1000) == "0.{"6".repeat(999)}7"
}

fn wanted() -> Number { Number.sqrt(2).add(Number.ratio(1, 3)) }

test "a step has its ratio and bounds in decimals, and still prints as fractions" {
  step = steps(wanted(), 5)[4]
  ratio = step.ratio else panic("a term was given")
  expect ratio.to_decimal(5) == "1.74747"
  expect step.bounds.to_decimal(5) == "between 1.74753 and 1.74756"
  expect "{ratio}, {step.bounds}" == "173/99, between 886/507 and 1253/717"
}

fn error_from_range(stages: Int) -> Text {
  wanted().best_train(stages, :range(12, 127)).error.to_decimal(15)
}

test error_from_range {
  3 => "between 0.000000001489469 and 0.000000001489470"
  2 => "between -0.000001313658743 and -0.000001313658742"
}

fn error_from_box(gears: List<Int>, places: Int) -> Text {
  Number.whole(1).best_train(1, :box(gears)).error.to_decimal(places)
}

test error_from_box {
  [40, 20, 30], 3 => "exactly -0.250"
  [30, 30], 3     => "exactly 0.000"
  [40, 20, 30], 2 => "exactly -0.25"
  [40, 20, 30], 1 => "between -0.3 and -0.2"
  [40, 20, 30], 0 => "between -1 and 0"
}

fn exact_text(top: Int, bottom: Int, places: Int) -> Text {
  Bounds.exactly(Ratio(top, bottom)).to_decimal(places)
}

// An error that's too small to show must never read as none at all.
test exact_text {
  1, 25_400, 3  => "between 0.000 and 0.001"
  -1, 25_400, 3 => "between -0.001 and 0.000"
  1, 3, 3       => "between 0.333 and 0.334"
  -7, 1, 0      => "exactly -7"
}

// The ends are in thousandths.
fn between_text(low: Int, high: Int, places: Int) -> Text {
  Bounds.between(Ratio(low, 1000), Ratio(high, 1000)).to_decimal(places)
}

// Rounding to the nearest would leave out some of each of the first four.
test between_text {
  129, 131, 2   => "between 0.12 and 0.14"
  -131, -129, 2 => "between -0.14 and -0.12"
  -1, 1, 2      => "between -0.01 and 0.01"
  998, 999, 0   => "between 0 and 1"
  250, 500, 2   => "between 0.25 and 0.50"
}

test "an unsettled request has its bounds in decimals" {
  hidden_tie = hidden_two().mul(Number.ratio(5, 8))
  expect hidden_tie.best_train(1, :range(2, 3)) fails Unsettled(failure)
    and failure.bounds.to_decimal(4) == "between 1.2499 and 1.2501"
}

test "no bounds are unbounded, to any places" {
  bounds = Number.whole(1).div(hidden_zero()).expand().step().bounds
  expect bounds.to_decimal(each(0, 1000)) == "unbounded"
}

test "more places read no more terms" {
  step = root_two_up_to(1).expand().step().rest.step()
  zeros = "0".repeat(999)
  expect step.bounds.to_decimal(1000) == "between 1.{"3".repeat(1000)} and 1.5{zeros}"
}

test "places outside 0 to 1,000 fail" {
  places = each(-1, 1001, Int.min_value(), Int.max_value())
  expect Ratio(1, 3).to_decimal(places) fails InvalidPlaces(failure) and failure.places == places

  bounds = each(Bounds.exactly(Ratio(1, 4)), :between(Ratio(1, 3), Ratio(1, 2)), :unbounded)
  expect bounds.to_decimal(places) fails InvalidPlaces(failure) and failure.places == places
}
