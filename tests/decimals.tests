import big { Integer }
import confrac { InvalidPlaces, Ratio }

fn ratio_text(top: Int, bottom: Int, places: Int) -> Text { Ratio(top, bottom).to_decimal(places) }

test ratio_text {
  1246, 713, 6          => "1.747546"
  1246, 713, 1          => "1.7"
  1246, 713, 0          => "2"
  1, 25_400, 8          => "0.00003937"
  7, 4, 4               => "1.7500"
  1, 8, 2               => "0.13"
  -1, 8, 2              => "-0.13"
  1999, 2000, 2         => "1.00"
  -1, 3000, 2           => "0.00"
  -5, 2, 0              => "-3"
  40, 127, 30           => "0.314960629921259842519685039370"
  0, 1, 0               => "0"
  -1, 3, 0              => "0"
  -1, 200, 2            => "-0.01"
  -19_999, 200, 2       => "-100.00"
  Int.min_value(), 1, 1 => "-9223372036854775808.0"
}

test "every digit counts, in a large ratio or at many places" {
  large = Ratio.from_big(Integer.from_int(10).pow(30), Integer.from_int(3))
  expect large.to_decimal(2) == "333333333333333333333333333333.33"
  expect Ratio(2, 3).to_decimal(1000) == "0.{"6".repeat(999)}7"
}

test "places outside 0 to 1,000 fail" {
  places = each(-1, 1001, Int.min_value(), Int.max_value())
  expect Ratio(1, 3).to_decimal(places) fails InvalidPlaces(failure) and failure.places == places
}
