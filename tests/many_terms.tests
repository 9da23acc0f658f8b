// The answers and the counts of reads for numbers with far more terms or inputs than the generated
// ones. Nothing is timed here, which is left to the scripts in test/.
import confrac { Number, Ratio }
import ./helpers { e, outcomes, root_two }

test "a thousand terms come through a round trip unchanged" {
  round_trip = e().add(root_two()).sub(root_two())
  expect outcomes(round_trip, 1000) == outcomes(e(), 1000)
}

test "a long finite input takes several steps, and still ends exactly" {
  long = Number.finite(List.filled(750, 2))
  first = long.div(long).expand().step()
  expect first.outcome == :unsettled and first.bounds.contains(Ratio(1, 1))

  second = first.rest.step()
  expect second.bounds == :exactly(Ratio(1, 1)) and second.rest.terms_read == 1500
  expect second.ratio == Ratio(1, 1) and second.rest.step().outcome == :finished
}

test "a sum of a thousand ratios is exact without any reading" {
  var sum = Number.whole(0)
  for n in 1..=1000 { sum = sum.add(Number.ratio(1, n * (n + 1))) }
  expect sum.expand().step(work_limit: 0).bounds == :exactly(Ratio(1000, 1001))
}

test "a running total of 60 numbers settles within the default work limit" {
  golden = Number.repeating([1], [1])
  var sum = Number.whole(0)
  for _ in 0..60 { sum = sum.add(golden) }

  // It's 97.08…, and nine terms of each input are enough to show that.
  expect sum.expand().step().ratio == Ratio(97, 1)
}
