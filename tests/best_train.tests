import confrac { Bounds, DivisionByZero, Gears, InvalidRequest, Number, Ratio, Stage, Unsettled }
import ./helpers { hidden_two, hidden_zero, root_two, root_two_up_to }

const usual: Gears = :range(12, 127)
const lathe: List<Int> = [20, 20, 25, 30, 35, 40, 45, 50, 55, 60, 65, 70, 75]

fn exact_answer(top: Int, bottom: Int, stages: Int, gears: Gears) -> Text {
  train = Number.ratio(top, bottom).best_train(stages, gears)
  "{train}, {train.error}"
}

test exact_answer {
  40, 127, 2, :box(lathe)         => "20/55 x 65/75 = 52/165, exactly 4/20955"
  40, 127, 3, :box(lathe)         => "30/40 x 35/50 x 45/75 = 63/200, exactly 1/25400"
  40, 127, 2, :box(lathe + [127]) => "20/20 x 40/127 = 40/127, exactly 0/1"
  1, 1, 1, :box([40, 20, 30])     => "30/40 = 3/4, exactly -1/4"
  1, 1, 1, :box([40, 30, 20, 30]) => "30/30 = 1/1, exactly 0/1"
  1, 1, 2, :box([60, 40, 30, 20]) => "20/30 x 60/40 = 1/1, exactly 0/1"
  2, 1, 2, usual                  => "16/12 x 18/12 = 2/1, exactly 0/1"
  5, 4, 1, :range(2, 3)           => "2/2 = 1/1, exactly -1/4"
  13, 12, 1, :box([30, 20])       => "20/30 = 2/3, exactly -5/12"
  1000, 1, 1, usual               => "127/12 = 127/12, exactly -11873/12"
  -1, 1, 1, usual                 => "12/127 = 12/127, exactly 139/127"
  0, 1, 1, usual                  => "12/127 = 12/127, exactly 12/127"
  1, 1, 1, :range(745, 1000)      => "745/745 = 1/1, exactly 0/1"
  -7, 2, 1, :range(20, 20)        => "20/20 = 1/1, exactly 9/2"
}

// 1 × 6 × 6 and 2 × 2 × 9 have the same product and the same total.
test "the gears themselves break the last ties" {
  box = Gears.box([9, 6, 6, 2, 2, 1, 5, 7, 11])
  expect "{Number.ratio(36, 385).best_train(3, box)}" == "1/5 x 6/7 x 6/11 = 36/385"
  expect "{Number.ratio(385, 36).best_train(3, box)}" == "5/1 x 7/6 x 11/6 = 385/36"
}

// The ends are within 10^-15 of each other, and near enough to a figure with six or seven digits.
fn is_about(error: Bounds, figure: F64) -> Bool {
  :between(low, high) = error else return false
  (from, to) = (low.to_float() else return false, high.to_float() else return false)
  from < to and to - from <= 1e-15 and (from / figure - 1.0).abs() < 4e-6
}

test "each stage brings a train nearer √2 + 1/3" {
  (stages, expected, error) = each(
    (1, "124/71 = 124/71", -1.068022e-3),
    (2, "14/23 x 89/31 = 1246/713", -1.313659e-6),
    (3, "95/67 x 121/104 x 125/118 = 1436875/822224", 1.48947e-9),
  )

  train = Number.sqrt(2).add(Number.ratio(1, 3)).best_train(stages, usual)
  expect "{train}" == expected and is_about(train.error, error)
}

test "three stages reach a value that's too small for one pair" {
  train = Number.sqrt(2).div(Number.whole(1000)).best_train(3, usual)
  expect "{train}" == "12/85 x 12/115 x 12/125 = 1728/1221875"
  expect train.stages[1] == Stage { driver: 12, driven: 115 }
  expect train.ratio == Ratio(1728, 1_221_875) and is_about(train.error, 6.38648e-9)
}

test "one size gives the only train that there is, for any value" {
  expect "{root_two().best_train(1, :range(20, 20))}" == "20/20 = 1/1"
}

test "a term that never settles doesn't stop the answer, and a large work limit costs little" {
  root = root_two_up_to(50)
  train = root.mul(root).best_train(2, usual, work_limit: each(1000, 1_000_000))
  expect "{train}" == "16/12 x 18/12 = 2/1" and train.error.contains(Ratio(0, 1))
}

fn hidden_tie() -> Number { hidden_two().mul(Number.ratio(5, 8)) }

test "a tie that can't be settled fails with bounds on the value" {
  expect hidden_tie().best_train(1, :range(2, 3)) fails Unsettled(failure)
    and failure.bounds is :between(_, _)
    and failure.bounds.contains(Ratio(5, 4))
}

test "the work limit is for each term, and is 1,000 unless it's given" {
  stuck = hidden_tie().expand().step().rest.step(work_limit: 1000)
  expect hidden_tie().best_train(1, :range(2, 3)) fails Unsettled(failure)
    and failure.bounds == stuck.bounds
  expect "{root_two().best_train(1, usual, work_limit: 1)}" == "99/70 = 99/70"
}

test "a work limit of 0 is enough for a ratio, but not for a root" {
  train = Number.ratio(40, 127).best_train(3, :box(lathe), work_limit: 0)
  expect "{train}, {train.error}" == "30/40 x 35/50 x 45/75 = 63/200, exactly 1/25400"
  expect Number.sqrt(2).best_train(3, :box(lathe), work_limit: 0) fails Unsettled {
    bounds: :unbounded,
  }
}

test "a train that's certain is unsettled while its error isn't" {
  expect hidden_two().best_train(1, :range(20, 20), work_limit: 20) fails Unsettled {
    bounds: :between(_, _),
  }
}

test "a divisor that's zero, or can't be told from it, gives no train" {
  expect root_two().div(Number.whole(0)).best_train(1, usual) fails DivisionByZero {}
  expect Number.whole(1).div(hidden_zero()).best_train(1, usual) fails Unsettled {
    bounds: :unbounded,
  }
}

test "finite inputs give an exact error, long after the bounds are close" {
  golden = Number.finite(List.filled(80, 1))
  train = golden.best_train(1, :range(20, 20))
  expect train.error == :exactly(Ratio(-14_472_334_024_676_221, 23_416_728_348_467_685))

  // This has to read both lists to their ends for its first term.
  zero = golden.sub(golden)
  expect zero.best_train(1, :range(20, 20)).error == :exactly(Ratio(1, 1))
  expect zero.best_train(1, :range(20, 20), work_limit: 120) fails Unsettled { .. }
}

test "a part that's exact as soon as it's made counts as finite" {
  two = Number.sqrt(4).add(Number.whole(0).mul(Number.sqrt(2)))
  train = two.add(Number.finite(List.filled(80, 1))).best_train(1, :range(20, 20))
  expect "{train}" == "20/20 = 1/1"
  expect "{train.error}" == "exactly -61305790721611591/23416728348467685"
}

fn never_read(position: Int) -> confrac.Term { panic("term {position} was read") }

fn refusal(stages: Int, gears: Gears) -> InvalidRequest? {
  number = Number.from_rule(0, never_read)
  _ = number.best_train(stages, gears) catch InvalidRequest(reason) { return reason }
  none
}

test refusal {
  0, usual                     => :stage_count(0)
  4, usual                     => :stage_count(4)
  1, :range(0, 20)             => :tooth_count(0)
  1, :range(900, 1001)         => :tooth_count(1001)
  1, :range(30, 20)            => :reversed_range
  1, :range(1, 257)            => :too_many_sizes
  1, :box([30, -20, 40])       => :tooth_count(-20)
  1, :box(List.filled(51, 20)) => :too_many_gears
  2, :box([20, 30, 40])        => :too_few_gears
}

test "a tooth count is refused before a box's size, and both before the work limit" {
  crowded = Gears.box(List.filled(50, 20) + [1001])
  expect root_two().best_train(1, crowded, -1) fails InvalidRequest.tooth_count(1001)
  expect root_two().best_train(2, :box([20, 30, 40]), -1) fails InvalidRequest.too_few_gears
}
