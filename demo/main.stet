// Chooses a pair of gears whose ratio is as near as it can be to √2 + 1/3.
import ../confrac { Number, Step }

fn describe(step: Step) -> Text {
  match step.outcome {
    :term(term) => "term {term}, ratio {step.ratio else panic("a term has a ratio")}, {step.bounds}"
    :finished => "finished, {step.bounds}"
    :unsettled => "unsettled, {step.bounds}"
  }
}

fn print_steps(title: Str, number: Number, count: Int) {
  Console.print(title)
  var rest = number.expand()
  for _ in 0..count {
    step = rest.step(work_limit: 12)
    Console.print("  {describe(step)}")
    rest = step.rest
  }
}

fn main() {
  root_two = Number.sqrt(2)
  wanted = root_two.add(Number.ratio(1, 3))
  print_steps("√2 + 1/3", wanted, 5)
  for teeth in [20, 127, 400] {
    gears = wanted.best_ratio(max_denominator: teeth, max_numerator: teeth)
    Console.print("  the best gears with up to {teeth} teeth are {gears}")
  }

  print_steps("[1; 2, 3] ÷ [0; 3]", Number.finite([1, 2, 3]).div(Number.finite([0, 3])), 4)

  // No number of terms can show which side of 2 this is on, but each step narrows its bounds.
  print_steps("√2 × √2", root_two.mul(root_two), 2)
}
